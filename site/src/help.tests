import test_tabs { css, wait }
import ./helpers { open_game, paste_gauge, poke }

test "the paste waits while the help is open" with test_tabs {
  tab = open_game()
  poke(tab, 80, 20)
  tab.click("How to play")
  wait(2s)
  tab.click("Back to the wall")
  wait(1s)
  expect paste_gauge(tab) == "Wet paste, 59 s left"
}

test "the help explains the old wing and slow paste, and fits a laptop and a phone" with test_tabs {
  tab = open_game()
  tab.resize(1280, 620)
  tab.click("How to play")
  for words in ["gone hard", "ten seconds", "tender", "Sponge", "Slow paste doubles the clock"] {
    expect tab.has_text(css(".help"), words)
  }

  (dialog, button) = (tab.bounding_box(css(".help")), tab.bounding_box("Back to the wall"))
  expect button.y + button.height <= dialog.y + dialog.height <= 620.0
  tab.resize(320, 568)
  narrow = tab.bounding_box(css(".help"))
  expect narrow.x >= 0.0 and narrow.width <= 320.0 and not tab.overflows_horizontally(css(".help"))
}
