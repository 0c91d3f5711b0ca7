import test_tabs { css, wait }
import ./helpers { open_game, poke }

test "the paste waits while the help is open" with test_tabs {
  tab = open_game()
  poke(tab, 80, 20)
  tab.click("How to play")
  wait(2s)
  tab.click("Back to the wall")
  wait(1s)
  expect tab.texts(css("#paste p")) == ["Wet paste, 59 s left"]
}
