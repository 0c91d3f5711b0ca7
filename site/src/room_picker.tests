import test_tabs { css, wait }
import ./helpers { enter, open_game, open_with_scores, paste_gauge, pixels, wall }

with test_tabs

test "another room has its own paper, blisters and pins" {
  tab = open_game()
  enter(tab, "Library")
  expect tab.texts(css(".rooms [aria-pressed=true] b")) == ["Library"]
  expect tab.name_of(wall()) == "Wallpaper with 5 blisters" and tab.is_visible("Pin 1 left")
  paper = tab.color_at(wall(), pixels(tab, 48), pixels(tab, 14))
  wood = tab.color_at(wall(), pixels(tab, 48), pixels(tab, 93))
  expect paper.g > paper.r + 15 and wood.r > wood.g + 25
}

test "a double click on a room doesn't start its clock, though the wall scrolls under the pointer" {
  (pause, seconds) = each((200ms, 60), (600ms, 59))
  tab = open_game()
  tab.resize(568, 320)
  tab.click(css(".rooms button", showing: "Nursery"))
  wait(pause)
  tab.pointer_down()
  wait(1.2s)
  expect paste_gauge(tab) == "Wet paste, {seconds} s left"
}

test "a room's button shows its saved stars and time, however long that is, or else no stars" {
  saved = `{"by_room":{"box_room":{"seconds":8,"stars":3},"attic":{"seconds":12345,"stars":1}}}`
  tab = open_with_scores(saved)
  buttons = tab.texts(css(".rooms button"))
  expect (buttons[0], buttons[6], buttons[7])
    == ("Box room ★★★ 8 s", "Attic ★☆☆ 12345 s", "Porch ☆☆☆")
  tab.resize(320, 568)
  expect not tab.overflows_horizontally(css("html, button"))
}
