import test_tabs { css }
import ./helpers { enter, open_game, open_with_scores, pixels, wall }

with test_tabs

test "another room has its own paper, blisters and pins" {
  tab = open_game()
  enter(tab, "Library")
  expect tab.texts(css(".rooms [aria-pressed=true] b")) == ["Library"]
  expect tab.name_of(wall()) == "Wallpaper with 5 blisters" and tab.is_visible("Pin 1 left")
  paper = tab.color_at(wall(), pixels(tab, 48), pixels(tab, 14))
  wood = tab.color_at(wall(), pixels(tab, 48), pixels(tab, 93))
  expect paper.g > paper.r + 15 and wood.r > wood.g + 25
}

test "a room's button shows its saved stars and time, however long that is, or else no stars" {
  saved = `{"by_room":{"box_room":{"seconds":8,"stars":3},"attic":{"seconds":12345,"stars":1}}}`
  tab = open_with_scores(saved)
  buttons = tab.texts(css(".rooms button"))
  expect (buttons[0], buttons[6], buttons[7])
    == ("Box room ★★★ 8 s", "Attic ★☆☆ 12345 s", "Porch ☆☆☆")
  tab.resize(320, 568)
  expect not tab.overflows_horizontally(css("html, button"))
}
