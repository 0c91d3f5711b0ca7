import test_tabs { css, wait }
import ./helpers { open_game, point }

with test_tabs

test "a blister can be scraped out with the keys" {
  set_time_limit(120s)
  tab = open_game()
  tab.press("2")
  tab.key_down("down")
  wait(300ms)
  tab.key_up("down")
  tab.key_down("space")
  tab.key_down("right")
  wait(2.5s)
  expect tab.texts(css("#air small")) == ["Out by edges 312 · by pinholes 0"]
}

test "letting go of Space, changing tools or opening the help ends the stroke" {
  set_time_limit(120s)
  tab = open_game()
  tab.press("2")
  point(tab, 53, 60)
  tab.focus(helpers.wall())
  tab.key_down("space")
  match each(0..3) {
    0 => tab.key_up("space")
    1 => for key in ["1", "2"] { tab.press(key) }
    else => for key in ["?", "escape"] { tab.press(key) }
  }

  tab.key_down("right")
  wait(2s)
  expect tab.texts(css("#air strong")) == ["1,104"]
}

test "holding Space down uses only one pin" {
  tab = open_game()
  tab.press("3")
  tab.key_down("up")
  tab.key_down("space")
  wait(300ms)
  tab.key_repeat("space")
  expect tab.is_visible("Pin 1 left")
}
