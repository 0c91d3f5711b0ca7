import test_tabs { css, wait }
import ./helpers { brightness, drag, enter, open_game, pick, pixels, point, poke, wall }

with test_tabs

test "a blister is lit from the left, and its shadow goes when it's scraped out" {
  set_time_limit(120s)
  tab = open_game()
  (lit, shaded) = (brightness(tab, 64, 59), brightness(tab, 75, 61))
  pick(tab, "Scraper")
  drag(tab, (54, 60), (96, 60), 21)
  wait(1s)
  expect tab.name_of(wall()) == "Wallpaper with 2 blisters"
  expect brightness(tab, 64, 59) < lit - 15 and brightness(tab, 75, 61) > shaded + 25
}

test "a pointer that only hovers moves no air" {
  tab = open_game()
  pick(tab, "Scraper")
  for x in 54..96 by 3 {
    point(tab, x, 60)
    wait(100ms)
  }

  expect tab.name_of(wall()) == "Wallpaper with 3 blisters"
}

test "the last pin hands back the thumb" {
  tab = open_game()
  pick(tab, "Pin")
  poke(tab, 38, 73)
  poke(tab, 80, 20)
  wait(1s)
  expect tab.name_of(wall()) == "Wallpaper with 2 blisters"
  expect tab.is_disabled("Pin 0 left")
  expect tab.texts(css(".toolbox [aria-pressed=true] b")) == ["Thumb"]
}

test "a second finger is ignored until the first one's touch ends" {
  tab = open_game()
  pick(tab, "Pin")
  tab.finger_down(wall(), pixels(tab, 80), pixels(tab, 20))
  tab.finger_down(wall(), pixels(tab, 60), pixels(tab, 20), finger: 2)
  tab.finger_up(finger: 2)
  tab.finger_down(wall(), pixels(tab, 50), pixels(tab, 20), finger: 2)
  expect tab.is_visible("Pin 1 left")
  tab.cancel_touch()
  tab.finger_down(wall(), pixels(tab, 60), pixels(tab, 20), finger: 2)
  expect tab.is_visible("Pin 0 left")
}

test "a pinhole shows where the pin went in" {
  tab = open_game()
  pick(tab, "Pin")
  (x, y) = (pixels(tab, 161) / 2.0, pixels(tab, 41) / 2.0)
  expect tab.color_at(wall(), x, y).r > 150
  tab.point_at(wall(), x, y)
  tab.pointer_down()
  tab.pointer_up()
  point(tab, 10, 10)
  wait(200ms)
  expect tab.color_at(wall(), x, y).r < 60
}

test "forcing a blister makes the tool glow red" {
  tab = open_game()
  pick(tab, "Scraper")
  point(tab, 4, 38)
  point(tab, 10, 38)
  tab.pointer_down()
  wait(100ms)
  calm = tab.color_at(wall(), pixels(tab, 14), pixels(tab, 30))
  point(tab, 40, 38)
  wait(200ms)
  forced = tab.color_at(wall(), pixels(tab, 36), pixels(tab, 30))

  // Both places are on green stripes, just beside the blade.
  expect calm.r < calm.g and forced.r > forced.g + 30
}

test "a crease stays on the paper after its blister has gone" {
  set_time_limit(120s)
  tab = open_game()
  pick(tab, "Scraper")
  flat = List.filled_by(30, step => brightness(tab, 52 + step, 36))
  drag(tab, (10, 38), (70, 38), 4)
  drag(tab, (34, 38), (98, 38), 24)
  wait(2s)
  darkened = List
    .filled_by(30, step => brightness(tab, 52 + step, 36) < flat[step] - 20)
    .count(is_darker => is_darker)

  // A blister's shadow would be far wider than this.
  expect 1 <= darkened <= 3
}

// The stroke crushes a blister into the top left corner, and the crease lies across that corner.
test "a crease stops at the woodwork" {
  set_time_limit(120s)
  tab = open_game()
  enter(tab, "Library")
  pick(tab, "Scraper")
  before = List.filled_by(20, x => brightness(tab, x, 4))
  drag(tab, (38, 37), (4, 4), 6)
  point(tab, 80, 80)
  wait(300ms)
  expect tab.texts(css("#paste small")) == ["1 crease"]
  for x in 0..20 { expect brightness(tab, x, 4) <= before[x] + 5 }
}
