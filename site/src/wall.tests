import test_tabs { css, wait }
import ./helpers { brightness, drag, open_game, pick, pixels, point, poke, wall }

with test_tabs

test "a blister is lit from the left, and its shadow goes when it's scraped out" {
  tab = open_game()
  (lit, shaded) = (brightness(tab, 64, 59), brightness(tab, 75, 61))
  pick(tab, "Scraper")
  drag(tab, (54, 60), (96, 60), 21)
  wait(1s)
  expect tab.name_of(wall()) == "Wallpaper with 2 blisters"
  expect brightness(tab, 64, 59) < lit - 15 and brightness(tab, 75, 61) > shaded + 25
}

test "a pointer that only hovers moves no air" {
  tab = open_game()
  pick(tab, "Scraper")
  for x in 54..96 by 3 {
    point(tab, x, 60)
    wait(100ms)
  }

  expect tab.name_of(wall()) == "Wallpaper with 3 blisters"
}

test "the last pin hands back the thumb" {
  tab = open_game()
  pick(tab, "Pin")
  poke(tab, 38, 73)
  poke(tab, 80, 20)
  wait(1s)
  expect tab.name_of(wall()) == "Wallpaper with 2 blisters"
  expect tab.is_disabled("Pin 0 left")
  expect tab.texts(css(".toolbox [aria-pressed=true] b")) == ["Thumb"]
}

test "a second finger is ignored until the first one's touch ends" {
  tab = open_game()
  pick(tab, "Pin")
  tab.finger_down(wall(), pixels(tab, 80), pixels(tab, 20))
  tab.finger_down(wall(), pixels(tab, 60), pixels(tab, 20), finger: 2)
  expect tab.is_visible("Pin 1 left")
  tab.cancel_touch()
  tab.finger_down(wall(), pixels(tab, 60), pixels(tab, 20), finger: 2)
  expect tab.is_visible("Pin 0 left")
}
