import test_tabs { css, wait }
import ./helpers {
  air_out, brightness, drag, open_game, paste_gauge, pick, pixels, point, poke, tool_in_hand, wall,
}

with test_tabs

test "a blister is lit from the left, and its shadow goes when it's scraped out" {
  set_time_limit(120s)
  tab = open_game()
  (lit, shaded) = (brightness(tab, 64, 59), brightness(tab, 75, 61))
  pick(tab, "Scraper")
  drag(tab, (54, 60), (96, 60), 21)
  wait(1s)
  expect tab.name_of(wall()) == "Wallpaper with 2 blisters"
  expect brightness(tab, 64, 59) < lit - 15 and brightness(tab, 75, 61) > shaded + 25
}

test "a pointer that only hovers moves no air" {
  tab = open_game()
  pick(tab, "Scraper")
  for x in 54..96 by 3 {
    point(tab, x, 60)
    wait(100ms)
  }

  expect tab.name_of(wall()) == "Wallpaper with 3 blisters"
}

// A menu that opens in mid-stroke takes the button's release, and the page hears only this event.
test "a stroke ends when the browser takes the pointer away" {
  set_time_limit(120s)
  (is_taken, blisters) = each((true, 3), (false, 2))
  tab = open_game()
  pick(tab, "Scraper")
  point(tab, 54, 60)
  tab.pointer_down()
  if is_taken { tab.fire_event(wall(), "lostpointercapture") }
  for x in 54..=96 by 2 {
    point(tab, x, 60)
    wait(100ms)
  }

  expect tab.name_of(wall()) == "Wallpaper with {blisters} blisters"
}

test "the last pin hands back the thumb" {
  tab = open_game()
  pick(tab, "Pin")
  poke(tab, 38, 73)
  poke(tab, 80, 20)
  wait(1s)
  expect tab.name_of(wall()) == "Wallpaper with 2 blisters"
  expect tab.is_disabled("Pin 0 left")
  expect tool_in_hand(tab) == "Thumb"
}

test "a second finger is ignored until the first one's touch ends" {
  tab = open_game()
  pick(tab, "Pin")
  tab.finger_down(wall(), pixels(tab, 80), pixels(tab, 20))
  tab.finger_down(wall(), pixels(tab, 60), pixels(tab, 20), finger: 2)
  tab.finger_up(finger: 2)
  tab.finger_down(wall(), pixels(tab, 50), pixels(tab, 20), finger: 2)
  expect tab.is_visible("Pin 1 left")
  tab.cancel_touch()
  tab.finger_down(wall(), pixels(tab, 60), pixels(tab, 20), finger: 2)
  expect tab.is_visible("Pin 0 left")
}

test "a right click uses no pin, and doesn't start the clock" {
  tab = open_game()
  tab.press("3")
  tab.right_click(wall())
  wait(2s)
  expect tab.is_visible("Pin 2 left") and paste_gauge(tab) == "Wet paste, 60 s left"
}

test "a mouse that leaves the wall ends a stroke that Space is holding" {
  set_time_limit(120s)
  (does_leave, out_by_edges) = each((true, 0), (false, 312))
  tab = open_game()
  tab.press("2")
  point(tab, 53, 60)
  tab.key_down("space")
  wait(200ms)
  if does_leave { tab.hover(css("h1")) }
  tab.key_down("right")
  wait(2s)
  expect air_out(tab) == "Out by edges {out_by_edges} · by pinholes 0"
}
