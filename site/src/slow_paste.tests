// The Slow paste switch, as the player meets it. The rules' own tests have the clock's arithmetic.
import test_tabs { css, wait }
import ./helpers {
  brightness, enter, finish_with_two_pins, is_slow_paste_on, open_game, open_with_scores,
  paste_gauge, pick, pixels, poke, share_of_bar, wall,
}

with test_tabs

test "S or the switch doubles a fresh sheet's clock, and doesn't start it" {
  set_time_limit(120s)
  tab = open_game()
  wait(3s)
  shadow = brightness(tab, 75, 61)
  expect paste_gauge(tab) == "Wet paste, 60 s left" and not is_slow_paste_on(tab)
  tab.press("s")
  expect paste_gauge(tab) == "Wet paste, 120 s left" and is_slow_paste_on(tab)
  wait(5s)
  expect paste_gauge(tab) == "Wet paste, 120 s left"
  expect tab.name_of(wall()) == "Wallpaper with 3 blisters" and brightness(tab, 75, 61) == shadow
  tab.click("Slow paste")
  expect paste_gauge(tab) == "Wet paste, 60 s left" and not is_slow_paste_on(tab)
}

test "slow paste carries over to other rooms, and in mid-sheet a flip can only add time" {
  set_time_limit(180s)
  tab = open_game()
  tab.press("s")
  enter(tab, "Gallery")
  expect paste_gauge(tab) == "Wet paste, 90 s left"
  enter(tab, "Study")
  expect paste_gauge(tab) == "Wet paste, 80 s left"
  poke(tab, 30, 30)
  wait(10.3s)
  for _ in 0..2 {
    expect paste_gauge(tab) == "Wet paste, 70 s left"
      and share_of_bar(tab, "#paste").is_near(0.87, 0.01)
    tab.press("s")
  }

  expect paste_gauge(tab) == "Wet paste, 70 s left"
    and share_of_bar(tab, "#paste").is_near(0.87, 0.01)
  tab.press("s")
  tab.press("r")
  poke(tab, 30, 30)
  wait(10.3s)
  expect paste_gauge(tab) == "Tacky paste, 30 s left"
    and share_of_bar(tab, "#paste").is_near(0.74, 0.01)
  tab.press("s")
  expect paste_gauge(tab) == "Tacky paste, 70 s left"
    and share_of_bar(tab, "#paste").is_near(0.74, 0.01)
}

test "turning slow paste off, here or in another tab, leaves a started sheet its doubled clock" {
  set_time_limit(300s)
  tab = open_game()
  tab.press("s")
  enter(tab, "Ballroom")
  poke(tab, 10, 50)
  wait(37.2s)
  expect paste_gauge(tab) == "Tacky paste, 33 s left"
  if each(true, false) {
    tab.press("s")
  } else {
    other = open_game()
    other.press("s")
    other.close()
  }

  expect paste_gauge(tab) == "Tacky paste, 33 s left" and not is_slow_paste_on(tab)
  wait(32s)
  expect paste_gauge(tab) == "Stubborn paste, 1 s left"
  wait(2s)
  expect paste_gauge(tab) == "Set hard"
  tab.press("r")
  expect paste_gauge(tab) == "Wet paste, 35 s left"
  for seconds in [70, 35] {
    tab.press("s")
    expect paste_gauge(tab) == "Wet paste, {seconds} s left"
  }
}

test "in the attic, slow paste changes nothing" {
  set_time_limit(120s)
  tab = open_game()
  enter(tab, "Attic")
  pick(tab, "Pin")
  poke(tab, 10, 10)
  tab.hover(css("h1"))
  wait(10s)
  air = tab.texts(css("#air"))
  tab.press("s")
  wait(200ms)
  expect is_slow_paste_on(tab) and paste_gauge(tab) == "Wet paste that never dries"
  expect tab.is_visible("Pin 4 left") and tab.texts(css("#air")) == air
  middle = pixels(tab, 21) / 2.0
  expect tab.color_at(wall(), middle, middle).r < 60
}

test "slow paste is off until it's flipped, is remembered, and leaves saved scores alone" {
  tab = open_with_scores(`{"by_room":{"box_room":{"seconds":8,"stars":3}}}`)
  expect tab.texts(css(".rooms button"))[0] == "Box room ★★★ 8 s" and not is_slow_paste_on(tab)
  tab.click("Slow paste")
  tab.reload()
  expect is_slow_paste_on(tab) and paste_gauge(tab) == "Wet paste, 120 s left"
  expect tab.texts(css(".rooms button"))[0] == "Box room ★★★ 8 s"
}

test "the sheet follows a flip that's made in another tab" {
  set_time_limit(120s)
  (first, second) = (open_game(), open_game())
  second.press("s")
  wait(100ms)
  expect is_slow_paste_on(first) and paste_gauge(first) == "Wet paste, 120 s left"
  first.press("s")
  wait(100ms)
  expect not is_slow_paste_on(second) and paste_gauge(second) == "Wet paste, 60 s left"
}

test "the switch and the clock agree when the browser can't save" {
  tab = open_game()
  tab.set_storage_full(true)
  tab.press("s")
  expect is_slow_paste_on(tab) and paste_gauge(tab) == "Wet paste, 120 s left"
}

// The last air leaves just over three seconds after the first pin.
test "a sheet that's smoothed after the usual clock is scored in real seconds" {
  set_time_limit(240s)
  tab = open_game()
  tab.press("s")
  poke(tab, 80, 20)
  wait(67s)
  finish_with_two_pins(tab)
  expect tab.texts(css(".rooms button"))[0] == "Box room ★★☆ 70 s"

  // The usual clock has run out, but the sheet is finished.
  tab.press("s")
  expect tab.texts(css(".verdict h2")) == ["Nobody will notice"]
  tab.click("Hang it again")
  expect paste_gauge(tab) == "Wet paste, 60 s left"
  wait(300ms)
  finish_with_two_pins(tab)
  expect tab.texts(css(".rooms button"))[0] == "Box room ★★☆ 3 s"
}
