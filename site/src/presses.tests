import test_tabs { BrowserTab, css, wait }
import ./helpers {
  Way, air_out, air_trapped, hold, is_slow_paste_on, jab, let_go, look_away, open_for_counting,
  open_game, paste_gauge, pick, pixels, point, poke, start_afresh, tool_in_hand, wall,
  with_the_porchs_sponge,
}

with test_tabs

// What begins a press, and what doesn't

test "a pointer that only hovers moves no air" {
  tab = open_game()
  pick(tab, "Scraper")
  for x in 54..96 by 3 {
    point(tab, x, 60)
    wait(100ms)
  }

  expect tab.name_of(wall()) == "Wallpaper with 3 blisters"
}

test "a right click uses no pin, and doesn't start the clock" {
  tab = open_game()
  tab.press("3")
  tab.right_click(wall())
  wait(2s)
  expect tab.is_visible("Pin 2 left") and paste_gauge(tab) == "Wet paste, 60 s left"
}

test "holding Space down uses only one pin" {
  tab = open_game()
  tab.press("3")
  tab.key_down("up")
  tab.key_down("space")
  wait(300ms)
  tab.key_repeat("space")
  expect tab.is_visible("Pin 1 left")
}

test "Space makes no dab while the mouse holds the sponge down" {
  tab = with_the_porchs_sponge()
  tab.pointer_down()
  wait(2s)
  tab.press("space")
  expect tab.is_visible("Sponge 1 left")
}

test "a second finger is ignored until the first one's touch ends" {
  tab = open_game()
  pick(tab, "Pin")
  tab.finger_down(wall(), pixels(tab, 80), pixels(tab, 20))
  tab.finger_down(wall(), pixels(tab, 60), pixels(tab, 20), finger: 2)
  tab.finger_up(finger: 2)
  tab.finger_down(wall(), pixels(tab, 50), pixels(tab, 20), finger: 2)
  expect tab.is_visible("Pin 1 left")
  tab.cancel_touch()
  tab.finger_down(wall(), pixels(tab, 60), pixels(tab, 20), finger: 2)
  expect tab.is_visible("Pin 0 left")
}

test "a tool that's held down isn't pressed again or lifted by anything else" {
  set_time_limit(240s)
  (tab, tool, allowance) = open_for_counting()
  first = each(Way.mouse, Way.finger, Way.space)
  for second in Way.all.filter(way => way != first) {
    start_afresh(tab, tool)
    hold(tab, first, 200.0, 200.0)
    for x in [300.0, 400.0] {
      wait(1s)
      jab(tab, second, x, 200.0)
    }

    let_go(tab, first)
    expect tab.is_visible("{tool} {allowance - 1} left")
    jab(tab, second, 500.0, 200.0)
    expect tab.is_visible("{tool} {allowance - 2} left")
  }
}

// What ends a press

test "letting go of Space, changing tools or opening the help ends the stroke" {
  set_time_limit(120s)
  tab = open_game()
  tab.press("2")
  point(tab, 53, 60)
  tab.focus(wall())
  tab.key_down("space")
  match each(0..3) {
    0 => tab.key_up("space")
    1 => for key in ["1", "2"] { tab.press(key) }
    else => for key in ["?", "escape"] { tab.press(key) }
  }

  tab.key_down("right")
  wait(2s)
  expect air_trapped(tab) == "1,104"
}

test "leaving the window ends a stroke, whether Space or the mouse's button was holding it" {
  set_time_limit(120s)
  (is_by_key, does_leave, trapped) =
    each((true, true, "1,104"), (false, true, "1,104"), (true, false, "792"), (false, false, "792"))
  tab = open_game()
  tab.press("2")
  point(tab, 53, 60)
  tab.focus(wall())
  if is_by_key { tab.key_down("space") } else { tab.pointer_down() }
  if does_leave { look_away(tab) }
  tab.key_down("right")
  wait(2s)
  expect air_trapped(tab) == trapped
}

// A menu that opens in mid-stroke takes the button's release, and the page hears only this event.
test "a stroke ends when the browser takes the pointer away" {
  set_time_limit(120s)
  (is_taken, blisters) = each((true, 3), (false, 2))
  tab = open_game()
  pick(tab, "Scraper")
  point(tab, 54, 60)
  tab.pointer_down()
  if is_taken { tab.fire_event(wall(), "lostpointercapture") }
  for x in 54..=96 by 2 {
    point(tab, x, 60)
    wait(100ms)
  }

  expect tab.name_of(wall()) == "Wallpaper with {blisters} blisters"
}

test "a mouse that leaves the wall ends a stroke that Space is holding" {
  set_time_limit(120s)
  (does_leave, out_by_edges) = each((true, 0), (false, 312))
  tab = open_game()
  tab.press("2")
  point(tab, 53, 60)
  tab.key_down("space")
  wait(200ms)
  if does_leave { tab.hover(css("h1")) }
  tab.key_down("right")
  wait(2s)
  expect air_out(tab) == "Out by edges {out_by_edges} · by pinholes 0"
}

test "letting go of Space is heard when nothing has the focus" {
  tab = open_game()
  tab.press("2")
  tab.press("space")
  tab.key_down("right")
  wait(2s)
  expect air_trapped(tab) == "1,104"
}

test "the last pin hands back the thumb" {
  tab = open_game()
  pick(tab, "Pin")
  poke(tab, 38, 73)
  poke(tab, 80, 20)
  wait(1s)
  expect tab.name_of(wall()) == "Wallpaper with 2 blisters"
  expect tab.is_disabled("Pin 0 left")
  expect tool_in_hand(tab) == "Thumb"
}

// Whether Space goes to the wall or to a button

// This is the example in README.md.
test "Space presses on a page that has just been opened" {
  set_time_limit(120s)
  tab = open_game()
  tab.press("2")
  tab.key_down("space")
  tab.key_down("right")
  wait(2.1s)
  expect air_trapped(tab) == "792" and air_out(tab) == "Out by edges 312 · by pinholes 0"
  expect paste_gauge(tab) == "Wet paste, 58 s left" and tab.is_visible("No creases")
}

fn prick_by_space(tab: BrowserTab) {
  tab.press("3")
  point(tab, 36, 38)
  tab.press("space")
}

test "Space makes a pinhole after a click on a button, or with Shift held" {
  set_time_limit(120s)
  tab = open_game()
  tab.click("Slow paste")
  match each(0..4) {
    0 => {}
    1 => pick(tab, "Pin")
    2 => for button in ["How to play", "Back to the wall"] { tab.click(button) }
    else => {
      tab.press("3")
      tab.key_down("shift")
    }
  }

  prick_by_space(tab)
  expect tab.is_visible("Pin 1 left") and is_slow_paste_on(tab)
  expect not tab.is_visible(css(".help"))
}

fn pins_left(tab: BrowserTab) -> Int {
  note = tab.texts(css(".toolbox small"))[2]
  note.cut(' ').0.to_int() else panic("the note begins with a number")
}

// The room, both switches, and whether the help is open.
fn settings(tab: BrowserTab) -> List<Text> {
  tab.texts(css(".advice, footer, [aria-checked=true], .help"))
}

test "whichever button was clicked last, Space presses the wall and does nothing else" {
  set_time_limit(240s)
  tab = open_game()
  for label in tab.texts(css("button:enabled")) {
    tab.click(css("button", text: label))
    if tab.is_visible(css(".help")) { tab.press("escape") }
    wait(600ms)
    (pins, before) = (pins_left(tab), settings(tab))
    prick_by_space(tab)
    expect pins_left(tab) == pins - 1 and settings(tab) == before
    tab.press("r")
  }
}

fn tab_to(tab: BrowserTab, target: Str) {
  for _ in 0..30 {
    tab.press("tab")
    if tab.is_focused(target) { return }
  }

  panic("Tab never reached {target}")
}

test "Space works a button that was reached with Tab, and leaves the wall alone" {
  set_time_limit(120s)
  button = each("Slow paste", "How to play", css(".rooms button", showing: "Nursery"))
  tab = open_game()
  pick(tab, "Pin")
  before = settings(tab)
  tab_to(tab, button)
  prick_by_space(tab)
  expect pins_left(tab) == 2 and settings(tab) != before
}

test "Space presses again once the player has left a button that was reached with Tab" {
  set_time_limit(120s)
  tab = open_game()
  tab_to(tab, "Slow paste")
  match each(0..4) {
    0 => tab.click("Slow paste")
    1 => tab.press("left")
    2 => tab_to(tab, wall())
    else => {
      tab.click("How to play")
      tab_to(tab, "Back to the wall")
      tab.press("space")
    }
  }

  before = settings(tab)
  prick_by_space(tab)
  expect pins_left(tab) == 1 and settings(tab) == before
}

test "Space doesn't scroll the page, whatever is held with it, or press behind the help" {
  set_time_limit(120s)
  (keys, is_help_open) =
    each(("space", false), ("shift+space", false), ("ctrl+space", false), ("space", true))
  tab = open_game()
  tab.resize(375, 553)
  tab.press("3")
  tab.click(if is_help_open { "How to play" } else { "Slow paste" })
  if is_help_open { tab.click(css(".help h3")) }
  top = tab.bounding_box(css("h1")).y
  tab.press(keys)
  wait(500ms)
  expect pins_left(tab) == (if is_help_open { 2 } else { 1 })
  expect tab.bounding_box(css("h1")).y == top
}
