import test_tabs { BrowserTab, becomes_true, css, wait }
import ./helpers {
  Way, air_trapped, drag, enter, finish_with_two_pins, hold, let_go, open_game, paste_gauge, pick,
  point, poke, wall,
}

with test_tabs

// The big blister's 632 units take just over three seconds to leave by a pinhole.
test "a smooth sheet is marked, remembered, and leads to the next room" {
  set_time_limit(120s)
  tab = open_game()
  expect not tab.is_visible(css(".verdict"))
  finish_with_two_pins(tab)
  expect tab.texts(css(".verdict h2")) == ["Nobody will notice"]
  expect tab.texts(css(".verdict li")) == ["All out in 3 s", "No creases", "2 pinholes"]
  expect tab.texts(css(".verdict .earned")) == ["All out in 3 s", "No creases"]
  expect tab.is_visible("Your best here: 2 stars in 3 s")

  tab.click("Next: Nursery")
  expect tab.name_of(wall()) == "Wallpaper with 10 blisters" and not tab.is_visible(css(".verdict"))
  tab.reload()
  expect tab.texts(css(".rooms .stars"))[..2] == ["★★☆", "☆☆☆"]
}

// The first stroke is wild, and forces the big blister in two places.
test "a sheet with creases and a pinhole earns only the star for getting the air out" {
  set_time_limit(120s)
  tab = open_game()
  pick(tab, "Scraper")
  drag(tab, (10, 38), (70, 38), 4)
  drag(tab, (34, 38), (98, 38), 24)
  point(tab, 48, 60)
  drag(tab, (54, 60), (96, 60), 21)
  pick(tab, "Pin")
  poke(tab, 38, 73)
  wait(2s)
  expect tab.texts(css(".verdict h2")) == ["Hang a picture over it"]
  marks = tab.texts(css(".verdict li"))
  expect marks[0].starts_with("All out in") and marks[1..] == ["2 creases", "1 pinhole"]
  expect tab.texts(css(".verdict .earned")) == marks[..1]
}

// Returns just as the last air leaves.
fn smooth_the_box_room(tab: BrowserTab) {
  finish_with_two_pins(tab, pause: 0s)
  expect becomes_true(3s, () => air_trapped(tab) == "0")
}

// Where a button is, or is about to show, in pixels from the stage's corner.
fn place_of(tab: BrowserTab, label: Str) -> (F64, F64) {
  button = tab.bounding_box(css(".verdict button", text: label))
  stage = tab.bounding_box(css(".stage"))
  (button.x - stage.x + button.width / 2.0, button.y - stage.y + button.height / 2.0)
}

test "a click where a button is about to show does nothing, and a later one hangs the sheet again" {
  set_time_limit(120s)
  tab = open_game()
  smooth_the_box_room(tab)
  wait(100ms)
  (x, y) = place_of(tab, "Hang it again")
  tab.point_at(css(".stage"), x, y)
  tab.pointer_down()
  tab.pointer_up()
  wait(1.5s)
  expect tab.texts(css(".verdict .earned")) == ["All out in 3 s", "No creases"]
  tab.pointer_down()
  tab.pointer_up()
  expect air_trapped(tab) == "1,104"
}

// Space works the first button that Tab reaches from the wall.
fn press_button(tab: BrowserTab, label: Str, way: Way, held_for: Duration = 0s) {
  (x, y) = place_of(tab, label)
  if way == :space { tab.press_in(wall(), "tab") }
  hold(tab, way, x, y, within: ".stage")
  wait(held_for)
  let_go(tab, way)
}

// The card has faded in after 0.8 s.
test "no press that begins before the verdict is fully shown works a button, and one at 1 s does" {
  set_time_limit(120s)
  way = each(Way.mouse, Way.finger, Way.space)
  tab = open_game()
  smooth_the_box_room(tab)
  for _ in 0..7 {
    for label in tab.texts(css(".verdict button")) {
      press_button(tab, label, way)
      expect air_trapped(tab) == "0"
    }

    wait(100ms)
  }

  press_button(tab, "Hang it again", way, held_for: 250ms)
  expect air_trapped(tab) == "0"
  press_button(tab, "Hang it again", way)
  expect air_trapped(tab) == "1,104"
}

test "paste that sets over air earns nothing, and the room can be tried again" {
  set_time_limit(180s)
  tab = open_game()
  enter(tab, "Ballroom")
  poke(tab, 10, 50)
  wait(10s)
  expect paste_gauge(tab) == "Tacky paste, 25 s left"
  wait(24s)
  expect paste_gauge(tab) == "Stubborn paste, 1 s left"
  wait(2s)
  expect paste_gauge(tab) == "Set hard"
  expect tab.texts(css(".verdict"))
    == ["The paste has set You'll be living with 5 blisters. Hang it again"]
  expect tab.count(css(".rooms .stars", text: "☆☆☆")) == 12

  tab.click("Hang it again")
  expect paste_gauge(tab) == "Wet paste, 35 s left"
}
