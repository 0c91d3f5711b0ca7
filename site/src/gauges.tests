import test_tabs { css, wait }
import ./helpers { air_out, drag, enter, open_game, paste_gauge, pick, poke, share_of_bar }

with test_tabs

// The box room's blisters cover 316, 156 and 80 spots, with two units of air under each spot.
test "the gauge accounts for every unit of air" {
  set_time_limit(120s)
  tab = open_game()
  expect tab.texts(css("#air p")) == ["1,104 of 1,104 units trapped"]
  pick(tab, "Scraper")
  drag(tab, (54, 60), (96, 60), 21)
  pick(tab, "Pin")
  poke(tab, 38, 73)
  wait(1s)
  expect tab.texts(css("#air p")) == ["632 of 1,104 units trapped"]
  expect air_out(tab) == "Out by edges 312 · by pinholes 160"
  expect share_of_bar(tab, "#air").is_near(0.572, 0.005)
}

test "the paste dries from the first touch, but not while the tab is hidden" {
  tab = open_game()
  wait(1.5s)
  expect paste_gauge(tab) == "Wet paste, 60 s left"
  poke(tab, 80, 20)
  wait(2.3s)
  tab.hide()
  wait(5m)
  tab.show()
  wait(200ms)
  expect paste_gauge(tab) == "Wet paste, 58 s left"
  expect share_of_bar(tab, "#paste").is_near(0.957, 0.01)
}

test "the attic has no clock" {
  tab = open_game()
  enter(tab, "Attic")
  expect paste_gauge(tab) == "Wet paste that never dries"
}

// The stroke forces the big blister far enough to crease the paper in two places.
test "the creases from a wild stroke are counted, until the sheet is rehung" {
  tab = open_game()
  pick(tab, "Scraper")
  drag(tab, (10, 38), (70, 38), 4)
  expect tab.texts(css("#paste small")) == ["2 creases"]
  tab.click("Rehang")
  expect tab.texts(css("#paste")) == ["Wet paste, 60 s left No creases"]
}

// At 144 frames a second, no frame is long enough for a tick of its own.
test "the paste dries as fast at any frame rate" {
  set_time_limit(120s)
  tab = open_game()
  poke(tab, 80, 20)
  tab.set_frame_rate(each(12, 144))
  wait(800ms)
  expect paste_gauge(tab) == "Wet paste, 60 s left"
  wait(300ms)
  expect paste_gauge(tab) == "Wet paste, 59 s left"
}
