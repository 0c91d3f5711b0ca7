import test_tabs { wait }
import ./helpers { air_out, look_away, open_game, point }

with test_tabs

test "a blister can be scraped out with the keys" {
  set_time_limit(120s)
  tab = open_game()
  tab.press("2")
  tab.key_down("down")
  wait(300ms)
  tab.key_up("down")
  tab.key_down("space")
  tab.key_down("right")
  wait(2.5s)
  expect air_out(tab) == "Out by edges 312 · by pinholes 0"
}

// The hand starts on the small blister, and a second of the up arrow takes it to the big one.
test "leaving the window lets go of an arrow, and not only the first time" {
  set_time_limit(120s)
  (does_leave, drained) = each((true, 160), (false, 632))
  tab = open_game()
  look_away(tab)
  tab.press("3")
  point(tab, 38, 73)
  tab.key_down("up")
  if does_leave { look_away(tab) }
  wait(1s)
  tab.press("space")
  wait(4s)
  expect air_out(tab) == "Out by edges 0 · by pinholes {drained}"
}
