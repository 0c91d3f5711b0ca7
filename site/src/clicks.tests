import test_tabs { css, wait }
import ./helpers {
  Way, finish_with_two_pins, jab, open_for_counting, open_game, paste_gauge, pick, poke,
  start_afresh, wall, with_the_porchs_sponge,
}

with test_tabs

test "a double click makes one dab, and another click a second later makes another" {
  tab = with_the_porchs_sponge()
  tab.double_click(wall())
  expect tab.is_visible("Sponge 1 left")
  wait(1s)
  poke(tab, 65, 24)
  expect tab.is_visible("Sponge 0 left")
}

test "two quick clicks that are far apart make two dabs" {
  tab = with_the_porchs_sponge()
  poke(tab, 65, 24)
  wait(100ms)
  poke(tab, 35, 24)
  expect tab.is_visible("Sponge 0 left")
}

test "a double click that slips by a spot uses one pin" {
  tab = open_game()
  pick(tab, "Pin")
  poke(tab, 36, 38)
  poke(tab, 37, 38)
  expect tab.is_visible("Pin 1 left")
}

test "however it's made, a second press is ignored just within half a second and 20 pixels" {
  set_time_limit(240s)
  (tab, tool, allowance) = open_for_counting()
  first = each(Way.mouse, Way.finger, Way.space)
  for second in [Way.mouse, Way.finger, Way.space] {
    for (pause, slip, spent) in [(480ms, 14.0, 1), (520ms, 14.0, 2), (100ms, 15.0, 2)] {
      start_afresh(tab, tool)
      jab(tab, first, 200.0, 200.0)
      wait(pause)
      jab(tab, second, 200.0 + slip, 200.0 - slip)
      expect tab.is_visible("{tool} {allowance - spent} left")
    }
  }
}

test "the half second runs from each press that spent something, and from no other" {
  set_time_limit(120s)
  (tab, tool, allowance) = open_for_counting()
  start_afresh(tab, tool)

  // The first is a miss, on bare wall or woodwork, and the last is 600 ms after the second.
  for (x, spent) in [(36.0, 0), (55.0, 1), (300.0, 2), (65.0, 2), (65.0, 3)] {
    jab(tab, :mouse, x, 200.0)
    expect tab.is_visible("{tool} {allowance - spent} left")
    wait(200ms)
  }
}

test "a double click on a room doesn't start its clock, though the wall scrolls under the pointer" {
  (pause, seconds) = each((200ms, 60), (600ms, 59))
  tab = open_game()
  tab.resize(568, 320)
  tab.click(css(".rooms button", showing: "Nursery"))
  wait(pause)
  tab.pointer_down()
  wait(1.2s)
  expect paste_gauge(tab) == "Wet paste, {seconds} s left"
}

test "a double click on Next doesn't start the new sheet's clock, and a later press does" {
  set_time_limit(120s)
  tab = open_game()
  finish_with_two_pins(tab)
  tab.click("Next: Nursery")

  // A person's second click lasts long enough for a frame, and that of `double_click` doesn't.
  wait(100ms)
  tab.pointer_down()
  wait(200ms)
  tab.pointer_up()
  wait(5s)
  expect tab.texts(css(".advice b")) == ["Nursery."] and paste_gauge(tab) == "Wet paste, 60 s left"
  tab.pointer_down()
  wait(1.2s)
  expect paste_gauge(tab) == "Wet paste, 59 s left"
}
