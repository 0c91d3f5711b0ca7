import test_tabs { css, wait }
import ./helpers { air_out, drag, enter, open_game, paste_gauge, pick, point, poke, tool_in_hand }

with test_tabs

test "each press of the sponge on paper is one dab, and the last hands back the thumb" {
  set_time_limit(120s)
  tab = open_game()
  enter(tab, "Porch")
  pick(tab, "Sponge")
  poke(tab, 3, 50)
  poke(tab, 97, 50)
  wait(1.2s)
  expect tab.is_visible("Sponge 2 left") and paste_gauge(tab) == "Wet paste, 60 s left"

  // A thumb or a scraper that went this way would push the small blister out.
  drag(tab, (72, 26), (96, 26), 12)
  expect tab.is_visible("Sponge 1 left") and paste_gauge(tab) == "Wet paste, 59 s left"
  expect air_out(tab) == "Out by edges 0 · by pinholes 0"

  poke(tab, 30, 20)
  expect tab.is_disabled("Sponge 0 left") and tool_in_hand(tab) == "Thumb"
  tab.click("Rehang")
  expect not tab.is_disabled("Sponge 2 left")
}

test "key 4 picks up the sponge, and holding Space down makes only one dab" {
  tab = open_game()
  enter(tab, "Porch")
  tab.press("4")
  tab.key_down("up")
  tab.key_down("space")
  wait(300ms)
  tab.key_repeat("space")
  expect tab.is_visible("Sponge 1 left") and tool_in_hand(tab) == "Sponge"
}

test "the sponge can't be carried into a room that has no dabs, or picked up there" {
  tab = open_game()
  enter(tab, "Porch")
  pick(tab, "Sponge")
  enter(tab, "Box room")
  tab.press("4")
  expect tab.is_disabled("Sponge 0 left") and tool_in_hand(tab) == "Thumb"
}

test "in the porch, the thumb takes a blister through a soak cleanly, and the scraper creases it" {
  set_time_limit(180s)
  (tool, praise) = each(("Thumb", "Flat as a millpond"), ("Scraper", "Nobody will notice"))
  tab = open_game()
  enter(tab, "Porch")
  pick(tab, "Scraper")
  drag(tab, (70, 74), (98, 74), 10)
  drag(tab, (22, 24), (44, 24), 8)
  pick(tab, "Sponge")
  poke(tab, 65, 24)
  pick(tab, tool)
  drag(tab, (42, 24), (78, 24), 18)
  pick(tab, "Scraper")
  for y in [12, 34] {
    point(tab, 60, y)
    drag(tab, (64, y), (98, y), 11)
  }

  wait(500ms)
  expect tab.texts(css(".verdict h2")) == [praise] and tab.is_visible("Next: Pantry")
}

test "the scraper stays in hand for a fresh sheet, and the pin gives way to the thumb" {
  tab = open_game()
  tab.press("2")
  enter(tab, "Nursery")
  expect tool_in_hand(tab) == "Scraper"
  tab.press("3")
  expect tool_in_hand(tab) == "Pin"
  tab.press("r")
  expect tool_in_hand(tab) == "Thumb" and tab.is_visible("Pin 2 left")
}
