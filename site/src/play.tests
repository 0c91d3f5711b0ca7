import test_tabs { css, wait }
import ./helpers { drag, enter, finish_with_two_pins, open_with_scores, pick, point, poke }

with test_tabs

test "saved scores that make no sense are ignored" {
  (stars, shown) = each((3, "★★★"), (9, "☆☆☆"))
  tab = open_with_scores(`{"by_room":{"box_room":{"seconds":4,"stars":` + "{stars}}}}")
  expect tab.texts(css(".rooms .stars"))[0] == shown
}

test "a score goes to the room that earned it, and leaves the others alone" {
  set_time_limit(180s)
  tab = open_with_scores(`{"by_room":{"box_room":{"seconds":4,"stars":1}}}`)
  enter(tab, "Ballroom")
  pick(tab, "Pin")
  poke(tab, 50, 48)
  pick(tab, "Scraper")
  for (from, to, y) in [(44, 2, 15), (58, 98, 16), (42, 2, 80), (60, 98, 80)] {
    point(tab, from + (from - to).sign() * 4, y)
    drag(tab, (from, y), (to, y), 16)
  }

  wait(9s)
  expect tab.texts(css(".verdict h2")) == ["Nobody will notice"]
  stars = tab.texts(css(".rooms .stars"))
  expect (stars[0], stars[4]) == ("★☆☆", "★★☆") and stars.count(shown => shown == "☆☆☆") == 10
}

// There's no such room as the cellar.
const scores_to_keep =
  `{"by_room":{"box_room":{"seconds":8,"stars":3},"cellar":{"seconds":21,"stars":2}}}`

test "a quicker sheet with fewer stars leaves every saved score, even an unknown room's" {
  set_time_limit(120s)
  tab = open_with_scores(scores_to_keep)
  wait(300ms)
  finish_with_two_pins(tab)
  expect tab.texts(css(".verdict h2")) == ["Nobody will notice"]
  expect tab.texts(css(".verdict li")) == ["All out in 3 s", "No creases", "2 pinholes"]
  expect tab.is_visible("Your best here: 3 stars in 8 s")
  expect tab.texts(css(".rooms button"))[0] == "Box room ★★★ 8 s"
  expect tab.stored(:local, "scores") == scores_to_keep
}

test "a sheet that sets leaves the room's best, and doesn't lead to the next room" {
  set_time_limit(240s)
  tab = open_with_scores(scores_to_keep)
  wait(300ms)
  poke(tab, 80, 20)
  wait(61s)
  expect tab.is_visible("You'll be living with 3 blisters.")
  expect tab.is_visible("Your best here: 3 stars in 8 s")
  expect tab.texts(css(".verdict button")) == ["Hang it again"]
  expect tab.stored(:local, "scores") == scores_to_keep
}
