import test_tabs { BrowserTab, css, wait }
import ../helpers { enter, open_game, pick, poke }
import ../rules/grid { Spot }
import ../rules/hanging
import ../rules/rooms { Room }
import ./colors { blueness, color_of, place_and_plain_twin }

with test_tabs

fn dab(tab: BrowserTab, spot: Spot) {
  pick(tab, "Sponge")
  poke(tab, spot % side, spot / side)
  tab.hover(css("h1"))
  wait(100ms)
}

test "in the old wing, hard paste is chalky white, and a soak is bright blue on it and off it" {
  set_time_limit(180s)
  tab = open_game()
  for room in Room.all.filter(room => room.dabs > 0) {
    enter(tab, room.title)
    sheet = hanging.hang(room, 0).sheet
    (hard, plain) = place_and_plain_twin(room, sheet, at => sheet.paper.is_hard[at])
    expect color_of(tab, hard).2 > color_of(tab, plain).2 + 30.0 and blueness(tab, hard) < 1.05
    for spot in [hard, plain] {
      enter(tab, room.title)
      dab(tab, spot)
      expect blueness(tab, spot) > 1.5 and color_of(tab, spot).2 > 160.0
    }
  }
}

test "a soak shows for ten seconds, and fades over five until the wall is as it was" {
  set_time_limit(180s)
  tab = open_game()
  enter(tab, "Porch")
  (within, beyond) = (6065, 6565)
  before = (color_of(tab, within), color_of(tab, beyond))
  dab(tab, 5065)
  soaked = color_of(tab, within)
  wait(9.5s)
  expect color_of(tab, within) == soaked and color_of(tab, beyond) == before.1
  for _ in 0..5 {
    red = color_of(tab, within).0
    wait(1.1s)
    expect color_of(tab, within).0 > red + 15.0
  }

  expect color_of(tab, within) == before.0
}

// Turning slow paste on after ten seconds keeps the dryness still for the next ten.
test "a soak fades while the paste waits for the longer clock" {
  set_time_limit(180s)
  tab = open_game()
  enter(tab, "Porch")
  before = color_of(tab, 6065)
  dab(tab, 5065)
  wait(9.5s)
  tab.press("s")
  expect color_of(tab, 6065) != before
  wait(5.5s)
  expect color_of(tab, 6065) == before
}

test "rehanging leaves no soaked paper" {
  tab = open_game()
  enter(tab, "Porch")
  before = color_of(tab, 5065)
  dab(tab, 5065)
  expect color_of(tab, 5065) != before
  tab.click("Rehang")
  wait(300ms)
  expect color_of(tab, 5065) == before
}
