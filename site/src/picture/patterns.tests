// The paste has to be readable on every paper. These tests compare a place with plain paper that's
// a whole number of repeats away, and so has the same print.
import test_tabs { BrowserTab, becomes_true, css, wait }
import ../helpers { enter, finish_with_two_pins, open_game, paste_gauge, pick, pixels, poke, wall }
import ../rules/grid { Spot, center_of, spot_count, steps }
import ../rules/hanging
import ../rules/sheet { Sheet }

with test_tabs

// Whether the paper for two spots all round passes the test, well away from any blister's shadow.
fn is_flat_and(sheet: Sheet, spot: Spot, passes: fn(Spot) -> Bool) -> Bool {
  sheet.paper.covers(spot)
    and steps.all(step => sheet.paper.covers(spot + 4 * step) and passes(spot + 2 * step))
    and sheet.blisters.all(blister => {
      blister.center().distance_to(center_of(spot)) > F64(blister.spots.size).sqrt()
    })
}

fn place_and_plain_twin(room: Room, sheet: Sheet, is_wanted: fn(Spot) -> Bool) -> (Spot, Spot) {
  width = repeat_of(room).width
  for spot in 0..spot_count {
    if not is_flat_and(sheet, spot, is_wanted) { continue }
    row_start = spot - spot % side
    for twin in row_start + spot % side % width..row_start + side by width {
      if is_flat_and(
        sheet,
        twin,
        at => sheet.paper.wet_paste[at] > 44 and not sheet.paper.is_hard[at],
      ) {
        return (spot, twin)
      }
    }
  }

  panic("no such place has a plain twin")
}

fn color_of(tab: BrowserTab, spot: Spot) -> (F64, F64, F64) {
  at = center_of(spot).times(pixels(tab, 1))
  color = tab.color_at(wall(), at.x, at.y)
  (F64(color.r), F64(color.g), F64(color.b))
}

// Shadow raises this a little.
fn blueness(tab: BrowserTab, spot: Spot) -> F64 {
  (red, _, blue) = color_of(tab, spot)
  blue / red
}

// The attic's damp patches are somewhere else each time.
test "a damp patch is a little browner than the paper round it, in every room but the attic" {
  set_time_limit(180s)
  tab = open_game()
  for room in Room.all.filter(room => room != :attic) {
    enter(tab, room.title)
    expect blueness_of_damp(tab, room) < 0.95
  }
}

// This is about 1 where there's no stain.
fn blueness_of_damp(tab: BrowserTab, room: Room) -> F64 {
  sheet = hanging.hang(room, 0).sheet
  (damp, plain) = place_and_plain_twin(room, sheet, at => sheet.paper.paste_at(at) < 42)
  blueness(tab, damp) / blueness(tab, plain)
}

// At 60 frames a second, the settling frames alone would be too few for the whole fade.
test "the stains fade within two seconds of the last air, and rehanging brings them back" {
  set_time_limit(240s)
  tab = open_game()
  stained = blueness_of_damp(tab, :box_room)
  finish_with_two_pins(tab, pause: 1s)
  expect blueness_of_damp(tab, :box_room).is_near(stained, 0.01) and stained < 0.95
  tab.set_frame_rate(each(10, 60))
  expect becomes_true(2s, () => tab.name_of(wall()) == "Wallpaper with 0 blisters")
  wait(500ms)
  halfway = blueness_of_damp(tab, :box_room)
  wait(1.5s)
  gone = blueness_of_damp(tab, :box_room)
  expect stained + 0.02 < halfway < gone - 0.02 and gone.is_near(1.0, 0.025)
  tab.click("Rehang")
  wait(300ms)
  expect blueness_of_damp(tab, :box_room) == stained
}

test "a sheet that sets over air keeps its stains" {
  set_time_limit(180s)
  tab = open_game()
  enter(tab, "Ballroom")
  stained = blueness_of_damp(tab, :ballroom)
  poke(tab, 90, 50)
  wait(36s)
  expect paste_gauge(tab) == "Set hard" and tab.is_visible("The paste has set")
  wait(2.5s)
  expect blueness_of_damp(tab, :ballroom).is_near(stained, 0.02) and stained < 0.95
}

test "in the old wing, hard paste is chalky white, and a soak is bright blue on it and off it" {
  set_time_limit(180s)
  tab = open_game()
  for room in Room.all.filter(room => room.dabs > 0) {
    enter(tab, room.title)
    sheet = hanging.hang(room, 0).sheet
    (hard, plain) = place_and_plain_twin(room, sheet, at => sheet.paper.is_hard[at])
    expect color_of(tab, hard).2 > color_of(tab, plain).2 + 30.0 and blueness(tab, hard) < 1.05
    for spot in [hard, plain] {
      enter(tab, room.title)
      dab(tab, spot)
      expect blueness(tab, spot) > 1.5 and color_of(tab, spot).2 > 160.0
    }
  }
}

fn dab(tab: BrowserTab, spot: Spot) {
  pick(tab, "Sponge")
  poke(tab, spot % side, spot / side)
  tab.hover(css("h1"))
  wait(100ms)
}

test "a soak shows for ten seconds, and fades over five until the wall is as it was" {
  set_time_limit(180s)
  tab = open_game()
  enter(tab, "Porch")
  (within, beyond) = (6065, 6565)
  before = (color_of(tab, within), color_of(tab, beyond))
  dab(tab, 5065)
  soaked = color_of(tab, within)
  wait(9.5s)
  expect color_of(tab, within) == soaked and color_of(tab, beyond) == before.1
  for _ in 0..5 {
    red = color_of(tab, within).0
    wait(1.1s)
    expect color_of(tab, within).0 > red + 15.0
  }

  expect color_of(tab, within) == before.0
}

// Turning slow paste on after ten seconds keeps the dryness still for the next ten.
test "a soak fades while the paste waits for the longer clock" {
  set_time_limit(180s)
  tab = open_game()
  enter(tab, "Porch")
  before = color_of(tab, 6065)
  dab(tab, 5065)
  wait(9.5s)
  tab.press("s")
  expect color_of(tab, 6065) != before
  wait(5.5s)
  expect color_of(tab, 6065) == before
}

test "rehanging leaves no soaked paper" {
  tab = open_game()
  enter(tab, "Porch")
  before = color_of(tab, 5065)
  dab(tab, 5065)
  expect color_of(tab, 5065) != before
  tab.click("Rehang")
  wait(300ms)
  expect color_of(tab, 5065) == before
}
