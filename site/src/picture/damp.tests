import test_tabs { BrowserTab, becomes_true, wait }
import ../helpers { enter, finish_with_two_pins, open_game, paste_gauge, poke, wall }
import ../rules/hanging
import ../rules/rooms { Room }
import ./colors { blueness, place_and_plain_twin }

fn brightness_at(print: [u8], x: Int, y: Int) -> Int {
  at = 4 * (y * pixels_across + x)
  (Int(print[at]) + print[at + 1] + print[at + 2]) / 3
}

// The grounds are the box room's, the attic's and the study's. The streaks run up to the right, so
// a step that way crosses no streak, and would cross an outline.
test "a stain is faint, has no outline, and never brightens the paper" {
  set_time_limit(120s)
  ground: [u8; 4] = each([233, 223, 196, 255], [217, 170, 166, 255], [176, 96, 94, 255])
  plain = List.filled_by(4 * pixels_across * pixels_across, at => ground[at % 4])
  pasted = hanging.hang(:box_room, 0).sheet.paper
  print = with_stains(plain, pasted, stain_depths_in(pasted))
  paper = brightness_at(plain, 0, 0)
  var darkest = paper, brightest = paper, steepest = 0
  for y in 60..940 by 3 {
    for x in 60..940 {
      here = brightness_at(print, x, y)
      darkest = min(darkest, here)
      brightest = max(brightest, here)
      steepest = max(steepest, (here - brightness_at(print, x + 1, y - 1)).abs())
    }
  }

  expect 10 <= paper - darkest <= 30 and brightest == paper and steepest <= 7
}

// This is about 1 where there's no stain.
fn blueness_of_damp(tab: BrowserTab, room: Room) -> F64 {
  sheet = hanging.hang(room, 0).sheet
  (damp, plain) = place_and_plain_twin(room, sheet, at => sheet.paper.paste_at(at) < 42)
  blueness(tab, damp) / blueness(tab, plain)
}

// The attic's damp patches are somewhere else each time.
test "a damp patch is a little browner than the paper round it, in every room but the attic"
    with test_tabs {
  set_time_limit(180s)
  tab = open_game()
  for room in Room.all.filter(room => room != :attic) {
    enter(tab, room.title)
    expect blueness_of_damp(tab, room) < 0.95
  }
}

// At 60 frames a second, the settling frames alone would be too few for the whole fade.
test "the stains fade within two seconds of the last air, and rehanging brings them back"
    with test_tabs {
  set_time_limit(240s)
  tab = open_game()
  stained = blueness_of_damp(tab, :box_room)
  finish_with_two_pins(tab, pause: 1s)
  expect blueness_of_damp(tab, :box_room).is_near(stained, 0.01) and stained < 0.95
  tab.set_frame_rate(each(10, 60))
  expect becomes_true(2s, () => tab.name_of(wall()) == "Wallpaper with 0 blisters")
  wait(500ms)
  halfway = blueness_of_damp(tab, :box_room)
  wait(1.5s)
  gone = blueness_of_damp(tab, :box_room)
  expect stained + 0.02 < halfway < gone - 0.02 and gone.is_near(1.0, 0.025)
  tab.click("Rehang")
  wait(300ms)
  expect blueness_of_damp(tab, :box_room) == stained
}

test "a sheet that sets over air keeps its stains" with test_tabs {
  set_time_limit(180s)
  tab = open_game()
  enter(tab, "Ballroom")
  stained = blueness_of_damp(tab, :ballroom)
  poke(tab, 90, 50)
  wait(36s)
  expect paste_gauge(tab) == "Set hard" and tab.is_visible("The paste has set")
  wait(2.5s)
  expect blueness_of_damp(tab, :ballroom).is_near(stained, 0.02) and stained < 0.95
}
