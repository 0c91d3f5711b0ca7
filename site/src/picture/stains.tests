import ../rules/hanging

fn brightness_at(print: [u8], x: Int, y: Int) -> Int {
  at = 4 * (y * pixels_across + x)
  (Int(print[at]) + print[at + 1] + print[at + 2]) / 3
}

// The grounds are the box room's, the attic's and the study's. The streaks run up to the right, so
// a step that way crosses no streak, and would cross an outline.
test "a stain is faint, has no outline, and never brightens the paper" {
  set_time_limit(120s)
  ground: [u8; 4] = each([233, 223, 196, 255], [217, 170, 166, 255], [176, 96, 94, 255])
  plain = List.filled_by(4 * pixels_across * pixels_across, at => ground[at % 4])
  print = with_stains(plain, hanging.hang(:box_room, 0).sheet.paper)
  paper = brightness_at(plain, 0, 0)
  var darkest = paper, brightest = paper, steepest = 0
  for y in 60..940 by 3 {
    for x in 60..940 {
      here = brightness_at(print, x, y)
      darkest = min(darkest, here)
      brightest = max(brightest, here)
      steepest = max(steepest, (here - brightness_at(print, x + 1, y - 1)).abs())
    }
  }

  expect 10 <= paper - darkest <= 30 and brightest == paper and steepest <= 7
}
