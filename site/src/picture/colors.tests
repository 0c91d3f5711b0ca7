// The paste has to be readable on every paper. So its tests compare a place with plain paper that's
// a whole number of repeats away, and has the same print.
import test_tabs { BrowserTab }
import ../helpers { pixels, wall }
import ../rules/grid { Spot, center_of, side, spot_count, steps }
import ../rules/rooms { Room }
import ../rules/sheet { Sheet }
import ./patterns { repeat_of }

// Whether the paper for two spots all round passes the test, well away from any blister's shadow.
fn is_flat_and(sheet: Sheet, spot: Spot, passes: fn(Spot) -> Bool) -> Bool {
  sheet.paper.covers(spot)
    and steps.all(step => sheet.paper.covers(spot + 4 * step) and passes(spot + 2 * step))
    and sheet.blisters.all(blister => {
      blister.center().distance_to(center_of(spot)) > F64(blister.spots.size).sqrt()
    })
}

pub fn place_and_plain_twin(room: Room, sheet: Sheet, is_wanted: fn(Spot) -> Bool) -> (Spot, Spot) {
  width = repeat_of(room).width
  for spot in 0..spot_count {
    if not is_flat_and(sheet, spot, is_wanted) { continue }
    row_start = spot - spot % side
    for twin in row_start + spot % side % width..row_start + side by width {
      if is_flat_and(
        sheet,
        twin,
        at => sheet.paper.wet_paste[at] > 44 and not sheet.paper.is_hard[at],
      ) {
        return (spot, twin)
      }
    }
  }

  panic("no such place has a plain twin")
}

pub fn color_of(tab: BrowserTab, spot: Spot) -> (F64, F64, F64) {
  at = center_of(spot).times(pixels(tab, 1))
  color = tab.color_at(wall(), at.x, at.y)
  (F64(color.r), F64(color.g), F64(color.b))
}

// Shadow raises this a little.
pub fn blueness(tab: BrowserTab, spot: Spot) -> F64 {
  (red, _, blue) = color_of(tab, spot)
  blue / red
}
