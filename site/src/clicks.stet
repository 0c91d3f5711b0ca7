// Tells the second half of a double click from a fresh press.
import ./rules/grid { Point }

const longest_gap_ms = 500.0
const widest_slip = 20.0

// A click, a tap or a press of Space. The place is in the window's pixels, since hanging a sheet
// can scroll the wall under the pointer. The time is the event's, since it can keep the page busy.
pub data Click { place: Point, time_ms: F64 }

pub fn click_of(event: PointerEvent) -> Click {
  Click { place: Point(event.client_x, event.client_y), time_ms: event.time_stamp }
}

// A button that's worked by a key gets a click event too, but nothing was clicked.
pub fn click_on_button(event: PointerEvent) -> Click? {
  if event.click_count > 0 { click_of(event) } else { none }
}

fn Click.is_soon_after(self, earlier: Click) -> Bool {
  @time_ms - earlier.time_ms <= longest_gap_ms
}

var guarded: List<Click> = []

// For a click that has done something that shouldn't be followed by accident.
pub fn guard(click: Click) {
  @guarded.retain(earlier => click.is_soon_after(earlier))
  @guarded.push(click)
}

pub fn is_repeat(click: Click) -> Bool {
  @guarded.any(
    earlier => click.is_soon_after(earlier)
      and click.place.distance_to(earlier.place) <= widest_slip
  )
}
