import ./grid { Area, Point, Spot, side, spot_count, ticks_a_second }
import ./hand { Hand }
import ./job { Job }
import ./paper { Layout, Paper }
import ./rooms { Room }
import ./sheet { Event }

pub const old_wing: List<Room> = [:porch, :pantry, :landing, :study, :gallery]

pub fn spot(column: Int, row: Int) -> Spot { row * side + column }

pub fn evenly_pasted(paste: u8 = 40, layout: Layout = Layout {}) -> Paper {
  Paper(layout, List.filled(spot_count, paste))
}

// The only edge is on the right, past a band of hard paste that's ten spots wide.
pub const banded = Layout {
  woodwork: [
    Area { left: 0, top: 0, right: 7, bottom: 100 },
    Area { left: 0, top: 0, right: 100, bottom: 6 },
    Area { left: 0, top: 90, right: 100, bottom: 100 },
  ],
  hard_paste: [Area { left: 60, top: 0, right: 70, bottom: 100 }],
}

// A rectangle of spots, three rows high.
pub fn strip(from: Int, to: Int, top: Int = 50) -> Set<Spot> {
  var spots = Set<Spot>()
  for row in top..top + 3 {
    for column in from..to { spots.add(spot(column, row)) }
  }

  spots
}

pub fn idle(edit job: Job, seconds: Int) {
  var events = List<Event>()
  for _ in 0..seconds * ticks_a_second { job.tick(none, edit events) }
}

// Plays one tick as the page does, with the hand following a pointer that's at `aim`.
pub fn drag_toward(edit job: Job, edit hand: Hand, aim: Point) {
  var events = List<Event>()
  hand.aim_at(aim)
  hand.tick()
  job.tick(hand.press(), edit events)
}

// Moves the hand by `step` on each tick.
pub fn drag_by(edit job: Job, edit hand: Hand, step: Point, ticks: Int = 1) {
  for _ in 0..ticks { drag_toward(edit job, edit hand, hand.position.plus(step)) }
}
