// Escaping air, which shows as wisps and a count of the units.
import browser
import math { tau }
import random { Rng }
import ../rules/grid { Point, heading, side }
import ./pen { Pen, dot }

const wisp_seconds = 0.8
const tally_seconds = 1.3

// Air that leaves this near to the last, and this soon after it, is part of the same sigh.
const same_sigh_distance = 16.0
const same_sigh_seconds = 0.35

data Wisp { position: Point, velocity: Point, age: F64 = 0.0 }
data Tally { position: Point, units: Int, age: F64 = 0.0 }

pub type Sighs { wisps: List<Wisp> = [], tallies: List<Tally> = [], rng: Rng }

pub fn Sighs.new() -> Sighs { Sighs { rng: random.new(1) } }

pub fn Sighs.add(edit self, at: Point, units: Int) {
  velocity = heading(tau * @rng.float()).times(2.0 + 7.0 * @rng.float())
  @wisps.push(Wisp { position: at, velocity: velocity.plus(Point(0.0, -3.0)) })

  for edit tally in @tallies {
    if tally.age < same_sigh_seconds and tally.position.distance_to(at) < same_sigh_distance {
      tally.units += units
      tally.age = 0.0
      return
    }
  }

  @tallies.push(Tally { position: at, units })
}

pub fn Sighs.drift(edit self, seconds: F64) {
  for edit wisp in @wisps {
    wisp.position = wisp.position.plus(wisp.velocity.times(seconds))
    wisp.age += seconds
  }

  for edit tally in @tallies { tally.age += seconds }
  @wisps.retain(wisp => wisp.age < wisp_seconds)
  @tallies.retain(tally => tally.age < tally_seconds)
}

pub fn Sighs.draw(self, pen: Pen) {
  for wisp in @wisps {
    spent = wisp.age / wisp_seconds
    color = "rgb(255 250 238 / {0.2 * (1.0 - spent)})"
    dot(pen, color, wisp.position.x, wisp.position.y, 0.4 + 2.4 * spent)
  }

  for tally in @tallies { draw_tally(pen, tally) }
}

fn draw_tally(pen: Pen, tally: Tally) {
  spent = tally.age / tally_seconds
  x = tally.position.x.clamp(8.0, F64(side) - 8.0)
  y = max(tally.position.y - 5.0, 9.0) - 4.0 * spent
  label = "−{tally.units.with_commas()}"

  pen.save()
  pen.global_alpha = 1.0 - spent * spent
  pen.font = "italic bold 4px Palatino, serif"
  pen.text_align = :center
  pen.line_join = :round
  pen.line_width = 0.7
  pen.stroke_style = "#2a1c16"
  pen.stroke_text(label, x, y)
  pen.fill_style = "#fff6dc"
  pen.fill_text(label, x, y)
  pen.restore()
}

test "each sigh has one tally, which goes once the sigh is over" {
  var sighs = Sighs()
  sighs.add(Point(94.0, 50.0), 4)
  sighs.add(Point(30.0, 30.0), 2)
  sighs.drift(0.1)
  sighs.add(Point(94.0, 53.0), 7)
  expect sighs.tallies.map(tally => tally.units) == [11, 2]
  sighs.drift(2.0)
  expect sighs.tallies.is_empty() and sighs.wisps.is_empty()
}
