// What's left on the paper, and the signs that point things out on it.
import browser
import math { pi }
import random { Rng }
import ../rules/forcing { Crease }
import ../rules/grid { Point, center_of }
import ../rules/job { Job }
import ../rules/paper { Layout }
import ../rules/press { Press }
import ./decor { on_the_paper }
import ./pen { Pen, dot, dotted_ring, fill, place, stroke }

// A blister with less air than this is easy to lose in the pattern.
const easily_missed = 70

pub fn draw_marks(pen: Pen, job: Job, layout: Layout) {
  on_the_paper(pen, layout, () => {
    for index, crease in job.wear.creases { draw_crease(pen, crease, index) }
    for spot in job.sheet.paper.pinholes { draw_pinhole(pen, center_of(spot)) }
  })

  for blister in job.sheet.blisters {
    if blister.air < easily_missed {
      place(pen, blister.center(), 0.0, () => dotted_ring(pen, 5.0, 24))
    }
  }
}

// A crease is one long fold with a few short ones branching off it. The seed keeps their shapes the
// same from frame to frame.
fn draw_crease(pen: Pen, crease: Crease, seed: Int) {
  var rng = random.new(seed)
  angle = crease.across.angle() + 0.4 * (rng.float() - 0.5)
  for along in [-0.22, 0.04, 0.24] {
    start = crease.center.plus(grid.heading(angle).times(along * crease.length))
    turn = (0.22 + 0.3 * rng.float()) * (if rng.chance(0.5) { 1.0 } else { -1.0 })
    length = crease.length * (0.3 + 0.2 * rng.float())
    middle = start.plus(grid.heading(angle + turn).times(0.45 * length * along.sign()))
    draw_fold(pen, middle, angle + turn, length, edit rng)
  }

  draw_fold(pen, crease.center, angle, crease.length, edit rng)
}

fn draw_fold(pen: Pen, middle: Point, angle: F64, length: F64, edit rng: Rng) {
  (first_kink, second_kink) = (rng.float() - 0.5, rng.float() - 0.5)
  ridge = "M-10 0 L-3.5 {first_kink} L3 {second_kink} L10 0"

  // Turning it by less than a half turn keeps its bright face toward the lamp.
  place(pen, middle, (angle - 0.3).floor_mod(pi) + 0.3, () => {
    pen.scale(length / 20.0, (length / 20.0).sqrt())
    for spread in [1.2, 2.2, 3.6] {
      fill(pen, "#2a1c2426", "{ridge} Q0 {-spread} -10 0Z")
      fill(pen, "#fff6dc22", "{ridge} Q0 {spread} -10 0Z")
    }

    stroke(pen, "#fffaf099", 0.12, ridge)
  })
}

fn draw_pinhole(pen: Pen, at: Point) {
  dot(pen, "#3a261a22", at.x, at.y, 1.1)
  dot(pen, "#fff6dcaa", at.x + 0.18, at.y + 0.08, 0.52)
  dot(pen, "#21140e", at.x, at.y, 0.45)
}

// A glow round the tool, which goes from amber to red as `danger` goes from 0 to 1.
pub fn draw_warning(pen: Pen, press: Press, danger: F64) {
  color = "hsl({45.0 - 42.0 * danger} 100% 52% / {0.13 * danger})"
  place(pen, press.center, press.across.angle(), () => {
    for layer in 0..7 {
      width = press.reach * (0.8 + 0.13 * F64(layer))
      stroke(pen, color, width, "M{-press.half_width} 0 H{press.half_width}")
    }
  })
}
