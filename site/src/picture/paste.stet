// How the paper looks over hard paste, and when it's soaked. Each has a texture as well as a color.
import browser
import math { tau }
import random
import ../rules/grid { Point, heading, side }
import ../rules/paper { Layout }
import ./decor { on_the_paper, path_of }
import ./pen { Pen, fill, stroke }

const crack_spacing = 3

// A chalky crust, with a dark rim.
pub fn draw_hard_paste(pen: Pen, layout: Layout) {
  if layout.hard_paste.is_empty() { return }
  crust = layout.hard_paste.map(path_of).join(" ")
  on_the_paper(pen, layout, () => {
    stroke(pen, "#4a3c30", 0.6, crust)
    fill(pen, "#e9e3d4", crust)
    pen.clip(Path2D(crust))
    stroke(pen, "#8d806c", 0.14, cracks())
  })
}

fn cracks() -> Text {
  var rng = random.new(1), path = ""
  for y in 0..side by crack_spacing {
    for x in 0..side by crack_spacing {
      start = Point(F64(x) + 2.0 * rng.float(), F64(y) + 2.0 * rng.float())
      turn = rng.float()
      for arm in 0..3 {
        reach = heading(tau * (turn + F64(arm) / 3.0)).times(0.6 + 1.4 * rng.float())
        path.add("M{start.x} {start.y} l{reach.x} {reach.y} ")
      }
    }
  }

  path
}

// Bright blue and rippled. This soaks the whole sheet, and each frame takes the parts that it
// needs.
pub fn draw_soaked(pen: Pen, layout: Layout) {
  on_the_paper(pen, layout, () => {
    pen.fill_style = "#1596f055"
    pen.fill_rect(0, 0, side, side)
    for y in 0..side by 3 {
      stroke(pen, "#ffffff55", 0.2, "M0 {y} q1-0.8 2 0" + " t2 0".repeat(side / 2))
    }

    // This keeps the pattern's light and shade, and replaces its hues.
    pen.global_composite_operation = :color
    pen.fill_style = "#1596f0"
    pen.fill_rect(0, 0, side, side)
  })
}
