// Short ways to draw shapes. A path is written as it is in SVG.
import browser
import math { tau }
import ../rules/grid { Point, heading }

pub type Pen = CanvasRenderingContext2D

// Draws with the origin moved to a point and turned, and then puts the pen back as it was.
pub fn place(pen: Pen, origin: Point, angle: F64, draw: fn()) {
  pen.save()
  pen.translate(origin.x, origin.y)
  pen.rotate(angle)
  draw()
  pen.restore()
}

pub fn fill(pen: Pen, color: Str, path: Str) {
  pen.fill_style = color
  pen.fill(Path2D(path))
}

pub fn stroke(pen: Pen, color: Str, width: F64, path: Str) {
  pen.stroke_style = color
  pen.line_width = width
  pen.line_cap = :round
  pen.stroke(Path2D(path))
}

pub fn dot(pen: Pen, color: Str, x: F64, y: F64, radius: F64) {
  pen.fill_style = color
  pen.begin_path()
  pen.arc(x, y, radius, 0, tau)
  pen.fill()
}

// Fills a path with colors that are evenly spaced between two points.
pub fn shade(pen: Pen, colors: [Str], from: Point, to: Point, path: Str) {
  gradient = pen.create_linear_gradient(from.x, from.y, to.x, to.y)
  for index, color in colors {
    gradient.add_color_stop(F64(index) / F64(colors.size - 1), color)
  }

  pen.fill_style = gradient
  pen.fill(Path2D(path))
}

// Draws something that stands `height` pixels off the wall, with its shadow away from the lamp.
pub fn raise(pen: Pen, height: F64, draw: fn()) {
  pen.save()
  pen.shadow_color = "rgb(28 18 24 / 0.45)"
  pen.shadow_offset_x = height
  pen.shadow_offset_y = 0.4 * height
  pen.shadow_blur = 0.8 * height
  draw()
  pen.restore()
}

// A ring of dots round the origin, which shows on light paper and on dark.
pub fn dotted_ring(pen: Pen, radius: F64, dots: Int) {
  for step in 0..dots {
    at = heading(tau * F64(step) / F64(dots)).times(radius)
    dot(pen, "#2a1c24aa", at.x, at.y, 0.31)
    dot(pen, "#fff6dc", at.x, at.y, 0.19)
  }
}
