// The wall as it would look with no bumps and no lamp: plaster, paper, woodwork and switches.
import browser
import random
import ../rules/grid { Area, Point, side }
import ../rules/paper { Layout, outline }
import ../rules/rooms { Room, layout_of }
import ./patterns { print_pattern }
import ./pen { Pen, dot, fill, place, raise, shade, stroke }

const plaster = "#b9a48f"

pub fn decorate(pen: Pen, room: Room) {
  draw_plaster(pen)
  raise(pen, 3.0, () => fill(pen, "#fff", path_of(outline)))
  pen.save()
  pen.clip(Path2D(path_of(outline)))
  print_pattern(pen, room)
  pen.restore()

  layout = layout_of(room)
  for area in layout.woodwork { draw_woodwork(pen, area) }
  for area in layout.cutouts { draw_switch(pen, area) }
}

// Draws only where there's paper, and not on the woodwork or the bare wall.
pub fn on_the_paper(pen: Pen, layout: Layout, draw: fn()) {
  pen.save()
  pen.clip(Path2D(path_of(outline)))
  for area in layout.woodwork + layout.cutouts {
    pen.clip(Path2D("{path_of(outline)} {path_of(area)}"), :evenodd)
  }

  draw()
  pen.restore()
}

pub fn path_of(area: Area) -> Text {
  "M{area.left} {area.top} H{area.right} V{area.bottom} H{area.left}Z"
}

fn draw_plaster(pen: Pen) {
  pen.fill_style = plaster
  pen.fill_rect(0, 0, side, side)
  var rng = random.new(1)
  for blot in 0..500 {
    color = if blot % 2 == 0 { "#ffffff0b" } else { "#4a30200a" }
    dot(pen, color, F64(side) * rng.float(), F64(side) * rng.float(), 1.0 + 4.0 * rng.float())
  }
}

// The bands of color run along the wood, and stand for its molding.
fn draw_woodwork(pen: Pen, area: Area) {
  molding = [
    "#a9784c", "#6a4327", "#94633b", "#875833", "#835530", "#7d502d", "#56351e", "#9a6a40",
    "#4b2d19",
  ]
  start = Point(F64(area.left), F64(area.top))
  is_upright = area.bottom - area.top > area.right - area.left
  end = if is_upright { Point(F64(area.right), start.y) } else { Point(start.x, F64(area.bottom)) }
  raise(pen, 9.0, () => shade(pen, molding, start, end, path_of(area)))
}

fn draw_switch(pen: Pen, area: Area) {
  fill(pen, plaster, path_of(area))
  stroke(pen, "#3a281c66", 0.18, path_of(area))
  middle = Point(F64(area.left + area.right), F64(area.top + area.bottom)).times(0.5)
  place(pen, middle, 0.0, () => {
    plate = "M-3.6-4.4 h7.2 q0.8 0 0.8 0.8 v7.2 q0 0.8-0.8 0.8 h-7.2 q-0.8 0-0.8-0.8 v-7.2 q0-0.8 0.8-0.8Z"
    brass = ["#f3dc9a", "#c9a352", "#9c7934"]
    raise(pen, 8.0, () => shade(pen, brass, Point(-4.0, -4.0), Point(4.0, 4.0), plate))
    for x in [-3.0, 3.0] { dot(pen, "#7a5a24", x, 0.0, 0.42) }
    dot(pen, "#8a6a2c", 0.0, 0.0, 1.4)
    raise(pen, 14.0, () => stroke(pen, "#fbe9b4", 1.0, "M0 0 V1.8"))
  })
}
