// Each room's wallpaper.
import browser
import math { pi, tau }
import ../rules/grid { Point, side }
import ../rules/rooms { Room }
import ./pen { Pen, dot, fill, place, stroke }

// A motif is printed every `width` across and `height` down, with every other row shifted by half.
pub data Repeat { ground: Text, width: Int, height: Int }

pub table repeat_of(room: Room) -> Repeat {
  :box_room => Repeat { ground: "#e9dfc4", width: 20, height: 7 }
  :nursery  => Repeat { ground: "#8fb7cf", width: 16, height: 8 }
  :hallway  => Repeat { ground: "#c4745a", width: 12, height: 8 }
  :kitchen  => Repeat { ground: "#d5d9d0", width: 20, height: 10 }
  :ballroom => Repeat { ground: "#3f8886", width: 14, height: 7 }
  :library  => Repeat { ground: "#688a60", width: 16, height: 10 }
  :attic    => Repeat { ground: "#d9aaa6", width: 18, height: 9 }
  :porch    => Repeat { ground: "#aab56e", width: 24, height: 8 }
  :pantry   => Repeat { ground: "#dbb765", width: 20, height: 10 }
  :landing  => Repeat { ground: "#b08aa6", width: 16, height: 11 }
  :study    => Repeat { ground: "#b0605e", width: 14, height: 10 }
  :gallery  => Repeat { ground: "#9da796", width: 26, height: 13 }
}

pub fn print_pattern(pen: Pen, room: Room) {
  repeat = repeat_of(room)
  pen.fill_style = repeat.ground
  pen.fill_rect(0, 0, side, side)
  for row in 0..=side / repeat.height + 1 {
    for x in row % 2 * repeat.width / 2..side + repeat.width by repeat.width {
      place(pen, Point(F64(x), F64(row * repeat.height)), 0.0, () => draw_motif(pen, room))
    }
  }
}

fn draw_motif(pen: Pen, room: Room) {
  match room {
    :box_room => stripe_and_rosebud(pen)
    :nursery => cloud_and_star(pen)
    :hallway => trellis(pen)
    :kitchen => lemon(pen)
    :ballroom => fan(pen)
    :library => fern(pen)
    :attic => daisy(pen)
    :porch => ivy(pen)
    :pantry => cherries(pen)
    :landing => tulip(pen)
    :study => diamond(pen)
    :gallery => wreath(pen)
  }
}

fn leaf(pen: Pen, color: Str, stalk: Point, angle: F64, length: F64) {
  place(pen, stalk, angle, () => {
    pen.scale(length, length)
    fill(pen, color, "M0 0 Q0.42-0.45 0-1 Q-0.42-0.45 0 0Z")
  })
}

fn stripe_and_rosebud(pen: Pen) {
  fill(pen, "#8fb09a", "M3.3-7 h3.4 v14 h-3.4Z")
  stroke(pen, "#b3975a", 0.18, "M2.7-7 v14 M7.3-7 v14")
  stroke(pen, "#6b8f72", 0.18, "M0-0.6 Q0.3 1 -0.2 2.4")
  leaf(pen, "#6b8f72", Point(0.1, 1.5), 0.9, 1.9)
  leaf(pen, "#86a889", Point(0.1, 0.9), -1.0, 1.8)
  dot(pen, "#cf7a72", 0.0, -1.1, 0.95)
  stroke(pen, "#f2c4b6", 0.16, "M-0.5-1.1 a0.5 0.5 0 1 1 0.5 0.45")
}

fn cloud_and_star(pen: Pen) {
  stroke(pen, "#a9cbde", 0.35, "M-8 4 q2-1.2 4 0 t4 0 t4 0 t4 0")
  fill(
    pen,
    "#eaf0ee",
    "M-2.2 1.3 a1.1 1.1 0 0 1 0.1-2.2 a1.7 1.7 0 0 1 3.2-0.3 a1.3 1.3 0 1 1 0.8 2.5Z",
  )
  fill(
    pen,
    "#f4d880",
    "M8-1.5 l0.45 1 1.05 0.1-0.8 0.75 0.25 1.05-0.95-0.55-0.95 0.55 0.25-1.05-0.8-0.75 1.05-0.1Z",
  )
}

fn trellis(pen: Pen) {
  stroke(pen, "#edd3b0", 0.4, "M-6 0 C-6-4 0-4 0-8 C0-4 6-4 6 0")
  for petal in 0..4 {
    leaf(pen, "#e7b691", Point(0.0, 0.0), F64(petal) * tau / 4.0, 2.6)
  }

  dot(pen, "#8f4636", 0.0, 0.0, 0.5)
}

fn lemon(pen: Pen) {
  stroke(pen, "#8fa9c6", 0.22, "M-10 5 h20 M5-5 v10 M-5-5 v10")
  for petal in 0..4 {
    leaf(pen, "#5d83b3", Point(10.0, 0.0), (F64(petal) + 0.5) * tau / 4.0, 2.4)
  }

  place(pen, Point(-0.3, 0.6), -0.6, () => {
    leaf(pen, "#5d8a55", Point(1.9, -0.3), -0.5, 3.0)
    leaf(pen, "#7ba568", Point(1.9, -0.3), 1.3, 2.4)
    fill(pen, "#edc43c", "M-2.9 0 C-1.6-2.6 1.6-2.6 2.7 0 C1.6 2.6-1.6 2.6-2.9 0Z")
    stroke(pen, "#f9e594", 0.3, "M-1.3-0.7 Q-0.4-1.3 0.6-1.1")
  })
}

fn fan(pen: Pen) {
  dot(pen, "#d2b06a", 0.0, 0.0, 7.1)
  dot(pen, "#3f8886", 0.0, 0.0, 6.8)
  dot(pen, "#529b95", 0.0, 0.6, 6.0)
  for rib in -3..=3 {
    angle = F64(rib) * pi / 17.0
    place(
      pen,
      Point(0.0, 7.0),
      angle,
      () => stroke(pen, "#d2b06a88", 0.14, "M0 0 V{-12.2 * angle.cos()}"),
    )
  }
}

fn fern(pen: Pen) {
  stroke(pen, "#b9a866", 0.2, "M-8 0 L0-10 L8 0")
  dot(pen, "#dcc578", 8.0, 0.0, 0.6)
  stroke(pen, "#b4c896", 0.2, "M0 5.5 V-3")
  leaf(pen, "#b4c896", Point(0.0, -2.8), 0.0, 2.6)
  for pair in 0..4 {
    stalk = Point(0.0, 3.4 - 1.7 * F64(pair))
    for angle in [-0.95, 0.95] { leaf(pen, "#9db684", stalk, angle, 4.2 - 0.6 * F64(pair)) }
  }
}

fn daisy(pen: Pen) {
  stroke(pen, "#c48f90", 0.3, "M4.5-4.5 v9 M-4.5-4.5 v9")
  for petal in 0..10 {
    leaf(pen, "#f6ecdf", Point(0.0, 0.0), F64(petal) * tau / 10.0, 3.3)
  }

  dot(pen, "#dca63e", 0.0, 0.0, 0.9)
  for angle in [-0.6, 0.6] { leaf(pen, "#86966f", Point(9.0, 1.0), angle, 2.2) }
}

fn ivy(pen: Pen) {
  stroke(pen, "#6f8a4c", 0.3, "M0-8 q2.4 4 0 8 t0 8")
  for lobe in [-0.9, 0.0, 0.9] {
    leaf(pen, "#7f9b55", Point(1.2, -4.0), 1.2 + lobe, 3.2)
    leaf(pen, "#c9d194", Point(-1.2, 4.0), lobe - 1.2, 3.2)
  }
}

fn cherries(pen: Pen) {
  stroke(pen, "#e9cf8e", 1.2, "M-10 5 h20 M5-5 v10 M-5-5 v10")
  stroke(pen, "#77823f", 0.2, "M-1.2 1 Q-1-1.4 0.5-2.6 Q0.6-0.6 1.2 1.4")
  leaf(pen, "#8a974a", Point(0.5, -2.6), 1.7, 2.6)
  dot(pen, "#bd4a3e", -1.2, 1.3, 1.0)
  dot(pen, "#bd4a3e", 1.2, 1.8, 1.0)
}

fn tulip(pen: Pen) {
  stroke(pen, "#8b6b88", 0.25, "M0 0 V5.5")
  for angle in [-0.55, 0.55] { leaf(pen, "#96759a", Point(0.0, 5.5), angle, 5.0) }
  for angle in [-0.4, 0.4, 0.0] { leaf(pen, "#e3bcc6", Point(0.0, 0.4), angle, 3.8) }
  dot(pen, "#dcc08a", 8.0, 0.0, 0.45)
}

fn diamond(pen: Pen) {
  stroke(pen, "#d3a071", 0.18, "M-7 0 L0-10 L7 0")
  fill(pen, "#c2776c", "M0-5 L3.5 0 L0 5 L-3.5 0Z")
  fill(pen, "#dfb57c", "M0-1.5 L1 0 L0 1.5 L-1 0Z")
}

fn wreath(pen: Pen) {
  for way in [-1.0, 1.0] {
    for pair in 0..6 {
      turn = way * (0.15 + 0.45 * F64(pair))
      stalk = Point(turn.sin(), turn.cos()).times(4.2)
      for splay in [-0.6, 0.35] {
        leaf(pen, "#d6ca96", stalk, way * (pi / 2.0 + splay) - turn, 2.1)
      }
    }
  }

  dot(pen, "#a86e62", 0.0, 0.0, 0.9)
  dot(pen, "#d6ca96", 13.0, 0.0, 0.6)
}
