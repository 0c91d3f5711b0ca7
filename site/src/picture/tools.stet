// The thumb, the scraper, the pin and the sponge.
import browser
import math { pi }
import ../rules/grid { Point }
import ../rules/hand { Hand, blade_half_width }
import ../rules/paper { soak_radius }
import ./pen { Pen, dot, dotted_ring, fill, place, raise, shade, stroke }

pub fn draw_hand(pen: Pen, hand: Hand) {
  // A tool's shadow closes up on it as it meets the paper.
  height = if hand.is_down() { 7.0 } else { 26.0 }
  match hand.tool {
    :thumb => place(pen, hand.position, -0.4, () => draw_thumb(pen, height, hand.is_down()))
    :scraper => place(pen, hand.position, hand.facing + pi / 2.0, () => draw_scraper(pen, height))
    :pin => place(pen, hand.position, -0.6, () => draw_pin(pen, height))
    :sponge => place(pen, hand.position, -0.25, () => draw_sponge(pen, height))
  }
}

fn draw_thumb(pen: Pen, height: F64, is_down: Bool) {
  outline = "M-4.3 0.5 C-4.3-6.2 4.3-6.2 4.3 0.5 C4.3 4 4.9 7 4.6 10 L4.5 17 H-4.5 L-4.6 10 C-4.9 7-4.3 4-4.3 0.5Z"
  skin = ["#e39c80", "#e4ab8a", "#dba282", "#d39979", "#d3997900"]
  raise(pen, height, () => shade(pen, skin, Point(0.0, -5.0), Point(0.0, 16.0), outline))
  stroke(pen, "#ffe3c955", 0.7, "M-1.6-3.7 C-4-2.4-3.6 2-4 8")
  stroke(pen, "#7c3f2e33", 1.0, "M2.4-3 C4.2-1 3.7 3 4.1 8")
  stroke(
    pen,
    "#8a4c3866",
    0.16,
    "M-2.4 7 Q0 6.2 2.4 7 M-2.8 8.1 Q0 7.9 2.8 8.1 M-2 9.1 Q0 9.7 2 9.1",
  )

  // Pressing drives the blood from the tip of the nail.
  nail = "M-2.6-1.6 C-2.6-4.4 2.6-4.4 2.6-1.6 L2.4 1.4 C2.2 3.3-2.2 3.3-2.4 1.4Z"
  tip = if is_down { "#fbe6d6" } else { "#f1bfb0" }
  shade(pen, ["#fff5e8", tip, "#eaa99c", "#f6d5c8"], Point(0.0, -3.8), Point(0.0, 3.0), nail)
  stroke(pen, "#a55f4a88", 0.16, nail)
  stroke(pen, "#ffffff99", 0.45, "M-1.5-1.9 L-1.4 0.7")
}

fn draw_scraper(pen: Pen, height: F64) {
  half = blade_half_width + 2.0
  blade = "M{-half}-1.6 q0-1 1-1 H{half - 1.0} q1 0 1 1 V1.6 q0 1-1 1 H{1.0 - half} q-1 0-1-1Z"
  steel = ["#f6f8f9", "#aab3ba", "#8d979f", "#e4e8ea"]
  raise(pen, height, () => shade(pen, steel, Point(0.0, -2.6), Point(0.0, 2.6), blade))

  grip = "M-10-1.6 H10 a1.6 1.6 0 0 1 0 3.2 H-10 a1.6 1.6 0 0 1 0-3.2Z"
  wood = ["#8c3a22", "#d9703f", "#b5532c", "#6d2a18"]
  raise(pen, 4.0, () => shade(pen, wood, Point(0.0, -1.6), Point(0.0, 1.6), grip))
  for x in [-8.0, 0.0, 8.0] {
    dot(pen, "#5c2a14", x, 0.0, 0.62)
    dot(pen, "#efcf86", x, 0.0, 0.45)
  }
}

fn draw_pin(pen: Pen, height: F64) {
  raise(pen, 0.5 * height, () => {
    fill(pen, "#eef1f3", "M0 0 L0.3 2.5 V11 H-0.3 V2.5Z")
    dot(pen, "#c9302c", 0.0, 12.0, 1.7)
  })

  stroke(pen, "#4c555c", 0.14, "M0 0 L0.3 2.5 V10.3")
  dot(pen, "#ffd9d0cc", -0.4, 11.3, 0.5)
}

// The ring shows what a dab would soak.
fn draw_sponge(pen: Pen, height: F64) {
  dotted_ring(pen, F64(soak_radius), 48)
  block = "M-4-3.8 Q0-4.4 4-3.8 q1.6 0.2 1.6 1.8 v4 q0 1.6-1.6 1.8 Q0 4.4-4 3.8 q-1.6-0.2-1.6-1.8 v-4 q0-1.6 1.6-1.8Z"
  yellow = ["#fbe58a", "#efc649", "#c9962b"]
  raise(pen, height, () => shade(pen, yellow, Point(-5.0, -4.0), Point(5.0, 4.0), block))
  for (x, y, radius) in pores { dot(pen, "#94661c99", x, y, radius) }
}

const pores = [
  (-3.6, -2.0, 0.6), (-0.8, -2.5, 0.35), (2.2, -1.9, 0.7), (4.2, -0.2, 0.35), (-1.6, 0.0, 0.5),
  (1.0, 0.7, 0.4), (-3.9, 1.6, 0.4), (-0.9, 2.4, 0.65), (3.1, 2.2, 0.55),
]
