// Turns the flat print and its lighting into the canvas's pixels, of four bytes each.
import random
import ./lamp { Glow }
import ./relief { samples_across }

pub const pixels_across = 1000
pub const pixels_a_sample = pixels_across / samples_across
const row_bytes = pixels_across * 4

// Over a bump, the pattern shifts up and to the left by this many pixels for each spot of height.
const bulge = 4.5

// This is less than the margin round the paper, so a shifted pixel always comes from the print.
const longest_shift = 48

// The grain repeats after this many pixels, which is prime so that it makes no visible pattern.
const grain_period = 7919

// The flat wall with its damp stains, without them, and as it would be if all its paper were
// soaked. A room that has no dabs leaves the last empty.
pub data Prints { stained: List<u8>, clean: List<u8>, soaked: List<u8> }

// Speckles a print a little, so that it looks like paper.
pub fn with_grain(take print: List<u8>) -> List<u8> {
  var rng = random.new(1)
  specks = List.filled_by(grain_period, _ => 9.0 * rng.float() - 4.0)
  for pixel in 0..print.size / 4 {
    speck = specks[pixel % grain_period]
    for at in pixel * 4..pixel * 4 + 3 { print[at] = to_byte(F64(print[at]) + speck) }
  }

  print
}

// Repaints only the squares that have a stale sample at a corner, which is a small part of most
// frames. `fade` is how far the stained print has given way to the clean one.
pub fn repaint(edit pixels: [u8], prints: Prints, glows: [Glow], is_stale: [Bool], fade: F64) {
  for row in 0..samples_across {
    for column in 0..samples_across {
      corners = corners_of(column, row)
      if corners.any(corner => is_stale[corner]) {
        first_byte = pixels_a_sample * (row * row_bytes + column * 4)
        paint_square(edit pixels, prints, first_byte, corners.map(corner => glows[corner]), fade)
      }
    }
  }
}

// The samples at a square's top left, top right, bottom left and bottom right.
pub fn corners_of(column: Int, row: Int) -> [Int; 4] {
  right = min(column + 1, samples_across - 1)
  top = row * samples_across
  bottom = min(row + 1, samples_across - 1) * samples_across
  [top + column, top + right, bottom + column, bottom + right]
}

fn paint_square(edit pixels: [u8], prints: Prints, first_byte: Int, corners: [Glow], fade: F64) {
  for down in 0..pixels_a_sample {
    share = F64(down) / F64(pixels_a_sample)
    from = between(corners[0], corners[2], share)
    to = between(corners[1], corners[3], share)
    paint_run(edit pixels, prints, first_byte + down * row_bytes, from, to, fade)
  }
}

// Paints one row of a square. Lamplight is warm, and the shadows are a little blue.
fn paint_run(edit pixels: [u8], prints: Prints, first_byte: Int, from: Glow, to: Glow, fade: F64) {
  for across in 0..pixels_a_sample {
    glow = between(from, to, F64(across) / F64(pixels_a_sample))
    at = first_byte + across * 4

    // The shift is rarely a whole number of pixels, so two neighbors on the diagonal are mixed.
    shift = (glow.lift * bulge).clamp(0.0, F64(longest_shift))
    near = at + shift.to_int_clamped(0, longest_shift) * (row_bytes + 4)
    far = if shift > 0.0 { near + row_bytes + 4 } else { near }
    part = shift - shift.floor()

    red = level_of(prints, near, far, part, fade, glow.soak)
    green = level_of(prints, near + 1, far + 1, part, fade, glow.soak)
    blue = level_of(prints, near + 2, far + 2, part, fade, glow.soak)
    pixels[at] = to_byte(red * (0.33 + 0.69 * glow.light) + glow.gloss)
    pixels[at + 1] = to_byte(green * (0.34 + 0.65 * glow.light) + glow.gloss)
    pixels[at + 2] = to_byte(blue * (0.42 + 0.52 * glow.light) + 0.85 * glow.gloss)
  }
}

// One color's level on the paper, before it's lit. `near` and `far` are that color's bytes.
fn level_of(prints: Prints, near: Int, far: Int, part: F64, fade: F64, soak: F64) -> F64 {
  var level = blend(prints.stained, near, far, part)
  if fade > 0.0 {
    level = mix(level, blend(prints.clean, near, far, part), fade)
  }

  if soak > 0.0 {
    level = mix(level, blend(prints.soaked, near, far, part), soak)
  }

  level
}

fn blend(print: [u8], near: Int, far: Int, part: F64) -> F64 {
  mix(F64(print[near]), F64(print[far]), part)
}

fn between(a: Glow, b: Glow, share: F64) -> Glow {
  Glow {
    light: mix(a.light, b.light, share),
    gloss: mix(a.gloss, b.gloss, share),
    lift: mix(a.lift, b.lift, share),
    soak: mix(a.soak, b.soak, share),
  }
}

pub fn mix(from: F64, to: F64, share: F64) -> F64 { from + (to - from) * share }

pub fn to_byte(level: F64) -> u8 { u8(level.to_int_clamped(0, 255)) }
