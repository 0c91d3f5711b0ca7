// Damp patches stain the print like tea. Each is streaked and has a tide line, as no shadow does.
import ../rules/grid { side }
import ../rules/paper { Paper }
import ./pixels { corners_of, mix, pixels_a_sample, pixels_across, to_byte }
import ./relief { resampled, samples_a_spot, samples_across }

// Paste that was brushed on weaker than this makes a damp patch.
const damp_paste = 42.5

const tea = [160.0, 100.0, 0.0]
const dregs = [90.0, 52.0, 4.0]
const salt = [255.0, 246.0, 220.0]

// The line is dark on the inside and pale on the outside, so it shows on any paper. Each half is
// this many pixels wide.
const tide_width = 4.0
const streak_spacing = 16

pub fn with_stains(take print: List<u8>, paper: Paper) -> List<u8> {
  damps = resampled(paper.wet_paste.map(paste => damp_paste - F64(paste)))
  for row in 0..samples_across {
    for column in 0..samples_across {
      spot = row / samples_a_spot * side + column / samples_a_spot
      if paper.covers(spot) and not paper.is_hard[spot] {
        first_pixel = pixels_a_sample * (row * pixels_across + column)
        stain_square(edit print, first_pixel, corners_of(column, row).map(corner => damps[corner]))
      }
    }
  }

  print
}

fn stain_square(edit print: [u8], first_pixel: Int, damps: [F64]) {
  // Dividing the damp by its slope gives a pixel's distance inside the tide line.
  slope = max(0.02, (damps[1] - damps[0]).hypot(damps[2] - damps[0]) / F64(pixels_a_sample))
  if damps.all(damp => damp / slope < -tide_width) { return }

  for down in 0..pixels_a_sample {
    share = F64(down) / F64(pixels_a_sample)
    (from, to) = (mix(damps[0], damps[2], share), mix(damps[1], damps[3], share))
    for across in 0..pixels_a_sample {
      inside = mix(from, to, F64(across) / F64(pixels_a_sample)) / slope
      line = max(0.0, 1.0 - (2.0 * inside.abs() / tide_width - 1.0).abs())
      at = 4 * (first_pixel + down * pixels_across + across)
      if inside > 0.0 {
        is_streak = (at / 4 % pixels_across + at / 4 / pixels_across) % streak_spacing < 4
        tint(edit print, at, tea, 0.2 * min(inside, 1.0))
        tint(edit print, at, dregs, max(0.5 * line, if is_streak { 0.13 } else { 0.0 }))
      } else {
        tint(edit print, at, salt, 0.45 * line)
      }
    }
  }
}

fn tint(edit print: [u8], at: Int, color: [F64], share: F64) {
  for channel, level in color {
    print[at + channel] = to_byte(mix(F64(print[at + channel]), level, share))
  }
}
