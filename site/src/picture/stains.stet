// Damp patches stain the print like weak tea. Each is streaked, as no shadow is, and has no outline
// that could be taken for a blister's.
import ../rules/grid { side }
import ../rules/paper { Paper }
import ./pixels { corners_of, mix, pixels_a_sample, pixels_across, to_byte }
import ./relief { resampled, samples_a_spot, samples_across }

// Paste that was brushed on weaker than this makes a damp patch.
const damp_paste = 42.5

const tea = [175.0, 115.0, 0.0]
const dregs = [70.0, 40.0, 4.0]
const streak_spacing = 16

// A stain deepens from nothing, until the paste is this much weaker than at its edge.
const soft_edge = 2.0

// A figure for each sample. A square has a stain only if one of its corners is above zero.
pub fn damps_in(paper: Paper) -> List<F64> {
  resampled(paper.wet_paste.map(paste => damp_paste - F64(paste)))
}

pub fn with_stains(take print: List<u8>, paper: Paper) -> List<u8> {
  damps = damps_in(paper)
  for row in 0..samples_across {
    for column in 0..samples_across {
      spot = row / samples_a_spot * side + column / samples_a_spot
      if paper.covers(spot) and not paper.is_hard[spot] {
        first_pixel = pixels_a_sample * (row * pixels_across + column)
        stain_square(edit print, first_pixel, corners_of(column, row).map(corner => damps[corner]))
      }
    }
  }

  print
}

fn stain_square(edit print: [u8], first_pixel: Int, damps: [F64]) {
  if damps.all(damp => damp <= 0.0) { return }

  for down in 0..pixels_a_sample {
    share = F64(down) / F64(pixels_a_sample)
    (from, to) = (mix(damps[0], damps[2], share), mix(damps[1], damps[3], share))
    for across in 0..pixels_a_sample {
      depth = (mix(from, to, F64(across) / F64(pixels_a_sample)) / soft_edge).clamp(0.0, 1.0)
      pixel = first_pixel + down * pixels_across + across
      is_streak = (pixel % pixels_across + pixel / pixels_across) % streak_spacing < 4

      // A dark paper needs heavier streaks than a pale one, to show them as well.
      darkness = 1.0 - F64(print[4 * pixel + 1]) / 255.0
      tint(edit print, 4 * pixel, tea, depth * 0.12)
      if is_streak {
        tint(edit print, 4 * pixel, dregs, depth * (0.05 + 0.22 * darkness))
      }
    }
  }
}

fn tint(edit print: [u8], at: Int, color: [F64], share: F64) {
  for channel, level in color {
    print[at + channel] = to_byte(mix(F64(print[at + channel]), level, share))
  }
}
