// The wall shows in two ways how weak the paste was brushed on.
//
// - Shading covers all the ordinary paste, which is darker below `middling_paste` and paler above
//   it. It shows wetness, so it's part of the lighting, and goes as the sheet dries.
// - Stains mark only the darkest of that, below `damp_paste`, where air will head. That paste is
//   still the weakest when it's dry, so they're part of the print, and stay.
//
// Both go from a smooth sheet, as the scene's `fade` runs from 0 to 1.
import ../rules/grid { Spot, side }
import ../rules/paper { Paper }
import ./pixels { corners_of, mix, pixels_a_sample, pixels_across, to_byte }
import ./relief { resampled, samples_a_spot, samples_across }

const middling_paste = 54.0
const damp_paste = 42.5

const tea = [175.0, 115.0, 0.0]
const dregs = [70.0, 40.0, 4.0]
const streak_spacing = 16

// A stain deepens from nothing, until the paste is this much weaker than at its edge.
const soft_edge = 2.0

fn can_be_damp(paper: Paper, spot: Spot) -> Bool { paper.covers(spot) and not paper.is_hard[spot] }

// The share of the light that a spot loses while the sheet is fully wet.
pub fn shading_at(paper: Paper, spot: Spot) -> F64 {
  if not can_be_damp(paper, spot) { return 0.0 }
  max(-0.25, (middling_paste - F64(paper.wet_paste[spot])) * 0.005)
}

// A figure for each sample. A square has a stain only if one of its corners is above zero.
pub fn stain_depths_in(paper: Paper) -> List<F64> {
  resampled(paper.wet_paste.map(paste => damp_paste - F64(paste)))
}

// A stain is like weak tea. It's streaked, as no shadow is, and has no outline that could be taken
// for a blister's.
pub fn with_stains(take print: List<u8>, paper: Paper, depths: [F64]) -> List<u8> {
  for row in 0..samples_across {
    for column in 0..samples_across {
      spot = row / samples_a_spot * side + column / samples_a_spot
      if can_be_damp(paper, spot) {
        first_pixel = pixels_a_sample * (row * pixels_across + column)
        stain_square(edit print, first_pixel, corners_of(column, row).map(corner => depths[corner]))
      }
    }
  }

  print
}

fn stain_square(edit print: [u8], first_pixel: Int, corners: [F64]) {
  if corners.all(depth => depth <= 0.0) { return }

  for down in 0..pixels_a_sample {
    share = F64(down) / F64(pixels_a_sample)
    (from, to) = (mix(corners[0], corners[2], share), mix(corners[1], corners[3], share))
    for across in 0..pixels_a_sample {
      depth = (mix(from, to, F64(across) / F64(pixels_a_sample)) / soft_edge).clamp(0.0, 1.0)
      pixel = first_pixel + down * pixels_across + across
      is_streak = (pixel % pixels_across + pixel / pixels_across) % streak_spacing < 4

      // A dark paper needs heavier streaks than a pale one, to show them as well.
      darkness = 1.0 - F64(print[4 * pixel + 1]) / 255.0
      tint(edit print, 4 * pixel, tea, depth * 0.12)
      if is_streak {
        tint(edit print, 4 * pixel, dregs, depth * (0.05 + 0.22 * darkness))
      }
    }
  }
}

fn tint(edit print: [u8], at: Int, color: [F64], share: F64) {
  for channel, level in color {
    print[at + channel] = to_byte(mix(F64(print[at + channel]), level, share))
  }
}
