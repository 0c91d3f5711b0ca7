// The shape of the paper. The rules only say which spots are lifted, and this domes them.
import ../rules/blister { Blister, resting_pressure }
import ../rules/grid { side, spot_count }

// The relief is sampled more finely than the rules' grid, so that its outlines are smooth.
pub const samples_a_spot = 2
pub const samples_across = side * samples_a_spot
pub const sample_count = samples_across * samples_across

const steepness = 0.46
const passes_a_frame = 8

// Overshooting each correction makes a large blister take shape in far fewer passes.
const overshoot = 1.6

// Heights are in spots. `domes` has one for each spot, and `heights` one for each sample.
pub type Relief { domes: List<F64>, pub readonly heights: List<F64> }

pub fn Relief.new() -> Relief {
  Relief { domes: List.filled(spot_count, 0.0), heights: List.filled(sample_count, 0.0) }
}

// Moves the paper one frame nearer to the shape of these blisters.
pub fn Relief.follow(edit self, blisters: [Blister]) {
  // Paper that has lost its air takes a few frames to sink.
  var domes = @domes.map(height => if height < 0.001 { 0.0 } else { height * 0.45 })
  for blister in blisters {
    for spot in blister.spots { domes[spot] = @domes[spot] }
    inflate(edit domes, blister)
  }

  @domes = domes
  @heights = resampled(@domes)
}

// A membrane under pressure stands a little above the average of its neighbors.
fn inflate(edit domes: [F64], blister: Blister) {
  tightness = min(F64(blister.pressure()) / F64(resting_pressure), 3.5)
  rise = steepness * (tightness / F64(blister.spots.size)).sqrt()
  spots = blister.spots.keys().sorted()
  for _ in 0..passes_a_frame {
    for spot in spots {
      around = domes[spot - 1] + domes[spot + 1] + domes[spot - side] + domes[spot + side]
      domes[spot] += overshoot * (around / 4.0 + rise - domes[spot])
    }
  }
}

// Turns a figure for each spot into a smooth one for each sample.
pub fn resampled(by_spot: [F64]) -> List<F64> {
  var samples = List.filled(sample_count, 0.0)
  for row in 0..samples_across {
    first_spot = row / samples_a_spot * side
    for column in 0..samples_across {
      samples[row * samples_across + column] = by_spot[first_spot + column / samples_a_spot]
    }
  }

  for stride in [1, samples_across, 1, samples_across] { samples = blurred(samples, stride) }
  samples
}

fn blurred(heights: [F64], stride: Int) -> List<F64> {
  var smooth = List.filled(sample_count, 0.0)
  for at in 2 * stride..sample_count - 2 * stride {
    near = heights[at - stride] + heights[at] + heights[at + stride]
    smooth[at] = near / 4.0 + (heights[at - 2 * stride] + heights[at + 2 * stride]) / 8.0
  }

  smooth
}
