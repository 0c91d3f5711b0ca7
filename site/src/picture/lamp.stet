// A lamp stands close to the wall on the left, so that even a low bump casts a shadow.
import ../rules/grid { side, spot_count }
import ../rules/paper { Paper, fully_dry, fully_firm }
import ./damp { shading_at }
import ./relief { resampled, sample_count, samples_a_spot, samples_across }

// How the light's direction is shared between the left and above.
const from_left = 0.78
const from_above = 0.22

// How far a ray falls toward the wall from one sample to the next, in spots.
const ray_fall = 0.1

// How the lamp lights one sample. `light` is about 1 on flat paper, `gloss` is added to each color,
// and `lift` is the paper's height. `soak` is 1 on soaked paper, and fades to 0 as it firms.
pub data Glow { light: F64 = 0.0, gloss: F64 = 0.0, lift: F64 = 0.0, soak: F64 = 0.0 }

// `is_changed` marks the samples that the last `shine` altered enough to see.
pub type Lighting {
  // Each spot's shading never changes, and is too slow to work out for every frame.
  shadings: List<F64>,
  pub readonly glows: List<Glow>,
  pub readonly is_changed: List<Bool>,
}

pub fn Lighting.new(paper: Paper) -> Lighting {
  Lighting {
    shadings: List.filled_by(spot_count, spot => shading_at(paper, spot)),
    glows: List.filled(sample_count, Glow {}),
    is_changed: List.filled(sample_count, true),
  }
}

// `fade` is 0 while the damp shows in full, and 1 when it has gone.
pub fn Lighting.shine(edit self, heights: [F64], paper: Paper, fade: F64 = 0.0) {
  shadows = shadow_depths(heights)
  soaks = soaks_in(paper)
  wetness = 1.0 - F64(paper.dryness) / F64(fully_dry)
  for row in 0..samples_across {
    for column in 0..samples_across {
      at = row * samples_across + column
      spot = row / samples_a_spot * side + column / samples_a_spot
      lift = if paper.covers(spot) { heights[at] } else { 0.0 }
      shading = (1.0 - fade) * wetness * @shadings[spot]
      soak = if soaks is some(levels) { levels[at] } else { 0.0 }
      slope = slope_toward_lamp(heights, at)
      light = reach(column, row) * brightness(slope, shadows[at]) * (1.0 - shading)

      was = @glows[at]
      @is_changed[at] =
        (light - was.light).abs() > 0.004 or (lift - was.lift).abs() > 0.02 or soak != was.soak
      if @is_changed[at] {
        @glows[at] = Glow { light, gloss: gloss(slope, wetness), lift, soak }
      }
    }
  }
}

fn soaks_in(paper: Paper) -> List<F64>? {
  if paper.dabs.is_empty() { return none }
  resampled(
    List.filled_by(spot_count, spot => 1.0 - F64(paper.firmness_at(spot)) / F64(fully_firm))
  )
}

// How far each sample lies below the lowest ray that gets past the bumps on the lamp's side.
fn shadow_depths(heights: [F64]) -> List<F64> {
  var depths = List.filled(sample_count, 0.0)
  for at in samples_across + 1..sample_count {
    (left, corner) = (at - 1, at - 1 - samples_across)
    ray = from_left * (heights[left] + depths[left])
      + from_above * (heights[corner] + depths[corner])
    depths[at] = max(0.0, ray - ray_fall - heights[at])
  }

  depths
}

fn slope_toward_lamp(heights: [F64], at: Int) -> F64 {
  if not (samples_across <= at < sample_count - samples_across) { return 0.0 }
  across = heights[at + 1] - heights[at - 1]
  down = heights[at + samples_across] - heights[at - samples_across]
  0.9 * across + 0.4 * down
}

// The last term is light that bounces round the room, which gives shape to what's in shadow.
fn brightness(slope: F64, shadow_depth: F64) -> F64 {
  direct = if slope > 0.0 { 1.0 + slope / (1.1 + 3.0 * slope) } else { max(0.0, 1.0 + 1.5 * slope) }
  0.75 * direct / (1.0 + 3.0 * shadow_depth) + 0.25 + 0.2 * slope
}

fn gloss(slope: F64, wetness: F64) -> F64 {
  facing = slope.clamp(0.0, 0.6)
  facing * facing * (60.0 + 70.0 * wetness)
}

// The light fades with distance from the lamp.
fn reach(column: Int, row: Int) -> F64 {
  across = F64(column) / F64(samples_across)
  down = F64(row) / F64(samples_across) - 0.38
  1.1 - 0.28 * across - 0.4 * down * down
}
