// Hangs a fresh sheet: brushes on uneven paste, and traps the air.
import random { Rng }
import ./blister { round_blister }
import ./grid { Area, Point, center_of, side, spot_count }
import ./job { Job }
import ./paper { Paper }
import ./rooms { Room }
import ./sheet { Event, Sheet }

const weakest_paste = 30.0
const paste_variation = 36.0
const warmth_strength = 70.0
const warmth_reach = 6.0

// The paste's strength is picked at knots this far apart, and blended between them.
const knot_spacing = 12
const knots_across = side / knot_spacing + 2

// Long enough for each blister to slide into a patch of weak paste before the player sees it.
const settling_ticks = 60

// Only the attic uses `seed`. Other rooms are always the same, so that times there can be compared.
pub fn hang(room: Room, seed: Int, is_slow: Bool = false) -> Job {
  claim result.stage == :waiting
    and result.sheet.paper.ticks == 0
    and result.wear.creases.is_empty()
  claim result.pins_left() == room.pins and result.clock.is_doubled == is_slow
  claim match room.drying_seconds {
    some(seconds) => result.seconds_left() == (if is_slow { 2 * seconds } else { seconds })
    none => result.seconds_left() is none
  }

  claim result.dabs_allowed == room.dabs and result.sheet.paper.dabs.is_empty()

  var rng = random.new(if room == :attic { seed } else { Int(room) })
  paper = Paper(rooms.layout_of(room), brush_paste(rooms.warm_patches_in(room), edit rng))
  circles = rooms.blisters_in(room) else scatter(edit rng)
  blisters =
    circles.map(((x, y, radius)) => round_blister(Point(F64(x), F64(y)), F64(radius), paper))

  var sheet = Sheet(paper, blisters), unseen = List<Event>()
  for _ in 0..settling_ticks { sheet.tick(none, edit unseen) }
  var job = Job(sheet, room.pins, room.drying_seconds, dabs: room.dabs)
  job.set_slow(is_slow)
  job
}

// One blister goes somewhere in each ninth of the sheet, so that they start apart.
fn scatter(edit rng: Rng) -> List<(Int, Int, Int)> {
  var circles = List<(Int, Int, Int)>()
  for y in [26, 50, 74] {
    for x in [26, 50, 74] {
      circles.push((x + rng.between(-4, 4), y + rng.between(-4, 4), rng.between(3, 9)))
    }
  }

  circles
}

fn brush_paste(warm_patches: [Area], edit rng: Rng) -> List<u8> {
  knots = List.filled_by(knots_across * knots_across, _ => rng.float())
  List.filled_by(spot_count, spot => {
    point = center_of(spot)
    warmth = warm_patches.sum(patch => max(0.0, 1.0 - patch.distance_to(point) / warmth_reach))
    strength = weakest_paste + paste_variation * blend(knots, point) + warmth_strength * warmth
    u8(strength.to_int_clamped(0, 255))
  })
}

fn blend(knots: [F64], point: Point) -> F64 {
  place = point.times(1.0 / F64(knot_spacing))
  above = place.y.to_int_clamped() * knots_across + place.x.to_int_clamped()
  below = above + knots_across
  (across, down) = (place.x - place.x.floor(), place.y - place.y.floor())
  ease(
    ease(knots[above], knots[above + 1], across),
    ease(knots[below], knots[below + 1], across),
    down,
  )
}

fn ease(from: F64, to: F64, share: F64) -> F64 {
  from + (to - from) * share * share * (3.0 - 2.0 * share)
}
