// One pocket of air. It travels by peeling the paper on one side, and losing it on the other.
import math { pi }
import ./grid { Point, Spot, center_of, side, steps }
import ./paper { Paper, fully_dry, is_papered, is_soaked, is_way_out, strength_of }
import ./press { Press }

// A blister with this many units of air under each spot has the resting pressure.
pub const resting_depth = 2
pub const resting_pressure = 180

// The paper's stiffness holds a spot down by this much for each flat spot near it. That's what
// keeps a blister round.
const stiffness = 6
const nearby_steps = steps_within(3)

// A spot is held down a little more for each spot that it lies from the blister's middle. Without
// that, a large blister would drape itself round a thumb instead of dodging it.
const plumpness = 3.0

// Lifted paper sticks again once the pressure is this far below what would peel it when wet.
const slack = 14

// Each spot that's peeled in a tick makes the next one harder, so hurrying raises the pressure.
const wet_drag = 4
const dry_drag = 40

// A leaking blister sags most where it's furthest from the leak, and so drains toward it.
const sag = 7.0

// This much air or less is a speck. The smallest specks are too weak to peel anything, however hard
// they're squeezed, so one that was left behind would make the sheet impossible to smooth.
pub const largest_speck = 16

pub type Air = Int where it >= 0

pub data Blister { spots: Set<Spot>, air: Air }

// Pressure grows with the square of how tightly the air is packed, and is 180 at two units a spot.
pub spec fn pressure_in(blister: Blister) -> Int {
  opaque

  spots = max(blister.spots.size, 1)
  180 * blister.air * blister.air / ((spots * 2) * (spots * 2))
}

pub fn Blister.pressure(self) -> Int {
  claim result == pressure_in(self)

  room = max(@spots.size, 1) * resting_depth
  resting_pressure * @air * @air / (room * room)
}

pub spec fn has_no_specks(blisters: [Blister]) -> Bool {
  every blister in blisters { blister.air > largest_speck }
}

pub fn Blister.center(self) -> Point {
  var total = Point(0.0, 0.0)
  for spot in @spots { total = total.plus(center_of(spot)) }
  total.times(1.0 / F64(@spots.size))
}

pub fn Blister.borders(self, spot: Spot) -> Bool { steps.any(step => @spots.has(spot + step)) }

pub spec fn is_pressed_by(press: Press, blister: Blister) -> Bool {
  opaque

  any spot in blister.spots { press.weight_at(spot) > 0 }
}

pub fn Blister.is_under(self, press: Press) -> Bool {
  claim result == is_pressed_by(press, self)

  @spots.any(spot => press.weight_at(spot) > 0)
}

pub spec fn is_under_soak(paper: Paper, blister: Blister) -> Bool {
  opaque

  any spot in blister.spots { is_soaked(paper, spot) }
}

pub fn Blister.is_tender(self, paper: Paper) -> Bool {
  claim result == is_under_soak(paper, self)

  @spots.any(spot => paper.firmness_at(spot) == 0)
}

fn Blister.surrounds(self, spot: Spot) -> Bool { steps.all(step => @spots.has(spot + step)) }

// The opening that the blister is leaking from, if it has reached one.
pub fn Blister.outlet(self, paper: Paper) -> Spot? {
  claim if result is some(spot) { @spots.has(spot) and is_way_out(paper, spot) }
  claim if result is none {
    every spot in @spots { not is_way_out(paper, spot) }
  }

  mouth = @spots.keys().filter(spot => paper.is_opening(spot)).sorted()
  if mouth.is_empty() { none } else { mouth[mouth.size / 2] }
}

pub spec fn holds_its_air(blister: Blister) -> Bool { blister.air == 0 or blister.spots.size > 0 }

// The blister is all under paper, and any air that it has is somewhere.
pub spec fn lies_under(paper: Paper, blister: Blister) -> Bool {
  holds_its_air(blister) and every spot in blister.spots { is_papered(paper.surfaces, spot) }
}

pub spec fn is_beside(spot: Spot, blister: Blister) -> Bool {
  any own in blister.spots {
    spot == own - 1 or spot == own + 1 or spot == own - side or spot == own + side
  }
}

// The spot is paper that lies right beside the blister, and its paste is weaker than the pressure.
pub spec fn can_peel(blister: Blister, spot: Spot, paper: Paper) -> Bool {
  opaque

  is_beside(spot, blister)
    and is_papered(paper.surfaces, spot)
    and pressure_in(blister) > strength_of(paper, spot)
}

// The blister is at the spot already, or could be by the end of a tick.
pub spec fn can_reach(blister: Blister, spot: Spot, paper: Paper) -> Bool {
  blister.spots.has(spot) or can_peel(blister, spot, paper)
}

// The blister has kept its air, and has gained only spots that it could peel.
pub spec fn moved_fairly(before: Blister, after: Blister, paper: Paper) -> Bool {
  after.air == before.air and every spot in after.spots { can_reach(before, spot, paper) }
}

// Peels the spots round the blister, weakest first, for as long as its pressure lasts.
pub fn Blister.advance(edit self, paper: Paper, press: Press?) {
  claim moved_fairly(old self, self, paper) and @spots.size >= old @spots.size

  center = @center()
  holds = @peelable(paper)
    .map(spot => (paper.paste_at(spot) + @tension_at(spot, center) + weight_at(press, spot), spot))
    .sorted()

  // A spot that holds doesn't end the search, since a soaked one after it has less drag.
  var peeled = 0
  for (hold, spot) in holds {
    drag = wet_drag + (dry_drag - wet_drag) * paper.dryness_at(spot) / fully_dry
    if @pressure() <= hold + drag * peeled { continue }
    @spots.add(spot)
    peeled += 1
  }
}

// The spots beside the blister whose paste is weaker than its pressure.
fn Blister.peelable(self, paper: Paper) -> List<Spot> {
  claim every spot in result { can_peel(self, spot, paper) }

  pressure = @pressure()
  @frontier().keys().filter(spot => paper.covers(spot) and pressure > paper.paste_at(spot))
}

fn Blister.frontier(self) -> Set<Spot> {
  claim every spot in result { is_beside(spot, self) }

  var frontier = Set<Spot>()
  for spot in @spots {
    for step in steps {
      if not @spots.has(spot + step) { frontier.add(spot + step) }
    }
  }

  frontier
}

// Gives up the spots that the air can't hold open, the most heavily pressed first.
pub fn Blister.retreat(edit self, paper: Paper, press: Press?) {
  claim @air == old @air
  claim every spot in @spots { (old @spots).has(spot) }
  claim @spots.size > 0 or old @spots.size == 0

  var burdens = List<(Int, Spot)>()
  pressure = @pressure()
  (center, outlet) = (@center(), @outlet(paper))
  for spot in @spots {
    burden = weight_at(press, spot) + @cling_at(spot, paper, center, outlet)
    if burden > pressure { burdens.push((burden, spot)) }
  }

  burdens.sort()

  for (burden, spot) in reverse burdens {
    // The air has to be somewhere, so the last spot is never flattened.
    if burden <= @pressure() or @spots.size <= 1 { return }
    @spots.swap_remove(spot)
  }
}

// How hard a spot on the rim is drawn back to the wall. Escaping air keeps an opening from
// sticking.
fn Blister.cling_at(self, spot: Spot, paper: Paper, center: Point, outlet: Spot?) -> Int {
  if @surrounds(spot) or paper.is_opening(spot) { return 0 }
  droop = sag * center_of(spot).distance_to(center_of(outlet else spot))
  @tension_at(spot, center) + Int(paper.wet_paste[spot]) - slack + droop.to_int_clamped()
}

fn Blister.tension_at(self, spot: Spot, center: Point) -> Int {
  flat_nearby = nearby_steps.count(step => not @spots.has(spot + step))
  overhang = center_of(spot).distance_to(center) - (F64(@spots.size) / pi).sqrt()
  stiffness * flat_nearby + (plumpness * overhang).to_int_clamped()
}

fn weight_at(press: Press?, spot: Spot) -> Int { press?.weight_at(spot) else 0 }

// The steps from a spot to each of the others in a disc round it.
fn steps_within(radius: Int) -> List<Int> {
  var found = List<Int>()
  for down in -radius..=radius {
    for right in -radius..=radius {
      if 0 < right * right + down * down <= radius * radius + 1 { found.push(down * side + right) }
    }
  }

  found
}

// A round blister at its resting pressure, or as much of one as there's paper for.
pub fn round_blister(center: Point, radius: F64, paper: Paper) -> Blister {
  claim lies_under(paper, result)

  var spots = Set<Spot>()
  for spot in 0..grid.spot_count {
    if paper.covers(spot) and center_of(spot).distance_to(center) <= radius { spots.add(spot) }
  }

  Blister { air: spots.size * resting_depth, spots }
}
