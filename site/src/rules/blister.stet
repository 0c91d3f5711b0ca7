// One pocket of air. It travels by peeling the paper on one side, and losing it on the other.
import ./grid { Point, Spot, center_of, side, steps }
import ./paper { Paper, fully_dry }
import ./press { Press }

// A blister with this many units of air under each spot has the resting pressure.
pub const resting_depth = 2
const resting_pressure = 180

// The paper's stiffness holds a spot down by this much for each flat spot near it. That's what
// keeps a blister round.
const stiffness = 6
const nearby_steps = steps_within(3)

// Lifted paper sticks again once the pressure is this far below what would peel it when wet.
const slack = 14

// Each spot that's peeled in a tick makes the next one harder, so hurrying raises the pressure.
const wet_drag = 4
const dry_drag = 40

// A leaking blister sags most where it's furthest from the leak, and so drains toward it.
const sag = 7.0

pub data Blister { spots: Set<Spot>, air: Int }

// Pressure grows with the square of how tightly the air is packed.
pub fn Blister.pressure(self) -> Int {
  room = max(@spots.size, 1) * resting_depth
  resting_pressure * @air * @air / (room * room)
}

pub fn Blister.center(self) -> Point {
  var total = Point(0.0, 0.0)
  for spot in @spots { total = total.plus(center_of(spot)) }
  total.times(1.0 / F64(@spots.size))
}

pub fn Blister.borders(self, spot: Spot) -> Bool { steps.any(step => @spots.has(spot + step)) }

fn Blister.surrounds(self, spot: Spot) -> Bool { steps.all(step => @spots.has(spot + step)) }

// The opening that the blister is leaking from, if it has reached one.
pub fn Blister.outlet(self, paper: Paper) -> Spot? {
  mouth = @spots.keys().filter(spot => paper.is_opening(spot)).sorted()
  if mouth.is_empty() { none } else { mouth[mouth.size / 2] }
}

// Peels the spots round the blister, weakest first, for as long as its pressure lasts.
pub fn Blister.advance(edit self, paper: Paper, press: Press?) {
  drag = wet_drag + (dry_drag - wet_drag) * paper.dryness / fully_dry
  var holds = @frontier(paper).map(spot => {
    (paper.paste_at(spot) + @tension_at(spot) + weight_at(press, spot), spot)
  })

  holds.sort()

  for peeled, (hold, spot) in holds {
    if @pressure() <= hold + drag * peeled { return }
    @peel(spot, paper)
  }
}

// This is the only place where paper comes off the wall.
fn Blister.peel(edit self, spot: Spot, paper: Paper) {
  if paper.covers(spot) and @pressure() > paper.paste_at(spot) { @spots.add(spot) }
}

// Gives up the spots that the air can't hold open, the most heavily pressed first.
pub fn Blister.retreat(edit self, paper: Paper, press: Press?) {
  var burdens = List<(Int, Spot)>()
  pressure = @pressure()
  outlet = @outlet(paper)
  for spot in @spots {
    burden = weight_at(press, spot) + @cling_at(spot, paper, outlet)
    if burden > pressure { burdens.push((burden, spot)) }
  }

  burdens.sort()

  for (burden, spot) in reverse burdens {
    // The air has to be somewhere, so the last spot is never flattened.
    if burden <= @pressure() or @spots.size <= 1 { return }
    @spots.swap_remove(spot)
  }
}

// How hard a spot on the rim is drawn back to the wall. Escaping air keeps an opening from
// sticking.
fn Blister.cling_at(self, spot: Spot, paper: Paper, outlet: Spot?) -> Int {
  if @surrounds(spot) or paper.is_opening(spot) { return 0 }
  from_outlet = center_of(spot).distance_to(center_of(outlet else spot))
  @tension_at(spot) + Int(paper.wet_paste[spot]) - slack + (sag * from_outlet).to_int_clamped()
}

fn Blister.frontier(self, paper: Paper) -> Set<Spot> {
  var frontier = Set<Spot>()
  for spot in @spots {
    for step in steps {
      if not @spots.has(spot + step) and paper.covers(spot + step) { frontier.add(spot + step) }
    }
  }

  frontier
}

fn Blister.tension_at(self, spot: Spot) -> Int {
  stiffness * nearby_steps.count(step => not @spots.has(spot + step))
}

fn weight_at(press: Press?, spot: Spot) -> Int { press?.weight_at(spot) else 0 }

// The steps from a spot to each of the others in a disc round it.
fn steps_within(radius: Int) -> List<Int> {
  var found = List<Int>()
  for down in -radius..=radius {
    for right in -radius..=radius {
      if 0 < right * right + down * down <= radius * radius + 1 { found.push(down * side + right) }
    }
  }

  found
}

// A round blister at its resting pressure, or as much of one as there's paper for.
pub fn round_blister(center: Point, radius: F64, paper: Paper) -> Blister {
  var spots = Set<Spot>()
  for spot in 0..grid.spot_count {
    if paper.covers(spot) and center_of(spot).distance_to(center) <= radius { spots.add(spot) }
  }

  Blister { air: spots.size * resting_depth, spots }
}
