import ./blister { round_blister }
import ./grid { Area }
import ./helpers { evenly_pasted, spot }
import ./paper { Layout }

// A blister of radius 4 has 104 units of air, and one of radius 8 has 416.
fn sheet_with(circles: [(F64, F64, F64)], layout: Layout = Layout {}) -> Sheet {
  paper = evenly_pasted(layout: layout)
  blisters = circles.map(((x, y, radius)) => round_blister(Point(x, y), radius, paper))
  Sheet(paper, blisters)
}

fn hold(edit sheet: Sheet, press: Press?, ticks: Int) -> List<Event> {
  var events = List<Event>()
  for _ in 0..ticks { sheet.tick(press, edit events) }
  events
}

fn upright_blade(x: F64) -> Press {
  Press { center: Point(x, 50.0), reach: 9.0, across: Point(0.0, 1.0), half_width: 30.0 }
}

fn sweep(edit sheet: Sheet, from: Int, to: Int) -> List<Event> {
  var events = List<Event>()
  for third in from * 3..to * 3 { sheet.tick(upright_blade(F64(third) / 3.0), edit events) }
  events
}

test "a blister that's swept to an edge sighs out there" {
  var sheet = sheet_with([(80.0, 50.0, 4.0)])
  events = sweep(edit sheet, 70, 99)
  expect sheet.blisters.is_empty() and (sheet.out_by_edges, sheet.out_by_pinholes) == (104, 0)
  expect events.sum(event => if event is :sigh(_, units) { units } else { 0 }) == 104
}

test "a blister that's crushed against woodwork loses nothing" {
  door_frame = Area { left: 90, top: 0, right: 100, bottom: 100 }
  var sheet = sheet_with([(80.0, 50.0, 4.0)], Layout { woodwork: [door_frame] })
  _ = sweep(edit sheet, 70, 99)
  expect sheet.trapped_air() == 104
}

test "a pinhole drains the blister that it's in, and no other" {
  var sheet = sheet_with([(30.0, 50.0, 8.0), (70.0, 50.0, 4.0)])
  expect sheet.prick(spot(each(24, 30, 35), 50))
  _ = hold(edit sheet, none, 300)
  expect (sheet.trapped_air(), sheet.out_by_edges, sheet.out_by_pinholes) == (104, 0, 416)
}

test "a blade across a blister divides it" {
  var sheet = sheet_with([(50.0, 50.0, 8.0)])
  events = hold(edit sheet, upright_blade(50.0), 40)
  expect sheet.blisters.size == 2 and sheet.trapped_air() == 416
  expect events.count(event => event is :split) == 1
}

test "one blister that's pushed into another joins it" {
  var sheet = sheet_with([(30.0, 50.0, 4.0), (50.0, 50.0, 8.0)])
  events = sweep(edit sheet, 20, 38)
  expect sheet.blisters.map(blister => blister.air) == [520]
  expect events.count(event => event is :merge) == 1
}

type Place = Int where 0 <= it < 100

type Step =
  | press(x: Place, y: Place, is_wide: Bool)
  | prick(x: Place, y: Place)
  | dry(Dryness)
  | dab(x: Place, y: Place)
  | wait(tenths: Place)

test "whatever is done, blisters stay on the paper, in one piece and apart" (steps: List<Step>) {
  switch = Area { left: 60, top: 30, right: 70, bottom: 40 }
  circles = [(14.0, 14.0, 6.0), (30.0, 16.0, 4.0), (50.0, 50.0, 8.0), (20.0, 32.0, 5.0)]
  var sheet =
    sheet_with(circles, Layout { cutouts: [switch], hard_paste: helpers.banded.hard_paste })
  for step in steps {
    match step {
      :press(x, y, is_wide) => {
        half_width = if is_wide { 14.0 } else { 0.0 }
        _ = hold(edit sheet, Press { center: Point(F64(x), F64(y)), reach: 12.0, half_width }, 3)
      }
      :prick(x, y) => _ = sheet.prick(spot(x, y))
      :dry(dryness) => sheet.dry_to(dryness)
      :dab(x, y) => _ = sheet.dab(spot(x, y))
      :wait(tenths) => sheet.age_to(sheet.paper.ticks + 10 * tenths)
    }

    var lifted = Set<Spot>()
    for blister in sheet.blisters {
      expect blister.spots.all(at => sheet.paper.covers(at)) and not blister.spots.is_empty()
      expect regroup.split(blister) == [blister] and not lifted.has_any(blister.spots)
      lifted.add_all(blister.spots)
    }
  }
}

test "a pinhole stays open for air that's chased to it later" {
  var sheet = sheet_with([(30.0, 50.0, 4.0)])
  expect sheet.prick(spot(50, 50))
  _ = hold(edit sheet, none, 50)
  expect sheet.trapped_air() == 104
  _ = sweep(edit sheet, 20, 39)
  _ = hold(edit sheet, none, 100)
  expect sheet.out_by_pinholes == 104
}

// The rest of this file checks ticks against a plain model. It shares the game's code for moving a
// blister, and none for splitting, merging or venting.

// Blisters that have run into one another, and the air that they brought.
data Huddle { spots: Set<Spot>, air: Int }

fn is_near(spot: Spot, spots: Set<Spot>) -> Bool {
  [0, -1, 1, -100, 100].any(step => spots.has(spot + step))
}

fn huddles_after_moving(sheet: Sheet, press: Press) -> List<Huddle> {
  var huddles = List<Huddle>()
  for blister in sheet.blisters {
    var moved = copy blister
    moved.advance(sheet.paper, press)
    moved.retreat(sheet.paper, press)

    var huddle = Huddle { spots: copy moved.spots, air: moved.air }, others = List<Huddle>()
    for other in take huddles {
      if moved.spots.any(at => is_near(at, other.spots)) {
        huddle.spots.add_all(other.spots)
        huddle.air += other.air
      } else {
        others.push(other)
      }
    }

    others.push(huddle)
    huddles = others
  }

  huddles
}

fn sighed_from(spots: Set<Spot>, events: [Event]) -> Int {
  events.sum(event => {
    if event is :sigh(at, units) and spots.has(grid.spot_at(at)) { units } else { 0 }
  })
}

fn tick_against_the_model(edit sheet: Sheet, press: Press) -> List<Event> {
  huddles = huddles_after_moving(sheet, press)
  (by_edges, by_pinholes) = (sheet.out_by_edges, sheet.out_by_pinholes)
  events = hold(edit sheet, press, 1)

  for huddle in huddles {
    within = sheet.blisters.filter(blister => blister.spots.all(at => huddle.spots.has(at)))
    expect within.sum(blister => blister.air) == huddle.air - sighed_from(huddle.spots, events)
  }

  // The page shows and sounds the sighs, so they have to tell the same story as the counts.
  holes = Set.of(sheet.paper.pinholes.filter(at => not sheet.paper.is_edge(at)))
  expect sheet.out_by_pinholes - by_pinholes == sighed_from(holes, events)
  expect sheet.out_by_edges - by_edges == events.sum(event => {
    if event is :sigh(at, units) and sheet.paper.is_edge(grid.spot_at(at)) { units } else { 0 }
  })

  events
}

// Five blisters with very little room between them, in a corner that has two edges.
fn crowded_sheet() -> Sheet {
  sheet_with([
    (13.0, 13.0, 4.0), (24.0, 13.0, 4.0), (14.0, 27.0, 6.0), (27.0, 24.0, 3.0), (28.0, 34.0, 4.0),
  ])
}

test "air passes only between blisters that have met, as they're pinched and swept out" {
  var sheet = crowded_sheet(), events = List<Event>()
  pinch = Press { center: Point(14.0, 27.0), reach: 5.0, half_width: 8.0 }
  for _ in 0..10 { events.append(tick_against_the_model(edit sheet, pinch)) }
  expect sheet.prick(spot(9, 20))
  for step in 0..45 {
    blade = Press {
      center: Point(38.0 - F64(step) * 0.7, 25.0),
      reach: 7.0,
      across: Point(0.0, 1.0),
      half_width: 12.0,
    }

    events.append(tick_against_the_model(edit sheet, blade))
  }

  expect events.any(event => event is :merge) and events.any(event => event is :split)
  expect sheet.out_by_edges > 0 and sheet.out_by_pinholes > 0
}

type Corner = Int where 0 <= it < 40
data Jab { x: Corner, y: Corner, is_wide: Bool, is_pricked: Bool }
type Jabs = List<Jab> where it.size <= 5

test "air passes only between blisters that have met, wherever they're jabbed" (jabs: Jabs) {
  var sheet = crowded_sheet()
  for jab in jabs {
    if jab.is_pricked { _ = sheet.prick(spot(jab.y, jab.x)) }
    half_width = if jab.is_wide { 12.0 } else { 0.0 }
    press = Press { center: Point(F64(jab.x), F64(jab.y)), reach: 9.0, half_width }
    for _ in 0..4 { _ = tick_against_the_model(edit sheet, press) }
  }
}
