import ./blister { round_blister }
import ./grid { Area }
import ./helpers { evenly_pasted, spot }
import ./paper { Layout }

// A blister of radius 4 has 104 units of air, and one of radius 8 has 416.
fn sheet_with(circles: [(F64, F64, F64)], layout: Layout = Layout {}) -> Sheet {
  paper = evenly_pasted(layout: layout)
  blisters = circles.map(((x, y, radius)) => round_blister(Point(x, y), radius, paper))
  Sheet(paper, blisters)
}

fn hold(edit sheet: Sheet, press: Press?, ticks: Int) -> List<Event> {
  var events = List<Event>()
  for _ in 0..ticks { sheet.tick(press, edit events) }
  events
}

fn upright_blade(x: F64) -> Press {
  Press { center: Point(x, 50.0), reach: 9.0, across: Point(0.0, 1.0), half_width: 30.0 }
}

fn sweep(edit sheet: Sheet, from: Int, to: Int) -> List<Event> {
  var events = List<Event>()
  for third in from * 3..to * 3 { sheet.tick(upright_blade(F64(third) / 3.0), edit events) }
  events
}

test "a blister that's swept to an edge sighs out there" {
  var sheet = sheet_with([(80.0, 50.0, 4.0)])
  events = sweep(edit sheet, 70, 99)
  expect sheet.blisters.is_empty() and (sheet.out_by_edges, sheet.out_by_pinholes) == (104, 0)
  expect events.sum(event => if event is :sigh(_, units) { units } else { 0 }) == 104
}

test "a blister that's crushed against woodwork loses nothing" {
  door_frame = Area { left: 90, top: 0, right: 100, bottom: 100 }
  var sheet = sheet_with([(80.0, 50.0, 4.0)], Layout { woodwork: [door_frame] })
  _ = sweep(edit sheet, 70, 99)
  expect sheet.trapped_air() == 104
}

test "a pinhole drains the blister that it's in, and no other" {
  var sheet = sheet_with([(30.0, 50.0, 8.0), (70.0, 50.0, 4.0)])
  expect sheet.prick(spot(each(24, 30, 35), 50))
  _ = hold(edit sheet, none, 300)
  expect (sheet.trapped_air(), sheet.out_by_edges, sheet.out_by_pinholes) == (104, 0, 416)
}

test "a blade across a blister divides it" {
  var sheet = sheet_with([(50.0, 50.0, 8.0)])
  events = hold(edit sheet, upright_blade(50.0), 40)
  expect sheet.blisters.size == 2 and sheet.trapped_air() == 416
  expect events.count(event => event is :split) == 1
}

test "one blister that's pushed into another joins it" {
  var sheet = sheet_with([(30.0, 50.0, 4.0), (50.0, 50.0, 8.0)])
  events = sweep(edit sheet, 20, 38)
  expect sheet.blisters.map(blister => blister.air) == [520]
  expect events.count(event => event is :merge) == 1
}

type Place = Int where 0 <= it < 100
type Step = press(x: Place, y: Place, is_wide: Bool) | prick(x: Place, y: Place) | dry(Dryness)

test "whatever is done, blisters stay on the paper, in one piece and apart" (steps: List<Step>) {
  switch = Area { left: 60, top: 30, right: 70, bottom: 40 }
  circles = [(14.0, 14.0, 6.0), (30.0, 16.0, 4.0), (50.0, 50.0, 8.0), (20.0, 32.0, 5.0)]
  var sheet = sheet_with(circles, Layout { cutouts: [switch] })
  for step in steps {
    match step {
      :press(x, y, is_wide) => {
        half_width = if is_wide { 14.0 } else { 0.0 }
        _ = hold(edit sheet, Press { center: Point(F64(x), F64(y)), reach: 12.0, half_width }, 3)
      }
      :prick(x, y) => _ = sheet.prick(spot(x, y))
      :dry(dryness) => sheet.dry_to(dryness)
    }

    var lifted = Set<Spot>()
    for blister in sheet.blisters {
      expect blister.spots.all(at => sheet.paper.covers(at)) and not blister.spots.is_empty()
      expect regroup.split(blister) == [blister] and not lifted.has_any(blister.spots)
      lifted.add_all(blister.spots)
    }
  }
}

test "a pinhole stays open for air that's chased to it later" {
  var sheet = sheet_with([(30.0, 50.0, 4.0)])
  expect sheet.prick(spot(50, 50))
  _ = hold(edit sheet, none, 50)
  expect sheet.trapped_air() == 104
  _ = sweep(edit sheet, 20, 39)
  _ = hold(edit sheet, none, 100)
  expect sheet.out_by_pinholes == 104
}
