import math
import ./blister { Blister, largest_speck }
import ./forcing { tightest_under }
import ./hand { Hand }
import ./helpers { drag_by, drag_toward, evenly_pasted, idle, old_wing, spot }

test "a fresh sheet keeps all its air until someone chases it" {
  var sheet = copy hang(Room.all[each(0..Room.all.size)], 1).sheet, events = List<Event>()
  for _ in 0..200 { sheet.tick(none, edit events) }
  expect sheet.air_at_first > 0 and sheet.trapped_air() == sheet.air_at_first
}

test "no air is lost while a sheet is hung in the attic" {
  sheet = hang(:attic, each(0..25)).sheet
  expect sheet.trapped_air() == sheet.air_at_first
}

test "only the attic differs from one sheet to the next" {
  expect hang(:hallway, 1).sheet.blisters == hang(:hallway, 2).sheet.blisters
  expect hang(:attic, 1).sheet.blisters != hang(:attic, 2).sheet.blisters
}

fn usual_and_slow_clocks(room: Room) -> (Int?, Int?) {
  (hang(room, 1).seconds_left(), hang(room, 1, is_slow: true).seconds_left())
}

test usual_and_slow_clocks {
  :box_room => (60, 120)
  :attic    => (none, none)
  :study    => (40, 80)
  :gallery  => (45, 90)
}

test "the kitchen's pipe strengthens the paste, apart from a gap" {
  paper = hang(:kitchen, 0).sheet.paper
  expect paper.paste_at(2065) >= 100 and paper.paste_at(4865) <= 66
}

fn nearest_edge(paper: Paper, point: Point) -> Point {
  edges = List.filled_by(spot_count, spot => spot).filter(spot => paper.is_edge(spot))
  edges.map(center_of).min_by(edge => edge.distance_to(point)) else panic("there's no edge")
}

// Scrapes the first blister toward its nearest edge, and eases off as the pressure rises.
fn scrape_with_care(edit job: Job) {
  center = job.sheet.blisters[0].center()
  goal = nearest_edge(job.sheet.paper, center)
  forward = grid.heading(goal.minus(center).angle())
  radius = (F64(job.sheet.blisters[0].spots.size) / 3.0).sqrt()
  start = center.minus(forward.times(radius + 4.0))

  var hand = Hand { tool: :scraper }
  hand.aim_at(start.minus(forward.times(3.0)))
  hand.aim_at(start)
  hand.holder = :space
  while hand.position.distance_to(goal) > 2.0 and not job.is_over() {
    press = hand.press() else panic("the hand is down")
    pressure = tightest_under(press, job.sheet)?.pressure() else 0
    speed = if pressure > 400 { 0.05 } else { 0.3 }
    drag_by(edit job, edit hand, grid.heading(goal.minus(hand.position).angle()).times(speed))
  }

  // A person takes a moment to line up the next stroke.
  idle(edit job, 1)
}

test "a careful player can earn three stars with only a scraper in each room up to the attic" {
  set_time_limit(120s)
  var job = hang(Room.all[each(0..=Int(Room.attic))], 1)
  for _ in 0..40 {
    if not job.is_over() { scrape_with_care(edit job) }
  }

  expect job.stars() == 3
}

// The blade passes over the edge of the switch's cutout just as the last of a blister is leaving.
test "a sheet can still be finished after a stroke that overtakes a leak" {
  var job = hang(:library, 0), hand = Hand { tool: :scraper }
  (start, end) = (Point(16.0, 68.0), Point(48.0, 43.0))
  hand.aim_at(start)
  hand.holder = :space
  for tick in 1..=100 {
    drag_toward(edit job, edit hand, start.plus(end.minus(start).times(F64(tick) / 100.0)))
  }

  while not job.is_over() { scrape_with_care(edit job) }
  expect job.sheet.trapped_air() == 0
}

test "the smallest blister can be swept out from the strongest paste in the house, when it's dry" {
  pastes = Room.all.flat_map(room => hang(room, 1).sheet.paper.wet_paste)
  var paper = evenly_pasted(pastes.max() else panic("there's paste"))
  paper.dry_to(1000)
  smallest = Blister { spots: Set.of([spot(80, 50)]), air: largest_speck + 1 }
  var sheet = Sheet(paper, [smallest]), events = List<Event>()
  var hand = Hand { tool: :scraper, facing: 0.0, holder: :space }
  for step in 0..300 {
    hand.position = Point(70.0 + 0.1 * F64(step), 50.0)
    sheet.tick(hand.press(), edit events)
  }

  expect sheet.blisters.is_empty()
}

// Steers the thumb for a fifth of a second, which is about as often as a person can react.
fn chase_with_thumb(edit job: Job, edit hand: Hand) {
  center = job.sheet.blisters[0].center()
  forward = grid.heading(nearest_edge(job.sheet.paper, center).minus(center).angle())
  radius = (F64(job.sheet.blisters[0].spots.size) / 3.0).sqrt()
  behind = center.minus(forward.times(radius + 1.0))
  step = behind.minus(hand.position).times(1.0 / 20.0)
  hand.holder = if step.length() < 0.5 { :space } else { none }
  drag_by(edit job, edit hand, step, ticks: 20)
}

test "the first room can be finished cleanly with only a thumb" {
  var job = hang(:box_room, 0), hand = Hand {}
  while not job.is_over() { chase_with_thumb(edit job, edit hand) }
  expect job.stars() == 3
}

// Drags the scraper along a line at `speed` spots a tick, without looking.
fn scrape_blindly(edit job: Job, from: Point, to: Point, speed: F64) {
  var hand = Hand { tool: :scraper, facing: to.minus(from).angle(), holder: :space }
  var events = List<Event>()
  for tick in 0..(from.distance_to(to) / speed).to_int_clamped() {
    hand.position = from.plus(grid.heading(hand.facing).times(speed * F64(tick)))
    job.tick(hand.press(), edit events)
  }
}

// The air that's left, the sum of the spots that it's under, and the number of creases.
fn after_three_strokes(room: Room) -> (Int, Int, Int) {
  var job = hang(room, 1)
  scrape_blindly(edit job, Point(10.0, 20.0), Point(95.0, 40.0), 0.3)
  scrape_blindly(edit job, Point(40.0, 95.0), Point(55.0, 30.0), 1.4)
  scrape_blindly(edit job, Point(90.0, 70.0), Point(30.0, 55.0), 0.6)
  spots = job.sheet.blisters.sum(blister => blister.spots.keys().sum())
  (job.sheet.trapped_air(), spots, job.wear.creases.size)
}

// The same strokes have to go on moving the same air, or a player's saved times couldn't be
// compared with their new ones.
test after_three_strokes {
  :box_room => (1104, 1816425, 0)
  :nursery  => (696, 1390433, 1)
  :hallway  => (744, 1620925, 1)
  :kitchen  => (1064, 1539350, 0)
  :ballroom => (3264, 9727302, 0)
  :library  => (480, 986323, 1)
  :attic    => (2784, 6199830, 0)
}

test "a room in the old wing is always the same, and no blister starts on its hard paste" {
  room = old_wing[each(0..old_wing.size)]
  sheet = hang(room, 1).sheet
  expect sheet == hang(room, 2).sheet and sheet.blisters.size == rooms.blisters_in(room)?.size
  expect sheet.blisters.all(blister => not blister.spots.any(at => sheet.paper.is_hard[at]))
}

test "the old wing has hard paste and one to four dabs, and no other room has either" {
  room = Room.all[each(0..Room.all.size)]
  job = hang(room, 1)
  expect job.sheet.paper.is_hard.has(true) == old_wing.has(room)
  expect if old_wing.has(room) { 1 <= job.dabs_left() <= 4 } else { job.dabs_left() == 0 }
}

// Scrapes the whole wall in evenly spaced rows, over and over until the job ends.
fn stars_for_blind_rows(room: Room, quarter_turns: Int, rows: Int, speed: F64) -> Int {
  forward = grid.heading(F64(quarter_turns) * math.pi / 2.0)
  var job = hang(room, 1), row = 0
  while not job.is_over() {
    offset = 90.0 * (F64(row % rows) + 0.5) / F64(rows) - 45.0
    middle = Point(50.0 - forward.y * offset, 50.0 + forward.x * offset)
    scrape_blindly(
      edit job,
      middle.minus(forward.times(50.0)),
      middle.plus(forward.times(50.0)),
      speed,
    )
    row += 1
  }

  job.stars()
}

test "blind rows earn three stars in the box room, and never in the old wing" {
  set_time_limit(120s)
  room = ([Room.box_room] + old_wing)[each(0..=old_wing.size)]
  var best = 0
  for quarter_turns in 0..4 {
    for (rows, speed) in [(5, 0.3), (7, 0.9)] {
      best = max(best, stars_for_blind_rows(room, quarter_turns, rows, speed))
    }
  }

  expect (best == 3) == (room == :box_room)
}
