// A scripted player for the old wing. It follows a plan for each room, and steers by what it sees.
import ./blister { Blister }
import ./grid { Point, Spot, center_of, heading, spot_at, spot_count }
import ./hand { Hand, Tool }
import ./hanging { hang }
import ./helpers { drag_by, idle, old_wing, spot }
import ./job { Job }
import ./paper { Paper, fully_dry }
import ./press { Press }
import ./scores { Score, Scores }
import ./sheet { Event }

// A herd takes each blister in an area to one spot with the thumb, in a stroke of its own.
type Move = dab(x: Int, y: Int) | herd(from: Area, x: Int, y: Int)

// A fifth of a second is about as often as a person can react.
const reaction_ticks = 20

// `speed` is in spots a tick.
data Player { job: Job, speed: F64, hand: Hand = Hand {} }

fn Player.pick_up(edit self, tool: Tool) {
  if @hand.tool != tool { idle(edit @job, 1) }
  @hand.tool = tool
}

fn Player.blister_near(self, place: Point) -> Blister? {
  nearest = try @job.sheet.blisters.min_by(blister => blister.center().distance_to(place))
  if nearest.center().distance_to(place) < 15.0 { nearest } else { none }
}

// Keeps the thumb behind the blister, and eases off as it starts to glow.
fn Player.steer(edit self, blister: Blister, forward: Point) {
  back = blister.center().minus(forward.times((F64(blister.spots.size) / 3.0).sqrt() + 4.0))
  if not @hand.is_down() {
    @hand = Hand { position: back, aim: back, facing: forward.angle(), holder: :space }
  }

  glow = @job.danger_from(@hand.press() else panic("the hand is down"))
  gap = back.minus(@hand.position)
  sideways = gap.minus(forward.times(gap.dot(forward)))
  onward = forward.times(@speed * (1.0 - 1.5 * glow))
  step = onward.plus(sideways.times(1.0 / F64(reaction_ticks)))
  drag_by(edit @job, edit @hand, step, ticks: reaction_ticks)
}

const compass = [-1, 1, -side, side, -side - 1, -side + 1, side - 1, side + 1]

// The next spot on the way to the goal, from each spot. The way keeps clear of hard paste and
// woodwork where it can, and favors the damp patches.
fn ways_to(goal: Spot, paper: Paper) -> List<Spot> {
  is_blocked =
    List.filled_by(spot_count, at => paper.surfaces[at] == :wood or paper.paste_at(at) > 400)
  var next = List.filled(spot_count, goal), costs = List.filled(spot_count, Int.max_value())
  var waiting = Heap<(Int, Spot)>()
  costs[goal] = 0
  waiting.push((0, goal), (a, b) => a < b)
  while waiting.pop((a, b) => a < b) is some((cost, at)) {
    if cost > costs[at] or (is_blocked[at] and at != goal) { continue }
    crowding = [1, 3, 5].sum(gap => compass.count(step => is_blocked[at + gap * step]))
    for step in compass {
      total = cost
        + (12 * crowding + paper.wet_paste[at] - 20) * (if grid.steps.has(step) { 10 } else { 14 })
      if paper.covers(at + step) and total < costs[at + step] {
        costs[at + step] = total
        next[at + step] = at
        waiting.push((total, at + step), (a, b) => a < b)
      }
    }
  }

  next
}

// One stroke, which ends when the blister has arrived, has gone, or has slipped round the thumb.
fn Player.chase(edit self, start: Point, goal: Spot) {
  next = ways_to(goal, @job.sheet.paper)
  var last_seen = start
  while not @job.is_over() and @blister_near(last_seen) is some(blister) {
    last_seen = blister.center()
    if last_seen.distance_to(center_of(goal)) < 6.0 and not @job.sheet.paper.is_edge(goal) { break }
    var ahead = spot_at(last_seen)
    for _ in 0..10 { ahead = next[ahead] }
    forward = heading(center_of(ahead).minus(last_seen).angle())
    if @hand.is_down() and last_seen.minus(@hand.position).dot(forward) < 3.0 { break }
    @steer(blister, forward)
  }

  @hand.holder = none
}

fn Player.make(edit self, move: Move) {
  match move {
    :dab(x, y) => {
      @pick_up(:sponge)
      _ = @job.dab(center_of(spot(x, y)))
      idle(edit @job, 1)
    }
    :herd(area, x, y) => {
      @pick_up(:thumb)
      while not @job.is_over() {
        centers = @job.sheet.blisters.map(blister => blister.center())
        start = centers.first_where(center => area.has(spot_at(center))) else break
        @chase(start, spot(x, y))
        idle(edit @job, 1)
      }
    }
  }
}

fn play(room: Room, plan: [Move], speed: F64) -> Job {
  var player = Player { job: hang(room, 0), speed }
  for move in plan { player.make(move) }
  player.job
}

const anywhere = band(0, 0, side, side)

fn plan_for(room: Room) -> List<Move> {
  match room {
    :porch => [:dab(65, 22), :herd(band(0, 0, 100, 50), 94, 20), :herd(anywhere, 94, 74)]
    :pantry => [
      :herd(band(0, 0, 100, 40), 56, 66),
      :herd(band(0, 40, 44, 77), 56, 66),
      :herd(band(70, 40, 100, 77), 56, 66),
      :dab(60, 82),
      :herd(anywhere, 60, 94),
    ]
    :landing => [
      :herd(band(68, 51, 100, 100), 48, 76),
      :dab(48, 60),
      :herd(band(32, 54, 100, 100), 46, 32),
      :herd(band(0, 0, 34, 72), 46, 32),
      :herd(band(60, 0, 100, 42), 46, 32),
      :dab(42, 16),
      :herd(anywhere, 42, 5),
    ]
    :study => [
      :dab(76, 40),
      :herd(band(47, 0, 100, 45), 74, 54),
      :herd(band(0, 68, 41, 100), 22, 56),
      :dab(44, 44),
      :herd(band(0, 0, 48, 42), 66, 51),
      :herd(band(0, 37, 54, 100), 66, 51),
      :dab(76, 67),
      :herd(anywhere, 78, 74),
    ]
    :gallery => [
      :dab(56, 28),
      :herd(band(50, 0, 100, 46), 24, 56),
      :herd(band(80, 46, 100, 100), 24, 56),
      :herd(band(14, 0, 52, 44), 24, 56),
      :dab(38, 73),
      :herd(band(33, 56, 80, 100), 23, 70),
      :dab(11, 66),
      :herd(anywhere, 5, 66),
    ]
    else => panic("only the old wing needs a plan")
  }
}

// The arrow keys move the hand at 0.3 spots a tick, so none of these hands is a quick one.
test "a player who plans earns three stars in the old wing, and needs more of the clock in each room" {
  set_time_limit(120s)
  speed = each(0.14, 0.17, 0.2)
  var last_share = 0.0
  for room in old_wing {
    job = play(room, plan_for(room), speed)
    share = F64(job.sheet.paper.dryness) / F64(fully_dry)
    expect job.stars() == 3 and share > last_share
    expect (share > 0.5) == (room is :study | :gallery)
    last_share = share
  }
}

fn ticks_and_dryness_at_the_end(room: Room) -> (Int, Int) {
  job = play(room, plan_for(room), 0.17)
  (job.sheet.paper.ticks, job.sheet.paper.dryness)
}

// With slow paste off, the same game has to go on taking the same time, or a player's saved times
// couldn't be compared with their new ones.
test ticks_and_dryness_at_the_end {
  :porch   => (697, 116)
  :pantry  => (2116, 325)
  :landing => (1882, 418)
  :study   => (2393, 598)
  :gallery => (3380, 751)
}

// The player starts the clock with a touch in a corner, and dawdles before following the plan.
fn score_in_the_gallery(is_slow: Bool, dawdling_ticks: Int, speed: F64) -> Score {
  var player = Player { job: hang(:gallery, 0, is_slow: is_slow), speed }, events = List<Event>()
  player.job.tick(Press { center: Point(6.0, 7.0), reach: 1.0 }, edit events)
  for _ in 0..dawdling_ticks { player.job.tick(none, edit events) }
  for move in plan_for(:gallery) { player.make(move) }
  Score { stars: player.job.stars(), seconds: player.job.seconds_taken() }
}

test "slow paste allows three stars in 70 s in the gallery, and 40 s without it replaces them" {
  set_time_limit(120s)
  var scores = Scores {}
  scores.record(:gallery, score_in_the_gallery(true, 3400, 0.15))
  expect scores.best_in(:gallery) == Score { stars: 3, seconds: 70 }
  scores.record(:gallery, score_in_the_gallery(false, 250, 0.17))
  expect scores.best_in(:gallery) == Score { stars: 3, seconds: 40 }
}

// The blisters that have no way to an edge without crossing hard paste, and the room's dabs.
fn walled_in_and_dabs(room: Room) -> (Int, Int) {
  sheet = hang(room, 0).sheet
  var waiting = List.filled_by(spot_count, at => at).filter(at => sheet.paper.is_edge(at))
  var open = Set<Spot>()
  while waiting.pop() is some(at) {
    if sheet.paper.covers(at) and not sheet.paper.is_hard[at] and open.add(at) {
      waiting.extend(grid.steps.map(step => at + step))
    }
  }

  (sheet.blisters.count(blister => not open.has_any(blister.spots)), room.dabs)
}

test walled_in_and_dabs {
  :porch   => (1, 2)
  :pantry  => (4, 1)
  :landing => (4, 2)
  :study   => (6, 3)
  :gallery => (7, 3)
}

test "the old wing follows the attic, and nothing follows the gallery" {
  expect ([Room.attic] + old_wing).filter_map(room => room.next()) == old_wing
  expect Room.gallery.next() is none
}
