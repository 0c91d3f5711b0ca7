// A scripted player for the old wing. It follows a plan for each room, and steers by what it sees.
import ./blister { Blister }
import ./grid { Point, heading, spot_at, ticks_a_second }
import ./hand { Hand, Tool }
import ./hanging { hang }
import ./job { Job }
import ./sheet { Event }

// A herd takes each blister in an area along a route with the thumb, in a stroke of its own.
type Move = dab(x: Int, y: Int) | herd(from: Area, route: List<(Int, Int)>)

// A fifth of a second is about as often as a person can react.
const reaction_ticks = 20

// `speed` is in spots a tick.
data Player { job: Job, speed: F64, hand: Hand = Hand {} }

fn point(x: Int, y: Int) -> Point { Point(F64(x), F64(y)) }

fn Player.wait_a_second(edit self) {
  var events = List<Event>()
  for _ in 0..ticks_a_second { @job.tick(none, edit events) }
}

fn Player.pick_up(edit self, tool: Tool) {
  if @hand.tool != tool { @wait_a_second() }
  @hand.tool = tool
}

fn Player.blister_near(self, place: Point) -> Blister? {
  nearest = try @job.sheet.blisters.min_by(blister => blister.center().distance_to(place))
  if nearest.center().distance_to(place) < 15.0 { nearest } else { none }
}

// Keeps the thumb behind the blister, and eases off as it starts to glow.
fn Player.steer(edit self, blister: Blister, goal: Point) {
  forward = heading(goal.minus(blister.center()).angle())
  back = blister.center().minus(forward.times((F64(blister.spots.size) / 3.0).sqrt() + 4.0))
  if not @hand.is_down {
    @hand = Hand { position: back, aim: back, facing: forward.angle(), is_down: true }
  }

  glow = @job.danger_from(@hand.press() else panic("the hand is down"))
  gap = back.minus(@hand.position)
  sideways = gap.minus(forward.times(gap.dot(forward)))
  has_overrun = blister.center().minus(@hand.position).dot(forward) < 3.0
  onward = forward.times(if has_overrun { -@speed } else { @speed * (1.0 - 1.5 * glow) })
  step = onward.plus(sideways.times(1.0 / F64(reaction_ticks)))
  var events = List<Event>()
  for _ in 0..reaction_ticks {
    @hand.aim_at(@hand.position.plus(step))
    @hand.tick()
    @job.tick(@hand.press(), edit events)
  }
}

// Places on the route that the blister has already passed are left out.
fn Player.chase(edit self, start: Point, route: [Point]) {
  end = route[route.size - 1]
  var last_seen = start
  for goal in route.filter(place => place.distance_to(end) < start.distance_to(end)) {
    while not @job.is_over() and @blister_near(last_seen) is some(blister) {
      last_seen = blister.center()
      if last_seen.distance_to(goal) < 6.0 { break }
      @steer(blister, goal)
    }
  }

  @hand.is_down = false
}

fn Player.make(edit self, move: Move) {
  match move {
    :dab(x, y) => {
      @pick_up(:sponge)
      _ = @job.dab(point(x, y))
      @wait_a_second()
    }
    :herd(area, route) => {
      @pick_up(:thumb)
      while not @job.is_over() {
        centers = @job.sheet.blisters.map(blister => blister.center())
        start = centers.first_where(center => area.has(spot_at(center))) else break
        @chase(start, route.map(((x, y)) => point(x, y)))
        @wait_a_second()
      }
    }
  }
}

fn play(room: Room, plan: [Move], speed: F64) -> Job {
  var player = Player { job: hang(room, 0), speed }
  for move in plan { player.make(move) }
  player.job
}

fn plan_for(room: Room) -> List<Move> {
  match room {
    :porch => [
      :dab(65, 46),
      :herd(band(0, 0, 70, 100), [(65, 46), (105, 46)]),
      :herd(band(70, 0, 100, 100), [(105, 30)]),
    ]
    else => panic("only the old wing needs a plan")
  }
}

test "a player who plans can earn three stars in the old wing, with a slow hand or a quick one" {
  room = Room.porch
  expect play(room, plan_for(room), each(0.2, 0.25, 0.3)).stars() == 3
}
