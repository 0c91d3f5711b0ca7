// The game in progress: the sheet that's on the wall, and the hand that's working on it.
import storage
import ./clicks { Click }
import ./rules/grid { Point, ticks_a_second }
import ./rules/hand { Hand, Holder, Tool }
import ./rules/hanging
import ./rules/job { Job }
import ./rules/rooms { Room }
import ./rules/scores { Score, Scores }
import ./rules/sheet { Event }
import ./sounds

pub live is_slow = storage.slot("slow_paste", false, on.outside_change: follow_slow_paste())
pub var room = Room.box_room
pub var job = hanging.hang(:box_room, 0, is_slow: @is_slow.value)
pub var sheets_hung = 1
pub var hand = Hand {}
pub var is_hand_shown = false
pub var is_paused = false
pub live scores = storage.slot("scores", Scores {})

// The part of a tick that the last frame didn't have time for.
var ticks_owed = 0.0

pub fn start_sheet(next_room: Room) {
  @room = next_room
  @job = hanging.hang(next_room, Random.below(1_000_000), is_slow: @is_slow.value)
  @sheets_hung += 1
  pick_up(if @hand.tool is :pin | :sponge { :thumb } else { @hand.tool })
}

pub fn toggle_slow_paste() {
  @is_slow.set(not @is_slow.value)
  follow_slow_paste()
}

fn follow_slow_paste() { @job.set_slow(@is_slow.value) }

pub fn has_run_out(tool: Tool) -> Bool {
  match tool {
    :thumb | :scraper => false
    :pin => @job.pins_left() == 0
    :sponge => @job.dabs_left() == 0
  }
}

// Changing tools ends the stroke.
pub fn pick_up(tool: Tool) {
  if has_run_out(tool) { return }
  @hand.tool = tool
  lift()
}

pub fn aim_at(point: Point) {
  @hand.aim_at(point)
  @is_hand_shown = true
}

pub fn push(by: Holder, click: Click) {
  // One press spends one dab or pin at most, and a tool that's already down spends none.
  claim Job.dab.calls.size + Job.prick.calls.size <= (if old @hand.is_down() { 0 } else { 1 })

  if @hand.is_down() or clicks.is_repeat(click) { return }
  sounds.wake()
  @hand.holder = by
  @is_hand_shown = true
  has_spent = match @hand.tool {
    :thumb | :scraper => false
    :pin => @job.prick(@hand.position)
    :sponge => @job.dab(@hand.position)
  }

  if has_spent { clicks.guard(click) }
}

// The end of a press that was ignored doesn't lift the tool.
pub fn let_go(by: Holder) {
  if @hand.holder == by { lift() }
}

pub fn lift() {
  @hand.holder = none
  if has_run_out(@hand.tool) { @hand.tool = :thumb }
}

pub fn withdraw() {
  lift()
  @is_hand_shown = false
}

pub fn set_paused(should_pause: Bool) { @is_paused = should_pause }

// The rules move in ticks of one length, so the game plays alike at any frame rate.
pub fn advance(seconds: F64) -> List<Event> {
  if @is_paused { return [] }

  (was_over, start) = (@job.is_over(), @hand.position)
  var events = List<Event>()
  @ticks_owed += seconds * F64(ticks_a_second)
  while @ticks_owed >= 1.0 {
    @ticks_owed -= 1.0
    @hand.tick()
    @job.tick(@hand.press(), edit events)
  }

  if @hand.press() is not none and @hand.position != start {
    sounds.rub(@hand.position.distance_to(start) / seconds)
  }

  for event in events { sounds.play(event) }
  if @job.stage == :smooth and not was_over { finish(@room) }
  events
}

fn finish(finished: Room) {
  score = Score { stars: @job.stars(), seconds: @job.seconds_taken() }
  @scores.change(it => it.record(finished, score))
  sounds.chime(score.stars)
}
