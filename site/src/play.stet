// The game in progress: the sheet that's on the wall, the Slow paste switch and the best scores.
import storage
import ./rules/grid { Point, ticks_a_second }
import ./rules/hand { Tool }
import ./rules/hanging
import ./rules/job { Job }
import ./rules/press { Press }
import ./rules/rooms { Room }
import ./rules/scores { Score, Scores }
import ./rules/sheet { Event }
import ./sounds

pub live is_slow = storage.slot("slow_paste", false, on.outside_change: follow_slow_paste())
pub var room = Room.box_room
pub var job = hanging.hang(:box_room, 0, is_slow: @is_slow.value)
pub var sheets_hung = 1
pub var is_paused = false
pub live scores = storage.slot("scores", Scores {})

// The part of a tick that the last frame didn't have time for.
var ticks_owed = 0.0

pub fn start_sheet(next_room: Room) {
  @room = next_room
  @job = hanging.hang(next_room, Random.below(1_000_000), is_slow: @is_slow.value)
  @sheets_hung += 1
}

pub fn toggle_slow_paste() {
  @is_slow.set(not @is_slow.value)
  follow_slow_paste()
}

fn follow_slow_paste() { @job.set_slow(@is_slow.value) }

pub fn has_run_out(tool: Tool) -> Bool {
  match tool {
    :thumb | :scraper => false
    :pin => @job.pins_left() == 0
    :sponge => @job.dabs_left() == 0
  }
}

// Returns whether a pin or a dab was used up.
pub fn spend(tool: Tool, at: Point) -> Bool {
  match tool {
    :thumb | :scraper => false
    :pin => @job.prick(at)
    :sponge => @job.dab(at)
  }
}

pub fn set_paused(should_pause: Bool) { @is_paused = should_pause }

// How many ticks a frame of this length is due. The rules move in ticks of one length, so the game
// plays alike at any frame rate.
pub fn take_ticks(seconds: F64) -> Int {
  if @is_paused { return 0 }

  @ticks_owed += seconds * F64(ticks_a_second)
  ticks = @ticks_owed.to_int_clamped()
  @ticks_owed -= F64(ticks)
  ticks
}

// Plays a tick for each item, which says how a tool bears on the sheet in that tick.
pub fn advance(by_tick: [Press?]) -> List<Event> {
  was_over = @job.is_over()
  var events = List<Event>()
  for press in by_tick { @job.tick(press, edit events) }
  for event in events { sounds.play(event) }
  if @job.stage == :smooth and not was_over { finish(@room) }
  events
}

fn finish(finished: Room) {
  score = Score { stars: @job.stars(), seconds: @job.seconds_taken() }
  @scores.change(it => it.record(finished, score))
  sounds.chime(score.stars)
}
