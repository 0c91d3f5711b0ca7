// The card that says how a sheet turned out. It isn't modal, so the wall can still be admired.
import icons { Icon }
import ./clicks { click_on_button }
import ./play
import ./rules/rooms { Room }
import ./wall

// The card waits a moment, and then fades in.
const delay = 300ms
const fade = 500ms

table praise(stars: Int) -> Str {
  3    => "Flat as a millpond"
  2    => "Nobody will notice"
  1    => "Hang a picture over it"
  else => "The paste has set"
}

pub view Verdict() {
  var is_shown = false
  var has_pressed_since_shown = false

  task arrive {
    await sleep(delay + fade)
    @is_shown = true
  }

  // A finger clicks whatever is under it as it lifts, even if that was inert when it came down.
  fn choose(room: Room, event: PointerEvent) {
    click = click_on_button(event)
    if @has_pressed_since_shown or click is none { wall.hang(room, click) }
  }

  job = play.job
  next_room = if job.stage == :smooth { play.room.next() } else { none }

  <section
    class="verdict light"
    style.animation-delay="{delay.ms()}ms"
    style.animation-duration="{fade.ms()}ms"
  >
    <h2>{praise(job.stars())}</h2>
    if job.stage == :smooth {
      <Marks/>
    } else {
      <p>"You'll be living with {job.sheet.blisters.size.with_noun("blister", "blisters")}."</p>
    }
    if play.scores.value.best_in(play.room) is some(best) {
      <small>"Your best here: {best.stars.with_noun("star", "stars")} in {best.seconds} s"</small>
    }
    <div class="row" inert={not @is_shown} on.pointerdown={@has_pressed_since_shown = true}>
      <button class.primary={next_room is none} on.click={choose(play.room, event)}>
        "Hang it again"
      </button>
      if next_room is some(room) {
        <button class="primary" on.click={choose(room, event)}>"Next: {room.title}"</button>
      }
    </div>
  </section>
}

view Marks() {
  <ul>
    <Mark is_earned={true}>"All out in {play.job.seconds_taken()} s"</Mark>
    <Flaws count={play.job.wear.creases.size} noun="crease"/>
    <Flaws count={play.job.sheet.paper.pinholes.size} noun="pinhole"/>
  </ul>
}

view Flaws(count: Int, noun: Str) {
  <Mark is_earned={count == 0}>
    if count == 0 { "No {noun}s" } else { "{count.with_noun(noun, "{noun}s")}" }
  </Mark>
}

view Mark(is_earned: Bool, children: view()) {
  <li class.earned={is_earned}><Icon name={icons.star}/> children()</li>
}
