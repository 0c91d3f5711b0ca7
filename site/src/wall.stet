// The canvas, the pointer that works on it, and the loop that keeps it moving.
import browser
import ./clicks { Click, click_of }
import ./picture/pixels { pixels_across }
import ./picture/scene { Scene }
import ./play
import ./rules/grid { Point, side }
import ./rules/rooms { Room }
import ./sounds
import ./steering

// A hidden tab gets no frames, and its paste shouldn't dry while the player is away.
const longest_frame_ms = 100.0

// Hangs a fresh sheet, and shows it. `click` is the one that asked for it, or none if a key did.
pub fn hang(room: Room, click: Click?) {
  if click is some(asking) { clicks.guard(asking) }
  play.start_sheet(room)
  bring_into_view()
}

// On a phone, the button that was pressed may be a long way below the wall. In a window that's too
// short for both, the wall matters more than the advice.
fn bring_into_view() {
  Window.focus("wall")
  Window.scroll_into_view("advice")
  Window.scroll_into_view("wall")
}

fn animate(canvas: HTMLCanvasElement) {
  pen = canvas.get_context("2d", will_read_frequently: true) else return
  loop { await animate_sheet(pen) }
}

// Returns when another sheet has been hung.
fn animate_sheet(pen: CanvasRenderingContext2D) {
  sheet_number = play.sheets_hung
  var scene = Scene(pen, play.room, play.job.sheet.paper)
  var last_frame = await Window.next_frame(), seconds = 0.0
  while play.sheets_hung == sheet_number {
    steering.steer(seconds)
    events = play.advance(seconds)
    scene.advance(seconds, events, play.job.stage == :smooth)
    scene.draw(play.job, if play.is_hand_shown { play.hand } else { none })

    now = await Window.next_frame()
    seconds = min(now - last_frame, longest_frame_ms) / 1000.0
    last_frame = now
  }
}

fn point_of(event: PointerEvent) -> Point {
  Point(event.x / event.width, event.y / event.height).times(F64(side))
}

fn press(event: PointerEvent) {
  if event.button != 0 or is_intruder(event) { return }
  play.aim_at(point_of(event))
  play.push(:pointer(event.id), click_of(event))
}

fn move(event: PointerEvent) {
  if not is_intruder(event) { play.aim_at(point_of(event)) }
}

fn release(event: PointerEvent) {
  play.let_go(:pointer(event.id))
  sounds.wake()
}

// A finger leaves as it lifts, so only a mouse or a pen ends a stroke that Space is holding.
fn leave(event: PointerEvent) {
  if not play.hand.is_down() or (play.hand.holder == :space and not event.touch) { play.withdraw() }
}

// While one pointer is pressing, any other is ignored.
fn is_intruder(event: PointerEvent) -> Bool {
  play.hand.holder is some(:pointer(id)) and id != event.id
}

pub view Wall() {
  <canvas
    id="wall"
    width={pixels_across}
    height={pixels_across}
    role="img"
    tabindex="0"
    aria-label="Wallpaper with {play.job.sheet.blisters.size.with_noun("blister", "blisters")}"
    on.mount={await animate(element)}
    on.pointerdown={press(event)}
    on.pointermove={move(event)}
    on.pointerup={release(event)}
    on.pointercancel={release(event)}
    on.lostpointercapture={release(event)}
    on.pointerleave={leave(event)}
  ></canvas>
}
