// The canvas, how a sheet is hung on it, and the loop that keeps it moving.
import browser
import ./clicks { Click }
import ./picture/pixels { pixels_across }
import ./picture/scene { Scene }
import ./play
import ./presses
import ./rules/rooms { Room }
import ./steering

// A hidden tab gets no frames, and its paste shouldn't dry while the player is away.
const longest_frame_ms = 100.0

// Hangs a fresh sheet, and shows it. `click` is the one that asked for it, or none if a key did.
pub fn hang(room: Room, click: Click?) {
  if click is some(asking) { clicks.guard(asking) }
  play.start_sheet(room)
  presses.prepare_for_sheet()
  bring_into_view()
}

// On a phone, the button that was pressed may be a long way below the wall. In a window that's too
// short for both, the wall matters more than the advice.
fn bring_into_view() {
  Window.focus("wall")
  Window.scroll_into_view("advice")
  Window.scroll_into_view("wall")
}

fn animate(canvas: HTMLCanvasElement) {
  pen = canvas.get_context("2d", will_read_frequently: true) else return
  loop { await animate_sheet(pen) }
}

// Returns when another sheet has been hung.
fn animate_sheet(pen: CanvasRenderingContext2D) {
  sheet_number = play.sheets_hung
  var scene = Scene(pen, play.room, play.job.sheet.paper)
  var last_frame = await Window.next_frame(), seconds = 0.0
  while play.sheets_hung == sheet_number {
    steering.steer(seconds)
    ticks = play.take_ticks(seconds)
    events = play.advance(presses.drag(ticks, seconds))
    scene.advance(seconds, events, play.job)
    scene.draw(play.job, if presses.is_hand_shown { presses.hand } else { none })

    now = await Window.next_frame()
    seconds = min(now - last_frame, longest_frame_ms) / 1000.0
    last_frame = now
  }
}

pub view Wall() {
  <canvas
    id="wall"
    width={pixels_across}
    height={pixels_across}
    role="img"
    tabindex="0"
    aria-label="Wallpaper with {play.job.sheet.blisters.size.with_noun("blister", "blisters")}"
    on.mount={await animate(element)}
    on.pointerdown={presses.pointer_down(event)}
    on.pointermove={presses.pointer_move(event)}
    on.pointerup={presses.pointer_up(event)}
    on.pointercancel={presses.pointer_up(event)}
    on.lostpointercapture={presses.pointer_up(event)}
    on.pointerleave={presses.pointer_leave(event)}
  ></canvas>
}
