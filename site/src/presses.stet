// A press from start to finish. A pointer or Space begins it, `hand.holder` says which, and every
// way for it to end goes through `lift`.
import page
import ./clicks { Click, click_of }
import ./play
import ./rules/grid { Point, side }
import ./rules/hand { Hand, Holder, Tool }
import ./rules/job { Job }
import ./rules/press { Press }
import ./sounds

pub var hand = Hand {}
pub var is_hand_shown = false

// A click leaves the focus on its button, but that doesn't give the button Space.
var has_clicked_since_tab = false

pub fn aim_at(point: Point) {
  @hand.aim_at(point)
  @is_hand_shown = true
}

fn begin(holder: Holder, click: Click) {
  // One press spends one dab or pin at most, and a tool that's already down spends none.
  claim Job.dab.calls.size + Job.prick.calls.size <= (if old @hand.is_down() { 0 } else { 1 })

  if @hand.is_down() or clicks.is_repeat(click) { return }
  sounds.wake()
  @hand.holder = holder
  @is_hand_shown = true
  if play.spend(@hand.tool, @hand.position) { clicks.guard(click) }
}

// Moves the hand through one frame, and returns how its tool bore on the sheet in each tick.
pub fn drag(ticks: Int, seconds: F64) -> List<Press?> {
  start = @hand.position
  var by_tick = List<Press?>()
  for _ in 0..ticks {
    @hand.tick()
    by_tick.push(@hand.press())
  }

  if @hand.press() is not none and @hand.position != start {
    sounds.rub(@hand.position.distance_to(start) / seconds)
  }

  by_tick
}

// Ends the press, whatever is holding it. The last pin or dab hands back the thumb.
pub fn lift() {
  @hand.holder = none
  if play.has_run_out(@hand.tool) { @hand.tool = :thumb }
}

// The end of a press that was ignored doesn't lift the tool.
fn lift_if_held_by(holder: Holder) {
  if @hand.holder == holder { lift() }
}

// A key or a button that's let go in another window is never reported.
task lift_on_blur {
  loop {
    await Window.wait_for(["blur"])
    lift()
  }
}

// Changing tools ends the press.
pub fn pick_up(tool: Tool) {
  if play.has_run_out(tool) { return }
  @hand.tool = tool
  lift()
}

// A fresh sheet ends the press too, and is never met with a pin or a sponge in hand.
pub fn prepare_for_sheet() {
  pick_up(if @hand.tool is :pin | :sponge { :thumb } else { @hand.tool })
}

// A mouse, a pen or a finger on the wall

pub fn pointer_down(event: PointerEvent) {
  if event.button != 0 or is_held_by_another_pointer(event) { return }
  aim_at(point_of(event))
  begin(:pointer(event.id), click_of(event))
}

pub fn pointer_move(event: PointerEvent) {
  if not is_held_by_another_pointer(event) { aim_at(point_of(event)) }
}

pub fn pointer_up(event: PointerEvent) {
  lift_if_held_by(:pointer(event.id))
  sounds.wake()
}

pub fn pointer_leave(event: PointerEvent) {
  does_hand_leave = match @hand.holder {
    none => true
    some(:pointer(_)) => false
    // A finger leaves as it lifts, so only a mouse or a pen ends a press that Space is holding.
    some(:space) => not event.touch
  }

  if not does_hand_leave { return }
  lift()
  @is_hand_shown = false
}

fn is_held_by_another_pointer(event: PointerEvent) -> Bool {
  @hand.holder is some(:pointer(id)) and id != event.id
}

fn point_of(event: PointerEvent) -> Point {
  Point(event.x / event.width, event.y / event.height).times(F64(side))
}

// Space, anywhere on the page

pub fn key_down(event: KeyEvent) {
  if event.key == "Tab" { @has_clicked_since_tab = false }
  if event.key != " " or has_tabbed_to_a_button() { return }
  event.prevent_default()
  if event.repeat { return }
  begin(:space, Click { place: hand_in_window(), time_ms: event.time_stamp })
}

pub fn key_up(event: KeyEvent) {
  if event.key == " " { lift_if_held_by(:space) }
}

pub fn take_space_from_buttons() { @has_clicked_since_tab = true }

fn has_tabbed_to_a_button() -> Bool {
  not @has_clicked_since_tab and Window.find("button", "").any(((_, is_focused)) => is_focused)
}

fn hand_in_window() -> Point {
  wall = page.rect("#wall") else panic("the wall is always drawn")
  Point(wall.x, wall.y).plus(@hand.position.times(wall.width / F64(side)))
}
