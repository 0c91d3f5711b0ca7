// Playing without a pointer: the arrow keys move the hand, and Space presses.
import ./play
import ./rules/grid { Point }

const spots_a_second = 30.0

var held_keys = Set<Text>()

// A click leaves the focus on its button, but that doesn't give the button Space.
var has_clicked_since_tab = false

table direction_of(key: Str) -> Point? {
  "ArrowLeft"  => Point(-1.0, 0.0)
  "ArrowRight" => Point(1.0, 0.0)
  "ArrowUp"    => Point(0.0, -1.0)
  "ArrowDown"  => Point(0.0, 1.0)
  else         => none
}

pub fn hear_click() { @has_clicked_since_tab = true }

pub fn hear_key(event: KeyEvent) {
  match event.key {
    "Tab" => @has_clicked_since_tab = false
    " " => hold_space(event)
    else => hold_arrow(event)
  }
}

// An arrow also moves the focus to the wall, so that Space won't press a button instead.
fn hold_arrow(event: KeyEvent) {
  if direction_of(event.key) is none or event.alt or event.ctrl or event.meta { return }
  event.prevent_default()
  @held_keys.add(event.key)
  Window.focus("wall")
}

fn hold_space(event: KeyEvent) {
  if has_tabbed_to_a_button() { return }
  event.prevent_default()
  if event.repeat { return }
  @held_keys.add(event.key)
  play.push()
}

fn has_tabbed_to_a_button() -> Bool {
  not @has_clicked_since_tab and Window.find("button", "").any(((_, is_focused)) => is_focused)
}

pub fn release(event: KeyEvent) {
  if @held_keys.swap_remove(event.key) and event.key == " " { play.lift() }
}

pub fn release_all() {
  @held_keys.clear()
  play.lift()
}

pub fn steer(seconds: F64) {
  var direction = Point(0.0, 0.0)
  for step in @held_keys.filter_map(key => direction_of(key)) { direction = direction.plus(step) }
  if direction.length() == 0.0 { return }
  play.aim_at(play.hand.aim.plus(direction.times(spots_a_second * seconds / direction.length())))
}

// A key or a button that's let go in another window is never reported.
task release_on_blur {
  loop {
    await Window.wait_for(["blur"])
    release_all()
  }
}
