// Playing without a pointer: the arrow keys move the hand, and Space presses.
import page
import ./clicks { Click }
import ./play
import ./rules/grid { Point, side }

const spots_a_second = 30.0

var held_keys = Set<Text>()

// A click leaves the focus on its button, but that doesn't give the button Space.
var has_clicked_since_tab = false

table direction_of(key: Str) -> Point? {
  "ArrowLeft"  => Point(-1.0, 0.0)
  "ArrowRight" => Point(1.0, 0.0)
  "ArrowUp"    => Point(0.0, -1.0)
  "ArrowDown"  => Point(0.0, 1.0)
  else         => none
}

pub fn hear_click() { @has_clicked_since_tab = true }

pub fn hear_key(event: KeyEvent) {
  match event.key {
    "Tab" => @has_clicked_since_tab = false
    " " => hold_space(event)
    else => hold_arrow(event)
  }
}

// An arrow also moves the focus to the wall, so that Space won't press a button instead.
fn hold_arrow(event: KeyEvent) {
  if direction_of(event.key) is none or event.alt or event.ctrl or event.meta { return }
  event.prevent_default()
  @held_keys.add(event.key)
  Window.focus("wall")
}

fn hold_space(event: KeyEvent) {
  if has_tabbed_to_a_button() { return }
  event.prevent_default()
  if event.repeat { return }
  play.push(:space, Click { place: hand_in_window(), time_ms: event.time_stamp })
}

fn hand_in_window() -> Point {
  wall = page.rect("#wall") else panic("the wall is always drawn")
  Point(wall.x, wall.y).plus(play.hand.position.times(wall.width / F64(side)))
}

fn has_tabbed_to_a_button() -> Bool {
  not @has_clicked_since_tab and Window.find("button", "").any(((_, is_focused)) => is_focused)
}

pub fn release(event: KeyEvent) {
  _ = @held_keys.swap_remove(event.key)
  if event.key == " " { play.let_go(:space) }
}

pub fn release_all() {
  @held_keys.clear()
  play.lift()
}

pub fn steer(seconds: F64) {
  var direction = Point(0.0, 0.0)
  for step in @held_keys.filter_map(key => direction_of(key)) { direction = direction.plus(step) }
  if direction.length() == 0.0 { return }
  play.aim_at(play.hand.aim.plus(direction.times(spots_a_second * seconds / direction.length())))
}

// A key or a button that's let go in another window is never reported.
task release_on_blur {
  loop {
    await Window.wait_for(["blur"])
    release_all()
  }
}
