// The arrow keys move the hand.
import ./presses
import ./rules/grid { Point }

const spots_a_second = 30.0

var held_keys = Set<Text>()

table direction_of(key: Str) -> Point? {
  "ArrowLeft"  => Point(-1.0, 0.0)
  "ArrowRight" => Point(1.0, 0.0)
  "ArrowUp"    => Point(0.0, -1.0)
  "ArrowDown"  => Point(0.0, 1.0)
  else         => none
}

// An arrow also moves the focus to the wall, so that Space won't press a button instead.
pub fn key_down(event: KeyEvent) {
  if direction_of(event.key) is none or event.alt or event.ctrl or event.meta { return }
  event.prevent_default()
  @held_keys.add(event.key)
  Window.focus("wall")
}

pub fn key_up(event: KeyEvent) { _ = @held_keys.swap_remove(event.key) }

pub fn stop() { @held_keys.clear() }

pub fn steer(seconds: F64) {
  var direction = Point(0.0, 0.0)
  for step in @held_keys.filter_map(key => direction_of(key)) { direction = direction.plus(step) }
  if direction.length() == 0.0 { return }
  travel = direction.times(spots_a_second * seconds / direction.length())
  presses.aim_at(presses.hand.aim.plus(travel))
}

// An arrow that's let go in another window is never reported.
task stop_on_blur {
  loop {
    await Window.wait_for(["blur"])
    stop()
  }
}
