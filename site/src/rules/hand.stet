// The player's hand, which holds a tool and follows the pointer.
import math { pi }
import ./grid { Point, heading, side }
import ./press { Press }

// While it presses, the hand drags at most this far in a tick, so it can't jump over a blister.
const top_speed = 1.5

// A blade swings round by this share of the angle that's left for each spot that it travels.
const swing = 0.45

pub const blade_half_width = 12.0

pub type Tool = thumb | scraper | pin | sponge

// What can hold a tool down.
pub type Holder = pointer(id: Int) | space

// `facing` is the angle in which the hand pushes, and `aim` is where it's trying to be. `holder` is
// none while the tool is lifted.
pub data Hand {
  tool: Tool = :thumb,
  position: Point = Point { x: 50.0, y: 50.0 },
  aim: Point = Point { x: 50.0, y: 50.0 },
  facing: F64 = -pi / 2.0,
  holder: Holder? = none,
}

pub fn Hand.is_down(self) -> Bool { @holder is not none }

pub fn Hand.aim_at(edit self, point: Point) {
  @aim = Point(point.x.clamp(0.0, F64(side)), point.y.clamp(0.0, F64(side)))
  if not @is_down() { @move_by(@aim.minus(@position)) }
}

pub fn Hand.tick(edit self) {
  gap = @aim.minus(@position)
  @move_by(if gap.length() > top_speed { gap.times(top_speed / gap.length()) } else { gap })
}

// A blade works as well backward, so it never has to swing by more than a quarter turn.
fn Hand.move_by(edit self, step: Point) {
  turn = (step.angle() - @facing + pi / 2.0).floor_mod(pi) - pi / 2.0
  @facing += turn * min(1.0, swing * step.length())
  @position = @position.plus(step)
}

pub fn Hand.press(self) -> Press? {
  claim (result is not none) == (@holder is not none and @tool is :thumb | :scraper)
  claim if result is some(press) { press.is_scraper == (@tool == :scraper) }

  if not @is_down() { return none }

  across = heading(@facing + pi / 2.0)
  match @tool {
    :thumb => Press { center: @position, reach: 9.0, across, half_width: 2.0 }
    :scraper => Press {
      center: @position,
      reach: 7.0,
      across,
      half_width: blade_half_width,
      is_scraper: true,
    }
    :pin | :sponge => none
  }
}
