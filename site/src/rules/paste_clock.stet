// How long a sheet's paste takes to set, and how dry it is on the way. The paper keeps the time.
import ./grid { ticks_a_second }
import ./paper { Dryness, Paper, fully_dry }

// Without `usual_seconds`, the paste stays wet. Slow paste doubles a clock, and a started sheet's
// stays doubled after the switch is turned off.
pub data PasteClock { usual_seconds: Int?, is_doubled: Bool = false }

pub fn clock_seconds(clock: PasteClock) -> Int? {
  clock.usual_seconds.map(seconds => if clock.is_doubled { 2 * seconds } else { seconds })
}

pub fn dryness_after(ticks: Int, seconds: Int) -> Dryness {
  fully_dry * ticks / (seconds * ticks_a_second)
}

// The rest of this file is for claims, and shares none of the code above.

pub spec fn clock_of(usual_seconds: Int, is_doubled: Bool) -> Int {
  if is_doubled { 2 * usual_seconds } else { usual_seconds }
}

spec fn share_gone(ticks: Int, seconds: Int) -> Int {
  if ticks >= seconds * ticks_a_second { return fully_dry }
  fully_dry * ticks / (seconds * ticks_a_second)
}

// The paste keeps up with its clock, is never drier than the usual clock would make it, and is
// fully dry just as its time runs out.
pub spec fn is_on_schedule(paper: Paper, clock: PasteClock) -> Bool {
  usual_seconds = clock.usual_seconds else return paper.dryness == 0
  seconds = clock_of(usual_seconds, clock.is_doubled)
  usual_seconds > 0
    and paper.ticks <= seconds * ticks_a_second
    and share_gone(paper.ticks, seconds) <= paper.dryness <= share_gone(paper.ticks, usual_seconds)
    and (paper.dryness == fully_dry) == (paper.ticks >= seconds * ticks_a_second)
}

// The paste is as dry as the share of the clock that has gone, unless it was drier already.
pub spec fn dried_fairly(before: Paper, after: Paper, clock: PasteClock) -> Bool {
  if clock.usual_seconds is some(seconds) {
    after.dryness
      == max(before.dryness, share_gone(after.ticks, clock_of(seconds, clock.is_doubled)))
  }
}

pub spec fn is_no_shorter(before: PasteClock, after: PasteClock) -> Bool {
  after.usual_seconds == before.usual_seconds
    and if after.usual_seconds is some(seconds) {
      clock_of(seconds, after.is_doubled) >= clock_of(seconds, before.is_doubled)
    }
}
