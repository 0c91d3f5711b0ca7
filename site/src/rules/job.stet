// One go at smoothing a sheet: the drying paste, the pins and dabs, and the outcome.
import ./blister { has_no_specks, largest_speck }
import ./forcing { Wear, creased_fairly, is_forcing, strained_fairly }
import ./grid { Point, spot_at, ticks_a_second }
import ./paper { Dab, fully_dry, is_nowhere_weaker, is_papered, is_soaked_round }
import ./paste_clock {
  PasteClock, clock_of, clock_seconds, dried_fairly, dryness_after, is_no_shorter, is_on_schedule,
}
import ./press { Press }
import ./regroup { are_all_apart, are_all_whole }
import ./sheet { Event, Sheet, is_fair_step }

// The clock waits for the first touch. A job ends smooth, or with the paste set over some air.
pub type Stage = waiting | working | smooth | set

// The sheet's paper has the time, and the pinholes and dabs that have been made.
pub type Job {
  pub readonly sheet: Sheet,
  pub readonly stage: Stage = :waiting,
  pub readonly clock: PasteClock,
  pub readonly wear: Wear = Wear(),
  pub readonly pins_allowed: Size,
  pub readonly dabs_allowed: Size,
}
  // The stage. Once it has run, a job ends just when its air is gone or its paste is dry, for good.
  claim match @stage {
    :waiting => @sheet.paper.ticks == 0 and @sheet.paper.dryness < fully_dry
    :working => @sheet.paper.dryness < fully_dry
      and (@sheet.paper.ticks == 0 or not @sheet.blisters.is_empty())
    :smooth => @sheet.blisters.is_empty()
    :set => @sheet.paper.dryness == fully_dry and not @sheet.blisters.is_empty()
  }
  claim every pub method {
    if old @is_over() { identical(self, old self) }
  }
  // The air. These methods are all that the page can call, so its rules hold for the whole game.
  claim every pub method { is_fair_step(old @sheet, @sheet) }
  // Blisters that meet become one at once, and one that's pinched in two becomes two.
  claim are_all_apart(@sheet.blisters) and are_all_whole(@sheet.blisters)
  // Whatever air is left can still be chased, and no empty blister keeps a job from ending.
  claim has_no_specks(@sheet.blisters)
  // The clock. It alone says how dry the paste is.
  claim is_on_schedule(@sheet.paper, @clock)
  claim every pub method { dried_fairly(old @sheet.paper, @sheet.paper, @clock) }
  // The room's limits. They're never passed, and never change.
  claim @sheet.paper.pinholes.size <= @pins_allowed and @sheet.paper.dabs.size <= @dabs_allowed
  claim every pub method {
    @pins_allowed == old @pins_allowed
      and @dabs_allowed == old @dabs_allowed
      and @clock.usual_seconds == old @clock.usual_seconds
  }
  // What only one method may do. Only a flip doubles the clock or undoes that.
  claim every pub method except [set_slow] { @clock.is_doubled == old @clock.is_doubled }
  // Only a dab weakens paste.
  claim every pub method except [dab] {
    @sheet.paper.dabs == old @sheet.paper.dabs and is_nowhere_weaker(old @sheet.paper, @sheet.paper)
  }
  // Only a tick moves air, wears the paper, passes time or dries the paste.
  claim every pub method except [tick] {
    identical(@sheet.blisters, old @sheet.blisters)
      and identical(@wear, old @wear)
      and @sheet.paper.ticks == old @sheet.paper.ticks
      and @sheet.paper.dryness == old @sheet.paper.dryness
  }
  // Only a tick can cost a player a sheet that they've started, or any of its time.
  claim every pub method except [tick] {
    if old @stage != :waiting { @stage == old @stage and is_no_shorter(old @clock, @clock) }
  }

// Without `drying_seconds`, the paste stays wet.
pub fn Job.new(take sheet: Sheet, pins: Size, drying_seconds: Int?, dabs: Size = 0) -> Job {
  require sheet.paper.pinholes.is_empty()
  require sheet.blisters.all(blister => blister.air > largest_speck)
  proved require are_all_apart(sheet.blisters) and are_all_whole(sheet.blisters)
  proved require sheet.paper.dryness == 0 and sheet.paper.ticks == 0 and sheet.paper.dabs.is_empty()
  proved require if drying_seconds is some(seconds) { seconds > 0 }
  spec usual_clock = PasteClock { usual_seconds: drying_seconds }
  claim identical(result, Job { sheet, clock: usual_clock, pins_allowed: pins, dabs_allowed: dabs })

  clock = PasteClock { usual_seconds: drying_seconds }
  Job { sheet, clock, pins_allowed: pins, dabs_allowed: dabs }
}

pub fn Job.is_over(self) -> Bool {
  claim result == (@stage == :smooth or @stage == :set)

  @stage is :smooth | :set
}

pub fn Job.pins_left(self) -> Int { @pins_allowed - @sheet.paper.pinholes.size }

pub fn Job.dabs_left(self) -> Int {
  claim result >= 0 and @sheet.paper.dabs.size + result == @dabs_allowed

  @dabs_allowed - @sheet.paper.dabs.size
}

pub fn Job.seconds_taken(self) -> Int { @sheet.paper.ticks / ticks_a_second }

pub fn Job.seconds_left(self) -> Int? {
  claim (result is none) == (@clock.usual_seconds is none)
  claim if @clock.usual_seconds is some(seconds) {
    result == clock_of(seconds, @clock.is_doubled) - @sheet.paper.ticks / ticks_a_second
  }

  // The gauge never runs out on someone who can still play, or offers time once the paste has set.
  claim if not @is_over() { result != 0 }
  claim if @stage == :set { result == 0 }

  (try clock_seconds(@clock)) - @seconds_taken()
}

// `is_slow` is the switch. Once the clock has started, it can be made longer but not shorter. Paste
// that's ahead of the longer clock waits for it to catch up.
pub fn Job.set_slow(edit self, is_slow: Bool) {
  claim identical(self, Job { ..old self, clock: @clock })
  claim @clock.is_doubled == match @stage {
    :waiting => is_slow
    :working => is_slow or old @clock.is_doubled
    :smooth | :set => old @clock.is_doubled
  }

  if @stage == :waiting or (@stage == :working and is_slow) { @clock.is_doubled = is_slow }
}

// Getting all the air out earns a star, and opens the way to one for no creases and one for no
// pins.
pub fn Job.stars(self) -> Int {
  claim 0 <= result <= 3
  claim (result > 0) == (@stage == :smooth)
  claim if @stage == :smooth {
    result == 3 - min(@wear.creases.size, 1) - min(@sheet.paper.pinholes.size, 1)
  }

  claim if result > 0 {
    @sheet.out_by_edges + @sheet.out_by_pinholes == @sheet.air_at_first
  }

  claim if result == 3 {
    @wear.creases.is_empty() and @sheet.out_by_edges == @sheet.air_at_first
  }

  if @stage != :smooth { return 0 }
  [true, @wear.creases.is_empty(), @sheet.paper.pinholes.is_empty()].count(is_earned => is_earned)
}

// Returns false if no hole was made, and then no pin is used up.
pub fn Job.prick(edit self, at: Point) -> Bool {
  spec holes = old @sheet.paper.pinholes
  claim result
    == (not old @is_over()
      and holes.size < @pins_allowed
      and is_papered(@sheet.paper.surfaces, spot_at(at))
      and not holes.has(spot_at(at)))
  claim if result {
    @sheet.paper.pinholes == holes + [spot_at(at)] and @stage == :working
  } else {
    identical(self, old self)
  }

  if @is_over() or @pins_left() == 0 or not @sheet.prick(spot_at(at)) { return false }
  @stage = :working
  true
}

// Returns false if no dab was made, and then none is used up.
pub fn Job.dab(edit self, at: Point) -> Bool {
  spec made = old @sheet.paper.dabs
  claim result
    == (not old @is_over()
      and made.size < @dabs_allowed
      and is_papered(@sheet.paper.surfaces, spot_at(at)))
  claim if result {
    @sheet.paper.dabs == made + [Dab { spot: spot_at(at), tick: @sheet.paper.ticks }]
      and @stage == :working
  } else {
    identical(self, old self)
  }

  claim if result { is_soaked_round(spot_at(at), old @sheet.paper, @sheet.paper) }

  // It makes no hole, and buys no time.
  claim @sheet.paper.pinholes == old @sheet.paper.pinholes
  claim @sheet.paper.dryness == old @sheet.paper.dryness

  if @is_over() or @dabs_left() == 0 or not @sheet.dab(spot_at(at)) { return false }
  @stage = :working
  true
}

pub fn Job.tick(edit self, press: Press?, edit events: List<Event>) {
  claim creased_fairly(old @wear.creases, @wear.creases, press, @sheet)
  claim @sheet.paper.pinholes == old @sheet.paper.pinholes

  // From the first touch to the end, each call moves the clock and the air on once.
  spec runs = old @stage == :working or (old @stage == :waiting and press is not none)
  claim if runs {
    @sheet.paper.ticks == old @sheet.paper.ticks + 1 and @stage != :waiting
  } else {
    identical(self, old self)
  }

  claim if runs {
    Sheet.tick.calls.size == 1 and (@stage == :smooth) == @sheet.blisters.is_empty()
  }

  claim before Sheet.tick(_, passed, _) { identical(passed, press) }

  claim if runs { strained_fairly(old @wear, @wear, press, @sheet) }

  if @stage == :waiting and press is not none { @stage = :working }
  if @stage != :working { return }

  @sheet.age_to(@sheet.paper.ticks + 1)
  if clock_seconds(@clock) is some(seconds) {
    @sheet.dry_to(dryness_after(@sheet.paper.ticks, seconds))
  }

  @sheet.tick(press, edit events)
  if @sheet.blisters.is_empty() {
    @stage = :smooth
  } else if @sheet.paper.dryness == fully_dry {
    @stage = :set
  }

  @wear.tick(press, @sheet, edit events)
}

// How near the tool is to forcing a blister, from 0 to 1.
pub fn Job.danger_from(self, press: Press) -> F64 {
  claim if not @is_over() and is_forcing(press, @sheet) { result == 1.0 }

  if @is_over() { 0.0 } else { forcing.danger_from(press, @sheet) }
}
