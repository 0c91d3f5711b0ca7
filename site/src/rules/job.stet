// One go at smoothing a sheet: the drying paste, the pins and dabs, and the outcome.
import ./blister { has_no_specks, largest_speck }
import ./forcing { Wear, creased_fairly, is_forcing, strained_fairly }
import ./grid { Point, spot_at, ticks_a_second }
import ./paper { Dab, Dryness, fully_dry, is_nowhere_weaker, is_papered, is_soaked_round }
import ./press { Press }
import ./regroup { are_all_apart, are_all_whole }
import ./sheet { Event, Sheet, is_fair_step }

// The clock waits for the first touch. A job ends smooth, or with the paste set over some air.
pub type Stage = waiting | working | smooth | set

pub type Job {
  pub readonly sheet: Sheet,
  pub readonly stage: Stage = :waiting,
  pub readonly ticks: Int = 0,
  pub readonly wear: Wear = Wear(),
  pub readonly pins: Size,
  pub readonly dabs: Size,
  // The room's usual clock, which slow paste doubles.
  drying_seconds: Int?,
  pub readonly is_slow: Bool = false,
}
  claim @sheet.paper.pinholes.size <= @pins and @sheet.paper.dabs.size <= @dabs
  // Soaks firm by the job's clock.
  claim @sheet.paper.ticks == @ticks
  claim if @stage == :smooth { @sheet.blisters.is_empty() }
  claim if @stage == :set {
    @sheet.paper.dryness == fully_dry and not @sheet.blisters.is_empty()
  }
  claim if @sheet.paper.dryness == fully_dry { @stage is :smooth | :set }
  // So a flip that shortens the clock finds none of it gone.
  claim if @stage is :waiting | :working and @ticks > 0 {
    @stage == :working and not @sheet.blisters.is_empty()
  }
  // The paste keeps up with its clock, and is dry just as its time runs out.
  claim @ticks >= 0 and match @drying_seconds {
    some(seconds) => is_on_schedule(@sheet.paper.dryness, @ticks, seconds, @is_slow)
    none => @sheet.paper.dryness == 0
  }
  // It's as dry as the share of the clock that has gone, unless it was drier already.
  claim every pub method {
    if @drying_seconds is some(seconds) {
      @sheet.paper.dryness
        == max(old @sheet.paper.dryness, share_gone(@ticks, clock_of(seconds, @is_slow)))
    }
  }
  claim every pub method except [set_slow] { @is_slow == old @is_slow }
  // Only the passing of time can cost a player a sheet that they've started, or change its dryness.
  claim every pub method except [tick] {
    if old @stage != :waiting {
      @stage == old @stage
        and @sheet.paper.dryness == old @sheet.paper.dryness
        and if @drying_seconds is some(seconds) {
          clock_of(seconds, @is_slow) >= clock_of(seconds, old @is_slow)
        }
    }
  }
  // Blisters that meet become one at once, and one that's pinched in two becomes two.
  claim are_all_apart(@sheet.blisters) and are_all_whole(@sheet.blisters)
  // Whatever air is left can still be chased, and no empty blister keeps a job from ending.
  claim has_no_specks(@sheet.blisters)
  // These are all that the page can call, so the rules of the air hold for the whole game.
  claim every pub method { is_fair_step(old @sheet, @sheet) }
  claim every pub method {
    @pins == old @pins and @dabs == old @dabs and @drying_seconds == old @drying_seconds
  }
  claim every pub method {
    if old @is_over() { identical(self, old self) }
  }
  claim every pub method except [tick] {
    identical(@sheet.blisters, old @sheet.blisters)
      and identical(@wear, old @wear)
      and @ticks == old @ticks
  }
  // Only a dab weakens paste.
  claim every pub method except [dab] {
    @sheet.paper.dabs == old @sheet.paper.dabs and is_nowhere_weaker(old @sheet.paper, @sheet.paper)
  }

spec fn clock_of(usual_seconds: Int, is_slow: Bool) -> Int {
  if is_slow { 2 * usual_seconds } else { usual_seconds }
}

spec fn share_gone(ticks: Int, seconds: Int) -> Int {
  if ticks >= seconds * ticks_a_second { return fully_dry }
  fully_dry * ticks / (seconds * ticks_a_second)
}

// Slow paste is never drier than the usual paste would be. When it's off, the bounds are the same.
spec fn is_on_schedule(dryness: Int, ticks: Int, usual_seconds: Int, is_slow: Bool) -> Bool {
  seconds = clock_of(usual_seconds, is_slow)
  usual_seconds > 0
    and ticks <= seconds * ticks_a_second
    and share_gone(ticks, seconds) <= dryness <= share_gone(ticks, usual_seconds)
    and (dryness == fully_dry) == (ticks >= seconds * ticks_a_second)
}

fn clock_seconds(usual_seconds: Int?, is_slow: Bool) -> Int? {
  usual_seconds.map(seconds => if is_slow { 2 * seconds } else { seconds })
}

fn dryness_after(ticks: Int, seconds: Int) -> Dryness {
  fully_dry * ticks / (seconds * ticks_a_second)
}

// Without `drying_seconds`, the paste stays wet.
pub fn Job.new(take sheet: Sheet, pins: Size, drying_seconds: Int?, dabs: Size = 0) -> Job {
  require sheet.paper.pinholes.is_empty()
  require sheet.blisters.all(blister => blister.air > largest_speck)
  proved require are_all_apart(sheet.blisters) and are_all_whole(sheet.blisters)
  proved require sheet.paper.dryness == 0 and sheet.paper.ticks == 0 and sheet.paper.dabs.is_empty()
  proved require if drying_seconds is some(seconds) { seconds > 0 }
  claim identical(result, Job { sheet, pins, dabs, drying_seconds })

  Job { sheet, pins, dabs, drying_seconds }
}

pub fn Job.is_over(self) -> Bool {
  claim result == (@stage == :smooth or @stage == :set)

  @stage is :smooth | :set
}

pub fn Job.pins_left(self) -> Int { @pins - @sheet.paper.pinholes.size }

pub fn Job.dabs_left(self) -> Int {
  claim result >= 0 and @sheet.paper.dabs.size + result == @dabs

  @dabs - @sheet.paper.dabs.size
}

pub fn Job.seconds_taken(self) -> Int { @ticks / ticks_a_second }

pub fn Job.seconds_left(self) -> Int? {
  claim (result is none) == (@drying_seconds is none)
  claim if @drying_seconds is some(seconds) {
    result == clock_of(seconds, @is_slow) - @ticks / ticks_a_second
  }

  // The gauge never runs out on someone who can still play, or offers time once the paste has set.
  claim if not @is_over() { result != 0 }
  claim if @stage == :set { result == 0 }

  (try clock_seconds(@drying_seconds, @is_slow)) - @seconds_taken()
}

// Once the clock has started, it can be made longer but not shorter. Paste that's ahead of the
// longer clock waits for it to catch up.
pub fn Job.set_slow(edit self, is_slow: Bool) {
  claim identical(self, Job { ..old self, is_slow: @is_slow })
  claim @is_slow == match @stage {
    :waiting => is_slow
    :working => is_slow or old @is_slow
    :smooth | :set => old @is_slow
  }

  if @stage == :waiting or (@stage == :working and is_slow) { @is_slow = is_slow }
}

// Getting all the air out earns a star, and opens the way to one for no creases and one for no
// pins.
pub fn Job.stars(self) -> Int {
  claim 0 <= result <= 3
  claim (result > 0) == (@stage == :smooth)
  claim if @stage == :smooth {
    result == 3 - min(@wear.creases.size, 1) - min(@sheet.paper.pinholes.size, 1)
  }

  claim if result > 0 {
    @sheet.out_by_edges + @sheet.out_by_pinholes == @sheet.air_at_first
  }

  claim if result == 3 {
    @wear.creases.is_empty() and @sheet.out_by_edges == @sheet.air_at_first
  }

  if @stage != :smooth { return 0 }
  [true, @wear.creases.is_empty(), @sheet.paper.pinholes.is_empty()].count(is_earned => is_earned)
}

// Returns false if no hole was made, and then no pin is used up.
pub fn Job.prick(edit self, at: Point) -> Bool {
  spec holes = old @sheet.paper.pinholes
  claim result
    == (not old @is_over()
      and holes.size < @pins
      and is_papered(@sheet.paper.surfaces, spot_at(at))
      and not holes.has(spot_at(at)))
  claim if result {
    @sheet.paper.pinholes == holes + [spot_at(at)] and @stage == :working
  } else {
    identical(self, old self)
  }

  if @is_over() or @pins_left() == 0 or not @sheet.prick(spot_at(at)) { return false }
  @stage = :working
  true
}

// Returns false if no dab was made, and then none is used up.
pub fn Job.dab(edit self, at: Point) -> Bool {
  spec made = old @sheet.paper.dabs
  claim result
    == (not old @is_over() and made.size < @dabs and is_papered(@sheet.paper.surfaces, spot_at(at)))
  claim if result {
    @sheet.paper.dabs == made + [Dab { spot: spot_at(at), tick: @ticks }] and @stage == :working
  } else {
    identical(self, old self)
  }

  claim if result { is_soaked_round(spot_at(at), old @sheet.paper, @sheet.paper) }

  // It makes no hole, and buys no time.
  claim @sheet.paper.pinholes == old @sheet.paper.pinholes
  claim @sheet.paper.dryness == old @sheet.paper.dryness

  if @is_over() or @dabs_left() == 0 or not @sheet.dab(spot_at(at)) { return false }
  @stage = :working
  true
}

pub fn Job.tick(edit self, press: Press?, edit events: List<Event>) {
  claim creased_fairly(old @wear.creases, @wear.creases, press, @sheet)
  claim @sheet.paper.pinholes == old @sheet.paper.pinholes

  // From the first touch to the end, each call moves the clock and the air on once.
  spec runs = old @stage == :working or (old @stage == :waiting and press is not none)
  claim if runs {
    @ticks == old @ticks + 1 and @stage != :waiting
  } else {
    identical(self, old self)
  }

  claim if runs {
    Sheet.tick.calls.size == 1 and (@stage == :smooth) == @sheet.blisters.is_empty()
  }

  claim before Sheet.tick(_, passed, _) { identical(passed, press) }

  claim if runs { strained_fairly(old @wear, @wear, press, @sheet) }

  if @stage == :waiting and press is not none { @stage = :working }
  if @stage != :working { return }

  @ticks += 1
  @sheet.age_to(@ticks)
  if clock_seconds(@drying_seconds, @is_slow) is some(seconds) {
    @sheet.dry_to(dryness_after(@ticks, seconds))
  }

  @sheet.tick(press, edit events)
  if @sheet.blisters.is_empty() {
    @stage = :smooth
  } else if @sheet.paper.dryness == fully_dry {
    @stage = :set
  }

  @wear.tick(press, @sheet, edit events)
}

// How near the tool is to forcing a blister, from 0 to 1.
pub fn Job.danger_from(self, press: Press) -> F64 {
  claim if not @is_over() and is_forcing(press, @sheet) { result == 1.0 }

  if @is_over() { 0.0 } else { forcing.danger_from(press, @sheet) }
}
