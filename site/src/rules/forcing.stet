// Forcing a blister strains the paper, and enough strain leaves a crease.
import ./blister { Blister, is_pressed_by, is_under_soak, pressure_in }
import ./grid { Point }
import ./paper { Paper }
import ./press { Press }
import ./sheet { Event, Sheet }

// A blister that's pressed above this pressure is being forced, and strains the paper.
const safe_pressure = 520
const worrying_pressure = 340
const breaking_strain = 40

// Paper that has creased has some give, and doesn't crease again within this distance.
const crease_spacing = 7.0

pub data Crease { center: Point, across: Point, length: F64 }

// What forcing has done to a sheet.
pub type Wear { pub readonly creases: List<Crease> = [], pub readonly strain: Int = 0 }
  claim 0 <= @strain < breaking_strain

pub fn Wear.new() -> Wear {
  claim result.creases.is_empty() and result.strain == 0

  Wear {}
}

// Soaked paper is too tender for a scraper at any pressure.
spec fn is_forced(blister: Blister, press: Press?, paper: Paper) -> Bool {
  press is some(tool)
    and is_pressed_by(tool, blister)
    and (pressure_in(blister) > safe_pressure
      or (tool.is_scraper and is_under_soak(paper, blister)))
}

fn forces(press: Press, blister: Blister, paper: Paper) -> Bool {
  claim result == is_forced(blister, press, paper)

  blister.is_under(press)
    and (blister.pressure() > safe_pressure or (press.is_scraper and blister.is_tender(paper)))
}

pub spec fn is_forcing(press: Press?, sheet: Sheet) -> Bool {
  any blister in sheet.blisters { is_forced(blister, press, sheet.paper) }
}

// A crease is permanent. There's at most one more, at the middle of a blister that's being forced.
pub spec fn creased_fairly(before: [Crease], after: [Crease], press: Press?, sheet: Sheet) -> Bool {
  identical(after, before)
    or (after.size == before.size + 1
      and identical(after[..before.size], before)
      and any blister in sheet.blisters {
        is_forced(blister, press, sheet.paper)
          and identical(after[before.size].center, blister.center())
      })
}

// A blister that's being forced has a crease at its middle, or near enough to have some give.
spec fn has_given_way(creases: [Crease], press: Press?, sheet: Sheet) -> Bool {
  any blister in sheet.blisters {
    is_forced(blister, press, sheet.paper) and any crease in creases {
      identical(crease.center, blister.center())
        or crease.center.distance_to(blister.center()) < crease_spacing
    }
  }
}

// Forcing adds to the strain until the paper gives, and anything less lets it ease.
pub spec fn strained_fairly(before: Wear, after: Wear, press: Press?, sheet: Sheet) -> Bool {
  if is_forcing(press, sheet) {
    after.strain > before.strain or has_given_way(after.creases, press, sheet)
  } else {
    after.strain == max(0, before.strain - 1)
  }
}

pub fn Wear.tick(edit self, press: Press?, sheet: Sheet, edit events: List<Event>) {
  claim creased_fairly(old @creases, @creases, press, sheet)
  claim strained_fairly(old self, self, press, sheet)

  @strain = max(0, @strain - 1)
  if press is some(tool) { @force(tool, sheet, edit events) }
}

// The harder a blister is forced, the sooner the paper gives.
fn Wear.force(edit self, press: Press, sheet: Sheet, edit events: List<Event>) {
  claim creased_fairly(old @creases, @creases, press, sheet)
  claim if is_forcing(press, sheet) {
    @strain >= old @strain + 2 or has_given_way(@creases, press, sheet)
  } else {
    @strain == old @strain
  }

  forced = tightest_forced_by(press, sheet) else return
  excess = max(0, forced.pressure() - safe_pressure)
  (center, length) = (forced.center(), 6.0 + 0.7 * F64(forced.air).sqrt())
  @strain += min(2 + excess / 60, 10)
  if @strain < breaking_strain { return }

  @strain = 0
  if @creases.any(crease => crease.center.distance_to(center) < crease_spacing) { return }
  @creases.push(Crease { center, across: press.across, length })
  events.push(:crease)
}

// How near the tool is to forcing a blister, from 0 to 1.
pub fn danger_from(press: Press, sheet: Sheet) -> F64 {
  claim if is_forcing(press, sheet) { result == 1.0 }

  if tightest_forced_by(press, sheet) is not none { return 1.0 }
  pressure = tightest_under(press, sheet)?.pressure() else 0
  (F64(pressure - worrying_pressure) / F64(safe_pressure - worrying_pressure)).clamp(0.0, 1.0)
}

// Of the blisters that the tool is touching, the one with the highest pressure.
pub fn tightest_under(press: Press, sheet: Sheet) -> read Blister? {
  claim if result is some(found) {
    is_pressed_by(press, found) and any blister in sheet.blisters { identical(blister, found) }
  }

  claim every blister in sheet.blisters {
    if is_pressed_by(press, blister) {
      result is some(found) and pressure_in(found) >= pressure_in(blister)
    }
  }

  tightest_of(sheet.blisters, blister => blister.is_under(press))
}

// Of the blisters that the tool is forcing, the one with the highest pressure.
fn tightest_forced_by(press: Press, sheet: Sheet) -> read Blister? {
  claim (result is not none) == is_forcing(press, sheet)
  claim if result is some(found) {
    is_forced(found, press, sheet.paper)
      and any blister in sheet.blisters { identical(blister, found) }
  }

  tightest_of(sheet.blisters, blister => forces(press, blister, sheet.paper))
}

fn tightest_of(blisters: [Blister], does_count: fn(Blister) -> Bool) -> read Blister? {
  tightest = try blisters.max_by(blister => (does_count(blister), blister.pressure()))
  if does_count(tightest) { tightest } else { none }
}
