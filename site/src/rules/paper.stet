// The paper and its paste: everything about a sheet apart from the air beneath it.
import ./grid { Area, Spot, side, spot_count, steps, ticks_a_second }

// The margin round the sheet keeps every neighbor of a papered spot on the grid.
pub const outline = Area { left: 5, top: 5, right: 95, bottom: 95 }

pub const fully_dry = 1000

// Dry paste holds this many times as hard as wet paste.
const dry_strength = 5

// What hard paste holds, from first to last. Only a blister that's being forced has more pressure.
const hard_strength = 600

// A dab soaks the paper this many spots round it. That stays soaked for a time, and then firms.
pub const soak_radius = 12
const soaked_ticks = 10 * ticks_a_second
pub const fully_firm = 5 * ticks_a_second

pub type Dryness = Int where 0 <= it <= fully_dry

// For how many ticks soaked paste has been firming. Paste that was never dabbed is fully firm.
pub type Firmness = Int where 0 <= it <= fully_firm

// Where the sponge was pressed, and when.
pub data Dab { spot: Spot, tick: Int }

pub spec fn is_under_dab(pressed: Spot, spot: Spot) -> Bool {
  opaque

  (across, down) = (spot % side - pressed % side, spot / side - pressed / side)
  across * across + down * down <= 12 * 12
}

fn Dab.covers(self, spot: Spot) -> Bool {
  claim result == is_under_dab(@spot, spot)

  (across, down) = (spot % side - @spot % side, spot / side - @spot / side)
  across * across + down * down <= soak_radius * soak_radius
}

// An edge is paper that ends at bare wall. Paper that meets wood is sealed.
pub type Surface = paper | edge | bare | wood

// The woodwork that seals the paper, the holes that were cut in it to fit round things, and where
// the paste has already gone hard.
pub data Layout { woodwork: List<Area> = [], cutouts: List<Area> = [], hard_paste: List<Area> = [] }

fn Layout.is_hard(self, spot: Spot) -> Bool { @hard_paste.any(area => area.has(spot)) }

fn Layout.is_wood(self, spot: Spot) -> Bool { @woodwork.any(area => area.has(spot)) }

fn Layout.is_bare(self, spot: Spot) -> Bool {
  not @is_wood(spot) and (not outline.has(spot) or @cutouts.any(area => area.has(spot)))
}

// What a layout says should be at a spot, without telling an edge from the rest of the paper.
spec fn agrees_with(layout: Layout, spot: Spot, surface: Surface) -> Bool {
  if any area in layout.woodwork { area.has(spot) } { return surface == :wood }
  is_hung = outline.has(spot) and every area in layout.cutouts { not area.has(spot) }
  if is_hung { surface is :paper | :edge } else { surface == :bare }
}

fn Layout.surface_at(self, spot: Spot) -> Surface {
  if @is_wood(spot) { return :wood }
  if @is_bare(spot) { return :bare }
  if steps.any(step => @is_bare(spot + step)) { :edge } else { :paper }
}

pub type Paper {
  pub readonly surfaces: List<Surface>,
  pub readonly wet_paste: List<u8>,
  pub readonly is_hard: List<Bool>,
  pub readonly dryness: Dryness = 0,
  pub readonly pinholes: List<Spot> = [],
  pub readonly ticks: Int = 0,
  pub readonly dabs: List<Dab> = [],
}
  claim @surfaces.size == spot_count
    and @wet_paste.size == spot_count
    and @is_hard.size == spot_count
  claim every spot in 0..spot_count { is_marked_rightly(@surfaces, spot) }
  claim every hole in @pinholes { is_papered(@surfaces, hole) }
  claim @ticks >= 0 and every dab in @dabs { 0 <= dab.tick <= @ticks }
  // Only the time, the dryness, the pinholes and the dabs ever change, and none goes back.
  claim every method { is_later_state(old self, self) }

pub spec fn is_papered(surfaces: [Surface], spot: Spot) -> Bool {
  surfaces.get(spot) is some(:paper | :edge)
}

// Paper is an edge just where there's bare wall above, below or to one side of it.
spec fn is_marked_rightly(surfaces: [Surface], spot: Spot) -> Bool {
  ends_here = surfaces.get(spot - 1) == :bare
    or surfaces.get(spot + 1) == :bare
    or surfaces.get(spot - side) == :bare
    or surfaces.get(spot + side) == :bare
  if is_papered(surfaces, spot) { outline.has(spot) and (surfaces[spot] == :edge) == ends_here }
}

pub spec fn is_later_state(before: Paper, after: Paper) -> Bool {
  after.surfaces == before.surfaces
    and after.wet_paste == before.wet_paste
    and after.is_hard == before.is_hard
    and after.dryness >= before.dryness
    and after.pinholes.size >= before.pinholes.size
    and after.pinholes[..before.pinholes.size] == before.pinholes
    and after.ticks >= before.ticks
    and after.dabs.size >= before.dabs.size
    and after.dabs[..before.dabs.size] == before.dabs
}

pub fn Paper.new(layout: Layout, take wet_paste: List<u8>) -> Paper {
  require wet_paste.size == spot_count
  claim every spot, surface in result.surfaces { agrees_with(layout, spot, surface) }
  claim every spot, is_hard in result.is_hard {
    is_hard == any area in layout.hard_paste { area.has(spot) }
  }

  claim result.wet_paste == wet_paste and result.dryness == 0 and result.pinholes.is_empty()
  claim result.ticks == 0 and result.dabs.is_empty()

  Paper {
    surfaces: List.filled_by(spot_count, spot => layout.surface_at(spot)),
    wet_paste,
    is_hard: List.filled_by(spot_count, spot => layout.is_hard(spot)),
  }
}

pub fn Paper.covers(self, spot: Spot) -> Bool {
  claim result == is_papered(@surfaces, spot)

  @surfaces[spot] is :paper | :edge
}

pub fn Paper.is_edge(self, spot: Spot) -> Bool { @surfaces[spot] == :edge }

pub spec fn is_way_out(paper: Paper, spot: Spot) -> Bool {
  paper.surfaces.get(spot) == :edge or paper.pinholes.has(spot)
}

pub fn Paper.is_opening(self, spot: Spot) -> Bool {
  claim result == is_way_out(self, spot)

  @is_edge(spot) or @pinholes.has(spot)
}

// Left alone, ordinary paste strengthens steadily, from its wet strength to five times that.
pub spec fn undabbed_strength_of(paper: Paper, spot: Spot) -> Int {
  require 0 <= spot < spot_count

  if paper.is_hard[spot] { return 600 }
  paper.wet_paste[spot] * (fully_dry + 4 * paper.dryness) / fully_dry
}

pub spec fn ticks_since_dab(paper: Paper, spot: Spot) -> Int? {
  paper.ticks - (try paper.dabs.last_where(dab => is_under_dab(dab.spot, spot))).tick
}

pub spec fn is_soaked(paper: Paper, spot: Spot) -> Bool {
  ticks_since_dab(paper, spot) is some(ticks) and ticks <= 1000
}

// Paste stays soaked for ten seconds after its last dab, and firms over the next five.
spec fn firmness_of(paper: Paper, spot: Spot) -> Int {
  opaque

  claim 0 <= result <= 500

  ticks = ticks_since_dab(paper, spot) else return 500
  if ticks <= 1000 { 0 } else { min(ticks - 1000, 500) }
}

// As paste firms, it goes steadily from its wet strength to what it would have been.
pub spec fn strength_of(paper: Paper, spot: Spot) -> Int {
  opaque

  require 0 <= spot < spot_count

  (wet, undabbed) = (Int(paper.wet_paste[spot]), undabbed_strength_of(paper, spot))
  wet + (undabbed - wet) * firmness_of(paper, spot) / 500
}

pub fn Paper.firmness_at(self, spot: Spot) -> Firmness {
  claim result == firmness_of(self, spot) and (result == 0) == is_soaked(self, spot)

  dab = @dabs.last_where(dab => dab.covers(spot)) else return fully_firm
  (@ticks - dab.tick - soaked_ticks).clamp(0, fully_firm)
}

// How much pressure the paste at a spot can stand just now.
pub fn Paper.paste_at(self, spot: Spot) -> Int {
  claim 0 <= spot < spot_count and result == strength_of(self, spot)
  claim result >= @wet_paste[spot]

  wet = Int(@wet_paste[spot])
  gain = if @is_hard[spot] {
    hard_strength - wet
  } else {
    wet * (dry_strength - 1) * @dryness / fully_dry
  }

  wet + gain * @firmness_at(spot) / fully_firm
}

// Soaked paste is as wet as fresh paste, however dry the rest is.
pub fn Paper.dryness_at(self, spot: Spot) -> Int { @dryness * @firmness_at(spot) / fully_firm }

// The sheet as a whole never gets wetter, so a lower figure is ignored.
pub fn Paper.dry_to(edit self, dryness: Dryness) {
  claim identical(self, Paper { ..old self, dryness: max(old @dryness, dryness) })

  @dryness = max(@dryness, dryness)
}

// The job's time, by which soaks firm too. It never goes back, so a lower figure is ignored.
pub fn Paper.age_to(edit self, ticks: Int) {
  claim identical(self, Paper { ..old self, ticks: max(old @ticks, ticks) })

  @ticks = max(@ticks, ticks)
}

pub proof fn drier_paste_is_never_weaker(wetter: Paper, drier: Paper, spot: Spot) {
  require is_later_state(wetter, drier) and wetter.dabs == drier.dabs
  require 0 <= spot < wetter.wet_paste.size
  claim strength_of(wetter, spot) <= strength_of(drier, spot)

  prove firmness_of(wetter, spot) <= firmness_of(drier, spot)
  prove wetter.wet_paste[spot]
    <= undabbed_strength_of(wetter, spot)
    <= undabbed_strength_of(drier, spot)
}

pub spec fn is_nowhere_weaker(before: Paper, after: Paper) -> Bool {
  opaque

  every spot in 0..spot_count { strength_of(before, spot) <= strength_of(after, spot) }
}

pub proof fn only_a_dab_weakens_paste(before: Paper, after: Paper) {
  about is_nowhere_weaker

  require is_later_state(before, after) and before.dabs == after.dabs

  claim is_nowhere_weaker(before, after)

  prove every spot in 0..spot_count { strength_of(before, spot) <= strength_of(after, spot) } by {
    drier_paste_is_never_weaker(before, after, spot)
  }
}

pub proof fn a_dab_is_forgotten_in_fifteen_seconds(paper: Paper, spot: Spot) {
  require 0 <= spot < spot_count
  require every dab in paper.dabs {
    if is_under_dab(dab.spot, spot) { paper.ticks - dab.tick >= 15 * ticks_a_second }
  }

  claim strength_of(paper, spot) == undabbed_strength_of(paper, spot)
  claim paper.dryness_at(spot) == paper.dryness and not is_soaked(paper, spot)
}

// The paste under the dab is soaked and has its wet strength, and the rest is as strong as it was.
pub spec fn is_soaked_round(pressed: Spot, before: Paper, after: Paper) -> Bool {
  opaque

  every spot in 0..spot_count {
    if is_under_dab(pressed, spot) {
      is_soaked(after, spot) and strength_of(after, spot) == after.wet_paste[spot]
    } else {
      strength_of(after, spot) == strength_of(before, spot)
    }
  }
}

// Returns false if there's no paper at the spot.
pub fn Paper.dab(edit self, spot: Spot) -> Bool {
  claim result == is_papered(@surfaces, spot)
  claim identical(self, Paper { ..old self, dabs: @dabs })
  claim if result { is_soaked_round(spot, old self, self) }
  claim if result {
    @dabs == old @dabs + [Dab { spot, tick: @ticks }]
  } else {
    identical(self, old self)
  }

  if not @covers(spot) { return false }
  @dabs.push(Dab { spot, tick: @ticks })
  true
}

// Returns false if there's no paper at the spot, or it has a hole already.
pub fn Paper.prick(edit self, spot: Spot) -> Bool {
  claim result == (is_papered(@surfaces, spot) and not (old @pinholes).has(spot))
  claim if result { @pinholes == old @pinholes + [spot] } else { identical(self, old self) }
  claim @dryness == old @dryness

  if not @covers(spot) or @pinholes.has(spot) { return false }
  @pinholes.push(spot)
  true
}
