// The paper and its paste: everything about a sheet apart from the air beneath it.
import ./grid { Area, Spot, spot_count, steps }

// The margin round the sheet keeps every neighbor of a papered spot on the grid.
pub const outline = Area { left: 5, top: 5, right: 95, bottom: 95 }

pub const fully_dry = 1000

// Dry paste holds this many times as hard as wet paste.
const dry_strength = 5

pub type Dryness = Int where 0 <= it <= fully_dry

// An edge is paper that ends at bare wall. Paper that meets wood is sealed.
pub type Surface = paper | edge | bare | wood

// The woodwork that seals the paper, and the holes that were cut in it to fit round things.
pub data Layout { woodwork: List<Area> = [], cutouts: List<Area> = [] }

fn Layout.is_wood(self, spot: Spot) -> Bool { @woodwork.any(area => area.has(spot)) }

fn Layout.is_bare(self, spot: Spot) -> Bool {
  not @is_wood(spot) and (not outline.has(spot) or @cutouts.any(area => area.has(spot)))
}

fn Layout.surface_at(self, spot: Spot) -> Surface {
  if @is_wood(spot) { return :wood }
  if @is_bare(spot) { return :bare }
  if steps.any(step => @is_bare(spot + step)) { :edge } else { :paper }
}

pub type Paper {
  pub readonly surfaces: List<Surface>,
  pub readonly wet_paste: List<u8>,
  pub readonly dryness: Dryness = 0,
  pub readonly pinholes: List<Spot> = [],
}

pub fn Paper.new(layout: Layout, take wet_paste: List<u8>) -> Paper {
  require wet_paste.size == spot_count

  Paper { surfaces: List.filled_by(spot_count, spot => layout.surface_at(spot)), wet_paste }
}

pub fn Paper.covers(self, spot: Spot) -> Bool { @surfaces[spot] is :paper | :edge }

pub fn Paper.is_edge(self, spot: Spot) -> Bool { @surfaces[spot] == :edge }

pub fn Paper.is_opening(self, spot: Spot) -> Bool {
  claim result == (@surfaces[spot] == :edge or @pinholes.has(spot))

  @is_edge(spot) or @pinholes.has(spot)
}

// How much pressure the paste at a spot can stand just now.
pub fn Paper.paste_at(self, spot: Spot) -> Int {
  claim result >= @wet_paste[spot]

  wet = Int(@wet_paste[spot])
  wet + wet * (dry_strength - 1) * @dryness / fully_dry
}

// Paste never gets wetter, so a lower figure is ignored.
pub fn Paper.dry_to(edit self, dryness: Dryness) { @dryness = max(@dryness, dryness) }

pub proof fn drier_paste_is_never_weaker(wetter: Paper, drier: Paper, spot: Spot) {
  require wetter.wet_paste == drier.wet_paste and wetter.dryness <= drier.dryness
  require 0 <= spot < wetter.wet_paste.size
  claim wetter.paste_at(spot) <= drier.paste_at(spot)
}

// Returns false if there's no paper at the spot, or it has a hole already.
pub fn Paper.prick(edit self, spot: Spot) -> Bool {
  if not @covers(spot) or @pinholes.has(spot) { return false }
  @pinholes.push(spot)
  true
}
