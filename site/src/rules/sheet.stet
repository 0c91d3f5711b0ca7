// A hung sheet: its paper, the blisters beneath it, and an account of where all the air has gone.
import ./blister { Blister }
import ./grid { Point, Spot, center_of }
import ./paper { Dryness, Paper }
import ./press { Press }
import ./regroup

// How many units can leave a blister in one tick.
const edge_flow = 5
const pinhole_flow = 2

// A blister that's down to this much air empties at once, so that it leaves no speck behind.
const last_gasp = 16

// Something that happened in a tick, for the page to show or sound.
pub type Event = split(at: Point) | merge(at: Point) | sigh(at: Point, units: Int)

pub type Sheet {
  pub readonly paper: Paper,
  pub readonly blisters: List<Blister>,
  pub readonly air_at_first: Int,
  pub readonly out_by_edges: Int = 0,
  pub readonly out_by_pinholes: Int = 0,
}

pub fn Sheet.new(take paper: Paper, take blisters: List<Blister>) -> Sheet {
  Sheet { paper, air_at_first: blisters.sum(blister => blister.air), blisters }
}

pub fn Sheet.trapped_air(self) -> Int { @blisters.sum(blister => blister.air) }

pub fn Sheet.dry_to(edit self, dryness: Dryness) { @paper.dry_to(dryness) }

pub fn Sheet.prick(edit self, spot: Spot) -> Bool { @paper.prick(spot) }

// Moves the air on by one tick.
pub fn Sheet.tick(edit self, press: Press?, edit events: List<Event>) {
  @shift(press)
  @divide(edit events)
  @join(edit events)
  for index in 0..@blisters.size { @vent(index, edit events) }
  @blisters.retain(blister => blister.air > 0)
}

fn Sheet.shift(edit self, press: Press?) {
  for edit blister in @blisters {
    blister.advance(@paper, press)
    blister.retreat(@paper, press)
  }
}

fn Sheet.divide(edit self, edit events: List<Event>) {
  var divided = List<Blister>()
  for blister in @blisters {
    parts = regroup.split(blister)
    if parts.size > 1 { events.push(:split(blister.center())) }
    divided.append(parts)
  }

  @blisters = divided
}

fn Sheet.join(edit self, edit events: List<Event>) {
  var joined = List<Blister>()
  for blister in @blisters {
    if regroup.merge_into(edit joined, blister) { events.push(:merge(blister.center())) }
  }

  @blisters = joined
}

// Lets some air out of a blister that has reached an opening.
fn Sheet.vent(edit self, index: Int, edit events: List<Event>) {
  outlet = @blisters[index].outlet(@paper) else return
  flow = if @paper.is_edge(outlet) { edge_flow } else { pinhole_flow }
  air = @blisters[index].air
  units = if air <= last_gasp { air } else { flow }
  @blisters[index].air -= units
  if @paper.is_edge(outlet) { @out_by_edges += units } else { @out_by_pinholes += units }
  events.push(:sigh(center_of(outlet), units))
}
