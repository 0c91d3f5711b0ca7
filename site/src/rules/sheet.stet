// A hung sheet: its paper, the blisters beneath it, and an account of where all the air has gone.
import ./blister {
  Blister, can_reach, has_no_specks, largest_speck, lies_under, moved_fairly, resting_pressure,
}
import ./grid { Point, Spot, center_of }
import ./paper { Dryness, Paper, is_later_state, is_way_out }
import ./press { Press }
import ./regions {
  Region, air_stayed_local, air_within, are_clear_of_border, has_only_leaked, regrouped_locally,
  vented_locally,
}
import ./regroup { air_in, are_all_apart, are_all_whole, is_lifted }

// How many units can leave a blister in one tick. Squeezing drives more out of an edge.
const edge_flow = 4
const pinhole_flow = 2

// Something that happened in a tick, for the page to show or sound.
pub type Event = split | merge | sigh(at: Point, units: Int) | crease

pub type Sheet {
  pub readonly paper: Paper,
  pub readonly blisters: List<Blister>,
  pub readonly air_at_first: Int,
  pub readonly out_by_edges: Int = 0,
  pub readonly out_by_pinholes: Int = 0,
}
  // Every unit that was trapped is still in a blister, or has been counted out.
  claim air_in(@blisters) + @out_by_edges + @out_by_pinholes == @air_at_first
  claim if @paper.pinholes.is_empty() { @out_by_pinholes == 0 }
  // There's never air under woodwork or on bare wall.
  claim every blister in @blisters { lies_under(@paper, blister) }
  claim every pub method { is_fair_step(old self, self) }

// The rules for all that can happen to a sheet in one call. The paste is judged as the call leaves
// it. That's when it's strongest, unless the call was a dab, and a dab moves no air.
pub spec fn is_fair_step(before: Sheet, after: Sheet) -> Bool {
  after.air_at_first == before.air_at_first
    and is_later_state(before.paper, after.paper)
    and lifted_fairly(before.blisters, after.blisters, after.paper)
    and air_stayed_local(before.blisters, after.blisters, after.paper)
    and after.out_by_edges >= before.out_by_edges
    and after.out_by_pinholes >= before.out_by_pinholes
    and (after.out_by_edges == before.out_by_edges or can_reach_edge(before.blisters, after.paper))
    and (after.out_by_pinholes == before.out_by_pinholes
      or can_reach_pinhole(before.blisters, after.paper))
}

// Only paper comes away, and never where the paste is a match for every blister beside it.
spec fn lifted_fairly(before: [Blister], after: [Blister], paper: Paper) -> Bool {
  every blister in after {
    every spot in blister.spots {
      any origin in before { can_reach(origin, spot, paper) }
    }
  }
}

spec fn can_reach_edge(blisters: [Blister], paper: Paper) -> Bool {
  any blister in blisters {
    any spot: Spot {
      can_reach(blister, spot, paper) and paper.surfaces.get(spot) == :edge
    }
  }
}

spec fn can_reach_pinhole(blisters: [Blister], paper: Paper) -> Bool {
  any blister in blisters {
    any hole in paper.pinholes { can_reach(blister, hole, paper) }
  }
}

pub fn Sheet.new(take paper: Paper, take blisters: List<Blister>) -> Sheet {
  proved require every blister in blisters { lies_under(paper, blister) }
  claim identical(result.paper, paper) and identical(result.blisters, blisters)
  claim result.air_at_first == air_in(blisters) and result.out_by_edges == 0

  Sheet { paper, air_at_first: blisters.sum(blister => blister.air), blisters }
}

pub fn Sheet.trapped_air(self) -> Int {
  claim result == @air_at_first - @out_by_edges - @out_by_pinholes

  @blisters.sum(blister => blister.air)
}

pub fn Sheet.dry_to(edit self, dryness: Dryness) {
  claim identical(@blisters, old @blisters) and @paper.pinholes == old @paper.pinholes
  claim @paper.dryness == max(old @paper.dryness, dryness)

  @paper.dry_to(dryness)
}

pub fn Sheet.age_to(edit self, ticks: Int) {
  claim identical(@blisters, old @blisters)

  @paper.age_to(ticks)
}

pub fn Sheet.dab(edit self, spot: Spot) -> Bool {
  claim identical(@blisters, old @blisters)

  @paper.dab(spot)
}

pub fn Sheet.prick(edit self, spot: Spot) -> Bool {
  claim identical(@blisters, old @blisters)

  @paper.prick(spot)
}

spec fn is_leaking(blisters: [Blister], paper: Paper) -> Bool {
  any blister in blisters {
    any spot in blister.spots { is_way_out(paper, spot) }
  }
}

// Moves the air on by one tick.
pub fn Sheet.tick(edit self, press: Press?, edit events: List<Event>) {
  claim identical(@paper, old @paper) and @air_at_first == old @air_at_first
  claim air_in(@blisters) <= air_in(old @blisters)
  claim are_all_apart(@blisters) and are_all_whole(@blisters)
  claim if has_no_specks(old @blisters) { has_no_specks(@blisters) }

  // A way out does let air out.
  claim if is_leaking(@blisters, @paper) { air_in(@blisters) < air_in(old @blisters) }

  @shift(press)
  spec moved = @blisters
  @divide(edit events)
  @join(edit events)
  spec joined = @blisters
  prove regrouped_locally(moved, joined)
  prove lifted_fairly(old @blisters, joined, @paper)
  @exhale(edit events)
  proof regions.local_stages_make_a_local_tick(old @blisters, moved, joined, @blisters, @paper)
}

spec fn only_blisters_differ(before: Sheet, after: Sheet) -> Bool {
  identical(after.paper, before.paper)
    and after.air_at_first == before.air_at_first
    and after.out_by_edges == before.out_by_edges
    and after.out_by_pinholes == before.out_by_pinholes
}

spec fn lifts_nothing_new(before: [Blister], after: [Blister]) -> Bool {
  every blister in after {
    every spot in blister.spots { is_lifted(spot, before) }
  }
}

fn Sheet.shift(edit self, press: Press?) {
  claim only_blisters_differ(old self, self) and @blisters.size == old @blisters.size
  claim every index, before in old @blisters { moved_fairly(before, @blisters[index], @paper) }

  for edit blister in @blisters {
    blister.advance(@paper, press)
    blister.retreat(@paper, press)
  }
}

fn Sheet.divide(edit self, edit events: List<Event>) {
  claim only_blisters_differ(old self, self) and lifts_nothing_new(old @blisters, @blisters)
  claim are_all_whole(@blisters)
  claim if has_no_specks(old @blisters) { has_no_specks(@blisters) }
  claim regrouped_locally(old @blisters, @blisters)

  var divided = List<Blister>()
  for done, blister in @blisters {
    invariant every region: Region {
      if are_clear_of_border(region, @blisters) {
        are_clear_of_border(region, divided)
          and air_within(region, divided) == air_within(region, @blisters[..done])
      }
    }

    parts = regroup.split(blister)
    if parts.size > 1 { events.push(:split) }
    divided.append(parts)
  }

  @blisters = divided
}

fn Sheet.join(edit self, edit events: List<Event>) {
  claim only_blisters_differ(old self, self) and lifts_nothing_new(old @blisters, @blisters)
  claim are_all_apart(@blisters)
  claim if are_all_whole(old @blisters) { are_all_whole(@blisters) }
  claim if has_no_specks(old @blisters) { has_no_specks(@blisters) }
  claim regrouped_locally(old @blisters, @blisters)

  var joined = List<Blister>()
  for blister in @blisters {
    if regroup.merge_into(edit joined, blister) { events.push(:merge) }
  }

  @blisters = joined
}

fn Sheet.exhale(edit self, edit events: List<Event>) {
  claim identical(@paper, old @paper) and @air_at_first == old @air_at_first
  claim lifts_nothing_new(old @blisters, @blisters)
  claim if are_all_apart(old @blisters) { are_all_apart(@blisters) }
  claim if are_all_whole(old @blisters) { are_all_whole(@blisters) }
  claim if has_no_specks(old @blisters) { has_no_specks(@blisters) }
  claim @out_by_edges >= old @out_by_edges and @out_by_pinholes >= old @out_by_pinholes
  claim @out_by_edges == old @out_by_edges or any spot: Spot {
    is_lifted(spot, old @blisters) and @paper.surfaces.get(spot) == :edge
  }

  claim @out_by_pinholes == old @out_by_pinholes
    or any hole in @paper.pinholes { is_lifted(hole, old @blisters) }
  claim vented_locally(old @blisters, @blisters, @paper)
  claim if is_leaking(@blisters, @paper) { air_in(@blisters) < air_in(old @blisters) }

  for index in 0..@blisters.size {
    // Each blister stays where it is, and any air that it has lost went by an opening of its own.
    invariant every at, before in old @blisters { has_only_leaked(before, @blisters[at], @paper) }
    invariant every at in 0..index {
      if @blisters[at].air > 0 and any spot in @blisters[at].spots { is_way_out(@paper, spot) } {
        air_in(@blisters) < air_in(old @blisters)
      }
    }

    @vent(index, edit events)
  }

  proof regions.leaks_are_local(old @blisters, @blisters, @paper)
  @blisters.retain(blister => blister.air > 0)
}

// Lets some air out of a blister that has reached an opening.
fn Sheet.vent(edit self, index: Int, edit events: List<Event>) {
  spec spots = (old @blisters)[index].spots
  claim if @out_by_edges != old @out_by_edges {
    any spot in spots { @paper.surfaces[spot] == :edge }
  }

  claim if @out_by_pinholes != old @out_by_pinholes {
    any spot in spots { @paper.pinholes.has(spot) }
  }

  claim has_only_leaked((old @blisters)[index], @blisters[index], @paper)
  claim if (old @blisters)[index].air > largest_speck {
    @blisters[index].air > largest_speck or @blisters[index].air == 0
  }

  claim every other, before in old @blisters {
    other == index or identical(@blisters[other], before)
  }

  // A blister that has reached an opening does lose air.
  claim if any spot in spots { is_way_out(@paper, spot) } {
    @blisters[index].air < (old @blisters)[index].air or @blisters[index].air == 0
  }

  outlet = @blisters[index].outlet(@paper) else return
  squeeze = max(0, @blisters[index].pressure() - resting_pressure)
  flow = if @paper.is_edge(outlet) { edge_flow + squeeze / 10 } else { pinhole_flow }
  air = @blisters[index].air

  // The last speck goes with the rest, since the blister may be off the opening by the next tick.
  units = if air - flow > largest_speck { flow } else { air }
  @blisters[index].air -= units
  if @paper.is_edge(outlet) { @out_by_edges += units } else { @out_by_pinholes += units }
  events.push(:sigh(center_of(outlet), units))
}
