// Words for saying that air stays in its own part of the wall. Only claims and proofs use them.
//
// A region is any set of spots, of any shape. So a claim about every region is also about each lone
// blister, and each group of blisters that are near enough to meet.
import ./blister { Blister, can_reach, holds_its_air, moved_fairly }
import ./grid { Spot, side }
import ./paper { Paper, is_way_out }
import ./regroup { air_in, is_lifted }

pub type Region = Set<Spot>

pub spec fn share_of(region: Region, blister: Blister) -> Int {
  if any spot in blister.spots { region.has(spot) } { blister.air } else { 0 }
}

pub spec fn air_within(region: Region, blisters: [Blister]) -> Int {
  blisters.sum(blister => share_of(region, blister))
}

// A spot that's well inside a region can't touch one that's outside it.
pub spec fn is_well_inside(region: Region, spot: Spot) -> Bool {
  region.has(spot)
    and region.has(spot - 1)
    and region.has(spot + 1)
    and region.has(spot - side)
    and region.has(spot + side)
}

// The blister is all well inside the region, or all outside it.
pub spec fn is_clear_of_border(region: Region, blister: Blister) -> Bool {
  (every spot in blister.spots { is_well_inside(region, spot) })
    or (every spot in blister.spots { not region.has(spot) })
}

pub spec fn are_clear_of_border(region: Region, blisters: [Blister]) -> Bool {
  every blister in blisters { is_clear_of_border(region, blister) }
}

// The same is true of wherever the blister could get to in a tick.
pub spec fn stays_clear_of_border(region: Region, blister: Blister, paper: Paper) -> Bool {
  (every spot: Spot {
    if can_reach(blister, spot, paper) { is_well_inside(region, spot) }
  })
    or (every spot: Spot {
      if can_reach(blister, spot, paper) { not region.has(spot) }
    })
}

// Draw any border that no blister can get to. The air inside it never grows, and it only shrinks
// if a blister can reach an opening that's inside it too.
pub spec fn air_stayed_local(before: [Blister], after: [Blister], paper: Paper) -> Bool {
  opaque

  every region: Region {
    if every blister in before { stays_clear_of_border(region, blister, paper) } {
      air_within(region, after) <= air_within(region, before)
        and (air_within(region, after) == air_within(region, before) or any spot in region {
          is_way_out(paper, spot) and any blister in before { can_reach(blister, spot, paper) }
        })
    }
  }
}

// Splitting and merging move no air across a border that no blister is on.
pub spec fn regrouped_locally(before: [Blister], after: [Blister]) -> Bool {
  every region: Region {
    if are_clear_of_border(region, before) {
      are_clear_of_border(region, after) and air_within(region, after) == air_within(region, before)
    }
  }
}

// The blister is where it was, and has all its air unless it covers an opening.
pub spec fn has_only_leaked(before: Blister, after: Blister, paper: Paper) -> Bool {
  identical(after.spots, before.spots)
    and after.air <= before.air
    and (after.air == before.air or any spot in before.spots { is_way_out(paper, spot) })
}

// Venting takes air from a region only if a blister covers an opening there.
pub spec fn vented_locally(before: [Blister], after: [Blister], paper: Paper) -> Bool {
  every region: Region {
    if are_clear_of_border(region, before) {
      air_within(region, after) <= air_within(region, before)
        and (air_within(region, after) == air_within(region, before)
          or any spot in region { is_way_out(paper, spot) and is_lifted(spot, before) })
    }
  }
}

// The rest of this file is proof, and changes the meaning of no claim.

pub proof fn still_air_stays_local(blisters: [Blister], paper: Paper) {
  about air_stayed_local
  claim air_stayed_local(blisters, blisters, paper)
}

pub proof fn parts_share_alike(region: Region, whole: Blister, parts: [Blister]) {
  require is_clear_of_border(region, whole) and air_in(parts) == whole.air
  require every part in parts {
    (part.spots.size > 0 or whole.spots.size == 0)
      and every spot in part.spots { whole.spots.has(spot) }
  }

  claim air_within(region, parts) == share_of(region, whole)

  if any spot in whole.spots { region.has(spot) } {
    prove every part in parts { share_of(region, part) == part.air }
  }
}

proof fn shares_add_up(region: Region, before: [Blister], after: [Blister]) {
  require before.size == after.size
  require every at in 0..before.size { share_of(region, after[at]) <= share_of(region, before[at]) }
  claim air_within(region, after) <= air_within(region, before)
  claim air_within(region, after) == air_within(region, before)
    or any at in 0..before.size { share_of(region, after[at]) < share_of(region, before[at]) }

  if before.size > 0 {
    shares_add_up(region, before[..before.size - 1], after[..after.size - 1])
  }
}

pub proof fn leaks_are_local(before: [Blister], after: [Blister], paper: Paper) {
  require before.size == after.size
  require every at in 0..before.size { has_only_leaked(before[at], after[at], paper) }
  claim vented_locally(before, after, paper)

  prove every region: Region {
    if are_clear_of_border(region, before) {
      air_within(region, after) <= air_within(region, before)
        and (air_within(region, after) == air_within(region, before)
          or any spot in region { is_way_out(paper, spot) and is_lifted(spot, before) })
    }
  } by {
    shares_add_up(region, before, after)
  }
}

proof fn a_move_keeps_its_share(region: Region, before: Blister, after: Blister, paper: Paper) {
  require moved_fairly(before, after, paper) and holds_its_air(before) and holds_its_air(after)
  require stays_clear_of_border(region, before, paper)
  claim is_clear_of_border(region, after) and share_of(region, after) == share_of(region, before)
}

pub proof fn local_stages_make_a_local_tick(
  before: [Blister],
  moved: [Blister],
  joined: [Blister],
  after: [Blister],
  paper: Paper,
) {
  require before.size == moved.size
  require every at in 0..before.size {
    moved_fairly(before[at], moved[at], paper)
      and holds_its_air(before[at])
      and holds_its_air(moved[at])
  }

  require regrouped_locally(moved, joined) and vented_locally(joined, after, paper)
  require every blister in joined {
    every spot in blister.spots {
      any origin in before { can_reach(origin, spot, paper) }
    }
  }

  claim air_stayed_local(before, after, paper)

  prove every region: Region {
    if every blister in before { stays_clear_of_border(region, blister, paper) } {
      are_clear_of_border(region, moved) and air_within(region, moved) == air_within(region, before)
    }
  } by {
    prove every at in 0..before.size {
      is_clear_of_border(region, moved[at])
        and share_of(region, moved[at]) == share_of(region, before[at])
    } by {
      a_move_keeps_its_share(region, before[at], moved[at], paper)
    }

    // Each blister's share is the same, and so their total is.
    shares_add_up(region, before, moved)
  }
}
