// Blisters divide when they're pinched in two, and join when they touch.
import ./blister { Blister, has_no_specks, holds_its_air, is_beside, largest_speck }
import ./grid { Spot, side, steps }
import ./regions { Region, air_within, are_clear_of_border, is_clear_of_border, share_of }

// A piece with fewer spots than this empties into the rest as it's pinched off. So does a speck.
const smallest_piece = 9

pub spec fn air_in(blisters: [Blister]) -> Int { blisters.sum(blister => blister.air) }

pub spec fn is_lifted(spot: Spot, blisters: [Blister]) -> Bool {
  any blister in blisters { blister.spots.has(spot) }
}

// They overlap, or one has a spot that's above, below or to one side of a spot of the other.
pub spec fn are_touching(a: Blister, b: Blister) -> Bool {
  opaque

  any spot in a.spots { b.spots.has(spot) or is_beside(spot, b) }
}

pub spec fn are_all_apart(blisters: [Blister]) -> Bool {
  every later in 0..blisters.size {
    every earlier in 0..later { not are_touching(blisters[later], blisters[earlier]) }
  }
}

// No spot is on the other side of the region's border from one of its neighbors.
spec fn is_uncut_by(region: Region, spots: Set<Spot>) -> Bool {
  every a in spots {
    every b in spots {
      if b == a + 1 or b == a + side { region.has(a) == region.has(b) }
    }
  }
}

// There's no way to part the spots without cutting between two neighbors.
pub spec fn is_one_piece(spots: Set<Spot>) -> Bool {
  opaque

  every region: Region {
    if is_uncut_by(region, spots) {
      every a in spots {
        every b in spots { region.has(a) == region.has(b) }
      }
    }
  }
}

pub spec fn are_all_whole(blisters: [Blister]) -> Bool {
  every blister in blisters { is_one_piece(blister.spots) }
}

proof fn a_lone_spot_is_one_piece(spots: Set<Spot>) {
  about is_one_piece

  require spots.size <= 1

  claim is_one_piece(spots)
}

proof fn pieces_that_touch_make_one(a: Set<Spot>, b: Set<Spot>, both: Set<Spot>) {
  require is_one_piece(a) and is_one_piece(b)
  require every spot: Spot { both.has(spot) == (a.has(spot) or b.has(spot)) }
  require any own in a {
    any other in b { own == other or steps.has(other - own) }
  }

  claim is_one_piece(both)

  prove every region: Region {
    if is_uncut_by(region, both) {
      every one in both {
        every other in both { region.has(one) == region.has(other) }
      }
    }
  } by {
    prove is_uncut_by(region, a) and is_uncut_by(region, b)
    unfold is_one_piece(a)
    unfold is_one_piece(b)
  }

  unfold is_one_piece(both)
}

proof fn blisters_that_touch_make_one(a: Blister, b: Blister, both: Set<Spot>) {
  require are_touching(a, b)
  require every spot: Spot { both.has(spot) == (a.spots.has(spot) or b.spots.has(spot)) }
  claim if is_one_piece(a.spots) and is_one_piece(b.spots) { is_one_piece(both) }

  if is_one_piece(a.spots) and is_one_piece(b.spots) {
    pieces_that_touch_make_one(a.spots, b.spots, both)
  }
}

// Gives each separate piece of a blister its share of the air, in whole units.
pub fn split(take blister: Blister) -> List<Blister> {
  claim air_in(result) == blister.air and are_all_whole(result)
  claim if blister.air > largest_speck { has_no_specks(result) }
  claim if is_one_piece(blister.spots) {
    result.size == 1 and every spot in blister.spots { result[0].spots.has(spot) }
  }

  claim every part in result {
    every spot in part.spots { blister.spots.has(spot) }
  }

  claim every part in result { part.spots.size > 0 or blister.spots.size == 0 }
  claim every region: Region {
    if is_clear_of_border(region, blister) {
      are_clear_of_border(region, result)
        and air_within(region, result) == share_of(region, blister)
    }
  } by {
    regions.parts_share_alike(region, blister, result)
  }

  var pieces = pieces_of(blister.spots)
  pieces.sort_by(piece => piece.size)
  largest = pieces.pop() else return [blister]

  var parts = List<Blister>(), air_left = blister.air
  for spots in take pieces {
    air = blister.air * spots.size / blister.spots.size
    if spots.size < smallest_piece or min(air, air_left - air) <= largest_speck { continue }
    parts.push(Blister { spots, air })
    air_left -= air
  }

  // The units that didn't divide evenly stay with the largest piece.
  parts.push(Blister { spots: largest, air: air_left })
  parts
}

fn pieces_of(spots: Set<Spot>) -> List<Set<Spot>> {
  claim every piece in result {
    piece.size > 0 and is_one_piece(piece) and every spot in piece { spots.has(spot) }
  }

  claim result.is_empty() == spots.is_empty()
  claim if is_one_piece(spots) and not spots.is_empty() {
    result.size == 1 and every spot in spots { result[0].has(spot) }
  }

  var pieces = List<Set<Spot>>()
  for spot in spots {
    if not pieces.any(piece => piece.has(spot)) { pieces.push(piece_around(spot, spots)) }
  }

  pieces
}

spec fn is_hemmed_in(spot: Spot, piece: Set<Spot>, spots: Set<Spot>) -> Bool {
  every step in steps { piece.has(spot + step) or not spots.has(spot + step) }
}

fn piece_around(start: Spot, spots: Set<Spot>) -> Set<Spot> {
  claim result.has(start) and every spot in result { spot == start or spots.has(spot) }
  claim is_one_piece(result)
  claim if is_one_piece(spots) and spots.has(start) {
    every spot in spots { result.has(spot) }
  } by {
    prove is_uncut_by(result, spots)
    unfold is_one_piece(spots)
  }

  var piece = Set.of([start])
  var waiting: List<Spot> = [start]
  while waiting.pop() is some(spot) {
    invariant is_one_piece(piece) and every next in waiting { piece.has(next) }
    invariant every found in piece { waiting.has(found) or is_hemmed_in(found, piece, spots) }

    for done, step in steps {
      invariant every found in piece {
        found == spot or waiting.has(found) or is_hemmed_in(found, piece, spots)
      }

      invariant every earlier in steps[..done] {
        piece.has(spot + earlier) or not spots.has(spot + earlier)
      }

      invariant is_one_piece(piece)
        and piece.has(spot)
        and every next in waiting { piece.has(next) }

      spec before = piece
      if spots.has(spot + step) and piece.add(spot + step) {
        proof pieces_that_touch_make_one(before, Set.of([spot + step]), piece)
        waiting.push(spot + step)
      }
    }
  }

  piece
}

// Adds a blister to the others, joining it to each one that it touches. Returns whether it met any.
pub fn merge_into(edit blisters: List<Blister>, take arrival: Blister) -> Bool {
  claim air_in(blisters) == air_in(old blisters) + arrival.air
  claim every blister in blisters {
    every spot in blister.spots { arrival.spots.has(spot) or is_lifted(spot, old blisters) }
  }

  claim if holds_its_air(arrival) and every blister in old blisters { holds_its_air(blister) } {
    every blister in blisters { holds_its_air(blister) }
  }

  claim if has_no_specks(old blisters) and arrival.air > largest_speck { has_no_specks(blisters) }
  claim if are_all_apart(old blisters) { are_all_apart(blisters) }
  claim if are_all_whole(old blisters) and is_one_piece(arrival.spots) { are_all_whole(blisters) }
  claim result == any other in old blisters { are_touching(arrival, other) }
  claim if not result { identical(blisters, old blisters + [arrival]) }

  claim every region: Region {
    if are_clear_of_border(region, old blisters) and is_clear_of_border(region, arrival) {
      are_clear_of_border(region, blisters)
        and air_within(region, blisters)
          == air_within(region, old blisters) + share_of(region, arrival)
    }
  }

  spec newcomer = arrival
  var joined = arrival, has_met = false
  while blisters.find_where(other => touches(joined, other)) is some(index) {
    invariant if are_all_apart(old blisters) { are_all_apart(blisters) }
    invariant if are_all_whole(old blisters) and is_one_piece(newcomer.spots) {
      are_all_whole(blisters) and is_one_piece(joined.spots)
    }

    invariant has_met or (identical(joined, newcomer) and identical(blisters, old blisters))
    invariant if has_met {
      any other in old blisters { are_touching(newcomer, other) }
    }

    invariant every region: Region {
      if are_clear_of_border(region, old blisters) and is_clear_of_border(region, newcomer) {
        are_clear_of_border(region, blisters)
          and is_clear_of_border(region, joined)
          and air_within(region, blisters) + share_of(region, joined)
            == air_within(region, old blisters) + share_of(region, newcomer)
      }
    }

    other = blisters.remove(index)
    spec before = joined
    joined.spots.add_all(other.spots)
    proof blisters_that_touch_make_one(before, other, joined.spots)
    joined.air += other.air
    has_met = true
  }

  blisters.push(joined)
  has_met
}

fn touches(a: Blister, b: Blister) -> Bool {
  claim result == are_touching(a, b)

  a.spots.any(spot => b.spots.has(spot) or b.borders(spot))
}
