import ./helpers { evenly_pasted }
import ./paper { Layout }

const middle = Point { x: 50.0, y: 50.0 }

fn run(edit blister: Blister, paper: Paper, press: Press?, ticks: Int) {
  for _ in 0..ticks {
    blister.advance(paper, press)
    blister.retreat(paper, press)
  }
}

fn thumb_at(x: F64, y: F64) -> Press { Press { center: Point(x, y), reach: 9.0 } }

test "halving a blister's room quadruples its pressure" {
  expect Blister { spots: Set.of([1, 2, 3, 4]), air: 8 }.pressure() == 180
  expect Blister { spots: Set.of([1, 2]), air: 8 }.pressure() == 720
}

test "a blister that's left alone stays where it is" {
  paper = evenly_pasted()
  var blister = round_blister(middle, each(3.0, 7.0, 12.0), paper)
  run(edit blister, paper, none, 30)
  settled = copy blister.spots
  run(edit blister, paper, none, 1)
  expect blister.spots == settled and blister.center().distance_to(middle) < 1.0
}

test "a blister slips away from a thumb" {
  paper = evenly_pasted()
  var blister = round_blister(middle, 7.0, paper)
  run(edit blister, paper, thumb_at(46.0, 50.0), 60)
  expect blister.center().x > 56.0 and blister.center().y.is_near(50.0, 2.0)
}

test "squeezed air heads for the weaker paste" {
  (upper, lower) = each((u8(30), u8(70)), (u8(70), u8(30)))
  paste = List.filled_by(grid.spot_count, spot => if spot / side < 50 { upper } else { lower })
  paper = Paper(Layout {}, paste)
  var blister = round_blister(middle, 7.0, paper)
  run(edit blister, paper, thumb_at(50.0, 50.0), 60)
  expect if upper < lower { blister.center().y < 44.0 } else { blister.center().y > 56.0 }
}

test "pressure that only equals the paste peels nothing" {
  (paste, peeled) = each((u8(179), true), (u8(180), false))
  blister = Blister { spots: Set.of([5050]), air: 2 }
  expect blister.peelable(evenly_pasted(paste)).has(5051) == peeled
}

test "a squeeze that peels wet paste can't peel dry paste" {
  var paper = evenly_pasted()
  squeezed = Blister { ..round_blister(middle, 6.0, paper), air: 280 }
  var wet = copy squeezed, dry = copy squeezed
  wet.advance(paper, none)
  paper.dry_to(fully_dry)
  dry.advance(paper, none)
  expect wet.spots.size > squeezed.spots.size and dry == squeezed
}

test "soaked paste, hard or not, peels just as fresh paste does" {
  var soaked = evenly_pasted(layout: each(Layout {}, helpers.banded))
  soaked.dry_to(900)
  expect soaked.dab(helpers.spot(60, 50))
  squeezed = Blister { ..round_blister(Point(60.0, 50.0), 6.0, soaked), air: 400 }
  var on_fresh = copy squeezed, on_soaked = copy squeezed
  on_fresh.advance(evenly_pasted(), none)
  on_soaked.advance(soaked, none)
  expect on_soaked == on_fresh and on_soaked.spots.size > squeezed.spots.size + 20
}
