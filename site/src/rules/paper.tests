import ./helpers { banded, evenly_pasted, spot }

test "a plain sheet has an edge one spot wide all the way round" {
  paper = evenly_pasted()
  expect paper.surfaces.count(surface => surface == :edge) == 4 * 89
  expect [4, 5, 6].map(column => paper.surfaces[spot(column, 50)]) == [:bare, :edge, :paper]
}

test "woodwork seals an edge, and a cutout makes a new one" {
  skirting = Area { left: 0, top: 90, right: 100, bottom: 100 }
  hole = Area { left: 40, top: 40, right: 50, bottom: 50 }
  paper = evenly_pasted(layout: Layout { woodwork: [skirting], cutouts: [hole] })
  expect paper.covers(spot(50, 89)) and not paper.is_opening(spot(50, 89))
  expect not paper.covers(spot(50, 90))
  expect paper.is_edge(spot(39, 45)) and not paper.covers(spot(40, 45))
}

test "paste grows five times as strong as it dries, and never weakens" {
  var paper = evenly_pasted(paste: 40)
  expect paper.paste_at(spot(50, 50)) == 40
  paper.dry_to(500)
  paper.dry_to(100)
  expect paper.paste_at(spot(50, 50)) == 120
  paper.dry_to(fully_dry)
  expect paper.paste_at(spot(50, 50)) == 200
}

test "a pin makes one hole, and only in paper" {
  var paper = evenly_pasted()
  expect paper.prick(spot(50, 50))
  expect not paper.prick(spot(50, 50))
  expect not paper.prick(spot(1, 1))
  expect paper.pinholes == [spot(50, 50)] and paper.is_opening(spot(50, 50))
}

test "hard paste holds 600 throughout, while the paste beside it dries" {
  var paper = evenly_pasted(layout: banded)
  expect [59, 60, 69, 70].map(column => paper.paste_at(spot(column, 50))) == [40, 600, 600, 40]
  paper.dry_to(fully_dry)
  expect [59, 60, 69, 70].map(column => paper.paste_at(spot(column, 50))) == [200, 600, 600, 200]
}

test "a dab softens hard paste for ten seconds, and it firms over the next five" {
  var paper = evenly_pasted(layout: banded)
  expect paper.paste_at(spot(65, 50)) == 600 and paper.dab(spot(65, 50))
  for (ticks, paste) in [(0, 40), (1000, 40), (1001, 41), (1250, 320), (1499, 598), (1500, 600)] {
    paper.age_to(ticks)
    expect paper.paste_at(spot(65, 50)) == paste
  }
}

// The sheet sets in 60 seconds.
fn wait_until(edit paper: Paper, seconds: Int) {
  paper.age_to(seconds * ticks_a_second)
  paper.dry_to(fully_dry * seconds / 60)
}

test "ordinary paste that's dabbed catches up with the rest" {
  var paper = evenly_pasted()
  wait_until(edit paper, 15)
  expect paper.paste_at(spot(50, 50)) == 80 and paper.dab(spot(50, 50))
  for (seconds, dabbed, undabbed) in [(15, 40, 80), (25, 40, 106), (30, 120, 120)] {
    wait_until(edit paper, seconds)
    expect (paper.paste_at(spot(50, 50)), paper.paste_at(spot(20, 20))) == (dabbed, undabbed)
  }
}

test "a dab soaks twelve spots round it, and a later one starts afresh on those that it covers" {
  var paper = evenly_pasted()
  expect paper.dab(spot(50, 50))
  spots = [spot(62, 50), spot(58, 58), spot(63, 50), spot(59, 59)]
  expect spots.map(at => paper.firmness_at(at)) == [0, 0, fully_firm, fully_firm]
  wait_until(edit paper, 6)
  expect paper.dab(spot(70, 50))
  wait_until(edit paper, 16)
  expect paper.firmness_at(spot(62, 50)) == 0
  expect [62, 45, 20].map(column => paper.paste_at(spot(column, 50))) == [40, 82, 82]
}

test "a dab by one edge doesn't reach round to the other" {
  var paper = evenly_pasted()
  expect paper.dab(spot(94, 50)) and paper.firmness_at(spot(5, 51)) == fully_firm
}

type Near = Int where 45 <= it <= 75
type Pause = Int where 0 <= it <= 1600
data Visit { column: Near, row: Near, pause: Pause }
type Visits = List<Visit> where it.size <= 4

// The model gives each spot a timer, which a dab winds up to fifteen seconds.
test "the paste agrees with a plain model, wherever and whenever it's dabbed" (visits: Visits) {
  var paper = evenly_pasted(layout: banded), undabbed = evenly_pasted(layout: banded)
  var timers = List.filled(spot_count, 0), now = 0
  for visit in visits {
    pressed = spot(visit.column, visit.row)
    expect paper.dab(pressed)
    now += visit.pause
    paper.age_to(now)
    paper.dry_to(now / 7)
    undabbed.dry_to(now / 7)
    for at in 0..spot_count {
      if grid.center_of(at).distance_to(grid.center_of(pressed)) <= 12.0 { timers[at] = 1500 }
      timers[at] = max(0, timers[at] - visit.pause)
      weakening = ((undabbed.paste_at(at) - 40) * min(timers[at], 500)).ceil_div(500)
      expect paper.paste_at(at) == undabbed.paste_at(at) - weakening
    }
  }
}
