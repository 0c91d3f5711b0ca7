import ./helpers { banded, evenly_pasted, spot }

test "a plain sheet has an edge one spot wide all the way round" {
  paper = evenly_pasted()
  expect paper.surfaces.count(surface => surface == :edge) == 4 * 89
  expect [4, 5, 6].map(column => paper.surfaces[spot(column, 50)]) == [:bare, :edge, :paper]
}

test "woodwork seals an edge, and a cutout makes a new one" {
  skirting = Area { left: 0, top: 90, right: 100, bottom: 100 }
  hole = Area { left: 40, top: 40, right: 50, bottom: 50 }
  paper = evenly_pasted(layout: Layout { woodwork: [skirting], cutouts: [hole] })
  expect paper.covers(spot(50, 89)) and not paper.is_opening(spot(50, 89))
  expect not paper.covers(spot(50, 90))
  expect paper.is_edge(spot(39, 45)) and not paper.covers(spot(40, 45))
}

test "paste grows five times as strong as it dries, and never weakens" {
  var paper = evenly_pasted(paste: 40)
  expect paper.paste_at(spot(50, 50)) == 40
  paper.dry_to(500)
  paper.dry_to(100)
  expect paper.paste_at(spot(50, 50)) == 120
  paper.dry_to(fully_dry)
  expect paper.paste_at(spot(50, 50)) == 200
}

test "a pin makes one hole, and only in paper" {
  var paper = evenly_pasted()
  expect paper.prick(spot(50, 50))
  expect not paper.prick(spot(50, 50))
  expect not paper.prick(spot(1, 1))
  expect paper.pinholes == [spot(50, 50)] and paper.is_opening(spot(50, 50))
}

test "hard paste holds 600 throughout, while the paste beside it dries" {
  var paper = evenly_pasted(layout: banded)
  expect [59, 60, 69, 70].map(column => paper.paste_at(spot(column, 50))) == [40, 600, 600, 40]
  paper.dry_to(fully_dry)
  expect [59, 60, 69, 70].map(column => paper.paste_at(spot(column, 50))) == [200, 600, 600, 200]
}
