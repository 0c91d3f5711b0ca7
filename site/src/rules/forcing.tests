import ./helpers { evenly_pasted, spot, strip }

fn sheet_with(take blisters: List<Blister>) -> Sheet { Sheet(evenly_pasted(), blisters) }

test "the safe pressure is 520, and a crease lies along the tool at the blister's middle" {
  (air, pressure, creases) = each((612, 520, 0), (613, 521, 1))
  sheet = sheet_with([Blister { spots: strip(20, 80), air }])
  var wear = Wear(), events = List<Event>()
  expect sheet.blisters[0].pressure() == pressure
  thumb = Press { center: Point(30.0, 50.0), reach: 9.0, across: Point(0.0, 1.0) }
  for _ in 0..19 { wear.force(thumb, sheet, edit events) }
  expect wear.creases.is_empty()

  // However long it's forced after that, the same place doesn't crease again.
  for _ in 0..each(1, 100) { wear.force(thumb, sheet, edit events) }
  expect wear.creases.size == creases and events.count(event => event is :crease) == creases
  for crease in wear.creases {
    expect crease.center.distance_to(Point(50.0, 51.5)) < 0.001 and crease.across == thumb.across
  }
}

test "a tight blister neither creases nor makes the tool glow, unless the tool is on it" {
  (y, creases, danger) = each((21.0, 1, 1.0), (51.0, 0, 0.0), (85.0, 0, 0.0))
  tight = Blister { spots: strip(20, 30, top: 20), air: 200 }
  sheet = sheet_with([tight, Blister { spots: strip(20, 30), air: 60 }])
  var wear = Wear(), events = List<Event>()
  thumb = Press { center: Point(25.0, y), reach: 9.0 }
  for _ in 0..100 { wear.force(thumb, sheet, edit events) }
  expect wear.creases.size == creases and danger_from(thumb, sheet) == danger
}

test "paper has some give within seven spots of a crease, and none further off" {
  (gap, creases) = each((6, 1), (7, 2))
  sheet = sheet_with([50, 50 + gap].map(top => Blister { spots: strip(20, 30, top), air: 200 }))
  var wear = Wear(), events = List<Event>()
  for y in [49.0, 54.0 + F64(gap)] {
    for _ in 0..20 {
      wear.force(Press { center: Point(25.0, y), reach: 3.0 }, sheet, edit events)
    }
  }

  expect wear.creases.size == creases
}

test "one soaked spot makes a blister tender, until it starts to firm" {
  (column, ticks, is_tender) = each((60, 1000, true), (61, 1000, false), (60, 1001, false))
  var paper = evenly_pasted()
  expect paper.dab(spot(column, 51))
  paper.age_to(ticks)
  expect Blister { spots: strip(39, 49), air: 60 }.is_tender(paper) == is_tender
}

test "a scraper forces a tender blister, though a tighter one is under it too" {
  slack = Blister { spots: strip(20, 30), air: 50 }
  tight = Blister { spots: strip(40, 50), air: 80 }
  var sheet = sheet_with([slack, tight]), wear = Wear(), events = List<Event>()
  expect sheet.dab(spot(15, 51))
  blade = Press { center: Point(35.0, 51.0), reach: 7.0, half_width: 12.0, is_scraper: true }
  for _ in 0..20 { wear.force(blade, sheet, edit events) }
  expect wear.creases.map(crease => crease.center) == [slack.center()]
}
