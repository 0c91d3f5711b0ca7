import ./helpers { strip }

test "a blister that's in one piece stays as it is" {
  whole = Blister { spots: strip(10, 20), air: 61 }
  expect split(whole) == [whole]
}

test "pieces share the air by their size, and the largest keeps the odd units" {
  parts =
    split(Blister { spots: strip(10, 13).union(strip(20, 24)).union(strip(30, 40)), air: 100 })
  expect parts.map(part => (part.spots.size, part.air)) == [(9, 17), (12, 23), (30, 60)]
}

test "a crumb that's pinched off leaves its air with the rest" {
  parts = split(Blister { spots: strip(10, 12).union(strip(20, 30)), air: 72 })
  expect parts == [Blister { spots: strip(20, 30), air: 72 }]
}

test "so does a piece whose share would be only a speck" {
  (air, shares) = each((73, [73]), (74, [17, 57]))
  parts = split(Blister { spots: strip(10, 13).union(strip(20, 30)), air })
  expect parts.map(part => part.air) == shares
}

test "blisters with a line of paste between them stay apart" {
  var blisters: List<Blister> = [Blister { spots: strip(10, 20), air: 7 }]
  expect not merge_into(edit blisters, Blister { spots: strip(21, 30), air: 11 })
  expect blisters.map(blister => blister.air) == [7, 11]
}

test "blisters join along any side, but not at a corner" {
  for (other, does_join) in [
    (strip(10, 20, top: 47), true),
    (strip(10, 20, top: 53), true),
    (strip(5, 10), true),
    (strip(20, 25), true),
    (strip(10, 20, top: 54), false),
    (strip(20, 25, top: 53), false),
  ] {
    var blisters: List<Blister> = [Blister { spots: strip(10, 20), air: 7 }]
    expect merge_into(edit blisters, Blister { spots: other, air: 11 }) == does_join
    expect blisters.map(blister => blister.air) == if does_join { [18] } else { [7, 11] }
  }
}

test "a blister that bridges two others joins all three" {
  var blisters: List<Blister> = [
    Blister { spots: strip(10, 20), air: 7 },
    Blister { spots: strip(60, 70), air: 100 },
    Blister { spots: strip(25, 30), air: 11 },
  ]
  expect merge_into(edit blisters, Blister { spots: strip(20, 25), air: 13 })
  expect blisters.size == 2 and blisters[1] == Blister { spots: strip(10, 30), air: 31 }
}
