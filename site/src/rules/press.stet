// How a thumb or a scraper bears down on the paper.
import ./grid { Point, Spot, center_of }

const full_weight = 900

// The weight is greatest along a line through `center`, and fades to nothing at `reach` from it.
// The line runs `half_width` each way along `across`. A thumb's is short, and a scraper's is long.
pub data Press {
  center: Point,
  reach: F64,
  across: Point = Point { x: 1.0, y: 0.0 },
  half_width: F64 = 0.0,
  is_scraper: Bool = false,
}

pub fn Press.nearest_to(self, point: Point) -> Point {
  along = point.minus(@center).dot(@across).clamp(-@half_width, @half_width)
  @center.plus(@across.times(along))
}

pub fn Press.weight_at(self, spot: Spot) -> Int {
  point = center_of(spot)
  nearness = 1.0 - point.distance_to(@nearest_to(point)) / @reach
  (F64(full_weight) * nearness * nearness.abs()).to_int_clamped(0, full_weight)
}

test "a blade presses evenly along its width, and less further off" {
  blade = Press { center: Point(50.5, 50.5), reach: 6.0, half_width: 10.0 }
  expect [5040, 5050, 5060].map(spot => blade.weight_at(spot)) == [900, 900, 900]
  expect [5063, 5350, 5650, 9000].map(spot => blade.weight_at(spot)) == [225, 225, 0, 0]
}

test "a blade bears on every spot that's well within its reach, and on none beyond it" {
  across = each(Point(1.0, 0.0), Point(0.0, -1.0), Point(0.6, 0.8))
  blade = Press { center: Point(30.0, 70.0), reach: 7.0, across, half_width: 12.0 }
  line = List.filled_by(97, step => blade.center.plus(across.times(F64(step - 48) / 4.0)))
  for spot in 0..grid.spot_count {
    (x, y) = (F64(spot % 100) + 0.5, F64(spot / 100) + 0.5)
    gap = line.map(point => (point.x - x).hypot(point.y - y)).min() else panic("there's a line")
    if gap < 6.7 { expect blade.weight_at(spot) > 0 }
    if gap > 7.0 { expect blade.weight_at(spot) == 0 }
  }
}
