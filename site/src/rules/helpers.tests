import ./grid { Spot, side, spot_count }
import ./paper { Layout, Paper }

pub fn spot(column: Int, row: Int) -> Spot { row * side + column }

pub fn evenly_pasted(paste: u8 = 40, layout: Layout = Layout {}) -> Paper {
  Paper(layout, List.filled(spot_count, paste))
}

// A rectangle of spots, three rows high.
pub fn strip(from: Int, to: Int, top: Int = 50) -> Set<Spot> {
  var spots = Set<Spot>()
  for row in top..top + 3 {
    for column in from..to { spots.add(spot(column, row)) }
  }

  spots
}
