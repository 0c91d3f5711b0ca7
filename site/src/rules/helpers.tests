import ./grid { Area, Spot, side, spot_count }
import ./paper { Layout, Paper }
import ./rooms { Room }

pub const old_wing: List<Room> = [:porch, :pantry, :landing, :study, :gallery]

pub fn spot(column: Int, row: Int) -> Spot { row * side + column }

pub fn evenly_pasted(paste: u8 = 40, layout: Layout = Layout {}) -> Paper {
  Paper(layout, List.filled(spot_count, paste))
}

// The only edge is on the right, past a band of hard paste that's ten spots wide.
pub const banded = Layout {
  woodwork: [
    Area { left: 0, top: 0, right: 7, bottom: 100 },
    Area { left: 0, top: 0, right: 100, bottom: 6 },
    Area { left: 0, top: 90, right: 100, bottom: 100 },
  ],
  hard_paste: [Area { left: 60, top: 0, right: 70, bottom: 100 }],
}

// A rectangle of spots, three rows high.
pub fn strip(from: Int, to: Int, top: Int = 50) -> Set<Spot> {
  var spots = Set<Spot>()
  for row in top..top + 3 {
    for column in from..to { spots.add(spot(column, row)) }
  }

  spots
}
