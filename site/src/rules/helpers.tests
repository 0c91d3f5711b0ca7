import ./grid { Spot, side, spot_count }
import ./paper { Layout, Paper }

pub fn spot(column: Int, row: Int) -> Spot { row * side + column }

pub fn evenly_pasted(paste: u8 = 40, layout: Layout = Layout {}) -> Paper {
  Paper(layout, List.filled(spot_count, paste))
}
