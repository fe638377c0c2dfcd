import ./terrain { Cell, Terrain }

// Builds a terrain from a drawing, whose first line is row 0.
pub fn drawn(cell_size: F64, lines: [Str]) -> Terrain {
  cells = lines.flat_map(line => line.bytes.map(cell_for))
  Terrain.new(u16(lines[0].size), u16(lines.size), cell_size, cells)
}

pub fn cell_for(symbol: u8) -> Cell {
  match symbol {
    '~' => Cell { surface: :water }
    '#' => Cell { surface: :blocked, cover: 4.0 }
    '"' => Cell { cover: 1.0 }
    '^' => Cell { elevation: 3.0 }
    else => Cell {}
  }
}
