// What it means for a line to be over a cell, or above it, for the terrain's claims.

part of terrain

// The claims leave open what a line does within this share of a cell's width from its edge.
const hair = 1e-4

// How far past a line's end a share of it can be rounded.
const end_share = 1.0 + 1e-9

// A line's extent on one axis, in cells, on a map that's `size` cells long.
data Run { from: F64, to: F64, size: u16 }

data Line { x: Run, y: Run }

// The point that's a share of the way along a line, and a cell that it may be over.
data Spot { share: F64, column: Int, row: Int }

spec fn Terrain.line(self, from: Point, to: Point) -> Line {
  Line {
    x: Run { from: from.x / @cell_size, to: to.x / @cell_size, size: @columns },
    y: Run { from: from.y / @cell_size, to: to.y / @cell_size, size: @rows },
  }
}

spec fn Run.at(self, share: F64) -> F64 { @from + share * (@to - @from) }

spec fn Run.is_over(self, share: F64, cell: Int, margin: F64) -> Bool {
  0 <= cell < Int(@size) and F64(cell) + margin <= @at(share) <= F64(cell + 1) - margin
}

// A margin shrinks the cell, or widens it if it's negative.
spec fn Line.is_over(self, spot: Spot, margin: F64) -> Bool {
  0.0 <= spot.share <= (if margin > 0.0 { 1.0 } else { end_share })
    and @x.is_over(spot.share, spot.column, margin)
    and @y.is_over(spot.share, spot.row, margin)
}

spec fn Run.first(self) -> Int { @from.to_int() else 0 }

spec fn Run.last(self) -> Int { @to.to_int() else 0 }

// It's on the map, and doesn't get from one cell to the next in under a billionth of their width.
spec fn Run.is_ordinary(self) -> Bool {
  0.0 <= @from < F64(@size)
    and 0.0 <= @to < F64(@size)
    and (@first() == @last() or (@to - @from).abs() >= 1e-9)
}

spec fn Line.is_ordinary(self) -> Bool { @x.is_ordinary() and @y.is_ordinary() }

spec fn Terrain.cell_at(self, spot: Spot) -> Cell { @cell_in(spot.column, spot.row) }

spec fn Terrain.cell_in(self, column: Int, row: Int) -> Cell {
  index = row * Int(@columns) + column
  if 0 <= index < @cells.size { @cells[index] } else { Cell {} }
}

spec fn Terrain.altitude(self, view: Viewpoint) -> F64 {
  @cell_in(
    (view.at.x / @cell_size).to_int() else 0,
    (view.at.y / @cell_size).to_int() else 0,
  ).elevation + view.height
}

// This is so for any height that the library accepts.
spec fn Terrain.is_in_air(self, view: Viewpoint) -> Bool {
  @altitude(view).abs() <= 2.0 * max_height
}

spec fn Terrain.is_above(self, from: Viewpoint, to: Viewpoint, spot: Spot) -> Bool {
  @altitude(from) + (@altitude(to) - @altitude(from)) * spot.share
    >= @cell_at(spot).elevation + @cell_at(spot).cover
}
