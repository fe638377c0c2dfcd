// Why a call was refused. A call that's refused changes nothing.
pub table Problem | message: Str {
  bad_grid        | "the terrain needs columns * rows cells, and at least one"
  bad_cell_size   | "a cell must be 0.1 to 1000 m wide"
  bad_cell        | "a cell's elevation and cover must be within 10 km of 0, and cover can't be negative"
}
