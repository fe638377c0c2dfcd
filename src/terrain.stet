// The ground: where an animal can walk, and what can be seen from where.

part lines, line_proofs

import ./problem { Problem }
import ./space { Point, Viewpoint, distance, point }

// Animals walk only on open ground, and drink from its edge with water. They ignore slopes, so mark
// steep ground as blocked.
pub type Surface = open | water | blocked

// One square of the map, which is flat on top.
pub data Cell {
  surface: Surface = :open,
  // The height of the ground or the water, in metres.
  elevation: F64 = 0.0,
  // The height of the grass, bush or rock that stands on it. Nothing is seen through that.
  cover: F64 = 0.0,
}

// A grid whose corner is at (0, 0). Its cells go row by row, with x along a row.
pub type Terrain {
  pub readonly columns: u16,
  pub readonly rows: u16,
  pub readonly cell_size: F64,
  pub readonly cells: List<Cell>,
} where cells.size == Int(columns) * Int(rows)
  claim @cell_size > 0.0

pub const max_height = 10_000.0

pub fn Terrain.new(columns: u16, rows: u16, cell_size: F64, cells: [Cell]) -> Terrain {
  if cells.is_empty() or cells.size != Int(columns) * Int(rows) { fail Problem.bad_grid }
  if not 0.1 <= cell_size <= 1000.0 { fail Problem.bad_cell_size }
  if not cells.all(cell => cell.elevation.abs() <= max_height and 0.0 <= cell.cover <= max_height) {
    fail Problem.bad_cell
  }

  Terrain { columns, rows, cell_size, cells }
}

// Returns the column and row of a point, or none if it's off the map.
fn Terrain.square(self, at: Point) -> (Int, Int)? {
  (x, y) = (at.x / @cell_size, at.y / @cell_size)
  if not (0.0 <= x < F64(@columns) and 0.0 <= y < F64(@rows)) { return none }
  (try x.to_int(), try y.to_int())
}

// Returns the position in `cells` of the cell that a point is in, or none if it's off the map.
pub fn Terrain.index(self, at: Point) -> Int? {
  (column, row) = try @square(at)
  row * Int(@columns) + column
}

pub fn Terrain.contains(self, at: Point) -> Bool { @index(at) is not none }

pub fn Terrain.is_open(self, at: Point) -> Bool {
  @index(at) is some(index) and @cells[index].surface == :open
}

pub fn Terrain.elevation(self, at: Point) -> F64 {
  @cells[@index(at) else panic("the point is on the map")].elevation
}

pub fn Terrain.centre(self, index: Int) -> Point {
  point(F64(index % Int(@columns)) + 0.5, F64(index / Int(@columns)) + 0.5) * @cell_size
}

// Returns how far it is from a point to the edge of its cell, in a direction.
pub fn Terrain.metres_to_edge(self, from: Point, way: Point) -> F64 {
  offset = @centre(@index(from) else panic("the point is on the map")) - from
  half = @cell_size / 2.0
  var metres = F64.infinity()
  for (to_centre, share) in [(offset.x, way.x), (offset.y, way.y)] {
    if share > 0.0 { metres = min(metres, (to_centre + half) / share) }
    if share < 0.0 { metres = min(metres, (to_centre - half) / share) }
  }

  // A point that's on the edge may be rounded to either side of it.
  max(metres, 0.0)
}

pub const sides: [(Int, Int); 4] = [(1, 0), (0, 1), (-1, 0), (0, -1)]

// Returns the cell that's some columns and rows away from another, if it has the given surface.
pub fn Terrain.neighbour(self, index: Int, offset: (Int, Int), surface: Surface) -> Int? {
  (column, row) = (index % Int(@columns) + offset.0, index / Int(@columns) + offset.1)
  if not (0 <= column < Int(@columns) and 0 <= row < Int(@rows)) { return none }
  found = row * Int(@columns) + column
  if @cells[found].surface == surface { found } else { none }
}

// Returns the open cells that have water on one of their sides.
pub fn Terrain.shore(self) -> List<Int> {
  var shore = List<Int>()
  for index, cell in @cells {
    if cell.surface == :open and sides.any(side => @neighbour(index, side, :water) is not none) {
      shore.push(index)
    }
  }

  shore
}

// Returns the nearest point of water at the sides of a point's cell, or none if it's not a shore.
pub fn Terrain.water_edge(self, at: Point) -> Point? {
  index = try @index(at)
  half = point(0.5, 0.5) * @cell_size
  edges = sides.filter_map(side => {
    water = @centre(try @neighbour(index, side, :water))
    some(at.max(water - half).min(water + half))
  })

  edges.min_by(edge => distance(at, edge))
}

// Returns whether the straight line between two points is all on open ground.
pub fn Terrain.can_walk(self, from: Point, to: Point) -> Bool {
  spec line = @line(from, to)

  claim if result and line.is_ordinary() {
    every spot: Spot {
      if line.is_over(spot, hair) { @cell_at(spot).surface == :open }
    }
  }

  @all_along(from, to, (cell, _, _) => cell.surface == :open)
}

// Returns whether the straight line between two viewpoints clears the ground and its cover.
pub fn Terrain.is_clear(self, from: Viewpoint, to: Viewpoint) -> Bool {
  spec line = @line(from.at, to.at)

  // Nothing is seen through the ground or its cover, anywhere along the line.
  claim if result and line.is_ordinary() and @is_in_air(from) and @is_in_air(to) {
    every spot: Spot {
      if line.is_over(spot, hair) { @is_above(from, to, spot) }
    }
  }

  // Nothing else blocks a line.
  claim if line.is_ordinary() and @is_in_air(from) and @is_in_air(to) and every spot: Spot {
    if line.is_over(spot, -hair) { @is_above(from, to, spot) }
  } {
    result
  }

  start = @elevation(from.at) + from.height
  rise = @elevation(to.at) + to.height - start
  prove if line.is_ordinary() {
    identical(start, @altitude(from)) and identical(rise, @altitude(to) - start)
  }

  prove if line.is_ordinary() and @is_in_air(from) and @is_in_air(to) {
    start.abs() <= 1e5 and rise.abs() <= 1e5
  }

  prove every spot: Spot {
    if start.abs() <= 1e5 and rise.abs() <= 1e5 and 0.0 <= spot.share <= 1.0 {
      is_between_ends(start, rise, spot.share)
    }
  } by {
    is_lowest_at_an_end(start, rise, spot.share)
  }

  @all_along(from.at, to.at, (cell, enters, leaves) => {
    lowest = start + rise * if rise > 0.0 { enters } else { leaves }
    lowest >= cell.elevation + cell.cover
  })
}

// Tests each cell that a line crosses, with the fractions of the line at which it enters and leaves
// that cell. A line with an end off the map doesn't pass.
fn Terrain.all_along(self, from: Point, to: Point, passes: fn(Cell, F64, F64) -> Bool) -> Bool {
  spec line = @line(from, to)

  claim if result and line.is_ordinary() { passes_before(self, line, 2.0, passes) }
  claim if line.is_ordinary() and all_near_pass(self, line, passes) { result }

  (column, row) = @square(from) else return false
  (last_column, last_row) = @square(to) else return false
  var across = Crossings.new(from.x / @cell_size, to.x / @cell_size, column, last_column)
  var up = Crossings.new(from.y / @cell_size, to.y / @cell_size, row, last_row)
  var index = row * Int(@columns) + column, enters = 0.0

  proof if line.is_ordinary() {
    starts(line.x)
    starts(line.y)
  }

  while across.left > 0 or up.left > 0 {
    invariant if line.is_ordinary() {
      across.follows(line.x, enters)
        and up.follows(line.y, enters)
        and index == up.cell(line.y) * Int(@columns) + across.cell(line.x)
        and passes_before(self, line, enters, passes)
    }

    is_across = up.left == 0 or (across.left > 0 and across.next < up.next)
    leaves = if is_across { across.next } else { up.next }
    proof if line.is_ordinary() { through_cell(self, line, across, up, enters, leaves, passes) }
    if not passes(@cells[index], enters, leaves) { return false }

    // A line through a corner touches the cells on both sides. If rounding picked one, a line could
    // pass where a step along it didn't, and an animal would be stuck.
    if across.left > 0 and up.left > 0 and (across.next - up.next).abs() < 1e-9 {
      other_side = index + if is_across { up.sign * Int(@columns) } else { across.sign }
      proof if line.is_ordinary() { by_corner(self, line, across, up, leaves, passes) }
      if not passes(@cells[other_side], leaves, leaves) { return false }
    }

    proof if line.is_ordinary() {
      if is_across { crosses(across, line.x) } else { crosses(up, line.y) }
    }

    index += if is_across { across.cross() } else { up.cross() * Int(@columns) }
    enters = leaves
  }

  proof if line.is_ordinary() { through_last_cell(self, line, across, up, enters, passes) }
  passes(@cells[index], enters, 1.0)
}

// The grid lines that a line has still to cross on one axis. `next` and `gap` are fractions of it.
type Crossings { left: Int, sign: Int, next: F64, gap: F64 }

fn Crossings.new(from: F64, to: F64, first: Int, last: Int) -> Crossings {
  grid_line = F64(if last > first { first + 1 } else { first })
  Crossings {
    left: (last - first).abs(),
    sign: (last - first).sign(),
    next: (grid_line - from) / (to - from),
    gap: 1.0 / (to - from).abs(),
  }
}

// Crosses the next grid line, and returns which way that went.
fn Crossings.cross(edit self) -> Int {
  @left -= 1
  @next += @gap
  @sign
}
