// Why `all_along` tests each cell that a line is over, and no other, despite rounding.

part of terrain

spec fn passes_at(cell: Cell, share: F64, passes: fn(Cell, F64, F64) -> Bool) -> Bool {
  any enters: F64 {
    any leaves: F64 {
      0.0 <= enters <= share <= leaves <= end_share and passes(cell, enters, leaves)
    }
  }
}

// Each point of the line that's short of a share of it is in a stretch that has passed.
spec fn passes_before(
  land: Terrain,
  line: Line,
  share: F64,
  passes: fn(Cell, F64, F64) -> Bool,
) -> Bool {
  every spot: Spot {
    if line.is_over(spot, hair) and spot.share < share {
      passes_at(land.cell_at(spot), spot.share, passes)
    }
  }
}

spec fn all_near_pass(land: Terrain, line: Line, passes: fn(Cell, F64, F64) -> Bool) -> Bool {
  every a: Spot {
    every b: Spot {
      if line.is_over(a, -hair)
          and line.is_over(b, -hair)
          and a.column == b.column
          and a.row == b.row {
        passes(land.cell_at(a), a.share, b.share)
      }
    }
  }
}

spec fn Crossings.cell(self, run: Run) -> Int {
  if @sign > 0 { run.last() - @left } else { run.last() + @left }
}

// The walk is in the right cell at a share of the line, and `next` is where the line leaves it. The
// error in that grows with each cell.
spec fn Crossings.follows(self, run: Run, share: F64) -> Bool {
  opaque
  (cell, done) = (@cell(run), (run.last() - run.first()).abs() - @left)
  run.is_ordinary()
    and @sign == (run.last() - run.first()).sign()
    and @left >= 0
    and 0 <= done < 65_536
    and 0 <= cell < Int(run.size)
    and 0.0 <= share <= end_share
    and (@sign <= 0 or run.at(share) >= F64(cell) - 1e-5)
    and (@sign >= 0 or run.at(share) <= F64(cell + 1) + 1e-5)
    and (@left == 0
      or (share <= @next <= end_share
        and identical(@gap, 1.0 / (run.to - run.from).abs())
        and (run.at(@next) - F64(if @sign > 0 { cell + 1 } else { cell })).abs()
          <= F64(done + 1) * 1e-10))
}

proof fn starts(run: Run) {
  require run.is_ordinary()

  claim Crossings.new(run.from, run.to, run.first(), run.last()).follows(run, 0.0)
  claim Crossings.new(run.from, run.to, run.first(), run.last()).cell(run) == run.first()

  ends_are_in_cells(run)
  if run.first() != run.last() {
    first_crossing(
      run.from,
      run.to,
      F64(if run.last() > run.first() { run.first() + 1 } else { run.first() }),
    )
  }
}

proof fn stays(walk: Crossings, run: Run, enters: F64, share: F64) {
  require walk.follows(run, enters),
    enters <= share <= end_share,
    walk.left == 0 or share <= walk.next

  claim walk.follows(run, share) and run.is_over(share, walk.cell(run), -hair)
  claim every cell: Int {
    if run.is_over(share, cell, hair) { cell == walk.cell(run) }
  }

  ends_are_in_cells(run)
  moves_one_way(run, 0.0, share)
  moves_one_way(run, enters, share)
  if walk.left > 0 {
    moves_one_way(run, share, walk.next)
  } else {
    moves_one_way(run, share, end_share)
  }

  prove F64(walk.cell(run)) - 8e-5 <= run.at(share) <= F64(walk.cell(run) + 1) + 8e-5
  prove 0 <= walk.cell(run) < Int(run.size)
  is_only_cell(run, share, walk.cell(run))
}

proof fn crosses(walk: Crossings, run: Run) {
  require walk.left > 0, walk.follows(run, walk.next)

  claim Crossings { ..walk, left: walk.left - 1, next: walk.next + walk.gap }.follows(
    run, walk.next,
  )
  claim Crossings { ..walk, left: walk.left - 1, next: walk.next + walk.gap }.cell(run)
    == walk.cell(run) + walk.sign

  ends_are_in_cells(run)
  done = (run.last() - run.first()).abs() - walk.left
  (cell, later) =
    (walk.cell(run), Crossings { ..walk, left: walk.left - 1, next: walk.next + walk.gap })
  prove later.cell(run) == cell + walk.sign
    and 0 <= later.cell(run) < Int(run.size)
    and 0 <= done < 65_535
  prove (run.at(walk.next) - F64(if walk.sign > 0 { cell + 1 } else { cell })).abs() <= 7e-6
  prove if walk.sign > 0 {
    run.at(walk.next) >= F64(later.cell(run)) - 1e-5
  } else {
    run.at(walk.next) <= F64(later.cell(run) + 1) + 1e-5
  }

  if walk.left > 1 {
    prove identical(walk.gap, 1.0 / (run.to - run.from).abs())
    if walk.sign > 0 {
      next_crossing_up(run.from, run.to, walk.cell(run) + 1, walk.next, done)
    } else {
      next_crossing_down(run.from, run.to, walk.cell(run), walk.next, done)
    }
  }
}

proof fn through_cell(
  land: Terrain,
  line: Line,
  across: Crossings,
  up: Crossings,
  enters: F64,
  leaves: F64,
  passes: fn(Cell, F64, F64) -> Bool,
) {
  require across.follows(line.x, enters), up.follows(line.y, enters), enters <= leaves <= end_share
  require across.left == 0 or leaves <= across.next, up.left == 0 or leaves <= up.next

  spec (column, row) = (across.cell(line.x), up.cell(line.y))
  claim across.follows(line.x, leaves) and up.follows(line.y, leaves)
  claim if all_near_pass(land, line, passes) { passes(land.cell_in(column, row), enters, leaves) }
  claim if passes_before(land, line, enters, passes)
      and passes(land.cell_in(column, row), enters, leaves) {
    passes_before(land, line, leaves, passes)
  }

  stays(across, line.x, enters, enters)
  stays(up, line.y, enters, enters)
  stays(across, line.x, enters, leaves)
  stays(up, line.y, enters, leaves)
  prove line.is_over(Spot { share: enters, column, row }, -hair)
    and line.is_over(Spot { share: leaves, column, row }, -hair)
  prove every spot: Spot {
    if line.is_over(spot, hair) and enters <= spot.share <= leaves {
      spot.column == column and spot.row == row
    }
  } by {
    stays(across, line.x, enters, spot.share)
    stays(up, line.y, enters, spot.share)
  }
}

proof fn through_last_cell(
  land: Terrain,
  line: Line,
  across: Crossings,
  up: Crossings,
  enters: F64,
  passes: fn(Cell, F64, F64) -> Bool,
) {
  require across.follows(line.x, enters), up.follows(line.y, enters), across.left == 0, up.left == 0

  spec (column, row) = (across.cell(line.x), up.cell(line.y))
  claim if all_near_pass(land, line, passes) { passes(land.cell_in(column, row), enters, 1.0) }
  claim if passes_before(land, line, enters, passes)
      and passes(land.cell_in(column, row), enters, 1.0) {
    passes_before(land, line, 2.0, passes)
  }

  ends_are_in_cells(line.x)
  ends_are_in_cells(line.y)
  prove column == line.x.last() and row == line.y.last()
  is_only_cell(line.x, 1.0, column)
  is_only_cell(line.y, 1.0, row)
  stays(across, line.x, enters, enters)
  stays(up, line.y, enters, enters)
  prove line.is_over(Spot { share: enters, column, row }, -hair)
    and line.is_over(Spot { share: 1.0, column, row }, -hair)
  prove every spot: Spot {
    if line.is_over(spot, hair) and enters <= spot.share {
      spot.column == column and spot.row == row
    }
  } by {
    stays(across, line.x, enters, spot.share)
    stays(up, line.y, enters, spot.share)
  }
}

proof fn nearly_crosses(walk: Crossings, run: Run, share: F64) {
  require walk.follows(run, share), walk.left > 0, (walk.next - share).abs() <= 1.1e-9

  claim run.is_over(share, walk.cell(run) + walk.sign, -hair)
}

proof fn by_corner(
  land: Terrain,
  line: Line,
  across: Crossings,
  up: Crossings,
  share: F64,
  passes: fn(Cell, F64, F64) -> Bool,
) {
  require across.follows(line.x, share), up.follows(line.y, share), across.left > 0, up.left > 0
  require (across.next - up.next).abs() < 1e-9, share == across.next or share == up.next

  spec (column, row) = (across.cell(line.x), up.cell(line.y))
  claim if all_near_pass(land, line, passes) {
    passes(land.cell_in(column + across.sign, row), share, share)
      and passes(land.cell_in(column, row + up.sign), share, share)
  }

  stays(across, line.x, share, share)
  stays(up, line.y, share, share)
  nearly_crosses(across, line.x, share)
  nearly_crosses(up, line.y, share)
  prove line.is_over(Spot { share, column: column + across.sign, row }, -hair)
  prove line.is_over(Spot { share, column, row: row + up.sign }, -hair)
}

proof fn ends_are_in_cells(run: Run) {
  require run.is_ordinary()

  claim 0 <= run.first() < Int(run.size) and F64(run.first()) <= run.from < F64(run.first() + 1)
  claim 0 <= run.last() < Int(run.size) and F64(run.last()) <= run.to < F64(run.last() + 1)
  claim run.at(0.0) == run.from and (run.at(1.0) - run.to).abs() <= 1e-9
  claim (run.at(end_share) - run.to).abs() <= 7e-5
}

proof fn moves_one_way(run: Run, a: F64, b: F64) {
  require 0.0 <= run.from <= 65_536.0, 0.0 <= run.to <= 65_536.0, 0.0 <= a <= b <= 2.0

  claim if run.from <= run.to { run.at(a) <= run.at(b) } else { run.at(a) >= run.at(b) }
}

proof fn first_crossing(from: F64, to: F64, grid_line: F64) {
  require 0.0 <= from <= 65_536.0, 0.0 <= to <= 65_536.0, (to - from).abs() >= 1e-9
  require from <= grid_line <= to or to <= grid_line <= from

  claim (from + (grid_line - from) / (to - from) * (to - from) - grid_line).abs() <= 1e-10
  claim 0.0 <= (grid_line - from) / (to - from) <= end_share
}

proof fn next_crossing_up(from: F64, to: F64, grid_line: Int, next: F64, done: Int) {
  require 0.0 <= from,
    to <= 65_536.0,
    0 <= done <= 65_536,
    0 <= grid_line <= 65_536,
    0.0 <= next <= 2.0
  require from <= F64(grid_line - done), F64(grid_line + 1) <= to
  require (from + next * (to - from) - F64(grid_line)).abs() <= F64(done + 1) * 1e-10

  spec later = next + 1.0 / (to - from).abs()
  claim (from + later * (to - from) - F64(grid_line + 1)).abs() <= F64(done + 2) * 1e-10
  claim next <= later <= end_share
}

proof fn next_crossing_down(from: F64, to: F64, grid_line: Int, next: F64, done: Int) {
  require 0.0 <= to,
    from <= 65_536.0,
    0 <= done <= 65_536,
    0 <= grid_line <= 65_536,
    0.0 <= next <= 2.0
  require from >= F64(grid_line + done), F64(grid_line - 1) >= to
  require (from + next * (to - from) - F64(grid_line)).abs() <= F64(done + 1) * 1e-10

  spec later = next + 1.0 / (to - from).abs()
  claim (from + later * (to - from) - F64(grid_line - 1)).abs() <= F64(done + 2) * 1e-10
  claim next <= later <= end_share
}

proof fn is_lowest_at_an_end(start: F64, rise: F64, share: F64) {
  require start.abs() <= 1e5, rise.abs() <= 1e5, 0.0 <= share <= 2.0

  claim is_between_ends(start, rise, share)
}

spec fn is_between_ends(start: F64, rise: F64, share: F64) -> Bool {
  (every enters: F64 {
    if rise > 0.0 and 0.0 <= enters <= share { start + rise * enters <= start + rise * share }
  })
    and every leaves: F64 {
      if rise <= 0.0 and share <= leaves <= 2.0 { start + rise * leaves <= start + rise * share }
    }
}

proof fn is_only_cell(run: Run, share: F64, cell: Int) {
  require 0 <= cell < Int(run.size), F64(cell) - 8e-5 <= run.at(share) <= F64(cell + 1) + 8e-5

  claim run.is_over(share, cell, -hair)
  claim every other: Int {
    if run.is_over(share, other, hair) { other == cell }
  }

  prove every other: Int {
    if run.is_over(share, other, hair) { other == cell }
  } by {
    cells_are_apart(run.at(share), cell, other)
  }
}

proof fn cells_are_apart(at: F64, cell: Int, other: Int) {
  require 0 <= cell < 65_536, 0 <= other < 65_536
  require F64(cell) - 8e-5 <= at <= F64(cell + 1) + 8e-5,
    F64(other) + hair <= at <= F64(other + 1) - hair

  claim other == cell
}
