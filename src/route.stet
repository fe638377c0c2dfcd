// The shortest way on foot to a goal, from everywhere on the map.

import ./bounds { Bounds }
import ./space { Point, distance }
import ./terrain { Terrain }

// For each cell, the way on from it, or none if it's cut off from the goals.
pub type Route { pub readonly bounds: Bounds, legs: List<Leg?> }

// The way from a cell goes in a straight line to the cell `turn`. `next` is a neighbour that's on
// the way too. At a goal, both are the goal itself.
type Leg { metres_left: F64, turn: Int, next: Int }

// A leg is at most this many cells long, which limits the cost of testing it.
const longest_leg = 24.0

// A search that stops early goes on for this many cells' widths first, to take in the neighbours.
const overrun = 8.0

type Reached { cell: Int, leg: Leg }

fn is_nearer(a: Reached, b: Reached) -> Bool { a.leg.metres_left < b.leg.metres_left }

const moves: [(Int, Int); 8] = [
  (1, 0),
  (0, 1),
  (-1, 0),
  (0, -1),
  (1, 1),
  (-1, 1),
  (-1, -1),
  (1, -1),
]

// Finds the way to the nearest of some open cells, by Dijkstra's algorithm with straight legs at
// any angle (Theta*). Steps along the grid would overstate distances, and so lost time, by up to
// 8%. It leaves out the cells that are much further from a goal than the cell `as_far_as` is.
pub fn Route.new(
  land: Terrain,
  goals: [Int],
  bounds: Bounds = :anywhere,
  as_far_as: Int? = none,
) -> Route {
  var legs: List<Leg?> = List.filled(land.cells.size, none), frontier = Heap<Reached>()
  var shortest = List.filled(land.cells.size, F64.infinity()), furthest = F64.infinity()
  for cell in goals {
    frontier.push(
      Reached { cell, leg: Leg { metres_left: 0.0, turn: cell, next: cell } },
      is_nearer,
    )
  }

  while frontier.pop(is_nearer) is some(reached) {
    if legs[reached.cell] is not none { continue }
    if reached.leg.metres_left > furthest { break }
    if as_far_as == some(reached.cell) {
      furthest = reached.leg.metres_left + overrun * land.cell_size
    }

    legs[reached.cell] = reached.leg
    (near, far) = (bounds.point_in(land, reached.cell), bounds.point_in(land, reached.leg.turn))
    beyond_far = leg_at(legs, reached.leg.turn).metres_left
    for move in moves {
      cell = moved(land, reached.cell, move) else continue
      if legs[cell] is not none { continue }

      // Most offers are no better than an earlier one even if the line is clear, so skip testing
      // it.
      from = bounds.point_in(land, cell)
      to_far = distance(from, far)
      if to_far + beyond_far >= shortest[cell] or not bounds.allow(from, near) { continue }

      // It goes straight to where the neighbour's leg goes if it can, and otherwise to the
      // neighbour.
      leg = if to_far <= longest_leg * land.cell_size and bounds.can_walk(land, from, far) {
        Leg { metres_left: to_far + beyond_far, turn: reached.leg.turn, next: reached.cell }
      } else {
        Leg {
          metres_left: distance(from, near) + reached.leg.metres_left,
          turn: reached.cell,
          next: reached.cell,
        }
      }

      if leg.metres_left >= shortest[cell] { continue }
      shortest[cell] = leg.metres_left
      frontier.push(Reached { cell, leg }, is_nearer)
    }
  }

  Route { bounds, legs }
}

// Returns which cells a route to a goal would reach, for much less than finding it costs.
pub fn cells_joined_to(land: Terrain, goal: Int, bounds: Bounds) -> List<Bool> {
  var joined = List.filled(land.cells.size, false), waiting: List<Int> = [goal]
  joined[goal] = true
  while waiting.pop() is some(reached) {
    near = bounds.point_in(land, reached)
    for move in moves {
      cell = land.neighbour(reached, move, :open) else continue
      if joined[cell] or moved(land, reached, move) is none { continue }
      if not bounds.allow(bounds.point_in(land, cell), near) { continue }
      joined[cell] = true
      waiting.push(cell)
    }
  }

  joined
}

fn Route.metres_by(self, land: Terrain, from: Point, turn: Int) -> F64 {
  distance(from, @bounds.point_in(land, turn)) + leg_at(@legs, turn).metres_left
}

fn leg_at(legs: [Leg?], cell: Int) -> Leg {
  legs[cell] else panic("the cell has a way to the goal")
}

// A diagonal move needs both cells beside it to be open too, so that it cuts no corner.
fn moved(land: Terrain, cell: Int, move: (Int, Int)) -> Int? {
  _ = try land.neighbour(cell, (move.0, 0), :open)
  _ = try land.neighbour(cell, (0, move.1), :open)
  land.neighbour(cell, move, :open)
}

// Returns how far it is to the goal, which is 0 anywhere in its cell, or none if there's no way.
pub fn Route.metres_left(self, land: Terrain, from: Point) -> F64? {
  cell = try land.index(from)
  leg = try @legs[cell]
  if leg.turn == cell { 0.0 } else { @metres_by(land, from, leg.turn) }
}

// Returns a point further along a route that may go anywhere, with a straight way to it.
pub fn Route.waypoint(self, land: Terrain, from: Point) -> Point {
  leg = leg_at(@legs, land.index(from) else panic("animals stay on the map"))
  for ahead in [leg_at(@legs, leg.turn).turn, leg.turn] {
    if land.can_walk(from, land.centre(ahead)) { return land.centre(ahead) }
  }

  land.centre(leg.next)
}

// The same for a route with bounds, or none if there's no way on from here.
pub fn Route.waypoint_in_bounds(self, land: Terrain, from: Point) -> Point? {
  @bounds.point_in(land, try @cell_ahead(land, from))
}

// Returns the points that the rest of the way goes by, up to its goal's, or none if there's no way.
pub fn Route.turns(self, land: Terrain, from: Point) -> List<Point>? {
  var cell = try @cell_ahead(land, from), turns = List<Point>()
  loop {
    turns.push(@bounds.point_in(land, cell))
    if @is_goal(cell) { return turns }
    cell = leg_at(@legs, cell).turn
  }
}

pub fn Route.reaches(self, cell: Int) -> Bool { @legs[cell] is not none }

pub fn Route.is_goal(self, cell: Int) -> Bool { @legs[cell]?.turn == some(cell) }

// Bounds can cut a point off from its own cell's way, so this tries those of the cells around too.
fn Route.cell_ahead(self, land: Terrain, from: Point) -> Int? {
  here = try land.index(from)
  var cells = List<Int>()
  cells.reserve(3 * 9)  // Each of nine cells offers three.
  for rows in -1..=1 {
    for columns in -1..=1 {
      near = land.neighbour(here, (columns, rows), :open) else continue
      leg = @legs[near] else continue
      for cell in [leg_at(@legs, leg.turn).turn, leg.turn, near] { cells.push_unique(cell) }
    }
  }

  cells.retain(cell => {
    to = @bounds.point_in(land, cell)
    @bounds.allow(from, to) and (to != from or @is_goal(cell))
  })

  // The ground is tested last, since that costs the most.
  while cells.find_min_by(cell => @metres_by(land, from, cell)) is some(position) {
    best = cells.remove(position)
    if land.can_walk(from, @bounds.point_in(land, best)) { return best }
  }

  none
}
