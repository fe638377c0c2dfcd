// The shortest way on foot to a goal, from everywhere on the map.

import ./space { Point, distance }
import ./terrain { Terrain }

// For each cell, the way on from it, or none if it's cut off from the goals.
pub type Route { legs: List<Leg?> }

// The way from a cell goes in a straight line to the cell `turn`. `next` is a neighbour that's on
// the way too. At a goal, both are the goal itself.
type Leg { metres_left: F64, turn: Int, next: Int }

// A leg is at most this many cells long, which limits the cost of testing it.
const longest_leg = 24.0

type Reached { cell: Int, leg: Leg }

fn is_nearer(a: Reached, b: Reached) -> Bool { a.leg.metres_left < b.leg.metres_left }

const moves: [(Int, Int); 8] = [
  (1, 0),
  (0, 1),
  (-1, 0),
  (0, -1),
  (1, 1),
  (-1, 1),
  (-1, -1),
  (1, -1),
]

// Finds the way to the nearest of some open cells, by Dijkstra's algorithm with straight legs at
// any angle (Theta*). Steps along the grid would overstate distances, and so lost time, by up to
// 8%.
pub fn Route.new(land: Terrain, goals: [Int]) -> Route {
  var legs: List<Leg?> = List.filled(land.cells.size, none), frontier = Heap<Reached>()
  var shortest = List.filled(land.cells.size, F64.infinity())
  for cell in goals {
    frontier.push(
      Reached { cell, leg: Leg { metres_left: 0.0, turn: cell, next: cell } },
      is_nearer,
    )
  }

  while frontier.pop(is_nearer) is some(reached) {
    if legs[reached.cell] is not none { continue }
    legs[reached.cell] = reached.leg
    for move in moves {
      cell = moved(land, reached.cell, move) else continue
      if legs[cell] is not none { continue }

      // Most offers are no better than an earlier one even if the line is clear, so skip testing
      // it.
      if metres_by(land, legs, land.centre(cell), reached.leg.turn) >= shortest[cell] { continue }
      leg = leg_through(land, legs, cell, reached)
      if leg.metres_left >= shortest[cell] { continue }
      shortest[cell] = leg.metres_left
      frontier.push(Reached { cell, leg }, is_nearer)
    }
  }

  Route { legs }
}

// Goes straight to where the neighbour's leg goes if it can, and otherwise to the neighbour.
fn leg_through(land: Terrain, legs: [Leg?], cell: Int, neighbour: Reached) -> Leg {
  (from, far) = (land.centre(cell), land.centre(neighbour.leg.turn))
  is_straight = distance(from, far) <= longest_leg * land.cell_size and land.can_walk(from, far)
  turn = if is_straight { neighbour.leg.turn } else { neighbour.cell }
  Leg { metres_left: metres_by(land, legs, from, turn), turn, next: neighbour.cell }
}

fn metres_by(land: Terrain, legs: [Leg?], from: Point, turn: Int) -> F64 {
  distance(from, land.centre(turn)) + leg_at(legs, turn).metres_left
}

fn leg_at(legs: [Leg?], cell: Int) -> Leg {
  legs[cell] else panic("the cell has a way to the goal")
}

// A diagonal move needs both cells beside it to be open too, so that it cuts no corner.
fn moved(land: Terrain, cell: Int, move: (Int, Int)) -> Int? {
  _ = try land.neighbour(cell, (move.0, 0), :open)
  _ = try land.neighbour(cell, (0, move.1), :open)
  land.neighbour(cell, move, :open)
}

// Returns how far it is to the goal, which is 0 anywhere in its cell, or none if there's no way.
pub fn Route.metres_left(self, land: Terrain, from: Point) -> F64? {
  cell = try land.index(from)
  leg = try @legs[cell]
  if leg.turn == cell { 0.0 } else { metres_by(land, @legs, from, leg.turn) }
}

// Returns a point further along the way, which can be walked to in a straight line.
pub fn Route.waypoint(self, land: Terrain, from: Point) -> Point {
  leg = leg_at(@legs, land.index(from) else panic("animals stay on the map"))
  for ahead in [leg_at(@legs, leg.turn).turn, leg.turn] {
    if land.can_walk(from, land.centre(ahead)) { return land.centre(ahead) }
  }

  land.centre(leg.next)
}
