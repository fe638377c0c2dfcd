// The shortest way on foot to a goal, from everywhere on the map.

import ./space { Point }
import ./terrain { Terrain }

// For each cell, the way on from it, or none if it's cut off from the goals.
pub type Route { legs: List<Leg?> }

// A goal's next cell is itself.
type Leg { metres_left: F64, next: Int }

type Reached { cell: Int, leg: Leg }

fn is_nearer(a: Reached, b: Reached) -> Bool { a.leg.metres_left < b.leg.metres_left }

const moves: [(Int, Int); 8] = [
  (1, 0),
  (0, 1),
  (-1, 0),
  (0, -1),
  (1, 1),
  (-1, 1),
  (-1, -1),
  (1, -1),
]

// Finds the way to the nearest of some open cells, by Dijkstra's algorithm.
pub fn Route.new(land: Terrain, goals: [Int]) -> Route {
  var legs: List<Leg?> = List.filled(land.cells.size, none), frontier = Heap<Reached>()
  for cell in goals {
    frontier.push(Reached { cell, leg: Leg { metres_left: 0.0, next: cell } }, is_nearer)
  }

  while frontier.pop(is_nearer) is some(reached) {
    if legs[reached.cell] is not none { continue }
    legs[reached.cell] = reached.leg
    for move in moves {
      cell = moved(land, reached.cell, move) else continue
      if legs[cell] is not none { continue }
      metres_left = reached.leg.metres_left + land.cell_size * F64(move.0).hypot(F64(move.1))
      frontier.push(Reached { cell, leg: Leg { metres_left, next: reached.cell } }, is_nearer)
    }
  }

  Route { legs }
}

// A diagonal move needs both cells beside it to be open too, so that it cuts no corner.
fn moved(land: Terrain, cell: Int, move: (Int, Int)) -> Int? {
  _ = try land.neighbour(cell, (move.0, 0), :open)
  _ = try land.neighbour(cell, (0, move.1), :open)
  land.neighbour(cell, move, :open)
}

// Returns how far it is from a point's cell to the goal, or none if there's no way.
pub fn Route.metres_left(self, land: Terrain, from: Point) -> F64? {
  @legs[try land.index(from)]?.metres_left
}

// Returns a point further along the way, which can be walked to in a straight line. It looks well
// ahead where it can, so that animals don't trace the grid.
pub fn Route.waypoint(self, land: Terrain, from: Point) -> Point {
  cell = land.index(from) else panic("animals stay on the map")
  for count in [12, 4] {
    ahead = land.centre(@cell_ahead(cell, count))
    if land.can_walk(from, ahead) { return ahead }
  }

  land.centre(@cell_ahead(cell, 1))
}

fn Route.cell_ahead(self, from: Int, count: Int) -> Int {
  var cell = from
  for _ in 0..count {
    cell = @legs[cell]?.next else panic("animals can't walk to where they're cut off")
  }

  cell
}
