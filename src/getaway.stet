// A short walk round water or rocks, for an animal that they keep from heading away from a threat.

import ./bounds { Bounds }
import ./circle { Circle }
import ./space { Point, distance, point }
import ./terrain { Terrain }

// A getaway ends this many metres farther from the threat, and is never over this many nearer.
const least_gain = 5.0
const most_given_up = 5.0

// The ground is searched by squares, and cells that are wider than this many metres are divided.
const widest_square = 2.0

// Going by the squares lengthens a walk, so this is somewhat over the 40 m that the rule asks for.
const longest_walk = 40.0 + 2.0 * widest_square

// `turns` has the points that it has yet to go by, with the next one last. It's never empty.
pub type Getaway { from: Point, turns: List<Point> }

// A point that the search has walked to, straight from the one at `previous` among those it's done.
type Reached { square: (Int, Int), at: Point, walked: F64, to_gain: F64, previous: Int? }

fn is_likelier(a: Reached, b: Reached) -> Bool { a.walked + a.to_gain < b.walked + b.to_gain }

// Finds the shortest getaway, by A* with straight legs at any angle. Returns none if the animal is
// cornered.
pub fn Getaway.find(land: Terrain, from: Point, threat: Point) -> Getaway? {
  width = land.cell_size / (land.cell_size / widest_square).ceil()
  metres = distance(threat, from)
  bounds = clear_of(threat, metres)
  var done = List<Reached>(), frontier = Heap<Reached>(), shortest = Map<(Int, Int), F64>()
  var reached = Reached {
    square: square_at(from, width),
    at: from,
    walked: 0.0,
    to_gain: least_gain,
    previous: none,
  }

  while reached.to_gain > 0.0 {
    done.push(reached)
    (last, before) = (done.size - 1, reached.previous else 0)
    for rows in -1..=1 {
      for columns in -1..=1 {
        square = (reached.square.0 + columns, reached.square.1 + rows)
        at = far_corner(square, width, threat)
        if not land.is_open(at) { continue }

        // It skips the last turn if it can. The line is tested last, since that costs the most.
        to_gain = max(metres + least_gain - distance(threat, at), 0.0)
        for previous in [before, last] {
          walked = done[previous].walked + distance(done[previous].at, at)
          if walked >= (shortest.get(square) else longest_walk - to_gain) { break }
          if not bounds.can_walk(land, done[previous].at, at) { continue }
          shortest[square] = walked
          frontier.push(Reached { square, at, walked, to_gain, previous }, is_likelier)
        }
      }
    }

    reached = try frontier.pop(is_likelier)
    while shortest.get(reached.square) != some(reached.walked) {
      reached = try frontier.pop(is_likelier)
    }
  }

  var turns = List<Point>()
  while reached.previous is some(previous) {
    turns.push(reached.at)
    reached = done[previous]
  }

  Getaway { from, turns }
}

// Where a walk may go, if it starts some metres from the threat.
fn clear_of(threat: Point, metres: F64) -> Bounds {
  :outside(Circle { centre: threat, radius: metres - most_given_up })
}

fn square_at(at: Point, width: F64) -> (Int, Int) {
  (
    (at.x / width).to_int() else panic("animals stay on the map"),
    (at.y / width).to_int() else panic("animals stay on the map"),
  )
}

// Returns the point that walks go by in a square. If any of the square is far enough from the
// threat, then to within a hand's breadth, this is.
fn far_corner(square: (Int, Int), width: F64, threat: Point) -> Point {
  centre = point(F64(square.0) + 0.5, F64(square.1) + 0.5) * width
  centre + (centre - threat).map(metres => if metres < 0.0 { -0.45 } else { 0.45 }) * width
}

pub fn Getaway.ends_at(self, at: Point) -> Bool { @turns[0] == at }

// Returns the next point to walk straight to.
pub fn Getaway.waypoint(edit self, at: Point) -> Point {
  if @turns.size > 1 and @turns.last() == some(at) { _ = @turns.pop() }
  @turns[@turns.size - 1]
}

// Returns whether the rest of the walk still gets away from a vehicle, which may have moved.
pub fn Getaway.is_safe(self, at: Point, vehicle: Point) -> Bool {
  metres = min(distance(vehicle, @from), distance(vehicle, at))
  var start = at
  for _, turn in reverse @turns {
    if not clear_of(vehicle, metres).allow(start, turn) { return false }
    start = turn
  }

  distance(vehicle, start) > metres
}
