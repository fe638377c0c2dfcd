import ./circle { Circle }
import ./fixtures { drawn }
import ./space { direction, point }
import ./terrain { Cell }

test "the way goes round rocks in straight legs" {
  land = drawn(2.0, [".#.~", ".#..", "...."])
  route = Route.new(land, land.shore())
  expect route.metres_left(land, point(5.0, 1.0)) == some(0.0)
  expect route.metres_left(land, point(1.0, 1.0)) is some(metres)
    and metres.is_near(6.0 + 20.0.sqrt(), 1e-9)
}

test "there's no way from behind a wall, from a rock or from off the map" {
  land = drawn(1.0, [".#.~"])
  route = Route.new(land, land.shore())
  expect route.metres_left(land, point(each(0.5, 1.5, 9.0), 0.5)) is none
}

test "following the waypoints leads out of a dead end to the shore" {
  land = drawn(1.0, ["......~", ".####..", "....#..", ".####..", "......."])
  route = Route.new(land, land.shore())
  var at = point(3.9, 2.1)
  for _ in 0..150 {
    next = at + direction(at, route.waypoint(land, at)) * 0.1
    expect land.can_walk(at, next)
    at = next
  }

  expect land.water_edge(at) is not none
}

test "distances over open ground are true at any angle" {
  land = Terrain.new(100, 100, 1.0, List.filled(10_000, Cell {}))
  from = point(99.5, F64(each(0..100)) + 0.5)
  metres = Route.new(land, [0]).metres_left(land, from) else panic("it's all open")
  expect metres.is_near(distance(from, point(0.5, 0.5)), 0.5)
}

const ring = Circle { centre: point(20.0, 20.0), radius: 10.0 }

// Returns the turns from the west of a square of open ground to the middle of its east side.
fn turns_across(bounds: Bounds, y: F64) -> List<Point>? {
  land = Terrain.new(40, 40, 1.0, List.filled(1600, Cell {}))
  Route.new(land, [20 * 40 + 39], bounds).turns(land, point(0.5, y))
}

test "a route keeps out of a circle, and is nearly as short as the tangents and the arc" {
  var at = point(0.5, 20.5), metres = 0.0
  for turn in turns_across(:outside(ring), at.y) else panic("there's room") {
    expect not ring.blocks(at, turn)
    metres += distance(at, turn)
    at = turn
  }

  expect at == point(39.5, 20.5) and 43.7 < metres < 44.3
}

test "a fence sends it round the other side, even if that's longer" {
  side = each(-1.0, 1.0)
  turns = turns_across(:one_side(ring, point(0.0, side)), 20.0 + side * 8.0) else panic("it's open")
  expect turns.any(turn => (turn.y - 20.0) * side < -9.0)
}

test "there's no way past a circle that spans the map" {
  expect turns_across(:outside(Circle { ..ring, radius: 20.1 }), 0.5) is none
}

test "a gap beside the circle is found, though no cell's centre is in it" {
  expect turns_across(:outside(Circle { ..ring, radius: 19.8 }), 0.5) is not none
}

test "a search can stop a little past a cell" {
  land = Terrain.new(40, 1, 1.0, List.filled(40, Cell {}))
  route = Route.new(land, [0], as_far_as: 10)
  expect route.reaches(12) and not route.reaches(30)
}
