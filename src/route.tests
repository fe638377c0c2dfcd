import ./fixtures { drawn }
import ./space { direction, point }
import ./terrain { Cell }

test "the way goes round rocks in straight legs" {
  land = drawn(2.0, [".#.~", ".#..", "...."])
  route = Route.new(land, land.shore())
  expect route.metres_left(land, point(5.0, 1.0)) == some(0.0)
  expect route.metres_left(land, point(1.0, 1.0)) is some(metres)
    and metres.is_near(6.0 + 20.0.sqrt(), 1e-9)
}

test "there's no way from behind a wall, from a rock or from off the map" {
  land = drawn(1.0, [".#.~"])
  route = Route.new(land, land.shore())
  expect route.metres_left(land, point(each(0.5, 1.5, 9.0), 0.5)) is none
}

test "following the waypoints leads out of a dead end to the shore" {
  land = drawn(1.0, ["......~", ".####..", "....#..", ".####..", "......."])
  route = Route.new(land, land.shore())
  var at = point(3.9, 2.1)
  for _ in 0..150 {
    next = at + direction(at, route.waypoint(land, at)) * 0.1
    expect land.can_walk(at, next)
    at = next
  }

  expect land.water_edge(at) is not none
}

test "distances over open ground are true at any angle" {
  land = Terrain.new(100, 100, 1.0, List.filled(10_000, Cell {}))
  from = point(99.5, F64(each(0..100)) + 0.5)
  metres = Route.new(land, [0]).metres_left(land, from) else panic("it's all open")
  expect metres.is_near(distance(from, point(0.5, 0.5)), 0.5)
}
