import random
import ./family { toward }
import ./fixtures { cell_for, laid_out }
import ./space { point }
import /tests/support/rough { anywhere, pick, rough_terrain }

const ring = Circle { centre: point(100.0, 100.0), radius: 40.0 }
const east = point(190.0, 100.0)

// A square of 200 m.
fn ground(symbol_at: fn(Point) -> u8) -> Terrain {
  laid_out(50, 50, 4.0, at => cell_for(symbol_at(at)))
}

// Returns each step from a point to the end, or as far as there's a way.
fn steps_along(land: Terrain, way: Way, from: Point, speed: F64 = 5.0) -> List<Point> {
  var at = from, steps: List<Point> = [from], exit: Exit? = none
  while at != way.end {
    walk = way.walk_from(land, at, exit)
    exit = walk.exit
    next = toward(at, walk.waypoint(land, at) else break, speed)
    expect land.can_walk(at, next) and steps.size < 20_000
    expect way.circle.contains(at) or not way.circle.contains(next)
    steps.push(next)
    at = next
  }

  steps
}

fn found(land: Terrain, from: Point, ends: [Point]) -> Way {
  Way.find(land, ring, from, ends) else panic("there's a way")
}

test "the end is the one that's the shortest walk from where the animal comes out" {
  // The first is inside, and the second is nearer than the third only as the crow flies.
  ends = [point(70.0, 100.0), point(141.0, 100.0), point(30.0, 190.0)]
  expect found(ground(_ => '.'), point(95.0, 100.0), ends).end == ends[2]
}

test "the walk out is straight, or goes along whatever is in its way" {
  (shore, exit) = each((200.0, point(124.0, 132.0)), (108.0, point(108.0, 139.2)))
  land = ground(at => if at.x > shore { '~' } else { '.' })
  from = point(106.0, 108.0)
  steps = steps_along(land, found(land, from, [point(10.0, 10.0)]), from)
  expect steps.first_where(at => not ring.contains(at)) is some(out) and distance(out, exit) < 2.5
}

test "others pass on the first one's side, unless they're already past" {
  land = ground(_ => '.')
  way = found(land, point(50.0, 105.0), [east])
  (from, crosses_over) = each((point(50.0, 70.0), true), (point(110.0, 55.0), false))
  steps = steps_along(land, way, from)
  expect steps.last() == some(east) and steps.any(at => at.y > 139.0) == crosses_over
}

test "one that's walled off from that side can take the other" {
  land = ground(at => if at.x < 70.0 and 96.0 < at.y < 100.0 { '#' } else { '.' })
  (way, from) = (found(land, point(50.0, 105.0), [east]), point(50.0, 90.0))
  expect way.snag(land, from, none, only_waits: false) == some(:stranded)
  expect steps_along(land, way.by_either_side(land), from).last() == some(east)
}

test "there's no way through a gorge that the circle fills" {
  land = ground(at => if (at.y - 100.0).abs() > 20.0 { '#' } else { '.' })
  expect Way.find(land, ring, point(each(20.0, 90.0), 100.0), [east]) is none
}

test "a walk out along a slanting shore doesn't end in a nook" {
  slope = F64(each(1..8)) / 8.0
  land = ground(at => if at.x - 130.0 > (at.y - 100.0) * slope { '~' } else { '.' })
  (from, end) = (point(120.0, 96.0), point(10.0, 190.0))
  expect steps_along(land, found(land, from, [end]), from).last() == some(end)
}

fn check_rough_ways(seed: Int) {
  var rng = random.new(seed)
  land = rough_terrain(edit rng)
  radius = rng.float() * land.cell_size * F64(land.rows) / 3.0
  circle = Circle { centre: anywhere(edit rng, land), radius }
  [first, end, ..] =
    List.filled_by(10, _ => anywhere(edit rng, land)).filter(at => land.is_open(at)) else return
  way = Way.find(land, circle, first, [end]) else return
  speed = pick(edit rng, [1.0, 8.0])

  // The way was chosen from where the shortest walk out ends. If that's a dead end, the animal has
  // to find another walk out as it goes.
  shortest = walked_out(land, circle, way.out.value, first) else panic("it came out before")
  start = if way.snag(land, shortest, none, only_waits: false) is none { shortest } else { first }
  expect steps_along(land, way, start, speed).last() == some(end)

  // Among rocks, the length of its stride can decide where an animal comes out, and whether it has
  // a way on from there.
  for from in [first, anywhere(edit rng, land), anywhere(edit rng, land)] {
    steps = steps_along(land, way, from, speed)
    expect steps.last() == some(end) or steps.count(at => not circle.contains(at)) <= 1
  }
}

test "on rough ground, a way that's found can be walked, and traps nobody" (seed: Int) {
  check_rough_ways(seed)
}

test "the side is chosen from where the animal really comes out" {
  check_rough_ways(22_352_656_544_325)
}

test "a way can be walked from a straight walk out, if the shortest is a dead end" {
  check_rough_ways(each(624, 81_604_378_626))
}

test "a straight walk out is kept to, but not once the way has changed" {
  land = ground(at => if at.x > 136.0 or at.y > 136.0 { '#' } else { '.' })
  from = point(110.0, 109.0)
  way = found(land, from, [point(10.0, 10.0)])
  exit = way.walk_from(land, from, none).exit else panic("the corner is cut off")
  expect distance(exit.at, point(136.0, 82.6)) < 1.0

  // From here, the other end of the edge is nearer.
  aside = point(100.0, 120.0)
  expect way.walk_from(land, aside, exit).waypoint(land, aside) == some(exit.at)
  expect found(land, from, [point(10.0, 20.0)]).walk_from(land, aside, exit).exit != some(exit)
}

test "a dead end is a snag, except to one that only has to wait outside" {
  land = ground(at => if at.x > 136.0 or at.y > 136.0 { '#' } else { '.' })
  (way, cornered) = (found(land, point(110.0, 109.0), [point(10.0, 10.0)]), point(127.0, 127.0))
  expect way.snag(land, cornered, none, only_waits: false) == some(:dead_end)
  expect way.snag(land, cornered, none, only_waits: true) is none
}
