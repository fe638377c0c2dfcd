import math { tau }
import random
import ./fixtures { drawn }
import ./space { direction, distance, point }
import /tests/support/models { can_plainly_get_away }
import /tests/support/rough { anywhere, rough_terrain }

type Runner { body: Body, escape: Escape = Escape.new(), nudge: Point = point(0.0, 0.0) }

fn runner_at(at: Point) -> Runner { Runner { body: Body { at, heading: 0.0 } } }

// Returns whether it moved, at 2 m/s.
fn Runner.run(edit self, land: Terrain, threat: Threat) -> Bool {
  from = @body.at
  step = @escape.step(land, @body, 2.0, threat, @nudge)
  expect land.can_walk(from, step.to)
  @body = Body { at: step.to, heading: step.facing.y.atan2(step.facing.x) }
  step.to != from
}

fn Runner.run_from(edit self, land: Terrain, vehicle: Point) -> Bool {
  @run(land, Threat { away: direction(vehicle, @body.at), vehicle })
}

// The nook opens toward greater y, and there's a way back past it on each side.
fn nook() -> Terrain {
  walls = [".###.", ".#.#.", ".#.#.", ".#.#."]
  drawn(1.0, List.filled_by(20, row => walls.get(row - 6) else "....."))
}

const in_nook = point(2.5, 7.2)

test "one that can't tell where the vehicle is goes round, to get on the way that it's running" {
  var runner = runner_at(in_nook)
  for _ in 0..180 {
    expect runner.run(nook(), Threat { away: point(0.0, -1.0), vehicle: none })
  }

  expect runner.body.at.y < 2.5
}

test "it keeps to its walk when it loses sight of the vehicle" {
  var runner = runner_at(in_nook)
  expect runner.run_from(nook(), point(2.5, 40.0))
  for _ in 0..180 {
    expect runner.run(nook(), Threat { away: point(0.0, -1.0), vehicle: none })
  }

  expect runner.body.at.y < 2.5
}

test "it keeps to its walk while the vehicle creeps after it" {
  var runner = runner_at(in_nook)
  for ticks in 0..180 {
    expect runner.run_from(nook(), point(2.5, 40.0 - F64(ticks) * 0.1))
  }

  expect runner.body.at.y < 2.5
}

test "it leaves its walk once that would lead it to the vehicle" {
  var runner = runner_at(in_nook)
  for _ in 0..20 { expect runner.run_from(nook(), point(2.5, 40.0)) }
  for _ in 0..100 { _ = runner.run_from(nook(), point(2.5, 0.5)) }
  expect runner.body.at.y > 10.5
}

test "one that's at bay leaves as soon as the vehicle makes way, or on narrow cells within a second" {
  (cell_size, most_ticks) = each((1.0, 1), (0.5, 4), (0.1, 20))
  land = drawn(cell_size, [".".repeat(100)[..]])
  var runner = runner_at(point(0.05, 0.05))
  expect not runner.run_from(land, point(30.0, 0.05))
  for _ in 1..most_ticks { _ = runner.run_from(land, point(0.0, 0.05)) }
  expect runner.run_from(land, point(0.0, 0.05))
}

test "a getaway keeps to the rule, and there's one wherever there plainly should be" (seed: Int) {
  var rng = random.new(seed)
  land = rough_terrain(edit rng)
  (from, vehicle) = (anywhere(edit rng, land), anywhere(edit rng, land))
  if not land.is_open(from) { return }
  (away, is_noticed) = (direction(vehicle, from), rng.chance(0.5))
  threat = Threat { away, vehicle: if is_noticed { vehicle } else { none } }
  var getaway = Getaway.find(land, from, threat.source(from)) else {
    expect not can_plainly_get_away(land, from, at => gain(threat, from, at))
    return
  }

  var at = from, walked = 0.0
  while not getaway.ends_at(at) {
    expect not is_noticed or getaway.is_safe(at, vehicle)
    to = toward(at, getaway.waypoint(at), 2.0)
    expect land.can_walk(at, to) and gain(threat, from, to) >= -5.001
    walked += distance(at, to)
    at = to
  }

  expect walked <= 44.0 and gain(threat, from, at) >= 4.999
}

fn gain(threat: Threat, from: Point, to: Point) -> F64 {
  vehicle = threat.vehicle else return (to - from).dot(threat.away)
  distance(vehicle, to) - distance(vehicle, from)
}

test "no crowding, and no glimpses of the vehicle, keep it running on the spot" (seed: Int) {
  var rng = random.new(seed)
  land = rough_terrain(edit rng)
  (from, vehicle) = (anywhere(edit rng, land), anywhere(edit rng, land))
  if not land.is_open(from) { return }
  var runner = Runner { ..runner_at(from), nudge: unit(rng.float() * tau) * rng.float() }
  var away = direction(vehicle, from), trail = List<Point>()
  for _ in 0..600 {
    is_noticed = rng.chance(0.5)
    if is_noticed { away = direction(vehicle, runner.body.at) }
    threat = Threat { away, vehicle: if is_noticed { vehicle } else { none } }
    if not runner.run(land, threat) { trail.clear() }
    trail.push(runner.body.at)
    last = trail.last_items(200)
    expect last.size < 200 or last.any(at => distance(last[0], at) > 2.0)
  }
}

test "it runs along a straight bank that gains it nothing" {
  land = drawn(4.0, ["~".repeat(50)[..], ".".repeat(50)[..]])
  var runner = runner_at(point(100.0, 4.1))
  for _ in 0..400 {
    expect runner.run(land, Threat { away: point(0.0, -1.0), vehicle: none })
  }

  expect runner.body.at.x > 139.0
}

// A crowd can turn both steps, so that one of them is well on its way.
test "stepping back and forth leads nowhere, at any angle" {
  (away, forth) = (point(1.0, 0.0), unit(F64(each(0..72)) * tau / 72.0))
  var sidesteps = Sidesteps {}
  for steps in 0..24 {
    sidesteps.note(away, if steps % 2 == 0 { forth } else { -forth })
  }

  expect sidesteps.lead_nowhere
}
