// What's charged for going round, or for starting round and then taking the short way. Each trip is
// compared with the same trip undisturbed.

import math { tau }
import random
import /src/fixtures { bandback }
import /src/level { tick_seconds }
import /src/senses { Vehicle }
import /src/space { distance, unit }
import /src/species { Temperament }
import /tests/support/checks { checked_tick }
import /tests/support/open_ground { OpenGround, ahead_of, head_off }
import /tests/support/rough { pick }
import /tests/support/runs { is_first_drinking, run_until, ticks_in }
import /tests/support/scenes {
  circle_of, idling, impatient_herd, in_the_way, plain, pool, total_lost, with_animals,
}
import /waterhole { Scene }

test "the extra walk is counted as it's walked" {
  var scene = impatient_herd()
  scene.advance(118.25, in_the_way)
  expect total_lost(scene).is_near(118.25 - 69.7, 0.1)
  scene.advance(60.0, in_the_way)
  expect total_lost(scene).is_near(178.25 - 69.7, 0.1)
}

test "a slow walker is charged its delay too, though a metre is 4 s of that" {
  slow = Temperament { ..bandback, walk_speed: 0.25, flight_distance: 3.0 }
  outward = unit(F64(each(1..8)) * 0.2)
  var scene = with_animals(plain(), slow, pool + outward * 90.0, patience: 10.0)
  scene.advance(20.0)

  var alone = copy scene
  ahead = scene.poses()[0].at - outward * 14.0
  delay = run_until(edit scene, is_first_drinking, idling(ahead.x, ahead.y))
    - run_until(edit alone, is_first_drinking)
  expect circle_of(scene) is not none and total_lost(scene).is_near(delay, 1.0)
}

// Returns how long the adults take to come within 15 m of the pool, on average. Any nearer, and a
// lookout may stop to wait its turn.
fn arrive(edit scene: Scene, vehicle: Vehicle?) -> F64 {
  var arrivals = Map<Int, Int>()
  for ticks in 0..ticks_in(10m) {
    checked_tick(edit scene, vehicle)
    for id, pose in scene.poses() {
      if distance(pose.at, pool) < 35.0 and not arrivals.has(id) { arrivals[id] = ticks }
    }

    if arrivals.size == scene.poses().size {
      return F64(arrivals.values().sum()) * tick_seconds / F64(arrivals.size)
    }
  }

  panic("they all arrive")
}

test "a herd that goes round is charged how much later it arrives" {
  var scene = impatient_herd(8), alone = impatient_herd(8)
  vehicle = Vehicle { ..in_the_way, is_engine_on: each(true, false) }
  delay = arrive(edit scene, vehicle) - arrive(edit alone, none)
  scene.advance(20.0, vehicle)
  expect circle_of(scene) is not none and (total_lost(scene) / 8.0).is_near(delay, 3.0)
}

// The vehicle stops ahead of a lone adult, and may then head it off again. It leaves after two
// minutes, unless it's to wait while the adult has a circle. Returns whether that went all the way
// round.
fn check_way_round(seed: Int, waits: Bool = true) -> Bool {
  var rng = random.new(seed)
  ground = OpenGround {
    pool_bearing: rng.float() * tau,
    cells_on_a_side: pick(edit rng, [50, 50, 20, 9]),
    walk_speed: pick(edit rng, [1.4, 3.0]),
    flight_distance: F64(rng.between(5, 14)),
    home_bearing: rng.float() * tau,
    calves: u16(rng.below(2)),
  }

  var scene = ground.scene(seed), alone = copy scene
  var ticks = 0, held_up = 0.0, vehicle: Vehicle? = none
  usual = run_until(edit alone, is_first_drinking)
  stops = [ticks_in(2s), ticks_in(1s) * rng.between(20, 100)]
  while not is_first_drinking(scene.poses()) {
    pose = scene.poses()[0]
    ahead = ahead_of(pose, edit rng)
    if stops.has(ticks) {
      vehicle = Vehicle { ..idling(ahead.x, ahead.y), is_engine_on: rng.chance(0.7) }
    }

    is_there = ticks < ticks_in(2m) or (waits and circle_of(scene) is not none)
    checked_tick(edit scene, if is_there { vehicle } else { none })
    if pose.activity is :alert | :retreating | :fleeing { held_up += tick_seconds }
    ticks += 1
    expect ticks < ticks_in(10m)
  }

  // On wide cells the way round can be shorter than the usual one, and a wait isn't given back.
  delay = F64(ticks) * tick_seconds - usual
  furthest_behind = if ground.cell_size() > 4.0 { max(delay, held_up) } else { delay }
  expect delay - 3.0 <= total_lost(scene) <= furthest_behind + 3.0
  circle_of(scene) is not none
}

test "a lone adult that goes round is charged how much later it starts to drink" (seed: Int) {
  for waits in [true, false] { _ = check_way_round(seed, waits) }
}

test "most of those adults do go round" {
  expect List.filled_by(20, seed => check_way_round(seed)).count(went_round => went_round) >= 15
}

test "a way round that cuts a corner adds nothing" { _ = check_way_round(-10_961_753_662_276_386) }

// A lone adult starts round, and the vehicle leaves. Returns how often it took the short way.
fn check_short_way(seed: Int) -> Int {
  (side, walk_speed, visits) =
    [(50, 0.25, 3), (50, 1.4, 3), (50, 3.0, 3), (20, 1.4, 1)][seed.floor_mod(4)]
  (delay, lost, short_ways) = head_off(seed, side, walk_speed, visits)
  expect lost.is_near(delay, 3.0)
  short_ways
}

test "a lone adult that takes the short way is charged how much later it drinks" (seed: Int) {
  _ = check_short_way(seed)
}

test "many of those adults do take the short way" {
  expect List.filled_by(40, check_short_way).sum() >= 20
}

test "a slow walker is charged closely, though the route by the cells is a metre or two out" {
  (delay, lost, short_ways) = head_off(each(0..30), 50, 0.25, 1)
  expect short_ways == 0 or lost.is_near(delay, 0.5)
}
