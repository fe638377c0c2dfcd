// What's charged when a lone adult starts round, and then takes the short way. Each trip is
// compared with the same trip undisturbed.

import math { tau }
import random { Rng }
import /src/fixtures { bandback, open_square }
import /src/senses { Vehicle }
import /src/space { distance, point, unit }
import /src/species { Temperament }
import /waterhole { NewHerd, Scene }
import ./support/runs { OutOfTime, is_first_drinking, run_until }
import ./support/scenes { circle_of, idling, scene_on, total_lost }

// It's 200 m square, with two pools, and has a lone adult.
fn open_ground(edit rng: Rng, side: Int, walk_speed: F64) -> Scene {
  cell_size = 200.0 / F64(side)
  pools = [point(100.0, 100.0), point(100.0, 100.0) + unit(rng.float() * tau) * 60.0]
  land = open_square(side, cell_size, at => pools.any(middle => distance(at, middle) < 12.0))
  var scene = scene_on(land)
  flight_distance = F64(rng.between(3, 14))
  species =
    scene.add_species(Temperament { ..bandback, walk_speed, flight_distance, calm_time: 10.0 })

  scene.set_patience(species, 10.0)
  home = pools[0] + unit(rng.float() * tau) * 90.0
  _ = scene.add_herd(NewHerd { species, home, adults: 1, calves: 0, thirst: 0.8 })
  scene
}

// The vehicle stops where the adult will stare at it, and later leaves, some times over. Returns
// the adult's delay, its charge, and how often it started round and then took the short way.
pub fn head_off(seed: Int, side: Int, walk_speed: F64, visits: Int) -> (F64, F64, Int) {
  var rng = random.new(seed)
  var scene = open_ground(edit rng, side, walk_speed), alone = copy scene
  scene.advance(1.0)
  var seconds = 1.0, short_ways = 0
  for _ in 0..visits {
    pose = scene.poses()[0]
    if pose.activity == :drinking { break }
    ahead =
      (pose.at + unit(pose.heading + rng.float() - 0.5) * 25.0).map(it => it.clamp(0.0, 199.0))
    vehicle = Vehicle { ..idling(ahead.x, ahead.y), is_engine_on: rng.chance(0.7) }
    stay = 30s + 1s * rng.below((100.0 / walk_speed).to_int_clamped(1))
    seconds += (run_until(edit scene, is_first_drinking, vehicle, stay) catch OutOfTime(wait) {
      wait.seconds
    })

    was_going_round = circle_of(scene) is not none and scene.poses()[0].activity == :walking
    gap = 1s * rng.between(11, 40)
    seconds += (run_until(edit scene, is_first_drinking, none, gap) catch OutOfTime(wait) {
      wait.seconds
    })

    if was_going_round and circle_of(scene) is none { short_ways += 1 }
  }

  seconds += run_until(edit scene, is_first_drinking, limit: 1h)
  (seconds - run_until(edit alone, is_first_drinking, limit: 1h), total_lost(scene), short_ways)
}

// Returns how often it took the short way.
fn check_charge(seed: Int) -> Int {
  (side, walk_speed, visits) =
    [(50, 0.25, 3), (50, 1.4, 3), (50, 3.0, 3), (20, 1.4, 1)][seed.floor_mod(4)]
  (delay, lost, short_ways) = head_off(seed, side, walk_speed, visits)
  expect lost.is_near(delay, 3.0)
  short_ways
}

test "a lone adult that takes the short way is charged how much later it drinks" (seed: Int) {
  _ = check_charge(seed)
}

test "many of those adults do take the short way" {
  expect List.filled_by(40, check_charge).sum() >= 20
}

test "a slow walker is charged closely, though the route by the cells is a metre or two out" {
  (delay, lost, short_ways) = head_off(each(0..30), 50, 0.25, 1)
  expect short_ways == 0 or lost.is_near(delay, 0.5)
}
