// A lone adult that soon loses patience, on open ground where a vehicle can head it off.

import math { tau }
import random { Rng }
import /src/fixtures { bandback, open_square }
import /src/pose { Pose }
import /src/senses { Vehicle }
import /src/space { Point, distance, point, unit }
import /src/species { Temperament }
import /waterhole { Scene }
import ./runs { OutOfTime, is_first_drinking, run_until }
import ./scenes { circle_of, idling, scene_on, total_lost, with_animals }

// It's 200 m square, with a pool in the middle. Tests with fixed seeds depend on the order in which
// they draw these.
pub data OpenGround {
  // From the middle to a second pool.
  pool_bearing: F64,
  cells_on_a_side: Int,
  walk_speed: F64,
  flight_distance: F64,
  // From the middle to the adult's home.
  home_bearing: F64,
  calves: u16 = 0,
}

pub fn OpenGround.cell_size(self) -> F64 { 200.0 / F64(@cells_on_a_side) }

pub fn OpenGround.scene(self, seed: Int) -> Scene {
  middle = point(100.0, 100.0)
  pools = [middle, middle + unit(@pool_bearing) * 60.0]
  land = open_square(@cells_on_a_side, @cell_size(), at => pools.any(it => distance(at, it) < 12.0))
  temperament = Temperament {
    ..bandback,
    walk_speed: @walk_speed,
    flight_distance: @flight_distance,
    calm_time: 10.0,
  }

  home = middle + unit(@home_bearing) * 90.0
  with_animals(scene_on(land, seed), temperament, home, patience: 10.0, calves: @calves)
}

// Picks a place on that ground where an adult will stare at the vehicle.
pub fn ahead_of(pose: Pose, edit rng: Rng) -> Point {
  (pose.at + unit(pose.heading + rng.float() - 0.5) * 25.0).map(it => it.clamp(0.0, 199.0))
}

// The vehicle stops where the adult will stare at it, and later leaves, some times over. Returns
// the adult's delay, its charge, and how often it started round and then took the short way.
pub fn head_off(seed: Int, cells_on_a_side: Int, walk_speed: F64, visits: Int) -> (F64, F64, Int) {
  var rng = random.new(seed)
  ground = OpenGround {
    pool_bearing: rng.float() * tau,
    cells_on_a_side,
    walk_speed,
    flight_distance: F64(rng.between(3, 14)),
    home_bearing: rng.float() * tau,
  }

  var scene = ground.scene(1), alone = copy scene
  scene.advance(1.0)
  var seconds = 1.0, short_ways = 0
  for _ in 0..visits {
    pose = scene.poses()[0]
    if pose.activity == :drinking { break }
    ahead = ahead_of(pose, edit rng)
    vehicle = Vehicle { ..idling(ahead.x, ahead.y), is_engine_on: rng.chance(0.7) }
    stay = 30s + 1s * rng.below((100.0 / walk_speed).to_int_clamped(1))
    seconds += (run_until(edit scene, is_first_drinking, vehicle, stay) catch OutOfTime(wait) {
      wait.seconds
    })

    was_going_round = circle_of(scene) is not none and scene.poses()[0].activity == :walking
    gap = 1s * rng.between(11, 40)
    seconds += (run_until(edit scene, is_first_drinking, none, gap) catch OutOfTime(wait) {
      wait.seconds
    })

    if was_going_round and circle_of(scene) is none { short_ways += 1 }
  }

  seconds += run_until(edit scene, is_first_drinking, limit: 1h)
  (seconds - run_until(edit alone, is_first_drinking, limit: 1h), total_lost(scene), short_ways)
}
