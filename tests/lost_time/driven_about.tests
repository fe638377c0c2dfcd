// Pushes an animal about from every side, over several trips, and checks what the trainee is
// charged against how far behind it has been put. That's worked out from its poses and the pool's
// shape, so it owes nothing to how the library finds routes or counts time.

import math { tau }
import random { Rng }
import /src/fixtures { bandback, open_square }
import /src/level { tick_seconds }
import /src/senses { Vehicle }
import /src/space { Point, distance, point, unit }
import /src/species { Temperament }
import /tests/support/runs { run_until, ticks_in }
import /tests/support/scenes { idling, scene_on, total_lost }
import /waterhole { NewHerd, Scene }

// The map and the pool in its middle are squares. These are in metres.
const side = 240.0
const cell_size = 4.0
const pool_from = 100.0
const pool_to = 140.0

// In seconds. The library measures the way by the map's cells.
const slack = 3.0

fn to_pool(at: Point) -> F64 {
  distance(at, point(at.x.clamp(pool_from, pool_to), at.y.clamp(pool_from, pool_to)))
}

// It drinks in a moment, so a trip is just the way there, and it's soon thirsty again.
fn lone_animal(edit rng: Rng, walk_speed: F64) -> Scene {
  var scene = scene_on(open_square(60, cell_size, at => to_pool(at) == 0.0), rng.below(1000))
  species = scene.add_species(Temperament {
    ..bandback,
    walk_speed,
    calm_time: F64(rng.between(3, 40)),
    drink_time: 0.05,
    thirst_time: 90.0,
  })

  home = point(side, side) / 2.0 + unit(rng.float() * tau) * 100.0
  _ = scene.add_herd(NewHerd { species, home, adults: 1, calves: 0, thirst: 0.6 })
  scene
}

// The vehicle keeps the same place beside the animal for some ticks.
data Push { offset: Point, speed: F64, from: Int, until: Int }

fn any_push(edit rng: Rng) -> Push {
  from = rng.below(ticks_in(60s))
  Push {
    offset: unit(rng.float() * tau) * F64(rng.between(10, 80)),
    speed: F64(rng.below(3) * 5),
    from,
    until: from + rng.below(ticks_in(15s)),
  }
}

fn vehicle_near(animal: Point, pushes: [Push], ticks: Int) -> Vehicle? {
  push = try pushes.first_where(it => it.from <= ticks < it.until)
  at = animal + push.offset
  if not (0.0 <= at.x < side and 0.0 <= at.y < side) { return none }
  Vehicle { ..idling(at.x, at.y), speed: push.speed }
}

// Returns how much further the animal is from where it's going to drink than from the nearest
// water.
fn metres_past_nearest_water(take scene: Scene) -> F64 {
  from = scene.poses()[0].at
  _ = run_until(edit scene, poses => poses[0].thirst == 0.0)
  to = scene.poses()[0].at
  distance(from, to) + to_pool(to) - to_pool(from)
}

fn check_trip(edit scene: Scene, walk_speed: F64, pushes: [Push]) {
  while scene.poses()[0].thirst < 0.6 { scene.advance(tick_seconds) }
  lost_before = total_lost(scene)

  // `held_back` leaves out any time that's wasted while it walks.
  var lost = 0.0, behind = 0.0, furthest_behind = 0.0, held_back = 0.0
  for ticks in 0..ticks_in(20m) {
    from = scene.poses()[0].at
    scene.advance(tick_seconds, vehicle_near(from, pushes, ticks))
    pose = scene.poses()[0]
    slipped = tick_seconds + (to_pool(pose.at) - to_pool(from)) / walk_speed
    behind += slipped
    furthest_behind = max(furthest_behind, behind)
    if pose.activity != :walking { held_back += slipped }

    expect total_lost(scene) - lost_before >= lost
    lost = total_lost(scene) - lost_before

    // `behind` goes by the nearest water. Looking ahead is slow, so it's left until it matters.
    if lost > furthest_behind + slack {
      furthest_behind = behind + metres_past_nearest_water(scene) / walk_speed
    }

    expect lost <= furthest_behind + slack
    if pose.thirst == 0.0 {
      // At the pool's corners, the way goes by a cell's centre, and can seem a cell longer.
      expect lost >= max(held_back, behind) - slack - cell_size / walk_speed
      return
    }
  }

  panic("it drinks")
}

fn check_trips(seed: Int) {
  var rng = random.new(seed)
  walk_speed = 1.4 + rng.float() * 2.0
  var scene = lone_animal(edit rng, walk_speed)
  for _ in 0..3 {
    check_trip(edit scene, walk_speed, List.filled_by(rng.below(6), _ => any_push(edit rng)))
  }
}

test "a trip costs what it was held back by, and at most the furthest it was behind" (seed: Int) {
  check_trips(seed)
}

test "it's pushed along the bank, or round a corner" { check_trips(each(80, 429_496_729_635)) }

test "it walks back at a slant to the bank, past nearer water" { check_trips(each(3636, 4352)) }
