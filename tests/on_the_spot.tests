// No adult walks or runs on the spot.

import random
import /src/fixtures { bandback, dartbuck, drawn, towerneck }
import /src/level { tick_seconds }
import /src/space { distance, point }
import /src/species { Temperament }
import ./support/checks { Trails, checked_tick, is_at_bay }
import ./support/rough { anywhere, pick, rough_terrain }
import ./support/runs { ticks_in }
import ./support/savanna { demo, savanna }
import ./support/scenes { idling, parked, scene_on, with_animals }

test "an animal that's driven from its drink gets away along the bank" {
  var scene = with_animals(savanna(), dartbuck, point(340.0, 180.0)), furthest = 0.0
  var trails = Trails.new([dartbuck.walk_speed])
  vehicle = idling(330.0, 140.0)
  scene.advance(30.0)
  expect scene.poses()[0].activity == :drinking
  for ticks in ticks_in(30s)..ticks_in(15m) {
    scene.advance(tick_seconds, vehicle)
    trails.check(scene.poses())
    furthest = max(furthest, distance(scene.poses()[0].at, vehicle.at))
    expect ticks < ticks_in(80s) or furthest > 60.0
  }
}

test "one that's driven against the boulders gets round them" {
  var scene = with_animals(savanna(), towerneck, point(40.0, 290.0), patience: 30.0)
  var trails = Trails.new([towerneck.walk_speed])
  scene.advance(10.0)
  for _ in ticks_in(10s)..ticks_in(15m) {
    scene.advance(tick_seconds, idling(280.0, 240.0))
    trails.check(scene.poses())
    expect not is_at_bay(scene.poses()[0])
  }
}

test "none of the demo's animals walks on the spot by the pool" {
  set_time_limit(120s)
  var scene = demo()
  var trails = Trails.new([bandback.walk_speed, dartbuck.walk_speed, towerneck.walk_speed])
  scene.advance(151.0)
  for _ in ticks_in(151s)..ticks_in(15m) {
    scene.advance(tick_seconds, idling(342.0, 284.0))
    trails.check(scene.poses())
  }
}

test "one that has drunk doesn't walk on the spot at its circle's edge" {
  set_time_limit(120s)
  (home, vehicle) =
    each((point(360.0, 180.0), parked(360.0, 170.0)), (point(260.0, 270.0), idling(240.0, 280.0)))
  var scene = with_animals(savanna(), bandback, home, 12, 30.0)
  var trails = Trails.new([bandback.walk_speed])
  for _ in 0..ticks_in(15m) {
    checked_tick(edit scene, vehicle)
    trails.check(scene.poses())
  }
}

test "a small, slow animal isn't jostled off its spot as fast as it walks back" {
  slow = Temperament { ..dartbuck, height: 0.1, walk_speed: 0.25 }
  var scene = scene_on(drawn(1.0, ["~..", "...", "..."]))
  scene = with_animals(scene, slow, point(1.5, 1.5), 8, thirst: 0.0)
  scene = with_animals(scene, towerneck, point(1.5, 1.5), 4, thirst: 0.0)
  var trails = Trails.new([slow.walk_speed, towerneck.walk_speed])
  for _ in 0..ticks_in(5m) {
    scene.advance(tick_seconds)
    trails.check(scene.poses())
  }
}

// Two herds share a home, and make a trip to the water with a vehicle standing somewhere, or none.
fn check_mixed_herds(seed: Int) {
  var rng = random.new(seed)
  land = rough_terrain(edit rng)
  var scene = scene_on(land)
  home = anywhere(edit rng, land)
  walk_speeds = List.filled_by(2, _ => pick(edit rng, [0.1, 0.3, 1.4, 8.0]))
  for walk_speed in walk_speeds {
    temperament = Temperament {
      ..bandback,
      walk_speed,
      height: pick(edit rng, [0.1, 1.5, 10.0]),
      flight_distance: F64(land.rows) * land.cell_size / 12.0,
      calm_time: 5.0,
      drink_time: 5.0,
    }

    scene = with_animals(scene, temperament, home, 4, 10.0, thirst: pick(edit rng, [
      0.0, 1.0,
    ])) catch :bad_home | :no_way_to_water {
      return
    }
  }

  at = anywhere(edit rng, land)
  vehicle = if rng.chance(0.7) { some(idling(at.x, at.y)) } else { none }
  var trails = Trails.new(walk_speeds)
  for _ in 0..ticks_in(1m) {
    scene.advance(tick_seconds, vehicle)
    trails.check(scene.poses())
  }
}

test "nobody moves on the spot, whatever its size and speed" (seed: Int) { check_mixed_herds(seed) }
