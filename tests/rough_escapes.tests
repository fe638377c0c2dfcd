// Drives herds off over rough ground, with a vehicle that stands still.

import random { Rng }
import /src/fixtures { zebra }
import /src/level { tick_seconds }
import /src/senses { Vehicle }
import /src/space { Point, distance }
import /src/species { Temperament }
import /src/terrain { Terrain }
import /waterhole { NewHerd, Scene }
import ./support/checks { Trails, check_bodies, is_at_bay }
import ./support/models { can_plainly_get_away }
import ./support/rough { anywhere, pick, rough_terrain }
import ./support/runs { ticks_in }
import ./support/scenes { scene_on }

// They hear the vehicle wherever it is, and either run from it or walk away.
fn herd_to_drive_off(edit rng: Rng, land: Terrain, vehicle: Point) -> (Scene, Temperament)? {
  home = anywhere(edit rng, land)
  walk_speed = pick(edit rng, [0.3, 1.4, 8.0])
  temperament = Temperament {
    ..zebra,
    height: pick(edit rng, [0.1, 1.5, 10.0]),
    walk_speed,
    run_speed: pick(edit rng, [walk_speed, 12.0, 40.0]),
    hearing_range: 100_000.0,
    flight_distance: distance(home, vehicle) * pick(edit rng, [0.8, 1.2, 100.0]),
  }

  var scene = scene_on(land)
  herd = NewHerd {
    species: scene.add_species(temperament),
    home,
    adults: u16(rng.between(1, 4)),
    calves: u16(rng.below(2)),
    thirst: 0.0,
  }

  _ = scene.add_herd(herd) catch :bad_home | :no_way_to_water { return none }
  (scene, temperament)
}

fn drive_off(seed: Int) {
  var rng = random.new(seed)
  land = rough_terrain(edit rng)
  vehicle = Vehicle { at: anywhere(edit rng, land), height: 2.0, speed: 0.0, is_engine_on: true }
  (start, temperament) = herd_to_drive_off(edit rng, land, vehicle.at) else return
  var scene = copy start, standing = start.poses().map(_ => 0)
  var trails = Trails.new([temperament.walk_speed])
  for _ in 0..ticks_in(40s) {
    scene.advance(tick_seconds, vehicle)
    poses = scene.poses()
    check_bodies(land, poses)
    trails.check(poses)
    for id, pose in poses {
      standing[id] = if is_at_bay(pose) { standing[id] + 1 } else { 0 }

      // A mother may wait for her calf, which could be as slow as she is.
      is_mother = poses.any(calf => calf.mother == some(id))
      if standing[id] == (if is_mother { ticks_in(15s) } else { 1 }) {
        metres = distance(pose.at, vehicle.at)
        expect not can_plainly_get_away(land, pose.at, at => distance(at, vehicle.at) - metres)
      }
    }
  }
}

test "an adult really gets away, or is cornered and stands at bay" (seed: Int) { drive_off(seed) }
