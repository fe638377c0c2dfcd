// Drives herds off over rough ground, with a vehicle that stands still.

import random { Rng }
import /src/fixtures { zebra }
import /src/level { tick_seconds }
import /src/senses { Vehicle }
import /src/space { Point, distance, point }
import /src/species { Temperament }
import /src/terrain { Terrain }
import /waterhole { NewHerd, Scene }
import ./cornered { is_at_bay }
import ./on_the_spot { Trails }
import ./rough { anywhere, pick, rough_terrain }
import ./rules { check_bodies }
import ./scenes { ticks_in }

// Returns whether some walk gets away with room to spare, which is what README.md promises to find.
// It tries every one that goes by the sides and diagonals of a fine grid. `gain` says how much
// farther off a point is.
pub fn can_plainly_get_away(land: Terrain, from: Point, gain: fn(Point) -> F64) -> Bool {
  step = land.cell_size / (land.cell_size / 0.5).ceil()
  start = (from / step).map(steps => steps.floor() + 0.5) * step
  var walked = Map<(Int, Int), F64>(), waiting = Deque<(Int, Int)>()
  walked[(0, 0)] = distance(from, start)
  waiting.push_back((0, 0))
  while waiting.pop_front() is some((x, y)) {
    at = start + point(F64(x), F64(y)) * step
    if gain(at) >= 5.5 { return true }
    so_far = walked.get((x, y)) else panic("it has been reached")
    for across in -1..=1 {
      for up in -1..=1 {
        next = (x + across, y + up)
        to = at + point(F64(across), F64(up)) * step
        metres = so_far + distance(at, to)
        if metres + 1e-6 < (walked.get(next) else 35.0)
            and gain(to) >= -4.5
            and land.can_walk(at, to) {
          walked[next] = metres
          waiting.push_back(next)
        }
      }
    }
  }

  false
}

// They hear the vehicle wherever it is, and either run from it or walk away.
fn herd_to_drive_off(edit rng: Rng, land: Terrain, vehicle: Point) -> (Scene, Temperament)? {
  home = anywhere(edit rng, land)
  walk_speed = pick(edit rng, [0.3, 1.4, 8.0])
  temperament = Temperament {
    ..zebra,
    height: pick(edit rng, [0.1, 1.5, 10.0]),
    walk_speed,
    run_speed: pick(edit rng, [walk_speed, 12.0, 40.0]),
    hearing_range: 100_000.0,
    flight_distance: distance(home, vehicle) * pick(edit rng, [0.8, 1.2, 100.0]),
  }

  var scene = Scene.new(land.columns, land.rows, land.cell_size, land.cells, 1)
  herd = NewHerd {
    species: scene.add_species(temperament),
    home,
    adults: u16(rng.between(1, 4)),
    calves: u16(rng.below(2)),
    thirst: 0.0,
  }

  _ = scene.add_herd(herd) catch :bad_home | :no_way_to_water { return none }
  (scene, temperament)
}

fn drive_off(seed: Int) {
  var rng = random.new(seed)
  land = rough_terrain(edit rng)
  vehicle = Vehicle { at: anywhere(edit rng, land), height: 2.0, speed: 0.0, is_engine_on: true }
  (start, temperament) = herd_to_drive_off(edit rng, land, vehicle.at) else return
  var scene = copy start, standing = start.poses().map(_ => 0)
  var trails = Trails.new([temperament.walk_speed])
  for _ in 0..ticks_in(40s) {
    scene.advance(tick_seconds, vehicle)
    poses = scene.poses()
    check_bodies(land, poses)
    trails.check(poses)
    for id, pose in poses {
      standing[id] = if is_at_bay(pose) { standing[id] + 1 } else { 0 }

      // A mother may wait for her calf, which could be as slow as she is.
      is_mother = poses.any(calf => calf.mother == some(id))
      if standing[id] == (if is_mother { ticks_in(15s) } else { 1 }) {
        metres = distance(pose.at, vehicle.at)
        expect not can_plainly_get_away(land, pose.at, at => distance(at, vehicle.at) - metres)
      }
    }
  }
}

test "an adult really gets away, or is cornered and stands at bay" (seed: Int) { drive_off(seed) }
