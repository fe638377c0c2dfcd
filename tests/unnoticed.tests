// Runs a scene twice, and hides the vehicle from one run in each tick when, by NOTES.md, nobody
// could see or hear it.

import random
import /src/pose { Pose }
import /src/senses { Vehicle }
import /src/space { Viewpoint, distance }
import /src/species { Temperament }
import /src/terrain { Terrain }
import ./support/rough { anywhere, pick, rough_scene, rough_terrain }

// `share_heard` is the share of the hearing range at which it's heard.
data Driving { speed: F64, is_engine_on: Bool, share_heard: F64 }

const ways_of_driving = [
  Driving { speed: 0.0, is_engine_on: false, share_heard: 0.04 },
  Driving { speed: -5.0, is_engine_on: false, share_heard: 0.2 },
  Driving { speed: 30.0, is_engine_on: false, share_heard: 0.3 },
  Driving { speed: 0.0, is_engine_on: true, share_heard: 0.4 },
  Driving { speed: 5.0, is_engine_on: true, share_heard: 0.75 },
  Driving { speed: 30.0, is_engine_on: true, share_heard: 1.0 },
]

fn could_notice(
  land: Terrain,
  pose: Pose,
  kind: Temperament,
  roof: Viewpoint,
  driving: Driving,
) -> Bool {
  share = if pose.activity is :grazing | :drinking { 1.0 / 3.0 } else { 1.0 }
  metres = distance(pose.at, roof.at)
  is_seen = metres <= kind.sight_range * share
    and land.is_clear(Viewpoint { at: pose.at, height: kind.height * share }, roof)
  pose.mother is none and (is_seen or metres <= kind.hearing_range * driving.share_heard)
}

// Returns how many ticks the vehicle went unnoticed in.
fn compare_runs(seed: Int) -> Int {
  var rng = random.new(seed)
  land = rough_terrain(edit rng)
  (scene, kinds) = rough_scene(edit rng, land)
  var visited = copy scene, spared = copy scene, unnoticed = 0
  for _ in 0..40 {
    driving = pick(edit rng, ways_of_driving)
    roof = Viewpoint { at: anywhere(edit rng, land), height: pick(edit rng, [0.5, 2.2]) }
    vehicle = Vehicle {
      at: roof.at,
      height: roof.height,
      speed: driving.speed,
      is_engine_on: driving.is_engine_on,
    }

    for _ in 0..10 {
      poses = spared.poses()
      is_noticed = poses.any(pose => could_notice(land, pose, kinds[pose.species], roof, driving))
      if not (is_noticed or poses.is_empty()) { unnoticed += 1 }
      visited.advance(0.05, vehicle)
      spared.advance(0.05, if is_noticed { some(vehicle) } else { none })
    }

    expect visited.poses() == spared.poses() and visited.herds() == spared.herds()
  }

  unnoticed
}

test "a vehicle changes nothing while nobody can see or hear it" (seed: Int) {
  _ = compare_runs(seed)
}

test "those runs often have the vehicle unnoticed, and often noticed" {
  expect 2000 < List.filled_by(30, compare_runs).sum() < 8000
}
