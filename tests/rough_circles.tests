// Tries going round on rough terrain, with odd species and a vehicle that keeps getting in the way.

import random
import /src/senses { Vehicle }
import ./going_round { checked_tick, run_until }
import ./rough { anywhere, pick, rough_scene, rough_terrain }
import ./rules { check_bodies }
import ./scenes { ticks_in }

// Returns whether any herd had a circle.
fn block_and_leave(seed: Int) -> Bool {
  var rng = random.new(seed)
  land = rough_terrain(edit rng)

  // A circle that covers the whole map leaves no way round.
  side = F64(land.rows) * land.cell_size
  var scene = rough_scene(edit rng, land, [0.0, side / 30.0, side / 12.0, side / 6.0]).0
  for species in 0..3 { scene.set_patience(species, 10.0) }

  var had_circle = false
  for _ in 0..3 {
    quarry = if scene.poses().is_empty() { return false } else { rng.below(scene.poses().size) }
    (offset, speed) =
      ((anywhere(edit rng, land) - anywhere(edit rng, land)) / 8.0, pick(edit rng, [0.0, 5.0]))
    is_engine_on = rng.chance(0.7)
    for _ in 0..ticks_in(12s) {
      at = scene.poses()[quarry].at + offset
      vehicle = Vehicle { at, height: 2.0, speed, is_engine_on }
      checked_tick(edit scene, if land.contains(at) { some(vehicle) } else { none })
      check_bodies(land, scene.poses())
      had_circle = had_circle or scene.herds().any(herd => herd.circle is not none)
    }
  }

  // Once it has gone, they all drink, and get home.
  _ = run_until(edit scene, poses => {
    check_bodies(land, poses)
    poses.all(pose => pose.thirst < 0.6)
  })

  for _ in 0..ticks_in(10m) {
    if scene.herds().all(herd => herd.circle is none) { return had_circle }
    checked_tick(edit scene, none)
  }

  panic("they drop their circles")
}

test "the rules hold while herds go round, and nobody gets stuck" (seed: Int) {
  _ = block_and_leave(seed)
}

test "many of those herds do go round" {
  expect List.filled_by(40, block_and_leave).count(had_circle => had_circle) >= 10
}
