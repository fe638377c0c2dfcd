// Tries going round on rough terrain, with odd species and a vehicle that keeps getting in the way.

import random
import /src/problem { Problem }
import /src/senses { Vehicle }
import /waterhole { Scene }
import ./going_round { checked_tick }
import ./rough { anywhere, pick, rough_scene, rough_terrain }
import ./rules { check_bodies }
import ./scenes { ticks_in }

// Returns whether any herd had a circle. `pass_tick` runs each tick after the vehicle has gone.
pub fn block_and_leave(seed: Int, pass_tick: fn(edit Scene) fails Problem) -> Bool {
  var rng = random.new(seed)
  land = rough_terrain(edit rng)

  // A circle that covers the whole map leaves no way round.
  side = F64(land.rows) * land.cell_size
  var scene = rough_scene(edit rng, land, [0.0, side / 30.0, side / 12.0, side / 6.0]).0
  for species in 0..3 { scene.set_patience(species, 10.0) }

  var had_circle = false
  for _ in 0..3 {
    quarry = if scene.poses().is_empty() { return false } else { rng.below(scene.poses().size) }
    (offset, speed) =
      ((anywhere(edit rng, land) - anywhere(edit rng, land)) / 8.0, pick(edit rng, [0.0, 5.0]))
    is_engine_on = rng.chance(0.7)
    for _ in 0..ticks_in(12s) {
      at = scene.poses()[quarry].at + offset
      vehicle = Vehicle { at, height: 2.0, speed, is_engine_on }
      checked_tick(edit scene, if land.contains(at) { some(vehicle) } else { none })
      check_bodies(land, scene.poses())
      had_circle = had_circle or scene.herds().any(herd => herd.circle is not none)
    }
  }

  // Once it has gone, they all drink, and get home.
  var ticks = 0
  while not scene.poses().all(pose => pose.thirst < 0.6) {
    pass_tick(edit scene)
    check_bodies(land, scene.poses())
    ticks += 1
    expect ticks < ticks_in(12m)
  }

  for _ in 0..ticks_in(10m) {
    if scene.herds().all(herd => herd.circle is none) { return had_circle }
    pass_tick(edit scene)
  }

  panic("they drop their circles")
}

fn empty_tick(edit scene: Scene) { checked_tick(edit scene, none) }

test "the rules hold while herds go round, and nobody gets stuck" (seed: Int) {
  _ = block_and_leave(seed, empty_tick)
}

test "many of those herds do go round" {
  expect List
      .filled_by(40, seed => block_and_leave(seed, empty_tick))
      .count(had_circle => had_circle)
    >= 10
}
