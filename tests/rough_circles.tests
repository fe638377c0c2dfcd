// Tries going round on rough terrain, with odd species and a vehicle that keeps getting in the way.

import /waterhole { Scene }
import ./support/checks { checked_tick }
import ./support/rough { block_and_leave }

fn empty_tick(edit scene: Scene) { checked_tick(edit scene, none) }

test "the rules hold while herds go round, and nobody gets stuck" (seed: Int) {
  _ = block_and_leave(seed, empty_tick)
}

test "many of those herds do go round" {
  expect List
      .filled_by(40, seed => block_and_leave(seed, empty_tick))
      .count(had_circle => had_circle)
    >= 10
}
