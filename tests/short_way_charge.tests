// What's charged when a lone adult starts round, and then takes the short way. Each trip is
// compared with the same trip undisturbed.

import ./support/open_ground { head_off }

// Returns how often it took the short way.
fn check_charge(seed: Int) -> Int {
  (side, walk_speed, visits) =
    [(50, 0.25, 3), (50, 1.4, 3), (50, 3.0, 3), (20, 1.4, 1)][seed.floor_mod(4)]
  (delay, lost, short_ways) = head_off(seed, side, walk_speed, visits)
  expect lost.is_near(delay, 3.0)
  short_ways
}

test "a lone adult that takes the short way is charged how much later it drinks" (seed: Int) {
  _ = check_charge(seed)
}

test "many of those adults do take the short way" {
  expect List.filled_by(40, check_charge).sum() >= 20
}

test "a slow walker is charged closely, though the route by the cells is a metre or two out" {
  (delay, lost, short_ways) = head_off(each(0..30), 50, 0.25, 1)
  expect short_ways == 0 or lost.is_near(delay, 0.5)
}
