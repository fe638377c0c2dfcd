// Where the charge and the delay are known to differ. README.md quotes these figures.

import /src/circle { Circle }
import /src/fixtures { bandback, dartbuck, drawn }
import /src/space { point }
import /src/species { Temperament }
import /tests/support/checks { checked_tick }
import /tests/support/drives { Drive, delay_and_loss, finish_drink, vehicle_at }
import /tests/support/open_ground { head_off }
import /tests/support/runs { is_first_drinking, run_until, ticks_in }
import /tests/support/scenes {
  circle_of, far_home, idling, in_the_way, near_home, plain, pools_at, scene_on, total_lost,
  with_animals,
}

const visit = Drive { from: 120s, until: 150s, start: point(380.0, 360.0) }

test "a lookout that stares while it's waiting its turn is charged for that" {
  (delay, lost) = delay_and_loss(with_animals(plain(), bandback, near_home, 2), [visit])
  expect delay.is_near(4.45, 0.1) and lost.is_near(17.475, 0.1)
}

test "with two-minute watches, a pair can drink on time and still be charged" {
  scene = with_animals(plain(), Temperament { ..bandback, watch_time: 120.0 }, near_home, 2)
  (delay, lost) = delay_and_loss(scene, [visit])
  expect delay.is_near(0.0, 0.1) and lost.is_near(17.75, 0.1)
}

test "on wide cells, a walk back that goes another way round the rocks can be overcharged" {
  rows = ["..#...##", "##..#...", "#....#..", "##.#.~#.", "......##"]
  scene = with_animals(scene_on(drawn(40.0, rows)), bandback, point(304.0, 124.0), thirst: 1.0)
  (delay, lost) = delay_and_loss(scene, [Drive { from: 0s, until: 2s, start: point(290.0, 114.0) }])
  expect delay.is_near(59.15, 0.1) and lost.is_near(67.85, 0.1)
}

test "on wide cells, starting round can be a short cut, and the wait is still charged" {
  (delay, lost, short_ways) = head_off(969, 9, 1.4, 1)
  expect short_ways == 1 and delay.is_near(8.45, 0.1) and lost.is_near(18.55, 0.1)
}

test "backing out of a herd's sight, inside its circle, can cost more than staying put" {
  var stayed = with_animals(pools_at([point(450.0, 300.0)]), dartbuck, far_home, patience: 30.0)
  stayed.advance(96.0, in_the_way)
  expect circle_of(stayed) is none
  stayed.advance(0.05, in_the_way)
  expect circle_of(stayed) == some(Circle { centre: in_the_way.at, radius: 160.0 })
  stayed.advance(200.0 - 96.05, in_the_way)

  var backed = copy stayed
  _ = finish_drink(edit stayed, [Drive { from: 0s, until: 1h, start: in_the_way.at }])
  expect total_lost(stayed).is_near(314.25, 0.1)

  vehicle = idling(290.0, 300.0)
  backed.advance(9.95, vehicle)
  expect circle_of(backed) is not none
  for _ in ticks_in(209.95s)..ticks_in(326.9s) {
    checked_tick(edit backed, vehicle)
    expect circle_of(backed) is none
  }

  checked_tick(edit backed, vehicle)
  expect circle_of(backed) == some(Circle { centre: vehicle.at, radius: 160.0 })
  _ = finish_drink(edit backed, [Drive { from: 0s, until: 1h, start: vehicle.at }])
  expect total_lost(backed).is_near(511.6, 0.1)
}

test "a split changes how many keep watch, which the charge leaves out" {
  pools = pools_at([point(288.0, 593.0), point(474.0, 529.0)])
  var scene = with_animals(pools, bandback, point(211.0, 390.0), 4, 10.0)
  wait = Drive { from: 3s, until: 164s, start: point(217.0, 429.0) }
  (delay, lost) = delay_and_loss(scene, [wait])
  expect delay.is_near(235.7, 0.1) and lost.is_near(187.2, 0.1)

  _ = finish_drink(edit scene, [wait])
  expect scene.herds().size == 2
}

test "an animal that's chased just before it sets out drinks late, and loses nothing" {
  var alone =
    with_animals(pools_at([point(500.0, 300.0)]), bandback, point(400.0, 300.0), thirst: 0.59)
  var chased = copy alone
  chase = Drive { from: 0s, until: 60s, start: point(440.0, 300.0), speed: -5.0 }
  for ticks in 0..ticks_in(60s) { checked_tick(edit chased, vehicle_at([chase], ticks)) }
  expect (60.0 + run_until(edit chased, is_first_drinking)).is_near(184.5, 0.1)
  expect run_until(edit alone, is_first_drinking).is_near(132.6, 0.1)
  _ = finish_drink(edit chased)
  expect total_lost(chased) == 0.0
}
