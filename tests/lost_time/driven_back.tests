// What's charged for the walk back, once an adult has been driven from its drink or off its way.

import math { tau }
import random { Rng }
import /src/fixtures { bandback, open_square }
import /src/level { tick_seconds }
import /src/space { Point, distance, point, unit }
import /src/species { Temperament }
import /src/terrain { Terrain }
import /tests/support/drives { Drive, delay_and_loss }
import /tests/support/rough { pick }
import /tests/support/runs { OutOfTime, is_first_drinking, run_until, ticks_in }
import /tests/support/scenes { idling, near_home, river, scene_on, total_lost, with_animals }

// It drives toward greater y.
const along_the_bank = Drive {
  from: 120s,
  until: 140s,
  start: point(399.6, 260.0),
  speed: 10.0,
  facing: point(0.0, 1.0),
}

test "a chase along the bank costs the whole time off the drink" {
  (delay, lost) = delay_and_loss(with_animals(river(), bandback, near_home), [along_the_bank])
  expect delay.is_near(241.4, 0.1)
  expect lost.is_near(238.5, 3.0)
}

test "a herd's walk back along the bank is charged, though turns on watch break it up" {
  (delay, lost) =
    delay_and_loss(with_animals(river(), bandback, near_home, 6, calves: 2), [along_the_bank])
  expect delay.is_near(270.0, 3.0)
  expect 225.0 <= lost <= 270.0
}

test "one that's chased along the bank just short of the water loses the walk back" {
  drive = Drive { ..along_the_bank, from: 102s, until: 107s, start: point(392.0, 260.0) }
  (delay, lost) = delay_and_loss(with_animals(river(), bandback, near_home), [drive])
  expect delay.is_near(107.8, 0.1)
  expect 103.0 <= lost <= 110.0
}

test "the walk back within a wide cell by the water is charged" {
  // The vehicle is along the bank, or straight ahead of the animal.
  start = each(point(399.0, 340.0), point(440.0, 300.0))
  wait = Drive { from: 120s, until: 150s, start }
  (delay, lost) = delay_and_loss(with_animals(river(15), bandback, near_home), [wait])
  expect delay.is_near(47.0, 0.1)
  expect lost.is_near(46.4, 3.0)
}

test "the way round a crowd is free, though it picks its place while it's being driven" {
  // A herd that notices nothing lines the bank, and a latecomer is nudged toward it.
  heedless = Temperament { ..bandback, sight_range: 0.0, hearing_range: 0.0, drink_time: 600.0 }
  var scene = with_animals(river(), heedless, point(370.0, 300.0), 24, calves: 2)
  scene = with_animals(scene, bandback, near_home)
  late = scene.poses().size - 1
  expect run_until(edit scene, poses => poses[late].at.x > 380.0) succeeds

  behind_it = idling(345.0, scene.poses()[late].at.y)
  expect run_until(edit scene, poses => poses[late].at.x > 385.0, behind_it) succeeds
  expect scene.poses()[late].activity is :retreating | :fleeing

  expect run_until(edit scene, poses => poses[late].activity == :walking) succeeds
  (lost, from) = (total_lost(scene), scene.poses()[late].at)
  expect run_until(edit scene, poses => poses[late].activity == :drinking) succeeds
  expect (scene.poses()[late].at.y - from.y).abs() > 15.0 and total_lost(scene) - lost < 3.0
}

const dry_home = point(70.0, 100.0)

// It's at least 160 m square, with a river, a round pool or two pools, and is dry west of x = 80.
fn watered_ground(edit rng: Rng) -> Terrain {
  (cell_size, side) = pick(edit rng, [(4.0, 40), (10.0, 16), (40.0, 5), (80.0, 3)])
  layouts: List<List<(Point, F64)>> = [
    [(point(1080.0, 100.0), 1000.0)],
    [(point(120.0, 100.0), 30.0)],
    [(point(110.0, 110.0), 20.0), (point(110.0, 20.0), 12.0)],
  ]

  pools = pick(edit rng, layouts)
  open_square(side, cell_size, at => pools.any(((centre, radius)) => distance(at, centre) < radius))
}

test "a lone adult that's driven from its drink is charged until it drinks again" (seed: Int) {
  var rng = random.new(seed)
  land = watered_ground(edit rng)
  temperament = Temperament {
    ..bandback,
    walk_speed: pick(edit rng, [0.4, 1.4, 5.0]),
    run_speed: pick(edit rng, [10.0, 40.0]),
    alarm_time: pick(edit rng, [0.05, 2.0]),
    calm_time: 10.0,
  }

  calves = u16(rng.below(3))
  var scene = with_animals(scene_on(land, seed), temperament, dry_home, calves: calves, thirst: 1.0)
  expect run_until(edit scene, poses => poses[0].thirst < 0.95) succeeds

  // The vehicle comes at it from one side, and then from another.
  var off_drink = 0.0
  for _ in 0..2 {
    offset = unit(rng.float() * tau) * F64(rng.between(5, 40))
    for _ in 0..rng.below(ticks_in(8s)) {
      at = scene.poses()[0].at + offset
      scene.advance(tick_seconds, if land.contains(at) { some(idling(at.x, at.y)) } else { none })
      if scene.poses()[0].activity != :drinking { off_drink += tick_seconds }
    }
  }

  rest = run_until(edit scene, is_first_drinking, limit: 30m)
  expect total_lost(scene).is_near(off_drink + rest, 3.0)
}

// Returns whether it came back by a way round.
fn check_drink_elsewhere(seed: Int, does_vehicle_stay: Bool) -> Bool {
  var rng = random.new(seed)
  land = watered_ground(edit rng)
  walk_speed = pick(edit rng, [0.4, 1.4, 5.0])
  temperament = Temperament { ..bandback, walk_speed, flight_distance: 8.0 }
  var scene = with_animals(scene_on(land, seed), temperament, dry_home, patience: 10.0, thirst: 1.0)
  expect run_until(edit scene, poses => poses[0].thirst < 0.95) succeeds

  at = scene.poses()[0].at + unit(rng.float() * tau) * F64(rng.between(2, 9))
  var off_drink = 0.0
  for _ in 0..ticks_in(30s) {
    scene.advance(tick_seconds, idling(at.x, at.y))
    if scene.poses()[0].activity != :drinking { off_drink += tick_seconds }
  }

  // A cell that's wider than the circle can leave no way out but past the vehicle.
  if does_vehicle_stay {
    off_drink += (run_until(
      edit scene,
      is_first_drinking,
      idling(at.x, at.y),
      15m,
    ) catch OutOfTime(wait) {
      expect land.cell_size > 32.0
      wait.seconds
    })
  }

  rest = run_until(edit scene, is_first_drinking, limit: 30m)
  expect total_lost(scene).is_near(off_drink + rest, 3.0)
  scene.herds()[0].circle is not none
}

test "one that loses patience is charged until it drinks again, wherever that is" (seed: Int) {
  for does_vehicle_stay in [true, false] { _ = check_drink_elsewhere(seed, does_vehicle_stay) }
}

test "those do come back by a way round, if the vehicle stays" {
  for seed in 0..60 { expect check_drink_elsewhere(seed, true) }
}

test "one whose way out leads past the vehicle is charged until that has left and it drinks" {
  expect not check_drink_elsewhere(8_589_934_595, true)
}
