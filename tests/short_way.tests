// A herd drops its circle once the vehicle has left it, and takes the short way.

import /src/fixtures { bandback }
import /src/level { tick_seconds }
import /src/senses { Vehicle }
import /src/space { distance, point }
import /src/species { Temperament }
import /waterhole { Scene }
import ./support/checks { checked_tick }
import ./support/runs { is_first_drinking, run_until, ticks_in }
import ./support/scenes {
  circle_of, far_home, idling, impatient_herd, in_the_way, parked, total_lost, two_pools,
  with_animals,
}

// Left alone, the lone adult starts to drink after this many seconds.
const usual_time = 201.0

// Returns a lone adult's scene, once the vehicle has been in its way for some seconds. It has a
// circle from 99.7 s.
fn blocked_until(seconds: F64) -> Scene {
  var scene = impatient_herd()
  scene.advance(seconds, in_the_way)
  scene
}

// Checks that the circle is dropped after just this many seconds.
fn expect_drop(edit scene: Scene, seconds: F64, vehicle: Vehicle?) {
  scene.advance(seconds - tick_seconds, vehicle)
  expect circle_of(scene) is not none
  checked_tick(edit scene, vehicle)
  expect scene.herds().all(herd => herd.circle is none)
}

fn expect_drink(edit scene: Scene, now: F64, vehicle: Vehicle?, earliest: F64, latest: F64) {
  drinks_at = now + run_until(edit scene, is_first_drinking, vehicle)
  expect earliest <= drinks_at <= latest
  expect total_lost(scene).is_near(drinks_at - usual_time, 3.0)
}

test "a trainee who drives off is charged for no more of the way round" {
  var scene = blocked_until(100.0)
  for ticks in 0..ticks_in(30s) {
    y = 300.0 + F64(ticks) / 4.0
    checked_tick(edit scene, Vehicle { ..idling(250.0, y), speed: 5.0 })
  }

  expect_drop(edit scene, 4.0, parked(250.0, 450.0))
  expect_drink(edit scene, 134.0, parked(250.0, 450.0), 285.0, 296.0)
}

test "a vehicle that's on the edge, out of sight or off the map is out" {
  vehicle: Vehicle? = each(some(parked(250.0, 420.0)), some(parked(590.0, 590.0)), none)
  var scene = blocked_until(120.0)
  expect_drop(edit scene, 10.0, vehicle)
  expect_drink(edit scene, 130.0, vehicle, 273.0, 284.0)
}

test "a vehicle that's just inside the edge keeps the circle there" {
  var scene = blocked_until(120.0)
  circle = circle_of(scene)
  scene.advance(280.0, parked(250.0, 419.0))
  expect circle is not none and circle_of(scene) == circle
  expect_drink(edit scene, 400.0, parked(250.0, 419.0), 416.0, 418.0)
}

test "the count starts again when the vehicle is back inside" {
  var scene = blocked_until(120.0)
  scene.advance(9.0, parked(250.0, 430.0))
  scene.advance(1.0, parked(250.0, 410.0))
  expect_drop(edit scene, 10.0, parked(250.0, 430.0))
  expect_drink(edit scene, 140.0, parked(250.0, 430.0), 293.0, 304.0)
}

test "the count starts from zero when a circle is drawn, though the vehicle has already left" {
  var scene = blocked_until(99.0)
  scene.advance(0.7)
  expect_drop(edit scene, 10.0, none)
}

test "one that's halfway round cuts across where the circle was" {
  var scene = blocked_until(270.0)
  vehicle = parked(100.0, 300.0)
  expect_drop(edit scene, 10.0, vehicle)
  expect distance(scene.poses()[0].at, point(238.0, 180.0)) < 2.0

  crossing = run_until(edit scene, poses => distance(poses[0].at, in_the_way.at) < 110.0, vehicle)
  expect_drink(edit scene, 280.0 + crossing, vehicle, 405.0, 413.0)
}

test "the walk back is counted as it's walked, until the ground is made up" {
  var scene = blocked_until(130.0)
  expect_drop(edit scene, 10.0, none)
  expect total_lost(scene).is_near(140.0 - 69.7, 0.1)
  scene.advance(10.0)
  expect total_lost(scene).is_near(150.0 - 69.7, 0.1)

  // It had walked away from the water for 25 s, counting its retreat.
  scene.advance(15.0)
  lost = total_lost(scene)
  var alone = blocked_until(0.0)
  delay =
    165.0 + run_until(edit scene, is_first_drinking) - run_until(edit alone, is_first_drinking)
  expect total_lost(scene) == lost and lost.is_near(delay, 0.2)
}

test "one that's going home takes its usual way, at no charge" {
  var scene = blocked_until(510.0)
  (vehicle, lost) = (parked(400.0, 420.0), total_lost(scene))
  expect_drop(edit scene, 10.0, vehicle)
  walk = run_until(edit scene, poses => distance(poses[0].at, far_home) < 20.0, vehicle)
  expect 693.0 <= 520.0 + walk <= 708.0
  expect total_lost(scene) == lost and lost.is_near(216.0, 1.0)
}

test "a herd makes for whichever pool is nearer when it drops its circle" {
  (leaves_at, pool) = each((90.0, point(300.0, 300.0)), (190.0, point(150.0, 480.0)))
  var scene = with_animals(two_pools(), bandback, point(150.0, 300.0), 8, 30.0, 2)
  var finished = Set<Int>()
  scene.advance(leaves_at, idling(255.0, 300.0))
  expect_drop(edit scene, 10.0, parked(255.0, 430.0))
  for _ in 0..(410.0 - leaves_at).to_int_clamped(0) * ticks_in(1s) {
    checked_tick(edit scene, parked(255.0, 430.0))
    for id, pose in scene.poses() {
      has_finished = pose.mother is none and pose.activity == :drinking and pose.thirst == 0.0
      if has_finished and distance(pose.at, pool) < 25.0 { finished.add(id) }
    }
  }

  expect finished.size == 8
}

test "patience can run out again" {
  var scene = blocked_until(120.0)
  expect_drop(edit scene, 10.0, none)
  scene.advance(100.0, idling(300.0, 300.0))
  expect circle_of(scene)?.centre == some(point(300.0, 300.0))
  expect_drop(edit scene, 10.0, none)
  expect_drink(edit scene, 240.0, none, 240.0, 400.0)
}

test "one that has its head down to drink finds out only when it looks up" {
  var stayed = blocked_until(430.0), left = copy stayed
  drinking = run_until(edit stayed, poses => poses[0].activity != :drinking, in_the_way)
  left.advance(drinking)
  expect drinking > 60.0 and left.poses() == stayed.poses() and left.herds() == stayed.herds()
  expect_drop(edit left, 10.0, none)
}

test "a herd doesn't know what only another herd sees" {
  var scene = blocked_until(430.0)
  far_sighted = Temperament { ..bandback, sight_range: 1000.0, flight_distance: 0.0 }
  scene = with_animals(scene, far_sighted, in_the_way.at, 2, 30.0, thirst: 0.0)
  scene.advance(1.0, in_the_way)
  scene.advance(30.0, parked(100.0, 300.0))
  expect is_first_drinking(scene.poses()) and circle_of(scene) is not none
}
