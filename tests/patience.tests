// When a herd's patience runs out, and which circle it then keeps out of.

import /src/circle { Circle }
import /src/fixtures { bandback }
import /src/level { tick_seconds }
import /src/senses { Vehicle }
import /src/space { point }
import /src/species { Temperament }
import /waterhole { Scene }
import ./support/drives { vehicle_at }
import ./support/runs { is_first_drinking, run_until, ticks_in }
import ./support/scenes {
  circle_of, far_home, idling, impatient_herd, in_the_way, parked, plain, speeding, with_animals,
}

// The plain comes with one species, so this is the first that a test adds.
const bandbacks = 1

const wide = Circle { centre: in_the_way.at, radius: 120.0 }

test "a circle comes once an adult has been held up for as long as its patience" {
  var scene = impatient_herd()
  expect run_until(edit scene, poses => poses[0].activity == :alert, in_the_way) == 69.7
  scene.advance(99.5 - 69.7, in_the_way)
  expect circle_of(scene) is none
  scene.advance(0.5, in_the_way)
  expect circle_of(scene) == some(wide)
}

test "the circle is smaller round a vehicle that's switched off" {
  var scene = impatient_herd()
  scene.advance(127.6, parked(250.0, 300.0))
  expect circle_of(scene) is none
  scene.advance(0.4, parked(250.0, 300.0))
  expect circle_of(scene) == some(Circle { ..wide, radius: 45.0 })
}

test "the circle is where the vehicle was last noticed, and stays there" {
  var scene = impatient_herd()
  scene.advance(99.0, in_the_way)
  scene.advance(1.0, parked(590.0, 590.0))
  expect circle_of(scene) == some(wide)
  scene.advance(199.0, parked(290.0, 290.0))
  expect circle_of(scene) == some(wide)
}

test "the count starts again, and a new circle replaces the old one" {
  var scene = impatient_herd()
  scene.advance(100.0, in_the_way)
  coasting = Vehicle { ..parked(240.0, 300.0), speed: 1.0 }
  scene.set_patience(bandbacks, 10.0)
  scene.advance(9.5, coasting)
  expect circle_of(scene) == some(wide)
  scene.advance(0.5, coasting)
  expect circle_of(scene) == some(Circle { ..wide, centre: coasting.at })
}

test "time that it was held up for before it had a patience counts" {
  var scene = with_animals(plain(), bandback, far_home)
  scene.advance(110.0, in_the_way)
  expect circle_of(scene) is none
  scene.set_patience(bandbacks, 30.0)
  scene.advance(0.1, in_the_way)
  expect circle_of(scene) == some(wide)
}

test "a patience is from 10 to 3600 s, and a refusal changes nothing" {
  var scene = impatient_herd()
  for seconds in [10.0, 3600.0, 30.0] { expect scene.set_patience(bandbacks, seconds) succeeds }

  var refused = copy scene
  for seconds in [9.9, 3601.0, 0.0, F64.infinity(), F64.nan()] {
    expect refused.set_patience(bandbacks, seconds) fails :bad_patience
  }

  for species in [-1, 2] {
    expect refused.set_patience(species, 20.0) fails :unknown_species
  }

  scene.advance(150.0, in_the_way)
  refused.advance(150.0, in_the_way)
  expect refused.poses() == scene.poses() and refused.herds() == scene.herds()
}

// Runs a scene as it is, and checks that a patience would change nothing in any tick.
fn run_unchanged(
  edit scene: Scene,
  patience: (Int, F64),
  time: Duration,
  vehicle_at: fn(F64) -> Vehicle?,
) {
  var impatient = copy scene
  impatient.set_patience(patience.0, patience.1)
  for ticks in 0..ticks_in(time) {
    vehicle = vehicle_at(F64(ticks) * tick_seconds)
    scene.advance(tick_seconds, vehicle)
    impatient.advance(tick_seconds, vehicle)
    expect impatient.poses() == scene.poses() and impatient.herds() == scene.herds()
    expect impatient.herds().all(herd => herd.circle is none)
  }
}

test "with no way round, it carries on as if it had no patience" {
  var scene = with_animals(plain(), bandback, far_home)
  run_unchanged(edit scene, (bandbacks, 30.0), 657s, seconds => if seconds < 600.0 {
    some(idling(355.0, 300.0))
  } else {
    none
  })

  expect 0.0 < run_until(edit scene, is_first_drinking) < 2.0
}

// It notices little, and believes others.
const follower = Temperament { ..bandback, sight_range: 40.0, hearing_range: 0.0, trust: 1.0 }

fn with_follower(thirst: F64) -> Scene {
  scene = with_animals(plain(), bandback, far_home)
  with_animals(scene, follower, point(140.0, 300.0), thirst: thirst)
}

fn short_dash(seconds: F64) -> Vehicle? {
  if seconds < 4.0 { speeding(40.0 + 10.0 * seconds, 300.0) } else { none }
}

test "alarm that's only borrowed brings no circle" {
  var scene = with_follower(0.8)
  run_unchanged(edit scene, (2, 10.0), 5m, short_dash)
  expect scene.herds()[1].lost_seconds > 0.0
}

test "a sighting from before the trip brings no circle" {
  var scene = with_follower(0.59999)
  at = scene.poses()[1].at
  scene.advance(tick_seconds, parked(at.x + 10.0, at.y))
  expect scene.poses()[1].unease > 0.0
  run_unchanged(edit scene, (2, 10.0), 2m, short_dash)
  expect scene.herds()[1].lost_seconds > 0.0
}
