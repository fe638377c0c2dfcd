// The way that a herd takes once its patience has run out.

import /src/fixtures { bandback }
import /src/photo { Camera }
import /src/space { Viewpoint, point }
import ./support/checks { checked_tick }
import ./support/runs { is_first_drinking, run_until, ticks_in }
import ./support/scenes {
  circle_of, idling, impatient_herd, in_the_way, near_home, parked, river, total_lost, two_pools,
  with_animals,
}

test "a lone adult walks out of the circle and round it, and is charged the delay" {
  (vehicle, earliest, latest) =
    each((in_the_way, 410.0, 435.0), (parked(250.0, 300.0), 297.0, 320.0))
  var scene = impatient_herd()
  drinks_at = run_until(edit scene, is_first_drinking, vehicle)
  expect earliest <= drinks_at <= latest
  expect total_lost(scene).is_near(drinks_at - 201.0, 3.0)
}

test "it goes the whole way round, though the vehicle moves about within the circle" {
  var scene = impatient_herd()
  scene.advance(99.0, in_the_way)
  scene.advance(1.0, parked(590.0, 590.0))
  scene.advance(20.0, parked(300.0, 300.0))
  drinks_at = 120.0 + run_until(edit scene, is_first_drinking, parked(250.0, 310.0))
  expect 397.0 <= drinks_at <= 422.0
  expect total_lost(scene).is_near(drinks_at - 201.0, 3.0)
}

test "it waits until it's at ease, and a picture of it going round counts" {
  var scene = impatient_herd()
  scene.advance(100.0, in_the_way)
  expect run_until(edit scene, poses => poses[0].activity == :walking, in_the_way)
    .is_near(18.25, 0.01)
  scene.advance(100.0, in_the_way)
  offset = scene.poses()[0].at - in_the_way.at
  lens = Viewpoint { at: in_the_way.at, height: 2.0 }
  photo =
    scene.photograph(Camera { lens, heading: offset.y.atan2(offset.x), field_of_view: 0.09 }, 0)
  expect scene.poses()[0].activity == :walking and photo.verdict == :counted and photo.points > 0
}

test "a herd that's kept from one pool drinks at another" {
  var scene = with_animals(two_pools(), bandback, point(150.0, 300.0), 8, 30.0, 2)
  var finished = Set<Int>()
  for _ in 0..ticks_in(12m) {
    checked_tick(edit scene, idling(255.0, 300.0))
    for id, pose in scene.poses() {
      if pose.activity == :drinking and pose.thirst == 0.0 and pose.at.y > 450.0 {
        finished.add(id)
      }
    }

    if finished.size == 10 { break }
  }

  expect finished.size == 10 and circle_of(scene) is not none

  // Their home is inside the circle.
  checked_tick(edit scene, idling(255.0, 300.0))
  expect scene.herds().all(herd => herd.circle is none)
}

test "one that's driven from its drink goes along the bank, to just outside the circle" {
  var scene = with_animals(river(), bandback, near_home, patience: 30.0)
  scene.advance(120.0)
  vehicle = idling(399.0, 340.0)
  stops_at = 120.0 + run_until(edit scene, poses => not is_first_drinking(poses), vehicle)
  off_drink = run_until(edit scene, is_first_drinking, vehicle)
  expect 219.0 <= stops_at + off_drink <= 240.0 and 205.0 <= scene.poses()[0].at.y <= 220.0
  expect total_lost(scene).is_near(off_drink, 3.0)
}

test "a herd that straddles the line to the water passes on one side, and stays together" {
  var scene = impatient_herd(8, 2)
  vehicle = each(in_the_way, parked(250.0, 300.0))
  _ = run_until(edit scene, poses => poses[0].at.x > 250.0, vehicle)
  expect scene.poses().count(pose => pose.at.y > 300.0) is 0 | 10 and scene.herds().size == 1
}
