// Near the map's edge, the shortest walk out of a circle can lead to a dead end.

import /src/fixtures { towerneck }
import /src/space { distance, point }
import ./support/checks { checked_tick }
import ./support/runs { is_first_drinking, run_until, ticks_in }
import ./support/savanna { demo, savanna }
import ./support/scenes { circle_of, idling, total_lost, with_animals }

test "a lone adult walks out where there's a way on, and is charged the delay" {
  var scene = with_animals(savanna(), towerneck, point(550.0, 250.0), patience: 30.0)
  var alone = copy scene
  undisturbed = run_until(edit alone, is_first_drinking)
  expect undisturbed.is_near(132.45, 0.01)

  vehicle = idling(445.0, 230.0)
  scene.advance(45.0, vehicle)
  expect circle_of(scene) is some(circle) and circle.centre == vehicle.at and circle.radius == 180.0
  var time = 45.0
  time += run_until(edit scene, poses => distance(poses[0].at, vehicle.at) >= 180.0, vehicle)
  expect distance(scene.poses()[0].at, point(600.0, 138.0)) < 3.0
  time += run_until(edit scene, poses => poses[0].at.x < vehicle.at.x, vehicle)
  expect scene.poses()[0].at.y < 51.0
  time += run_until(edit scene, is_first_drinking, vehicle)
  expect 400.0 <= time <= 440.0 and total_lost(scene).is_near(time - undisturbed, 3.0)
}

test "the demo's towernecks all go round and drink" {
  set_time_limit(120s)
  vehicle = idling(445.0, each(230.0, 250.0))
  var scene = demo(30.0), drinkers = Set<Int>()
  for _ in 0..ticks_in(600s) {
    checked_tick(edit scene, vehicle)
    for id, pose in scene.poses() {
      if pose.activity == :drinking { drinkers.add(id) }
    }
  }

  expect [33, 35, 36].all(id => drinkers.has(id))
}
