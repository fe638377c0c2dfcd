// What becomes of a herd's circle once it has drunk.

import /src/fixtures { bandback }
import /src/space { distance, point }
import /src/species { Temperament }
import ./support/checks { checked_tick }
import ./support/runs { have_drunk, run_until, ticks_in }
import ./support/scenes {
  circle_of, far_home, idling, impatient_herd, in_the_way, near_home, plain, river, total_lost,
  with_animals,
}

test "it goes home outside the circle, at no charge, and then has none" {
  var scene = impatient_herd()
  _ = run_until(edit scene, have_drunk, in_the_way)
  (circle, lost) = (circle_of(scene), total_lost(scene))
  _ = run_until(edit scene, poses => distance(poses[0].at, far_home) < 11.0, in_the_way)
  expect circle is not none and circle_of(scene) == circle
  scene.advance(10.0, in_the_way)
  expect circle_of(scene) is none and total_lost(scene) == lost
}

test "a herd gets home together, though the circle covers part of its pasture" {
  var scene = with_animals(plain(), bandback, point(128.0, 300.0), 8, 30.0, 2)
  _ = run_until(edit scene, have_drunk, in_the_way)
  for _ in 0..ticks_in(6m) {
    if circle_of(scene) is none { break }
    checked_tick(edit scene, in_the_way)
    expect scene.herds().size == 1
  }

  expect circle_of(scene) is none
  expect scene.poses().all(pose => distance(pose.at, point(128.0, 300.0)) < 18.0)
}

test "a herd that sets out again on its way home drops the circle" {
  soon_thirsty = Temperament { ..bandback, thirst_time: 100.0 }
  var scene = with_animals(plain(), soon_thirsty, far_home, patience: 30.0, calves: 2)
  _ = run_until(edit scene, have_drunk, in_the_way)
  _ = run_until(edit scene, poses => poses[0].thirst >= 0.6, in_the_way)
  expect circle_of(scene) is not none
  checked_tick(edit scene, in_the_way)
  expect circle_of(scene) is none
}

test "those who have drunk make room at the water, though the circle is between them and home" {
  var scene = with_animals(river(), bandback, near_home, 4, 30.0)
  scene.advance(120.0)
  _ = run_until(edit scene, have_drunk, idling(399.0, 290.0))
  waiting = scene.poses().filter(pose => pose.activity is :grazing | :watching)
  expect circle_of(scene) is not none and waiting.size > 0
  expect waiting.all(pose => pose.at.x < 393.0)
}
