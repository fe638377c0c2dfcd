// What becomes of a herd's circle once it has drunk.

import /src/fixtures { bandback }
import /src/space { distance, point }
import /src/species { Temperament }
import /waterhole { NewHerd }
import ./support/checks { checked_tick }
import ./support/runs { have_drunk, run_until, ticks_in }
import ./support/scenes {
  circle_of, idling, plain, river, thirsty_herd, total_lost, with_bandbacks, with_herd,
}

const in_the_way = idling(250.0, 300.0)

test "it goes home outside the circle, at no charge, and then has none" {
  var scene = with_bandbacks(plain(), 100.0)
  _ = run_until(edit scene, have_drunk, in_the_way)
  (circle, lost) = (circle_of(scene), total_lost(scene))
  _ = run_until(edit scene, poses => distance(poses[0].at, point(100.0, 300.0)) < 11.0, in_the_way)
  expect circle is not none and circle_of(scene) == circle
  scene.advance(10.0, in_the_way)
  expect circle_of(scene) is none and total_lost(scene) == lost
}

test "a herd gets home together, though the circle covers part of its pasture" {
  var scene = with_bandbacks(plain(), 128.0, 8, 2)
  _ = run_until(edit scene, have_drunk, in_the_way)
  for _ in 0..ticks_in(6m) {
    if circle_of(scene) is none { break }
    checked_tick(edit scene, in_the_way)
    expect scene.herds().size == 1
  }

  expect circle_of(scene) is none
  expect scene.poses().all(pose => distance(pose.at, point(128.0, 300.0)) < 18.0)
}

test "a herd that sets out again on its way home drops the circle" {
  var scene = plain()
  species = scene.add_species(Temperament { ..bandback, thirst_time: 100.0 })
  scene.set_patience(species, 30.0)
  scene =
    with_herd(scene, NewHerd { ..thirsty_herd, species, home: point(100.0, 300.0), adults: 1 })
  _ = run_until(edit scene, have_drunk, in_the_way)
  _ = run_until(edit scene, poses => poses[0].thirst >= 0.6, in_the_way)
  expect circle_of(scene) is not none
  checked_tick(edit scene, in_the_way)
  expect circle_of(scene) is none
}

test "those who have drunk make room at the water, though the circle is between them and home" {
  var scene = with_bandbacks(river(), 250.0, 4)
  scene.advance(120.0)
  _ = run_until(edit scene, have_drunk, idling(399.0, 290.0))
  waiting = scene.poses().filter(pose => pose.activity is :grazing | :watching)
  expect circle_of(scene) is not none and waiting.size > 0
  expect waiting.all(pose => pose.at.x < 393.0)
}
