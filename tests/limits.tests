// Keeps the cases for the limits in NOTES.md. README.md quotes their figures.

import /src/fixtures { bandback, drawn }
import /src/space { point }
import /src/species { Temperament }
import ./support/drives { Drive, delay_and_loss }
import ./support/open_ground { head_off }
import ./support/scenes { herd_ids, near_home, plain, river, scene_on, with_animals }

const visit = Drive { from: 120s, until: 150s, start: point(380.0, 360.0) }

test "a lookout that stares while it's waiting its turn is charged for that" {
  (delay, lost) = delay_and_loss(with_animals(plain(), bandback, near_home, 2), [visit])
  expect delay.is_near(4.45, 0.1) and lost.is_near(17.475, 0.1)
}

test "with two-minute watches, a pair can drink on time and still be charged" {
  scene = with_animals(plain(), Temperament { ..bandback, watch_time: 120.0 }, near_home, 2)
  (delay, lost) = delay_and_loss(scene, [visit])
  expect delay.is_near(0.0, 0.1) and lost.is_near(17.75, 0.1)
}

test "on wide cells, a walk back that goes another way round the rocks can be overcharged" {
  rows = ["..#...##", "##..#...", "#....#..", "##.#.~#.", "......##"]
  scene = with_animals(scene_on(drawn(40.0, rows)), bandback, point(304.0, 124.0), thirst: 1.0)
  (delay, lost) = delay_and_loss(scene, [Drive { from: 0s, until: 2s, start: point(290.0, 114.0) }])
  expect delay.is_near(59.15, 0.1) and lost.is_near(67.85, 0.1)
}

test "on wide cells, starting round can be a short cut, and the wait is still charged" {
  (delay, lost, short_ways) = head_off(969, 9, 1.4, 1)
  expect short_ways == 1 and delay.is_near(8.45, 0.1) and lost.is_near(18.55, 0.1)
}

test "a herd that straddles two very wide cells parts on its way to the water" {
  var scene = with_animals(river(6), bandback, near_home, 6)
  scene.advance(45.0)
  expect herd_ids(scene.poses()) == [0, 1] and scene.poses().all(pose => pose.activity == :walking)
}
