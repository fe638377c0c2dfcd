// Where the charge and the delay are known to differ. README.md quotes these figures.

import /src/fixtures { bandback, drawn }
import /src/space { point }
import /src/species { Temperament }
import /tests/support/drives { Drive, delay_and_loss }
import /tests/support/open_ground { head_off }
import /tests/support/scenes { near_home, plain, scene_on, with_animals }

const visit = Drive { from: 120s, until: 150s, start: point(380.0, 360.0) }

test "a lookout that stares while it's waiting its turn is charged for that" {
  (delay, lost) = delay_and_loss(with_animals(plain(), bandback, near_home, 2), [visit])
  expect delay.is_near(4.45, 0.1) and lost.is_near(17.475, 0.1)
}

test "with two-minute watches, a pair can drink on time and still be charged" {
  scene = with_animals(plain(), Temperament { ..bandback, watch_time: 120.0 }, near_home, 2)
  (delay, lost) = delay_and_loss(scene, [visit])
  expect delay.is_near(0.0, 0.1) and lost.is_near(17.75, 0.1)
}

test "on wide cells, a walk back that goes another way round the rocks can be overcharged" {
  rows = ["..#...##", "##..#...", "#....#..", "##.#.~#.", "......##"]
  scene = with_animals(scene_on(drawn(40.0, rows)), bandback, point(304.0, 124.0), thirst: 1.0)
  (delay, lost) = delay_and_loss(scene, [Drive { from: 0s, until: 2s, start: point(290.0, 114.0) }])
  expect delay.is_near(59.15, 0.1) and lost.is_near(67.85, 0.1)
}

test "on wide cells, starting round can be a short cut, and the wait is still charged" {
  (delay, lost, short_ways) = head_off(969, 9, 1.4, 1)
  expect short_ways == 1 and delay.is_near(8.45, 0.1) and lost.is_near(18.55, 0.1)
}
