// Keeps the cases for the limits in NOTES.md. README.md quotes their figures.

import /src/fixtures { bandback, drawn }
import /src/level { tick_seconds }
import /src/senses { Vehicle }
import /src/space { point }
import /src/species { Temperament }
import /waterhole { Scene }
import ./short_way_charge { head_off }
import ./support/runs { ticks_in }
import ./support/scenes {
  herd_ids, idling, near_home, plain, river, scene_on, total_lost, with_animals,
}

// Returns when they finished drinking, on average. The vehicle is there from 120 s until 150 s.
fn finish_drink(edit scene: Scene, vehicle: Vehicle?) -> F64 {
  var finished = Map<Int, Int>()
  for ticks in 0..ticks_in(10m) {
    scene.advance(
      tick_seconds,
      if ticks_in(120s) <= ticks < ticks_in(150s) { vehicle } else { none },
    )
    poses = scene.poses()
    for id, pose in poses {
      if pose.thirst == 0.0 and not finished.has(id) { finished[id] = ticks }
    }

    if finished.size == poses.size {
      return F64(finished.values().sum()) * tick_seconds / F64(poses.size)
    }
  }

  panic("they finish their drink")
}

// Returns how many seconds later each adult finishes, and how many it's charged, on average.
fn delay_and_loss(scene: Scene, vehicle: Vehicle) -> (F64, F64) {
  var alone = copy scene, disturbed = copy scene
  delay = finish_drink(edit disturbed, vehicle) - finish_drink(edit alone, none)
  (delay, total_lost(disturbed) / F64(scene.poses().size))
}

test "a lookout that stares while it's waiting its turn is charged for that" {
  (delay, lost) =
    delay_and_loss(with_animals(plain(), bandback, near_home, 2), idling(380.0, 360.0))
  expect delay.is_near(4.45, 0.1) and lost.is_near(17.475, 0.1)
}

test "with two-minute watches, a pair can drink on time and still be charged" {
  scene = with_animals(plain(), Temperament { ..bandback, watch_time: 120.0 }, near_home, 2)
  (delay, lost) = delay_and_loss(scene, idling(380.0, 360.0))
  expect delay.is_near(0.0, 0.1) and lost.is_near(17.75, 0.1)
}

test "on wide cells, a walk back that goes another way round the rocks can be overcharged" {
  rows = ["..#...##", "##..#...", "#....#..", "##.#.~#.", "......##"]
  var alone = with_animals(scene_on(drawn(40.0, rows)), bandback, point(304.0, 124.0), thirst: 1.0)
  var chased = copy alone
  chased.advance(2.0, idling(290.0, 114.0))
  delay = 2.0 + finish_drink(edit chased, none) - finish_drink(edit alone, none)
  expect delay.is_near(59.15, 0.1) and total_lost(chased).is_near(67.85, 0.1)
}

test "on wide cells, starting round can be a short cut, and the wait is still charged" {
  (delay, lost, short_ways) = head_off(969, 9, 1.4, 1)
  expect short_ways == 1 and delay.is_near(8.45, 0.1) and lost.is_near(18.55, 0.1)
}

test "a herd that straddles two very wide cells parts on its way to the water" {
  var scene = with_animals(river(6), bandback, near_home, 6)
  scene.advance(45.0)
  expect herd_ids(scene.poses()) == [0, 1] and scene.poses().all(pose => pose.activity == :walking)
}
