// What's lost when the vehicle pushes an animal toward the water. Each trip is compared with the
// same trip undisturbed.

import /src/fixtures { bandback, cell_for, drawn }
import /src/level { tick_seconds }
import /src/space { point }
import /tests/support/drives { Drive, delay_and_loss, finish_drink, vehicle_at }
import /tests/support/runs { run_until, ticks_in }
import /tests/support/scenes {
  far_home, idling, near_home, plain, plain_with, scene_on, total_lost, with_animals,
}
import /waterhole { Scene }

const chase = Drive { from: 5s, until: 26s, start: point(20.0, 300.0), speed: 10.0 }

fn lone_bandback() -> Scene { with_animals(plain(), bandback, far_home) }

test "an animal that's chased to the water drinks sooner, and loses next to nothing" {
  (delay, lost) = delay_and_loss(lone_bandback(), [chase])
  expect delay.is_near(-22.0, 1.0) and lost < 3.0
}

test "one that's nudged along loses only what it's late by" {
  creep = Drive { from: 0s, until: 180s, start: point(40.0, 300.0), speed: 1.4 }
  (delay, lost) = delay_and_loss(lone_bandback(), [creep])
  expect delay.is_near(82.0, 1.0) and lost.is_near(82.0, 3.0)
}

test "a herd that's chased to the water loses little" {
  var scene = with_animals(plain(), bandback, far_home, 6)
  _ = finish_drink(edit scene, [chase])
  expect total_lost(scene) / 6.0 < 8.0
}

test "time that was saved is set against a later hold-up" {
  wait = Drive { from: 60s, until: 260s, start: point(400.0, 340.0) }
  (delay, lost) = delay_and_loss(lone_bandback(), [chase, wait])
  expect delay.is_near(65.0, 1.0) and lost.is_near(65.0, 3.0)
}

test "a chase doesn't give back time that has been counted" {
  wait = Drive { from: 0s, until: 30s, start: point(160.0, 300.0) }
  (delay, lost) = delay_and_loss(lone_bandback(), [wait, Drive { ..chase, from: 35s, until: 56s }])
  expect delay.is_near(3.0, 1.0) and lost.is_near(30.0, 3.0)
}

test "where no ground is gained, the whole hold-up is lost" {
  wait = Drive { from: 40s, until: 100s, start: point(350.0, 300.0) }
  (_, lost) = delay_and_loss(with_animals(plain(), bandback, near_home), [wait])
  expect lost.is_near(66.4, 0.01)
}

test "time that was saved doesn't pass to the next trip" {
  var scene = lone_bandback()
  _ = finish_drink(edit scene, [chase])
  scene.advance(4300.0)
  expect run_until(edit scene, poses => poses[0].thirst >= 0.6) succeeds

  (delay, lost) =
    delay_and_loss(scene, [Drive { from: 40s, until: 100s, start: point(200.0, 300.0) }])
  expect delay > 60.0 and lost.is_near(delay, 3.0)
}

test "time that one adult saved doesn't pass to another" {
  // The second herd comes from the east, and is too far off to notice the chase.
  scene = with_animals(lone_bandback(), bandback, point(590.0, 300.0))
  wait = Drive { from: 30s, until: 60s, start: point(560.0, 250.0) }
  var chased = copy scene, unchased = copy scene
  _ = finish_drink(edit chased, [Drive { ..chase, until: 15s }, wait])
  _ = finish_drink(edit unchased, [wait])
  expect unchased.herds()[1].lost_seconds > 20.0
  expect chased.herds()[1].lost_seconds == unchased.herds()[1].lost_seconds
}

test "one that's chased past the water loses the walk back" {
  past = Drive { from: 5s, until: 32s, start: point(170.0, each(294.0, 297.0, 306.0)), speed: 10.0 }
  (delay, lost) = delay_and_loss(with_animals(plain(), bandback, near_home), [past])
  expect delay > 10.0 and lost.is_near(delay, 1.0)
}

test "ground is gained by the way on foot, and not as the crow flies" {
  // The home is in a pen of rocks that's open to the west, and the water is to the east.
  pen = plain_with(1, at => {
    is_side = 100.0 < at.x < 328.0 and 40.0 < (at.y - 300.0).abs() < 48.0
    is_end = 320.0 < at.x < 328.0 and (at.y - 300.0).abs() < 48.0
    if is_side or is_end { '#' } else { '.' }
  })

  scene = with_animals(pen, bandback, point(220.0, 300.0))
  (delay, lost) = delay_and_loss(scene, [Drive { ..chase, until: 7s, start: point(180.0, 300.0) }])
  expect delay > 60.0 and lost.is_near(delay, 3.0)

  out = Drive { from: 5s, until: 7s, start: point(250.0, 300.0), speed: -10.0 }
  (delay_going_out, lost_going_out) = delay_and_loss(scene, [out])
  expect delay_going_out < 0.0 and lost_going_out < 3.0
}

test "ground that's gained within a wide cell by the water counts too" {
  scene = with_animals(scene_on(drawn(600.0, [".~"])), bandback, far_home)
  (delay, lost) = delay_and_loss(scene, [chase])
  expect delay < 0.0 and lost < 3.0
}

test "giving up goes by the time that was really lost" {
  // It's held up for over two minutes in all, but is put back by much less than that.
  creep = Drive { from: 0s, until: 180s, start: point(40.0, 300.0), speed: 1.4 }
  var scene = lone_bandback()
  for ticks in 0..ticks_in(180s) { scene.advance(tick_seconds, vehicle_at([creep], ticks)) }
  expect run_until(edit scene, poses => poses[0].thirst < 0.3) succeeds
  scene.advance(3.0, idling(400.0, 340.0))
  expect scene.poses()[0].activity != :drinking
  expect run_until(edit scene, poses => poses[0].thirst == 0.0) succeeds
}

test "one that's chased past a corner of the water, on wide cells, loses only what it's late by" {
  var cells = List.filled(8 * 8, cell_for('.'))
  cells[7 * 8 + 4] = cell_for('~')
  scene = with_animals(Scene.new(8, 8, 40.0, cells, 1), bandback, point(112.0, 300.0))
  scare = Drive { from: 1s, until: 4s, start: point(105.0, 315.0) }
  (delay, lost) = delay_and_loss(scene, [scare])
  expect delay > 10.0
  expect lost.is_near(delay, 3.0)
}

test "one that's chased past other water loses the walk back" {
  // It's drinking at the pool, and is chased west between two ponds.
  ponds = plain_with(1, at => {
    if 240.0 < at.x < 260.0 and 4.0 < (at.y - 296.0).abs() < 20.0 { '~' } else { '.' }
  })

  away = Drive { from: 40s, until: 50s, start: point(415.0, 294.5), speed: -10.0 }
  (delay, lost) = delay_and_loss(with_animals(ponds, bandback, point(350.0, 300.0)), [away])

  // The rest is 2 s to drink off the extra thirst.
  expect delay.is_near(161.0, 1.0) and lost.is_near(159.0, 1.0)
}
