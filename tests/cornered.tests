// An adult that's walking away or running goes round what's in its way, unless it's cornered.

import /src/fixtures { bandback, towerneck }
import /src/level { tick_seconds }
import /src/photo { Camera }
import /src/space { Viewpoint, distance, point }
import ./support/checks { is_at_bay }
import ./support/runs { ticks_in }
import ./support/savanna { demo, savanna }
import ./support/scenes { idling, plain, with_animals }

test "a step in the pool's edge doesn't corner an animal" {
  var scene = with_animals(savanna(), towerneck, point(250.0, 140.0)), furthest = 0.0
  vehicle = idling(240.0, 140.0)
  scene.advance(60.0)
  for _ in 0..ticks_in(50s) {
    scene.advance(tick_seconds, vehicle)
    expect not is_at_bay(scene.poses()[0])
    furthest = max(furthest, distance(scene.poses()[0].at, vehicle.at))
  }

  expect furthest > 70.0
}

test "none of the demo's animals stands at bay by the pool" {
  set_time_limit(120s)
  var scene = demo(), standing = scene.poses().map(_ => 0)
  scene.advance(151.0)
  for _ in 0..ticks_in(749s) {
    scene.advance(tick_seconds, idling(342.0, 284.0))
    for id, pose in scene.poses() {
      // A mother may wait a moment for her calf.
      standing[id] = if is_at_bay(pose) { standing[id] + 1 } else { 0 }
      expect standing[id] < ticks_in(0.5s)
    }
  }
}

test "one that's in the map's corner stands at bay, and a picture of it earns nothing" {
  var scene = with_animals(plain(), bandback, point(10.0, 10.0), thirst: 0.0)
  vehicle = idling(40.0, 40.0)
  camera = Camera {
    lens: Viewpoint { at: vehicle.at, height: 2.0 },
    heading: -2.356,
    field_of_view: 0.09,
  }

  scene.advance(15.0, vehicle)
  for _ in 0..ticks_in(185s) {
    expect is_at_bay(scene.poses()[0]) and scene.poses()[0].at.length() < 2.0
    expect scene.photograph(camera, 0).verdict == :subject_fleeing
    expect scene.photograph(camera, 0).points == 0
    scene.advance(tick_seconds, vehicle)
  }
}
