import /src/senses { Vehicle }
import /src/space { distance, point }
import /waterhole { NewHerd, Scene }
import ./support/runs { are_calm, are_fleeing, have_drunk, run_until }
import ./support/scenes {
  grazing_herd, idling, parked, plain, plain_with, speeding, thirsty_herd, with_herd,
}

fn behind_a_ridge() -> Scene {
  with_herd(plain_with(1, at => if 224.0 < at.x < 232.0 { '#' } else { '.' }))
}

test "a vehicle that's neither seen nor heard changes nothing at all" {
  var visited = behind_a_ridge(), alone = behind_a_ridge()
  visited.advance(240.0, each(parked(220.0, 300.0), idling(150.0, 300.0), speeding(30.0, 300.0)))
  alone.advance(240.0)
  expect visited.poses() == alone.poses()
}

test "an engine is heard from behind a ridge" {
  var scene = behind_a_ridge()
  scene.advance(2.0, idling(220.0, 300.0))
  expect scene.poses().all(pose => pose.unease > 0.3)
}

test "a herd runs away from a vehicle in seconds, and takes a minute to calm down" {
  var scene = with_herd(plain(), grazing_herd)
  expect run_until(edit scene, are_fleeing, speeding(280.0, 300.0)) < 1.0
  scene.advance(3.0, speeding(280.0, 300.0))
  expect scene.poses().all(pose => pose.at.x < 240.0)
  expect 40.0 < run_until(edit scene, are_calm) <= 70.0
}

test "the lookout notices a far vehicle that a grazing animal misses" {
  var scene = with_herd(plain(), grazing_herd)
  scene.advance(1.0)
  scene.advance(0.05, idling(370.0, 300.0))
  expect scene.poses()
    .all(pose => pose.mother is not none or pose.is_lookout == (pose.unease > 0.0))
}

test "a parched animal comes closer to the vehicle than one that's less thirsty" {
  stops = [0.6, 1.0].map(thirst => {
    var scene = with_herd(plain(), NewHerd { ..thirsty_herd, adults: 1, calves: 0, thirst })
    _ = run_until(edit scene, poses => poses[0].activity == :alert, idling(375.0, 300.0))
    distance(scene.poses()[0].at, point(375.0, 300.0))
  })

  expect stops[0].is_near(83.0, 2.0) and stops[1].is_near(63.0, 2.0)
}

test "a mother keeps further off than another adult" {
  stops = [u16(0), 1].map(calves => {
    var scene = with_herd(plain(), NewHerd { ..thirsty_herd, adults: 1, calves })
    _ = run_until(edit scene, poses => poses[0].activity == :alert, idling(375.0, 300.0))
    distance(scene.poses()[0].at, point(375.0, 300.0))
  })

  expect stops[1] > stops[0] + 15.0
}

test "a herd drinks beside a vehicle that was parked early, and starts when its engine does" {
  var scene = with_herd(plain())
  expect run_until(edit scene, have_drunk, parked(380.0, 355.0)) < 180.0
  scene.advance(2.0, idling(380.0, 355.0))
  expect scene.poses().all(pose => pose.activity == :retreating)
}

test "an animal forgets that it was used to the vehicle once it has heard the engine" {
  var quiet = with_herd(plain(), NewHerd { ..grazing_herd, adults: 1, calves: 0 })
  quiet.advance(300.0, parked(315.0, 300.0))
  var restarted = copy quiet
  restarted.advance(0.05, idling(315.0, 300.0))
  quiet.advance(5.0, parked(315.0, 300.0))
  restarted.advance(5.0, parked(315.0, 300.0))
  expect are_calm(quiet.poses()) and restarted.poses()[0].unease > 0.15
}

test "a vehicle that makes no sense is refused" {
  var scene = with_herd(plain())
  expect scene.advance(1.0, parked(each(-1.0, 600.0, F64.nan()), 0.0)) fails :off_map
  expect scene.advance(1.0, Vehicle { ..parked(0.0, 0.0), speed: F64.nan() }) fails :bad_vehicle
  expect scene.advance(1.0, Vehicle { ..parked(0.0, 0.0), height: -1.0 }) fails :bad_vehicle
}
