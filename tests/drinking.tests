import /src/space { distance, point }
import /waterhole { NewHerd }
import ./scenes { have_drunk, home, plain, plain_with, run, thirsty_herd, time_until, with_herd }

test "a thirsty herd walks to the water, drinks and goes home" {
  var scene = with_herd(plain())
  expect time_until(edit scene, have_drunk) is some(time) and 2m < time < 3m
  expect scene.poses().all(pose => pose.at.x > 360.0)
  run(edit scene, 3m)
  expect scene.poses().all(pose => distance(pose.at, home) < 20.0)
}

test "a herd grazes at home until it's thirsty" {
  var scene = with_herd(plain(), NewHerd { ..thirsty_herd, thirst: 0.55 })
  run(edit scene, 170s)
  expect scene.poses().all(pose => distance(pose.at, home) < 20.0)
  run(edit scene, 50s)
  expect scene.poses().all(pose => distance(pose.at, home) > 40.0)
}

test "a herd finds its way round a ridge, and back" {
  var scene = with_herd(plain_with(1, at => {
    if 300.0 < at.x < 310.0 and 200.0 < at.y < 360.0 { '#' } else { '.' }
  }))

  expect time_until(edit scene, have_drunk) is not none
  run(edit scene, 4m)
  expect scene.poses().all(pose => distance(pose.at, home) < 20.0)
}

test "calves are shared out among the adults, and come after their mothers" {
  scene = with_herd(plain(), NewHerd { ..thirsty_herd, adults: 2, calves: 3 })
  expect scene.poses().map(pose => pose.mother else -1) == [-1, 0, 0, -1, 3]
}

test "a herd that makes no sense is refused" {
  var scene = plain_with(1, at => if 100.0 < at.x < 110.0 { '#' } else { '.' })
  expect scene.add_herd(NewHerd { ..thirsty_herd, species: each(-1, 1) }) fails :unknown_species
  expect scene.add_herd(NewHerd { ..thirsty_herd, adults: 0 }) fails :no_adults
  expect scene.add_herd(NewHerd { ..thirsty_herd, thirst: F64.nan() }) fails :bad_thirst
  for x in [-1.0, 105.0, 400.0, F64.nan()] {
    expect scene.add_herd(NewHerd { ..thirsty_herd, home: point(x, 300.0) }) fails :bad_home
  }

  expect scene.add_herd(NewHerd { ..thirsty_herd, home: point(9.0, 9.0) }) fails :no_way_to_water
  expect scene.poses().is_empty()
}
