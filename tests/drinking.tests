import /src/fixtures { zebra }
import /src/space { distance, point, unit }
import /src/species { Temperament }
import /waterhole { NewHerd }
import ./support/runs { have_drunk, run_until }
import ./support/scenes { near_home, plain, plain_with, pool, thirsty_herd, with_herd }

test "a thirsty herd walks to the water, drinks and goes home" {
  var scene = with_herd(plain())
  expect 120.0 < run_until(edit scene, have_drunk) < 180.0
  expect scene.poses().all(pose => pose.at.x > 360.0)
  scene.advance(180.0)
  expect scene.poses().all(pose => distance(pose.at, near_home) < 20.0)
}

test "a herd grazes at home until it's thirsty" {
  var scene = with_herd(plain(), NewHerd { ..thirsty_herd, thirst: 0.55 })
  scene.advance(170.0)
  expect scene.poses().all(pose => distance(pose.at, near_home) < 20.0)
  scene.advance(50.0)
  expect scene.poses().all(pose => distance(pose.at, near_home) > 40.0)
}

test "a herd finds its way round a ridge, and back" {
  var scene = with_herd(plain_with(1, at => {
    if 300.0 < at.x < 310.0 and 200.0 < at.y < 360.0 { '#' } else { '.' }
  }))

  expect run_until(edit scene, have_drunk) succeeds
  scene.advance(240.0)
  expect scene.poses().all(pose => distance(pose.at, near_home) < 20.0)
}

test "calves are shared out among the adults, and come after their mothers" {
  scene = with_herd(plain(), NewHerd { ..thirsty_herd, adults: 2, calves: 3 })
  expect scene.poses().map(pose => pose.mother else -1) == [-1, 0, 0, -1, 3]
}

test "a herd that makes no sense is refused" {
  var scene = plain_with(1, at => if 100.0 < at.x < 110.0 { '#' } else { '.' })
  expect scene.add_herd(NewHerd { ..thirsty_herd, species: each(-1, 1) }) fails :unknown_species
  expect scene.add_herd(NewHerd { ..thirsty_herd, adults: 0 }) fails :no_adults
  expect scene.add_herd(NewHerd { ..thirsty_herd, thirst: F64.nan() }) fails :bad_thirst
  for x in [-1.0, 105.0, 400.0, F64.nan()] {
    expect scene.add_herd(NewHerd { ..thirsty_herd, home: point(x, 300.0) }) fails :bad_home
  }

  expect scene.add_herd(NewHerd { ..thirsty_herd, home: point(9.0, 9.0) }) fails :no_way_to_water
  expect scene.poses().is_empty()
}

test "the frame rate makes no difference" {
  var smooth = with_herd(plain()), jerky = with_herd(plain())
  for _ in 0..2000 { smooth.advance(0.007) }
  jerky.advance(14.0)
  expect smooth.poses() == jerky.poses()
  expect smooth.advance(each(-0.001, 1e300, F64.nan())) fails :bad_elapsed
}

// A frame at most of these rates isn't a whole number of microseconds.
test "ten minutes go the same at any frame rate" {
  (rate, extra) = (each(24, 60, 75, 144, 240, 1000), each(0.0, 0.02, 0.049))
  var framed = with_herd(plain(), NewHerd { ..thirsty_herd, adults: 1 }), whole = copy framed
  for _ in 0..600 * rate { framed.advance(1.0 / F64(rate)) }
  framed.advance(extra)
  whole.advance(600.0 + extra)
  expect framed.poses() == whole.poses()
}

test "a herd spreads out along the bank, and faces the water" {
  var scene = with_herd(plain(), NewHerd { ..thirsty_herd, adults: 12, calves: 0 })
  expect run_until(
    edit scene,
    poses => poses.count(pose => pose.activity == :drinking) >= 11,
  ) succeeds

  scene.advance(1.0)
  drinkers = scene.poses().filter(pose => pose.activity == :drinking)
  for pose in drinkers {
    expect drinkers.count(other => distance(pose.at, other.at) < 1.5) == 1
    expect distance(pose.at + unit(pose.heading), pool) < 23.0
  }
}

test "an animal walks at its species' speed, and gets its drink" {
  var scene = plain()
  walk_speed = F64(each(1..=40))
  species = scene.add_species(Temperament { ..zebra, walk_speed, run_speed: 40.0 })
  _ = scene.add_herd(NewHerd { ..thirsty_herd, species, adults: 1 })
  scene.advance(1.0)
  expect scene.poses()[0].speed.is_near(walk_speed, 1e-6)
  expect run_until(edit scene, have_drunk) succeeds
}
