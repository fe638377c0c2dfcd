import /src/fixtures { zebra }
import /src/pose { Pose }
import /src/senses { Vehicle }
import /src/space { point }
import /src/species { Temperament }
import /waterhole { NewHerd, Scene }
import ./support/runs { are_calm, run_until }
import ./support/scenes { grazing_herd, plain, plain_with, speeding, with_herd }

// It would never take fright at the vehicle by itself.
const heedless = Temperament { ..zebra, flight_distance: 0.0 }

// Adds herd 1 to the north of herd 0.
fn with_neighbours(take scene: Scene, temperament: Temperament, metres_north: F64 = 70.0) -> Scene {
  _ = scene.add_herd(grazing_herd)
  species = scene.add_species(temperament)
  _ = scene.add_herd(NewHerd { ..grazing_herd, species, home: point(250.0, 300.0 + metres_north) })
  scene
}

// Drives at herd 0 from the east, and returns herd 1's poses.
fn after_a_scare(take scene: Scene) -> List<Pose> {
  scene.advance(3.0, speeding(290.0, 300.0))
  poses = scene.poses()
  expect poses.all(pose => pose.herd != 0 or pose.activity == :fleeing)
  poses.filter(pose => pose.herd == 1)
}

test "a species that can't tell where the vehicle is runs the way that it sees others run" {
  screened = plain_with(1, at => if at.x > 272.0 and 308.0 < at.y < 312.0 { '#' } else { '.' })
  for pose in after_a_scare(with_neighbours(screened, Temperament {
    ..zebra,
    hearing_range: 0.0,
  })) {
    expect pose.activity == :fleeing and pose.heading.abs() > 2.7
  }
}

test "one that borrows alarm and can see the vehicle runs away from that" {
  for pose in after_a_scare(with_neighbours(plain(), heedless)) {
    expect pose.activity == :fleeing and 1.8 < pose.heading < 2.4
  }
}

test "a doubtful species only stares, and one with no trust takes no notice" {
  doubtful = after_a_scare(with_neighbours(plain(), Temperament { ..heedless, trust: 0.5 }))
  expect doubtful.all(pose => pose.activity == :alert and pose.unease <= 0.45)
  expect are_calm(after_a_scare(with_neighbours(plain(), Temperament { ..heedless, trust: 0.0 })))
}

fn plain_with_hedge() -> Scene {
  plain_with(1, at => if 316.0 < at.y < 320.0 { '#' } else { '.' })
}

test "alarm doesn't reach a species that's out of sight, however close" {
  expect are_calm(after_a_scare(with_neighbours(plain_with_hedge(), heedless, 30.0)))
  expect are_calm(after_a_scare(with_neighbours(plain(), Temperament {
    ..heedless,
    sight_range: 30.0,
  })))
}

test "a snort carries through a hedge to the same species" {
  var scene = with_herd(plain_with_hedge(), grazing_herd)
  _ = scene.add_herd(NewHerd { ..grazing_herd, home: point(250.0, 330.0) })

  // It's too far to be heard, and the hedge hides it from herd 1.
  scene.advance(2.0, Vehicle { ..speeding(300.0, 290.0), is_engine_on: false, speed: 2.0 })
  expect scene.poses().all(pose => pose.unease > 0.3)
}

test "a deaf animal doesn't hear a snort" {
  var scene = plain_with_hedge()
  species = scene.add_species(Temperament { ..zebra, hearing_range: 0.0 })
  _ = scene.add_herd(NewHerd { ..grazing_herd, species })
  _ = scene.add_herd(NewHerd { ..grazing_herd, species, home: point(250.0, 330.0) })
  expect are_calm(after_a_scare(scene))
}

test "a lookout's warning reaches the animals that have their heads down" {
  var scene = with_herd(plain(), grazing_herd)
  scene.advance(1.0)
  scene.advance(3.0, Vehicle { ..speeding(365.0, 300.0), is_engine_on: false })
  expect scene.poses().all(pose => pose.activity is :alert | :retreating)
}

test "herds don't keep each other frightened once the vehicle has gone" {
  var scene = with_neighbours(plain(), heedless)
  scene.advance(3.0, speeding(290.0, 300.0))
  scene.advance(6.0)
  expect not scene.poses().any(pose => pose.activity == :fleeing)
  expect run_until(edit scene, are_calm) <= 60.0
}
