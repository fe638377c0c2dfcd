import /src/adult { Activity }
import /src/fixtures { bandback, zebra }
import /src/photo { Camera, Photo }
import /src/space { Point, Viewpoint, point }
import /src/species { Temperament }
import /waterhole { NewHerd, Scene }
import ./support/runs { are_fleeing, run_until }
import ./support/scenes {
  grazing_herd, idling, near_home, parked, plain, river, speeding, with_animals, with_herd,
}

// Points a long lens at each animal in sight, and returns what those photographs earn.
fn shoot_all(scene: Scene, at: Point) -> List<Int> {
  lens = Viewpoint { at, height: 2.0 }
  scene.sight_lines(lens).map(line => {
    scene.photograph(
      Camera { lens, heading: line.bearing, field_of_view: 0.09 },
      line.animal,
    ).points
  })
}

test "a patient guide gets a good picture, and nothing once the herd is running" {
  var scene = with_herd(plain())
  vehicle = parked(380.0, 355.0)
  _ = run_until(edit scene, poses => poses.count(pose => pose.activity == :drinking) >= 5, vehicle)
  expect shoot_all(scene, vehicle.at).any(points => points >= 85)

  expect run_until(edit scene, are_fleeing, speeding(380.0, 330.0)) succeeds
  earned = shoot_all(scene, point(380.0, 330.0))
  expect not earned.is_empty() and earned.all(points => points == 0)
}

test "a mother and her calf earn nothing in any tick that she's driven off in" {
  var scene = with_herd(plain(), NewHerd { ..grazing_herd, adults: 1, calves: 1 })
  (vehicle, flight) =
    each((idling(310.0, 300.0), Activity.retreating), (speeding(290.0, 300.0), Activity.fleeing))
  var driven_off = 0
  for _ in 0..400 {
    scene.advance(0.05, vehicle)
    poses = scene.poses()
    if poses[0].activity == flight { driven_off += 1 }

    // With no neighbours to make room for, she only moves fast and uneasily to get away.
    if poses[0].speed > 1.0 and poses[0].unease > 0.15 {
      for subject in [0, 1] {
        lens = Viewpoint { at: poses[subject].at - point(20.0, 0.0), height: 9.0 }
        photo = scene.photograph(Camera { lens, heading: 0.0, field_of_view: 0.09 }, subject)
        expect photo.verdict == :subject_fleeing and photo.points == 0
      }
    }
  }

  expect driven_off > 100
}

test "a herd that's swept up in a stampede earns nothing for as long as that lasts" {
  // The first herd would never take fright by itself. The vehicle follows the second.
  var scene = plain()
  species = scene.add_species(Temperament { ..zebra, flight_distance: 0.0, trust: each(1.0, 0.9) })
  scene = with_herd(with_herd(scene, NewHerd { ..grazing_herd, species }), grazing_herd)
  for ticks in 0..300 {
    vehicle = speeding(290.0 - F64(ticks) * 0.5, 300.0)
    scene.advance(0.05, vehicle)
    if ticks >= 40 {
      expect shoot_all(scene, vehicle.at).all(points => points == 0)
      expect are_fleeing(scene.poses())
    }
  }
}

test "an animal counts as fleeing for 40 ticks after its flight, though the vehicle has gone" {
  var scene = with_animals(river(), bandback, near_home)
  expect run_until(edit scene, are_fleeing, speeding(270.0, 300.0)) succeeds
  expect run_until(edit scene, poses => not are_fleeing(poses)) succeeds

  lens = Viewpoint { at: scene.poses()[0].at - point(50.0, 0.0), height: 2.0 }
  camera = Camera { lens, heading: 0.0, field_of_view: 0.09 }
  for _ in 1..=40 {
    expect scene.poses()[0].activity == :alert
    expect scene.photograph(camera, 0) == Photo { verdict: :subject_fleeing, points: 0 }
    scene.advance(0.05)
  }

  photo = scene.photograph(camera, 0)
  expect photo.verdict == :counted and photo.points > 0
}

test "there's a line to every animal that's in the open, calves included" {
  scene = with_herd(plain())
  lines = scene.sight_lines(Viewpoint { at: point(250.0, 280.0), height: 100.0 })
  expect lines.map(line => line.animal) == [0, 1, 2, 3, 4, 5, 6, 7]
}

test "a photograph that makes no sense is refused" {
  scene = with_herd(plain())
  camera = Camera {
    lens: Viewpoint { at: point(9.0, 9.0), height: 2.0 },
    heading: 0.0,
    field_of_view: 0.1,
  }

  expect scene.photograph(camera, each(-1, 8)) fails :unknown_animal
  expect scene.photograph(Camera { ..camera, heading: F64.nan() }, 0) fails :bad_camera
  expect scene.photograph(Camera { ..camera, field_of_view: each(0.0, 4.0) }, 0) fails :bad_camera
  expect scene.sight_lines(Viewpoint { at: point(-1.0, 9.0), height: 2.0 }) fails :off_map
  expect scene.sight_lines(Viewpoint { at: point(9.0, 9.0), height: F64.nan() }) fails :bad_lens
}
