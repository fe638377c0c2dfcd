import /src/photo { Camera }
import /src/space { Point, Viewpoint, point }
import /waterhole { Scene }
import ./scenes { are_fleeing, parked, plain, speeding, time_until, with_herd }

// Points a long lens at each animal in sight, and returns what those photographs earn.
fn shoot_all(scene: Scene, at: Point) -> List<Int> {
  lens = Viewpoint { at, height: 2.0 }
  scene.sight_lines(lens).map(line => {
    scene.photograph(
      Camera { lens, heading: line.bearing, field_of_view: 0.09 },
      line.animal,
    ).points
  })
}

test "a patient guide gets a good picture, and nothing once the herd is running" {
  var scene = with_herd(plain())
  vehicle = parked(380.0, 355.0)
  _ = time_until(edit scene, poses => poses.count(pose => pose.activity == :drinking) >= 5, vehicle)
  expect shoot_all(scene, vehicle.at).any(points => points >= 85)

  expect time_until(edit scene, are_fleeing, speeding(380.0, 330.0)) is not none
  earned = shoot_all(scene, point(380.0, 330.0))
  expect not earned.is_empty() and earned.all(points => points == 0)
}

test "a photograph that makes no sense is refused" {
  scene = with_herd(plain())
  camera = Camera {
    lens: Viewpoint { at: point(9.0, 9.0), height: 2.0 },
    heading: 0.0,
    field_of_view: 0.1,
  }

  expect scene.photograph(camera, each(-1, 8)) fails :unknown_animal
  expect scene.photograph(Camera { ..camera, heading: F64.nan() }, 0) fails :bad_camera
  expect scene.photograph(Camera { ..camera, field_of_view: each(0.0, 4.0) }, 0) fails :bad_camera
  expect scene.sight_lines(Viewpoint { at: point(-1.0, 9.0), height: 2.0 }) fails :off_map
  expect scene.sight_lines(Viewpoint { at: point(9.0, 9.0), height: F64.nan() }) fails :bad_lens
}
