import ./fixtures { drawn }
import ./space { point, unit }
import ./terrain { Cell }

const camera = Camera {
  lens: Viewpoint { at: point(5.0, 5.0), height: 1.5 },
  heading: 0.0,
  field_of_view: 0.1,
}

// Returns an animal that's some metres east of the camera.
fn animal(metres: F64, activity: Activity = :drinking, height: F64 = 1.5) -> Pose {
  Pose {
    species: 0,
    herd: 0,
    mother: none,
    at: point(5.0 + metres, 5.0),
    heading: 0.0,
    speed: 0.0,
    height,
    activity,
    is_lookout: false,
    unease: 0.0,
    thirst: 0.0,
  }
}

fn open_ground() -> Terrain { drawn(10.0, ["...................."]) }

fn points_for(metres: F64, activity: Activity, unease: F64) -> Int {
  judge(open_ground(), [Pose { ..animal(metres, activity), unease }], camera, 0).points
}

test points_for {
  50.0, :drinking, 0.0   => 100
  120.0, :drinking, 0.0  => 50
  7.5, :drinking, 0.0    => 51
  0.0, :drinking, 0.0    => 6
  50.0, :drinking, 0.2   => 80
  50.0, :grazing, 0.0    => 70
  50.0, :alert, 0.5      => 15
  50.0, :retreating, 0.0 => 0
  50.0, :fleeing, 0.0    => 0
}

test "the subject has to be in the frame, whichever turn the heading is given in" {
  verdicts = [0.049, -0.049, 2.0 * pi, 0.051, pi].map(heading => {
    judge(open_ground(), [animal(50.0)], Camera { ..camera, heading }, 0).verdict
  })

  expect verdicts == [:counted, :counted, :counted, :out_of_frame, :out_of_frame]
}

test "grass hides an animal's legs and body, and a rock hides it all" {
  grassy = drawn(10.0, [`....."`])
  expect sight_line(grassy, [animal(50.0)], camera.lens, 0)?.parts_in_view == some(1)
  expect judge(grassy, [animal(50.0)], camera, 0).points == 33
  expect judge(drawn(10.0, ["..#..."]), [animal(50.0)], camera, 0).verdict == :hidden
}

test "an animal hides what's behind it, unless that's taller or off to one side" {
  aside = Pose { ..animal(50.0), at: point(55.0, 6.0) }
  poses = [animal(40.0, :watching), animal(50.0), animal(60.0, :watching, 4.8), aside]
  parts_seen =
    [0, 1, 2, 3].map(id => sight_line(open_ground(), poses, camera.lens, id)?.parts_in_view else 0)
  expect parts_seen == [3, 0, 2, 3]
}

test "an animal behind the lens hides nothing" {
  poses = [animal(-3.0, :watching, 4.8), animal(50.0)]
  expect sight_line(open_ground(), poses, camera.lens, 1)?.parts_in_view == some(3)
}

test "an animal hides as much on high ground as on low" {
  land = drawn(10.0, [each("......", "^^^^^^")])
  expect sight_line(land, [animal(40.0, :watching), animal(50.0)], camera.lens, 1) is none
}

test "a subject that's far below the lens looks small" {
  // It's 120 m from the lens to its head.
  lens = Viewpoint { ..camera.lens, height: 1.5 + 115.2 }
  expect judge(open_ground(), [animal(33.6)], Camera { ..camera, lens }, 0).points == 50
}

test "a picture earns what it would from as far off on the level" (along: u8, up: u8, mast: u8) {
  // The lens is on a mast at the very edge of a cliff.
  land = Terrain.new(2, 1, 1000.0, [Cell { elevation: F64(up) }, Cell {}])
  lens = Viewpoint { at: point(1000.0 - 1e-6, 5.0), height: 1.5 + F64(mast) }
  subject = Pose { ..animal(0.0), at: point(1001.0 + F64(along), 5.0) }
  metres = point(1.0 + F64(along), F64(up) + F64(mast)).length()
  points = judge(land, [subject], Camera { ..camera, lens }, 0).points
  expect (points - judge(land, [animal(metres)], camera, 0).points).abs() <= 1
}

test "a camera looks one way, however large its heading is" {
  heading = each(-1.0, 1.0) * 10.0.powi(each(0..=308))
  lens = Viewpoint { at: point(50.0, 50.0), height: 1.5 }
  ring = List.filled_by(12, hour => {
    Pose { ..animal(0.0), at: lens.at + unit(F64(hour) * pi / 6.0) * 40.0 }
  })

  wide = Camera { lens, heading, field_of_view: 0.8 }
  verdicts = List.filled_by(12, id => judge(drawn(100.0, ["."]), ring, wide, id).verdict)
  expect 1 <= verdicts.count(verdict => verdict == :counted) <= 2
}
