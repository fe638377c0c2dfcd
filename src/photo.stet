// What the camera can see, and what a photograph earns.

import math { pi }
import ./adult { Activity }
import ./pose { Pose }
import ./problem { Problem }
import ./space { Point, Viewpoint, distance, wrapped }
import ./terrain { Terrain, max_height }

// A view of one animal from the lens.
pub data SightLine {
  animal: Int,
  // In metres, along the ground.
  distance: F64,
  // In radians from the x axis toward the y axis.
  bearing: F64,
  // How many of its head, body and legs are in view, from 1 to 3. With its head down to eat or
  // drink, its back counts as its head.
  parts_in_view: Int,
}

// The heights of the head, the body and the legs, as shares of an animal's.
const parts = [1.0, 0.65, 0.3]

pub fn check_lens(land: Terrain, lens: Viewpoint) {
  if not land.contains(lens.at) { fail Problem.off_map }
  if not 0.0 <= lens.height <= max_height { fail Problem.bad_lens }
}

// Returns none if the ground, its cover and other animals hide all of it.
pub fn sight_line(land: Terrain, poses: [Pose], lens: Viewpoint, animal: Int) -> SightLine? {
  pose = poses[animal]
  in_front = poses.filter(other => is_in_line(lens.at, other, pose.at))
  parts_in_view = parts.count(share => {
    part = Viewpoint { at: pose.at, height: min(share * pose.height, top_of(pose)) }
    land.is_clear(lens, part) and not in_front.any(other => hides(land, lens, other, part))
  })

  if parts_in_view == 0 { return none }
  offset = pose.at - lens.at
  SightLine { animal, distance: offset.length(), bearing: offset.y.atan2(offset.x), parts_in_view }
}

// With its head down, an animal's top is its back.
fn top_of(pose: Pose) -> F64 {
  pose.height * if pose.activity is :grazing | :drinking { 0.75 } else { 1.0 }
}

// An animal blocks a view as an upright cylinder would.
fn is_in_line(lens: Point, other: Pose, subject: Point) -> Bool {
  (line, offset) = (subject - lens, other.at - lens)
  0.0 < offset.dot(line) < line.dot(line)
    and line.cross(offset).abs() < min(other.height * 0.35, 0.8) * line.length()
}

fn hides(land: Terrain, lens: Viewpoint, other: Pose, part: Viewpoint) -> Bool {
  start = land.elevation(lens.at) + lens.height
  rise = land.elevation(part.at) + part.height - start
  line_height = start + rise * distance(lens.at, other.at) / distance(lens.at, part.at)
  line_height < land.elevation(other.at) + top_of(other)
}

pub data Camera {
  lens: Viewpoint,
  // Where it points, in radians from the x axis toward the y axis.
  heading: F64,
  // The angle across the picture, in radians. A 400 mm lens has about 0.09.
  field_of_view: F64,
}

pub fn Camera.check(self, land: Terrain) {
  check_lens(land, @lens)
  if not (@heading.is_finite() and 0.0 < @field_of_view <= pi) { fail Problem.bad_camera }
}

// Only a photograph that's `counted` earns anything.
pub type Verdict = counted | subject_fleeing | out_of_frame | hidden

// `points` is from 0 to 100.
pub data Photo { verdict: Verdict, points: Int }

// Natural behaviour is worth the most. There's no worth in an animal that's being driven off.
table worth(activity: Activity) -> F64? {
  :drinking                         => 1.0
  :grazing or :walking or :watching => 0.7
  :alert                            => 0.3
  :retreating or :fleeing           => none
}

// A subject is large enough once its height is this share of the picture's width.
const full_frame = 0.25

pub fn judge(land: Terrain, poses: [Pose], camera: Camera, subject: Int) -> Photo {
  claim (result.verdict == :subject_fleeing) == (poses[subject].activity is :fleeing | :retreating)
  claim if result.verdict != :counted { result.points == 0 }
  claim 0 <= result.points <= 100

  pose = poses[subject]
  behaviour = worth(pose.activity) else return Photo { verdict: :subject_fleeing, points: 0 }
  line = sight_line(land, poses, camera.lens, subject)
    else return Photo { verdict: :hidden, points: 0 }
  if wrapped(line.bearing - wrapped(camera.heading)).abs() > camera.field_of_view / 2.0 {
    return Photo { verdict: :out_of_frame, points: 0 }
  }

  // One that's too large for the picture is cropped, so crowding it doesn't pay.
  size = pose.height.atan2(range_to(land, camera.lens, pose)) / camera.field_of_view
  framing = min(min(size / full_frame, 1.0), 1.0 / size)
  view = F64(line.parts_in_view) / F64(parts.size)
  quality = behaviour * framing * view * (1.0 - pose.unease)
  points = (100.0 * quality).round().to_int(0, 100) else panic("each factor is from 0 to 1")
  Photo { verdict: :counted, points }
}

// Returns how far it is through the air to the nearest part of an animal.
fn range_to(land: Terrain, lens: Viewpoint, pose: Pose) -> F64 {
  over_feet = land.elevation(lens.at) + lens.height - land.elevation(pose.at)
  distance(lens.at, pose.at).hypot(over_feet - over_feet.clamp(0.0, pose.height))
}
