// Ways to run a scene, and things to wait for.

import /src/level { tick }
import /src/pose { Pose }
import /src/senses { Vehicle }
import /waterhole { Scene }
import ./checks { checked_tick }

pub fn ticks_in(time: Duration) -> Int { time.micros() / tick.micros() }

pub data OutOfTime { seconds: F64 }

// Runs checked ticks until the poses pass a test, and returns how many seconds that took.
pub fn run_until(
  edit scene: Scene,
  is_done: fn([Pose]) -> Bool,
  vehicle: Vehicle? = none,
  limit: Duration = 10m,
) -> F64 {
  for ticks in 0..ticks_in(limit) {
    if is_done(scene.poses()) { return (tick * ticks).float_seconds() }
    checked_tick(edit scene, vehicle)
  }

  fail OutOfTime { seconds: limit.float_seconds() }
}

pub fn have_drunk(poses: [Pose]) -> Bool { poses.all(pose => pose.thirst < 0.1) }

pub fn is_first_drinking(poses: [Pose]) -> Bool { poses[0].activity == :drinking }

pub fn are_calm(poses: [Pose]) -> Bool { poses.all(pose => pose.unease == 0.0) }

pub fn are_fleeing(poses: [Pose]) -> Bool { poses.all(pose => pose.activity == :fleeing) }
