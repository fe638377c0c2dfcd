// Ways to run a scene, and things to wait for.

import /src/level { tick, tick_seconds }
import /src/pose { Pose }
import /src/senses { Vehicle }
import /waterhole { Scene }
import ./checks { checked_tick }

pub fn ticks_in(time: Duration) -> Int { time.micros() / tick.micros() }

// Returns how long it took for the poses to pass a test, or none if they didn't in time.
pub fn time_until(
  edit scene: Scene,
  is_done: fn([Pose]) -> Bool,
  vehicle: Vehicle? = none,
  limit: Duration = 10m,
) -> Duration? {
  for ticks in 0..ticks_in(limit) {
    if is_done(scene.poses()) { return tick * ticks }
    scene.advance(tick_seconds, vehicle)
  }

  none
}

// Returns how many seconds it took for the poses to pass a test.
pub fn run_until(edit scene: Scene, is_done: fn([Pose]) -> Bool, vehicle: Vehicle? = none) -> F64 {
  for ticks in 0..ticks_in(12m) {
    if is_done(scene.poses()) { return F64(ticks) * tick_seconds }
    checked_tick(edit scene, vehicle)
  }

  panic("it takes under 12 minutes")
}

pub fn have_drunk(poses: [Pose]) -> Bool { poses.all(pose => pose.thirst < 0.1) }

pub fn is_first_drinking(poses: [Pose]) -> Bool { poses[0].activity == :drinking }

pub fn are_calm(poses: [Pose]) -> Bool { poses.all(pose => pose.unease == 0.0) }

pub fn are_fleeing(poses: [Pose]) -> Bool { poses.all(pose => pose.activity == :fleeing) }
