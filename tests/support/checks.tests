// Checks that tests make of any scene, in each tick.

import /src/level { tick_seconds }
import /src/pose { Pose }
import /src/senses { Vehicle }
import /src/space { Point, distance }
import /src/terrain { Terrain }
import /waterhole { Scene }
import ./runs { ticks_in }
import ./scenes { total_lost }

// Runs one tick, and checks the rules that hold in each.
pub fn checked_tick(edit scene: Scene, vehicle: Vehicle?) {
  (before, lost) = (scene.poses(), total_lost(scene))
  scene.advance(tick_seconds, vehicle)
  expect total_lost(scene) >= lost - 1e-9
  for herd in scene.herds() {
    circle = herd.circle else continue
    for id, pose in scene.poses() {
      is_at_ease = pose.activity is not :alert | :retreating | :fleeing
      if pose.herd == herd.id and pose.mother is none and is_at_ease {
        was_inside = distance(before[id].at, circle.centre) < circle.radius
        expect was_inside or distance(pose.at, circle.centre) >= circle.radius
      }
    }
  }
}

// Checks that everyone is on open ground, that calves are with their mothers, and that each herd
// has its lookout.
pub fn check_bodies(land: Terrain, poses: [Pose]) {
  for pose in poses {
    expect land.is_open(pose.at) and pose.heading.abs() <= 3.1416 and pose.speed <= 48.001
    if pose.mother is some(mother) {
      expect pose.herd == poses[mother].herd and distance(pose.at, poses[mother].at) <= 5.0
      expect (pose.activity == :fleeing) == (poses[mother].activity == :fleeing)
    } else {
      adults = poses.filter(other => other.herd == pose.herd and other.mother is none)
      expect adults.count(adult => adult.is_lookout) == min(adults.size - 1, 1)
    }
  }
}

pub fn is_at_bay(pose: Pose) -> Bool {
  pose.mother is none and pose.activity is :retreating | :fleeing and pose.speed == 0.0
}

// Checks that no adult moves on the spot. It keeps each one's places in the last ten seconds, since
// it last moved at under its walking speed.
pub type Trails { walk_speeds: List<F64>, places: Map<Int, Deque<Point>> = Map() }

// The speeds are in order of the species' ids.
pub fn Trails.new(walk_speeds: [F64]) -> Trails { Trails { walk_speeds } }

// Takes the poses after each tick.
pub fn Trails.check(edit self, poses: [Pose]) {
  for id, pose in poses {
    if pose.mother is not none { continue }
    walk_speed = @walk_speeds[pose.species]
    edit trail = @places.get_or_insert(id, Deque())
    if pose.speed < walk_speed * 0.999 { trail.clear() }
    trail.push_back(pose.at)
    if trail.size <= ticks_in(10s) { continue }
    began = trail.pop_front() else panic("it has ten seconds of places")
    expect distance(began, pose.at) > walk_speed
      or trail.any(at => distance(began, at) > walk_speed)
  }
}
