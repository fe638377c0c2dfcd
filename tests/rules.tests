// Tries the rules in NOTES.md on rough terrain, with odd species and a reckless driver.

import math
import random
import /src/photo { Camera }
import /src/senses { Vehicle }
import /src/space { Viewpoint }
import /waterhole { Scene }
import ./support/checks { check_bodies }
import ./support/rough { anywhere, pick, rough_scene, rough_terrain }
import ./support/runs { are_calm, run_until }
import ./support/scenes { herd_ids }

fn check_reports(scene: Scene) {
  poses = scene.poses()
  expect scene.herds().map(herd => herd.id) == herd_ids(poses)
  for herd in scene.herds() {
    members = poses.filter(pose => pose.herd == herd.id)
    thirsts = members.filter(pose => pose.mother is none).map(pose => pose.thirst)
    expect herd.adults == thirsts.size and herd.calves == members.size - thirsts.size
    expect herd.thirst.is_near(math.sum(thirsts) / F64(thirsts.size), 1e-6)
    expect members.all(pose => pose.species == herd.species)
  }
}

// `since_flight` has how many ticks ago each animal last ran or walked away, if it ever has.
fn check_photographs(scene: Scene, lens: Viewpoint, since_flight: Map<Int, Int>) {
  for line in scene.sight_lines(lens) {
    photo =
      scene.photograph(Camera { lens, heading: line.bearing, field_of_view: 0.2 }, line.animal)
    if since_flight.get(line.animal) is some(ticks) and ticks <= 40 {
      expect photo.verdict == :subject_fleeing and photo.points == 0
    } else {
      expect photo.verdict == :counted
    }
  }
}

fn chase_and_leave(seed: Int) {
  var rng = random.new(seed)
  land = rough_terrain(edit rng)
  var scene = rough_scene(edit rng, land).0

  // Each herd is of its own species.
  var troubled = Set<Int>(), since_flight = Map<Int, Int>()
  for _ in 0..6 {
    vehicle = Vehicle {
      at: anywhere(edit rng, land),
      height: 2.0,
      speed: pick(edit rng, [0.0, -3.0, 30.0]),
      is_engine_on: rng.chance(0.7),
    }

    for _ in 0..50 {
      scene.advance(0.05, vehicle)
      check_bodies(land, scene.poses())
      for id, pose in scene.poses() {
        if since_flight.has(id) { since_flight.increment(id) }
        if pose.activity is :retreating | :fleeing { since_flight[id] = 0 }
        if pose.activity is :alert | :retreating | :fleeing { troubled.add(pose.species) }
      }

      expect scene.herds().all(herd => troubled.has(herd.species) or herd.lost_seconds == 0.0)
    }

    check_photographs(scene, Viewpoint { at: vehicle.at, height: 2.0 }, since_flight)
    check_reports(scene)
  }

  // Once it has gone, they all calm down and drink.
  expect run_until(edit scene, are_calm) < 60.0
  expect run_until(edit scene, poses => {
    check_bodies(land, poses)
    poses.all(pose => pose.thirst < 0.6)
  }) succeeds
}

test "the rules hold through a chase, and the herds recover from it" (seed: Int) {
  chase_and_leave(seed)
}

// Each of these once left an animal unable to reach the water.
test "nobody gets stuck" { chase_and_leave(each(-16, 33, 42, 101, 610, 5306)) }
