// Tries the rules in NOTES.md on rough terrain, with odd species and a reckless driver.

import math
import random { Rng }
import /src/fixtures { cell_for, zebra }
import /src/photo { Camera }
import /src/pose { Pose }
import /src/senses { Vehicle }
import /src/space { Point, Viewpoint, distance, point }
import /src/species { Temperament }
import /src/terrain { Terrain }
import /waterhole { NewHerd, Scene }
import ./scenes { are_calm, herd_ids, time_until }

fn pick<T: Copy>(edit rng: Rng, choices: [T]) -> T { choices[rng.below(choices.size)] }

fn anywhere(edit rng: Rng, land: Terrain) -> Point {
  point(rng.float() * F64(land.columns), rng.float() * F64(land.rows)) * land.cell_size
}

fn rough_terrain(edit rng: Rng) -> Terrain {
  (cell_size, side) = pick(edit rng, [(0.1, 60), (0.5, 40), (2.0, 30), (7.0, 12), (40.0, 3)])
  symbols = pick(edit rng, [`......"^`, `......"^##`, `......"^#~`])
  var cells = List.filled_by(side * side, _ => cell_for(pick(edit rng, symbols.bytes)))
  cells[rng.below(cells.size)] = cell_for('~')
  Terrain.new(u16(side), u16(side), cell_size, cells)
}

fn odd_temperament(edit rng: Rng) -> Temperament {
  walk_speed = pick(edit rng, [1.0, 2.0, 8.0])
  Temperament {
    ..zebra,
    height: pick(edit rng, [0.1, 1.5, 10.0]),
    walk_speed,
    run_speed: pick(edit rng, [walk_speed, 12.0, 40.0]),
    sight_range: pick(edit rng, [0.0, 30.0, 100_000.0]),
    hearing_range: pick(edit rng, [0.0, 100.0]),
    flight_distance: pick(edit rng, [0.0, 10.0, 200.0]),
    trust: pick(edit rng, [0.0, 0.8, 1.0]),
    alarm_time: pick(edit rng, [0.05, 2.0]),
    calm_time: pick(edit rng, [2.1, 10.0]),
    watch_time: pick(edit rng, [0.05, 20.0]),
    drink_time: 5.0,
  }
}

fn rough_scene(edit rng: Rng, land: Terrain) -> Scene {
  var scene = Scene.new(land.columns, land.rows, land.cell_size, land.cells, rng.below(1000))
  for _ in 0..3 {
    herd = NewHerd {
      species: scene.add_species(odd_temperament(edit rng)),
      home: anywhere(edit rng, land),
      adults: u16(rng.between(1, 5)),
      calves: u16(rng.below(4)),
      thirst: 1.0,
    }

    _ = scene.add_herd(herd) catch :bad_home | :no_way_to_water { continue }
  }

  scene
}

fn check_bodies(land: Terrain, poses: [Pose]) {
  for pose in poses {
    expect land.is_open(pose.at) and pose.heading.abs() <= 3.1416 and pose.speed <= 48.001
    if pose.mother is some(mother) {
      expect pose.herd == poses[mother].herd and distance(pose.at, poses[mother].at) <= 5.0
      expect (pose.activity == :fleeing) == (poses[mother].activity == :fleeing)
    } else {
      adults = poses.filter(other => other.herd == pose.herd and other.mother is none)
      expect adults.count(adult => adult.is_lookout) == min(adults.size - 1, 1)
    }
  }
}

fn check_reports(scene: Scene) {
  poses = scene.poses()
  expect scene.herds().map(herd => herd.id) == herd_ids(poses)
  for herd in scene.herds() {
    members = poses.filter(pose => pose.herd == herd.id)
    thirsts = members.filter(pose => pose.mother is none).map(pose => pose.thirst)
    expect herd.adults == thirsts.size and herd.calves == members.size - thirsts.size
    expect herd.thirst.is_near(math.sum(thirsts) / F64(thirsts.size), 1e-6)
    expect members.all(pose => pose.species == herd.species)
  }
}

fn check_photographs(scene: Scene, lens: Viewpoint) {
  poses = scene.poses()
  for line in scene.sight_lines(lens) {
    photo =
      scene.photograph(Camera { lens, heading: line.bearing, field_of_view: 0.2 }, line.animal)
    if poses[line.animal].activity is :fleeing | :retreating {
      expect photo.points == 0
    } else {
      expect photo.verdict == :counted
    }
  }
}

fn chase_and_leave(seed: Int) {
  var rng = random.new(seed)
  land = rough_terrain(edit rng)
  var scene = rough_scene(edit rng, land)

  for _ in 0..6 {
    vehicle = Vehicle {
      at: anywhere(edit rng, land),
      height: 2.0,
      speed: pick(edit rng, [0.0, -3.0, 30.0]),
      is_engine_on: rng.chance(0.7),
    }

    for _ in 0..50 {
      scene.advance(0.05, vehicle)
      check_bodies(land, scene.poses())
    }

    check_photographs(scene, Viewpoint { at: vehicle.at, height: 2.0 })
    check_reports(scene)
  }

  // Once it has gone, they all calm down and drink.
  expect time_until(edit scene, are_calm) is some(time) and time < 60s
  time = time_until(edit scene, poses => {
    check_bodies(land, poses)
    poses.all(pose => pose.thirst < 0.6)
  })

  expect time is not none
}

test "the rules hold through a chase, and the herds recover from it" (seed: Int) {
  chase_and_leave(seed)
}

// Each of these once left an animal unable to reach the water.
test "nobody gets stuck" { chase_and_leave(each(-16, 33, 42, 101, 610, 5306)) }
