// Calves drink beside their mothers.

import math { tau }
import random
import /src/fixtures { bandback, drawn, open_square, towerneck }
import /src/level { tick_seconds }
import /src/photo { Camera }
import /src/pose { Pose }
import /src/space { Point, Viewpoint, distance, point, unit }
import /src/species { Temperament }
import /waterhole { NewHerd, Scene }
import ./support/rough { pick }
import ./support/runs { is_first_drinking, run_until, ticks_in }
import ./support/scenes { near_home, river, scene_on, total_lost, with_animals }

fn mother_at_river(temperament: Temperament, calves: u16) -> Scene {
  with_animals(river(), temperament, near_home, calves: calves)
}

fn is_in_river(at: Point) -> Bool { at.x >= 400.0 }

// Lets everyone drink their fill, and checks each calf from five seconds into its mother's drink.
// Returns how many ticks that took.
fn check_drink(edit scene: Scene, is_water: fn(Point) -> Bool) -> Int {
  var drinking_for = scene.poses().map(_ => 0), sated = Set<Int>()
  for ticks in 0..ticks_in(15m) {
    scene.advance(tick_seconds)
    poses = scene.poses()
    for id, pose in poses {
      drinking_for[id] = if pose.activity == :drinking { drinking_for[id] + 1 } else { 0 }
      if pose.thirst == 0.0 { sated.add(id) }
      mother = pose.mother else continue
      expect not is_water(pose.at) and distance(pose.at, poses[mother].at) <= 5.0
      if drinking_for[mother] >= ticks_in(5s) {
        expect pose.activity == :drinking and faces_water(pose, is_water)
        on_its_spot = poses.filter(other => distance(other.at, pose.at) < 0.2)
        expect on_its_spot.count(other => other.activity == :drinking) == 1
      }
    }

    if sated.size == poses.size { return ticks }
  }

  panic("they finish their drink")
}

fn faces_water(pose: Pose, is_water: fn(Point) -> Bool) -> Bool {
  [0.1, 0.3, 0.5, 0.8].any(metres => is_water(pose.at + unit(pose.heading) * metres))
}

test "each calf drinks while its mother does, doesn't delay her, and leaves with her" {
  (temperament, calves) = each((towerneck, u16(1)), (bandback, u16(3)), (bandback, u16(20)))
  var scene = mother_at_river(temperament, calves), alone = mother_at_river(temperament, 0)
  expect check_drink(edit scene, is_in_river) == check_drink(edit alone, is_in_river)

  scene.advance(10.0)
  alone.advance(10.0)
  mother = scene.poses()[0]
  expect mother == alone.poses()[0] and total_lost(scene) == 0.0
  expect scene.poses().all(pose => pose.activity == :walking and distance(pose.at, mother.at) < 2.1)
}

test "a picture of a calf at the water is scored as drinking" {
  var scene = mother_at_river(towerneck, 1)
  expect run_until(edit scene, is_first_drinking) succeeds
  scene.advance(5.0)
  lens = Viewpoint { at: scene.poses()[1].at - point(60.0, 0.0), height: 2.0 }
  expect scene.photograph(Camera { lens, heading: 0.0, field_of_view: 0.09 }, 1).points == 100
}

test "a calf that can't reach any free edge stays by its mother" {
  // There's room for two calves at the end of the gully. The other pool is behind a rock.
  rows = ["......##", "......##", ".......~", "......##", ".......~"]
  var scene = with_animals(scene_on(drawn(1.0, rows)), bandback, point(1.0, 1.0), calves: 3)
  expect run_until(edit scene, is_first_drinking) succeeds
  scene.advance(5.0)
  poses = scene.poses()
  expect poses.map(pose => pose.activity) == [:drinking, :drinking, :drinking, :grazing]
  expect poses.all(pose => distance(pose.at, poses[0].at) < 1.5)
}

// The bank runs across the map at any angle, so it's mostly a staircase of cells.
fn check_open_bank(seed: Int) {
  var rng = random.new(seed)
  (cell_size, side) = pick(edit rng, [(0.3, 80), (1.0, 40), (1.9, 20), (4.0, 12), (40.0, 4)])
  (middle, inland) = (point(0.5, 0.5) * F64(side) * cell_size, unit(rng.float() * tau))
  land = open_square(side, cell_size, at => (at - middle).dot(inland) < 0.0)
  var scene = scene_on(land, seed)
  walk_speed = pick(edit rng, [0.3, 1.4, 8.0])
  species = scene.add_species(Temperament {
    ..bandback,
    height: pick(edit rng, [0.1, 0.9, 1.5, 4.8]),
    walk_speed,
    run_speed: pick(edit rng, [walk_speed, 12.0]),
    watch_time: 12.0,
    drink_time: 20.0,
  })

  adults = rng.between(1, 5)
  _ = scene.add_herd(NewHerd {
    species,
    home: middle + inland * (8.0 + cell_size),
    adults: u16(adults),
    calves: u16(rng.between(1, 3 * adults)),
    thirst: 0.8,
  })

  _ = check_drink(
    edit scene,
    at => land.index(at) is some(cell) and land.cells[cell].surface == :water,
  )
}

test "every calf of any herd drinks on a spot of its own, on any open bank" (seed: Int) {
  check_open_bank(seed)
}

// The first has wide gaps between places, and the second a slow calf with a long way round. In the
// last, a mother is in a nook of the bank.
test "calves find room on awkward banks, and get there in time" {
  check_open_bank(each(65, 780, 2208))
}
