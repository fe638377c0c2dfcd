// Generates rough terrain, with herds of odd species on it.

import random { Rng }
import /src/fixtures { cell_for, zebra }
import /src/problem { Problem }
import /src/senses { Vehicle }
import /src/space { Point, point }
import /src/species { Temperament }
import /src/terrain { Terrain }
import /waterhole { NewHerd, Scene }
import ./checks { check_bodies, checked_tick }
import ./runs { ticks_in }
import ./scenes { scene_on }

pub fn pick<T: Copy>(edit rng: Rng, choices: [T]) -> T { choices[rng.below(choices.size)] }

pub fn anywhere(edit rng: Rng, land: Terrain) -> Point {
  point(rng.float() * F64(land.columns), rng.float() * F64(land.rows)) * land.cell_size
}

pub fn rough_terrain(edit rng: Rng) -> Terrain {
  (cell_size, side) = pick(edit rng, [(0.1, 60), (0.5, 40), (2.0, 30), (7.0, 12), (40.0, 3)])
  symbols = pick(edit rng, [`......"^`, `......"^##`, `......"^#~`])
  var cells = List.filled_by(side * side, _ => cell_for(pick(edit rng, symbols.bytes)))
  cells[rng.below(cells.size)] = cell_for('~')
  Terrain.new(u16(side), u16(side), cell_size, cells)
}

fn odd_temperament(edit rng: Rng, flight_distances: [F64]) -> Temperament {
  walk_speed = pick(edit rng, [1.0, 2.0, 8.0])
  Temperament {
    ..zebra,
    height: pick(edit rng, [0.1, 1.5, 10.0]),
    walk_speed,
    run_speed: pick(edit rng, [walk_speed, 12.0, 40.0]),
    sight_range: pick(edit rng, [0.0, 30.0, 100_000.0]),
    hearing_range: pick(edit rng, [0.0, 100.0]),
    flight_distance: pick(edit rng, flight_distances),
    trust: pick(edit rng, [0.0, 0.8, 1.0]),
    alarm_time: pick(edit rng, [0.05, 2.0]),
    calm_time: pick(edit rng, [2.1, 10.0]),
    watch_time: pick(edit rng, [0.05, 20.0]),
    drink_time: 5.0,
  }
}

// Returns the temperaments too, in order of id.
pub fn rough_scene(
  edit rng: Rng,
  land: Terrain,
  flight_distances: [F64] = [0.0, 10.0, 200.0],
) -> (Scene, List<Temperament>) {
  var scene = scene_on(land, rng.below(1000))
  var temperaments = List<Temperament>()
  for _ in 0..3 {
    temperament = odd_temperament(edit rng, flight_distances)
    temperaments.push(temperament)
    herd = NewHerd {
      species: scene.add_species(temperament),
      home: anywhere(edit rng, land),
      adults: u16(rng.between(1, 5)),
      calves: u16(rng.below(4)),
      thirst: 1.0,
    }

    _ = scene.add_herd(herd) catch :bad_home | :no_way_to_water { continue }
  }

  (scene, temperaments)
}

// A vehicle keeps getting in the herds' way, and then leaves. Returns whether any herd had a
// circle. `pass_tick` runs each tick after the vehicle has gone.
pub fn block_and_leave(seed: Int, pass_tick: fn(edit Scene) fails Problem) -> Bool {
  var rng = random.new(seed)
  land = rough_terrain(edit rng)

  // A circle that covers the whole map leaves no way round.
  side = F64(land.rows) * land.cell_size
  var scene = rough_scene(edit rng, land, [0.0, side / 30.0, side / 12.0, side / 6.0]).0
  for species in 0..3 { scene.set_patience(species, 10.0) }

  var had_circle = false
  for _ in 0..3 {
    quarry = if scene.poses().is_empty() { return false } else { rng.below(scene.poses().size) }
    (offset, speed) =
      ((anywhere(edit rng, land) - anywhere(edit rng, land)) / 8.0, pick(edit rng, [0.0, 5.0]))
    is_engine_on = rng.chance(0.7)
    for _ in 0..ticks_in(12s) {
      at = scene.poses()[quarry].at + offset
      vehicle = Vehicle { at, height: 2.0, speed, is_engine_on }
      checked_tick(edit scene, if land.contains(at) { some(vehicle) } else { none })
      check_bodies(land, scene.poses())
      had_circle = had_circle or scene.herds().any(herd => herd.circle is not none)
    }
  }

  // Once it has gone, they all drink, and get home.
  var ticks = 0
  while not scene.poses().all(pose => pose.thirst < 0.6) {
    pass_tick(edit scene)
    check_bodies(land, scene.poses())
    ticks += 1
    expect ticks < ticks_in(12m)
  }

  for _ in 0..ticks_in(10m) {
    if scene.herds().all(herd => herd.circle is none) { return had_circle }
    pass_tick(edit scene)
  }

  panic("they drop their circles")
}
