// Generates rough terrain, with herds of odd species on it.

import random { Rng }
import /src/fixtures { cell_for, zebra }
import /src/space { Point, point }
import /src/species { Temperament }
import /src/terrain { Terrain }
import /waterhole { NewHerd, Scene }

pub fn pick<T: Copy>(edit rng: Rng, choices: [T]) -> T { choices[rng.below(choices.size)] }

pub fn anywhere(edit rng: Rng, land: Terrain) -> Point {
  point(rng.float() * F64(land.columns), rng.float() * F64(land.rows)) * land.cell_size
}

pub fn rough_terrain(edit rng: Rng) -> Terrain {
  (cell_size, side) = pick(edit rng, [(0.1, 60), (0.5, 40), (2.0, 30), (7.0, 12), (40.0, 3)])
  symbols = pick(edit rng, [`......"^`, `......"^##`, `......"^#~`])
  var cells = List.filled_by(side * side, _ => cell_for(pick(edit rng, symbols.bytes)))
  cells[rng.below(cells.size)] = cell_for('~')
  Terrain.new(u16(side), u16(side), cell_size, cells)
}

fn odd_temperament(edit rng: Rng, flight_distances: [F64]) -> Temperament {
  walk_speed = pick(edit rng, [1.0, 2.0, 8.0])
  Temperament {
    ..zebra,
    height: pick(edit rng, [0.1, 1.5, 10.0]),
    walk_speed,
    run_speed: pick(edit rng, [walk_speed, 12.0, 40.0]),
    sight_range: pick(edit rng, [0.0, 30.0, 100_000.0]),
    hearing_range: pick(edit rng, [0.0, 100.0]),
    flight_distance: pick(edit rng, flight_distances),
    trust: pick(edit rng, [0.0, 0.8, 1.0]),
    alarm_time: pick(edit rng, [0.05, 2.0]),
    calm_time: pick(edit rng, [2.1, 10.0]),
    watch_time: pick(edit rng, [0.05, 20.0]),
    drink_time: 5.0,
  }
}

// Returns the temperaments too, in order of id.
pub fn rough_scene(
  edit rng: Rng,
  land: Terrain,
  flight_distances: [F64] = [0.0, 10.0, 200.0],
) -> (Scene, List<Temperament>) {
  var scene = Scene.new(land.columns, land.rows, land.cell_size, land.cells, rng.below(1000))
  var temperaments = List<Temperament>()
  for _ in 0..3 {
    temperament = odd_temperament(edit rng, flight_distances)
    temperaments.push(temperament)
    herd = NewHerd {
      species: scene.add_species(temperament),
      home: anywhere(edit rng, land),
      adults: u16(rng.between(1, 5)),
      calves: u16(rng.below(4)),
      thirst: 1.0,
    }

    _ = scene.add_herd(herd) catch :bad_home | :no_way_to_water { continue }
  }

  (scene, temperaments)
}
