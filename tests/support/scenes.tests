// Scenes that the tests share.

import math
import /src/circle { Circle }
import /src/fixtures { bandback, cell_for, zebra }
import /src/pose { Pose }
import /src/senses { Vehicle }
import /src/space { Point, distance, point }
import /waterhole { NewHerd, Scene }

pub const pool = point(400.0, 300.0)
pub const home = point(250.0, 300.0)

// A plain of 600 m by 600 m, with a pool that's 40 m across. `symbol_at` gives the rest.
pub fn plain_with(seed: Int, symbol_at: fn(Point) -> u8) -> Scene {
  cells = List.filled_by(150 * 150, index => {
    at = point(F64(index % 150) + 0.5, F64(index / 150) + 0.5) * 4.0
    cell_for(if distance(at, pool) < 20.0 { '~' } else { symbol_at(at) })
  })

  var scene = Scene.new(150, 150, 4.0, cells, seed)
  _ = scene.add_species(zebra)
  scene
}

pub fn plain() -> Scene { plain_with(1, _ => '.') }

// The same plain, with water east of x = 400 in place of the pool, and no species.
pub fn river(cells_on_a_side: u16 = 150) -> Scene {
  side = Int(cells_on_a_side)
  cells = List.filled_by(side * side, index => {
    cell_for(if index % side >= side * 2 / 3 { '~' } else { '.' })
  })

  Scene.new(cells_on_a_side, cells_on_a_side, 600.0 / F64(side), cells, 1)
}

pub fn two_pools() -> Scene {
  cells = List.filled_by(150 * 150, index => {
    at = point(F64(index % 150) + 0.5, F64(index / 150) + 0.5) * 4.0
    is_water = [point(300.0, 300.0), point(150.0, 480.0)].any(it => distance(at, it) < 20.0)
    cell_for(if is_water { '~' } else { '.' })
  })

  Scene.new(150, 150, 4.0, cells, 1)
}

pub const thirsty_herd = NewHerd { species: 0, home, adults: 6, calves: 2, thirst: 0.8 }

pub const grazing_herd = NewHerd { ..thirsty_herd, thirst: 0.0 }

pub fn with_herd(take scene: Scene, herd: NewHerd = thirsty_herd) -> Scene {
  _ = scene.add_herd(herd)
  scene
}

// Adds a thirsty herd of the demo's bandbacks, as a new species.
pub fn with_bandbacks(
  take scene: Scene,
  home_x: F64,
  adults: u16 = 1,
  calves: u16 = 0,
  patience: F64? = some(30.0),
) -> Scene {
  species = scene.add_species(bandback)
  if patience is some(seconds) { scene.set_patience(species, seconds) }
  with_herd(scene, NewHerd { species, home: point(home_x, 300.0), adults, calves, thirst: 0.8 })
}

// Returns the circle in the first herd's report.
pub fn circle_of(scene: Scene) -> Circle? { scene.herds()[0].circle }

pub fn parked(x: F64, y: F64) -> Vehicle {
  Vehicle { at: point(x, y), height: 2.2, speed: 0.0, is_engine_on: false }
}

pub fn idling(x: F64, y: F64) -> Vehicle { Vehicle { ..parked(x, y), is_engine_on: true } }

pub fn speeding(x: F64, y: F64) -> Vehicle { Vehicle { ..idling(x, y), speed: 10.0 } }

pub fn herd_ids(poses: [Pose]) -> List<Int> { Set.of(poses.map(pose => pose.herd)).keys().sorted() }

pub fn total_lost(scene: Scene) -> F64 { math.sum(scene.herds().map(herd => herd.lost_seconds)) }
