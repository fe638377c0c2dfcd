// Scenes that the tests share.

import math
import /src/circle { Circle }
import /src/fixtures { bandback, cell_for, laid_out, open_square, zebra }
import /src/pose { Pose }
import /src/senses { Vehicle }
import /src/space { Point, distance, point }
import /src/species { Temperament }
import /src/terrain { Terrain }
import /waterhole { NewHerd, Scene }

pub const pool = point(400.0, 300.0)
pub const near_home = point(250.0, 300.0)
pub const far_home = point(100.0, 300.0)

// Returns a scene with no species.
pub fn scene_on(land: Terrain, seed: Int = 1) -> Scene {
  Scene.new(land.columns, land.rows, land.cell_size, land.cells, seed)
}

// A plain of 600 m by 600 m, with a pool that's 40 m across. `symbol_at` gives the rest.
pub fn plain_with(seed: Int, symbol_at: fn(Point) -> u8) -> Scene {
  land = laid_out(150, 150, 4.0, at => {
    cell_for(if distance(at, pool) < 20.0 { '~' } else { symbol_at(at) })
  })

  var scene = scene_on(land, seed)
  _ = scene.add_species(zebra)
  scene
}

pub fn plain() -> Scene { plain_with(1, _ => '.') }

// The same plain, with water east of x = 400 in place of the pool, and no species.
pub fn river(cells_on_a_side: Int = 150) -> Scene {
  scene_on(open_square(cells_on_a_side, 600.0 / F64(cells_on_a_side), at => at.x > 400.0))
}

// The same plain, with its pools at some points, and no species.
pub fn pools_at(middles: [Point]) -> Scene {
  scene_on(open_square(150, 4.0, at => middles.any(middle => distance(at, middle) < 20.0)))
}

pub fn two_pools() -> Scene { pools_at([point(300.0, 300.0), point(150.0, 480.0)]) }

pub const thirsty_herd = NewHerd { species: 0, home: near_home, adults: 6, calves: 2, thirst: 0.8 }

pub const grazing_herd = NewHerd { ..thirsty_herd, thirst: 0.0 }

pub fn with_herd(take scene: Scene, herd: NewHerd = thirsty_herd) -> Scene {
  _ = scene.add_herd(herd)
  scene
}

// Adds a herd of a new species.
pub fn with_animals(
  take scene: Scene,
  temperament: Temperament,
  home: Point,
  adults: u16 = 1,
  patience: F64? = none,
  calves: u16 = 0,
  thirst: F64 = 0.8,
) -> Scene {
  species = scene.add_species(temperament)
  if patience is some(seconds) { scene.set_patience(species, seconds) }
  with_herd(scene, NewHerd { species, home, adults, calves, thirst })
}

// Bandbacks with a patience of 30 s, whose straight way to the plain's pool is 280 m.
pub fn impatient_herd(adults: u16 = 1, calves: u16 = 0) -> Scene {
  with_animals(plain(), bandback, far_home, adults, 30.0, calves)
}

// It's halfway between that herd and the pool.
pub const in_the_way = idling(250.0, 300.0)

// Returns the circle in the first herd's report.
pub fn circle_of(scene: Scene) -> Circle? { scene.herds()[0].circle }

pub fn parked(x: F64, y: F64) -> Vehicle {
  Vehicle { at: point(x, y), height: 2.2, speed: 0.0, is_engine_on: false }
}

pub fn idling(x: F64, y: F64) -> Vehicle { Vehicle { ..parked(x, y), is_engine_on: true } }

pub fn speeding(x: F64, y: F64) -> Vehicle { Vehicle { ..idling(x, y), speed: 10.0 } }

pub fn herd_ids(poses: [Pose]) -> List<Int> { Set.of(poses.map(pose => pose.herd)).keys().sorted() }

pub fn total_lost(scene: Scene) -> F64 { math.sum(scene.herds().map(herd => herd.lost_seconds)) }
