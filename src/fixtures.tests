// Terrain, species and animals for any test.

import random { Rng }
import ./adult { Adult, new_family }
import ./pasture { Grazing }
import ./space { Point, point }
import ./species { Species, Temperament }
import ./terrain { Cell, Terrain }

// Builds a terrain from a drawing, whose first line is row 0.
pub fn drawn(cell_size: F64, lines: [Str]) -> Terrain {
  cells = lines.flat_map(line => line.bytes.map(cell_for))
  Terrain.new(u16(lines[0].size), u16(lines.size), cell_size, cells)
}

// Builds a terrain whose cells go by where their centres are.
pub fn laid_out(columns: Int, rows: Int, cell_size: F64, cell_at: fn(Point) -> Cell) -> Terrain {
  cells = List.filled_by(columns * rows, index => {
    cell_at(point(F64(index % columns) + 0.5, F64(index / columns) + 0.5) * cell_size)
  })

  Terrain.new(u16(columns), u16(rows), cell_size, cells)
}

// Builds a flat, open square with some water.
pub fn open_square(cells_on_a_side: Int, cell_size: F64, is_water: fn(Point) -> Bool) -> Terrain {
  laid_out(cells_on_a_side, cells_on_a_side, cell_size, at => {
    Cell { surface: if is_water(at) { :water } else { :open } }
  })
}

pub fn cell_for(symbol: u8) -> Cell {
  match symbol {
    '~' => Cell { surface: :water }
    '#' => Cell { surface: :blocked, cover: 4.0 }
    '"' => Cell { cover: 1.0 }
    '^' => Cell { elevation: 3.0 }
    else => Cell {}
  }
}

// Returns an adult that has drunk, and is at its spot. It draws one number, for its heading, and
// tests with fixed seeds depend on that.
pub fn adult_at(land: Terrain, temperament: Temperament, at: Point, edit rng: Rng) -> Adult {
  species = Species.new(temperament)
  Adult {
    herd: 0,
    origin: 0,
    species_id: 0,
    species,
    family: new_family(land, species, at, 0, edit rng),
    thirst: 0,
    grazing: Grazing { spot: at, time_left: 1m },
  }
}

pub const zebra = Temperament {
  height: 1.5,
  walk_speed: 1.5,
  run_speed: 10.0,
  sight_range: 300.0,
  hearing_range: 200.0,
  flight_distance: 40.0,
  trust: 1.0,
  alarm_time: 1.0,
  calm_time: 60.0,
  settle_time: 90.0,
  watch_time: 20.0,
  drink_time: 60.0,
  thirst_time: 3600.0,
}

// These three are as in the demo.
pub const bandback = Temperament {
  height: 1.5,
  walk_speed: 1.4,
  run_speed: 10.0,
  sight_range: 250.0,
  hearing_range: 200.0,
  flight_distance: 30.0,
  trust: 0.7,
  alarm_time: 2.0,
  calm_time: 90.0,
  settle_time: 90.0,
  watch_time: 25.0,
  drink_time: 90.0,
  thirst_time: 7200.0,
}

pub const towerneck = Temperament {
  height: 4.8,
  walk_speed: 1.6,
  run_speed: 9.0,
  sight_range: 450.0,
  hearing_range: 150.0,
  flight_distance: 45.0,
  trust: 0.4,
  alarm_time: 3.0,
  calm_time: 240.0,
  settle_time: 120.0,
  watch_time: 40.0,
  drink_time: 120.0,
  thirst_time: 10_800.0,
}

pub const dartbuck = Temperament {
  height: 0.9,
  walk_speed: 1.2,
  run_speed: 14.0,
  sight_range: 180.0,
  hearing_range: 300.0,
  flight_distance: 40.0,
  trust: 1.0,
  alarm_time: 0.5,
  calm_time: 180.0,
  settle_time: 120.0,
  watch_time: 12.0,
  drink_time: 60.0,
  thirst_time: 7200.0,
}
