// How far an adult is from a drink. The way to the nearest water has three measures:
// - `metres_by_cells` is an estimate that's quick enough for every tick.
// - `metres_as_walked` is what it would really walk, and is slow.
// - `metres_as_crow_flies` is the least that any walk could be.
//
// Two more take account of where it means to drink: `metres_to_any_drink`, and for one that's going
// round, `metres_to_new_bank`.

import ./bank { Bank, from_centre, standing_back }
import ./level { tick_seconds }
import ./picking { Taken, choose_place, choosing_distance }
import ./space { Point, direction, distance }
import ./terrain { Terrain }

// `metres_by_cells` follows an animal's strides from this many cells out.
const followed_cells = 5

// An adult, as it stands in one tick.
pub data Approach {
  land: read Terrain,
  bank: read Bank,
  at: Point,
  walk_speed: F64,
  // The place that it has picked.
  place: Point?,
  // Where its herd's way round ends, if it has one.
  way_end: Point?,
}

pub fn Approach.time_to_walk(self, metres: F64) -> Duration {
  Duration.from_float_seconds(metres / @walk_speed) else panic("no walk takes thousands of years")
}

// That's the nearest water, or its place. A straight walk there can be shorter than the route by
// the cells.
pub fn Approach.metres_to_any_drink(self, from: Point) -> F64 {
  if @place == some(from) { return 0.0 }
  by_cells = @metres_by_cells(from) else panic("a herd always has a way to water")
  if @place is some(place) { min(distance(from, place), by_cells) } else { by_cells }
}

// Returns how far it is to the bank that its way round leads to, once it has a place there.
pub fn Approach.metres_to_new_bank(self) -> F64? {
  min(distance(@at, try @way_end), distance(@at, try @place))
}

// The route goes to the centre of a shore's cell, which may be a wide one, but an animal turns off
// as it gets to the shore. So the last few cells are measured by following the strides that it
// would take. Returns none if there's no way.
fn Approach.metres_by_cells(self, from: Point) -> F64? {
  var at = from, walked = 0.0
  for _ in 0..2 * followed_cells {
    if @land.water_edge(at) is some(edge) {
      return walked + max(distance(at, edge) - standing_back, 0.0)
    }

    if (try @bank.route.metres_left(@land, at)) > F64(followed_cells) * @land.cell_size { break }
    (to, metres) = @across_cell(at, F64.infinity()) else break
    at = to
    walked += metres
  }

  walked + (try @bank.route.metres_left(@land, at)) + from_centre(@land)
}

// Follows a lone adult that's left alone, all the way to the place that it would pick.
pub fn Approach.metres_as_walked(self, from: Point) -> F64? {
  var at = from, walked = 0.0
  for _ in 0..16 * @land.cells.size {
    if (try @bank.route.metres_left(@land, at)) <= choosing_distance
        and choose_place(@bank, @land, at, 0.0, Taken {}) is some(place) {
      return walked + distance(at, place.at)
    }

    (to, metres) = try @across_cell(at, max(@stride(), @land.cell_size / 8.0))
    at = to
    walked += metres
  }

  none
}

pub fn Approach.metres_as_crow_flies(self) -> F64 {
  var least = F64.infinity()
  for place in @bank.places { least = min(least, (place.at - @at).length_squared()) }
  least.sqrt()
}

// Follows the route into the next cell, or for `most` metres, and returns where that ends and how
// far it was.
fn Approach.across_cell(self, from: Point, most: F64) -> (Point, F64)? {
  goal = @bank.route.waypoint(@land, from)
  way = direction(from, goal)
  strides = (@land.metres_to_edge(from, way) / @stride()).floor() + 1.0
  metres = min(min(strides * @stride(), distance(from, goal)), most)
  to = from + way * metres

  // Rounding can put the end of a stride that grazes a corner on the wrong side of it.
  if @land.can_walk(from, to) { (to, metres) } else { none }
}

fn Approach.stride(self) -> F64 { @walk_speed * tick_seconds }
