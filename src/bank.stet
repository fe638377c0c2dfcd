// Places to drink, so that a herd lines the bank and doesn't pile up where it first arrives.

import ./route { Route }
import ./space { Point, direction, distance, point }
import ./terrain { Terrain, sides }

// Where to stand, and which way the water is from there.
pub data Place { at: Point, facing: Point }

pub type Bank { pub readonly route: Route, places: List<Place> }

// An animal picks its place when it's this close to the shore, in metres.
pub const choosing_distance = 15.0

// How far it will go along the bank to avoid standing on top of one other animal.
const detour = 15.0

// The way to the water is measured closely from this many cells out.
const followed_cells = 5

// How far from the water's edge a place is.
const standing_back = 0.4

// How far a place is from the centre of its cell, toward the water.
fn from_centre(land: Terrain) -> F64 { max(land.cell_size / 2.0 - standing_back, 0.0) }

// There's a place for about every metre of the water's edge.
pub fn Bank.new(land: Terrain) -> Bank {
  shore = land.shore()
  count = land.cell_size.to_int_clamped(1)
  var places = List<Place>()
  for cell in shore {
    for side in sides.filter(side => land.neighbour(cell, side, :water) is not none) {
      facing = point(F64(side.0), F64(side.1))
      for position in 0..count {
        along = ((F64(position) + 0.5) / F64(count) - 0.5) * land.cell_size
        at = land.centre(cell) + facing * from_centre(land) + facing.perpendicular() * along
        places.push(Place { at, facing })
      }
    }
  }

  Bank { route: Route.new(land, shore), places }
}

// Returns how far it is on foot to where an animal can drink, or none if there's no way. The route
// goes to the centre of a shore's cell, which may be a wide one, but an animal turns off as it gets
// to the shore. So the last few cells are measured by following the strides that it would take.
pub fn Bank.metres_to_drink(self, land: Terrain, from: Point, stride: F64) -> F64? {
  var at = from, walked = 0.0
  for _ in 0..2 * followed_cells {
    if land.water_edge(at) is some(edge) {
      return walked + max(distance(at, edge) - standing_back, 0.0)
    }

    if (try @route.metres_left(land, at)) > F64(followed_cells) * land.cell_size { break }
    goal = @route.waypoint(land, at)
    way = direction(at, goal)
    strides = (land.metres_to_edge(at, way) / stride).floor() + 1.0
    metres = min(strides * stride, distance(at, goal))

    // Rounding can put the end of a stride that grazes a corner on the wrong side of it.
    if not land.can_walk(at, at + way * metres) { break }
    at += way * metres
    walked += metres
  }

  walked + (try @route.metres_left(land, at)) + from_centre(land)
}

// Picks a near place that has `room` around it if it can. Returns none if there's no straight way
// to a near one.
pub fn Bank.choose(self, land: Terrain, from: Point, room: F64, taken: [Point]) -> Place? {
  reach = choosing_distance + detour + land.cell_size
  near =
    @places.filter(place => distance(from, place.at) <= reach and land.can_walk(from, place.at))
  near.min_by(place => {
    distance(from, place.at) + detour * F64(taken.count(other => distance(other, place.at) < room))
  })
}
