// The places at the water's edge where an animal can stand to drink, and the route to them.

import ./picking { Taken, choose_place, choosing_distance }
import ./route { Route }
import ./space { Point, direction, distance, point }
import ./terrain { Terrain, sides }

// Where to stand, and which way the water is from there.
pub data Place { at: Point, facing: Point }

pub type Bank { pub readonly route: Route, pub readonly places: List<Place> }

// The way to the water is measured closely from this many cells out.
const followed_cells = 5

// How far from the water's edge a place is.
const standing_back = 0.4

// A calf stands this far from the edge if it has no straight way to stand nearer.
const furthest_back = 0.75

// How far a place is from the centre of its cell, toward the water.
fn from_centre(land: Terrain) -> F64 { max(land.cell_size / 2.0 - standing_back, 0.0) }

// The places for calves are about this far apart.
const calves_spacing = 0.3

// There's a place for about every metre of the water's edge.
fn places_on_a_side(land: Terrain) -> Int { land.cell_size.to_int_clamped(1) }

pub fn Bank.new(land: Terrain) -> Bank {
  shore = land.shore()
  count = places_on_a_side(land)
  var places = List<Place>()
  for cell in shore {
    for side in sides.filter(side => land.neighbour(cell, side, :water) is not none) {
      facing = point(F64(side.0), F64(side.1))
      for position in 0..count {
        along = ((F64(position) + 0.5) / F64(count) - 0.5) * land.cell_size
        at = land.centre(cell) + facing * from_centre(land) + facing.perpendicular() * along
        places.push(Place { at, facing })
      }
    }
  }

  Bank { route: Route.new(land, shore), places }
}

// Returns how far it is on foot to where an animal can drink, or none if there's no way. The route
// goes to the centre of a shore's cell, which may be a wide one, but an animal turns off as it gets
// to the shore. So the last few cells are measured by following the strides that it would take.
pub fn Bank.metres_to_drink(self, land: Terrain, from: Point, stride: F64) -> F64? {
  var at = from, walked = 0.0
  for _ in 0..2 * followed_cells {
    if land.water_edge(at) is some(edge) {
      return walked + max(distance(at, edge) - standing_back, 0.0)
    }

    if (try @route.metres_left(land, at)) > F64(followed_cells) * land.cell_size { break }
    (to, metres) = @across_cell(land, at, stride, F64.infinity()) else break
    at = to
    walked += metres
  }

  walked + (try @route.metres_left(land, at)) + from_centre(land)
}

// Returns how far a lone adult that's left alone would really walk to its drink. That's closer than
// `metres_to_drink`, but too slow to find in every tick.
pub fn Bank.usual_metres(self, land: Terrain, from: Point, stride: F64) -> F64? {
  var at = from, walked = 0.0
  for _ in 0..16 * land.cells.size {
    if (try @route.metres_left(land, at)) <= choosing_distance
        and choose_place(self, land, at, 0.0, Taken {}) is some(place) {
      return walked + distance(at, place.at)
    }

    (to, metres) = try @across_cell(land, at, stride, max(stride, land.cell_size / 8.0))
    at = to
    walked += metres
  }

  none
}

// Follows the route into the next cell, or for `most` metres, and returns where that ends and how
// far it was.
fn Bank.across_cell(self, land: Terrain, from: Point, stride: F64, most: F64) -> (Point, F64)? {
  goal = @route.waypoint(land, from)
  way = direction(from, goal)
  strides = (land.metres_to_edge(from, way) / stride).floor() + 1.0
  metres = min(min(strides * stride, distance(from, goal)), most)
  to = from + way * metres

  // Rounding can put the end of a stride that grazes a corner on the wrong side of it.
  if land.can_walk(from, to) { (to, metres) } else { none }
}

// No walk to a drink is shorter than this.
pub fn Bank.straight_metres(self, from: Point) -> F64 {
  var least = F64.infinity()
  for place in @places { least = min(least, (place.at - from).length_squared()) }
  least.sqrt()
}

pub fn Bank.points(self) -> List<Point> { @places.map(place => place.at) }

// Returns the places for calves that have a straight way to their mother, and are within `reach` of
// her.
pub fn Bank.places_beside(self, land: Terrain, mother: Point, reach: F64) -> List<Place> {
  @between_places(land, mother, reach + furthest_back)
    .filter_map(place => place.reached_from(land, mother))
    .filter(place => distance(place.at, mother) <= reach)
}

// Calves drink between the adults' places, so that they keep no adult from one. Each gap has an
// even number, which keeps them off the line between two cells.
fn Bank.between_places(self, land: Terrain, from: Point, reach: F64) -> List<Place> {
  gap = land.cell_size / F64(places_on_a_side(land))
  on_each_side = (gap / 2.0 / calves_spacing).to_int_clamped(1)
  step = gap / F64(2 * on_each_side + 1)
  var between = List<Place>()
  for place in @places.filter(it => distance(it.at, from) <= reach + gap) {
    for steps in -on_each_side..=on_each_side {
      at = place.at + place.facing.perpendicular() * step * F64(steps)
      if steps != 0 { between.push(Place { ..place, at }) }
    }
  }

  between
}

// If a corner of the water is in the way, a calf may have a straight way to just behind the place.
fn Place.reached_from(self, land: Terrain, from: Point) -> Place? {
  if land.can_walk(@at, from) { return self }
  edge = @at + @facing * (land.cell_size / 2.0 - from_centre(land))
  at = edge - @facing * furthest_back
  if land.can_walk(at, from) and land.can_walk(at, @at) { Place { ..self, at } } else { none }
}
