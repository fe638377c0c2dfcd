// The places at the water's edge where an animal can stand to drink, and the route to them.

import ./route { Route }
import ./space { Point, distance, point }
import ./terrain { Terrain, sides }

// Where to stand, and which way the water is from there.
pub data Place { at: Point, facing: Point }

pub type Bank { pub readonly route: Route, pub readonly places: List<Place> }

// How far from the water's edge a place is.
pub const standing_back = 0.4

// A calf stands this far from the edge if it has no straight way to stand nearer.
const furthest_back = 0.75

// How far a place is from the centre of its cell, toward the water.
pub fn from_centre(land: Terrain) -> F64 { max(land.cell_size / 2.0 - standing_back, 0.0) }

// The places for calves are about this far apart.
const calves_spacing = 0.3

// There's a place for about every metre of the water's edge.
fn places_on_a_side(land: Terrain) -> Int { land.cell_size.to_int_clamped(1) }

pub fn Bank.new(land: Terrain) -> Bank {
  shore = land.shore()
  count = places_on_a_side(land)
  var places = List<Place>()
  for cell in shore {
    for side in sides.filter(side => land.neighbour(cell, side, :water) is not none) {
      facing = point(F64(side.0), F64(side.1))
      for position in 0..count {
        along = ((F64(position) + 0.5) / F64(count) - 0.5) * land.cell_size
        at = land.centre(cell) + facing * from_centre(land) + facing.perpendicular() * along
        places.push(Place { at, facing })
      }
    }
  }

  Bank { route: Route.new(land, shore), places }
}

pub fn Bank.points(self) -> List<Point> { @places.map(place => place.at) }

// Returns the places for calves that have a straight way to their mother, and are within `reach` of
// her.
pub fn Bank.places_beside(self, land: Terrain, mother: Point, reach: F64) -> List<Place> {
  @between_places(land, mother, reach + furthest_back)
    .filter_map(place => place.reached_from(land, mother))
    .filter(place => distance(place.at, mother) <= reach)
}

// Calves drink between the adults' places, so that they keep no adult from one. Each gap has an
// even number, which keeps them off the line between two cells.
fn Bank.between_places(self, land: Terrain, from: Point, reach: F64) -> List<Place> {
  gap = land.cell_size / F64(places_on_a_side(land))
  on_each_side = (gap / 2.0 / calves_spacing).to_int_clamped(1)
  step = gap / F64(2 * on_each_side + 1)
  var between = List<Place>()
  for place in @places.filter(it => distance(it.at, from) <= reach + gap) {
    for steps in -on_each_side..=on_each_side {
      at = place.at + place.facing.perpendicular() * step * F64(steps)
      if steps != 0 { between.push(Place { ..place, at }) }
    }
  }

  between
}

// If a corner of the water is in the way, a calf may have a straight way to just behind the place.
fn Place.reached_from(self, land: Terrain, from: Point) -> Place? {
  if land.can_walk(@at, from) { return self }
  edge = @at + @facing * (land.cell_size / 2.0 - from_centre(land))
  at = edge - @facing * furthest_back
  if land.can_walk(at, from) and land.can_walk(at, @at) { Place { ..self, at } } else { none }
}
