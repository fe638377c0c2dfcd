// The patch of ground that a herd grazes, and goes back to after a drink.

import math { tau }
import random { Rng }
import ./level { tick }
import ./problem { Problem }
import ./route { Route }
import ./space { Point, distance, unit }
import ./terrain { Terrain }

pub type Pasture { pub readonly centre: Point, pub readonly radius: F64, route: Route }

pub fn Pasture.new(land: Terrain, centre: Point, adult_count: u16) -> Pasture {
  cell = land.index(centre) else fail Problem.bad_home
  if not land.is_open(centre) { fail Problem.bad_home }
  Pasture { centre, radius: 6.0 + 2.5 * F64(adult_count).sqrt(), route: Route.new(land, [cell]) }
}

// Picks a place to graze, which can be walked to in a straight line from the centre.
pub fn Pasture.any_spot(self, land: Terrain, edit rng: Rng) -> Point {
  var offset = unit(rng.float() * tau) * @radius * rng.float().sqrt()
  for _ in 0..8 {
    if land.can_walk(@centre, @centre + offset) { return @centre + offset }
    offset = offset * 0.7
  }

  @centre
}

// Ground that's behind a rock doesn't count, since the walk from there may be long.
pub fn Pasture.contains(self, land: Terrain, at: Point) -> Bool {
  distance(at, @centre) <= @radius and land.can_walk(at, @centre)
}

// Returns the next point to walk straight to, on the way to one of this pasture's spots.
pub fn Pasture.waypoint(self, land: Terrain, from: Point, spot: Point) -> Point {
  if land.can_walk(from, spot) { return spot }
  if land.can_walk(from, @centre) { return @centre }
  @route.waypoint(land, from)
}

// Where one adult grazes next, and for how long.
pub data Grazing { spot: Point, time_left: Duration }

pub fn Grazing.new(spot: Point, edit rng: Rng) -> Grazing {
  Grazing { spot, time_left: Duration.from_seconds(rng.between(10, 60)) }
}

// Counts a tick at its spot, and picks another once its time is up.
pub fn Grazing.pass_tick(edit self, land: Terrain, pasture: Pasture, edit rng: Rng) {
  @time_left -= tick
  if @time_left > 0s { return }
  spot = pasture.any_spot(land, edit rng)
  self = Grazing.new(spot, edit rng)
}
