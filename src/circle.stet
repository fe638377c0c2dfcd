// The ground that a herd keeps out of, once it has lost patience with the vehicle.

import math { pi }
import ./space { Point, direction, distance, point, unit }

// In metres.
pub data Circle { centre: Point, radius: F64 }

// A line has to miss the circle by this many metres, so that no step along it is rounded inside.
const clearance = 1e-6

// A walk out ends this many metres beyond the edge.
const overstep = 0.01

// A walk out may first go this many metres nearer the centre.
const most_given_up = 5.0

pub fn Circle.contains(self, at: Point) -> Bool { distance(@centre, at) < @radius }

// Returns whether any of the straight line between two points is inside.
pub fn Circle.blocks(self, from: Point, to: Point) -> Bool {
  way = to - from
  inward = way.dot(@centre - from)
  if inward <= 0.0 { return @contains(from) }
  nearest = from + way * min(inward / way.length_squared(), 1.0)
  distance(@centre, nearest) < @radius + clearance
}

// Returns where the shortest walk out ends, if nothing is in its way.
pub fn Circle.exit(self, from: Point) -> Point {
  outward = if from == @centre { point(1.0, 0.0) } else { direction(@centre, from) }
  @centre + outward * (@radius + overstep)
}

// Returns the nearest point just outside that passes a test, of those that a straight walk reaches
// without getting over 5 m nearer the centre. They're tried about `spacing` metres apart.
pub fn Circle.exit_where(self, from: Point, spacing: F64, passes: fn(Point) -> Bool) -> Point? {
  outward = @exit(from) - @centre
  too_near = Circle { centre: @centre, radius: distance(@centre, from) - most_given_up }
  steps = (pi * @radius / spacing).to_int_clamped(1)
  for step in 0..=steps {
    for side in [1.0, -1.0] {
      exit = @centre + outward.rotate(unit(side * pi * F64(step) / F64(steps)))
      if too_near.blocks(from, exit) { return none }
      if passes(exit) { return exit }
    }
  }

  none
}

// Returns the goal, or if the next metre toward it is inside, a point a metre along the edge.
// Returns none if that would be no nearer to it.
pub fn Circle.skirt(self, from: Point, goal: Point) -> Point? {
  if not @blocks(from, from + direction(from, goal)) { return goal }
  along = direction(@centre, from).perpendicular()
  [from + along, from - along].first_where(to => distance(to, goal) < distance(from, goal))
}
