// Where a route may go, besides keeping to open ground.

import ./circle { Circle }
import ./space { Point, distance }
import ./terrain { Terrain }

pub type Bounds =
  | anywhere
  // Each leg starts inside the circle.
  | leaving(Circle)
  | outside(Circle)
  // It also doesn't cross a line that runs from the centre in this direction, so it can pass the
  // circle on only one side.
  | one_side(Circle, Point)

pub fn Bounds.allow(self, from: Point, to: Point) -> Bool {
  match self {
    :anywhere => true
    :leaving(circle) => circle.contains(from)
    :outside(circle) => not circle.blocks(from, to)
    :one_side(circle, fence) =>
      not (circle.blocks(from, to) or crosses(fence, from - circle.centre, to - circle.centre))
  }
}

pub fn Bounds.can_walk(self, land: Terrain, from: Point, to: Point) -> Bool {
  @allow(from, to) and land.can_walk(from, to)
}

// The fence starts at (0, 0).
fn crosses(fence: Point, from: Point, to: Point) -> Bool {
  (before, after) = (fence.cross(from), fence.cross(to))
  (before < 0.0) != (after < 0.0) and fence.dot(from.mix(to, before / (before - after))) > 0.0
}

// Returns the point that a route goes by in a cell. That's its centre, except at the circle's edge.
// There it's the outer corner, which the rest of what's outside in that cell has a straight way to.
pub fn Bounds.point_in(self, land: Terrain, cell: Int) -> Point {
  centre = land.centre(cell)
  circle = match self {
    :anywhere => return centre
    :leaving(circle) | :outside(circle) | :one_side(circle, _) => circle
  }

  if distance(circle.centre, centre) >= circle.radius + land.cell_size / 4.0 { return centre }
  outward = (centre - circle.centre).map(metres => if metres < 0.0 { -1.0 } else { 1.0 })
  corner = centre + outward * land.cell_size * 0.48
  if circle.contains(corner) { centre } else { corner }
}
