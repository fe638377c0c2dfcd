// Positions and directions on the map. Distances are in metres.

import vectors

pub type Point = vectors.Vec2<F64>

pub fn point(x: F64, y: F64) -> Point { vectors.vec2(x, y) }

pub fn distance(a: Point, b: Point) -> F64 { (b - a).length() }

// Returns a vector of length 1, or of length 0 if the points are the same.
pub fn direction(from: Point, to: Point) -> Point { (to - from).normalize_or_zero() }

// A point in the air, at a height above the ground.
pub data Viewpoint { at: Point, height: F64 }
