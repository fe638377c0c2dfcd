// Positions and directions on the map. Distances are in metres.

import math { pi, tau }
import vectors

pub type Point = vectors.Vec2<F64>

pub fn point(x: F64, y: F64) -> Point { vectors.vec2(x, y) }

pub fn distance(a: Point, b: Point) -> F64 { (b - a).length() }

// Returns a vector of length 1, or of length 0 if the points are the same.
pub fn direction(from: Point, to: Point) -> Point { (to - from).normalize_or_zero() }

// Returns the direction at an angle from the x axis.
pub fn unit(angle: F64) -> Point { point(angle.cos(), angle.sin()) }

// Returns the same angle, from -pi to pi.
pub fn wrapped(angle: F64) -> F64 { (angle + pi).floor_mod(tau) - pi }

// A point in the air, at a height above the ground.
pub data Viewpoint { at: Point, height: F64 }
