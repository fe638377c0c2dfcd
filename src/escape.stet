// Which way an adult goes while it's walking away or running.

import ./family { Body, toward }
import ./getaway { Getaway }
import ./level { tick_seconds }
import ./space { Point, unit }
import ./terrain { Terrain }

// What it knows of the danger: the direction of safety, and the vehicle's place if it can tell.
pub data Threat { away: Point, vehicle: Point? }

// Farther from a point that's this many metres behind is as good as farther along the way ahead.
const far_behind = 1e6

fn Threat.source(self, at: Point) -> Point { @vehicle else (at - @away * far_behind) }

pub data Step { to: Point, facing: Point }

pub type Escape =
  // It takes the open way that's closest to straight away.
  | heading_away
  // It keeps to the walk once it has begun, or it would turn back at the first step toward the
  // threat.
  | following(Getaway)
  | at_bay(Bay)

// It was cornered by a threat from `source`, and looks again if that has moved after some ticks.
pub data Bay { source: Point, ticks_left: Int }

// A search costs more on narrow cells. It's made in every tick on cells of a metre or more, and at
// least once a second on any.
fn ticks_between_searches(land: Terrain) -> Int {
  (1.0 / land.cell_size.powi(2)).to_int_clamped(1, 20)
}

// Returns its step for this tick. `nudge` is the way that its neighbours are crowding it.
pub fn Escape.step(
  edit self,
  land: Terrain,
  body: Body,
  speed: F64,
  threat: Threat,
  nudge: Point,
) -> Step {
  if @follow(body.at, speed, threat) is some(step) { return step }
  if self is :heading_away and open_way(land, body, speed, threat.away + nudge * 0.5) is some(way) {
    return Step { to: body.at + way * speed * tick_seconds, facing: way }
  }

  source = threat.source(body.at)
  if edit self is :at_bay(bay) { bay.ticks_left -= 1 }
  if not (self is :at_bay(bay) and (bay.source == source or bay.ticks_left > 0)) {
    self = match Getaway.find(land, body.at, source) {
      some(getaway) => :following(getaway)
      none => :at_bay(Bay { source, ticks_left: ticks_between_searches(land) })
    }
  }

  @follow(body.at, speed, threat) else Step { to: body.at, facing: -threat.away }
}

// Takes a step of any getaway, or leaves it if it's over or the vehicle has spoiled it.
fn Escape.follow(edit self, at: Point, speed: F64, threat: Threat) -> Step? {
  :following(getaway) = edit self else return none
  is_spoiled = threat.vehicle is some(vehicle) and not getaway.is_safe(at, vehicle)
  if not is_spoiled and getaway.waypoint(at) is some(goal) {
    return Step { to: toward(at, goal, speed), facing: goal - at }
  }

  self = :heading_away
  none
}

// Returns the open way that's closest to the one it wants, up to about a right angle from it.
fn open_way(land: Terrain, body: Body, speed: F64, wanted: Point) -> Point? {
  ahead = wanted.normalize_or_zero()

  // Trying the side that it's already turned to first keeps it from zigzagging along a bank.
  side = if ahead.cross(body.facing()) >= 0.0 { 1.0 } else { -1.0 }
  for angle in [0.0, 0.4, 0.8, 1.2, 1.6, -0.4, -0.8, -1.2, -1.6] {
    way = ahead.rotate(unit(angle * side))
    if land.can_walk(body.at, body.at + way * max(speed * 0.5, 1.0)) { return way }
  }

  none
}
