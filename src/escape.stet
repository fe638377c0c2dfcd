// Which way an adult goes while it's walking away or running.

import ./family { Body, toward }
import ./getaway { Getaway }
import ./level { tick, tick_seconds }
import ./space { Point, unit }
import ./terrain { Terrain }

// What it knows of the danger: the direction of safety, and the vehicle's place if it can tell.
pub data Threat { away: Point, vehicle: Point? }

// Farther from a point that's this many metres behind is as good as farther along the way ahead.
const far_behind = 1e6

fn Threat.source(self, at: Point) -> Point { @vehicle else (at - @away * far_behind) }

pub data Step { to: Point, facing: Point }

pub type Escape =
  // It takes the open way that's closest to straight away.
  | heading_away(Sidesteps)
  // It keeps to the walk once it has begun, or it would turn back at the first step toward the
  // threat.
  | following(Getaway)
  | at_bay(Bay)

pub fn Escape.new() -> Escape { :heading_away(Sidesteps {}) }

// It was cornered by a threat from `source`, and looks again if that has moved after some ticks.
pub data Bay { source: Point, ticks_left: Int }

// A search costs more on narrow cells. It's made in every tick on cells of a metre or more, and at
// least once a second on any.
fn ticks_between_searches(land: Terrain) -> Int {
  (1.0 / land.cell_size.powi(2)).to_int_clamped(1, 20)
}

// Returns its step for this tick. `nudge` is the way that its neighbours are crowding it.
pub fn Escape.step(
  edit self,
  land: Terrain,
  body: Body,
  speed: F64,
  threat: Threat,
  nudge: Point,
) -> Step {
  at = body.at
  if self is :following(getaway) and getaway.ends_at(at) { self = Escape.new() }
  needs_search = match edit self {
    :heading_away(sidesteps) => {
      if open_way(land, body, speed, threat.away + nudge * 0.5) is some(way) {
        sidesteps.note(threat.away, way)
        if not sidesteps.lead_nowhere {
          return Step { to: at + way * speed * tick_seconds, facing: way }
        }
      }

      true
    }
    // If it went back to heading away, each glimpse of the vehicle could undo a step.
    :following(getaway) => threat.vehicle is some(vehicle) and not getaway.is_safe(at, vehicle)
    :at_bay(bay) => {
      bay.ticks_left -= 1
      bay.ticks_left <= 0 and bay.source != threat.source(at)
    }
  }

  if needs_search { self = searched(land, at, threat.source(at)) }
  :following(getaway) = edit self else return Step { to: at, facing: -threat.away }
  goal = getaway.waypoint(at)
  Step { to: toward(at, goal, speed), facing: goal - at }
}

fn searched(land: Terrain, at: Point, source: Point) -> Escape {
  match Getaway.find(land, at, source) {
    some(getaway) => :following(getaway)
    none => :at_bay(Bay { source, ticks_left: ticks_between_searches(land) })
  }
}

// Returns the open way that's closest to the one it wants, up to about a right angle from it.
fn open_way(land: Terrain, body: Body, speed: F64, wanted: Point) -> Point? {
  ahead = wanted.normalize_or_zero()

  // Trying the side that it's already turned to first keeps it from zigzagging along a bank.
  side = if ahead.cross(body.facing()) >= 0.0 { 1.0 } else { -1.0 }
  for angle in [0.0, 0.4, 0.8, 1.2, 1.6, -0.4, -0.8, -1.2, -1.6] {
    way = ahead.rotate(unit(angle * side))
    if land.can_walk(body.at, body.at + way * max(speed * 0.5, 1.0)) { return way }
  }

  none
}

// A step that gains less than this share of its length is a sidestep.
const sidestep_gain = 0.5

// An animal that turns back has this long to gain that share of a straight run.
const dithering_time = 1s

// Tells running along a bank, which may gain nothing, from stepping back and forth.
pub type Sidesteps {
  // The direction of the last one.
  last: Point? = none,
  // The time since it first turned back from one, and how many seconds' travel it has gained in
  // that time. They start again once that's enough.
  since_turn: Duration? = none,
  gained: F64 = 0.0,
  lead_nowhere: Bool = false,
}

// Takes account of a step in some direction.
fn Sidesteps.note(edit self, away: Point, way: Point) {
  if @since_turn is some(time) {
    @since_turn = time + tick
    @gained += away.dot(way) * tick_seconds
    if @gained >= sidestep_gain * dithering_time.float_seconds() { self = Sidesteps {} }
  }

  // Sidesteps to opposite sides are over 120 degrees apart.
  if @last is some(sidestep) and sidestep.dot(way) < -0.5 {
    time = @since_turn else 0s
    @since_turn = time
    @lead_nowhere = time >= dithering_time
  }

  if away.dot(way) < sidestep_gain { @last = way }
}
