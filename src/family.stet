// The bodies of an adult and its calves, which move as one. A calf has no herd of its own: it's
// kept inside its mother's Family, and goes wherever that goes.

import math { pi }
import ./bank { Place }
import ./level { tick_seconds }
import ./space { Point, direction, distance, unit, wrapped }
import ./terrain { Terrain }

// The furthest that a calf is ever from its mother, in metres.
export const leash = 5.0

// In radians a second.
const turn_rate = 5.0

// A calf has this many seconds to reach its place at the water, which leaves it one to turn.
const stepping_up_time = 4.0

// `heading` is in radians from the x axis toward the y axis.
pub data Body { at: Point, heading: F64, speed: F64 = 0.0 }

// Returns this body a tick later, at a new place, and turned some way toward a direction.
fn Body.moved(self, to: Point, facing: Point) -> Body {
  wanted = if facing.length() > 0.0 { facing.y.atan2(facing.x) } else { @heading }
  turn = wrapped(wanted - @heading).clamp(-turn_rate * tick_seconds, turn_rate * tick_seconds)
  Body { at: to, heading: wrapped(@heading + turn), speed: distance(@at, to) / tick_seconds }
}

pub fn Body.facing(self) -> Point { unit(@heading) }

pub type Family {
  pub readonly adult: Body,
  pub readonly calves: List<Body>,
  // Once the mother has had to wait, her calves keep coming until she has moved on. If they strayed
  // whenever she paused, she might never get going.
  is_gathering: Bool = false,
  // How fast the calves walk to their places while she drinks. It's 0 at other times.
  stepping_up_speed: F64 = 0.0,
}
  claim every calf in @calves { is_near(calf.at, @adult.at) }

pub fn is_near(calf: Point, mother: Point) -> Bool { distance(calf, mother) <= leash }

// How far from its mother a calf likes to be, how fast it can go to get there, and how fast it
// walks.
pub data Heel { gap: F64, speed: F64, walk_speed: F64 }

pub fn Family.new(land: Terrain, adult: Body, calf_count: Size, heel: Heel) -> Family {
  claim result.calves.size == calf_count

  var calves = List<Body>()
  for position in 0..calf_count {
    beside = place_beside(adult, position, calf_count, heel.gap)
    at = if land.can_walk(beside, adult.at) { beside } else { adult.at }
    if not is_near(at, adult.at) { panic("a calf's gap is shorter than the leash") }
    calves.push(Body { ..adult, at })
  }

  Family { adult, calves }
}

// Moves the adult to a point that it can walk to, and has its calves keep up. If one of them would
// be left behind, or cut off by a rock or the water, the mother waits while they come to her.
// While she drinks, the first calves go to their `places` at the water, and not to her side.
pub fn Family.move(
  edit self,
  land: Terrain,
  to: Point,
  facing: Point,
  heel: Heel,
  places: [Place] = [],
) {
  claim @calves.size == old @calves.size
  claim identical(@adult.at, to) or identical(@adult.at, old @adult.at)

  adult = @adult.moved(to, facing)
  @stepping_up_speed = @speed_to_reach(places, heel)
  calves = if @is_gathering and to == @adult.at and places.is_empty() {
    none
  } else {
    @calves_following(land, adult, heel, places)
  }

  self = if calves is some(followed) {
    Family { adult, calves: followed, stepping_up_speed: @stepping_up_speed }
  } else {
    @waiting(land, facing, heel)
  }
}

// They hurry only if one would otherwise be late, and don't slow down as they get near.
fn Family.speed_to_reach(self, places: [Place], heel: Heel) -> F64 {
  if places.is_empty() { return 0.0 }
  var speed = max(@stepping_up_speed, heel.walk_speed)
  for position, place in places {
    metres = distance(@calves[position].at, @adult.at) + distance(@adult.at, place.at)
    speed = max(speed, metres / stepping_up_time)
  }

  speed
}

// Returns where the calves go if their mother moves, or none if one can't keep a clear way to her.
fn Family.calves_following(
  self,
  land: Terrain,
  mother: Body,
  heel: Heel,
  places: [Place],
) -> List<Body>? {
  claim if result is some(moved) { moved.size == @calves.size }

  var calves = List<Body>()
  for position, calf in @calves {
    place = places.get(position)
    (goals, speed) = if place is some(own) {
      // With a corner in the way, it goes by its mother, who has a straight way to its place.
      ahead = if land.can_walk(own.at, calf.at) { own.at } else { mother.at }
      ([ahead, mother.at, calf.at], @stepping_up_speed)
    } else {
      ([place_beside(mother, position, @calves.size, heel.gap), calf.at, @adult.at], heel.speed)
    }

    steps = goals.map(goal => toward(calf.at, goal, speed))
    to = try steps.first_where(step => {
      is_near(step, mother.at) and land.can_walk(calf.at, step) and land.can_walk(step, mother.at)
    })

    facing = match place {
      some(own) if to == own.at => own.facing
      some(_) => to - calf.at
      none => mother.facing()
    }

    calves.push(calf.moved(to, facing))
  }

  calves
}

fn Family.waiting(self, land: Terrain, facing: Point, heel: Heel) -> Family {
  claim result.calves.size == @calves.size

  var calves = List<Body>()
  for calf in @calves {
    invariant every placed in calves { is_near(placed.at, @adult.at) }

    step = toward(calf.at, @adult.at, heel.speed)
    to = if is_near(step, @adult.at) and land.is_open(step) { step } else { calf.at }
    calves.push(calf.moved(to, @adult.at - calf.at))
  }

  Family { adult: @adult.moved(@adult.at, facing), calves, is_gathering: true }
}

// Calves spread out from their mother's left flank, round behind her, toward her right.
fn place_beside(mother: Body, position: Int, count: Int, gap: F64) -> Point {
  mother.at + unit(mother.heading + pi * (0.6 + F64(position) / F64(count))) * gap
}

// Returns where one tick's travel toward a goal ends.
pub fn toward(from: Point, goal: Point, speed: F64) -> Point {
  reach = speed * tick_seconds
  if distance(from, goal) <= reach { goal } else { from + direction(from, goal) * reach }
}
