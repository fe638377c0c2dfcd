// What an animal can tell about the vehicle, and how alarming that is. A Sighting is the only way
// that the vehicle reaches the herds.

import ./level { Level, from_share, to_share }
import ./nerves { Cue, flight_level, longest_run }
import ./problem { Problem }
import ./space { Point, Viewpoint, direction, distance, point }
import ./terrain { Terrain, max_height }

pub data Vehicle {
  at: Point,
  // The height of its roof above the ground, in metres.
  height: F64,
  // In metres a second. It may be negative in reverse.
  speed: F64,
  is_engine_on: Bool,
}

pub fn Vehicle.check(self, land: Terrain) {
  if not land.contains(@at) { fail Problem.off_map }
  if not (0.0 <= @height <= max_height and @speed.is_finite()) { fail Problem.bad_vehicle }
}

pub type Motion = parked | idling | coasting | driving

pub fn Vehicle.motion(self) -> Motion { motion_of(@speed.abs() >= 0.1, @is_engine_on) }

table motion_of(is_moving: Bool, is_engine_on: Bool) -> Motion {
  false | false => :parked
  false | true  => :idling
  true  | false => :coasting
  true  | true  => :driving
}

// From 0 at rest to 1 at 10 m/s or more.
fn Vehicle.haste(self) -> F64 { min(@speed.abs() / 10.0, 1.0) }

// The share of an animal's hearing range at which it's heard. Even a parked one creaks and clicks.
fn Vehicle.loudness(self) -> F64 {
  match @motion() {
    :parked => 0.04
    :idling => 0.4
    :coasting => 0.1 + 0.2 * @haste()
    :driving => 0.5 + 0.5 * @haste()
  }
}

// An animal's eyes and ears, as they are just now.
pub data Senses { eye: Viewpoint, sight_range: F64, hearing_range: F64 }

pub fn Senses.can_see(self, land: Terrain, target: Viewpoint) -> Bool {
  distance(@eye.at, target.at) <= @sight_range and land.is_clear(@eye, target)
}

pub data Sighting {
  vehicle: Vehicle,
  is_seen: Bool,
  distance: F64,
  away: Point,
  motion: Motion,
  haste: F64,
}

// Cover stops sight, but not sound.
pub spec fn Senses.can_notice(self, land: Terrain, vehicle: Vehicle) -> Bool {
  roof = Viewpoint { at: vehicle.at, height: vehicle.height }
  metres = distance(@eye.at, vehicle.at)
  is_in_sight = metres <= @sight_range and land.is_clear(@eye, roof)
  is_in_sight or metres <= @hearing_range * vehicle.loudness()
}

pub fn Senses.notice(self, land: Terrain, vehicle: Vehicle) -> Sighting? {
  claim (result is not none) == @can_notice(land, vehicle)

  gap = distance(@eye.at, vehicle.at)
  is_seen = @can_see(land, Viewpoint { at: vehicle.at, height: vehicle.height })
  if not (is_seen or gap <= @hearing_range * vehicle.loudness()) { return none }

  away = if gap > 0.0 { direction(vehicle.at, @eye.at) } else { point(1.0, 0.0) }
  Sighting {
    vehicle,
    is_seen,
    distance: gap,
    away,
    motion: vehicle.motion(),
    haste: vehicle.haste(),
  }
}

// `familiarity` is how used the animal is to the parked vehicle, from 0 to 1.
pub fn Sighting.cue(self, flight_distance: F64, familiarity: F64) -> Cue {
  menace = match @motion {
    :parked => 0.7 - 0.45 * familiarity
    :idling => 0.85
    :coasting | :driving => 1.0 + 0.6 * @haste
  }

  reach = flight_distance * menace * if @is_seen { 1.0 } else { 0.75 }
  Cue { level: threat(@distance, reach), away: @away, run_ticks: longest_run }
}

// The threat is enough for flight at `reach`, and fades to nothing at four times that.
fn threat(metres: F64, reach: F64) -> Level {
  if metres >= 4.0 * reach { return 0 }
  from_share(to_share(flight_level) * (4.0 - metres / reach) / 3.0)
}
