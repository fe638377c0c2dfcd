// A species' temperament, as the game gives it and as the library keeps it.

import ./level { Pace, Span }
import ./problem { Problem }

// Distances are in metres, and times in seconds.
pub data Temperament {
  // The height of an adult's eyes when its head is up.
  height: F64,
  walk_speed: F64,
  run_speed: F64,
  // How far it sees with its head up.
  sight_range: F64,
  // How far off it hears a vehicle that's driven fast.
  hearing_range: F64,
  // How close a vehicle can creep before it runs.
  flight_distance: F64,
  // How much it heeds the alarm of other species, from 0 to 1.
  trust: F64,
  // How long it takes to go from calm to panic.
  alarm_time: F64,
  // How long it takes to go from panic to calm. This must be longer than alarm_time.
  calm_time: F64,
  // How long it takes to get used to a vehicle that's parked with its engine off.
  settle_time: F64,
  // How long a lookout's turn lasts.
  watch_time: F64,
  // How long it drinks when it's parched.
  drink_time: F64,
  // How long it takes to be parched again. This must be longer than drink_time.
  thirst_time: F64,
}

// A temperament that has been checked.
pub type Species {
  pub readonly temperament: Temperament,
  // Unease rises quickly and falls slowly.
  pub readonly nerves: Pace,
  // Thirst falls quickly and rises slowly.
  pub readonly thirst: Pace,
  pub readonly settle_time: Span,
  pub readonly watch_time: Span,
}

pub fn Species.new(temperament: Temperament) -> Species {
  ranges = [temperament.sight_range, temperament.hearing_range, temperament.flight_distance]
  if not 0.1 <= temperament.height <= 10.0 { fail Problem.bad_height }
  if not 0.1 <= temperament.walk_speed <= temperament.run_speed <= 40.0 { fail Problem.bad_speeds }
  if not ranges.all(range => 0.0 <= range <= 100_000.0) { fail Problem.bad_ranges }
  if not 0.0 <= temperament.trust <= 1.0 { fail Problem.bad_trust }

  nerves = Pace.of_times(span(temperament.alarm_time), span(temperament.calm_time))
    else fail Problem.calms_too_fast
  thirst = Pace.of_times(span(temperament.drink_time), span(temperament.thirst_time))
    else fail Problem.drinks_too_slowly

  Species {
    temperament,
    nerves,
    thirst,
    settle_time: span(temperament.settle_time),
    watch_time: span(temperament.watch_time),
  }
}

fn span(seconds: F64) -> Span {
  time = Duration.from_float_seconds(seconds) else fail Problem.bad_time
  Span.of(time) else fail Problem.bad_time
}
