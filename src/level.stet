// Levels of unease, thirst and the like, and how fast they change. They're whole numbers, so that
// rules about them are exact.

pub const tick = 50ms

// The herds move on this often.
export const tick_seconds = tick.float_seconds()

pub const full = 1_000_000_000
pub const percent = full / 100
pub type Level = Int where 0 <= it <= full

pub fn from_share(share: F64) -> Level {
  (share * F64(full)).to_int(0, full) else panic("a share is from 0 to 1")
}

pub fn to_share(level: Level) -> F64 { F64(level) / F64(full) }

// Anything slower would change by too few steps in a tick to keep to its time.
pub const longest_time = 168h

// A length of time that a level can take to go from one end to the other.
pub type Span = Duration where tick <= it <= longest_time

// How much a level changes in one tick, when it's quick to go one way and slow to come back.
pub type Pace { pub readonly quick: Level, pub readonly slow: Level }
  claim 0 < @slow < @quick

// Returns none unless the slow time is the longer.
pub fn Pace.of_times(quick_time: Span, slow_time: Span) -> Pace? {
  claim (result is not none) == (quick_time < slow_time)

  // Each pace is the whole number nearest to what its time asks for, on the side away from the
  // other.
  spec whole = full * tick.micros()
  claim if result is some(pace) {
    (pace.quick - 1) * quick_time.micros() < whole <= pace.quick * quick_time.micros()
      and pace.slow * slow_time.micros() <= whole < (pace.slow + 1) * slow_time.micros()
  }

  if quick_time >= slow_time { return none }

  // Rounding in opposite directions keeps the two apart, however close the times are.
  Pace {
    quick: (full * tick.micros()).ceil_div(quick_time.micros()),
    slow: full * tick.micros() / slow_time.micros(),
  }
}
