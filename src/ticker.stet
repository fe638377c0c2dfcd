// Turns the game's frames, which may be of any length, into whole ticks.

import ./level { longest_time, tick_seconds }

// A tick is due this many seconds early, so that frames which add up to one, such as three of
// 1/60 s, make it however their sum was rounded.
const leeway = 0.5e-6

// `spare` is the seconds that have passed, but don't yet make a whole tick. It isn't a Duration,
// since rounding each frame to a microsecond would gain or lose a tick every few minutes.
pub type Ticker { pub readonly spare: F64 }
  claim -1e-6 <= @spare < tick_seconds

pub fn Ticker.new() -> Ticker { Ticker { spare: 0.0 } }

// Lets some seconds pass, and returns how many ticks are now due.
pub fn Ticker.pass(edit self, seconds: F64) -> Size {
  require 0.0 <= seconds <= longest_time.float_seconds()

  // No time is lost or made up, beyond the rounding of a float.
  claim (F64(result) * tick_seconds + @spare - (old @spare + seconds)).abs()
    <= 1e-15 * (1.0 + seconds)

  // Rounding can leave `passed` a hair further below zero than the leeway, and then no tick is due.
  passed = @spare + seconds
  ticks = ((passed + leeway) / tick_seconds).floor().to_int_clamped(0)
  @spare = passed - F64(ticks) * tick_seconds
  ticks
}
