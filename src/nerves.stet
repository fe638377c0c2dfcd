// How uneasy an animal is, and what that makes it do. Nerves know nothing of the vehicle: they're
// moved only by cues, which come from the animal's senses.

import ./level { Level, Pace, percent, tick }
import ./space { Point, point }

pub type Stance =
  | at_ease
  // It has just stopped to stare, and others notice that.
  | alert
  // It has stared long enough. It won't go on to the water, but otherwise it carries on.
  | wary
  | retreating
  | fleeing

// An animal runs on for six seconds after its last fright.
pub const longest_run = 120
pub type RunTicks = Int where 0 <= it <= longest_run

// Something alarming that an animal has noticed.
pub data Cue {
  // The unease that it would cause, given time.
  level: Level,
  // The direction of safety.
  away: Point,
  // How many ticks an animal keeps running, if this makes it run.
  run_ticks: RunTicks,
}

// An animal that's this uneasy runs, however thirsty it is.
pub const flight_level = 70 * percent

// Whether it makes an animal run, once that's uneasy enough.
pub fn Cue.is_frightening(self) -> Bool { @level >= flight_level and @run_ticks > 0 }

// A thirsty animal puts up with more before it stops what it's doing.
fn tolerance(thirst: Level) -> Int { 15 * percent + thirst * 35 / 100 }

const stare_time = 15s

// A wary animal stares again if the threat jumps this far over its unease.
const startling_margin = 5 * percent

// It walks away from something that's this far over its tolerance, or that it has been wary of for
// a long time.
const retreat_margin = 15 * percent
const long_wait = 30s

// It takes this much less to stop being alert than to start, so that an animal doesn't dither.
const settling_margin = 4 * percent

// An animal that's being driven off may pause, and then go on. A pause of more ticks is a stop.
pub const longest_pause = 40

pub type Nerves {
  pub readonly unease: Level = 0,
  pub readonly stance: Stance = :at_ease,
  pub readonly away: Point = point(0.0, 0.0),
  pub readonly run_ticks: RunTicks = 0,
  // How long it has had this stance.
  held: Duration = 0s,
  // How many ticks it has yet to go without running or walking away, before it counts as stopped.
  pub readonly ticks_to_stop: Int = 0,
}
  claim 0 <= @ticks_to_stop <= longest_pause + 1
  claim (@stance is :fleeing | :retreating) == (@ticks_to_stop > longest_pause)
  claim (@stance == :fleeing) == (@run_ticks > 0)
  claim @stance is :at_ease | :fleeing or @unease > 10 * percent
  // However thirsty it is, it can't be at ease until half of a panic has worn off.
  claim @stance != :at_ease or @unease <= 50 * percent

pub fn Nerves.calm() -> Nerves { Nerves {} }

// It's running or walking away, or may only have paused.
pub fn Nerves.is_in_flight(self) -> Bool { @ticks_to_stop > 0 }

// Lives one tick, with what it senses of the vehicle and what it borrows from other animals.
pub fn Nerves.feel(edit self, pace: Pace, thirst: Level, sensed: Cue?, borrowed: Cue?) {
  spec threat = max(sensed?.level else 0, borrowed?.level else 0)

  // Unease heads for the threat: up at the quick pace, and down at the slow one.
  claim if threat >= old @unease { @unease == min(threat, old @unease + pace.quick) }
  claim if threat < old @unease { @unease == max(threat, old @unease - pace.slow) }

  // No calm comes as fast as alarm can, but with nothing to fear it does come.
  claim old @unease - @unease < pace.quick
  claim if threat == 0 { @unease == 0 or @unease < old @unease }
  claim if threat == 0 { @run_ticks == max(old @run_ticks - 1, 0) }
  claim @run_ticks
    <= max(old @run_ticks - 1, max(sensed?.run_ticks else 0, borrowed?.run_ticks else 0))
  claim if @unease == 0 and @run_ticks == 0 { @stance == :at_ease }

  // A fright makes it run, whether it's its own or borrowed, and a run isn't cut short.
  claim (@stance == :fleeing)
    == (old @run_ticks > 1 or is_fright(sensed, @unease) or is_fright(borrowed, @unease))

  level = max(sensed?.level else 0, borrowed?.level else 0)
  unease = level.clamp(@unease - pace.slow, @unease + pace.quick)
  run_ticks = max(max(@run_ticks - 1, 0), max(run_for(sensed, unease), run_for(borrowed, unease)))
  stance = if run_ticks > 0 {
    Stance.fleeing
  } else {
    @stance_for(unease, tolerance(thirst), sensed, level)
  }

  // It goes by its own senses first, and once it's running, other animals don't turn it round.
  guide = if sensed is not none or @stance == :fleeing { sensed } else { borrowed }
  held = if stance == @stance { @held + tick } else { 0s }
  ticks_to_stop = if stance is :fleeing | :retreating {
    longest_pause + 1
  } else {
    max(@ticks_to_stop - 1, 0)
  }

  self = Nerves { unease, stance, away: guide?.away else @away, run_ticks, held, ticks_to_stop }
}

spec fn is_fright(cue: Cue?, unease: Level) -> Bool {
  cue is some(felt) and felt.level >= flight_level and unease >= flight_level and felt.run_ticks > 0
}

// It takes both a fright and something to run from. Unease that's left over doesn't start a flight.
fn run_for(cue: Cue?, unease: Level) -> RunTicks {
  if cue is some(felt) and min(felt.level, unease) >= flight_level { felt.run_ticks } else { 0 }
}

fn Nerves.stance_for(self, unease: Level, tolerated: Int, sensed: Cue?, threat: Level) -> Stance {
  limit = if @stance == :at_ease { tolerated } else { tolerated - settling_margin }
  if unease <= limit { return :at_ease }

  is_ready_to_go = @stance == :retreating or (@stance == :wary and @held >= long_wait)
  pressure = min(unease, sensed?.level else 0)
  if pressure > (if is_ready_to_go { limit } else { tolerated + retreat_margin }) {
    return :retreating
  }

  has_stared = @stance == :wary or (@stance == :alert and @held >= stare_time)
  if has_stared and threat <= @unease + startling_margin { :wary } else { :alert }
}
