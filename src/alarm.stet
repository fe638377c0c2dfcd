// How animals borrow each other's alarm. One that borrows it learns which way the other is going,
// and not where the vehicle is.

import ./level { full, percent }
import ./nerves { Cue, Nerves }
import ./senses { Senses }
import ./space { Viewpoint, distance }
import ./terrain { Terrain }

// An alarmed adult, as it appears to others. `source` is its position in the scene's list.
pub data Signal { source: Int, species: Int, head: Viewpoint, shown: Cue }

pub data Onlooker { index: Int, species: Int, trust: F64, senses: Senses }

// This is under the level for flight, so an animal that only stares never starts a stampede.
const staring_level = 60 * percent

// Returns the alarm that an animal shows, if any. A long stare is old news, or one uneasy herd
// would hold the whole waterhole still.
pub fn shown_by(nerves: Nerves) -> Cue? {
  level = match nerves.stance {
    :at_ease | :wary => return none
    :alert | :retreating => min(nerves.unease, staring_level)
    :fleeing => full
  }

  Cue { level, away: nerves.away, run_ticks: nerves.run_ticks }
}

// Only a running animal shows more alarm than it feels.
pub spec fn is_shown_by(cue: Cue, nerves: Nerves) -> Bool {
  cue.run_ticks == nerves.run_ticks
    and (nerves.run_ticks > 0 or (cue.level <= nerves.unease and nerves.unease > 10 * percent))
}

// How far an alarm snort carries, in metres. Only the same species understands it.
const snort_range = 40.0

// Returns the strongest alarm that an onlooker can see or hear.
pub fn borrow(land: Terrain, onlooker: Onlooker, signals: [Signal]) -> Cue? {
  claim if result is some(cue) {
    any signal in signals { is_borrowed_from(land, onlooker, cue, signal) }
  }

  // No alarm that would make it run is missed, whatever else is in the list.
  claim if signals.any(signal => would_frighten(land, onlooker, signal)) {
    result is some(cue) and cue.is_frightening()
  }

  var strongest: Cue? = none
  for done, signal in signals {
    invariant if signals[..done].any(other => would_frighten(land, onlooker, other)) {
      strongest is some(cue) and cue.is_frightening()
    }

    invariant if strongest is some(cue) {
      cue.level > 0 and any other in signals { is_borrowed_from(land, onlooker, cue, other) }
    }

    cue = onlooker.reading_of(signal) else continue

    // The sight line comes last, since it costs the most.
    if is_stronger(cue, strongest)
        and (onlooker.hears(signal) or land.is_clear(onlooker.senses.eye, signal.head)) {
      strongest = cue
    }
  }

  strongest
}

// One that's running on counts for more than one that's about to stop, even if it's further off.
fn is_stronger(cue: Cue, than: Cue?) -> Bool {
  other = than else return cue.level > 0
  if cue.is_frightening() != other.is_frightening() { return cue.is_frightening() }
  cue.level > other.level or (cue.level == other.level and cue.run_ticks > other.run_ticks)
}

fn Onlooker.hears(self, signal: Signal) -> Bool {
  metres = distance(@senses.eye.at, signal.head.at)
  signal.species == @species and metres <= snort_range and metres <= @senses.hearing_range
}

// Returns what it would make of another's alarm if nothing were in the way, or none if that's out
// of range.
fn Onlooker.reading_of(self, signal: Signal) -> Cue? {
  claim if result is some(cue) { is_weaker(cue, signal.shown) }

  metres = distance(@senses.eye.at, signal.head.at)
  is_heard = @hears(signal)
  if signal.source == @index or not (is_heard or metres <= @senses.sight_range) { return none }

  clarity = if is_heard { 1.0 } else { clarity_at(metres, @senses.sight_range) }
  trust = if signal.species == @species { 1.0 } else { @trust }
  passed_on(signal.shown, clarity * trust)
}

// Alarm is read in full out to half of an animal's sight range, and then fades.
fn clarity_at(metres: F64, sight_range: F64) -> F64 {
  if metres <= sight_range / 2.0 { 1.0 } else { 2.0 * (1.0 - metres / sight_range) }
}

// Borrowed alarm is weaker than its source, and a borrowed flight ends no later. Otherwise two
// animals could keep each other frightened forever.
fn passed_on(cue: Cue, share: F64) -> Cue {
  thousandths = (share * 900.0).to_int(0, 900) else panic("a share is from 0 to 1")
  Cue {
    level: cue.level * thousandths / 1000,
    away: cue.away,
    run_ticks: max(cue.run_ticks - 1, 0),
  }
}

pub spec fn is_borrowed_from(land: Terrain, onlooker: Onlooker, cue: Cue, signal: Signal) -> Bool {
  metres = distance(onlooker.senses.eye.at, signal.head.at)
  is_seen =
    metres <= onlooker.senses.sight_range and land.is_clear(onlooker.senses.eye, signal.head)
  is_heard = signal.species == onlooker.species and metres <= onlooker.senses.hearing_range
  signal.source != onlooker.index
    and (is_seen or is_heard)
    and cue.level < signal.shown.level
    and is_weaker(cue, signal.shown)
}

spec fn is_weaker(cue: Cue, shown: Cue) -> Bool {
  cue.level * 10 <= shown.level * 9 and (cue.run_ticks == 0 or cue.run_ticks < shown.run_ticks)
}

spec fn would_frighten(land: Terrain, onlooker: Onlooker, signal: Signal) -> Bool {
  onlooker.reading_of(signal) is some(cue)
    and cue.is_frightening()
    and (onlooker.hears(signal) or land.is_clear(onlooker.senses.eye, signal.head))
}
