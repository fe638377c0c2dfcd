// The drinking time that one adult has lost to the vehicle. It's kept for each adult and not for
// each herd, so that it goes with the adult when herds split or join.

import ./level { tick }

// How one tick of a trip to the water was spent.
pub type Progress =
  | held_up
  | walking
  // It's drinking, or standing on watch.
  | standing

// Ground is measured by how long it takes to walk. `walk_left` is that time for the rest of a trip.
pub type Loss {
  on_earlier_trips: Duration = 0s,
  // The furthest behind that it has been on this trip.
  pub readonly on_this_trip: Duration = 0s,
  // How far it's behind an undisturbed trip, which is negative if it's ahead. Ground that it has to
  // walk back over is added as it walks.
  behind: Duration = 0s,
  // The nearest to its drink that it has been since it was held up, until it walks on from there.
  // While it's going round, this is what's left of the walk that it had to do anyway.
  setback_from: Duration? = none,
  // This is true from its first step round a circle until it has made up the ground that that cost.
  pub readonly has_gone_round: Bool = false,
  // How much further its place was than the nearest water before it was held up, as on a crowded
  // bank. It had that to walk anyway, so `walk_left` leaves it out.
  pub readonly detour: Duration? = none,
}
  claim @on_this_trip >= max(@behind, 0s)
  claim every method { @total() >= (old self).total() }

pub fn Loss.new() -> Loss { Loss {} }

pub fn Loss.total(self) -> Duration { @on_earlier_trips + @on_this_trip }

// It isn't held up, and has no ground to walk back over.
pub spec fn Loss.is_on_course(self) -> Bool { @setback_from is none }

// Takes its detour as it is now, or none if it has no place. What a setback adds to that is the
// vehicle's doing, but one that was held up before it had picked a place keeps its first detour.
pub fn Loss.note_detour(edit self, detour: Duration?) {
  claim identical(self, Loss { ..old self, detour: @detour })

  if @setback_from is none or @detour is none { @detour = detour }
}

// Takes account of one step of a retreat or a flight. Ground that only makes up for a setback saves
// nothing here, since the walk back over it hasn't been counted.
pub fn Loss.gain_ground(edit self, walk_left_before: Duration, walk_left: Duration) {
  claim @total() == (old self).total() and @on_this_trip == old @on_this_trip
  claim @behind == old @behind - max((old @setback_from else walk_left_before) - walk_left, 0s)

  closest = @setback_from else walk_left_before
  @behind -= max(closest - walk_left, 0s)
  @setback_from = min(closest, walk_left)
}

// It falls behind while it's held up, and then while it walks back, until it's as near to its drink
// as it had been.
pub fn Loss.count_tick(edit self, progress: Progress, walk_left: Duration) {
  claim if progress == :held_up { @behind == old @behind + tick }
  claim @behind <= old @behind + tick
  claim if progress != :held_up and old @setback_from is none {
    @behind == old @behind and @setback_from is none
  }

  // Every step back is counted, and a turn on watch neither adds to the walk nor ends it.
  claim if old @setback_from is some(nearest) and walk_left > nearest {
    @setback_from == some(nearest)
      and @behind == old @behind + if progress == :standing { 0s } else { tick }
  }

  // The trainee is charged only when it's further behind than it has yet been on this trip.
  claim @on_this_trip == max(old @on_this_trip, @behind)
  claim @on_earlier_trips == old @on_earlier_trips

  closest = min(@setback_from else walk_left, walk_left)
  if progress == :held_up or walk_left > closest {
    @setback_from = closest
    if progress != :standing { @fall_behind(tick) }
  } else {
    @setback_from = none
    @has_gone_round = false
  }
}

// It's as near to its drink as it has been.
pub fn Loss.is_nearest_yet(self, walk_left: Duration) -> Bool {
  walk_left <= (@setback_from else walk_left)
}

// Takes a closer measure of the walk that it had to do anyway. Ground gained since then stays
// gained.
pub fn Loss.remeasure(edit self, rough: Duration, close: Duration) {
  claim identical(self, Loss { ..old self, setback_from: @setback_from })

  @setback_from = (@setback_from else rough) + close - rough
}

// Counts a tick's walk round a circle. That's free if it leaves the animal nearer to the water than
// the rest of the walk that it had to do anyway, and then uses up a tick of that walk. So just the
// extra is charged, without measuring the way round, which may change before it ends.
pub fn Loss.count_step_round(edit self, walk_left: Duration) {
  spec owed = old @setback_from else walk_left

  claim if walk_left < owed {
    @behind == old @behind and @setback_from == some(owed - tick)
  }

  claim if walk_left >= owed {
    @behind == old @behind + tick and @setback_from == some(owed)
  }

  // Nothing is charged before it has been walked.
  claim @total() <= (old self).total() + tick
  claim @on_this_trip == max(old @on_this_trip, @behind)

  @has_gone_round = true
  anyway = @setback_from else walk_left
  if walk_left < anyway {
    @setback_from = anyway - tick
  } else {
    @setback_from = anyway
    @fall_behind(tick)
  }
}

// An animal that gives up also falls behind by the time that it would still have spent drinking.
pub fn Loss.end_trip(edit self, ticks_undrunk: Size) {
  claim @total()
    == old @on_earlier_trips + max(old @on_this_trip, old @behind + tick * ticks_undrunk)

  // Nothing that was saved passes to the next trip.
  claim @on_this_trip == 0s and @behind == 0s and @setback_from is none

  @fall_behind(tick * ticks_undrunk)
  self = Loss { on_earlier_trips: @total() }
}

fn Loss.fall_behind(edit self, time: Duration) {
  @behind += time
  @on_this_trip = max(@on_this_trip, @behind)
}
