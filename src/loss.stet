// The drinking time that one adult has lost to the vehicle. It's kept for each adult and not for
// each herd, so that it goes with the adult when herds split or join.

import ./level { tick }

// How one tick of a trip to the water was spent.
pub type Progress =
  | held_up
  | walking
  // It has the plain to cross to the place that it had picked, however near other water is.
  | crossing_back
  // It's walking in a cell that's beside the water.
  | on_shore
  | arrived

// Ground is measured by how long it takes to walk. `walk_left` is that time for the rest of a trip.
pub type Loss {
  on_earlier_trips: Duration = 0s,
  // The furthest behind that it has been on this trip.
  pub readonly on_this_trip: Duration = 0s,
  // How far it's behind an undisturbed trip, which is negative if it's ahead. Ground that it has to
  // walk back over is added as it walks.
  behind: Duration = 0s,
  // How close to the water it has got since it was held up, until it walks on from there.
  setback_from: Duration? = none,
  // Whether it got that close by retreating or fleeing.
  has_gained_ground: Bool = false,
}
  claim @on_this_trip >= max(@behind, 0s)
  claim every method { @total() >= (old self).total() }

pub fn Loss.new() -> Loss { Loss {} }

pub fn Loss.total(self) -> Duration { @on_earlier_trips + @on_this_trip }

// It isn't held up, and has no ground to walk back over.
pub spec fn Loss.is_on_course(self) -> Bool { @setback_from is none }

// Takes account of one step of a retreat or a flight. Ground that only makes up for a setback saves
// nothing here, since the walk back over it hasn't been counted.
pub fn Loss.gain_ground(edit self, walk_left_before: Duration, walk_left: Duration) {
  claim @total() == (old self).total() and @on_this_trip == old @on_this_trip
  claim @behind == old @behind - max((old @setback_from else walk_left_before) - walk_left, 0s)

  closest = @setback_from else walk_left_before
  if walk_left >= closest { return }
  @behind -= closest - walk_left
  @setback_from = walk_left
  @has_gained_ground = true
}

// It falls behind while it's held up, and then while it walks back over ground that it had covered.
// That walk ends at the shore's cell, unless it has been credited with ground that's further in.
pub fn Loss.count_tick(edit self, progress: Progress, walk_left: Duration) {
  claim if progress == :held_up { @behind == old @behind + tick }
  claim @behind <= old @behind + tick
  claim if progress != :held_up and old @setback_from is none {
    @behind == old @behind and @setback_from is none
  }

  // The trainee is charged only when it's further behind than it has yet been on this trip.
  claim @on_this_trip == max(old @on_this_trip, @behind)
  claim @on_earlier_trips == old @on_earlier_trips

  reached = @setback_from else walk_left
  closest = if progress == :crossing_back { reached } else { min(reached, walk_left) }
  is_set_back = match progress {
    :held_up => true
    :crossing_back => @setback_from is not none
    :walking => walk_left > closest
    :on_shore => walk_left > closest and @has_gained_ground
    :arrived => false
  }

  if is_set_back {
    @setback_from = closest
    @fall_behind(tick)
  } else {
    @setback_from = none
    @has_gained_ground = false
  }
}

// An animal that gives up also falls behind by the time that it would still have spent drinking.
pub fn Loss.end_trip(edit self, ticks_undrunk: Size) {
  claim @total()
    == old @on_earlier_trips + max(old @on_this_trip, old @behind + tick * ticks_undrunk)

  // Nothing that was saved passes to the next trip.
  claim @on_this_trip == 0s and @behind == 0s and @setback_from is none

  @fall_behind(tick * ticks_undrunk)
  self = Loss { on_earlier_trips: @total() }
}

fn Loss.fall_behind(edit self, time: Duration) {
  @behind += time
  @on_this_trip = max(@on_this_trip, @behind)
}
