// The drinking time that one adult has lost to the vehicle. It's kept for each adult and not for
// each herd, so that it goes with the adult when herds split or join.

import ./level { tick }

// How one tick of a trip to the water was spent.
pub type Progress = held_up | walking | arrived

pub type Loss {
  pub readonly total: Duration = 0s,
  pub readonly on_this_trip: Duration = 0s,
  // How close to the water it had got before it was held up, until it's that close again.
  pub readonly setback_from: F64? = none,
}
  claim every method { @total >= old @total }

pub fn Loss.new() -> Loss { Loss {} }

// Time is lost while it's held up, and then while it walks back over ground that it had covered.
pub fn Loss.count_tick(edit self, progress: Progress, metres_to_water: F64) {
  claim if progress == :held_up { @total == old @total + tick }
  claim @total <= old @total + tick
  claim if progress != :held_up and old @setback_from is none {
    @total == old @total and @setback_from is none
  }

  @setback_from = match progress {
    :held_up => min(@setback_from else metres_to_water, metres_to_water)
    :walking if @setback_from is some(closest) and metres_to_water > closest => closest
    :walking | :arrived => none
  }

  if @setback_from is not none {
    @total += tick
    @on_this_trip += tick
  }
}

// An animal that gives up also loses the time that it would still have spent drinking.
pub fn Loss.end_trip(edit self, ticks_undrunk: Size) {
  self = Loss { total: @total + tick * ticks_undrunk }
}
