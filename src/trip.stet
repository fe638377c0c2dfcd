// One adult's trip to the water, from when its herd sets out until it has drunk its fill or given
// up.

import ./level { Level, percent, tick }

// It gives up on the rest of a drink once it has lost this long, if its thirst is under this.
const giving_up_time = 2m
const giving_up_thirst = 40 * percent

pub data Trip {
  // By the scene's clock.
  set_out_at: Duration,
  // How much of its patience it has used, since its herd last looked for another way.
  held_up: Duration = 0s,
}

// Returns the trip after a tick, or none if it's over. `lost` is the time that it has cost so far.
pub fn Trip.after_tick(self, is_held_up: Bool, thirst: Level, lost: Duration) -> Trip? {
  gives_up = is_held_up and lost >= giving_up_time and thirst < giving_up_thirst
  if thirst == 0 or gives_up { return none }
  if is_held_up { Trip { ..self, held_up: @held_up + tick } } else { self }
}
