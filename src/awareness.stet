// What one adult knows of the vehicle.

import ./belief { Belief }
import ./level { tick }
import ./senses { Sighting, Vehicle }
import ./space { Point }

// A sighting, and when it was by the scene's clock.
pub data Encounter { vehicle: Vehicle, time: Duration }

pub data Awareness {
  // Whether it sees or hears the vehicle in this tick.
  is_noticing: Bool = false,
  // How long it has known the vehicle to be parked, up to its species' settle_time.
  known_parked: Duration = 0s,
  // The last that it saw or heard for itself. A circle is drawn from these, even if the vehicle has
  // since been missed there.
  last_encounter: Encounter? = none,
  // What its herd last made of all its adults' news, if their species has a patience. This decides
  // when a circle is dropped. It can't stand in for `last_encounter`, since it loses the place once
  // the vehicle is missed, and may have come from a herd mate who has since split off.
  herds_belief: Belief? = none,
}

// Takes in what it has noticed in this tick.
pub fn Awareness.take_in(edit self, sighting: Sighting?, settle_time: Duration, now: Duration) {
  claim identical(@herds_belief, old @herds_belief)

  @is_noticing = sighting is not none
  noticed = sighting else return
  @known_parked = if noticed.motion == :parked {
    min(@known_parked + tick, settle_time)
  } else {
    0s
  }

  @last_encounter = Encounter { vehicle: noticed.vehicle, time: now }
}

// Returns where it sees or hears the vehicle in this tick.
pub fn Awareness.vehicle_at(self) -> Point? {
  if @is_noticing { @last_encounter?.vehicle.at } else { none }
}

// It believes what its herd does, unless it has noticed the vehicle since.
pub fn Awareness.belief(self) -> Belief? {
  claim if @herds_belief is some(shared) {
    result is some(held) and held.noticed_at >= shared.noticed_at
  }

  claim if @last_encounter is some(own) { result is some(held) and held.noticed_at >= own.time }
  claim identical(result, @herds_belief)
    or (@last_encounter is some(own)
      and identical(result, some(Belief { vehicle: own.vehicle, noticed_at: own.time })))

  own = @last_encounter else return @herds_belief
  if @herds_belief is some(shared) and shared.noticed_at >= own.time { return shared }
  Belief { vehicle: own.vehicle, noticed_at: own.time }
}
