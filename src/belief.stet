// Where a herd believes the vehicle to be. It goes only by what its adults see and hear, so a
// vehicle that's out of their sight and hearing is the same to it as one that's off the map.

import ./adult { Adult }
import ./circle { Circle }
import ./herd { Herd }
import ./senses { Vehicle }
import ./terrain { Terrain }

// `vehicle` is as it was last noticed, or none if it has since been missed there.
pub data Belief { vehicle: Vehicle?, noticed_at: Duration }

pub fn Belief.is_in(self, circle: Circle) -> Bool {
  @vehicle is some(vehicle) and circle.contains(vehicle.at)
}

// Returns what a herd believes now, or none if it has never noticed the vehicle.
pub fn belief_of(herd: Herd, adults: [Adult], land: Terrain, now: Duration) -> Belief? {
  // It's the herd's latest news, and is never made up.
  claim every index in herd.members {
    if adults[index].awareness.belief() is some(own) {
      result is some(held) and held.noticed_at >= own.noticed_at
    }
  }

  claim if result is some(held) and held.vehicle is not none {
    any index in herd.members { identical(adults[index].awareness.belief(), result) }
  }

  // They don't take the vehicle to have gone unless one of them could have noticed it there.
  claim if result is some(held) and held.vehicle is none {
    any index in herd.members {
      adults[index].awareness.belief() is some(own)
        and own.noticed_at == held.noticed_at
        and (own.vehicle is none
          or (own.vehicle is some(vehicle)
            and own.noticed_at < now
            and any other in herd.members { adults[other].senses().can_notice(land, vehicle) }))
    }
  }

  // Nor do they go on believing in one that's plainly not there.
  claim if result is some(held) and held.vehicle is some(vehicle) and held.noticed_at < now {
    every index in herd.members { not adults[index].senses().can_notice(land, vehicle) }
  }

  beliefs = herd.members.filter_map(index => adults[index].awareness.belief())
  latest = try beliefs.max_by(belief => (belief.noticed_at, belief.vehicle is none))
  expected = latest.vehicle else return latest
  is_missed = latest.noticed_at < now
    and herd.members.any(index => adults[index].senses().notice(land, expected) is not none)
  if is_missed { Belief { ..latest, vehicle: none } } else { latest }
}
