// How each herd is faring, for the game's debrief.

import ./adult { Adult }
import ./herd { Herd }
import ./level { to_share }

pub data HerdReport {
  id: Int,
  // The id that add_herd gave to the herd that these animals were added in.
  origin: Int,
  species: Int,
  adults: Int,
  calves: Int,
  // The adults' mean, from 0 to 1.
  thirst: F64,
  // The drinking time that its adults have lost to the vehicle, added up. Divide it by `adults` for
  // how long the herd was kept from the water.
  lost_seconds: F64,
}

pub fn report_on(herd: Herd, adults: [Adult]) -> HerdReport {
  first = adults[herd.members[0]]
  lost = herd.members.sum(index => adults[index].loss.total().micros())
  HerdReport {
    id: herd.id,
    origin: first.origin,
    species: first.species_id,
    adults: herd.members.size,
    calves: herd.members.sum(index => adults[index].family.calves.size),
    thirst: to_share(herd.mean_thirst(adults)),
    lost_seconds: F64(lost) / 1e6,
  }
}
