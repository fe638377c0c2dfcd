// When a herd stops waiting for the vehicle and goes round it, and when it stops going round.

import ./adult { Adult }
import ./bank { Bank }
import ./circle { Circle }
import ./herd { Herd, only_plans_change }
import ./senses { Motion, Sighting }
import ./space { Point }
import ./terrain { Terrain }
import ./way { Way }

// Where and when an adult saw or heard the vehicle. Times here are by the scene's clock.
pub data Encounter { at: Point, motion: Motion, time: Duration }

pub data Diversion { way: Way }

// All that a herd goes by as it picks its way.
pub data Situation { land: read Terrain, bank: read Bank, patience: Duration?, now: Duration }

pub fn remember(edit adults: [Adult], sightings: [Sighting?], now: Duration) {
  claim only_plans_change(old adults, adults)

  for index, sighting in sightings {
    noticed = sighting else continue
    adults[index].last_encounter = Encounter { at: noticed.at, motion: noticed.motion, time: now }
  }
}

fn Encounter.circle(self, flight_distance: F64) -> Circle {
  Circle { centre: @at, radius: flight_distance * if @motion == :parked { 1.5 } else { 4.0 } }
}

// Gives each adult of a herd the diversion that the herd takes in this tick, if any.
pub fn review_way(herd: Herd, edit adults: [Adult], situation: Situation) {
  claim only_plans_change(old adults, adults)

  patience = situation.patience else return
  leader = herd.members.first_where(index => adults[index].held_up >= patience) else return
  for index in herd.members { adults[index].held_up = 0s }

  circle = circle_to_avoid(herd, adults, adults[leader]) else return
  way = Way.find(situation.land, circle, adults[leader].at(), situation.bank.points())
  for index in herd.members {
    edit adult = adults[index]
    adult.diversion = way.map(found => Diversion { way: found })
    if way is not none and adult.activity != :drinking { adult.place = none }
  }
}

// Returns none if the herd has only borrowed its alarm on the leader's trip.
fn circle_to_avoid(herd: Herd, adults: [Adult], leader: Adult) -> Circle? {
  encounters = herd.members.filter_map(index => adults[index].last_encounter)
  latest = try encounters.max_by(encounter => encounter.time)
  if latest.time < leader.set_out_at { return none }
  latest.circle(leader.species.temperament.flight_distance)
}
