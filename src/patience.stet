// When a herd stops waiting for the vehicle and goes round it, and when it stops going round.

import ./adult { Adult }
import ./bank { Bank }
import ./belief { Belief, belief_of }
import ./circle { Circle }
import ./herd { Herd, only_plans_change }
import ./level { tick }
import ./pasture { Pasture }
import ./senses { Vehicle }
import ./space { Point, distance }
import ./terrain { Terrain }
import ./way { Snag, Way }

// A herd drops its circle once the vehicle has been out of it for this long.
const all_clear_time = 10s

// A way round that leads to the water, or else home.
pub data Diversion {
  way: Way,
  is_to_water: Bool,
  // When its circle was drawn, by the scene's clock.
  began: Duration,
  // How long the herd has believed the vehicle to be out of its circle.
  clear_for: Duration = 0s,
}

// All that a herd goes by as it picks its way.
pub data Situation {
  land: read Terrain,
  bank: read Bank,
  pasture: read Pasture,
  patience: Duration?,
  now: Duration,
}

fn circle_round(vehicle: Vehicle, flight_distance: F64) -> Circle {
  flight_distances = if vehicle.motion() == :parked { 1.5 } else { 4.0 }
  Circle { centre: vehicle.at, radius: flight_distance * flight_distances }
}

pub spec fn none_go_round(adults: [Adult]) -> Bool {
  every adult in adults { adult.diversion is none }
}

pub spec fn herds_share_circles(adults: [Adult]) -> Bool {
  every a in adults {
    every b in adults { a.herd != b.herd or identical(a.circle(), b.circle()) }
  }
}

// Gives each adult of a herd the diversion that the herd takes in this tick, if any.
pub fn review_way(herd: Herd, edit adults: [Adult], situation: Situation) {
  claim only_plans_change(old adults, adults)
  claim every index, adult in adults {
    shared_with = if herd.members.has(index) {
      adults[herd.members[0]]
    } else {
      (old adults)[index]
    }

    identical(adult.diversion, shared_with.diversion)
  }

  claim if situation.patience is none and none_go_round(old adults) { none_go_round(adults) }

  var diversion = newest_diversion(herd, adults)
  if situation.patience is not none {
    belief = belief_of(herd, adults, situation.land, situation.now)
    for index in herd.members { adults[index].awareness.herds_belief = belief }
    if diversion is some(current) { diversion = current.after_tick(belief) }
  }

  if out_of_patience(herd, adults, situation.patience) is some(leader) {
    for index in herd.members {
      if edit adults[index].trip is some(trip) { trip.held_up = 0s }
    }

    if circle_to_avoid(herd, adults, adults[leader]) is some(circle) {
      diversion = divert(adults[leader], circle, situation.now, situation)
    }
  }

  if diversion is some(current) { diversion = continued(current, herd, adults, situation) }
  is_new = diversion?.began == some(situation.now)
  for position, index in herd.members {
    invariant every done in herd.members[..position] {
      identical(adults[done].diversion, diversion)
    }

    adults[index].diversion = diversion
    if is_new and adults[index].activity != :drinking { adults[index].places.own = none }
  }
}

// They differ only if parts have just joined. For the same circle, those who are still thirsty keep
// their way, and the lower count goes on.
fn newest_diversion(herd: Herd, adults: [Adult]) -> Diversion? {
  diversions = herd.members.filter_map(index => adults[index].diversion)
  var newest: Diversion = try diversions.max_by(it => (it.began, it.is_to_water))
  for other in diversions {
    if other.began == newest.began { newest.clear_for = min(newest.clear_for, other.clear_for) }
  }

  newest
}

// Counts a tick, and returns none once the vehicle has been out of the circle for long enough.
fn Diversion.after_tick(self, belief: Belief?) -> Diversion? {
  spec is_out = belief?.vehicle is none
    or (belief?.vehicle is some(vehicle)
      and not (distance(@way.circle.centre, vehicle.at) < @way.circle.radius))

  claim (result is none) == (is_out and @clear_for >= tick * 199)
  claim if result is some(next) {
    identical(next, Diversion { ..self, clear_for: if is_out { @clear_for + tick } else { 0s } })
  }

  is_inside = belief is some(held) and held.is_in(@way.circle)
  clear_for = if is_inside { 0s } else { @clear_for + tick }
  if clear_for >= all_clear_time { none } else { Diversion { ..self, clear_for } }
}

// Returns the first adult whose patience has run out.
fn out_of_patience(herd: Herd, adults: [Adult], patience: Duration?) -> Int? {
  limit = try patience
  herd.members.first_where(index => adults[index].trip is some(trip) and trip.held_up >= limit)
}

// Returns none if the herd has only borrowed its alarm on the leader's trip.
fn circle_to_avoid(herd: Herd, adults: [Adult], leader: Adult) -> Circle? {
  encounters = herd.members.filter_map(index => adults[index].awareness.last_encounter)
  latest = try encounters.max_by(encounter => encounter.time)
  if latest.time < (try leader.trip).set_out_at { return none }
  circle_round(latest.vehicle, leader.species.temperament.flight_distance)
}

// Finds an adult's way round a circle, to the water if it's thirsty, and otherwise home.
fn divert(leader: Adult, circle: Circle, began: Duration, situation: Situation) -> Diversion? {
  is_to_water = leader.wants_water()
  ends: List<Point> = if is_to_water { situation.bank.points() } else { [situation.pasture.centre] }
  Diversion { way: try Way.find(situation.land, circle, leader.at(), ends), is_to_water, began }
}

// Returns how a herd goes on round the same circle, or none once it's home or has no way.
fn continued(
  diversion: Diversion,
  herd: Herd,
  adults: [Adult],
  situation: Situation,
) -> Diversion? {
  if has_got_home(herd, adults, situation) { return none }
  aimed = try aimed_at_goal(diversion, herd, adults, situation)
  made_passable(aimed, herd, adults, situation.land)
}

fn has_got_home(herd: Herd, adults: [Adult], situation: Situation) -> Bool {
  not herd.is_after_water(adults)
    and herd.members.all(index => adults[index].is_home(situation.land, situation.pasture))
}

// Turns a diversion for home once all have drunk, or back to the water if a thirsty part has
// joined. Returns none if there's no way there.
fn aimed_at_goal(
  diversion: Diversion,
  herd: Herd,
  adults: [Adult],
  situation: Situation,
) -> Diversion? {
  thirsty = herd.members.first_where(index => adults[index].wants_water())
  if diversion.is_to_water == (thirsty is not none) { return diversion }
  leader = adults[thirsty else herd.members[0]]
  turned = try divert(leader, diversion.way.circle, diversion.began, situation)
  Diversion { ..turned, clear_for: diversion.clear_for }
}

// Opens both sides of the circle if someone is stranded by keeping to one. Returns none if someone
// can't follow the way even then.
fn made_passable(
  take diversion: Diversion,
  herd: Herd,
  adults: [Adult],
  land: Terrain,
) -> Diversion? {
  snags = herd.members.filter_map(index => diversion.snag_for(land, adults[index]))
  if snags.is_empty() { return diversion }
  if snags.has(:dead_end) { return none }

  diversion.way = diversion.way.by_either_side(land)
  is_passable = herd.members.all(index => diversion.snag_for(land, adults[index]) is none)
  if is_passable { diversion } else { none }
}

// Only an adult that would walk on now can be stopped.
fn Diversion.snag_for(self, land: Terrain, adult: Adult) -> Snag? {
  if adult.nerves.stance is not :at_ease | :wary or adult.activity == :drinking { return none }

  // One that has drunk needn't get to the bank, and only has to wait outside.
  only_waits = @is_to_water and not adult.wants_water()
  if only_waits and not adult.is_in_circle() { return none }
  @way.snag(land, adult.at(), adult.exit(), only_waits)
}
