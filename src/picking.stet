// Which place each adult and calf picks at the water, so that a herd lines the bank and doesn't
// pile up where it first arrives.

import ./adult { Adult }
import ./bank { Bank, Place }
import ./family { leash }
import ./space { Point, direction, distance }
import ./terrain { Terrain }
import ./way { Way }

// An adult picks its place when it's this close to the shore, in metres.
pub const choosing_distance = 15.0

// How far it will go along the bank to keep its room from one other animal.
const walk_for_room = 15.0

// Two animals that are closer than this are on the same spot.
const spot_size = 0.2

// Two adults that are no further apart than this share a place.
const sharing_distance = 0.5

// At the water, a calf likes this share of an adult's radius between it and others.
const calf_room = 0.7

// Where an adult and its calves mean to drink.
pub data Places {
  // It has one once it's near the water.
  own: Place? = none,
  // They have theirs, in order, once it's at its own. The last ones may have none.
  calves: List<Place> = [],
}

// The places that one who's picking keeps its room from.
pub data Taken {
  by_adults: List<Point> = [],
  by_calves: List<Point> = [],
  // Its own last place, which it has lost its way to. Nobody will drink there, so the places beside
  // it are still free, though it would rather have one that's well away from it.
  given_up: Point? = none,
}

// Returns what's taken as a calf finds it, or as the adult at `picker` does.
fn taken_among(adults: [Adult], picker: Int? = none) -> Taken {
  var taken = Taken {}
  for index, adult in adults {
    for place in adult.places.calves { taken.by_calves.push(place.at) }
    own = adult.places.own else continue
    if picker == some(index) { taken.given_up = own.at } else { taken.by_adults.push(own.at) }
  }

  taken
}

// Returns where one of the adults means to drink. It keeps to its choice while it has a straight
// way there, even through a turn on watch, or it could dither between two places.
pub fn place_to_drink(land: Terrain, bank: Bank, adults: [Adult], index: Int) -> Place? {
  adult = adults[index]
  if not adult.wants_water() { return none }
  if adult.places.own is some(place)
      and (adult.activity == :drinking
        or is_open_to(place, land, adult.at(), adult.diversion?.way)) {
    return place
  }

  if not is_ready_to_pick(land, bank, adult) { return none }
  room = adult.footprint().radius * 2.0
  choose_place(bank, land, adult.at(), room, taken_among(adults, index), adult.diversion?.way)
}

fn is_ready_to_pick(land: Terrain, bank: Bank, adult: Adult) -> Bool {
  if adult.diversion is some(diversion) {
    way = diversion.way
    return distance(adult.at(), way.end) <= choosing_distance
      and way.can_walk(land, adult.at(), way.end)
  }

  // This is 0 anywhere in a cell by the water, however wide that is.
  metres = bank.route.metres_left(land, adult.at()) else panic("a herd always has a way to water")
  metres <= choosing_distance
}

// Calves keep their places while their mother is at her own, and one that has none keeps looking.
pub fn places_for_calves(land: Terrain, bank: Bank, adults: [Adult], index: Int) -> List<Place> {
  mother = adults[index]
  if mother.places.own?.at != some(mother.at()) { return [] }
  kept = mother.places.calves
  unplaced = mother.family.calves[kept.size..].map(calf => calf.at)
  if unplaced.is_empty() { return kept }
  room = mother.footprint().radius * calf_room
  kept + choose_for_calves(bank, land, mother.at(), unplaced, room, taken_among(adults))
}

// An adult picks from the places within this many metres.
fn choosing_reach(land: Terrain) -> F64 { choosing_distance + walk_for_room + land.cell_size }

// It takes a straight walk. For one that's going round, that has to keep out of the circle, and end
// on the bank that its way leads to.
fn is_open_to(place: Place, land: Terrain, from: Point, way_round: Way?) -> Bool {
  way = way_round else return land.can_walk(from, place.at)
  distance(way.end, place.at) <= choosing_reach(land) and way.can_walk(land, from, place.at)
}

spec fn is_free(place: Place, others: [Point]) -> Bool {
  every other in others { not (distance(other, place.at) <= 0.5) }
}

// Picks a near place for an adult, with `room` between it and other adults if it can. Returns none
// if there's no straight way to a near one.
pub fn choose_place(
  bank: Bank,
  land: Terrain,
  from: Point,
  room: F64,
  taken: Taken,
  way_round: Way? = none,
) -> Place? {
  // It gets a place if it has one to pick, and shares only if none of those is free.
  claim every place in bank.places {
    if distance(from, place.at) <= 30.0 and is_open_to(place, land, from, way_round) {
      result is some(chosen)
        and (is_free(chosen, taken.by_adults) or not is_free(place, taken.by_adults))
    }
  }

  (reach, aim) = (choosing_reach(land), way_round?.end else from)
  near = bank.places.filter(
    place => distance(from, place.at) <= reach and is_open_to(place, land, from, way_round)
  )
  free = near.filter(place => not is_shared_with(place, taken.by_adults))
  var neighbours = copy taken.by_adults
  if taken.given_up is some(at) { neighbours.push(at) }
  choices = if free.is_empty() { near } else { free }
  choices.min_by(place => (is_among(place, taken.by_calves), cost(place, aim, room, neighbours)))
}

// Picks a place for each of some calves in turn, until there are no more beside their mother.
pub fn choose_for_calves(
  bank: Bank,
  land: Terrain,
  mother: Point,
  calves: [Point],
  room: F64,
  taken: Taken,
) -> List<Place> {
  var neighbours = taken.by_adults + taken.by_calves
  neighbours.retain(at => distance(at, mother) <= leash + max(room, spot_size))
  var free = bank.places_beside(land, mother, leash)
  free.retain(place => not is_among(place, neighbours))
  var chosen = List<Place>()
  for calf in calves {
    own_side = mother + direction(mother, calf) * room
    place = free.min_by(it => cost(it, own_side, room, neighbours)) else break
    chosen.push(place)
    neighbours.push(place.at)
    free.retain(other => not is_among(other, [place.at]))
  }

  chosen
}

fn is_among(place: Place, taken: [Point]) -> Bool {
  taken.any(other => distance(other, place.at) < spot_size)
}

fn is_shared_with(place: Place, adults: [Point]) -> Bool {
  adults.any(other => distance(other, place.at) <= sharing_distance)
}

fn cost(place: Place, from: Point, room: F64, neighbours: [Point]) -> F64 {
  crowding = neighbours.count(other => distance(other, place.at) < room)
  distance(from, place.at) + walk_for_room * F64(crowding)
}
