import math { tau }
import random
import ./adult { Surroundings }
import ./awareness { Awareness, Encounter }
import ./bank { Place }
import ./fixtures { adult_at, open_square, zebra }
import ./herd { herds_of }
import ./level { full }
import ./pasture { Grazing }
import ./picking { place_to_drink }
import ./regroup { rejoin_met, split_scattered }
import ./space { point, unit }
import ./species { Species, Temperament }
import ./trip { Trip }
import /tests/support/scenes { idling }

// A square of 200 m, with water along its west and east sides.
fn between_rivers() -> Terrain { open_square(50, 4.0, at => at.x < 4.0 or at.x > 196.0) }

fn thirsty_at(x: F64, herd: Int = 0, y: F64 = 100.5) -> Adult {
  temperament = Temperament { ..zebra, flight_distance: 5.0 }
  var rng = random.new(1)
  Adult {
    ..adult_at(between_rivers(), temperament, point(x, y), edit rng),
    herd,
    thirst: full,
    trip: Trip { set_out_at: 0s },
    grazing: Grazing { spot: point(100.0, 10.0), time_left: 0s },
  }
}

fn held_up_for(time: Duration) -> Trip { Trip { set_out_at: 0s, held_up: time } }

fn having_noticed(at: Point, time: Duration) -> Awareness {
  Awareness { last_encounter: Encounter { vehicle: idling(at.x, at.y), time } }
}

fn Adult.having_seen(self, x: F64, time: Duration, held_up: Duration = 30s) -> Adult {
  Adult { ..self, trip: held_up_for(held_up), awareness: having_noticed(point(x, 110.0), time) }
}

fn review(edit adults: [Adult], now: Duration) {
  land = between_rivers()
  (bank, pasture) = (Bank.new(land), Pasture.new(land, point(100.0, 10.0), 2))
  for herd in herds_of(adults) {
    review_way(herd, edit adults, Situation { land, bank, pasture, patience: 30s, now })
  }
}

fn centres(adults: [Adult]) -> List<F64?> { adults.map(adult => adult.circle()?.centre.x) }

test "the circle goes by the herd's latest sighting, and all its counts start again" {
  var adults = [thirsty_at(90.0).having_seen(50.0, 1s), thirsty_at(95.0).having_seen(60.0, 2s, 29s)]
  review(edit adults, 1m)
  expect centres(adults) == [some(60.0), some(60.0)]
    and adults.all(adult => adult.trip?.held_up == some(0s))
}

test "the bank is the nearest for the adult whose patience ran out, or the first of two" {
  (held_up, is_west) = each((30s, true), (29s, false))
  var adults = [
    thirsty_at(85.0).having_seen(100.0, 1s, held_up),
    thirsty_at(120.0).having_seen(100.0, 1s, 40s),
  ]
  review(edit adults, 1m)
  expect adults.all(adult => adult.diversion is some(it) and (it.way.end.x < 100.0) == is_west)
}

test "parts that split keep the circle and the way" {
  var adults = [thirsty_at(60.0).having_seen(90.0, 1s), thirsty_at(150.0)], next_herd = 1
  review(edit adults, 1m)
  split_scattered(edit adults, edit next_herd)
  review(edit adults, 2m)
  expect adults[1].herd == 1 and centres(adults) == [some(90.0), some(90.0)]
  expect adults[1].diversion?.way.end == adults[0].diversion?.way.end
}

test "parts that join keep the newer circle, if either has one" {
  var adults = [thirsty_at(90.0, 0), thirsty_at(95.0, 1)]
  newer = each(0, 1)
  if each(true, false) { adults[1 - newer] = adults[1 - newer].having_seen(50.0, 2s) }
  review(edit adults, 1m)
  adults[newer] = adults[newer].having_seen(150.0, 1s)
  review(edit adults, 2m)

  // It may already be on its way home.
  if each(false, true) { adults[newer].trip = none }
  review(edit adults, 3m)
  rejoin_met(edit adults)
  review(edit adults, 4m)
  expect centres(adults) == [some(150.0), some(150.0)]
  expect adults.all(adult => adult.diversion?.is_to_water == some(true))
}

// Puts the vehicle at an x, as noticed by one adult, for some ticks that end at a time.
fn watch(edit adults: [Adult], watcher: Int, x: F64, ticks: Int, until: Duration) {
  for left in reverse 0..ticks {
    adults[watcher].awareness.last_encounter = Encounter {
      vehicle: idling(x, 110.0),
      time: until - tick * left,
    }

    review(edit adults, until - tick * left)
  }
}

test "parts that split each count on, by what their own adults notice" {
  var adults = [thirsty_at(60.0).having_seen(90.0, 1s), thirsty_at(150.0)], next_herd = 1
  review(edit adults, 60s)
  watch(edit adults, 0, 130.0, 100, 65s)
  split_scattered(edit adults, edit next_herd)
  watch(edit adults, 0, 90.0, 99, 69.95s)
  expect centres(adults) == [some(90.0), some(90.0)]
  watch(edit adults, 0, 90.0, 1, 70s)
  expect centres(adults) == [some(90.0), none]
}

test "parts that join with the same circle keep the lower count" {
  var adults = [thirsty_at(60.0).having_seen(90.0, 1s), thirsty_at(65.0)]
  review(edit adults, 60s)
  adults[1].herd = 1
  watcher = each(0, 1)
  watch(edit adults, watcher, 90.0, 100, 65s)
  rejoin_met(edit adults)
  watch(edit adults, watcher, 130.0, 199, 74.95s)
  expect centres(adults) == [some(90.0), some(90.0)]
  watch(edit adults, watcher, 130.0, 1, 75s)
  expect centres(adults) == [none, none]
}

test "the count goes on as a herd turns for home" {
  var adults = [thirsty_at(60.0).having_seen(90.0, 1s)]
  review(edit adults, 60s)
  watch(edit adults, 0, 130.0, 100, 65s)
  adults[0].trip = none
  watch(edit adults, 0, 130.0, 99, 69.95s)
  expect adults[0].diversion?.is_to_water == some(false)
  watch(edit adults, 0, 130.0, 1, 70s)
  expect adults[0].diversion is none
}

fn pick_alone(land: Terrain, bank: Bank, adult: Adult) -> Place? {
  place_to_drink(land, bank, [adult], 0)
}

test "one that has picked its place keeps it when the circle is dropped" {
  land = between_rivers()
  bank = Bank.new(land)
  var adults = [thirsty_at(190.0).having_seen(190.0, 1s)]
  review(edit adults, 60s)
  adults[0].family = thirsty_at(190.0, y: 85.0).family
  place = pick_alone(land, bank, adults[0]) else panic("it's near the way's end")
  adults[0].places.own = place
  watch(edit adults, 0, 130.0, 200, 70s)
  expect adults[0].circle() is none and pick_alone(land, bank, adults[0]) == some(place)
}

test "only one that's drinking keeps its place, until it's interrupted" {
  land = between_rivers()
  bank = Bank.new(land)
  var adults = [thirsty_at(190.0).having_seen(190.0, 1s), thirsty_at(195.6)]
  for edit adult in adults { adult.places.own = pick_alone(land, bank, adult) }
  adults[1].activity = :drinking
  expect adults.all(adult => adult.places.own is not none)

  review(edit adults, 1m)
  expect adults[0].places.own is none and pick_alone(land, bank, adults[0]) is none
  expect pick_alone(land, bank, adults[1])?.at == some(adults[1].at())
  adults[1].activity = each(:alert, :watching)
  expect pick_alone(land, bank, adults[1]) is none
}

test "if a herd mate has no way to the bank, the herd has no circle, and keeps its places" {
  land = open_square(50, 4.0, at => 100.0 < at.x < 104.0)
  (bank, pasture) = (Bank.new(land), Pasture.new(land, point(50.0, 10.0), 2))
  var adults = [thirsty_at(90.0).having_seen(50.0, 1s), thirsty_at(110.0)]
  for edit adult in adults { adult.places.own = pick_alone(land, bank, adult) }
  situation = Situation { land, bank, pasture, patience: 30s, now: 1m }
  review_way(herds_of(adults)[0], edit adults, situation)
  expect adults.all(adult => adult.circle() is none and adult.places.own is not none)
}

// Returns the nearest point of a circle's edge that's on the map, and not in the corner that it
// cuts off, and how much nearer the centre a straight walk there goes.
fn best_way_out(land: Terrain, circle: Circle, from: Point) -> (Point, F64) {
  edge = List
    .filled_by(3600, step => circle.centre + unit(F64(step) * tau / 3600.0) * circle.radius)
    .filter(at => land.contains(at) and (at.x < circle.centre.x or at.y < circle.centre.y))
  exit: Point = edge.min_by(at => distance(from, at)) else panic("some of it is on the map")
  metres = List.filled_by(101, step => distance(circle.centre, from.mix(exit, F64(step) / 100.0)))
  (exit, metres[0] - (metres.min() else panic("it has 101")))
}

// Two adults are in a circle that cuts off a corner of a 200 m square, with water along the far
// side. Returns whether they walked out.
fn check_walks_out(seed: Int) -> Bool {
  var rng = random.new(seed)
  land = open_square(50, 4.0, at => at.x < 4.0)
  (bank, pasture) = (Bank.new(land), Pasture.new(land, point(100.0, 10.0), 2))
  centre = point(143.0, 143.0) + point(rng.float(), rng.float()) * 6.0
  circle = Circle { centre, radius: 60.0 }
  species = Species.new(Temperament { ..zebra, flight_distance: 15.0, walk_speed: 8.0 })

  // One is anywhere on that side, and the other is well on the way to the corner.
  var starts: List<Point> = [
    centre + unit(rng.float() * 2.0 - 0.2) * rng.float() * 50.0,
    centre + unit(rng.float() * 0.4 + 0.6) * (40.0 + rng.float() * 19.0),
  ]

  rng.shuffle(edit starts)
  var adults = starts.map(at => Adult {
    ..thirsty_at(at.x, y: at.y),
    species,
    trip: held_up_for(30s),
    awareness: having_noticed(centre, 1s),
  })

  best = starts.map(at => best_way_out(land, circle, at))
  situation = Situation { land, bank, pasture, patience: 30s, now: 1m }
  review_way(herds_of(adults)[0], edit adults, situation)
  if best.any(it => it.1 > 5.1) { expect adults[0].circle() is none }
  if best.any(it => it.1 > 4.5) { return false }

  around = Surroundings { land, bank, pasture, is_herd_after_water: true, nudge: point(0.0, 0.0) }
  for index, start in starts {
    while circle.contains(adults[index].at()) {
      expect adults[index].circle() == some(circle)
      adults[index].act(around, edit rng)
      expect adults[index].family.adult.speed > 0.0
      expect distance(centre, adults[index].at()) >= distance(centre, start) - 5.0
      review_way(herds_of(adults)[0], edit adults, Situation { ..situation, patience: none })
    }

    expect distance(start, adults[index].at()) < distance(start, best[index].0) + 4.0
  }

  expect adults.all(adult => adult.circle() == some(circle))
  true
}

test "each adult takes the shortest walk out that has a way on, or the herd has no circle" (
  seed: Int,
) {
  _ = check_walks_out(seed)
}

test "those cases go both ways" {
  expect 5 <= List.filled_by(30, seed => check_walks_out(seed)).count(went => went) <= 25
}

test "a part that has split off draws no circle from a sighting that only the other part had" {
  var adults = [thirsty_at(60.0).having_seen(90.0, 1s, 0s), thirsty_at(150.0)], next_herd = 1
  review(edit adults, 1s)
  split_scattered(edit adults, edit next_herd)
  for edit adult in adults { adult.trip = held_up_for(30s) }
  review(edit adults, 1.05s)
  expect centres(adults) == [some(90.0), none]
}
