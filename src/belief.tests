import random
import ./adult { Activity }
import ./awareness { Awareness, Encounter }
import ./fixtures { adult_at, bandback, drawn }
import ./space { point }

// A strip of 300 m, with a rock from 200 m to 220 m.
fn strip() -> Terrain { drawn(20.0, ["..........#...."]) }

fn seen_at(x: F64, noticed_at: Duration = 1s, is_engine_on: Bool = false) -> Belief {
  Belief {
    vehicle: Vehicle { at: point(x, 10.0), height: 2.2, speed: 0.0, is_engine_on },
    noticed_at,
  }
}

const missed = Belief { vehicle: none, noticed_at: 1s }

fn believer_at(x: F64, belief: Belief?, activity: Activity = :alert) -> Adult {
  var rng = random.new(1)
  awareness = Awareness { herds_belief: belief }
  Adult { ..adult_at(strip(), bandback, point(x, 10.0), edit rng), activity, awareness }
}

fn believed(adults: [Adult], now: Duration = 1m) -> Belief? {
  belief_of(Herd { id: 0, members: List.filled_by(adults.size, it => it) }, adults, strip(), now)
}

test "a herd that has never noticed the vehicle believes nothing" {
  expect believed([believer_at(10.0, none)]) is none
}

test "it's missed once the place is in view, and it isn't noticed" {
  expect believed([believer_at(10.0, seen_at(150.0))], 1s) == some(seen_at(150.0))
  expect believed([believer_at(10.0, seen_at(150.0))]) == some(missed)
}

test "it isn't missed by one that has its head down, or is behind a rock" {
  adult = each(believer_at(10.0, seen_at(150.0), :drinking), believer_at(225.0, seen_at(150.0)))
  expect believed([adult]) == some(seen_at(150.0))
}

test "an engine is missed within earshot" {
  idling = seen_at(150.0, is_engine_on: true)
  expect believed([believer_at(225.0, idling)]) == some(missed)
  expect believed([believer_at(235.0, idling)]) == some(idling)
}

test "a herd mate can miss it, though it never noticed it" {
  expect believed([believer_at(225.0, seen_at(150.0)), believer_at(195.0, none)]) == some(missed)
}

test "the latest news counts, whoever has it" {
  (older, newer) = each(
    (seen_at(100.0), seen_at(150.0, 2s)),
    (seen_at(100.0), missed),
    (missed, seen_at(150.0, 2s)),
  )

  adults = [believer_at(225.0, older), believer_at(230.0, newer)]
  expect believed(adults) == some(newer) and believed(adults.reversed()) == some(newer)
}

test "a vehicle on the edge of a circle, or one that's missed, is out of it" {
  circle = Circle { centre: point(30.0, 10.0), radius: 120.0 }
  expect seen_at(149.999).is_in(circle)
  expect not seen_at(150.0).is_in(circle) and not missed.is_in(circle)
}

test "an adult's own sighting is news, unless its herd has already missed the vehicle there" {
  (time, expected) = each((2s, seen_at(150.0, 2s)), (1s, missed))
  var adult = believer_at(225.0, missed)
  vehicle = seen_at(150.0).vehicle else panic("it was seen")
  adult.awareness.last_encounter = Encounter { vehicle, time }
  expect believed([adult]) == some(expected)
}
