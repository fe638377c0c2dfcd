import random
import ./fixtures { adult_at, drawn, zebra }
import ./space { point }
import ./trip { Trip }

test "an adult that has lost its way to a place doesn't take that for another's" {
  land = drawn(0.4, ["~~~~", "....", "#...", "...."])
  bank = Bank.new(land)
  var rng = random.new(1)
  adults = [point(0.2, 0.6), point(1.4, 0.6)].map(at => Adult {
    ..adult_at(land, zebra, point(1.0, 1.5), edit rng),
    trip: Trip { set_out_at: 0s },
    places: Places { own: Place { at, facing: point(0.0, -1.0) } },
  })

  expect place_to_drink(land, bank, adults, 0) is some(place) and place.at.x.is_near(0.6, 1e-9)
}
