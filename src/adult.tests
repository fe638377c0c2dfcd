import random
import ./fixtures { drawn, zebra }
import ./space { point }
import /tests/rough { anywhere, rough_terrain }

// Returns whether a thirsty adult drinks and gets home again, while its neighbours keep crowding it
// the same way.
fn makes_its_trip(land: Terrain, bank: Bank, home: Point, nudge: Point) -> Bool {
  var rng = random.new(1)
  (species, pasture) = (Species.new(zebra), Pasture.new(land, home, 1))
  var adult = Adult {
    herd: 0,
    origin: 0,
    species_id: 0,
    species,
    family: new_family(land, species, home, 0, edit rng),
    thirst: 0,
    wants_water: true,
    spot: home,
    graze_time: 1m,
  }

  for _ in 0..10m / tick {
    adult.place = adult.place_to_drink(land, bank, [])
    adult.act(Surroundings { land, bank, pasture, is_herd_after_water: false, nudge }, edit rng)
    if adult.activity == :grazing { return true }
  }

  false
}

test "an animal that's crowded at the mouth of a gully still gets out of it" {
  land = drawn(2.0, ["......", "#..###", "....#.", "....#~", "#....."])
  expect makes_its_trip(land, Bank.new(land), point(7.0, 1.0), point(1.0, 0.0))
}

fn check_crowded_trips(seed: Int) {
  var rng = random.new(seed)
  land = rough_terrain(edit rng)
  bank = Bank.new(land)
  for _ in 0..10 {
    home = anywhere(edit rng, land)
    if bank.route.metres_left(land, home) is none { continue }
    expect makes_its_trip(land, bank, home, unit(rng.float() * tau) * min(rng.float() * 2.0, 1.0))
  }
}

test "no crowding keeps an animal from the water, or from its home" (seed: Int) {
  check_crowded_trips(seed)
}

test "crowding doesn't trap it between two ways" { check_crowded_trips(35_325_207_374) }

test "an adult that has lost its way to a place doesn't take that for another's" {
  land = drawn(0.4, ["~~~~", "....", "#...", "...."])
  (bank, species) = (Bank.new(land), Species.new(zebra))
  var rng = random.new(1)
  adults = [point(0.2, 0.6), point(1.4, 0.6)].map(at => Adult {
    herd: 0,
    origin: 0,
    species_id: 0,
    species,
    family: new_family(land, species, point(1.0, 1.5), 0, edit rng),
    thirst: full,
    wants_water: true,
    place: Place { at, facing: point(0.0, -1.0) },
    spot: at,
    graze_time: 1m,
  })

  expect adults[0].place_to_drink(land, bank, adults) is some(place)
    and place.at.x.is_near(0.6, 1e-9)
}
