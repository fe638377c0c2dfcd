import random
import ./fixtures { adult_at, drawn, zebra }
import ./level { tick }
import ./picking { place_to_drink }
import ./pose { poses_of }
import ./route { Route }
import ./space { point }
import ./way { Way }
import /tests/support/checks { Trails }
import /tests/support/rough { anywhere, pick, rough_terrain }

// Returns whether a thirsty adult drinks and gets home again, while its neighbours keep crowding it
// the same way.
fn makes_its_trip(land: Terrain, bank: Bank, home: Point, nudge: Point) -> Bool {
  var rng = random.new(1)
  pasture = Pasture.new(land, home, 1)
  var adult = Adult { ..adult_at(land, zebra, home, edit rng), trip: Trip { set_out_at: 0s } }
  for _ in 0..10m / tick {
    adult.places.own = place_to_drink(land, bank, [adult], 0)
    adult.act(Surroundings { land, bank, pasture, is_herd_after_water: false, nudge }, edit rng)
    if adult.activity == :grazing { return true }
  }

  false
}

test "an animal that's crowded at the mouth of a gully still gets out of it" {
  land = drawn(2.0, ["......", "#..###", "....#.", "....#~", "#....."])
  expect makes_its_trip(land, Bank.new(land), point(7.0, 1.0), point(1.0, 0.0))
}

fn check_crowded_trips(seed: Int) {
  var rng = random.new(seed)
  land = rough_terrain(edit rng)
  bank = Bank.new(land)
  for _ in 0..10 {
    home = anywhere(edit rng, land)
    if bank.route.metres_left(land, home) is none { continue }
    expect makes_its_trip(land, bank, home, unit(rng.float() * tau) * min(rng.float() * 2.0, 1.0))
  }
}

test "no crowding keeps an animal from the water, or from its home" (seed: Int) {
  check_crowded_trips(seed)
}

test "crowding doesn't trap it between two ways" { check_crowded_trips(35_325_207_374) }

// An adult that has drunk starts near the water, and waits while its herd goes round some circle.
fn check_wait(seed: Int) {
  var rng = random.new(seed)
  land = rough_terrain(edit rng)
  bank = Bank.new(land)
  (home, centre) = (anywhere(edit rng, land), anywhere(edit rng, land))
  if bank.route.metres_left(land, home) is none { return }
  pasture = Pasture.new(land, home, 1)
  homeward = Route.new(land, [land.index(home) else panic("it's on the map")])
  places = bank.points().filter(at => homeward.metres_left(land, at) is not none)
  for _ in 0..5 {
    at = pick(edit rng, places)
    circle = Circle { centre, radius: distance(centre, at) - rng.float() * 3.0 }
    way = Way.find(land, circle, at, [at]) else continue
    var adult = Adult {
      ..adult_at(land, zebra, at, edit rng),
      grazing: Grazing { spot: home, time_left: 1m },
      diversion: Diversion { way, is_to_water: true, began: 0s },
    }

    nudge = unit(rng.float() * tau) * pick(edit rng, [0.0, 0.5, 1.0])
    var trails = Trails.new([zebra.walk_speed])
    for _ in 0..20s / tick {
      adult.act(Surroundings { land, bank, pasture, is_herd_after_water: true, nudge }, edit rng)
      trails.check(poses_of(land, [adult]))
    }
  }
}

test "no circle has an adult walk on the spot while it waits" (seed: Int) { check_wait(seed) }

test "nor does a swerve that ends where its way leads back" { check_wait(60) }
