import random
import ./bank { Bank }
import ./fixtures { drawn }
import ./picking { Taken, choose_for_calves, choose_place }
import ./space { point }
import /tests/support/rough { anywhere, rough_terrain }

const trotting = Heel { gap: 1.0, speed: 4.0, walk_speed: 1.0 }
const east = point(1.0, 0.0)

fn family_at(land: Terrain, at: Point, calf_count: Size) -> Family {
  Family.new(land, Body { at, heading: 0.0 }, calf_count, trotting)
}

test "a calf walks at its mother's flank, at her speed" {
  land = drawn(10.0, ["...."])
  var family = family_at(land, point(5.0, 5.0), 1)
  for _ in 0..100 {
    family.move(land, family.adult.at + east * 0.1, east, trotting)
  }

  expect family.adult.at.x.is_near(15.0, 1e-9) and family.adult.speed.is_near(2.0, 1e-9)
  expect distance(family.calves[0].at, family.adult.at).is_near(1.0, 1e-9)
  expect family.calves[0].speed.is_near(2.0, 1e-9)
}

test "a mother doesn't outrun her calf" {
  land = drawn(100.0, ["...."])
  var family = family_at(land, point(5.0, 5.0), 1)
  for _ in 0..200 {
    family.move(land, family.adult.at + east, east, trotting)
    expect distance(family.calves[0].at, family.adult.at) <= 5.0
  }

  expect 40.0 < family.adult.at.x < 50.0
}

test "a body turns the short way round, a little at a time" {
  body = Body { at: east, heading: 3.0 }.moved(east, point(0.0, -1.0))
  expect body.heading.is_near(3.25 - 2.0 * pi, 1e-9)
}

test "among rocks, calves keep to open ground and never hold their mother up for long" {
  land = drawn(1.0, ["......", ".#.#~.", "...#..", ".##..#", "......"])
  var rng = random.new(each(0..20)), family = family_at(land, point(0.5, 0.5), 3)
  for _ in 0..300 {
    to = family.adult.at + unit(rng.float() * 6.3) * rng.float() * 2.0
    if not land.can_walk(family.adult.at, to) { continue }
    for _ in 0..30 {
      family.move(land, to, to - family.adult.at, trotting)
      expect family.calves.all(calf => land.is_open(calf.at))
      if family.adult.at == to { break }
    }

    expect family.adult.at == to
  }
}

test "among rocks, calves reach their places at the water over open ground" (seed: Int) {
  var rng = random.new(seed)
  land = rough_terrain(edit rng)
  bank = Bank.new(land)
  for _ in 0..10 {
    own = choose_place(bank, land, anywhere(edit rng, land), 1.0, Taken {}) else continue
    var family = family_at(land, own.at, 6)
    taken = Taken { by_adults: [own.at] }
    places = choose_for_calves(bank, land, own.at, family.calves.map(calf => calf.at), 1.0, taken)
    for _ in 0..100 {
      family.move(land, own.at, own.facing, trotting, places)
      expect family.calves.all(calf => land.is_open(calf.at))
    }

    for position, place in places { expect family.calves[position].at == place.at }
  }
}
