fn print(x: F64, y: F64, radius: F64) -> Footprint { Footprint { at: point(x, y), radius } }

test "animals that overlap are nudged apart, and others are left alone" {
  found = nudges([print(1.5, 0.0, 1.0), print(0.5, 9.0, 1.0), print(0.0, 0.0, 1.0)])
  expect found == [point(0.5, 0.0), point(0.0, 0.0), point(-0.5, 0.0)]
}

test "animals on the very same spot are parted" {
  expect nudges([print(0.0, 0.0, 1.0), print(0.0, 0.0, 1.0)]) == [point(-1.0, 0.0), point(1.0, 0.0)]
}

test "a large animal is felt past a small one" {
  found = nudges([print(0.0, 0.0, 1.0), print(2.0, 9.0, 0.1), print(3.0, 0.0, 3.0)])
  expect found[0] == point(-0.5, 0.0)
}
