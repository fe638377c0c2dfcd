import ./fixtures { drawn }

const senses = Senses {
  eye: Viewpoint { at: point(5.0, 5.0), height: 1.5 },
  sight_range: 80.0,
  hearing_range: 50.0,
}

// Returns how a vehicle is noticed, on open ground or behind a rock.
fn noticed(is_hidden: Bool, metres: F64, speed: F64, is_engine_on: Bool) -> Str {
  land = drawn(10.0, [if is_hidden { ".#........" } else { ".........." }])
  vehicle = Vehicle { at: point(5.0 + metres, 5.0), height: 2.0, speed, is_engine_on }
  sighting = senses.notice(land, vehicle) else return "not"
  if sighting.is_seen { "seen" } else { "heard" }
}

test noticed {
  false, 80.0, 0.0, false => "seen"
  false, 81.0, 30.0, true => "not"
  true, 50.0, 10.0, true  => "heard"
  true, 50.0, -10.0, true => "heard"
  true, 51.0, 30.0, true  => "not"
  true, 50.0, 2.0, true   => "not"
  true, 20.0, 0.0, true   => "heard"
  true, 21.0, 0.0, true   => "not"
  true, 20.0, 10.0, false => "not"
  true, 20.0, 0.0, false  => "not"
}

test "the threat fades with distance" {
  expect threat(39.9, 40.0) > flight_level and threat(40.1, 40.0) < flight_level
  expect to_share(threat(100.0, 40.0)).is_near(0.35, 1e-6)
  expect threat(160.0, 40.0) == 0 and threat(0.0, 0.0) == 0
}

test "a vehicle is less alarming the quieter it keeps, and the better it's known" {
  fast = Sighting {
    vehicle: Vehicle { at: point(0.0, 0.0), height: 2.0, speed: 10.0, is_engine_on: true },
    is_seen: true,
    distance: 30.0,
    away: point(1.0, 0.0),
    motion: :driving,
    haste: 1.0,
  }

  levels = [
    Sighting { ..fast, motion: :parked }.cue(40.0, 1.0).level,
    Sighting { ..fast, motion: :parked }.cue(40.0, 0.0).level,
    Sighting { ..fast, motion: :idling }.cue(40.0, 1.0).level,
    Sighting { ..fast, haste: 0.1 }.cue(40.0, 1.0).level,
    Sighting { ..fast, is_seen: false }.cue(40.0, 1.0).level,
    fast.cue(40.0, 1.0).level,
  ]

  for i in 1..levels.size { expect levels[i - 1] < levels[i] }
}
