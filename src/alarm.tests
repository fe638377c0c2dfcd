import ./fixtures { drawn }
import ./level { Pace, tick }
import ./nerves { flight_level }
import ./space { point }

fn head(metres: F64) -> Viewpoint { Viewpoint { at: point(5.0 + metres, 5.0), height: 1.5 } }

// Returns the percentage that's borrowed from a running animal, by one that sees 80 m.
fn borrowed(is_hidden: Bool, is_same_species: Bool, metres: F64) -> Int {
  land = drawn(10.0, [if is_hidden { ".#........" } else { ".........." }])
  senses = Senses { eye: head(0.0), sight_range: 80.0, hearing_range: 200.0 }
  signal = Signal {
    source: 1,
    species: if is_same_species { 0 } else { 1 },
    head: head(metres),
    shown: Cue { level: full, away: point(1.0, 0.0), run_ticks: 100 },
  }

  cue = borrow(land, Onlooker { index: 0, species: 0, trust: 0.5, senses }, [signal])
  (cue?.level else 0) / percent
}

test borrowed {
  false, true, 40.0  => 90
  false, false, 40.0 => 45
  false, true, 60.0  => 45
  false, true, 80.0  => 0
  true, true, 40.0   => 90
  true, true, 41.0   => 0
  true, false, 40.0  => 0
}

test "an animal that only stares can't make another run, however uneasy it is" {
  pace = Pace.of_times(tick, 100s) else panic("100s is the longer")
  var nerves = Nerves.calm()
  nerves.feel(pace, 0, none, Cue { level: full, away: point(1.0, 0.0), run_ticks: 0 })
  expect nerves.unease == full and nerves.stance == :alert
  expect shown_by(nerves) is some(cue) and cue.level < flight_level and cue.run_ticks == 0
}
