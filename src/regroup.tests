import random
import ./fixtures { adult_at, drawn, zebra }
import ./level { full }
import ./nerves { Cue }
import ./space { point }

// Returns adults that were added as one herd, each at an x and now in a herd.
fn in_a_row(places: [(F64, Int)]) -> List<Adult> {
  land = drawn(100.0, ["..."])
  var rng = random.new(1)
  places.map(((x, herd)) => Adult { ..adult_at(land, zebra, point(x, 50.0), edit rng), herd })
}

test "a herd splits at each gap of over 40 m, and its largest part keeps the id" {
  var adults = in_a_row([(0.0, 0), (40.1, 0), (80.0, 0), (120.0, 0), (160.1, 0)]), next_herd = 7
  split_scattered(edit adults, edit next_herd)
  expect adults.map(adult => adult.herd) == [7, 0, 0, 0, 8] and next_herd == 9
}

test "parts join within 20 m, under the older id" {
  var adults = in_a_row([(0.0, 5), (20.0, 3), (40.1, 0)])
  rejoin_met(edit adults)
  expect adults.map(adult => adult.herd) == [3, 3, 0]
}

test "parts don't join while either is alarmed" {
  var adults = in_a_row([(0.0, 0), (5.0, 1)])
  edit alarmed = adults[each(0, 1)]
  for _ in 0..20 {
    alarmed.feel(none, Cue { level: full, away: point(1.0, 0.0), run_ticks: 0 }, 0s)
  }

  rejoin_met(edit adults)
  expect adults.map(adult => adult.herd) == [0, 1]
}
