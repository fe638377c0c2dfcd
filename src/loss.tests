// It has been held up for a while, and then chased over ground that takes 20 s to walk.
fn chased_after(held: Duration) -> Loss {
  var loss = Loss.new()
  for _ in 0..held / tick { loss.count_hold_up(100s) }
  loss.gain_ground(100s, 80s)
  loss
}

test "ground that only makes up for a setback saves nothing" {
  var loss = Loss.new()
  for (before, after) in [(100s, 99s), (99s, 130s), (130s, 99s)] {
    loss.gain_ground(before, after)
    loss.count_hold_up(after)
  }

  expect loss.behind == tick * 3 - 1s
}

test "time that was saved is set against a drink that's given up" {
  (undrunk, lost) = each((15s, 130s), (30s, 140s))
  var loss = chased_after(130s)
  loss.end_trip(undrunk / tick)
  expect loss.total() == lost
}
