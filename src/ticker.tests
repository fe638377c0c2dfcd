test "a tick comes in the frame that completes it, at any frame rate" {
  rate = each(1..=360)
  var ticker = Ticker.new(), ticks = 0
  for frame in 1..=rate * 10 {
    ticks += ticker.pass(1.0 / F64(rate))
    expect ticks == frame * 20 / rate
  }
}

test "frames that are shorter than a microsecond add up" {
  var ticker = Ticker.new(), ticks = 0
  for _ in 0..1_000_000 { ticks += ticker.pass(1e-7) }
  expect ticks == 2
}

test "a tick doesn't come a microsecond early, even after a week" {
  var ticker = Ticker.new()
  expect ticker.pass(604_800.0) == 604_800 * 20
  expect ticker.pass(0.049_999) == 0 and ticker.pass(0.0) == 0
  expect ticker.pass(0.000_001) == 1
}
