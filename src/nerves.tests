import ./level { full }

const east = point(1.0, 0.0)
const west = point(-1.0, 0.0)

// It takes 20 ticks to panic, and 1,000 to calm down.
fn pace() -> Pace { Pace.of_times(1s, 50s) else panic("50s is the longer") }

fn cue(percentage: Int, away: Point = east) -> Cue {
  Cue { level: percentage * percent, away, run_ticks: 100 }
}

fn Nerves.after(self, ticks: Int, thirst: Level, sensed: Cue?, borrowed: Cue? = none) -> Nerves {
  var nerves = self
  for _ in 0..ticks { nerves.feel(pace(), thirst, sensed, borrowed) }
  nerves
}

test "a second's fright takes fifty to wear off" {
  frightened = Nerves.calm().after(20, 0, cue(100))
  expect frightened.unease == full and frightened.stance == :fleeing
  expect frightened.after(99, 0, none).stance == :fleeing
  expect frightened.after(100, 0, none).stance == :alert
  expect frightened.after(999, 0, none).unease > 0
  expect frightened.after(1000, 0, none).unease == 0
  expect frightened.after(1000, 0, none).stance == :at_ease
}

fn stance_after_a_second(threat: Int, thirst: Int) -> Stance {
  Nerves.calm().after(20, thirst * percent, cue(threat)).stance
}

test stance_after_a_second {
  15, 0   => :at_ease
  16, 0   => :alert
  31, 0   => :retreating
  50, 100 => :at_ease
  51, 100 => :alert
  69, 100 => :retreating
  70, 100 => :fleeing
}

test "a stare gives way to wariness, until something new happens" {
  expect Nerves.calm().after(300, 0, none, cue(20)).stance == :alert
  wary = Nerves.calm().after(310, 0, none, cue(20))
  expect wary.stance == :wary and wary.after(5000, 0, none, cue(25)).stance == :wary
  expect wary.after(1, 0, none, cue(26)).stance == :alert
}

test "after a long stare it walks away, until the threat has eased" {
  staring = Nerves.calm().after(800, 0, cue(20))
  expect staring.stance == :wary
  leaving = staring.after(200, 0, cue(20))
  expect leaving.stance == :retreating and leaving.after(1, 0, cue(12)).stance == :retreating
  expect leaving.after(1, 0, cue(11)).stance == :alert
}

test "it runs from what it senses, whichever way the others go" {
  running = Nerves.calm().after(20, 0, cue(10, east), cue(90, west))
  expect running.stance == :fleeing and running.away == east
  expect running.after(5, 0, none, cue(90, west)).away == east
  expect Nerves.calm().after(20, 0, none, cue(90, west)).away == west
}
