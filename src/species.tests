import ./fixtures { zebra }
import ./level { full }

test "a temperament's times become changes for each tick" {
  species = Species.new(zebra)
  expect species.nerves.quick == full / 20 and species.nerves.slow == full / 1200
  expect species.thirst.quick == full / 1200 + 1 and species.thirst.slow == full / 72_000
}

test "a species that calms as fast as it's alarmed is refused" {
  expect Species.new(Temperament { ..zebra, calm_time: each(1.0, 0.5) }) fails :calms_too_fast
}

test "times that are a microsecond apart still give a slower calm" {
  species = Species.new(Temperament { ..zebra, alarm_time: 604_799.999_999, calm_time: 604_800.0 })
  expect species.nerves.slow < species.nerves.quick
}

test "a temperament that makes no sense is refused" {
  bad = each(-1.0, F64.nan(), F64.infinity())
  expect Species.new(Temperament { ..zebra, height: bad }) fails :bad_height
  expect Species.new(Temperament { ..zebra, walk_speed: bad }) fails :bad_speeds
  expect Species.new(Temperament { ..zebra, run_speed: bad }) fails :bad_speeds
  expect Species.new(Temperament { ..zebra, sight_range: bad }) fails :bad_ranges
  expect Species.new(Temperament { ..zebra, hearing_range: bad }) fails :bad_ranges
  expect Species.new(Temperament { ..zebra, flight_distance: bad }) fails :bad_ranges
  expect Species.new(Temperament { ..zebra, trust: bad }) fails :bad_trust
  expect Species.new(Temperament { ..zebra, calm_time: bad }) fails :bad_time
  expect Species.new(Temperament { ..zebra, watch_time: 0.0 }) fails :bad_time
  expect Species.new(Temperament { ..zebra, settle_time: 604_801.0 }) fails :bad_time
  expect Species.new(Temperament { ..zebra, thirst_time: 60.0 }) fails :drinks_too_slowly
}
