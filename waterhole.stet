// Runs the herds at a waterhole, for a game that teaches guides where and when to park.

part laws

import random { Rng }
import ./src/adult { Adult, Surroundings, is_spared_if_at_ease, keeps_out, new_family }
import ./src/alarm { Signal, borrow, is_shown_by }
import ./src/bank { Bank }
import ./src/crowd { nudges }
import ./src/herd { Herd, are_herds_of, herds_of, only_plans_change }
import ./src/level { from_share, full, longest_time, percent, tick }
import ./src/nerves { longest_pause, longest_run }
import ./src/pasture { Grazing, Pasture }
import ./src/patience { Situation, herds_share_circles, none_go_round, review_way }
import ./src/photo { Camera, Photo, SightLine, check_lens, judge, sight_line }
import ./src/picking { place_to_drink, places_for_calves }
import ./src/pose { Pose, calves_are_with_mothers, family_of, first_id, poses_of }
import ./src/problem { Problem }
import ./src/regroup { rejoin_met, split_scattered }
import ./src/report { HerdReport, account_for, reports_on }
import ./src/senses { Sighting, Vehicle }
import ./src/space { Point, Viewpoint, distance }
import ./src/species { Species, Temperament }
import ./src/terrain { Cell, Terrain }
import ./src/ticker { Ticker }

// A waterhole and its herds. The same seed and the same calls give the same results.
pub type Scene {
  land: Terrain,
  bank: Bank,
  rng: Rng,
  species: List<Species> = [],
  // Each is under its species' id. A species with none never goes round.
  patiences: Map<Int, Duration> = Map(),
  // Each is under the id that its herd was added with.
  pastures: Map<Int, Pasture> = Map(),
  adults: List<Adult> = [],
  next_herd: Int = 0,
  ticker: Ticker = Ticker.new(),
  // The time that its ticks add up to.
  clock: Duration = 0s,
}
  claim every adult in @adults { adult.acts_on_its_nerves() }
  claim @patiences.size > 0 or none_go_round(@adults)

// Makes a scene with no animals. The cells are squares of `cell_size` metres, and go row by row
// from (0, 0), with x along a row.
export fn Scene.new(columns: u16, rows: u16, cell_size: F64, cells: [Cell], seed: Int) -> Scene
    fails Problem {
  land = Terrain.new(columns, rows, cell_size, cells)
  bank = Bank.new(land)
  Scene { land, bank, rng: random.new(seed) }
}

// Returns the new species' id. They count up from 0.
export fn Scene.add_species(edit self, temperament: Temperament) -> Int fails Problem {
  claim if fails { identical(self, old self) }
  claim identical(@adults, old @adults)

  @species.push(Species.new(temperament))
  @species.size - 1
}

// Sets how long an adult of a species can be held up on a trip to the water before its herd looks
// for another way, from 10 to 3600 seconds. It counts for all that species' herds, from the next
// tick.
export fn Scene.set_patience(edit self, species: Int, seconds: F64) fails Problem {
  claim succeeds == (0 <= species < @species.size and 10.0 <= seconds <= 3600.0)
  claim if fails { identical(self, old self) }
  claim identical(self, Scene { ..old self, patiences: @patiences })

  if @species.get(species) is none { fail Problem.unknown_species }
  if not 10.0 <= seconds <= 3600.0 { fail Problem.bad_patience }
  @patiences[species] = Duration.from_float_seconds(seconds) else panic("it's at most an hour")
}

pub data NewHerd {
  species: Int,
  // It starts here, and comes back here to graze.
  home: Point,
  adults: u16,
  // These are shared out among the adults, in turn.
  calves: u16,
  // From 0 to 1. It sets out for the water at 0.6.
  thirst: F64,
}

// Returns the new herd's id. Its animals' poses come after those that were there before.
export fn Scene.add_herd(edit self, herd: NewHerd) -> Int fails Problem {
  claim if fails { identical(self, old self) }

  // Its adults have lost nothing, and those that were here are as they were.
  claim @adults.size >= old @adults.size and identical(@adults[..old @adults.size], old @adults)
  claim every adult in @adults[old @adults.size..] {
    adult.loss.is_on_course() and adult.loss.total() == 0s
  }

  species = @species.get(herd.species) else fail Problem.unknown_species
  if herd.adults == 0 { fail Problem.no_adults }
  if not 0.0 <= herd.thirst <= 1.0 { fail Problem.bad_thirst }
  pasture = Pasture.new(@land, herd.home, herd.adults)
  if @bank.route.metres_left(@land, herd.home) is none { fail Problem.no_way_to_water }

  for position in 0..Int(herd.adults) {
    spot = pasture.any_spot(@land, edit @rng)
    calves = (Int(herd.calves) - position).ceil_div(herd.adults)
    @adults.push(Adult {
      herd: @next_herd,
      origin: @next_herd,
      species_id: herd.species,
      species,
      family: new_family(@land, species, spot, calves, edit @rng),
      thirst: from_share(herd.thirst),
      grazing: Grazing.new(spot, edit @rng),
    })
  }

  @pastures[@next_herd] = pasture
  @next_herd += 1
  @next_herd - 1
}

spec fn no_loss_falls(before: [Adult], after: [Adult]) -> Bool {
  after.size == before.size
    and every index in 0..before.size { after[index].loss.total() >= before[index].loss.total() }
}

spec fn keep_their_calves(before: [Adult], after: [Adult]) -> Bool {
  after.size == before.size
    and every index, adult in after { adult.family.calves.size == before[index].family.calves.size }
}

// Lets some time pass, with the vehicle where it is now, or with none if it's off the map. The
// herds move in whole ticks, and what's left over is kept for the next call, so they do the same at
// any frame rate. A tick goes by the vehicle of the call that it falls in.
export fn Scene.advance(edit self, seconds: F64, vehicle: Vehicle? = none) fails Problem {
  spec is_vehicle_valid =
    vehicle is none or (vehicle is some(present) and present.check(old @land) succeeds)

  claim succeeds == (is_vehicle_valid and 0.0 <= seconds <= longest_time.float_seconds())
  claim if fails { identical(self, old self) }
  claim no_loss_falls(old @adults, @adults) and keep_their_calves(old @adults, @adults)

  // It does nothing but run the ticks that are due, which is what laws.stet builds on.
  claim if succeeds {
    wound_on(old self, seconds) is some((start, ticks))
      and identical(after_ticks(start, vehicle, ticks), some(self))
  }

  if vehicle is some(present) { present.check(@land) }
  if not 0.0 <= seconds <= longest_time.float_seconds() { fail Problem.bad_elapsed }
  ticks = @ticker.pass(seconds)
  spec start = self
  for done in 0..ticks {
    invariant identical(after_ticks(start, vehicle, done), some(self))

    @step(@sightings(vehicle))
  }
}

fn Scene.sightings(self, vehicle: Vehicle?) -> List<Sighting?> {
  claim result.size == @adults.size
  claim every index, adult in @adults {
    (result[index] is not none)
      == (vehicle is some(present) and adult.senses().can_notice(@land, present))
  }

  @adults.map(adult => adult.senses().notice(@land, try vehicle))
}

// This is given what each adult has noticed, and not the vehicle, so none can react to more.
fn Scene.step(edit self, sightings: [Sighting?]) {
  claim no_loss_falls(old @adults, @adults) and keep_their_calves(old @adults, @adults)
  claim calm_comes_slowly(old @adults, @adults)
  claim if sightings.size == old @adults.size { pauses_run_out(old @adults, @adults) }
  claim if sightings.size == old @adults.size and sightings.all(sighting => sighting is none) {
    alarm_dies_down(old @adults, @adults)
  }

  claim every index, adult in @adults {
    if index < sightings.size and sightings[index] is none {
      needs_a_source(old @land, old @adults, index, adult)
    }
  }

  claim every index, adult in @adults { is_spared_if_at_ease((old @adults)[index], adult) }
  claim every index, adult in @adults { keeps_out((old @adults)[index], adult, adult.circle()) }
  claim herds_share_circles(@adults)

  @clock += tick
  spread_alarm(@land, edit @adults, sightings, @clock)
  split_scattered(edit @adults, edit @next_herd)
  rejoin_met(edit @adults)
  herds = herds_of(@adults)
  plan_trips(@land, @bank, @pastures, @patiences, @clock, herds, edit @adults)
  move_herds(@land, @bank, @pastures, herds, edit @adults, edit @rng)
}

// Everyone goes by what the others showed in the last tick, so alarm takes a tick to pass on.
fn spread_alarm(land: Terrain, edit adults: [Adult], sightings: [Sighting?], now: Duration) {
  claim calm_comes_slowly(old adults, adults)
  claim if sightings.size == old adults.size { pauses_run_out(old adults, adults) }
  claim if sightings.size == old adults.size and sightings.all(sighting => sighting is none) {
    alarm_dies_down(old adults, adults)
  }

  claim every index, adult in adults {
    if index < sightings.size and sightings[index] is none {
      needs_a_source(land, old adults, index, adult)
    }
  }

  claim every index, adult in adults {
    identical(adult.loss, (old adults)[index].loss)
      and identical(adult.family, (old adults)[index].family)
      and identical(adult.diversion, (old adults)[index].diversion)
  }

  spec before = adults
  var signals = List<Signal>()
  for index, adult in adults {
    invariant every signal in signals {
      0 <= signal.source < adults.size and is_shown_by(signal.shown, adults[signal.source].nerves)
    }

    invariant every signal in signals {
      source = adults[signal.source]
      source.nerves.stance != :at_ease
        and signal.species == source.species_id
        and identical(signal.head, source.senses().eye)
    }

    if adult.signal(index) is some(signal) { signals.push(signal) }
  }

  for index, sighting in sightings {
    invariant every later in index..adults.size { identical(adults[later], before[later]) }

    // Each has felt only what the others showed before this loop began.
    invariant calm_comes_slowly(before, adults)

    // So alarm that's only borrowed can't grow as it's passed along the list.
    invariant every done in 0..index {
      sightings[done] is not none or settles(before, done, adults[done])
    }

    invariant every done in 0..index {
      sightings[done] is not none or needs_a_source(land, before, done, adults[done])
    }

    invariant every done in 0..index { pause_runs_out(before[done], adults[done]) }

    borrowed = borrow(land, adults[index].onlooker(index), signals)
    adults[index].feel(sighting, borrowed, now)
  }
}

fn plan_trips(
  land: Terrain,
  bank: Bank,
  pastures: Map<Int, Pasture>,
  patiences: Map<Int, Duration>,
  now: Duration,
  herds: [Herd],
  edit adults: [Adult],
) {
  proved require are_herds_of(herds, adults)

  claim only_plans_change(old adults, adults) and herds_share_circles(adults)
  claim if patiences.size == 0 and none_go_round(old adults) { none_go_round(adults) }

  for done, herd in herds {
    invariant every earlier in herds[..done] {
      every index in earlier.members {
        identical(adults[index].diversion, adults[earlier.members[0]].diversion)
      }
    }

    first = adults[herd.members[0]]
    situation = Situation {
      land,
      bank,
      pasture: pastures.get(first.origin) else panic("pastures are never removed"),
      patience: patiences.get(first.species_id),
      now,
    }

    herd.set_out_if_thirsty(edit adults, now)
    review_way(herd, edit adults, situation)
  }
}

fn move_herds(
  land: Terrain,
  bank: Bank,
  pastures: Map<Int, Pasture>,
  herds: [Herd],
  edit adults: [Adult],
  edit rng: Rng,
) {
  proved require are_herds_of(herds, adults)

  claim no_loss_falls(old adults, adults) and keep_their_calves(old adults, adults)
  claim every adult in adults { adult.acts_on_its_nerves() }
  claim every index, adult in adults {
    identical(adult.nerves, (old adults)[index].nerves)
      and identical(adult.species, (old adults)[index].species)
      and identical(adult.diversion, (old adults)[index].diversion)
      and adult.herd == (old adults)[index].herd
      and is_spared_if_at_ease((old adults)[index], adult)
      and keeps_out((old adults)[index], adult, adult.circle())
  }

  crowding = nudges(adults.map(adult => adult.footprint()))
  for done, herd in herds {
    invariant every other, adult in adults { is_spared_if_at_ease((old adults)[other], adult) }
    invariant every other, adult in adults { keeps_out((old adults)[other], adult, adult.circle()) }
    invariant every earlier in herds[..done] {
      every index in earlier.members { adults[index].acts_on_its_nerves() }
    }

    herd.keep_watch(edit adults)
    is_herd_after_water = herd.is_after_water(adults)
    for position, index in herd.members {
      invariant every earlier in herds[..done] {
        every other in earlier.members { adults[other].acts_on_its_nerves() }
      }

      invariant every other in herd.members[..position] { adults[other].acts_on_its_nerves() }
      invariant every other, adult in adults { is_spared_if_at_ease((old adults)[other], adult) }
      invariant every other, adult in adults {
        keeps_out((old adults)[other], adult, adult.circle())
      }

      adults[index].places.own = place_to_drink(land, bank, adults, index)
      adults[index].places.calves = places_for_calves(land, bank, adults, index)
      edit adult = adults[index]
      around = Surroundings {
        land,
        bank,
        pasture: pastures.get(adult.origin) else panic("pastures are never removed"),
        is_herd_after_water,
        nudge: crowding[index],
      }

      adult.act(around, edit rng)
    }
  }
}

// Returns every animal's pose, as of the last tick.
export fn Scene.poses(self) -> List<Pose> {
  claim calves_are_with_mothers(result)
  claim result.size == first_id(@adults, @adults.size)

  poses_of(@land, @adults)
}

// Returns a report on each herd that there is now, in order of id.
export fn Scene.herds(self) -> List<HerdReport> {
  claim account_for(result, @adults)

  reports_on(@adults)
}

// Returns a line to each animal that can be seen from a lens, in any direction, in order of id.
export fn Scene.sight_lines(self, lens: Viewpoint) -> List<SightLine> fails Problem {
  check_lens(@land, lens)
  poses = @poses()
  List
    .filled_by(poses.size, animal => animal)
    .filter_map(animal => sight_line(@land, poses, lens, animal))
}

// Judges a photograph of one animal, as it is now. It still counts as fleeing for two seconds after
// it last ran or walked away. The game keeps the score.
export fn Scene.photograph(self, camera: Camera, subject: Int) -> Photo fails Problem {
  claim if succeeds and @poses()[subject].activity is :fleeing | :retreating { result.points == 0 }

  // The subject counts as fleeing exactly when its nerves, or its mother's, have put it to flight.
  claim if succeeds {
    every index, adult in @adults {
      if 0 <= subject - first_id(@adults, index) <= adult.family.calves.size {
        (result.verdict == :subject_fleeing) == adult.nerves.is_in_flight()
      }
    }
  }

  claim if succeeds and result.verdict == :subject_fleeing { result.points == 0 }
  claim if succeeds { 0 <= subject < first_id(@adults, @adults.size) }

  camera.check(@land)
  family = family_of(@adults, subject) else fail Problem.unknown_animal

  // A pose can't show that an animal has only paused.
  if @adults[family].nerves.is_in_flight() { return Photo { verdict: :subject_fleeing, points: 0 } }
  judge(@land, @poses(), camera, subject)
}

// Says what was wrong, in a line of English.
export fn describe(problem: Problem) -> Str { problem.message }
