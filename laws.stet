// Rules about whole runs of a scene. The functions here make the real calls, and only proofs use
// them.

part of waterhole

// To a proof, each of these is none if its call panics.
fn advanced(scene: Scene, seconds: F64, vehicle: Vehicle?) -> Scene? {
  var next = copy scene
  next.advance(seconds, vehicle) catch _ { return none }
  next
}

// Returns the scene with only its ticker moved on, and how many ticks are due.
fn wound_on(scene: Scene, seconds: F64) -> (Scene, Int)? {
  var next = copy scene
  ticks = next.ticker.pass(seconds)
  (next, ticks)
}

fn stepped(scene: Scene, sightings: [Sighting?]) -> Scene? {
  var next = copy scene
  next.step(sightings)
  next
}

fn ticked(scene: Scene, vehicle: Vehicle?) -> Scene? { stepped(scene, scene.sightings(vehicle)) }

spec fn after_ticks(scene: Scene, vehicle: Vehicle?, ticks: Int) -> Scene? {
  if ticks <= 0 { scene } else { ticked(try after_ticks(scene, vehicle, ticks - 1), vehicle) }
}

// No adult can see or hear it, in any of some ticks that pass as if it weren't there.
spec fn goes_unnoticed(scene: Scene, vehicle: Vehicle, ticks: Int) -> Bool {
  every done in 0..ticks {
    if after_ticks(scene, none, done) is some(now) {
      every adult in now.adults { not adult.senses().can_notice(now.land, vehicle) }
    }
  }
}

// A vehicle that nobody notices leaves the whole scene just as no vehicle would.
pub proof fn unnoticed_vehicle_changes_nothing(scene: Scene, seconds: F64, vehicle: Vehicle) {
  claim if advanced(scene, seconds, vehicle) is some(visited)
      and advanced(scene, seconds, none) is some(alone)
      and wound_on(scene, seconds) is some((start, ticks))
      and goes_unnoticed(start, vehicle, ticks) {
    identical(visited, alone)
  }

  if wound_on(scene, seconds) is some((start, ticks)) { unnoticed_ticks(start, vehicle, ticks) }
}

proof fn unnoticed_ticks(scene: Scene, vehicle: Vehicle, ticks: Int) {
  claim if goes_unnoticed(scene, vehicle, ticks)
      and after_ticks(scene, vehicle, ticks) is some(visited)
      and after_ticks(scene, none, ticks) is some(alone) {
    identical(visited, alone)
  }

  if ticks > 0 {
    unnoticed_ticks(scene, vehicle, ticks - 1)
    if after_ticks(scene, none, ticks - 1) is some(now) { unnoticed_tick(now, vehicle) }
  }
}

proof fn unnoticed_tick(scene: Scene, vehicle: Vehicle) {
  claim if ticked(scene, vehicle) is some(visited)
      and ticked(scene, none) is some(alone)
      and every adult in scene.adults { not adult.senses().can_notice(scene.land, vehicle) } {
    identical(visited, alone)
  }
}

// Whether an adult can see, or hear, an animal of some species that has its head at a viewpoint.
spec fn perceives(land: Terrain, adult: Adult, species: Int, head: Viewpoint) -> Bool {
  senses = adult.senses()
  metres = distance(senses.eye.at, head.at)
  (metres <= senses.sight_range and land.is_clear(senses.eye, head))
    or (species == adult.species_id and metres <= senses.hearing_range)
}

spec fn only_calms_down(before: Adult, after: Adult) -> Bool {
  after.nerves.unease == max(before.nerves.unease - before.species.nerves.slow, 0)
    and after.nerves.run_ticks == max(before.nerves.run_ticks - 1, 0)
}

// Without the vehicle, an adult only calms down, unless it can see or hear another that's alarmed.
spec fn needs_a_source(land: Terrain, before: [Adult], index: Int, now: Adult) -> Bool {
  before.get(index) is some(was)
    and (only_calms_down(was, now) or any source, other in before {
      source != index
        and other.nerves.stance != :at_ease
        and perceives(land, was, other.species_id, other.senses().eye)
    })
}

// An adult that can't see or hear the vehicle is alarmed only by others that it can see or hear,
// whoever else has noticed the vehicle.
pub proof fn each_goes_by_its_own_senses(scene: Scene, vehicle: Vehicle, index: Int) {
  require 0 <= index < scene.adults.size

  claim if ticked(scene, vehicle) is some(next)
      and not scene.adults[index].senses().can_notice(scene.land, vehicle) {
    needs_a_source(scene.land, scene.adults, index, next.adults[index])
  }
}

spec fn stays_at_ease(scene: Scene, vehicle: Vehicle?, ticks: Int, index: Int) -> Bool {
  every done in 1..=ticks {
    if after_ticks(scene, vehicle, done) is some(now) {
      now.adults.get(index) is some(adult)
        and adult.nerves.stance == :at_ease
        and adult.diversion is none
    }
  }
}

spec fn is_spared(before: Scene, after: Scene, index: Int) -> Bool {
  before.adults.get(index) is some(was)
    and after.adults.get(index) is some(now)
    and (not was.loss.is_on_course()
      or (now.loss.is_on_course() and now.loss.total() == was.loss.total()))
}

// An adult that stays at ease, in a herd with no circle, loses nothing, wherever the vehicle is.
// It's still on course, as it was when it was added, so this holds for the next call too.
pub proof fn untroubled_adult_loses_nothing(
  scene: Scene,
  seconds: F64,
  vehicle: Vehicle?,
  index: Int,
) {
  require 0 <= index < scene.adults.size

  claim if advanced(scene, seconds, vehicle) is some(end)
      and wound_on(scene, seconds) is some((start, ticks))
      and stays_at_ease(start, vehicle, ticks, index) {
    is_spared(scene, end, index)
  }

  if wound_on(scene, seconds) is some((start, ticks)) {
    untroubled_ticks(start, vehicle, ticks, index)
  }
}

proof fn untroubled_ticks(scene: Scene, vehicle: Vehicle?, ticks: Int, index: Int) {
  require 0 <= index < scene.adults.size

  claim if after_ticks(scene, vehicle, ticks) is some(end)
      and stays_at_ease(scene, vehicle, ticks, index) {
    is_spared(scene, end, index)
  }

  if ticks > 0 { untroubled_ticks(scene, vehicle, ticks - 1, index) }
}

// An adult that's at ease never steps from outside into the circle that its herd's report gives.
pub proof fn adult_at_ease_keeps_out(scene: Scene, vehicle: Vehicle?, index: Int) {
  require 0 <= index < scene.adults.size

  claim if ticked(scene, vehicle) is some(next) {
    every report in next.herds() {
      if report.id == next.adults[index].herd {
        keeps_out(scene.adults[index], next.adults[index], report.circle)
      }
    }
  }
}

// A drive has the vehicle, if it's there, for each tick in turn.
spec fn after_driving(scene: Scene, drive: [Vehicle?], ticks: Int) -> Scene? {
  if ticks <= 0 { return scene }
  ticked(try after_driving(scene, drive, ticks - 1), try drive.get(ticks - 1))
}

fn photographed(scene: Scene, camera: Camera, subject: Int) -> Photo? {
  scene.photograph(camera, subject) catch _ { return none }
}

spec fn is_driven_off(scene: Scene?, index: Int) -> Bool {
  scene is some(now)
    and now.adults.get(index) is some(adult)
    and adult.activity is :fleeing | :retreating
}

// Whatever the vehicle does, an adult and its calves count as fleeing, and earn nothing, exactly if
// it was running or walking away in this tick or one of the 40 before.
pub proof fn flight_spoils_pictures(
  scene: Scene,
  drive: [Vehicle?],
  index: Int,
  camera: Camera,
  subject: Int,
) {
  require 0 <= index < scene.adults.size, drive.size <= 40

  claim if after_driving(scene, drive, drive.size) is some(end)
      and end.adults.get(index) is some(adult)
      and 0 <= subject - first_id(end.adults, index) <= adult.family.calves.size
      and photographed(end, camera, subject) is some(photo) {
    if any done in 0..=drive.size { is_driven_off(after_driving(scene, drive, done), index) } {
      photo.verdict == :subject_fleeing and photo.points == 0
    } else {
      drive.size < 40 or photo.verdict != :subject_fleeing
    }
  }

  pausing_ticks(scene, drive, drive.size, index)
}

// In a tick that it doesn't run or walk away in, an adult comes a tick nearer to having stopped.
spec fn pause_runs_out(before: Adult, after: Adult) -> Bool {
  after.nerves.stance is :fleeing | :retreating
    or after.nerves.ticks_to_stop == max(before.nerves.ticks_to_stop - 1, 0)
}

spec fn pauses_run_out(before: [Adult], after: [Adult]) -> Bool {
  after.size == before.size and every index, adult in after { pause_runs_out(before[index], adult) }
}

proof fn pausing_ticks(scene: Scene, drive: [Vehicle?], ticks: Int, index: Int) {
  require 0 <= index < scene.adults.size, 0 <= ticks <= longest_pause

  claim if after_driving(scene, drive, ticks) is some(end) {
    end.adults.get(index) is some(adult)
      and (adult.nerves.ticks_to_stop > longest_pause - ticks)
        == any done in 0..=ticks { is_driven_off(after_driving(scene, drive, done), index) }
  }

  if ticks > 0 { pausing_ticks(scene, drive, ticks - 1, index) }
}

// In a tick, unease falls by at most the species' slow pace, and rises by at most its quick one.
spec fn calm_comes_slowly(before: [Adult], after: [Adult]) -> Bool {
  after.size == before.size and every index, adult in after {
    pace = before[index].species.nerves
    identical(adult.species, before[index].species)
      and -pace.slow <= adult.nerves.unease - before[index].nerves.unease <= pace.quick
  }
}

// What a tick without the vehicle does to one adult. It runs less long than someone did, and unless
// someone is running, it either calms down or is well below someone else's unease.
spec fn settles(before: [Adult], index: Int, now: Adult) -> Bool {
  (now.nerves.run_ticks == 0
      or any other in before { now.nerves.run_ticks < other.nerves.run_ticks })
    and before.get(index) is some(was)
    and (now.nerves.unease <= max(was.nerves.unease - was.species.nerves.slow, 0)
      or any other in before {
        other.nerves.run_ticks > 0 or now.nerves.unease <= other.nerves.unease - percent
      })
}

spec fn alarm_dies_down(before: [Adult], after: [Adult]) -> Bool {
  every index, adult in after { settles(before, index, adult) }
}

spec fn have_wound_down(adults: [Adult], pace: Int, ticks: Int) -> Bool {
  every adult in adults {
    adult.species.nerves.slow >= pace
      and adult.nerves.run_ticks <= max(longest_run - ticks, 0)
      and adult.nerves.unease <= max(full - max(ticks - longest_run, 0) * pace, 0)
  }
}

// Once the vehicle has gone, nobody runs for more than six seconds. After that, the worst unease
// falls by at least `pace` in each tick, which may be the slowest species' pace, up to 1%.
pub proof fn calm_returns(scene: Scene, seconds: F64, pace: Int) {
  require 0 < pace <= percent, every adult in scene.adults { pace <= adult.species.nerves.slow }

  claim if advanced(scene, seconds, none) is some(end)
      and wound_on(scene, seconds) is some((_, ticks)) {
    every adult in end.adults {
      (ticks < longest_run or adult.activity != :fleeing)
        and ((ticks - longest_run) * pace < full
          or (adult.nerves.unease == 0 and adult.nerves.stance == :at_ease))
    }
  }

  if wound_on(scene, seconds) is some((start, ticks)) { calming_ticks(start, pace, ticks) }
}

proof fn calming_ticks(scene: Scene, pace: Int, ticks: Int) {
  require 0 < pace <= percent, every adult in scene.adults { pace <= adult.species.nerves.slow }

  claim if after_ticks(scene, none, ticks) is some(end) { have_wound_down(end.adults, pace, ticks) }

  if ticks > 0 { calming_ticks(scene, pace, ticks - 1) }
}
