// Sets what each adult is charged beside how far behind it really is. These are here, and not in
// tests/, since they reach into a scene for one adult's loss and nerves, or to keep its circle.

import math { tau }
import ./src/fixtures { bandback, cell_for, laid_out }
import ./src/level { tick_seconds }
import ./src/nerves { Nerves }
import ./src/space { point, unit }
import ./tests/support/checks { checked_tick }
import ./tests/support/rough { block_and_leave }
import ./tests/support/runs { ticks_in }
import ./tests/support/scenes { idling, scene_on, speeding, total_lost, with_animals }

// In seconds. The library measures the way by the map's cells.
const slack = 3.0

// The water is all that's east of x = 200, so ground that's gained shows in a pose's x.
fn river_herd(edit rng: Rng) -> Scene {
  land = laid_out(60, 100, 4.0, at => cell_for(if at.x > 200.0 { '~' } else { '.' }))
  scene = scene_on(land, rng.below(1000))
  watch_time = [12.0, 25.0, 40.0, 120.0][rng.below(4)]
  temperament = Temperament { ..bandback, watch_time, drink_time: 45.0 }
  with_animals(scene, temperament, point(140.0, 200.0), u16(rng.between(2, 6)))
}

// How much of a trip has been done, in seconds of walking and drinking. Once it's over, each tick
// still counts, so that one who's late falls further behind.
data Journey { done: F64 = 0.0, is_over: Bool = false }

// Returns how much was done in this tick.
fn Journey.follow(edit self, before: Pose, pose: Pose) -> F64 {
  walked = (pose.at.x - before.at.x) / bandback.walk_speed
  gained = if @is_over or pose.activity == :drinking { tick_seconds } else { walked }
  @done += gained
  if pose.thirst == 0.0 { @is_over = true }
  gained
}

// Returns how many seconds longer the walk to its place is than one straight to the water.
fn sideways(adult: Adult) -> F64 {
  place = adult.places.own else return 0.0
  (distance(adult.at(), place.at) - (place.at.x - adult.at().x)) / bandback.walk_speed
}

// One adult's trip, with and without the vehicle. The rest are in seconds.
data Comparison {
  usual: Journey,
  real: Journey,
  furthest_behind: F64 = 0.0,
  // What it has lost while staring, retreating or fleeing.
  held_back: F64 = 0.0,
  // Whether it was drinking when the vehicle came.
  was_drinking: Bool,
  // If so, the time that it has since spent neither drinking nor standing on watch.
  off_drink: F64 = 0.0,
  // Time that it has spent staring or on the move, when it would only have been waiting on watch.
  // That can be charged though it puts it no further behind: see the limits in README.md.
  off_watch: F64 = 0.0,
}

fn Comparison.follow(edit self, usual: (Pose, Pose), real: (Pose, Pose), extra_sideways: F64) {
  _ = @usual.follow(usual.0, usual.1)
  gained = @real.follow(real.0, real.1)
  @furthest_behind = max(@furthest_behind, @usual.done - @real.done + extra_sideways)
  if real.1.activity is :alert | :retreating | :fleeing { @held_back += tick_seconds - gained }

  if real.1.activity is :watching | :drinking { return }
  if @was_drinking { @off_drink += tick_seconds }
  if usual.1.activity == :watching and not @usual.is_over { @off_watch += tick_seconds }
}

// The vehicle comes while they're on their way or at the water, and stays for up to 40 s.
fn compare_trips(seed: Int) -> List<Comparison> {
  var rng = random.new(seed), alone = river_herd(edit rng)
  alone.advance(F64(rng.between(1, 80)))
  at = alone.poses()[0].at + unit(rng.float() * tau) * F64(rng.between(30, 80))
  vehicle = Vehicle { ..idling(min(at.x, 239.0), at.y), speed: F64(rng.below(2) * 5) }
  stay = ticks_in(1s) * rng.between(5, 40)

  var visited = copy alone
  var comparisons = alone.adults.map(adult => {
    trip = Journey { is_over: not adult.wants_water() }
    Comparison { usual: trip, real: trip, was_drinking: adult.activity == :drinking }
  })

  for ticks in 0..ticks_in(20m) {
    (usual_before, real_before) = (alone.poses(), visited.poses())
    alone.advance(tick_seconds)
    visited.advance(tick_seconds, if ticks < stay { some(vehicle) } else { none })
    (usual, real) = (alone.poses(), visited.poses())
    for id, edit adult in comparisons {
      if not adult.real.is_over {
        extra_sideways = sideways(visited.adults[id]) - sideways(alone.adults[id])
        adult.follow((usual_before[id], usual[id]), (real_before[id], real[id]), extra_sideways)
      }

      lost = visited.adults[id].loss.total().float_seconds()
      expect lost <= adult.furthest_behind + adult.off_watch + slack
      if adult.real.is_over { expect lost >= max(adult.held_back, adult.off_drink) - slack }
    }

    if comparisons.all(adult => adult.real.is_over) { return comparisons }
  }

  panic("they all drink")
}

test "each adult of a herd is charged what it was held back by, and no more than it was behind" (
  seed: Int,
) {
  _ = compare_trips(seed)
}

test "those trips have adults that are held up on watch, and others that are held up off it" {
  held =
    List.filled_by(12, compare_trips).flat_map(it => it.filter(adult => adult.held_back > 10.0))
  expect held.count(adult => adult.off_watch > 10.0) >= 5
  expect held.count(adult => adult.off_watch == 0.0) >= 5
}

// It's quick, so that a trip takes few ticks.
const trotter = Temperament { ..bandback, walk_speed: 5.0, calm_time: 3.0, drink_time: 1.0 }

// In seconds. A trotter covers about as much ground in this as a bandback does in `slack`.
const trotters_slack = 1.0

// Returns a scene whose one adult has just set out.
fn with_trotter(take scene: Scene, home: Point) -> Scene {
  scene = with_animals(scene, trotter, home, thirst: 1.0)
  scene.advance(tick_seconds)
  scene
}

// Returns how long it would take to finish its trip if it were calm from now on. That's found by
// letting it walk, so it owes nothing to how the library measures ground.
fn seconds_left(take scene: Scene) -> F64 {
  scene.adults[0] = Adult { ..scene.adults[0], nerves: Nerves.calm(), activity: :walking }
  var seconds = 0.0
  while scene.adults[0].wants_water() {
    scene.advance(tick_seconds)
    seconds += tick_seconds
  }

  seconds
}

// Keeps the vehicle at an offset from the adult for some ticks, and checks that it's charged no
// more than it was ever behind. Returns how many seconds late it finishes, and how many it's
// charged.
fn check_chase(take scene: Scene, offset: Point, stay: Int) -> (F64, F64) {
  usual = seconds_left(scene)
  var disturbed = List<(F64, Scene)>(), ticks = 0
  while scene.adults[0].wants_water() {
    at = scene.adults[0].at() + offset
    is_there = ticks < stay and scene.land.contains(at)
    scene.advance(tick_seconds, if is_there { some(speeding(at.x, at.y)) } else { none })
    ticks += 1
    if scene.adults[0].nerves.stance != :at_ease {
      disturbed.push((F64(ticks) * tick_seconds, scene))
    }
  }

  (delay, lost) = (F64(ticks) * tick_seconds - usual, total_lost(scene))
  at_least = lost - trotters_slack
  expect max(delay, 0.0) >= at_least
    or disturbed.any(((seconds, then)) => seconds + seconds_left(then) - usual >= at_least)
  (delay, lost)
}

fn check_wide_chase(seed: Int) {
  var rng = random.new(seed), cells = List.filled(7 * 7, cell_for('.'))
  cells[3 * 7 + 3] = cell_for('~')
  cell_size = F64(rng.between(30, 80))
  home = (point(3.5, 3.5) + unit(rng.float() * tau) * (1.0 + rng.float() * 2.0)) * cell_size
  scene = with_trotter(Scene.new(7, 7, cell_size, cells, seed), home)
  _ = check_chase(
    scene,
    unit(rng.float() * tau) * F64(rng.between(10, 90)),
    rng.below(ticks_in(8s)),
  )
}

test "on wide cells too, an adult is charged no more than it was behind" (seed: Int) {
  check_wide_chase(seed)
}

test "it walks back through the cell at a pool's corner" { check_wide_chase(38_654_705_764) }

test "the walk back over the plain is charged, whatever other water it passes" (seed: Int) {
  // It's at the first of two small pools, or nearly there, and is chased toward the second.
  var rng = random.new(seed), cells = List.filled(60 * 21, cell_for('.'))
  cells[2 * 60 + 8] = cell_for('~')
  (column, row) = (rng.between(30, 45), rng.between(2, 6))
  for offset in [0, 1, 60, 61] { cells[row * 60 + column + offset] = cell_for('~') }
  var scene = with_trotter(Scene.new(60, 21, 4.0, cells, seed), point(65.0, 10.0))
  while scene.adults[0].places.own is none { scene.advance(tick_seconds) }
  scene.advance(rng.float() * 3.5)

  behind_it = unit(rng.float() * 0.1) * -25.0
  (delay, lost) = check_chase(scene, behind_it, ticks_in(1s) * rng.between(4, 14))
  expect delay > 2.0 * slack
  expect lost >= delay - slack
}

// Herds keep their circles, as if the vehicle were still inside but troubled nobody.
fn tick_with_circles_kept(edit scene: Scene) {
  for edit adult in scene.adults {
    if edit adult.diversion is some(diversion) { diversion.clear_for = 0s }
  }

  checked_tick(edit scene, none)
}

test "nobody gets stuck on rough ground if herds go the whole way round" (seed: Int) {
  _ = block_and_leave(seed, tick_with_circles_kept)
}
