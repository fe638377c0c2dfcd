// The drinking time that one adult has lost to the vehicle. It's kept for each adult and not for
// each herd, so that it goes with the adult when herds split or join.
//
// Ground is measured by how long it takes to walk, and `walk_left` is that time for the rest of a
// trip. All of a tick's charge starts from `count_tick`.

import ./approach { Approach }
import ./level { tick }
import ./space { Point, distance }

// How one tick of a trip to the water was spent.
pub type Progress =
  | staring
  // It walked away or ran, from this point.
  | driven_off(Point)
  // It's drinking, or standing on watch.
  | standing
  | walking
  // It walked on a way round that ends at this point.
  | going_round(Point)

pub type Loss {
  on_earlier_trips: Duration = 0s,
  // The furthest behind that it has been on this trip.
  pub readonly on_this_trip: Duration = 0s,
  // How far it's behind an undisturbed trip, which is negative if it's ahead. Ground that it has to
  // walk back over is added as it walks.
  behind: Duration = 0s,
  // It has one from when it's held up or starts round, until it has made up the ground that it
  // lost.
  setback: Setback? = none,
  // These three only serve to measure `walk_left`.
  //
  // How much further its place was than the nearest water before its setback, as on a crowded bank.
  // It had that to walk anyway, so `walk_left` leaves it out.
  extra_to_place: Duration? = none,
  // The furthest that it has come along its usual way, until it picks a place or starts round.
  furthest: Mark? = none,
  // The rest of its walk, closely measured, while it's walking back from a way round.
  short_way_left: Duration? = none,
}
  claim @on_this_trip >= max(@behind, 0s)
  claim every method { @total() >= (old self).total() }

// `free_walk` is what's left of the walk that it had to do anyway. Any more is the vehicle's doing.
data Setback { free_walk: Duration, has_gone_round: Bool }

// A point on a trip, and how long the walk from there seemed by the cells.
data Mark { at: Point, walk_left: Duration }

pub fn Loss.new() -> Loss { Loss {} }

pub fn Loss.total(self) -> Duration { @on_earlier_trips + @on_this_trip }

// It isn't held up, and has no ground to walk back over.
pub spec fn Loss.is_on_course(self) -> Bool { @setback is none }

// Counts any time that was lost or saved in a tick. `approach` is as the tick has left it.
pub fn Loss.count_tick(edit self, progress: Progress, approach: Approach) {
  claim charges_furthest_behind(old self, self) and @behind <= old @behind + tick
  claim if progress is :staring { @behind == old @behind + tick }
  claim if progress is :standing | :walking and (old self).is_on_course() {
    @behind == old @behind and @is_on_course()
  }

  to_water = approach.time_to_walk(approach.metres_to_any_drink(approach.at))
  to_place = approach.place.map(place => approach.time_to_walk(distance(approach.at, place)))
  walk_left = if to_place is some(walk) and @extra_to_place is some(extra) {
    walk - extra
  } else {
    to_water
  }

  @short_way_left = if progress is :walking { @measure_short_way(approach) } else { none }
  match progress {
    :staring => @count_hold_up(walk_left)
    :driven_off(from) => {
      // Ground that's gained toward any water is credited. If that wasn't toward its place, the
      // walk back is longer by as much.
      before = approach.time_to_walk(approach.metres_to_any_drink(from))
      @gain_ground(before, min(to_water, walk_left))
      @count_hold_up(walk_left)
    }
    :standing => @count_standing(walk_left)
    :walking => @count_step(@short_way_left else walk_left)
    :going_round(end) => {
      @remeasure_free_walk(approach)
      @count_step_round(@measure_way_round(approach, walk_left, end))
    }
  }

  @mark_furthest(approach, walk_left)
  @note_extra_to_place(approach, to_place, to_water)
}

// An animal that gives up also falls behind by the time that it would still have spent drinking.
pub fn Loss.end_trip(edit self, ticks_undrunk: Size) {
  claim @total()
    == old @on_earlier_trips + max(old @on_this_trip, old @behind + tick * ticks_undrunk)

  // Nothing that was saved passes to the next trip.
  claim @on_this_trip == 0s and @behind == 0s and @setback is none

  @fall_behind(tick * ticks_undrunk)

  // A mark is left only by one that gave up on its way, and serves until the next trip makes one.
  self = Loss { on_earlier_trips: @total(), furthest: @furthest }
}

// The trainee is charged only when it's further behind than it has yet been on this trip.
spec fn charges_furthest_behind(before: Loss, after: Loss) -> Bool {
  after.on_this_trip == max(before.on_this_trip, after.behind)
    and after.on_earlier_trips == before.on_earlier_trips
}

// Takes account of one step of a retreat or a flight. Ground that only makes up for a setback saves
// nothing here, since the walk back over it hasn't been counted.
fn Loss.gain_ground(edit self, walk_left_before: Duration, walk_left: Duration) {
  claim @total() == (old self).total() and @on_this_trip == old @on_this_trip
  claim @behind
    == old @behind - max((old @setback?.free_walk else walk_left_before) - walk_left, 0s)

  free_walk = @setback?.free_walk else walk_left_before
  @behind -= max(free_walk - walk_left, 0s)
  @set_free_walk(min(free_walk, walk_left))
}

// It falls behind, and will have to get back as near to its drink as it has been.
fn Loss.count_hold_up(edit self, walk_left: Duration) {
  claim @behind == old @behind + tick and charges_furthest_behind(old self, self)
  claim @setback?.free_walk == some(min(old @setback?.free_walk else walk_left, walk_left))

  @set_free_walk(min(@setback?.free_walk else walk_left, walk_left))
  @fall_behind(tick)
}

// Every step back is counted.
fn Loss.count_step(edit self, walk_left: Duration) {
  claim charges_furthest_behind(old self, self)
  claim if old @setback is some(setback) and walk_left > setback.free_walk {
    @behind == old @behind + tick and @setback == some(setback)
  } else {
    @behind == old @behind and @setback is none
  }

  if @is_free(walk_left) { @setback = none } else { @fall_behind(tick) }
}

// A turn on watch neither adds to a walk back nor ends it.
fn Loss.count_standing(edit self, walk_left: Duration) {
  claim identical(self, Loss { ..old self, setback: @setback })
  claim if old @setback is some(setback) and walk_left > setback.free_walk {
    @setback == some(setback)
  } else {
    @setback is none
  }

  if @is_free(walk_left) { @setback = none }
}

// A tick's walk round a circle is free if it leaves the animal nearer to the water than the rest of
// its free walk, and then uses up a tick of that. So just the extra is charged, without measuring
// the way round, which may change before it ends.
fn Loss.count_step_round(edit self, walk_left: Duration) {
  spec owed = old @setback?.free_walk else walk_left

  claim if walk_left < owed {
    @behind == old @behind and @setback?.free_walk == some(owed - tick)
  }

  claim if walk_left >= owed {
    @behind == old @behind + tick and @setback?.free_walk == some(owed)
  }

  // Nothing is charged before it has been walked.
  claim @total() <= (old self).total() + tick
  claim charges_furthest_behind(old self, self)

  var free_walk = @setback?.free_walk else walk_left
  if walk_left < free_walk { free_walk -= tick } else { @fall_behind(tick) }
  @setback = Setback { free_walk, has_gone_round: true }
}

fn Loss.fall_behind(edit self, time: Duration) {
  @behind += time
  @on_this_trip = max(@on_this_trip, @behind)
}

// Returns whether a walk is no longer than it had to do anyway.
fn Loss.is_free(self, walk_left: Duration) -> Bool {
  walk_left <= (@setback?.free_walk else walk_left)
}

fn Loss.has_gone_round(self) -> Bool { @setback?.has_gone_round else false }

fn Loss.set_free_walk(edit self, free_walk: Duration) {
  @setback = Setback { free_walk, has_gone_round: @has_gone_round() }
}

fn Loss.mark_furthest(edit self, approach: Approach, walk_left: Duration) {
  claim identical(self, Loss { ..old self, furthest: @furthest })

  if approach.way_end is not none or @has_gone_round() or not @is_free(walk_left) { return }
  @furthest = if approach.place is none { Mark { at: approach.at, walk_left } } else { none }
}

// Errors in the route by the cells cancel out on a walk back, but not on another way. So as it
// starts round, the walk from its mark is measured again. Ground gained since then stays gained.
fn Loss.remeasure_free_walk(edit self, approach: Approach) {
  claim identical(self, Loss { ..old self, setback: @setback, furthest: none })

  mark = @furthest.take() else return
  metres = approach.metres_as_walked(mark.at) else return
  error = mark.walk_left - approach.time_to_walk(metres)
  @set_free_walk((@setback?.free_walk else mark.walk_left) - error)
}

// Returns the least that one who's going round has left to walk.
fn Loss.measure_way_round(self, approach: Approach, walk_left: Duration, end: Point) -> Duration {
  least = min(walk_left, approach.time_to_walk(distance(approach.at, end)))

  // It may yet turn off to the nearest water, and what's charged isn't given back. So a step that's
  // within a cell of being free, by the route there, is judged by a straight line too.
  at_best = walk_left - approach.time_to_walk(approach.land.cell_size)
  if approach.place is none and @is_free(at_best) and not @is_free(least) {
    min(least, approach.time_to_walk(approach.metres_as_crow_flies()))
  } else {
    least
  }
}

// The free walk of one that has gone round was measured closely, so the short way that's set
// against it has to be too. That's slow, so it's done once and then counted down.
fn Loss.measure_short_way(self, approach: Approach) -> Duration? {
  if not @has_gone_round() { return none }
  if @short_way_left is some(left) { return left - tick }
  if approach.place is not none { return none }
  approach.time_to_walk(try approach.metres_as_walked(approach.at))
}

// What a setback adds to the extra is the vehicle's doing, but one that was held up before it had
// picked a place keeps the first extra that it has.
fn Loss.note_extra_to_place(
  edit self,
  approach: Approach,
  to_place: Duration?,
  to_water: Duration,
) {
  claim identical(self, Loss { ..old self, extra_to_place: @extra_to_place })

  if @setback is not none and @extra_to_place is not none { return }

  // Passing water that's in the circle is no crowd's doing.
  to_bank = approach.metres_to_new_bank().map(metres => approach.time_to_walk(metres)) else to_water
  @extra_to_place = to_place.map(walk => walk - to_bank)
}
