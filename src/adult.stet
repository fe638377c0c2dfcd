// One adult, with any calves at its heel: what it is, and the steps of its tick. conduct.stet picks
// what it does and where it goes, and moving.stet takes the step.

part conduct, moving

import math { tau }
import random { Rng }
import ./alarm { Onlooker, Signal, shown_by }
import ./approach { Approach }
import ./awareness { Awareness }
import ./bank { Bank }
import ./circle { Circle }
import ./crowd { Footprint }
import ./escape { Escape, Threat }
import ./family { Body, Family, Heel, toward }
import ./level { Level, full, tick_seconds }
import ./loss { Loss, Progress }
import ./nerves { Cue, Nerves }
import ./pasture { Grazing, Pasture }
import ./patience { Diversion }
import ./picking { Places }
import ./senses { Senses, Sighting }
import ./space { Point, Viewpoint, direction, distance, unit }
import ./species { Species }
import ./terrain { Terrain }
import ./trip { Trip }
import ./way { Exit }

// What an animal is doing, for the game to draw.
pub type Activity =
  | grazing
  | walking
  | drinking
  // It's the lookout, and is standing with its head up.
  | watching
  // It has stopped what it was doing, to stare.
  | alert
  // It's walking away from the vehicle.
  | retreating
  // It's running from the vehicle, or with others who are.
  | fleeing

// How close to the water a calf has to be to drink, in metres.
const drinking_reach = 0.8

// A mother wants this many times the room that other adults do.
const mothers_caution = 1.25

pub data Adult {
  // These say who it is.
  herd: Int,
  // The herd that it was added in, whose pasture it goes back to.
  origin: Int,
  species_id: Int,
  species: Species,

  // These are what it knows and feels.
  awareness: Awareness = Awareness {},
  nerves: Nerves = Nerves.calm(),
  thirst: Level,

  // These are what it means to do.
  grazing: Grazing,
  trip: Trip? = none,
  places: Places = Places {},
  // Each adult has a copy of its herd's, so the parts of a herd that splits all keep it.
  diversion: Diversion? = none,
  // What's left of its turn, if it's the lookout.
  watch_left: Duration? = none,

  // These are what it's doing, and what that has cost it.
  family: Family,
  activity: Activity = :grazing,
  course: Course? = none,
  loss: Loss = Loss.new(),
}

// All that an adult goes by as it moves.
pub data Surroundings {
  land: read Terrain,
  bank: read Bank,
  pasture: read Pasture,
  is_herd_after_water: Bool,
  // The way that its neighbours are crowding it.
  nudge: Point,
}

// Makes the family of an adult that's standing at a spot.
pub fn new_family(
  land: Terrain,
  species: Species,
  at: Point,
  calves: Size,
  edit rng: Rng,
) -> Family {
  Family.new(land, Body { at, heading: (rng.float() - 0.5) * tau }, calves, heel(species))
}

fn heel(species: Species) -> Heel {
  Heel {
    gap: min(species.temperament.height * 0.7, 2.0),
    speed: species.temperament.run_speed * 1.2,
    walk_speed: species.temperament.walk_speed,
  }
}

pub fn Adult.at(self) -> Point { @family.adult.at }

pub fn Adult.wants_water(self) -> Bool { @trip is not none }

pub fn Adult.is_lookout(self) -> Bool { @watch_left is not none }

pub fn Adult.circle(self) -> Circle? { @diversion?.way.circle }

pub fn Adult.is_in_circle(self) -> Bool { @circle() is some(circle) and circle.contains(@at()) }

pub fn Adult.is_home(self, land: Terrain, pasture: Pasture) -> Bool {
  @is_at_spot() or pasture.contains(land, @at())
}

pub fn Adult.footprint(self) -> Footprint {
  Footprint { at: @at(), radius: min(@species.temperament.height * 0.6, 1.5) }
}

// With its head down to eat or drink, it sees from lower down, and not as far.
pub fn Adult.senses(self) -> Senses {
  temperament = @species.temperament
  share = if @activity is :grazing | :drinking { 1.0 / 3.0 } else { 1.0 }
  Senses {
    eye: Viewpoint { at: @at(), height: temperament.height * share },
    sight_range: temperament.sight_range * share,
    hearing_range: temperament.hearing_range,
  }
}

pub fn Adult.signal(self, index: Int) -> Signal? {
  Signal { source: index, species: @species_id, head: @senses().eye, shown: try shown_by(@nerves) }
}

pub fn Adult.onlooker(self, index: Int) -> Onlooker {
  Onlooker { index, species: @species_id, trust: @species.temperament.trust, senses: @senses() }
}

// Takes in what it has noticed in this tick.
pub fn Adult.feel(edit self, sighting: Sighting?, borrowed: Cue?, now: Duration) {
  claim identical(self, Adult { ..old self, awareness: @awareness, nerves: @nerves })

  @awareness.take_in(sighting, @species.settle_time, now)
  familiarity = @awareness.known_parked.float_seconds() / @species.settle_time.float_seconds()
  caution = if @family.calves.is_empty() { 1.0 } else { mothers_caution }
  sensed = sighting.map(
    noticed => noticed.cue(@species.temperament.flight_distance * caution, familiarity)
  )
  @nerves.feel(@species.nerves, @thirst, sensed, borrowed)
}

// It's seen to run or to walk away exactly when its nerves tell it to.
pub spec fn Adult.acts_on_its_nerves(self) -> Bool {
  (@activity == :fleeing) == (@nerves.stance == :fleeing)
    and (@activity == :retreating) == (@nerves.stance == :retreating)
}

// Between two moments in one tick, an adult that's at ease and on course loses nothing, unless its
// herd is going round.
pub spec fn is_spared_if_at_ease(before: Adult, after: Adult) -> Bool {
  if before.loss.is_on_course() and after.nerves.stance == :at_ease and after.diversion is none {
    after.loss.is_on_course() and after.loss.total() == before.loss.total()
  } else {
    true
  }
}

// Between two moments in one tick, only alarm takes an adult from outside a circle to inside.
pub spec fn keeps_out(before: Adult, after: Adult, avoided: Circle?) -> Bool {
  circle = avoided else return true
  after.nerves.stance is :alert | :retreating | :fleeing
    or distance(circle.centre, before.at()) < circle.radius
    or not (distance(circle.centre, after.at()) < circle.radius)
}

// Does what its nerves and its thirst tell it to, for one tick.
pub fn Adult.act(edit self, around: Surroundings, edit rng: Rng) {
  claim @loss.total() >= (old @loss).total()
  claim @acts_on_its_nerves() and identical(@nerves, old @nerves)
  claim is_spared_if_at_ease(old self, self)
  claim keeps_out(old self, self, @circle())
  claim identical(@diversion, old @diversion) and @herd == old @herd
  claim @family.calves.size == old @family.calves.size

  from = @at()
  @carry_out(@task(around), around, edit rng)
  if @activity == :drinking {
    @thirst = max(@thirst - @species.thirst.quick, 0)
  } else {
    @thirst = min(@thirst + @species.thirst.slow, full)
  }

  if @wants_water() { @loss.count_tick(@progress(from), @approach(around)) }
  @review_trip()
}

// Moves any trip on by a tick, and settles its loss if that ends it.
fn Adult.review_trip(edit self) {
  trip = @trip else return
  is_held_up = @activity is :alert | :retreating | :fleeing
  @trip = trip.after_tick(is_held_up, @thirst, @loss.on_this_trip)
  if @trip is none { @loss.end_trip(@thirst.ceil_div(@species.thirst.quick)) }
}

// Returns how it has spent this tick, which it began at `from`.
fn Adult.progress(self, from: Point) -> Progress {
  match @activity {
    :alert => :staring
    :retreating | :fleeing => :driven_off(from)
    :walking if @diversion is some(diversion) => :going_round(diversion.way.end)
    :walking => :walking
    :drinking | :watching | :grazing => :standing
  }
}

fn Adult.approach(self, around: Surroundings) -> Approach {
  from around

  Approach {
    land: around.land,
    bank: around.bank,
    at: @at(),
    walk_speed: @species.temperament.walk_speed,
    place: @places.own?.at,
    way_end: @diversion?.way.end,
  }
}

// A calf does what its mother does, as far as it can from where it's standing.
pub fn Adult.calf_activity(self, land: Terrain, calf: Body) -> Activity {
  match @activity {
    :alert | :retreating | :fleeing | :walking => @activity
    :drinking if calf.speed > 0.0 => :walking
    :drinking if @is_calf_at_water(land, calf.at) => :drinking
    :drinking | :grazing | :watching => if calf.speed > 0.5 { :walking } else { :grazing }
  }
}

fn Adult.is_calf_at_water(self, land: Terrain, calf: Point) -> Bool {
  @places.calves.any(place => place.at == calf)
    or (land.water_edge(calf) is some(edge) and distance(calf, edge) <= drinking_reach)
}
