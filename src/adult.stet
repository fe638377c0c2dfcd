// One adult, with any calves at its heel: what it wants, and what it does about that in a tick.

import math { tau }
import random { Rng }
import ./alarm { Onlooker, Signal, shown_by }
import ./approach { Approach }
import ./awareness { Awareness }
import ./bank { Bank }
import ./circle { Circle }
import ./crowd { Footprint }
import ./escape { Escape, Threat }
import ./family { Body, Family, Heel, toward }
import ./level { Level, full, tick_seconds }
import ./loss { Loss, Progress }
import ./nerves { Cue, Nerves }
import ./pasture { Grazing, Pasture }
import ./patience { Diversion }
import ./picking { Places }
import ./senses { Senses, Sighting }
import ./space { Point, Viewpoint, direction, distance, unit }
import ./species { Species }
import ./terrain { Terrain }
import ./trip { Trip }
import ./way { Exit }

// What an animal is doing, for the game to draw.
pub type Activity =
  | grazing
  | walking
  | drinking
  // It's the lookout, and is standing with its head up.
  | watching
  // It has stopped what it was doing, to stare.
  | alert
  // It's walking away from the vehicle.
  | retreating
  // It's running from the vehicle, or with others who are.
  | fleeing

// How close to the water a calf has to be to drink, in metres.
const drinking_reach = 0.8

// How far short of a drink an animal waits, if it's on watch or has drunk already. That's 8 m from
// the water's edge.
const waiting_distance = 7.6

// In radians a second.
const scanning_rate = 0.2

// A mother wants this many times the room that other adults do.
const mothers_caution = 1.25

pub data Adult {
  // These say who it is.
  herd: Int,
  // The herd that it was added in, whose pasture it goes back to.
  origin: Int,
  species_id: Int,
  species: Species,

  // These are what it knows and feels.
  awareness: Awareness = Awareness {},
  nerves: Nerves = Nerves.calm(),
  thirst: Level,

  // These are what it means to do.
  grazing: Grazing,
  trip: Trip? = none,
  places: Places = Places {},
  // Each adult has a copy of its herd's, so the parts of a herd that splits all keep it.
  diversion: Diversion? = none,
  // What's left of its turn, if it's the lookout.
  watch_left: Duration? = none,

  // These are what it's doing, and what that has cost it.
  family: Family,
  activity: Activity = :grazing,
  course: Course? = none,
  loss: Loss = Loss.new(),
}

// All that an adult goes by as it moves.
pub data Surroundings {
  land: read Terrain,
  bank: read Bank,
  pasture: read Pasture,
  is_herd_after_water: Bool,
  // The way that its neighbours are crowding it.
  nudge: Point,
}

// Makes the family of an adult that's standing at a spot.
pub fn new_family(
  land: Terrain,
  species: Species,
  at: Point,
  calves: Size,
  edit rng: Rng,
) -> Family {
  Family.new(land, Body { at, heading: (rng.float() - 0.5) * tau }, calves, heel(species))
}

fn heel(species: Species) -> Heel {
  Heel {
    gap: min(species.temperament.height * 0.7, 2.0),
    speed: species.temperament.run_speed * 1.2,
    walk_speed: species.temperament.walk_speed,
  }
}

pub fn Adult.at(self) -> Point { @family.adult.at }

pub fn Adult.wants_water(self) -> Bool { @trip is not none }

pub fn Adult.is_lookout(self) -> Bool { @watch_left is not none }

pub fn Adult.circle(self) -> Circle? { @diversion?.way.circle }

pub fn Adult.is_in_circle(self) -> Bool { @circle() is some(circle) and circle.contains(@at()) }

pub fn Adult.is_home(self, land: Terrain, pasture: Pasture) -> Bool {
  @is_at_spot() or pasture.contains(land, @at())
}

pub fn Adult.footprint(self) -> Footprint {
  Footprint { at: @at(), radius: min(@species.temperament.height * 0.6, 1.5) }
}

// With its head down to eat or drink, it sees from lower down, and not as far.
pub fn Adult.senses(self) -> Senses {
  temperament = @species.temperament
  share = if @activity is :grazing | :drinking { 1.0 / 3.0 } else { 1.0 }
  Senses {
    eye: Viewpoint { at: @at(), height: temperament.height * share },
    sight_range: temperament.sight_range * share,
    hearing_range: temperament.hearing_range,
  }
}

pub fn Adult.signal(self, index: Int) -> Signal? {
  Signal { source: index, species: @species_id, head: @senses().eye, shown: try shown_by(@nerves) }
}

pub fn Adult.onlooker(self, index: Int) -> Onlooker {
  Onlooker { index, species: @species_id, trust: @species.temperament.trust, senses: @senses() }
}

// Takes in what it has noticed in this tick.
pub fn Adult.feel(edit self, sighting: Sighting?, borrowed: Cue?, now: Duration) {
  @awareness.take_in(sighting, @species.settle_time, now)
  familiarity = @awareness.known_parked.float_seconds() / @species.settle_time.float_seconds()
  caution = if @family.calves.is_empty() { 1.0 } else { mothers_caution }
  sensed = sighting.map(
    noticed => noticed.cue(@species.temperament.flight_distance * caution, familiarity)
  )
  @nerves.feel(@species.nerves, @thirst, sensed, borrowed)
}

// It's seen to run or to walk away exactly when its nerves tell it to.
pub spec fn Adult.acts_on_its_nerves(self) -> Bool {
  (@activity == :fleeing) == (@nerves.stance == :fleeing)
    and (@activity == :retreating) == (@nerves.stance == :retreating)
}

// Between two moments in one tick, an adult that's at ease and on course loses nothing, unless its
// herd is going round.
pub spec fn is_spared_if_at_ease(before: Adult, after: Adult) -> Bool {
  if before.loss.is_on_course() and after.nerves.stance == :at_ease and after.diversion is none {
    after.loss.is_on_course() and after.loss.total() == before.loss.total()
  } else {
    true
  }
}

// Between two moments in one tick, only alarm takes an adult from outside a circle to inside.
pub spec fn keeps_out(before: Adult, after: Adult, avoided: Circle?) -> Bool {
  circle = avoided else return true
  after.nerves.stance is :alert | :retreating | :fleeing
    or distance(circle.centre, before.at()) < circle.radius
    or not (distance(circle.centre, after.at()) < circle.radius)
}

// Does what its nerves and its thirst tell it to, for one tick.
pub fn Adult.act(edit self, around: Surroundings, edit rng: Rng) {
  claim @loss.total() >= (old @loss).total()
  claim @acts_on_its_nerves() and identical(@nerves, old @nerves)
  claim is_spared_if_at_ease(old self, self)
  claim keeps_out(old self, self, @circle())
  claim identical(@diversion, old @diversion) and @herd == old @herd
  claim @family.calves.size == old @family.calves.size

  from = @at()
  @carry_out(@task(around), around, edit rng)
  if @activity == :drinking {
    @thirst = max(@thirst - @species.thirst.quick, 0)
  } else {
    @thirst = min(@thirst + @species.thirst.slow, full)
  }

  trip = @trip else return
  @loss.count_tick(@progress(from), @approach(around))
  is_held_up = @activity is :alert | :retreating | :fleeing
  @trip = trip.after_tick(is_held_up, @thirst, @loss.on_this_trip)
  if @trip is none { @loss.end_trip(@thirst.ceil_div(@species.thirst.quick)) }
}

// Returns how it has spent this tick, which it began at `from`.
fn Adult.progress(self, from: Point) -> Progress {
  match @activity {
    :alert => :staring
    :retreating | :fleeing => :driven_off(from)
    :walking if @diversion is some(diversion) => :going_round(diversion.way.end)
    :walking => :walking
    :drinking | :watching | :grazing => :standing
  }
}

fn Adult.approach(self, around: Surroundings) -> Approach {
  from around

  Approach {
    land: around.land,
    bank: around.bank,
    at: @at(),
    walk_speed: @species.temperament.walk_speed,
    place: @places.own?.at,
    way_end: @diversion?.way.end,
  }
}

// What its nerves and its thirst tell it to do in a tick.
type Task = get_away | stare | seek_water | leave_circle | wait_for_herd | graze

// A walk that it has begun, and has to remember from one tick to the next, or it would dither.
pub type Course =
  | escaping(Escape)
  // It's going straight out of its herd's circle, since the shortest walk out was a dead end.
  | leaving(Exit)
  // The circle's edge has turned it aside as it makes room at the water. This is the way that it
  // last walked.
  | skirting(Point)

// A course is forgotten once the reason for it has gone, so that it can't steer a later walk.
fn Adult.keeps_course(self, task: Task) -> Bool {
  match @course {
    none => false
    some(:escaping(_)) => task == :get_away
    // It's kept through a stare, since a new walk out could go another 5 m toward the vehicle.
    some(:leaving(_)) => task != :get_away and @is_in_circle()
    some(:skirting(_)) => task == :wait_for_herd
  }
}

pub fn Adult.exit(self) -> Exit? {
  if @course is some(:leaving(exit)) { exit } else { none }
}

fn Adult.task(self, around: Surroundings) -> Task {
  match @nerves.stance {
    :fleeing | :retreating => :get_away
    :alert => :stare
    :wary if @wants_water() => :stare
    :at_ease if @wants_water() => :seek_water
    :at_ease | :wary if @is_in_circle() => :leave_circle
    :at_ease | :wary if around.is_herd_after_water => :wait_for_herd
    :at_ease | :wary => :graze
  }
}

fn Adult.carry_out(edit self, task: Task, around: Surroundings, edit rng: Rng) {
  if not @keeps_course(task) { @course = none }
  match task {
    :get_away => @get_away(around)
    :stare => @stand(around, :alert, -@nerves.away)
    :seek_water => @seek_water(around)
    :leave_circle => @go_round(around)
    :wait_for_herd => @wait_for_herd(around)
    :graze => @graze(around, edit rng)
  }
}

fn Adult.get_away(edit self, around: Surroundings) {
  is_running = @nerves.stance == :fleeing
  @activity = if is_running { :fleeing } else { :retreating }
  speed = if is_running { @species.temperament.run_speed } else { @species.temperament.walk_speed }
  threat = Threat { away: @nerves.away, vehicle: @awareness.vehicle_at() }

  var escape = if @course.take() is some(:escaping(begun)) { begun } else { Escape.new() }
  step = escape.step(around.land, @family.adult, speed, threat, around.nudge)
  @course = :escaping(escape)
  @move(around, step.to, step.facing)
}

fn Adult.seek_water(edit self, around: Surroundings) {
  claim keeps_out(old self, self, @circle()) and @activity is not :fleeing | :retreating

  if @is_lookout() and @is_about_to_drink(around) { return @rest(around) }

  place = @places.own else return @walk_to_bank(around)
  if @at() != place.at { return @walk(around, _ => place.at) }
  @activity = :drinking
  @family.move(around.land, @at(), place.facing, heel(@species), @places.calves)
}

fn Adult.is_about_to_drink(self, around: Surroundings) -> Bool {
  approach = @approach(around)
  if @diversion is none {
    return approach.metres_to_any_drink(@at()) < waiting_distance
  }

  approach.metres_to_new_bank() is some(metres) and metres < waiting_distance
}

fn Adult.walk_to_bank(edit self, around: Surroundings) {
  if @diversion is not none { return @go_round(around) }
  @walk(around, from => around.bank.route.waypoint(around.land, from))
}

// It doesn't swerve to where there's no way on.
fn Adult.go_round(edit self, around: Surroundings) {
  claim keeps_out(old self, self, @circle()) and @activity is not :fleeing | :retreating

  way = copy @diversion?.way else panic("its herd has a circle")
  walk = way.walk_from(around.land, @at(), @exit())
  if walk.exit is some(exit) { @course = :leaving(exit) }
  @walk(around, from => walk.waypoint(around.land, from) else from)
}

// It makes room at the water for the others.
fn Adult.wait_for_herd(edit self, around: Surroundings) {
  claim keeps_out(old self, self, @circle()) and @activity is not :fleeing | :retreating

  has_made_room = @approach(around).metres_to_any_drink(@at()) >= waiting_distance
  if has_made_room or @is_at_spot() { return @rest(around) }
  circle = @circle() else return @walk_to_spot(around)

  // Its herd has no way home yet, and may find none.
  homeward = around.pasture.waypoint(around.land, @at(), @grazing.spot)
  goal = circle.skirt(@at(), homeward) else return @rest(around)

  // The usual way knows nothing of the circle, and may lead back from where the edge has taken it.
  ahead = direction(@at(), goal)
  turns_back = @course is some(:skirting(last)) and last.dot(ahead) < 0.0
  if turns_back or not around.land.can_walk(@at(), goal) { return @rest(around) }
  if @course is some(:skirting(_)) or goal != homeward { @course = :skirting(ahead) }
  spot = @grazing.spot
  @walk(around, from => {
    circle.skirt(from, around.pasture.waypoint(around.land, from, spot)) else goal
  })
}

fn Adult.graze(edit self, around: Surroundings, edit rng: Rng) {
  claim keeps_out(old self, self, @circle()) and @activity is not :fleeing | :retreating

  if not @is_at_spot() { return @walk_to_spot(around) }

  @rest(around)
  @grazing.pass_tick(around.land, around.pasture, edit rng)
}

fn Adult.walk_to_spot(edit self, around: Surroundings) {
  spot = @grazing.spot
  way = @diversion?.way
    else return @walk(around, from => around.pasture.waypoint(around.land, from, spot))
  if way.can_walk(around.land, @at(), spot) { return @walk(around, _ => spot) }

  // The way ends in the middle of the pasture, and the circle may cover some of the rest.
  if not way.can_walk(around.land, way.end, spot) { @grazing.spot = way.end }
  @go_round(around)
}

// It has to come close to begin grazing, but can then be nudged aside without walking back.
fn Adult.is_at_spot(self) -> Bool {
  distance(@at(), @grazing.spot)
    <= @species.temperament.height * if @activity == :walking { 1.5 } else { 3.0 }
}

fn Adult.stride(self) -> F64 { @species.temperament.walk_speed * tick_seconds }

// Once it's outside its herd's circle, it stays outside.
fn Adult.can_walk(self, land: Terrain, from: Point, to: Point) -> Bool {
  if @diversion is some(diversion) and not diversion.way.circle.contains(from) {
    diversion.way.can_walk(land, from, to)
  } else {
    land.can_walk(from, to)
  }
}

// It swerves round its neighbours where there's room, but they never stop it from arriving.
fn Adult.walk(edit self, around: Surroundings, goal_from: fn(Point) -> Point) {
  claim keeps_out(old self, self, @circle())

  @activity = :walking
  goal = goal_from(@at())
  speed = @species.temperament.walk_speed
  ahead = direction(@at(), goal)
  reach = max(@stride(), 1.0)
  swerved = toward(@at(), @at() + (ahead + around.nudge * 0.7) * reach, speed)

  // If a swerve ended where its way leads back, the next step could undo it, again and again.
  can_swerve = distance(@at(), goal) > reach
    and @can_walk(around.land, @at(), swerved)
    and (around.nudge.length() == 0.0
      or (@can_walk(around.land, swerved, goal)
        and (swerved - @at()).dot(goal_from(swerved) - swerved) > 0.0))

  to = if can_swerve { swerved } else { toward(@at(), goal, speed) }
  @move(around, to, to - @at())
}

// A lookout turns slowly as it scans the plain, while the others eat.
fn Adult.rest(edit self, around: Surroundings) {
  if @is_lookout() {
    @stand(around, :watching, unit(@family.adult.heading + scanning_rate * tick_seconds))
  } else {
    @stand(around, :grazing, @family.adult.facing())
  }
}

// It shuffles aside if it's crowded. A lookout doesn't, or with short turns it could be pushed back
// from the water as fast as it got there.
fn Adult.stand(edit self, around: Surroundings, activity: Activity, facing: Point) {
  claim keeps_out(old self, self, @circle())

  @activity = activity

  // A shuffle is slower than a walk, or a crowd could keep a slow animal walking on the spot.
  shuffle_speed = if @is_lookout() { 0.0 } else { min(0.3, @species.temperament.walk_speed * 0.9) }
  @move(around, @at() + around.nudge * shuffle_speed * tick_seconds, facing)
}

// Every step comes through here, so that none ends in the water or in a rock, and only alarm takes
// it into its herd's circle.
fn Adult.move(edit self, around: Surroundings, to: Point, facing: Point) {
  claim keeps_out(old self, self, @circle())

  is_barred = @nerves.stance is :at_ease | :wary
    and @circle() is some(circle)
    and circle.contains(to)
    and not circle.contains(@at())
  allowed = if around.land.can_walk(@at(), to) and not is_barred { to } else { @at() }
  @family.move(around.land, allowed, facing, heel(@species))
}

// A calf does what its mother does, as far as it can from where it's standing.
pub fn Adult.calf_activity(self, land: Terrain, calf: Body) -> Activity {
  match @activity {
    :alert | :retreating | :fleeing | :walking => @activity
    :drinking if calf.speed > 0.0 => :walking
    :drinking if @is_calf_at_water(land, calf.at) => :drinking
    :drinking | :grazing | :watching => if calf.speed > 0.5 { :walking } else { :grazing }
  }
}

fn Adult.is_calf_at_water(self, land: Terrain, calf: Point) -> Bool {
  @places.calves.any(place => place.at == calf)
    or (land.water_edge(calf) is some(edge) and distance(calf, edge) <= drinking_reach)
}
