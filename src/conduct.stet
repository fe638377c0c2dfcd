// What an adult does in a tick, and where that takes it.

part of adult

// How far short of a drink an animal waits, if it's on watch or has drunk already. That's 8 m from
// the water's edge.
const waiting_distance = 7.6

// What its nerves and its thirst tell it to do in a tick.
type Task = get_away | stare | seek_water | leave_circle | wait_for_herd | graze

// A walk that it has begun, and has to remember from one tick to the next, or it would dither.
pub type Course =
  | escaping(Escape)
  // It's going straight out of its herd's circle, since the shortest walk out was a dead end.
  | leaving(Exit)
  // The circle's edge has turned it aside as it makes room at the water. This is the way that it
  // last walked.
  | skirting(Point)

// A course is forgotten once the reason for it has gone, so that it can't steer a later walk.
fn Adult.keeps_course(self, task: Task) -> Bool {
  match @course {
    none => false
    some(:escaping(_)) => task == :get_away
    // It's kept through a stare, since a new walk out could go another 5 m toward the vehicle.
    some(:leaving(_)) => task != :get_away and @is_in_circle()
    some(:skirting(_)) => task == :wait_for_herd
  }
}

pub fn Adult.exit(self) -> Exit? {
  if @course is some(:leaving(exit)) { exit } else { none }
}

fn Adult.task(self, around: Surroundings) -> Task {
  match @nerves.stance {
    :fleeing | :retreating => :get_away
    :alert => :stare
    :wary if @wants_water() => :stare
    :at_ease if @wants_water() => :seek_water
    :at_ease | :wary if @is_in_circle() => :leave_circle
    :at_ease | :wary if around.is_herd_after_water => :wait_for_herd
    :at_ease | :wary => :graze
  }
}

fn Adult.carry_out(edit self, task: Task, around: Surroundings, edit rng: Rng) {
  if not @keeps_course(task) { @course = none }
  match task {
    :get_away => @get_away(around)
    :stare => @stand(around, :alert, -@nerves.away)
    :seek_water => @seek_water(around)
    :leave_circle => @go_round(around)
    :wait_for_herd => @wait_for_herd(around)
    :graze => @graze(around, edit rng)
  }
}

fn Adult.get_away(edit self, around: Surroundings) {
  is_running = @nerves.stance == :fleeing
  @activity = if is_running { :fleeing } else { :retreating }
  speed = if is_running { @species.temperament.run_speed } else { @species.temperament.walk_speed }
  threat = Threat { away: @nerves.away, vehicle: @awareness.vehicle_at() }

  var escape = if @course.take() is some(:escaping(begun)) { begun } else { Escape.new() }
  step = escape.step(around.land, @family.adult, speed, threat, around.nudge)
  @course = :escaping(escape)
  @move(around, step.to, step.facing)
}

fn Adult.seek_water(edit self, around: Surroundings) {
  claim keeps_out(old self, self, @circle()) and @activity is not :fleeing | :retreating

  if @is_lookout() and @is_about_to_drink(around) { return @rest(around) }

  place = @places.own else return @walk_to_bank(around)
  if @at() != place.at { return @walk(around, _ => place.at) }
  @activity = :drinking
  @family.move(around.land, @at(), place.facing, heel(@species), @places.calves)
}

fn Adult.is_about_to_drink(self, around: Surroundings) -> Bool {
  approach = @approach(around)
  if @diversion is none {
    return approach.metres_to_any_drink(@at()) < waiting_distance
  }

  approach.metres_to_new_bank() is some(metres) and metres < waiting_distance
}

fn Adult.walk_to_bank(edit self, around: Surroundings) {
  if @diversion is not none { return @go_round(around) }
  @walk(around, from => around.bank.route.waypoint(around.land, from))
}

// It doesn't swerve to where there's no way on.
fn Adult.go_round(edit self, around: Surroundings) {
  claim keeps_out(old self, self, @circle()) and @activity is not :fleeing | :retreating

  way = copy @diversion?.way else panic("its herd has a circle")
  walk = way.walk_from(around.land, @at(), @exit())
  if walk.exit is some(exit) { @course = :leaving(exit) }
  @walk(around, from => walk.waypoint(around.land, from) else from)
}

// It makes room at the water for the others.
fn Adult.wait_for_herd(edit self, around: Surroundings) {
  claim keeps_out(old self, self, @circle()) and @activity is not :fleeing | :retreating

  has_made_room = @approach(around).metres_to_any_drink(@at()) >= waiting_distance
  if has_made_room or @is_at_spot() { return @rest(around) }
  circle = @circle() else return @walk_to_spot(around)

  // Its herd has no way home yet, and may find none.
  homeward = around.pasture.waypoint(around.land, @at(), @grazing.spot)
  goal = circle.skirt(@at(), homeward) else return @rest(around)

  // The usual way knows nothing of the circle, and may lead back from where the edge has taken it.
  ahead = direction(@at(), goal)
  turns_back = @course is some(:skirting(last)) and last.dot(ahead) < 0.0
  if turns_back or not around.land.can_walk(@at(), goal) { return @rest(around) }
  if @course is some(:skirting(_)) or goal != homeward { @course = :skirting(ahead) }
  spot = @grazing.spot
  @walk(around, from => {
    circle.skirt(from, around.pasture.waypoint(around.land, from, spot)) else goal
  })
}

fn Adult.graze(edit self, around: Surroundings, edit rng: Rng) {
  claim keeps_out(old self, self, @circle()) and @activity is not :fleeing | :retreating

  if not @is_at_spot() { return @walk_to_spot(around) }

  @rest(around)
  @grazing.pass_tick(around.land, around.pasture, edit rng)
}

fn Adult.walk_to_spot(edit self, around: Surroundings) {
  spot = @grazing.spot
  way = @diversion?.way
    else return @walk(around, from => around.pasture.waypoint(around.land, from, spot))
  if way.can_walk(around.land, @at(), spot) { return @walk(around, _ => spot) }

  // The way ends in the middle of the pasture, and the circle may cover some of the rest.
  if not way.can_walk(around.land, way.end, spot) { @grazing.spot = way.end }
  @go_round(around)
}

// It has to come close to begin grazing, but can then be nudged aside without walking back.
fn Adult.is_at_spot(self) -> Bool {
  distance(@at(), @grazing.spot)
    <= @species.temperament.height * if @activity == :walking { 1.5 } else { 3.0 }
}
