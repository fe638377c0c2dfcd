// How an adult walks and stands, among its neighbours and outside its herd's circle.

part of adult

// In radians a second.
const scanning_rate = 0.2

// Once it's outside its herd's circle, it stays outside.
fn Adult.can_walk(self, land: Terrain, from: Point, to: Point) -> Bool {
  if @diversion is some(diversion) and not diversion.way.circle.contains(from) {
    diversion.way.can_walk(land, from, to)
  } else {
    land.can_walk(from, to)
  }
}

// It swerves round its neighbours where there's room, but they never stop it from arriving.
fn Adult.walk(edit self, around: Surroundings, goal_from: fn(Point) -> Point) {
  claim keeps_out(old self, self, @circle())

  @activity = :walking
  goal = goal_from(@at())
  speed = @species.temperament.walk_speed
  ahead = direction(@at(), goal)
  reach = max(speed * tick_seconds, 1.0)
  swerved = toward(@at(), @at() + (ahead + around.nudge * 0.7) * reach, speed)

  // If a swerve ended where its way leads back, the next step could undo it, again and again.
  can_swerve = distance(@at(), goal) > reach
    and @can_walk(around.land, @at(), swerved)
    and (around.nudge.length() == 0.0
      or (@can_walk(around.land, swerved, goal)
        and (swerved - @at()).dot(goal_from(swerved) - swerved) > 0.0))

  to = if can_swerve { swerved } else { toward(@at(), goal, speed) }
  @move(around, to, to - @at())
}

// A lookout turns slowly as it scans the plain, while the others eat.
fn Adult.rest(edit self, around: Surroundings) {
  if @is_lookout() {
    @stand(around, :watching, unit(@family.adult.heading + scanning_rate * tick_seconds))
  } else {
    @stand(around, :grazing, @family.adult.facing())
  }
}

// It shuffles aside if it's crowded. A lookout doesn't, or with short turns it could be pushed back
// from the water as fast as it got there.
fn Adult.stand(edit self, around: Surroundings, activity: Activity, facing: Point) {
  claim keeps_out(old self, self, @circle())

  @activity = activity

  // A shuffle is slower than a walk, or a crowd could keep a slow animal walking on the spot.
  shuffle_speed = if @is_lookout() { 0.0 } else { min(0.3, @species.temperament.walk_speed * 0.9) }
  @move(around, @at() + around.nudge * shuffle_speed * tick_seconds, facing)
}

// Every step comes through here, so that none ends in the water or in a rock, and only alarm takes
// it into its herd's circle.
fn Adult.move(edit self, around: Surroundings, to: Point, facing: Point) {
  claim keeps_out(old self, self, @circle())

  is_barred = @nerves.stance is :at_ease | :wary
    and @circle() is some(circle)
    and circle.contains(to)
    and not circle.contains(@at())
  allowed = if around.land.can_walk(@at(), to) and not is_barred { to } else { @at() }
  @family.move(around.land, allowed, facing, heel(@species))
}
