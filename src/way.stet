// A herd's way round a circle: first out of it, and then by one side to a bank or to its home.

import math { pi, tau }
import ./bounds { Bounds }
import ./circle { Circle }
import ./route { Route, cells_joined_to }
import ./space { Point, direction, distance, unit, wrapped }
import ./terrain { Terrain }

const strides_in_a_cell = 20

// It leads from everywhere on the map, so a flight or a split needs no new one. Copies share the
// routes.
pub type Way {
  pub readonly circle: Circle,
  pub readonly end: Point,
  out: Frozen<Route>,
  round: Frozen<Route>,
  // Whether each cell has a way to the end, by either side.
  joined: Frozen<List<Bool>>,
  // Whether any walk out ends in a cell that hasn't. Most circles have none, and need no looking.
  has_dead_ends: Bool,
}

// Where a straight walk out of a circle ends, and the end of the way that it was chosen for.
pub data Exit { at: Point, circle: Circle, end: Point }

// How one animal follows a way from where it is.
pub type Walk {
  way: read Way,
  // It has one if it's going straight out of the circle, since the shortest walk out is a dead end.
  pub readonly exit: Exit?,
}

// Why an animal can't follow a way from where it is.
pub type Snag =
  // It could walk out of the circle, but only onto ground that has no way on by either side.
  | dead_end
  // It has no step to take at all. The circle's other side may give it one.
  | stranded

type WayOut =
  | shortest
  // The shortest walk out ends on ground that's cut off, but this one doesn't.
  | straight(Exit)
  | cut_off

// Finds the way to whichever of some points is the shortest walk for an animal that's at `from`,
// once it has left the circle. Returns none if it can reach none of them.
pub fn Way.find(land: Terrain, circle: Circle, from: Point, ends: [Point]) -> Way? {
  claim if result is some(way) { identical(way.circle, circle) }

  outside = Bounds.outside(circle)
  allowed = ends.filter(end => joins_routes(land, circle, end))
  if allowed.is_empty() { return none }

  out = route_out(land, circle)
  var start = try walked_out(land, circle, out, from)
  to_any = Route.new(land, allowed.map(end => cell_of(land, end)), outside, cell_of(land, start))
  if circle.contains(from) and to_any.turns(land, start) is none {
    start = try straight_exit(land, circle, from, cell => to_any.reaches(cell))
  }

  var path: List<Point> = [start]
  path += try to_any.turns(land, start)

  // The route only gets as far as a cell, so the last leg goes to the best end that's about there.
  (last_turn, goal) = (path[path.size - 2], path[path.size - 1])
  nearby = allowed.filter(end => {
    land.index(end) == land.index(goal)
      or (distance(end, goal) <= 2.0 * land.cell_size and outside.can_walk(land, last_turn, end))
  })

  end = nearby.min_by(it => distance(last_turn, it)) else panic("a goal's cell has an end in it")
  path.push(end)
  round = Route.new(land, [cell_of(land, end)], side_taken(circle, path))
  joined = cells_joined_to(land, cell_of(land, end), outside)
  has_dead_ends =
    List.filled_by(joined.size, cell => out.is_goal(cell) and not joined[cell]).has(true)
  Way {
    circle,
    end,
    out: Frozen.of(out),
    round: Frozen.of(round),
    joined: Frozen.of(joined),
    has_dead_ends,
  }
}

fn cell_of(land: Terrain, at: Point) -> Int { land.index(at) else panic("the point is on the map") }

// Returns whether a point is outside, and isn't cut off from the point that routes go by in its
// cell.
fn joins_routes(land: Terrain, circle: Circle, at: Point) -> Bool {
  not circle.blocks(at, Bounds.outside(circle).point_in(land, cell_of(land, at)))
}

// Where the edge runs along a shore or a rock, it cuts off nooks between the cells' corners. They
// lead nowhere, so a walk out has to end within reach of a cell that's wholly outside.
fn route_out(land: Terrain, circle: Circle) -> Route {
  var rim = List<Int>()
  for index, cell in land.cells {
    cells_out = (distance(circle.centre, land.centre(index)) - circle.radius) / land.cell_size
    if cell.surface == :open and 0.75 <= cells_out < 2.25 { rim.push(index) }
  }

  near_rim = Route.new(land, rim, :outside(circle), as_far_as: rim.first())
  exits = List.filled_by(land.cells.size, cell => cell).filter(cell => near_rim.reaches(cell))
  Route.new(land, exits, :leaving(circle))
}

// Returns the nearest point outside, if a walk out can go straight there.
fn direct_exit(land: Terrain, circle: Circle, out: Route, from: Point) -> Point? {
  exit = circle.exit(from)
  is_straight = land.can_walk(from, exit)
    and out.is_goal(cell_of(land, exit))
    and joins_routes(land, circle, exit)
  if is_straight { exit } else { none }
}

fn waypoint_out(land: Terrain, circle: Circle, out: Route, from: Point) -> Point? {
  direct_exit(land, circle, out, from) else out.waypoint_in_bounds(land, from)
}

// Returns where the shortest straight walk out ends, of those that end in a cell with a way on.
fn straight_exit(
  land: Terrain,
  circle: Circle,
  from: Point,
  has_way_on: fn(Int) -> Bool,
) -> Point? {
  circle.exit_where(from, min(land.cell_size, 4.0) / 8.0, exit => {
    land.index(exit) is some(cell)
      and has_way_on(cell)
      and joins_routes(land, circle, exit)
      and land.can_walk(from, exit)
  })
}

// Returns where an animal comes out. It cuts corners as they come into view, so this takes short
// strides as it would. No walk out is long enough to cross every cell twice.
fn walked_out(land: Terrain, circle: Circle, out: Route, from: Point) -> Point? {
  stride = land.cell_size / F64(strides_in_a_cell)
  var at = from
  for _ in 0..2 * land.cells.size * strides_in_a_cell {
    if not circle.contains(at) { return at }
    goal = try waypoint_out(land, circle, out, at)
    at = if distance(at, goal) <= stride { goal } else { at + direction(at, goal) * stride }
  }

  none
}

// Fences off the side that a path doesn't take, halfway round. Whoever is beyond that is past.
fn side_taken(circle: Circle, path: [Point]) -> Bounds {
  bearings = path.map(at => (at.y - circle.centre.y).atan2(at.x - circle.centre.x))
  var angle = bearings[0], least = angle, most = angle
  for bearing in bearings {
    angle += wrapped(bearing - angle)
    least = min(least, angle)
    most = max(most, angle)
  }

  if most - least >= tau { return :outside(circle) }
  :one_side(circle, unit((least + most) / 2.0 + pi))
}

// Returns the way to the same end, for animals that can't get to its side of the circle.
pub fn Way.by_either_side(self, land: Terrain) -> Way {
  Way { ..self, round: Frozen.of(Route.new(land, [cell_of(land, @end)], :outside(@circle))) }
}

// Returns whether a straight walk is all outside the circle, and keeps to this way's side of it.
pub fn Way.can_walk(self, land: Terrain, from: Point, to: Point) -> Bool {
  @round.bounds.can_walk(land, from, to)
}

// Returns the walk that an animal takes, given any straight walk out that it has `begun`. If every
// walk out is a dead end, it takes the shortest.
pub fn Way.walk_from(self, land: Terrain, at: Point, begun: Exit?) -> Walk {
  from self

  exit = if @way_out(land, at, begun) is :straight(chosen) { some(chosen) } else { none }
  Walk { way: self, exit }
}

// Returns the next point to walk straight to, or none if there's no way on from here.
pub fn Walk.waypoint(self, land: Terrain, from: Point) -> Point? {
  @exit?.at else @way.shortest_waypoint(land, from)
}

// Returns what stops an animal from walking on, if anything. A dead end is no snag to one that
// `only_waits` outside the circle.
pub fn Way.snag(self, land: Terrain, from: Point, begun: Exit?, only_waits: Bool) -> Snag? {
  if not only_waits and @way_out(land, from, begun) is :cut_off { return :dead_end }
  if @shortest_waypoint(land, from) is none { :stranded } else { none }
}

// Returns which walk out an animal takes. It keeps to a straight one that it has `begun`, or it
// could give up another 5 m at each step. For one that's outside, the shortest walk is no walk at
// all.
fn Way.way_out(self, land: Terrain, from: Point, begun: Exit?) -> WayOut {
  if not (@has_dead_ends and @circle.contains(from)) { return :shortest }
  if begun is some(exit)
      and exit.circle == @circle
      and exit.end == @end
      and land.can_walk(from, exit.at) {
    return :straight(exit)
  }

  if not @leads_to_dead_end(land, from) { return :shortest }
  at = straight_exit(land, @circle, from, cell => @joined.value[cell]) else return :cut_off
  :straight(Exit { at, circle: @circle, end: @end })
}

fn Way.leads_to_dead_end(self, land: Terrain, from: Point) -> Bool {
  out = @out.value
  exit = direct_exit(land, @circle, out, from) else (out.turns(land, from) else return false).last()
  exit is some(at) and not @joined.value[cell_of(land, at)]
}

// Inside the circle, this is on the shortest walk out, even if that's a dead end.
fn Way.shortest_waypoint(self, land: Terrain, from: Point) -> Point? {
  if @circle.contains(from) { return waypoint_out(land, @circle, @out.value, from) }
  if @can_walk(land, from, @end) { return @end }
  @round.value.waypoint_in_bounds(land, from)
}
