import random
import ./fixtures { drawn }

fn eye(x: F64, y: F64, height: F64) -> Viewpoint { Viewpoint { at: point(x, y), height } }

test "a terrain that makes no sense is refused" {
  expect Terrain.new(0, 0, 1.0, []) fails :bad_grid
  expect Terrain.new(2, 1, 1.0, [Cell {}]) fails :bad_grid
  expect Terrain.new(1, 1, each(0.0, -1.0, F64.nan()), [Cell {}]) fails :bad_cell_size
  expect Terrain.new(1, 1, 1.0, [Cell { elevation: F64.nan() }]) fails :bad_cell
  expect Terrain.new(1, 1, 1.0, [Cell { cover: -1.0 }]) fails :bad_cell
}

test "the map has its near edges and not its far ones" {
  land = drawn(2.0, ["..", ".."])
  expect land.contains(point(0.0, 0.0)) and land.contains(point(3.99, 3.99))
  expect not land.contains(point(each(-0.01, 4.0, F64.nan(), F64.infinity()), 1.0))
}

test "grass hides what's low, and not what's tall" {
  land = drawn(1.0, [`..."...`])
  expect land.is_clear(eye(0.5, 0.5, 1.5), eye(6.5, 0.5, 1.5))
  expect not land.is_clear(eye(0.5, 0.5, 1.5), eye(4.5, 0.5, 0.5))
}

test "a rise hides what's behind it, and gives a view over grass" {
  land = drawn(1.0, [`..^."...`])
  expect not land.is_clear(eye(0.5, 0.5, 2.0), eye(7.5, 0.5, 2.0))
  expect land.is_clear(eye(2.5, 0.5, 2.0), eye(7.5, 0.5, 0.5))
}

test "water can be seen across but not walked across" {
  land = drawn(1.0, [".~."])
  expect land.is_clear(eye(0.5, 0.5, 1.0), eye(2.5, 0.5, 1.0))
  expect not land.can_walk(point(0.5, 0.5), point(2.5, 0.5))
}

test "nothing slips between rocks that touch at a corner" {
  land = drawn(1.0, [".#", "#."])
  expect not land.can_walk(point(0.5, 0.5), point(1.5, 1.5))
  expect not land.is_clear(eye(1.5, 1.5, 1.0), eye(0.5, 0.5, 1.0))
}

test "a line through a rock's corner is blocked, on whichever side the rock is" {
  land = drawn(1.0, each([".#", ".."], ["..", "#."]))
  expect not land.can_walk(point(0.5, 0.5), point(1.5, 1.5))
  expect not land.can_walk(point(1.5, 1.5), point(0.5, 0.5))
}

// The claims leave these out.
test "a line that crosses a cell's edge by the least amount is blocked by that cell" {
  land = drawn(1.0, [".#", "..", ".."])
  (left, right) = (F64.from_bits(F64(1.0).bits() - 1), 1.0)
  expect not land.is_clear(eye(left, 2.5, 1.0), eye(right, 0.5, 1.0))
  expect not land.is_clear(eye(right, 0.5, 1.0), eye(left, 2.5, 1.0))
  expect land.is_clear(eye(left, 0.5, 1.0), eye(right, 2.5, 1.0))
}

test "a line along a cell's edge goes by the cell that has that edge" {
  land = drawn(1.0, ["...", ".#.", "..."])
  expect not land.is_clear(eye(1.0, 0.0, 1.0), eye(1.0, 2.5, 1.0))
  expect land.is_clear(eye(2.0, 0.0, 1.0), eye(2.0, 2.5, 1.0))
}

test "the shore is the open ground at the water's sides" {
  land = drawn(2.0, ["...", ".~#", "..."])
  expect land.shore() == [1, 3, 7]
  expect land.water_edge(point(0.5, 3.5)) == some(point(2.0, 3.5))
  expect land.water_edge(point(1.9, 1.9)) is none
}

// The plain way to tell: how far the line is above the cover, at the lowest of many points on it.
fn sampled_clearance(land: Terrain, from: Viewpoint, to: Viewpoint) -> F64 {
  (start, end) = (land.elevation(from.at) + from.height, land.elevation(to.at) + to.height)
  var lowest = F64.infinity()
  for i in 0..=4000 {
    share = F64(i) / 4000.0
    cell = land.cells[land.index(from.at.mix(to.at, share)) else panic("it's on the map")]
    lowest = min(lowest, start + (end - start) * share - cell.elevation - cell.cover)
  }

  lowest
}

test "sight lines agree with sampling the line, from either end" {
  land = drawn(2.0, [`.."..^`, `.#...^`, `..."..`, `^..~~.`, `."..#.`])
  var rng = random.new(each(0..300))
  from = eye(rng.float() * 12.0, rng.float() * 10.0, rng.float() * 5.0)
  to = eye(rng.float() * 12.0, rng.float() * 10.0, rng.float() * 5.0)
  expect land.is_clear(from, to) == (sampled_clearance(land, from, to) >= 0.0)
  expect land.is_clear(from, to) == land.is_clear(to, from)
}
