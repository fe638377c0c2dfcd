// Slow, plain models that the library is checked against. Each stays apart from the code that it
// checks, or one slip would change both.

import /src/space { Point, distance, point }
import /src/terrain { Terrain }

// Returns whether some walk gets away with room to spare, which is what README.md promises to find.
// It tries every one that goes by the sides and diagonals of a fine grid. `gain` says how much
// farther off a point is.
pub fn can_plainly_get_away(land: Terrain, from: Point, gain: fn(Point) -> F64) -> Bool {
  step = land.cell_size / (land.cell_size / 0.5).ceil()
  start = (from / step).map(steps => steps.floor() + 0.5) * step
  var walked = Map<(Int, Int), F64>(), waiting = Deque<(Int, Int)>()
  walked[(0, 0)] = distance(from, start)
  waiting.push_back((0, 0))
  while waiting.pop_front() is some((x, y)) {
    at = start + point(F64(x), F64(y)) * step
    if gain(at) >= 5.5 { return true }
    so_far = walked.get((x, y)) else panic("it has been reached")
    for across in -1..=1 {
      for up in -1..=1 {
        next = (x + across, y + up)
        to = at + point(F64(across), F64(up)) * step
        metres = so_far + distance(at, to)
        if metres + 1e-6 < (walked.get(next) else 35.0)
            and gain(to) >= -4.5
            and land.can_walk(at, to) {
          walked[next] = metres
          waiting.push_back(next)
        }
      }
    }
  }

  false
}
