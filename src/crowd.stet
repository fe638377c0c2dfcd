// Keeps animals from standing on top of each other.

import ./space { Point, direction, distance, point }

// The ground that an animal likes to have to itself.
pub data Footprint { at: Point, radius: F64 }

// Returns which way each animal is nudged by those that overlap it, with a strength of up to 1.
pub fn nudges(prints: [Footprint]) -> List<Point> {
  var sums = List.filled(prints.size, point(0.0, 0.0))

  // In order of their west edges, each need only be compared with the next few.
  order = List.filled_by(prints.size, i => i).sorted_by(i => prints[i].at.x - prints[i].radius)
  for position, i in order {
    a = prints[i]
    for j in order[position + 1..] {
      b = prints[j]
      if b.at.x - b.radius >= a.at.x + a.radius { break }
      overlap = 1.0 - distance(a.at, b.at) / (a.radius + b.radius)
      if overlap <= 0.0 { continue }
      apart = if a.at == b.at { point(1.0, 0.0) } else { direction(a.at, b.at) }
      sums[i] -= apart * overlap * 2.0
      sums[j] += apart * overlap * 2.0
    }
  }

  sums.map(sum => sum / max(sum.length(), 1.0))
}
