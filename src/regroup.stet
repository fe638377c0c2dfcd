// Splits a herd that has been scattered, and joins its parts when they meet again. Only adults
// change herds, and their calves come with them.

import ./adult { Adult }
import ./herd { Herd, herds_of }
import ./space { distance }

// A herd holds together while no gap in it is wider than this, in metres.
const parting_distance = 40.0

// This is shorter, so that herds don't flicker between one and two.
const meeting_distance = 20.0

spec fn only_herds_change(before: [Adult], after: [Adult]) -> Bool {
  after.size == before.size and every index, adult in after {
    identical(adult, Adult { ..before[index], herd: adult.herd })
  }
}

// The largest part of a herd keeps its id, and each other part gets one that was never used.
pub fn split_scattered(edit adults: [Adult], edit next_herd: Int) {
  claim only_herds_change(old adults, adults)

  for herd in herds_of(adults) {
    for part in parts_of(adults, herd).sorted_by(part => -part.size)[1..] {
      for index in part { adults[index].herd = next_herd }
      next_herd += 1
    }
  }
}

// Returns the groups that are linked by chains of neighbours.
fn parts_of(adults: [Adult], herd: Herd) -> List<List<Int>> {
  var parts = List<List<Int>>(), unlinked = herd.members.reversed()
  while unlinked.pop() is some(first) {
    var part: List<Int> = [first], done = 0
    while done < part.size {
      at = adults[part[done]].at()
      part.append(unlinked.filter(index => distance(at, adults[index].at()) <= parting_distance))
      unlinked.retain(index => distance(at, adults[index].at()) > parting_distance)
      done += 1
    }

    parts.push(part)
  }

  parts
}

// Herds join only if they were added as one, and they keep the older id.
pub fn rejoin_met(edit adults: [Adult]) {
  claim only_herds_change(old adults, adults)

  herds = herds_of(adults)
  for position, younger in herds {
    older = herds[..position].first_where(other => can_rejoin(adults, other, younger)) else continue

    // The older one may itself have just joined another.
    id = adults[older.members[0]].herd
    for index in younger.members { adults[index].herd = id }
  }
}

fn can_rejoin(adults: [Adult], a: Herd, b: Herd) -> Bool {
  adults[a.members[0]].origin == adults[b.members[0]].origin
    and a.members.any(i => b.members.any(j => meet(adults[i], adults[j])))
}

fn meet(a: Adult, b: Adult) -> Bool {
  a.nerves.stance == :at_ease
    and b.nerves.stance == :at_ease
    and distance(a.at(), b.at()) <= meeting_distance
}
