// What a herd decides together. An adult's `herd` is the only record of who belongs to which, and a
// Herd is worked out from those.

import ./adult { Adult }
import ./awareness { Awareness }
import ./level { percent, tick }
import ./picking { Places }
import ./trip { Trip }

// A herd sets out for the water when its adults are this thirsty, on average.
const setting_out_thirst = 60 * percent

// `members` has positions in the scene's list of adults, in order. It's never empty.
pub data Herd { id: Int, members: List<Int> }

pub spec fn members_of(adults: [Adult], id: Int) -> [Int] {
  range_list(0, adults.size).filter(index => adults[index].herd == id)
}

spec fn Herd.is_true_of(self, adults: [Adult]) -> Bool {
  (every index in @members { adults.get(index)?.herd == some(@id) })
    and every index, adult in adults { adult.herd != @id or @members.has(index) }
}

pub spec fn are_herds_of(herds: [Herd], adults: [Adult]) -> Bool {
  (every herd in herds { herd.is_true_of(adults) })
    and every adult in adults { herds.any(herd => herd.id == adult.herd) }
}

// Returns the herds in order of id.
pub fn herds_of(adults: [Adult]) -> List<Herd> {
  claim every herd in result {
    herd.members == members_of(adults, herd.id) and herd.members.size > 0
  }

  claim every adult in adults {
    any herd in result { herd.id == adult.herd }
  }

  claim every later in 0..result.size {
    every earlier in 0..later { result[earlier].id < result[later].id }
  }

  var members = Map<Int, List<Int>>()
  for index, adult in adults {
    invariant every id, found in members {
      found == range_list(0, index).filter(i => adults[i].herd == id) and found.size > 0
    }

    invariant every i in 0..index { members.has(adults[i].herd) }

    members.get_or_insert(adult.herd, []).push(index)
  }

  members.map((id, found) => Herd { id, members: found }).sorted_by(herd => herd.id)
}

pub fn Herd.is_after_water(self, adults: [Adult]) -> Bool {
  @members.any(index => adults[index].wants_water())
}

pub fn Herd.mean_thirst(self, adults: [Adult]) -> Int {
  @members.sum(index => Int(adults[index].thirst)) / @members.size
}

pub spec fn only_plans_change(before: [Adult], after: [Adult]) -> Bool {
  after.size == before.size and every index, adult in after {
    identical(adult, Adult {
      ..before[index],
      trip: adult.trip,
      awareness: Awareness {
        ..before[index].awareness,
        herds_belief: adult.awareness.herds_belief,
      },
      diversion: adult.diversion,
      places: Places { ..before[index].places, own: adult.places.own },
    })
  }
}

pub fn Herd.set_out_if_thirsty(self, edit adults: [Adult], now: Duration) {
  claim only_plans_change(old adults, adults)
  claim every index, adult in adults {
    identical(adult.diversion, (old adults)[index].diversion)
      or (@members.has(index) and adult.diversion is none)
  }

  if @is_after_water(adults) or @mean_thirst(adults) < setting_out_thirst { return }
  for index in @members {
    adults[index].trip = Trip { set_out_at: now }
    adults[index].diversion = none
  }
}

// Keeps one adult on watch for a tick, and passes the duty on when its turn is over. An adult
// that's alone has no lookout, or it would never eat or drink.
pub fn Herd.keep_watch(self, edit adults: [Adult]) {
  claim every index, adult in adults {
    identical(adult, Adult { ..(old adults)[index], watch_left: adult.watch_left })
  }

  current = @members.first_where(index => adults[index].is_lookout())
  time_left = if current is some(index) { adults[index].watch_left else 0s } else { 0s }
  for index in @members { adults[index].watch_left = none }
  if @members.size == 1 { return }

  // Once some have drunk, they take over, so that the rest can drink too.
  sated = @members.filter(index => not adults[index].wants_water())
  eligible = if sated.is_empty() { @members } else { sated }
  if current is some(index) and time_left > tick and eligible.has(index) {
    adults[index].watch_left = time_left - tick
  } else {
    next = eligible.first_where(index => index > (current else -1)) else eligible[0]
    adults[next].watch_left = adults[next].species.watch_time
  }
}
