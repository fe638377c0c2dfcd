// Sets a trip that the vehicle disturbs beside the same trip undisturbed.

import /src/level { tick_seconds }
import /src/senses { Vehicle }
import /src/space { Point, point }
import /waterhole { Scene }
import ./checks { checked_tick }
import ./runs { ticks_in }
import ./scenes { idling, total_lost }

// The vehicle's engine is on, and it goes in a straight line. Times are from the start of a run.
pub data Drive {
  from: Duration,
  until: Duration,
  start: Point,
  // It's negative in reverse.
  speed: F64 = 0.0,
  facing: Point = point(1.0, 0.0),
}

pub fn vehicle_at(drives: [Drive], ticks: Int) -> Vehicle? {
  drive = try drives.first_where(it => ticks_in(it.from) <= ticks < ticks_in(it.until))
  metres = drive.speed * tick_seconds * F64(ticks - ticks_in(drive.from))
  at = drive.start + drive.facing * metres
  Vehicle { ..idling(at.x, at.y), speed: drive.speed }
}

fn adults_in(scene: Scene) -> Int { scene.herds().sum(herd => herd.adults) }

// Runs checked ticks until every adult has drunk its fill. Returns how many seconds they took, on
// average.
pub fn finish_drink(edit scene: Scene, drives: [Drive] = []) -> F64 {
  adults = adults_in(scene)
  var finished = Map<Int, Int>()
  for ticks in 0..ticks_in(10m) {
    checked_tick(edit scene, vehicle_at(drives, ticks))
    for id, pose in scene.poses() {
      if pose.mother is none and pose.thirst == 0.0 and not finished.has(id) {
        finished[id] = ticks + 1
      }
    }

    if finished.size == adults {
      return F64(finished.values().sum()) * tick_seconds / F64(adults)
    }
  }

  panic("they finish their drink")
}

// Returns how many seconds later each adult finishes, and how many it's charged, on average.
pub fn delay_and_loss(scene: Scene, drives: [Drive]) -> (F64, F64) {
  var alone = copy scene, disturbed = copy scene
  delay = finish_drink(edit disturbed, drives) - finish_drink(edit alone)
  (delay, (total_lost(disturbed) - total_lost(scene)) / F64(adults_in(scene)))
}
