// Each adult drinks on a spot of its own, while the bank has one.

import /src/fixtures { bandback, dartbuck, towerneck }
import /src/space { distance, point }
import /waterhole { Scene }
import ./support/runs { run_until }
import ./support/savanna { savanna }
import ./support/scenes { plain, total_lost, with_animals }

// Lets everyone drink their fill, and returns how near to each other any two of them drank.
fn closest_drinkers(take scene: Scene) -> F64 {
  var closest = F64.infinity(), sated = Set<Int>()
  _ = run_until(edit scene, poses => {
    drinkers = poses.filter(pose => pose.activity == :drinking).map(pose => pose.at)
    for position, at in drinkers {
      for other in drinkers[..position] { closest = min(closest, distance(at, other)) }
    }

    for id, pose in poses {
      if pose.thirst == 0.0 { sated.add(id) }
    }

    sated.size == poses.size
  })

  expect total_lost(scene) == 0.0
  closest
}

test "no two adults of a large herd drink on the same spot" {
  (temperament, adults) = each((towerneck, u16(14)), (bandback, u16(24)))
  expect closest_drinkers(with_animals(plain(), temperament, point(300.0, 300.0), adults)) > 0.5
}

test "nor do they on the savanna" {
  expect closest_drinkers(with_animals(savanna(), dartbuck, point(70.0, 240.0), 28)) > 0.5
}

test "a herd that's too large for the bank still drinks" {
  _ = closest_drinkers(with_animals(plain(), bandback, point(300.0, 300.0), 100))
}
