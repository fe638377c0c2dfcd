// Keeps the figures for the two open questions in NOTES.md, where the charge isn't the delay.
// README.md quotes them.

import /src/fixtures { bandback, cell_for }
import /src/level { tick_seconds }
import /src/senses { Vehicle }
import /src/species { Temperament }
import /waterhole { NewHerd, Scene }
import ./scenes { herd_ids, home, idling, plain, ticks_in, total_lost }

fn bandbacks(take scene: Scene, adults: u16, watch_time: F64 = bandback.watch_time) -> Scene {
  species = scene.add_species(Temperament { ..bandback, watch_time })
  _ = scene.add_herd(NewHerd { species, home, adults, calves: 0, thirst: 0.8 })
  scene
}

// Returns when they finished drinking, on average. The vehicle is there from 120 s until 150 s.
fn finish_drink(edit scene: Scene, vehicle: Vehicle?) -> F64 {
  var finished = Map<Int, Int>()
  for ticks in 0..ticks_in(10m) {
    scene.advance(
      tick_seconds,
      if ticks_in(120s) <= ticks < ticks_in(150s) { vehicle } else { none },
    )
    poses = scene.poses()
    for id, pose in poses {
      if pose.thirst == 0.0 and not finished.has(id) { finished[id] = ticks }
    }

    if finished.size == poses.size {
      return F64(finished.values().sum()) * tick_seconds / F64(poses.size)
    }
  }

  panic("they finish their drink")
}

// Returns how many seconds later each adult finishes, and how many it's charged, on average.
fn delay_and_loss(scene: Scene, vehicle: Vehicle) -> (F64, F64) {
  var alone = copy scene, disturbed = copy scene
  delay = finish_drink(edit disturbed, vehicle) - finish_drink(edit alone, none)
  (delay, total_lost(disturbed) / F64(scene.poses().size))
}

test "a lookout that stares while it's waiting its turn is charged for that" {
  (delay, lost) = delay_and_loss(bandbacks(plain(), 2), idling(380.0, 360.0))
  expect delay.is_near(4.45, 0.1) and lost.is_near(17.475, 0.1)
}

test "with two-minute watches, a pair can drink on time and still be charged" {
  (delay, lost) = delay_and_loss(bandbacks(plain(), 2, 120.0), idling(380.0, 360.0))
  expect delay.is_near(0.0, 0.1) and lost.is_near(17.75, 0.1)
}

test "the walk back within a wide cell by the water, or along its bank, isn't charged" {
  // The water is east of x = 400. The vehicle is straight ahead of the animal, or along the bank.
  cells = List.filled_by(15 * 15, index => cell_for(if index % 15 >= 10 { '~' } else { '.' }))
  scene = bandbacks(Scene.new(15, 15, 40.0, cells, 1), 1)
  (delay, lost) = delay_and_loss(scene, each(idling(440.0, 300.0), idling(399.0, 340.0)))
  expect delay.is_near(47.0, 0.1) and lost.is_near(29.6, 0.1)
}

test "a herd that straddles two very wide cells parts on its way to the water" {
  cells = List.filled_by(6 * 6, index => cell_for(if index % 6 >= 4 { '~' } else { '.' }))
  var scene = bandbacks(Scene.new(6, 6, 100.0, cells, 1), 6)
  scene.advance(45.0)
  expect herd_ids(scene.poses()) == [0, 1] and scene.poses().all(pose => pose.activity == :walking)
}
