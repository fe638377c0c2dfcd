// Who is charged at all, what a plain hold-up costs, and when an adult gives up its drink.

import /src/fixtures { zebra }
import /src/space { point }
import /src/species { Temperament }
import /tests/support/runs { have_drunk, run_until }
import /tests/support/scenes {
  grazing_herd, idling, parked, plain, speeding, thirsty_herd, total_lost, with_herd,
}
import /waterhole { NewHerd }

test "a herd loses nothing to no vehicle, or to one that's parked well back" {
  var scene = with_herd(plain())
  expect run_until(edit scene, have_drunk, each(none, some(parked(380.0, 355.0)))) succeeds
  expect total_lost(scene) == 0.0
}

test "a herd that isn't thirsty loses no drinking time, however it's chased" {
  var scene = with_herd(plain(), grazing_herd)
  scene.advance(30.0, speeding(260.0, 300.0))
  expect total_lost(scene) == 0.0
}

// The same animal is run with and without the vehicle, so this doesn't rely on how loss is counted.
test "the time that's lost is how much later the drink is finished" {
  var alone = plain()
  species = alone.add_species(Temperament { ..zebra, thirst_time: 604_800.0 })
  _ = alone.add_herd(NewHerd { ..thirsty_herd, species, adults: 1 })

  // It's either on its way or drinking.
  alone.advance(each(40.0, 100.0))
  var disturbed = copy alone
  seconds = each(5.0, 40.0)
  disturbed.advance(seconds, idling(alone.poses()[0].at.x + each(25.0, 60.0), 300.0))

  usual = run_until(edit alone, have_drunk)
  late = run_until(edit disturbed, have_drunk)
  delay = seconds + late - usual
  expect delay >= seconds and total_lost(disturbed).is_near(delay, 3.0)
}

test "only the herd that was disturbed loses time" {
  var scene = with_herd(plain(), NewHerd { ..thirsty_herd, home: point(50.0, 50.0) })
  _ = scene.add_herd(NewHerd { ..thirsty_herd, home: point(550.0, 550.0) })
  scene.advance(20.0, idling(90.0, 80.0))
  expect scene.herds().all(herd => (herd.lost_seconds > 0.0) == (herd.origin == 0))
}

test "splitting and joining neither wipe out lost time nor double it" {
  var scene = with_herd(plain()), before = 0.0, most_herds = 0
  for ticks in 0..8000 {
    scene.advance(0.05, if ticks < 200 { some(speeding(250.0, 300.0)) } else { none })
    expect -1e-9 <= total_lost(scene) - before <= 6.0 * 0.05 + 1e-9
    expect scene.herds().sum(herd => herd.adults) == 6
      and scene.herds().sum(herd => herd.calves) == 2
    before = total_lost(scene)
    most_herds = max(most_herds, scene.herds().size)
  }

  expect most_herds > scene.herds().size and before > 6.0 * 10.0
}

test "an animal that has had half its drink gives up, and loses the rest" {
  var scene = with_herd(plain(), NewHerd { ..thirsty_herd, adults: 1 })
  _ = run_until(edit scene, poses => poses[0].activity == :drinking and poses[0].thirst < 0.3)
  scene.advance(600.0, idling(400.0, 300.0))

  // That's two minutes of waiting, and 20 s of drinking at a third of its full thirst.
  expect total_lost(scene).is_near(140.0, 0.5)
}

test "an animal that's still over 0.4 thirsty doesn't give up" {
  var scene = with_herd(plain(), NewHerd { ..thirsty_herd, adults: 1 })
  _ = run_until(edit scene, poses => poses[0].activity == :drinking and poses[0].thirst < 0.39)
  scene.advance(300.0, idling(400.0, 300.0))

  // Its thirst is back over 0.4 before it has lost two minutes, so it's still being kept waiting.
  expect total_lost(scene).is_near(300.0, 1.0)
}

test "time that was lost on an earlier trip doesn't make an animal give up" {
  var scene = with_herd(plain(), NewHerd { ..thirsty_herd, adults: 1, thirst: 1.0 })
  scene.advance(300.0, idling(400.0, 300.0))
  expect run_until(edit scene, poses => poses[0].thirst == 0.0) succeeds
  expect total_lost(scene) > 120.0

  scene.advance(2100.0)
  expect run_until(
    edit scene,
    poses => poses[0].activity == :drinking and poses[0].thirst < 0.3,
  ) succeeds
  scene.advance(3.0, idling(400.0, 300.0))
  expect run_until(edit scene, poses => poses[0].thirst == 0.0) succeeds
}

test "a parched animal doesn't give up" {
  var scene = with_herd(plain(), NewHerd { ..thirsty_herd, adults: 1, thirst: 1.0 })
  scene.advance(600.0, idling(400.0, 300.0))
  expect total_lost(scene) > 500.0
  expect run_until(edit scene, have_drunk) succeeds
}
