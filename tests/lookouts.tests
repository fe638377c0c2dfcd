import /src/fixtures { cell_for, zebra }
import /src/space { point }
import /src/species { Temperament }
import /waterhole { NewHerd, Scene }
import ./support/runs { have_drunk, run_until }
import ./support/scenes { herd_ids, plain, river, thirsty_herd, with_herd }

test "the adults take turns as lookout, and calves never do" {
  var scene = with_herd(plain(), NewHerd { ..thirsty_herd, adults: 3, calves: 1, thirst: 0.0 })
  scene.advance(0.05)
  for lookout in [0, 2, 3, 0] {
    for _ in 0..400 {
      poses = scene.poses()
      expect poses[lookout].is_lookout and poses.count(pose => pose.is_lookout) == 1
      expect poses[lookout].activity is :watching | :walking
      scene.advance(0.05)
    }
  }
}

test "the lookout watches while the others drink, and then has its own drink" {
  var scene = plain()
  species = scene.add_species(Temperament { ..zebra, watch_time: each(0.05, 20.0, 3600.0) })
  _ = scene.add_herd(NewHerd { ..thirsty_herd, species, adults: each(u16(2), 6) })
  expect run_until(edit scene, poses => {
    expect not poses.any(pose => pose.is_lookout and pose.activity == :drinking)
    have_drunk(poses)
  }) succeeds
}

test "a lone mother has no lookout, and still drinks" {
  var scene = with_herd(plain(), NewHerd { ..thirsty_herd, adults: 1, calves: 1 })
  expect run_until(edit scene, have_drunk) succeeds
  expect not scene.poses().any(pose => pose.is_lookout)
}

test "a herd that's left alone on wide cells doesn't leave its lookout behind" {
  var scene = river(6)
  _ = scene.add_species(Temperament { ..zebra, watch_time: 60.0 })
  _ = scene.add_herd(NewHerd { ..thirsty_herd, home: point(250.0, 350.0) })
  expect run_until(edit scene, poses => {
    expect herd_ids(poses) == [0]
    have_drunk(poses)
  }) succeeds
}

test "animals wait near the water, whatever the size of a cell" (size: u8, seed: Int) {
  cell_size = F64(size) + 1.0
  dry = (120.0 / cell_size).ceil().to_int_clamped(1)
  cells = List.filled(dry * dry, cell_for('.')) + List.filled(dry, cell_for('~'))
  var scene = Scene.new(u16(dry), u16(dry + 1), cell_size, cells, seed)
  bank = F64(dry) * cell_size
  _ = scene.add_species(Temperament { ..zebra, drink_time: 20.0 })
  _ = scene.add_herd(NewHerd { ..thirsty_herd, home: point(60.0, bank - 40.0), adults: 3 })
  scene.advance(0.05)
  expect run_until(edit scene, poses => {
    for pose in poses {
      if pose.mother is none and pose.activity is :watching | :grazing {
        expect bank - pose.at.y < 10.0
      }
    }

    have_drunk(poses)
  }) succeeds
}
