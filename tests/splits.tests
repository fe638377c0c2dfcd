import /src/space { distance }
import /waterhole { NewHerd }
import ./support/runs { run_until }
import ./support/scenes { grazing_herd, herd_ids, plain, plain_with, speeding, with_herd }

const nursery = NewHerd { ..grazing_herd, adults: 8, calves: 10 }

test "a vehicle in the middle of a herd splits it, and each calf goes with its mother" {
  var scene = with_herd(plain_with(each(1..=5), _ => '.'), nursery)
  for _ in 0..400 {
    scene.advance(0.05, speeding(250.0, 300.0))
    poses = scene.poses()
    for calf in poses {
      mother = poses[calf.mother else continue]
      expect calf.herd == mother.herd and distance(calf.at, mother.at) <= 5.0
    }
  }

  expect herd_ids(scene.poses()).size > 1 and scene.herds().all(herd => herd.origin == 0)
}

test "the largest part keeps the id, and each part of two or more has its own lookout" {
  var scene = with_herd(plain(), nursery)
  expect run_until(edit scene, poses => herd_ids(poses).size > 1, speeding(250.0, 300.0)) succeeds
  adults = scene.poses().filter(pose => pose.mother is none)
  for id in herd_ids(adults) {
    part = adults.filter(pose => pose.herd == id)
    expect part.size <= adults.count(pose => pose.herd == 0)
    expect part.count(pose => pose.is_lookout) == min(part.size - 1, 1)
  }
}

test "a scattered herd comes together again, with one lookout" {
  var scene = with_herd(plain(), nursery)
  scene.advance(20.0, speeding(250.0, 300.0))
  scene.advance(300.0)
  expect herd_ids(scene.poses()) == [0] and scene.poses().count(pose => pose.is_lookout) == 1
}

test "herds that were added apart never join, even on the same pasture" {
  var scene = with_herd(with_herd(plain(), nursery), nursery)
  scene.advance(10.0)
  expect herd_ids(scene.poses()) == [0, 1]
}
