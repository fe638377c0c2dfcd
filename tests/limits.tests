// The cases for README.md's limits, apart from those on lost time.

import /src/fixtures { bandback }
import ./support/scenes { herd_ids, near_home, river, with_animals }

test "a herd that straddles two very wide cells parts on its way to the water" {
  var scene = with_animals(river(6), bandback, near_home, 6)
  scene.advance(45.0)
  expect herd_ids(scene.poses()) == [0, 1] and scene.poses().all(pose => pose.activity == :walking)
}
