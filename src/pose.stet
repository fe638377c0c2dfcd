// The animals as the game draws them.

import ./adult { Activity, Adult }
import ./family { Body, is_near }
import ./level { to_share }
import ./space { Point }
import ./terrain { Terrain }

// An animal's id is its position among the poses, and never changes.
pub data Pose {
  species: Int,
  herd: Int,
  // The id of a calf's mother. An adult has none.
  mother: Int?,
  at: Point,
  // In radians from the x axis toward the y axis, from -pi to pi.
  heading: F64,
  // In metres a second.
  speed: F64,
  // The height of its eyes when its head is up.
  height: F64,
  activity: Activity,
  is_lookout: Bool,
  // These two go from 0 to 1. A calf's are its mother's.
  unease: F64,
  thirst: F64,
}

// A calf is this tall beside an adult.
const calf_scale = 0.6

// Returns each adult's pose, followed by those of its calves.
pub fn poses_of(land: Terrain, adults: [Adult]) -> List<Pose> {
  claim calves_are_with_mothers(result)

  // No calf is left out, or passed off as an adult.
  claim result.count(pose => pose.mother is not none)
    == adults.sum(adult => adult.family.calves.size)

  claim result.size == first_id(adults, adults.size)
  claim every index, adult in adults { shows_family(result, first_id(adults, index), adult) }

  var poses = List<Pose>()
  for index, adult in adults {
    invariant calves_are_with_mothers(poses)
    invariant poses.size == first_id(adults, index)
    invariant every earlier in 0..index {
      shows_family(poses, first_id(adults, earlier), adults[earlier])
    }

    invariant poses.count(pose => pose.mother is not none)
      == adults[..index].sum(done => done.family.calves.size)

    id = poses.size
    mother = adult_pose(adult)
    poses.push(mother)
    for calf in adult.family.calves {
      invariant every member in id..poses.size { shows_member(poses, id, member, adult) }

      poses.push(calf_pose(mother, id, calf, adult.calf_activity(land, calf)))
    }
  }

  poses
}

pub spec fn calves_are_with_mothers(poses: [Pose]) -> Bool {
  every pose in poses {
    if pose.mother is some(id) {
      0 <= id < poses.size
        and poses[id].mother is none
        and poses[id].herd == pose.herd
        and is_near(pose.at, poses[id].at)
    }
  }
}

// An adult's id. Its calves' ids follow it.
pub spec fn first_id(adults: [Adult], index: Int) -> Int {
  adults[..index.clamp(0, adults.size)].sum(adult => 1 + adult.family.calves.size)
}

// Returns the position of the adult that has an id, or whose calf has it.
pub fn family_of(adults: [Adult], id: Int) -> Int? {
  claim every index, adult in adults {
    (result == some(index)) == (0 <= id - first_id(adults, index) <= adult.family.calves.size)
  }

  var first = 0
  for index, adult in adults {
    invariant first == first_id(adults, index)

    if first <= id <= first + adult.family.calves.size { return index }
    first += 1 + adult.family.calves.size
  }

  none
}

spec fn shows_family(poses: [Pose], id: Int, adult: Adult) -> Bool {
  0 <= id
    and id + adult.family.calves.size < poses.size
    and every member in id..=id + adult.family.calves.size {
      shows_member(poses, id, member, adult)
    }
}

spec fn shows_member(poses: [Pose], id: Int, member: Int, adult: Adult) -> Bool {
  poses.get(member) is some(pose)
    and pose.herd == adult.herd
    and (pose.mother else id) == id
    and (pose.mother is none) == (member == id)
    and (pose.activity == :fleeing) == (adult.activity == :fleeing)
    and (pose.activity == :retreating) == (adult.activity == :retreating)
}

fn adult_pose(adult: Adult) -> Pose {
  body = adult.family.adult
  Pose {
    species: adult.species_id,
    herd: adult.herd,
    mother: none,
    at: body.at,
    heading: body.heading,
    speed: body.speed,
    height: adult.species.temperament.height,
    activity: adult.activity,
    is_lookout: adult.is_lookout(),
    unease: to_share(adult.nerves.unease),
    thirst: to_share(adult.thirst),
  }
}

fn calf_pose(mother: Pose, mother_id: Int, body: Body, activity: Activity) -> Pose {
  Pose {
    ..mother,
    mother: mother_id,
    at: body.at,
    heading: body.heading,
    speed: body.speed,
    height: mother.height * calf_scale,
    activity,
    is_lookout: false,
  }
}
