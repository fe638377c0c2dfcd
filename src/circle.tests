const ring = Circle { centre: point(0.0, 0.0), radius: 5.0 }

fn is_blocked(from: (F64, F64), to: (F64, F64)) -> Bool {
  ring.blocks(point(from.0, from.1), point(to.0, to.1))
}

test is_blocked {
  (-9.0, 4.9), (9.0, 4.9)  => true
  (-9.0, 5.1), (9.0, 5.1)  => false
  (-9.0, 0.0), (-5.1, 0.0) => false
  (-9.0, 0.0), (-4.9, 0.0) => true
  (4.9, 0.0), (9.0, 0.0)   => true
  (5.0, 0.0), (5.0, 9.0)   => false
  (1.0, 1.0), (1.0, 1.0)   => true
  (6.0, 1.0), (6.0, 1.0)   => false
}

test "there's a way straight out, even from the centre" {
  exit = ring.exit(point(each(0.0, 3.0), 0.0))
  expect not ring.contains(exit) and distance(exit, point(5.0, 0.0)) < 0.1
}

test "a goal inside is skirted, as far as the nearest point of the edge" {
  goal = point(1.0, 0.0)
  expect ring.skirt(point(0.0, 9.0), goal) == some(goal)
  expect ring.skirt(point(0.0, 5.5), goal) == some(point(1.0, 5.5))
  expect ring.skirt(point(5.5, 0.0), goal) is none
}
