// The cases for README.md's limits, apart from those on lost time.

import /src/circle { Circle }
import /src/fixtures { bandback, cell_for, dartbuck, laid_out, towerneck }
import /src/level { tick_seconds }
import /src/photo { Camera }
import /src/space { Point, Viewpoint, distance, point }
import /src/terrain { Cell }
import /waterhole { Scene }
import ./support/checks { checked_tick }
import ./support/drives { Drive, finish_drink, vehicle_at }
import ./support/runs { is_first_drinking, run_until, ticks_in }
import ./support/scenes {
  circle_of, far_home, herd_ids, near_home, plain, pool, river, scene_on, total_lost, with_animals,
}

test "a herd that straddles two very wide cells parts on its way to the water" {
  var scene = with_animals(river(6), bandback, near_home, 6)
  scene.advance(45.0)
  expect herd_ids(scene.poses()) == [0, 1] and scene.poses().all(pose => pose.activity == :walking)
}

test "a mother waits for her calf among rocks, and loses no time by that" {
  (calves, drinks_at) = each((u16(0), 123.5), (u16(1), 126.6))
  land = laid_out(100, 20, 2.0, at => {
    is_rock = at.x.floor_mod(6.0) > 4.0 and at.y.floor_mod(4.0) > 2.0
    cell_for(if at.x > 198.0 { '~' } else if is_rock { '#' } else { '.' })
  })

  var scene = with_animals(scene_on(land), towerneck, point(1.0, 21.0), calves: calves)
  expect run_until(edit scene, is_first_drinking).is_near(drinks_at, 0.1)
  expect total_lost(scene) == 0.0
}

// One bandback has its home 100 m west of the plain's pool. `open_cell` gives the dry ground.
fn bandback_on(open_cell: fn(Point) -> Cell) -> Scene {
  land = laid_out(150, 150, 4.0, at => {
    if distance(at, pool) < 20.0 { cell_for('~') } else { open_cell(at) }
  })

  with_animals(scene_on(land), bandback, point(300.0, 300.0))
}

test "an animal walks off a cliff, and drinks from the top of another" {
  var flat = bandback_on(_ => Cell {})
  var steep = bandback_on(at => Cell { elevation: if at.x < 340.0 { 60.0 } else { 30.0 } })
  for _ in 0..ticks_in(80s) {
    flat.advance(tick_seconds)
    steep.advance(tick_seconds)
    expect steep.poses() == flat.poses()
  }

  expect is_first_drinking(steep.poses())
  expect distance(steep.poses()[0].at, point(379.6, 294.5)) < 0.01
}

test "on wide cells, a bare slope can hide a short animal" {
  (cells_on_a_side, hidden, whole) = each((50, 7, 49), (200, 0, 100))
  cell_size = 200.0 / F64(cells_on_a_side)
  land = laid_out(cells_on_a_side, cells_on_a_side, cell_size, at => {
    Cell { surface: if at.y < cell_size { :water } else { :open }, elevation: at.x / 5.0 }
  })

  parts_in_view = List.filled_by(100, index => {
    var scene = with_animals(scene_on(land, index + 1), dartbuck, point(100.0, 100.0), thirst: 0.0)
    scene.advance(1.0)
    lines = scene.sight_lines(Viewpoint { at: point(150.0, 100.0), height: 2.0 })
    lines.sum(line => line.parts_in_view)
  })

  expect parts_in_view.count(parts => parts == 0) == hidden
  expect parts_in_view.count(parts => parts == 3) == whole
}

test "with its head down, an animal's back counts as its head" {
  var grassy = bandback_on(_ => Cell { cover: 0.9 }), bushy = bandback_on(_ => Cell { cover: 1.3 })
  grassy.advance(80.0)
  bushy.advance(80.0)
  expect is_first_drinking(grassy.poses()) and is_first_drinking(bushy.poses())

  lens = Viewpoint { at: point(330.0, 300.0), height: 2.0 }
  [line] = grassy.sight_lines(lens) else panic("it's in view")
  camera = Camera { lens, heading: line.bearing, field_of_view: 0.09 }
  expect line.parts_in_view == 2 and grassy.photograph(camera, 0).points == 67
  expect bushy.sight_lines(lens).is_empty() and bushy.photograph(camera, 0).verdict == :hidden
}

test "patience can run out after the vehicle has gone, and again" {
  visit = Drive { from: 100s, until: 103s, start: point(230.0, 300.0) }
  var scene = with_animals(plain(), dartbuck, far_home, patience: 10.0)
  for ticks in 0..ticks_in(200s) {
    checked_tick(edit scene, vehicle_at([visit], ticks))
    has_circle = ticks_in(110.25s) <= ticks + 1 < ticks_in(180.25s)
    expect circle_of(scene)
      == if has_circle { some(Circle { centre: visit.start, radius: 160.0 }) } else { none }
  }

  var patient = with_animals(plain(), dartbuck, far_home)
  _ = finish_drink(edit scene)
  _ = finish_drink(edit patient, [visit])
  expect total_lost(scene).is_near(162.2, 0.1) and total_lost(patient).is_near(159.65, 0.1)
}
