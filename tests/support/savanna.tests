// The demo's terrain and herds, as in hosts/c/savanna.c.

import /src/fixtures { bandback, dartbuck, laid_out, towerneck }
import /src/space { Point, distance, point }
import /src/terrain { Cell }
import /waterhole { Scene }
import ./scenes { scene_on, with_animals }

fn is_in_oval(at: Point, x: F64, y: F64, half_width: F64, half_height: F64) -> Bool {
  point((at.x - x) / half_width, (at.y - y) / half_height).length() < 1.0
}

fn savanna_cell(at: Point) -> Cell {
  elevation = 0.01 * max(distance(at, point(300.0, 200.0)) - 45.0, 0.0)
  if is_in_oval(at, 300.0, 200.0, 40.0, 24.0) {
    Cell { surface: :water, elevation }
  } else if is_in_oval(at, 190.0, 215.0, 16.0, 24.0) {
    Cell { surface: :blocked, elevation, cover: 8.0 }
  } else if is_in_oval(at, 370.0, 150.0, 22.0, 12.0) or is_in_oval(at, 130.0, 90.0, 30.0, 16.0) {
    Cell { surface: :blocked, elevation, cover: 3.0 }
  } else {
    Cell { elevation, cover: if is_in_oval(at, 400.0, 290.0, 45.0, 20.0) { 1.1 } else { 0.0 } }
  }
}

pub fn savanna() -> Scene { scene_on(laid_out(150, 100, 4.0, savanna_cell), 7) }

// The towernecks' adults are animals 33, 35 and 36.
pub fn demo(patience: F64? = none) -> Scene {
  var scene = with_animals(savanna(), bandback, point(70.0, 240.0), 12, patience, 4)
  scene = with_animals(scene, dartbuck, point(330.0, 370.0), 14, patience, 3)
  with_animals(scene, towerneck, point(550.0, 250.0), 3, patience, 1, 0.7)
}
