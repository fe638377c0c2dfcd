#include "savanna.h"

#include <math.h>
#include <stdio.h>
#include <stdlib.h>

const char *const species_names[SPECIES_COUNT] = {"bandback", "dartbuck", "towerneck"};

const waterhole_Temperament temperaments[SPECIES_COUNT] = {
  // Steady, and quick to forgive.
  [BANDBACK] = {
    .height = 1.5, .walk_speed = 1.4, .run_speed = 10, .sight_range = 250, .hearing_range = 200,
    .flight_distance = 30, .trust = 0.7, .alarm_time = 2, .calm_time = 90,
    .settle_time = 90, .watch_time = 25, .drink_time = 90,
    .thirst_time = 120 * MINUTE,
  },
  // Too short to see over the long grass, so it listens, and believes everyone.
  [DARTBUCK] = {
    .height = 0.9, .walk_speed = 1.2, .run_speed = 14, .sight_range = 180, .hearing_range = 300,
    .flight_distance = 40, .trust = 1, .alarm_time = 0.5, .calm_time = 3 * MINUTE,
    .settle_time = 2 * MINUTE, .watch_time = 12, .drink_time = 60,
    .thirst_time = 120 * MINUTE,
  },
  // Sees over the bushes, and makes up its own mind.
  [TOWERNECK] = {
    .height = 4.8, .walk_speed = 1.6, .run_speed = 9, .sight_range = 450, .hearing_range = 150,
    .flight_distance = 45, .trust = 0.4, .alarm_time = 3, .calm_time = 4 * MINUTE,
    .settle_time = 2 * MINUTE, .watch_time = 40, .drink_time = 2 * MINUTE,
    .thirst_time = 180 * MINUTE,
  },
};

static bool is_in_oval(Point at, double x, double y, double half_width, double half_height) {
  return hypot((at.x - x) / half_width, (at.y - y) / half_height) < 1;
}

waterhole_Cell savanna_cell(Point at) {
  // The ground dips gently toward the pool.
  waterhole_Cell cell = {.elevation = 0.01 * fmax(hypot(at.x - 300, at.y - 200) - 45, 0)};
  if (is_in_oval(at, 300, 200, 40, 24)) {
    cell.surface = waterhole_Surface_water;
  } else if (is_in_oval(at, 190, 215, 16, 24)) {  // A heap of boulders.
    cell.surface = waterhole_Surface_blocked;
    cell.cover = 8;
  } else if (is_in_oval(at, 370, 150, 22, 12) || is_in_oval(at, 130, 90, 30, 16)) {  // Thickets.
    cell.surface = waterhole_Surface_blocked;
    cell.cover = 3;
  } else if (is_in_oval(at, 400, 290, 45, 20)) {  // Long grass.
    cell.cover = 1.1;
  }
  return cell;
}

bool is_alarmed(const waterhole_Pose *pose) {
  return pose->activity == waterhole_Activity_alert || pose->activity == waterhole_Activity_retreating ||
         pose->activity == waterhole_Activity_fleeing;
}

void give_up(waterhole_Problem problem) {
  waterhole_Str message = waterhole_describe(problem);
  fprintf(stderr, "Refused: %.*s\n", (int)message.size, message.data);
  exit(1);
}

void advance(waterhole_Scene *scene, double seconds, waterhole_VehicleOrNone vehicle) {
  waterhole_NothingOrProblem advanced = waterhole_Scene_advance(scene, seconds, vehicle);
  if (advanced.kind == waterhole_NothingOrProblem_failed) give_up(advanced.failed);
}

void add_all_species(waterhole_Scene *scene) {
  for (int i = 0; i < SPECIES_COUNT; i++) {
    waterhole_IntOrProblem added = waterhole_Scene_add_species(scene, &temperaments[i]);
    if (added.kind == waterhole_IntOrProblem_failed) give_up(added.failed);
  }
}

void set_all_patience(waterhole_Scene *scene, double seconds) {
  for (int i = 0; i < SPECIES_COUNT; i++) {
    waterhole_NothingOrProblem set = waterhole_Scene_set_patience(scene, i, seconds);
    if (set.kind == waterhole_NothingOrProblem_failed) give_up(set.failed);
  }
}

waterhole_Scene empty_savanna(int64_t seed) {
  static waterhole_Cell cells[ROWS * COLUMNS];
  for (int i = 0; i < ROWS * COLUMNS; i++) {
    cells[i] = savanna_cell((Point){(i % COLUMNS + 0.5) * CELL_SIZE, (i / COLUMNS + 0.5) * CELL_SIZE});
  }

  waterhole_SceneOrProblem made =
      waterhole_Scene_new(COLUMNS, ROWS, CELL_SIZE, (waterhole_CellSlice){cells, ROWS * COLUMNS}, seed);
  if (made.kind == waterhole_SceneOrProblem_failed) give_up(made.failed);
  add_all_species(&made.ok);
  return made.ok;
}

waterhole_Scene savanna(int64_t seed) {
  const waterhole_NewHerd herds[SPECIES_COUNT] = {
    {.species = BANDBACK, .home = {70, 240}, .adults = 12, .calves = 4, .thirst = 0.8},
    {.species = DARTBUCK, .home = {330, 370}, .adults = 14, .calves = 3, .thirst = 0.8},
    {.species = TOWERNECK, .home = {550, 250}, .adults = 3, .calves = 1, .thirst = 0.7},
  };

  waterhole_Scene scene = empty_savanna(seed);
  for (int i = 0; i < SPECIES_COUNT; i++) {
    waterhole_IntOrProblem added = waterhole_Scene_add_herd(&scene, &herds[i]);
    if (added.kind == waterhole_IntOrProblem_failed) give_up(added.failed);
  }
  return scene;
}
