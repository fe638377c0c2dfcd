// Runs a crowded scene on a large map, checks the calves, and prints how long things took.
// Usage: migration [CELLS_ON_A_SIDE HERDS ADULTS_IN_EACH SECONDS]
#include <math.h>
#include <stdio.h>
#include <stdlib.h>
#include <time.h>

#include "savanna.h"

static double now(void) { return (double)clock() / CLOCKS_PER_SEC; }

// A lake in the middle of a plain that's dotted with bushes.
static waterhole_Scene make_plain(int side) {
  size_t count = (size_t)side * side;
  waterhole_Cell *cells = calloc(count, sizeof *cells);
  if (!cells) exit(1);
  for (size_t i = 0; i < count; i++) {
    int x = i % side, y = i / side;
    if (hypot(x - side / 2, y - side / 2) < 25) cells[i].surface = waterhole_Surface_water;
    else if ((x * 7 + y * y * 13) % 101 == 0) cells[i].cover = 3;
  }

  waterhole_SceneOrProblem made = waterhole_Scene_new(side, side, 2, (waterhole_CellSlice){cells, count}, 1);
  free(cells);
  if (made.kind == waterhole_SceneOrProblem_failed) give_up(made.failed);
  return made.ok;
}

static bool calves_are_with_mothers(const waterhole_Scene *scene) {
  waterhole_PoseList poses = waterhole_Scene_poses(scene);
  bool are_together = true;
  for (size_t i = 0; i < poses.size; i++) {
    if (!poses.data[i].mother.is_some) continue;
    const waterhole_Pose *calf = &poses.data[i], *mother = &poses.data[calf->mother.value];
    double gap = hypot(calf->at.x - mother->at.x, calf->at.y - mother->at.y);
    are_together &= calf->herd == mother->herd && gap <= waterhole_leash + 1e-9;
  }
  waterhole_drop_PoseList(&poses);
  return are_together;
}

static bool has_circle(const waterhole_Scene *scene) {
  waterhole_HerdReportList herds = waterhole_Scene_herds(scene);
  bool has_one = herds.data[0].circle.is_some;
  waterhole_drop_HerdReportList(&herds);
  return has_one;
}

// A bandback is held up near a corner, so the search for its bank covers nearly all the map.
static void time_a_way_round(int side) {
  waterhole_Scene scene = make_plain(side);
  add_all_species(&scene);
  set_all_patience(&scene, 10);
  waterhole_NewHerd herd = {.species = BANDBACK, .home = {100, 100}, .adults = 1, .thirst = 0.8};
  waterhole_IntOrProblem added = waterhole_Scene_add_herd(&scene, &herd);
  if (added.kind == waterhole_IntOrProblem_failed) give_up(added.failed);

  waterhole_VehicleOrNone vehicle = {.is_some = true, .value = {.at = {140, 140}, .height = 2.2, .is_engine_on = true}};
  double seconds = 0;
  for (int tick = 0; tick < 60 * 20 && !has_circle(&scene); tick++) {
    double began = now();
    advance(&scene, waterhole_tick_seconds, vehicle);
    seconds = fmax(seconds, now() - began);
  }
  printf("Finding %s way round took %.0f ms.\n", has_circle(&scene) ? "a" : "that there's no", 1000 * seconds);
  waterhole_drop_Scene(&scene);
}

int main(int argc, char **argv) {
  int side = 500, herds = 12, adults = 40, seconds = 120;
  if (argc == 5) side = atoi(argv[1]), herds = atoi(argv[2]), adults = atoi(argv[3]), seconds = atoi(argv[4]);

  double began = now(), middle = side;
  waterhole_Scene scene = make_plain(side);
  add_all_species(&scene);
  for (int i = 0; i < herds; i++) {
    double angle = 2 * M_PI * i / herds;
    waterhole_NewHerd herd = {
      .species = i % SPECIES_COUNT, .home = {middle + 120 * cos(angle), middle + 120 * sin(angle)},
      .adults = adults, .calves = adults / 4, .thirst = 0.8,
    };
    waterhole_IntOrProblem added = waterhole_Scene_add_herd(&scene, &herd);
    if (added.kind == waterhole_IntOrProblem_failed) give_up(added.failed);
  }
  printf("%d animals on %d by %d cells took %.2f s to set up.\n", herds * (adults + adults / 4), side, side, now() - began);

  // The herds have the first half to themselves, and then a vehicle races round the lake.
  int ticks = (int)lround(seconds / waterhole_tick_seconds);
  double total = 0, slowest = 0;
  for (int tick = 0; tick < ticks; tick++) {
    double angle = tick * waterhole_tick_seconds * 15 / 70;
    waterhole_Vehicle vehicle = {
      .at = {middle + 70 * cos(angle), middle + 70 * sin(angle)}, .height = 2.2, .speed = 15, .is_engine_on = true,
    };
    began = now();
    advance(&scene, waterhole_tick_seconds, (waterhole_VehicleOrNone){.is_some = tick >= ticks / 2, .value = vehicle});
    total += now() - began;
    slowest = fmax(slowest, now() - began);
    if (!calves_are_with_mothers(&scene)) return puts("FAILED: a calf was parted from its mother"), 1;
  }
  printf("A tick took %.2f ms on average, and %.2f ms at most.\n", 1000 * total / ticks, 1000 * slowest);

  began = now();
  waterhole_SightLineListOrProblem lines = waterhole_Scene_sight_lines(&scene, &(waterhole_Viewpoint){{middle, middle}, 2});
  if (lines.kind == waterhole_SightLineListOrProblem_failed) give_up(lines.failed);
  printf("Finding %zu sight lines took %.2f ms.\n", lines.ok.size, 1000 * (now() - began));
  waterhole_drop_SightLineList(&lines.ok);
  waterhole_drop_Scene(&scene);

  time_a_way_round(side);
}
