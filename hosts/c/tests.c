// Tests the library through its C header.
#include <math.h>
#include <stdio.h>
#include <stdlib.h>

#include "savanna.h"

#define EXPECT(condition) \
  do { \
    if (!(condition)) { \
      printf("FAILED: %s, line %d: %s\n", __func__, __LINE__, #condition); \
      exit(1); \
    } \
  } while (0)

static void herds_left_alone_all_drink(void) {
  waterhole_Scene scene = savanna(1);
  advance(&scene, 8 * MINUTE, (waterhole_VehicleOrNone){.is_some = false});
  waterhole_PoseList poses = waterhole_Scene_poses(&scene);
  EXPECT(poses.size == 37);
  for (size_t i = 0; i < poses.size; i++) EXPECT(poses.data[i].thirst < 0.1);
  waterhole_drop_PoseList(&poses);
  waterhole_drop_Scene(&scene);
}

static void mistakes_come_back_as_problems(void) {
  waterhole_SceneOrProblem made = waterhole_Scene_new(2, 2, 1, (waterhole_CellSlice){NULL, 0}, 1);
  EXPECT(made.kind == waterhole_SceneOrProblem_failed && made.failed == waterhole_Problem_bad_grid);

  waterhole_Scene scene = empty_savanna(1);
  waterhole_Temperament hasty = temperaments[BANDBACK];
  hasty.calm_time = hasty.alarm_time;
  waterhole_IntOrProblem added = waterhole_Scene_add_species(&scene, &hasty);
  EXPECT(added.kind == waterhole_IntOrProblem_failed && added.failed == waterhole_Problem_calms_too_fast);

  hasty.calm_time = INT64_MAX;
  added = waterhole_Scene_add_species(&scene, &hasty);
  EXPECT(added.kind == waterhole_IntOrProblem_failed && added.failed == waterhole_Problem_bad_time);

  added = waterhole_Scene_add_herd(&scene, &(waterhole_NewHerd){.home = {NAN, 0}, .adults = 1});
  EXPECT(added.kind == waterhole_IntOrProblem_failed && added.failed == waterhole_Problem_bad_home);
  waterhole_drop_Scene(&scene);
}

int main(void) {
  herds_left_alone_all_drink();
  mistakes_come_back_as_problems();
  puts("The C tests passed.");
}
