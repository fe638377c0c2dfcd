// Tests the library through its C header.
#include <math.h>
#include <stdio.h>
#include <stdlib.h>

#include "savanna.h"

#define EXPECT(condition) \
  do { \
    if (!(condition)) { \
      printf("FAILED: %s, line %d: %s\n", __func__, __LINE__, #condition); \
      exit(1); \
    } \
  } while (0)

enum { ANIMALS = 37 };

static void herds_left_alone_all_drink(void) {
  waterhole_Scene scene = savanna(1);
  advance(&scene, 8 * MINUTE, (waterhole_VehicleOrNone){.is_some = false});
  waterhole_PoseList poses = waterhole_Scene_poses(&scene);
  EXPECT(poses.size == ANIMALS);
  for (size_t i = 0; i < poses.size; i++) EXPECT(poses.data[i].thirst < 0.1);
  waterhole_drop_PoseList(&poses);
  waterhole_drop_Scene(&scene);
}

static void calves_drink_while_their_mothers_do(void) {
  int calf_ticks[ANIMALS] = {0}, mother_ticks[ANIMALS] = {0};
  waterhole_Scene scene = savanna(7);
  for (int tick = 0; tick < 15 * 60 * 20; tick++) {
    advance(&scene, waterhole_tick_seconds, (waterhole_VehicleOrNone){.is_some = false});
    waterhole_PoseList poses = waterhole_Scene_poses(&scene);
    for (int i = 0; i < ANIMALS; i++) {
      const waterhole_Pose *calf = &poses.data[i];
      if (!calf->mother.is_some || poses.data[calf->mother.value].activity != waterhole_Activity_drinking) continue;
      mother_ticks[i]++;
      calf_ticks[i] += calf->activity == waterhole_Activity_drinking;
    }
    waterhole_drop_PoseList(&poses);
  }

  int good_drinkers = 0;
  for (int i = 0; i < ANIMALS; i++) good_drinkers += mother_ticks[i] > 0 && calf_ticks[i] >= 0.8 * mother_ticks[i];
  EXPECT(good_drinkers == 8);
  waterhole_drop_Scene(&scene);
}

static void herds_do_the_same_at_any_frame_rate(void) {
  const waterhole_VehicleOrNone no_vehicle = {.is_some = false};
  waterhole_Scene whole = savanna(7);
  advance(&whole, 600.02, no_vehicle);
  waterhole_PoseList expected = waterhole_Scene_poses(&whole);

  const int rates[] = {20, 30, 60, 144};
  for (size_t r = 0; r < sizeof rates / sizeof rates[0]; r++) {
    waterhole_Scene framed = savanna(7);
    for (int frame = 0; frame < 600 * rates[r]; frame++) advance(&framed, 1.0 / rates[r], no_vehicle);
    advance(&framed, 0.02, no_vehicle);

    waterhole_PoseList poses = waterhole_Scene_poses(&framed);
    EXPECT(poses.size == expected.size);
    for (size_t i = 0; i < poses.size; i++) {
      const waterhole_Pose *a = &poses.data[i], *b = &expected.data[i];
      EXPECT(a->at.x == b->at.x && a->at.y == b->at.y && a->heading == b->heading && a->thirst == b->thirst);
    }
    waterhole_drop_PoseList(&poses);
    waterhole_drop_Scene(&framed);
  }
  waterhole_drop_PoseList(&expected);
  waterhole_drop_Scene(&whole);
}

// Returns how much further from the pool a herd's animals are than a point is, on average.
static double metres_beyond(waterhole_PoseList poses, int64_t herd, Point at) {
  double sum = 0, count = 0;
  for (size_t i = 0; i < poses.size; i++) {
    if (poses.data[i].herd != herd) continue;
    sum += hypot(poses.data[i].at.x - 300, poses.data[i].at.y - 200);
    count++;
  }
  return sum / count - hypot(at.x - 300, at.y - 200);
}

// Returns whether a picture of an animal, through a long lens, earns nothing because it's fleeing.
static bool is_judged_fleeing(const waterhole_Scene *scene, Point from, waterhole_PoseList poses, int64_t subject) {
  Point at = poses.data[subject].at;
  waterhole_Camera camera = {
    .lens = {.at = from, .height = 2},
    .heading = atan2(at.y - from.y, at.x - from.x),
    .field_of_view = 0.09,
  };
  waterhole_PhotoOrProblem photo = waterhole_Scene_photograph(scene, &camera, subject);
  EXPECT(photo.kind == waterhole_PhotoOrProblem_ok);
  return photo.ok.verdict == waterhole_Verdict_subject_fleeing && photo.ok.points == 0;
}

static void a_charge_splits_a_herd_costs_it_time_and_earns_nothing(void) {
  waterhole_Scene scene = savanna(1);
  waterhole_Vehicle vehicle = {.at = {70, 240}, .height = 2.2, .speed = 10, .is_engine_on = true};
  advance(&scene, 8, (waterhole_VehicleOrNone){.is_some = true, .value = vehicle});

  waterhole_PoseList poses = waterhole_Scene_poses(&scene);
  for (size_t i = 0; i < poses.size; i++) {
    const waterhole_Pose *pose = &poses.data[i];
    if (pose->mother.is_some) EXPECT(pose->herd == poses.data[pose->mother.value].herd);
    if (pose->species != BANDBACK) continue;
    EXPECT(is_judged_fleeing(&scene, vehicle.at, poses, (int64_t)i));
  }

  waterhole_HerdReportList herds = waterhole_Scene_herds(&scene);
  EXPECT(herds.size > SPECIES_COUNT);
  int driven_off = 0, driven_on = 0;
  for (size_t i = 0; i < herds.size; i++) {
    double lost_each = herds.data[i].lost_seconds / herds.data[i].adults;
    double pushed_back = metres_beyond(poses, herds.data[i].id, vehicle.at);
    if (herds.data[i].origin != BANDBACK) {  // The other herds are too far off to notice.
      EXPECT(lost_each == 0);
    } else if (pushed_back > 20) {
      EXPECT(7 < lost_each && lost_each <= 8);
      driven_off++;
    } else if (pushed_back < -20) {
      EXPECT(0 < lost_each && lost_each < 1);
      driven_on++;
    } else {  // It ran across the way to the water, and gained a little ground.
      EXPECT(1 <= lost_each && lost_each <= 7);
    }
  }
  EXPECT(driven_off == 2 && driven_on == 2);
  waterhole_drop_PoseList(&poses);
  waterhole_drop_HerdReportList(&herds);
  waterhole_drop_Scene(&scene);
}

// The vehicle drives in behind the dartbucks, from 10 s until 70 s, and pushes them toward the pool.
static void following_a_herd_to_the_water_costs_it_little(void) {
  waterhole_Scene scene = savanna(7);
  advance(&scene, 10, (waterhole_VehicleOrNone){.is_some = false});
  for (int tick = 0; tick < 60 * 20; tick++) {
    double done = fmin(tick * waterhole_tick_seconds * 2 / hypot(15, 115), 1);
    waterhole_Vehicle vehicle = {
      .at = {335 - 15 * done, 405 - 115 * done}, .height = 2.2, .speed = done < 1 ? 2 : 0, .is_engine_on = true,
    };
    bool is_on_map = vehicle.at.y < ROWS * CELL_SIZE;
    advance(&scene, waterhole_tick_seconds, (waterhole_VehicleOrNone){.is_some = is_on_map, .value = vehicle});
  }
  advance(&scene, 8 * MINUTE, (waterhole_VehicleOrNone){.is_some = false});

  waterhole_HerdReportList herds = waterhole_Scene_herds(&scene);
  double lost = 0;
  for (size_t i = 0; i < herds.size; i++) {
    if (herds.data[i].origin == DARTBUCK) lost += herds.data[i].lost_seconds;
  }
  EXPECT(lost / 14 < 8);
  waterhole_drop_HerdReportList(&herds);
  waterhole_drop_Scene(&scene);
}

// The mother runs, stands staring at 8.45 s, and walks away from 8.55 s.
static void a_pause_in_a_flight_earns_nothing(void) {
  enum { MOTHER = 33, CALF = 34 };
  waterhole_Scene scene = savanna(7);
  waterhole_Vehicle vehicle = {.height = 2.2, .speed = 2, .is_engine_on = true};
  for (int tick = 0; tick < 169; tick++) {
    vehicle.at = (Point){540, 180 + vehicle.speed * tick * waterhole_tick_seconds};
    advance(&scene, waterhole_tick_seconds, (waterhole_VehicleOrNone){.is_some = true, .value = vehicle});
  }

  waterhole_PoseList poses = waterhole_Scene_poses(&scene);
  for (int subject = MOTHER; subject <= CALF; subject++) {
    EXPECT(poses.data[subject].activity == waterhole_Activity_alert);
    EXPECT(is_judged_fleeing(&scene, vehicle.at, poses, subject));
  }
  waterhole_drop_PoseList(&poses);
  waterhole_drop_Scene(&scene);
}

static bool is_inside(waterhole_Circle circle, Point at) {
  return hypot(at.x - circle.centre.x, at.y - circle.centre.y) < circle.radius;
}

static void check_step(const waterhole_Pose *before, const waterhole_Pose *adult, waterhole_HerdReportList herds) {
  if (is_alarmed(adult)) return;
  for (size_t i = 0; i < herds.size; i++) {
    waterhole_CircleOrNone circle = herds.data[i].circle;
    if (herds.data[i].id != adult->herd || !circle.is_some) continue;
    EXPECT(is_inside(circle.value, before->at) || !is_inside(circle.value, adult->at));
  }
}

static void herds_go_round_a_parked_vehicle_and_drink(Point parked_at) {
  waterhole_Scene scene = savanna(7);
  set_all_patience(&scene, 30);
  waterhole_VehicleOrNone vehicle = {.is_some = true, .value = {.at = parked_at, .height = 2.2}};
  waterhole_PoseList before = waterhole_Scene_poses(&scene);
  bool has_drunk[ANIMALS] = {false};
  double lost_before = 0;
  for (int tick = 0; tick < 20 * 60 * 20; tick++) {
    advance(&scene, waterhole_tick_seconds, vehicle);
    waterhole_PoseList poses = waterhole_Scene_poses(&scene);
    waterhole_HerdReportList herds = waterhole_Scene_herds(&scene);
    for (int i = 0; i < ANIMALS; i++) {
      const waterhole_Pose *pose = &poses.data[i];
      if (pose->mother.is_some) {
        const waterhole_Pose *mother = &poses.data[pose->mother.value];
        EXPECT(pose->herd == mother->herd && hypot(pose->at.x - mother->at.x, pose->at.y - mother->at.y) <= 5);
      } else {
        check_step(&before.data[i], pose, herds);
        has_drunk[i] |= pose->thirst < 0.4;
      }
    }

    double lost = 0;
    for (size_t i = 0; i < herds.size; i++) lost += herds.data[i].lost_seconds;
    EXPECT(lost >= lost_before - 1e-9);
    lost_before = lost;
    waterhole_drop_HerdReportList(&herds);
    waterhole_drop_PoseList(&before);
    before = poses;
  }

  int drinkers = 0;
  for (int i = 0; i < ANIMALS; i++) drinkers += has_drunk[i];
  EXPECT(drinkers == 29);
  waterhole_drop_PoseList(&before);
  waterhole_drop_Scene(&scene);
}

static bool bandbacks_have_circle(const waterhole_Scene *scene) {
  waterhole_HerdReportList herds = waterhole_Scene_herds(scene);
  bool has_one = herds.data[BANDBACK].circle.is_some;
  waterhole_drop_HerdReportList(&herds);
  return has_one;
}

static void a_circle_is_dropped_ten_seconds_after_the_vehicle_leaves(void) {
  waterhole_Scene scene = savanna(7);
  set_all_patience(&scene, 30);
  waterhole_VehicleOrNone vehicle = {.is_some = true, .value = {.at = {165, 245}, .height = 2.2, .is_engine_on = true}};
  advance(&scene, 150, vehicle);

  vehicle.is_some = false;
  advance(&scene, 9.95, vehicle);
  EXPECT(bandbacks_have_circle(&scene));
  advance(&scene, waterhole_tick_seconds, vehicle);
  EXPECT(!bandbacks_have_circle(&scene));
  waterhole_drop_Scene(&scene);
}

static void mistakes_come_back_as_problems(void) {
  waterhole_SceneOrProblem made = waterhole_Scene_new(2, 2, 1, (waterhole_CellSlice){NULL, 0}, 1);
  EXPECT(made.kind == waterhole_SceneOrProblem_failed && made.failed == waterhole_Problem_bad_grid);

  waterhole_Scene scene = empty_savanna(1);
  waterhole_Temperament hasty = temperaments[BANDBACK];
  hasty.calm_time = hasty.alarm_time;
  waterhole_IntOrProblem added = waterhole_Scene_add_species(&scene, &hasty);
  EXPECT(added.kind == waterhole_IntOrProblem_failed && added.failed == waterhole_Problem_calms_too_fast);

  hasty.calm_time = INT64_MAX;
  added = waterhole_Scene_add_species(&scene, &hasty);
  EXPECT(added.kind == waterhole_IntOrProblem_failed && added.failed == waterhole_Problem_bad_time);

  added = waterhole_Scene_add_herd(&scene, &(waterhole_NewHerd){.home = {NAN, 0}, .adults = 1});
  EXPECT(added.kind == waterhole_IntOrProblem_failed && added.failed == waterhole_Problem_bad_home);

  waterhole_NothingOrProblem set = waterhole_Scene_set_patience(&scene, BANDBACK, NAN);
  EXPECT(set.kind == waterhole_NothingOrProblem_failed && set.failed == waterhole_Problem_bad_patience);
  waterhole_drop_Scene(&scene);
}

int main(void) {
  herds_left_alone_all_drink();
  calves_drink_while_their_mothers_do();
  herds_do_the_same_at_any_frame_rate();
  a_charge_splits_a_herd_costs_it_time_and_earns_nothing();
  following_a_herd_to_the_water_costs_it_little();
  a_pause_in_a_flight_earns_nothing();
  herds_go_round_a_parked_vehicle_and_drink((Point){249, 221});
  herds_go_round_a_parked_vehicle_and_drink((Point){358, 197});
  a_circle_is_dropped_ten_seconds_after_the_vehicle_leaves();
  mistakes_come_back_as_problems();
  puts("The C tests passed.");
}
