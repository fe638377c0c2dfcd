// Four trainees visit the same waterhole for ten minutes, and each gets a map and a debrief.
#include <ctype.h>
#include <math.h>
#include <stdio.h>

#include "savanna.h"

enum { FRAMES_PER_SECOND = 20, VISIT_SECONDS = 600, MAP_SECOND = 170, SECONDS_PER_SHOT = 20 };

typedef struct {
  const char *story;
  double sets_off;  // In seconds.
  double speed;
  Point parks_at;
  bool leaves_engine_on;
  double patience;  // The herds', in seconds, or 0 if they have none.
} Drive;

static const Drive drives[] = {
  {"Amani comes early, parks well back and switches off.", 0, 5, {290, 135}, false, 0},
  {"Baraka parks in the same place, but comes late and leaves the engine on.", 100, 5, {290, 135}, true, 0},
  {"Chiku races to the water's edge while they're drinking.", 150, 12, {275, 175}, false, 0},
  {"Dalia idles on the bandbacks' way to the water, until they lose patience and go round.", 0, 12, {165, 245}, true, 30},
};

static const Point gate = {290, 2};

static waterhole_VehicleOrNone vehicle_at(const Drive *drive, double seconds) {
  if (seconds < drive->sets_off) return (waterhole_VehicleOrNone){.is_some = false};

  Point way = {drive->parks_at.x - gate.x, drive->parks_at.y - gate.y};
  double done = fmin((seconds - drive->sets_off) * drive->speed / hypot(way.x, way.y), 1);
  waterhole_Vehicle vehicle = {
    .at = {gate.x + way.x * done, gate.y + way.y * done},
    .height = 2.2,
    .speed = done < 1 ? drive->speed : 0,
    .is_engine_on = done < 1 || drive->leaves_engine_on,
  };
  return (waterhole_VehicleOrNone){.is_some = true, .value = vehicle};
}

// Points a 400 mm lens at each animal in sight, and returns what the best picture earns.
static int best_shot(const waterhole_Scene *scene, Point at) {
  waterhole_Viewpoint lens = {.at = at, .height = 2};
  waterhole_SightLineListOrProblem lines = waterhole_Scene_sight_lines(scene, &lens);
  if (lines.kind == waterhole_SightLineListOrProblem_failed) give_up(lines.failed);

  int best = 0;
  for (size_t i = 0; i < lines.ok.size; i++) {
    waterhole_Camera camera = {.lens = lens, .heading = lines.ok.data[i].bearing, .field_of_view = 0.09};
    waterhole_PhotoOrProblem photo = waterhole_Scene_photograph(scene, &camera, lines.ok.data[i].animal);
    if (photo.kind == waterhole_PhotoOrProblem_failed) give_up(photo.failed);
    if (photo.ok.points > best) best = (int)photo.ok.points;
  }
  waterhole_drop_SightLineList(&lines.ok);
  return best;
}

static bool is_on_a_circle(waterhole_HerdReportList herds, Point at) {
  for (size_t i = 0; i < herds.size; i++) {
    if (!herds.data[i].circle.is_some) continue;
    waterhole_Circle circle = herds.data[i].circle.value;
    if (fabs(hypot(at.x - circle.centre.x, at.y - circle.centre.y) - circle.radius) < 4) return true;
  }
  return false;
}

static void draw(const waterhole_Scene *scene, Point vehicle) {
  enum { WIDTH = 100, HEIGHT = 34, METRES_ACROSS = 6, METRES_DOWN = 12, FIRST = 8, LAST = 27 };
  char map[HEIGHT][WIDTH + 1] = {0};
  waterhole_HerdReportList herds = waterhole_Scene_herds(scene);
  for (int y = 0; y < HEIGHT; y++) {
    for (int x = 0; x < WIDTH; x++) {
      Point at = {(x + 0.5) * METRES_ACROSS, (y + 0.5) * METRES_DOWN};
      waterhole_Cell cell = savanna_cell(at);
      map[y][x] = cell.surface == waterhole_Surface_water     ? '~'
                  : cell.surface == waterhole_Surface_blocked ? '#'
                  : cell.cover > 0                            ? '"'
                  : is_on_a_circle(herds, at)                 ? '.'
                                                              : ' ';
    }
  }
  waterhole_drop_HerdReportList(&herds);

  waterhole_PoseList poses = waterhole_Scene_poses(scene);
  for (size_t i = 0; i < poses.size; i++) {
    const waterhole_Pose *pose = &poses.data[i];
    char letter = species_names[pose->species][0];
    map[(int)(pose->at.y / METRES_DOWN)][(int)(pose->at.x / METRES_ACROSS)] = is_alarmed(pose) ? toupper(letter) : letter;
  }
  waterhole_drop_PoseList(&poses);

  map[(int)(vehicle.y / METRES_DOWN)][(int)(vehicle.x / METRES_ACROSS)] = '@';

  // The view is of the pool, unless that would leave the vehicle at its left edge.
  int left = (int)fmax(fmin(vehicle.x / METRES_ACROSS - 23, 20), 0);
  for (int y = FIRST; y <= LAST; y++) printf("  |%.60s|\n", map[y] + left);
}

// A herd may have split, so its parts are added up by their origin.
static void debrief(const waterhole_Scene *scene) {
  waterhole_HerdReportList herds = waterhole_Scene_herds(scene);
  for (int origin = 0; origin < SPECIES_COUNT; origin++) {
    double lost = 0;
    int adults = 0, parts = 0;
    for (size_t i = 0; i < herds.size; i++) {
      if (herds.data[i].origin != origin) continue;
      lost += herds.data[i].lost_seconds;
      adults += (int)herds.data[i].adults;
      parts++;
    }
    printf("  The %ss lost %.0f s of drinking each", species_names[origin], lost / adults);
    if (parts > 1) printf(", and are still in %d parts", parts);
    puts(".");
  }
  waterhole_drop_HerdReportList(&herds);
}

static void visit(const Drive *drive) {
  printf("\n%s\n", drive->story);
  waterhole_Scene scene = savanna(7);
  if (drive->patience > 0) set_all_patience(&scene, drive->patience);
  int points = 0;
  for (int frame = 1; frame <= VISIT_SECONDS * FRAMES_PER_SECOND; frame++) {
    waterhole_VehicleOrNone vehicle = vehicle_at(drive, (double)frame / FRAMES_PER_SECOND);
    advance(&scene, 1.0 / FRAMES_PER_SECOND, vehicle);
    if (!vehicle.is_some) continue;
    if (frame == MAP_SECOND * FRAMES_PER_SECOND) draw(&scene, vehicle.value.at);
    if (frame % (SECONDS_PER_SHOT * FRAMES_PER_SECOND) == 0) points += best_shot(&scene, vehicle.value.at);
  }

  debrief(&scene);
  printf("  The photographs earned %d points.\n", points);
  waterhole_drop_Scene(&scene);
}

int main(void) {
  puts("@ vehicle   ~ water   # rock or thicket   \" long grass   . a circle that a herd keeps out of");
  puts("b bandback   d dartbuck   t towerneck, each in capitals when it's alarmed");
  for (size_t i = 0; i < sizeof drives / sizeof drives[0]; i++) visit(&drives[i]);
}
