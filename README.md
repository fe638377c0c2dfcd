# Patience at the Waterhole
A library for a practice game in C, which teaches a trainee guide where and when to park. The game
supplies the terrain, the species' temperaments and the vehicle, and does the drawing. The library
runs herds that balance thirst against unease, take turns as lookout, keep their young close and
borrow each other's alarm. It returns poses, sight lines, what a photograph earns, and the drinking
time that each herd lost to the vehicle.

## Build it and run the demo
```sh
stet build --lib c waterhole.stet -o dist/c
cc -O2 -iquote dist/c hosts/c/practice.c hosts/c/savanna.c dist/c/waterhole_rt.c dist/c/libwaterhole.a -pthread -lm -o dist/practice
dist/practice
```
Three trainees visit the same waterhole, and each gets a map and a debrief. The one who parks early
and switches off costs the herds nothing, and takes the best pictures.

## Call it from your game
Distances are in metres, times in seconds and angles in radians. Compile this as above, in place of
the two files from hosts/c.
```c
#include <stdio.h>
#include "waterhole.h"

int main(void) {
  // A flat plain of 200 m by 200 m, with a river along one edge.
  static waterhole_Cell cells[50 * 50];
  for (int x = 0; x < 50; x++) cells[x].surface = waterhole_Surface_water;
  waterhole_SceneOrProblem made = waterhole_Scene_new(50, 50, 4, (waterhole_CellSlice){cells, 50 * 50}, 1);
  if (made.kind != waterhole_SceneOrProblem_ok) return 1;
  waterhole_Scene *scene = &made.ok;

  waterhole_IntOrProblem species = waterhole_Scene_add_species(scene, &(waterhole_Temperament){
    .height = 1.5, .walk_speed = 1.4, .run_speed = 10, .sight_range = 250, .hearing_range = 200,
    .flight_distance = 30, .trust = 0.7, .alarm_time = 2, .calm_time = 90, .settle_time = 90,
    .watch_time = 25, .drink_time = 90, .thirst_time = 7200});
  if (species.kind != waterhole_IntOrProblem_ok) return 1;
  waterhole_NewHerd herd = {.species = species.ok, .home = {100, 150}, .adults = 8, .calves = 2, .thirst = 0.8};
  if (waterhole_Scene_add_herd(scene, &herd).kind != waterhole_IntOrProblem_ok) return 1;

  // The trainee waits by the river for five minutes, with the engine running.
  waterhole_VehicleOrNone vehicle = {.is_some = true, .value = {.at = {130, 10}, .height = 2.2, .is_engine_on = true}};
  for (int frame = 0; frame < 300 * 60; frame++) {
    if (waterhole_Scene_advance(scene, 1.0 / 60, vehicle).kind != waterhole_NothingOrProblem_ok) return 1;
    waterhole_PoseList poses = waterhole_Scene_poses(scene);
    // Draw poses.data[0] to poses.data[poses.size - 1] here.
    waterhole_drop_PoseList(&poses);
  }

  waterhole_HerdReportList herds = waterhole_Scene_herds(scene);
  for (size_t i = 0; i < herds.size; i++) {
    printf("Herd %d lost %.0f s each.\n", (int)herds.data[i].id, herds.data[i].lost_seconds / herds.data[i].adults);
  }
  waterhole_drop_HerdReportList(&herds);
  waterhole_drop_Scene(scene);
}
```

| `waterhole_Scene_…` | What it does |
|-|-|
| `new`, `add_species`, `add_herd` | Set up the terrain and the animals |
| `advance` | Lets time pass, with the vehicle where it is now |
| `poses` | Each animal's place, heading, speed, activity, herd and mother. Its position in the list is its id |
| `sight_lines` | The animals that can be seen from a lens, with their distance and bearing |
| `photograph` | What a picture of one animal earns, from 0 to 100, and why if it doesn't count |
| `herds` | Each herd's size, thirst and lost drinking time |

dist/c/waterhole.h documents each field. A bad number comes back as a `Problem`, which
`waterhole_describe` puts into words, but an enum value that the header doesn't list ends the
process. Free each list and the scene with its `waterhole_drop_…` function, and use a scene from one
thread at a time. Poses change 20 times a second, so blend them if you draw faster. NOTES.md has the
details of how animals behave.

hosts/c/migration.c times a crowded scene. A tick of 50 ms took about 0.2 ms with 120 animals, 2 ms
with 600 and 19 ms with 2,400, and grows with the square of their number. Adding a herd finds its
way home from every cell, which took 0.1 s on a map of 500 by 500.

## Lost drinking time
It's the delay that the vehicle caused each adult on its trips to the water. Ground that an animal
is pushed over toward the water is ground that it needn't walk, so that time isn't lost. A debrief
has two limits to allow for:
- A herd that hasn't yet set out loses nothing, however far it's chased.
- Time that has been counted is never given back. A herd that's held up and then chased to the water
  may drink on time, and still have lost the time that it was held up for.

## What's proved
- A photograph earns nothing if its subject's pose is fleeing or retreating.
- Every calf's pose names an adult as its mother, and is in that adult's herd.
- An animal notices the vehicle exactly when it's within earshot, or in range along a clear line. It
  borrows alarm only from another that it can see, or one of its own species within its hearing
  range, and borrowed alarm is weaker than its source. How far each kind of driving carries, and
  whether a line is clear, are only tested.
- A species' unease falls by less in a tick than it can rise, and with nothing to fear it does fall.
  That these rates match the temperament's times is only tested.
- Advancing never lowers an animal's lost time, and splitting or joining herds leaves it as it was.
  Adding it up for each herd is only tested.
- What an animal loses on a trip is the furthest behind that it has been counted, with ground gained
  taken off, and no saving passes to its next trip. Which ticks count, how ground is measured and
  when a trip ends are only tested.
- Adding a species, adding a herd or advancing changes nothing if it's refused.

That a calf is within 5 m of its mother is checked on every move, and it's proved that no move skips
the check.

## What's only tested
The rest: that a vehicle nobody notices changes nothing, movement, lookouts, when herds split and
join, that herds calm down and drink once they're left alone, sight lines, and how many points a good
picture gets. Lost time is compared with the same animal's undisturbed trip. On generated drives, with
cells of 4 m, a lone animal's loss is checked never to be more than 3 s over the furthest that it has
really been behind. The rules are also tried on generated terrain with odd species. Indexes and sums
that aren't proved safe are checked at run time, and end the process if they fail. test/hosts.sh
builds and runs the programs in hosts/c.
