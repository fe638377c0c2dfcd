# Patience at the Waterhole
This library runs the animals in a practice game, which teaches a trainee photography guide where and
when to park. The game is written in C. It supplies the terrain, the species' temperaments and the
vehicle, and does the drawing.

The library moves herds that balance thirst against unease, take turns as lookout, keep their young
close and borrow each other's alarm. It tells the game where each animal is and what it's doing, which
ones the camera can see, what a photograph earns, and how much drinking time the vehicle has cost
each herd.

## Run the demo
You need `stet` and a C compiler. Run these commands in this folder.
```sh
stet build --lib c waterhole.stet -o dist/c
cc -O2 -iquote dist/c hosts/c/practice.c hosts/c/savanna.c dist/c/waterhole_rt.c dist/c/libwaterhole.a -pthread -lm -o dist/practice
dist/practice
```
Four trainees visit the same waterhole, and the demo prints a map and a debrief for each. The one who
parks early and switches off costs the herds nothing, and takes the best pictures. The fourth idles in
a herd's way, until it loses patience and goes round.

## Call it from your game
A game makes a scene, adds species and herds to it, and then advances it in each frame. Distances are
in metres, times are in seconds and angles are in radians. Save this program as example.c.
```c
#include <stdio.h>
#include "waterhole.h"

int main(void) {
  // A flat plain of 200 m by 200 m, with a river along one edge.
  static waterhole_Cell cells[50 * 50];
  for (int x = 0; x < 50; x++) cells[x].surface = waterhole_Surface_water;
  waterhole_SceneOrProblem made = waterhole_Scene_new(50, 50, 4, (waterhole_CellSlice){cells, 50 * 50}, 1);
  if (made.kind != waterhole_SceneOrProblem_ok) return 1;
  waterhole_Scene *scene = &made.ok;

  waterhole_IntOrProblem species = waterhole_Scene_add_species(scene, &(waterhole_Temperament){
    .height = 1.5, .walk_speed = 1.4, .run_speed = 10, .sight_range = 250, .hearing_range = 200,
    .flight_distance = 30, .trust = 0.7, .alarm_time = 2, .calm_time = 90, .settle_time = 90,
    .watch_time = 25, .drink_time = 90, .thirst_time = 7200});
  if (species.kind != waterhole_IntOrProblem_ok) return 1;
  waterhole_NewHerd herd = {.species = species.ok, .home = {100, 150}, .adults = 8, .calves = 2, .thirst = 0.8};
  if (waterhole_Scene_add_herd(scene, &herd).kind != waterhole_IntOrProblem_ok) return 1;

  // The trainee waits by the river for five minutes, with the engine running.
  waterhole_VehicleOrNone vehicle = {.is_some = true, .value = {.at = {130, 10}, .height = 2.2, .is_engine_on = true}};
  for (int frame = 0; frame < 300 * 60; frame++) {
    if (waterhole_Scene_advance(scene, 1.0 / 60, vehicle).kind != waterhole_NothingOrProblem_ok) return 1;
    waterhole_PoseList poses = waterhole_Scene_poses(scene);
    // Draw poses.data[0] to poses.data[poses.size - 1] here.
    waterhole_drop_PoseList(&poses);
  }

  waterhole_HerdReportList herds = waterhole_Scene_herds(scene);
  for (size_t i = 0; i < herds.size; i++) {
    printf("Herd %d lost %.0f s each.\n", (int)herds.data[i].id, herds.data[i].lost_seconds / herds.data[i].adults);
  }
  waterhole_drop_HerdReportList(&herds);
  waterhole_drop_Scene(scene);
}
```
These commands build it and run it.
```sh
stet build --lib c waterhole.stet -o dist/c
cc -O2 -iquote dist/c example.c dist/c/waterhole_rt.c dist/c/libwaterhole.a -pthread -lm -o dist/example
dist/example
```
It prints one line.
```text
Herd 0 lost 229 s each.
```

| `waterhole_Scene_…` | What it does |
|-|-|
| `new`, `add_species`, `add_herd` | These set up the terrain and the animals. |
| `set_patience` | This has a species go round the vehicle once it has been held up for 10 to 3,600 s. |
| `advance` | This lets time pass, with the vehicle where it is now. |
| `poses` | This lists each animal's place, heading, speed, activity, herd and mother. An animal's position in the list is its id. |
| `sight_lines` | This lists the animals that can be seen from a lens, with their distance and bearing. |
| `photograph` | This says what a picture of one animal earns, from 0 to 100, or why it doesn't count. |
| `herds` | This reports each herd's size, thirst and lost drinking time, and any circle that it keeps out of. |

The header, dist/c/waterhole.h, documents each field. A bad number comes back as a `Problem`, which
`waterhole_describe` puts into words, but an enum value that the header doesn't list ends the
process. Free each list and the scene with its `waterhole_drop_…` function, and use a scene from one
thread at a time. Poses change 20 times a second, and each such step is called a tick. Blend them if
you draw faster. Read [the limits](#limits) before you design a map or a debrief.

## What's proved and what's only tested
`stet prove` proves these rules for any scene and any driving, in every call that returns.
- A vehicle that no adult can see or hear changes nothing.
- The most that an adult's unease can fall in a tick is less than the most that it can rise, and
  everyone calms down once the vehicle has gone.
- Every calf is in its mother's herd, however herds split.
- A photograph earns nothing while its subject is running or walking away, or in the two seconds
  after.
- An adult that has never been alarmed, and whose herd has never gone round, has lost no drinking
  time. Time that has been lost never falls, and no split or join changes the total.

Two more rules are checked on every move, and it's proved that no move skips the check. A calf stays
within 5 m of its mother, and an adult that's at ease doesn't step into a circle that its herd keeps
out of.

Most of the rest is only tested. That includes how animals move, when herds split and join, that they
get their drink, what the camera sees, how many points a good picture earns, and that the time charged
matches the real delay. `stet test --scripts` runs the tests, along with the demo and the example above.
[Exactly what's proved](#exactly-whats-proved) has the full list, and says where each proof stops.

## The fine print
NOTES.md has the rules that must always hold, and the details of behaviour that aren't here.

### Photographs
A picture earns nothing while its subject is running or walking away. An animal may pause and then go
on, so it and its calves still count as fleeing for two seconds (40 ticks) afterwards, even if the
vehicle has gone. A longer pause counts as a stop. Their poses show what they're really doing.

### Getting away
An adult that's walking away or running goes round water and blocked ground, and counts as fleeing all
the way. It stands at bay, with a speed of 0, only if it's cornered. That means that no walk of up to
40 m would leave it 5 m farther from the vehicle, without bringing it over 5 m nearer on the way. If it
can't tell where the vehicle is, farther means along the way that it's running. A mother may also stop
to wait for her calf.

### Places at the water
Adults line the bank, with room between them where there is some. On a crowded bank, an adult picks no
place within 0.5 m of another adult's while it has a straight walk of up to 30 m to a free one that it
may use. If there's none when it picks, it shares, and the game may draw one inside the other.

While a mother drinks, each of her calves walks to a spot of its own at the water's edge beside her,
faces the water and drinks. On an open bank that takes at most five seconds. The spot has to be free,
within 5 m of her, and a straight walk from her. A calf that has none, as in a narrow gully or on a
bank that's full, stays by her, and grazes unless that puts it within 0.8 m of the water. A straight
bank of 4 m cells has room for 20 calves by one mother.

### Going round
A species that has no patience waits for as long as the vehicle is in its way. Give it one at any
time, as in `waterhole_Scene_set_patience(scene, species.ok, 30)`. Once an adult has spent that long
staring, walking away or running on a trip to the water, its herd avoids a circle round the place
where it last noticed the vehicle. The radius is 1.5 flight distances if that was parked and switched
off, and otherwise 4. The herd's report has the `circle`, for you to draw.

Once they're at ease, they walk out of it, and go by one side to the nearest bank outside it, at any
water. If there's no such way, the herd has no circle, and goes on waiting.

Near the map's edge, water or rocks, an adult's shortest walk out may end on ground that's cut off
from where its herd is going. It then takes the shortest straight walk out that doesn't, which may
bring it at most 5 m nearer to the circle's centre. If there's no such walk, it has no way round, so
its herd has no circle.

A herd drops its circle once it's home, or once the vehicle has been out of it for ten seconds (200
ticks) in a row, so backing off pays. A vehicle that's on the edge or off the map is out. The count
starts from zero when a circle is drawn, and whenever the vehicle is back inside. It runs on the way
home too, and for each part of a herd that has split. Thirsty adults then make for the nearest water,
unless they've picked their places, and a herd that's going home takes its usual way.

The count goes by what the herd can see and hear. It takes the vehicle to be where it last noticed
it, until an adult would see or hear it there and doesn't. So a vehicle that leaves while their heads
are down is out only from when they find that out, and one that slips out of their sight and hearing
counts as out, even if it's still inside.

### Lost drinking time
Lost time is the delay that the vehicle caused each adult on its trips to the water. That includes the
walk back, over the plain or along the bank, until it's as near to its drink as it had been. Ground that
an animal is pushed over toward the water is ground that it needn't walk, so that time isn't lost. The
extra walk round a circle is lost as it's walked, and so is the walk back if the circle is dropped.
The way home is free.

### Limits
The bandback, the dartbuck and the towerneck are the demo's species.

**Maps.** Keep cells to a few metres, since most of these grow with their width.
- Animals ignore slopes, so the game must mark steep ground as blocked. Otherwise one will walk off a
  cliff, or drink from 30 m above the water.
- Cells are flat on top, so on wide ones a bare slope can hide a short animal. On a slope of 1 in 5
  with cells of 4 m, a dartbuck that was 50 m downhill was wholly hidden in 7 scenes of 100, and wholly
  in view in only 49. With cells of 1 m, it was always wholly in view.
- On very wide cells, such as 100 m, a herd can part on open ground with no vehicle there.
- A way round is found by cells. On ones that are as wide as the circle, it can be roundabout, lead
  past the vehicle, or be missed.
- A walk that gets away is judged by cells too, with wider ones divided into squares of up to 2 m. One
  that only just qualifies can be missed, as can a long one that winds among rocks. The tests expect
  one to be found if it's up to 35 m long, gains 5.5 m and gives up at most 4.5 m. To allow for the
  squares, an animal may take one of up to 44 m.
- On cells narrower than a metre, an animal that's at bay can take up to a second to find that the
  vehicle has made way.
- Among rocks, a mother may reach the water a few seconds late, since she waits for her calf. The
  trainee isn't charged for that.

**The camera.**
- With its head down, an animal's back counts as its head in `parts_in_view`. So a bandback that's
  drinking in 0.9 m of grass has two parts in view, and a picture of it can earn 67.

**Circles.**
- Patience can run out after the vehicle has gone, and then run out again, so a circle can outlast the
  ten seconds. In one test, a dartbuck with a patience of 10 s gets a circle 7 s after the vehicle has
  left, and has one for the next 70 s.
- Backing out of a herd's sight, while still inside its circle, can cost more than staying put. The
  herd drops the circle, walks up to the vehicle and loses patience again. In one test that costs
  512 s, against 314 s.

**Lost time.** A debrief has to allow for these.
- A herd that hasn't yet set out loses nothing, however far it's chased. In one test, such an animal
  drinks 52 s late.
- Time that has been counted is never given back. A herd that's held up and then chased to the water
  may drink on time, and still have lost the time that it was held up for.
- A lookout is charged for staring, or walking back, in time that it would have spent waiting its
  turn at the water. So a herd can be charged more than it was delayed. In one test, two bandbacks
  finish about 4 s later each, and are charged 17 s each. With two-minute watches they finish on time,
  and are charged 18 s each.
- A split changes how many keep watch, so a herd's charge can be nearly a minute from how late it
  finishes. In one test, four bandbacks that split in two finish 236 s late on average, and are charged
  187 s each.
- Animals find their way by the cells' centres, so a walk back by another way can be overcharged, and
  by more with wide cells. In one test among rocks, with cells of 40 m, a delay of 59 s is charged as
  68 s.
- On cells wider than a few metres, the charge for starting round and then taking the short way can be
  out by a few metres' walk. Starting round can even be a short cut. In one test with cells of 22 m, a
  delay of 8 s is charged as 19 s.

**Speed and memory.** hosts/c/migration.c times a crowded scene.
- A tick of 50 ms took about 0.2 ms with 120 animals, 2 ms with 600 and 19 ms with 2,400. That grows
  with the square of their number.
- While the vehicle moves, each animal that's at bay added up to 0.02 ms to a tick on cells of 4 m,
  0.1 ms on cells of 1 m, and 1.4 ms on cells of 0.1 m.
- Adding a herd finds its way home from every cell, which took 0.1 s on a map of 500 by 500.
- Finding a way round took about 0.2 s on that map, all within one `advance`. Each herd, or part of
  one, does that whenever its patience runs out, and once more as it starts home. With twelve herds
  round a racing vehicle, the slowest tick took 1.5 s.
- A scene keeps 32 bytes for each metre of shore. A herd that's going round keeps 65 bytes for each
  cell, which is 16 MB on that map.

### Exactly what's proved
The proofs are about calls that return. Indexes and sums that aren't proved safe are checked at run
time, and end the process if they fail. An adult is "at ease" unless it's staring, walking away or
running, or is still wary after a long stare, when its pose may show it grazing or walking.

**Seeing and hearing**
- A vehicle that no adult can see or hear during an advance leaves the whole scene just as no vehicle
  would.
- An adult notices the vehicle exactly when it's within earshot, or in range along a clear line. It
  borrows alarm only from another that it can see, or one of its own species within its hearing
  range, and at no more than 90% of what that one shows. How far each kind of driving carries, and
  which height and ranges an animal goes by, with its head up or down, are only tested.
- In a tick, an adult that notices neither the vehicle nor an alarmed animal only calms down, whoever
  else has noticed the vehicle.
- A line is clear only if it's above the ground and cover all the way, and it is clear if it's above
  them. The proof leaves open what's within a ten-thousandth of a cell's width from a cell's edge,
  and a line that changes column or row while moving under a billionth of a cell that way. Corners,
  edges and those lines are only tested.

**Alarm and calm**
- Calm returns more slowly than alarm: the most that an adult's unease can fall in a tick is less than
  the most that it can rise. That those rates come from `calm_time` and `alarm_time` is only tested.
- An adult is never at ease while its unease is over 0.5.
- An alarm that would make an adult run is never passed over for one that wouldn't. That every alarmed
  animal is considered, what it shows, and how distance and trust weaken that, are only tested.
- In a tick with no vehicle, alarm dies down, however animals pass it round. So within one long
  advance, everyone has stopped running after six seconds. They're all at ease, with no unease left,
  once there has then been time for full unease to wear off in the species that's slowest to calm,
  or five seconds if that's longer.

**Calves**
- There are as many poses as animals. Every calf's pose names an adult as its mother, and is in that
  adult's herd. No advance adds a calf to a mother or takes one from her.
- That a calf is within 5 m of its mother is checked on every move. It's proved that no move skips
  the check, and that the poses keep that distance.

**Places at the water**
- An adult that picks a place gets one if it has a straight walk of up to 30 m to any that it may use.
  It's within 0.5 m of a taken place only if all of those are. That it's told of every other adult's
  place, which places it may use, and that it drinks where it picked, are only tested.

**Photographs**
- Whatever the vehicle does, a photograph earns nothing if its subject is an adult that ran or walked
  away in this tick or one of the 40 before, or that adult's calf. No other subject is counted as
  fleeing, once its herd has been there for 40 ticks.
- A fright that reaches an adult's nerves makes it run once its unease is 0.7, whether it's its own or
  borrowed. That each fright is handed to its nerves, how near the vehicle must come to frighten it,
  and when it walks away, are only tested.

**Going round**
- That an adult at ease doesn't step into its herd's circle from outside is checked on every move.
  It's proved that no move skips the check, and that the circle is the one in its herd's report after
  that tick.
- In a scene where no species has been given a patience, nobody goes round. That one species' patience
  gives no circle to another is only tested.
- A herd drops its circle once it has believed the vehicle to be out of it for ten seconds. Two steps
  of that are proved, each by itself:
  - Of its adults' sightings, the latest is believed. It's given up just when one of them would notice
    the vehicle there, as it was then, and doesn't.
  - A tick sets the count back to zero if the vehicle is believed to be inside. Otherwise it adds one,
    and the circle ends at 200.

  The rule as a whole is only tested. That includes that each sighting is remembered, that a herd takes
  both steps once in each tick, that a new circle's count starts at zero, that the count lasts through
  splits, joins and the turn for home, and that nothing else drops the circle too soon.

**Lost time**
- An adult that has been at ease, in a herd with no circle, in every tick since it was added has lost
  nothing, wherever the vehicle has been.
- Advancing never lowers an adult's lost time, and splitting, joining or adding herds leaves it as it
  was.
- Every adult is in exactly one herd's report, which has the sum of its adults' lost time, and the
  numbers of its adults and calves. So the reports add up to the adults' total, until each is rounded
  to a `double`.
- What an adult loses on a trip is the furthest behind that it has been counted, with ground gained
  taken off, and no saving passes to its next trip. Which ticks count once it has been alarmed or has
  gone round, how ground is measured and when a trip ends are only tested.

**Calls**
- An advance runs the ticks that are due and does nothing else, and no time is lost or made up between
  calls, beyond the rounding of a `double`. That the poses then match at any frame rate is only tested.
- Adding a species, adding a herd or advancing changes nothing if it's refused. An advance is refused
  only if its time is out of range or its vehicle fails the check on its place, height and speed.
- A patience is refused exactly if it's out of range or its species is unknown, and then nothing
  changes.

### Exactly what's only tested
Everything else is only tested. That covers movement, lookouts, when herds split and join, and that
herds drink once they're left alone. It covers when patience runs out, where the circle is, which way a
herd takes and that it ends at home. It also covers that calves keep to open ground and drink beside
their mothers, which parts of an animal the camera sees and what other animals hide, and how many
points a good picture gets. The rules are tried on generated terrain with odd species too.

These three rules are only tested, on generated ground:
- While the vehicle stands still or is gone, no adult walks or runs on the spot. One that moves at its
  walking speed or faster for ten seconds doesn't stay within one second's walk of where it began.
- An adult stands at bay only if it's cornered, which is set against a slow search of a fine grid.
- An adult whose shortest walk out of a circle is a dead end takes the shortest straight one that isn't.
  That's tried in a corner of an open map, with cells of 4 m, to within a cell.

That the charge matches the real delay is only tested, on open ground, and with cells of 4 m where no
size is given:
- On generated drives, a lone adult's loss is never more than 3 s over the furthest that it has really
  been behind. That's also tried near one pool, on cells of 30 to 80 m.
- A lone adult that's driven from its drink, in any direction, is charged the whole time until it
  drinks again, to within 3 s. That's tried at rivers and pools, on cells of 4 to 80 m, with and
  without a patience.
- A lone adult that waits and then goes round is charged how much later it starts to drink, to within
  3 s. That's also tried on cells of 10 and 22 m, where the way round can be a short cut, and the wait
  is still charged.
- So is one that starts round and then takes the short way, up to three times on a trip, at walking
  speeds of 0.25 to 3 m/s. That's also tried at 1.4 m/s on cells of 10 m.
- When a lone adult is chased toward a second pool, its loss is at most 3 s under its delay.
- In generated herds that take turns on watch, and get one visit of up to 40 s, each adult is compared
  with itself in an undisturbed herd. Its loss is at most 3 s over the furthest that it has been
  behind, apart from time that it would have spent waiting its turn at the water. One that was
  drinking is charged all its time off, to within 3 s, apart from standing on watch.
