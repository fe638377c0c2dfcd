# Reviews

## 2027-01-08, at 004f146
Two small bugs. Nothing broke a rule of SPEC.md, and no call panicked.

Species are the demo's, with a thirst of 0.8 unless one is given. The vehicle is 2.2 m high, and
"parked" means switched off. "The savanna" is the demo's terrain, with seed 7. "The plain" is flat and
open, with 150 by 150 cells of 4 m and seed 1, and a pool is the cells whose centres are under 20 m
from its middle.

### What was tried
All through the C header, apart from the last line.
- Cases 2, 3, 4 and 6 of the ticket on taking the short way. Their times and charges are as it says.
- Some 14,000 random scenes with a lone adult, each against the same trip undisturbed, by pools, a
  lake, a river and rocks, on cells of 1 to 5 m, with up to three visits. Of the trips in which the
  vehicle left, four were over 3 s out, by at most 9 s. Three of those animals had been driven off,
  and the other came back another way round a rock, and was overcharged by 6 s on 4 m cells.
- Some 2,000 such scenes with herds of 2 to 20, and 400 with a vehicle that stands among the demo's
  herds for half an hour.
- Over 1,500 on rocky maps, with up to 30 adults and their calves. Everyone drank, and nobody stood in
  water or a rock.
- 1,000 adults with 1,000 calves going round, whose slowest tick took 0.2 s, and a map of 1,000 by
  1,000, where it took 0.8 s.
- The project's own cases for its limits on wide cells and lookouts, which give what README.md says.

### Bugs
**1. An adult that has drunk walks on the spot at its circle's edge, for up to a minute or more.**
- Input: on the savanna, with no other herds, 12 bandbacks with no calves have their home at
  (360, 180) and a patience of 30 s. The vehicle is parked at (360, 170) from 0 s.
- Right answer: animal 0 has drunk by 170 s, and should stand, graze or really walk somewhere. NOTES.md
  says that those who have drunk "wait outside", and the game draws each pose as it's given.
- What it did: in every tick from 175 to 225 s its pose is `walking` at 1.4 m/s, but it stays within a
  metre of (339, 210), and steps back and forth. It's at (339.017, 209.837) at 200 s, at
  (339.079, 209.870) a tick later, and then back again.
- This lasted over 5 s in 35 of 5,000 random scenes on the savanna, and 78 s at worst. With the home
  at (260, 270) and the vehicle idling at (240, 280), animal 8 does it from 146 to 219 s.

**2. A calf delays its mother's drink if her way passes rocks.**
- Input: a flat map of 100 columns and 20 rows of 2 m, with seed 1. Counting from 0, column 99 is
  water, and a cell is blocked if its column % 3 is 2 and its row is odd. One towerneck has its home at
  (1, 21). There's no vehicle.
- Right answer: she starts to drink at 123.5 s with or without a calf. Rule 11 of NOTES.md says that a
  calf "doesn't delay its mother's drink". If that's meant only for the bank, the rule should say so.
- What it did: with one calf she starts at 126.6 s. On the savanna the worst delay was 0.75 s, and among
  dense rocks on 1 m cells it was 12 s, with six calves. The trainee isn't charged for it.

### For the owner to decide
These follow NOTES.md as it's written, but could mislead a trainee. The patience is 30 s unless one is
given.
1. **Backing away inside the circle can drop it.** On the plain, one dartbuck has its home at
   (100, 300), and the pool is at (450, 300). The vehicle idles at (250, 300), and from 200 s at
   (290, 300), which is 120 m inside the edge but beyond the animal's sight. The circle is dropped at
   210 s, and the animal walks up to the vehicle and loses patience again. That costs 512 s, against
   314 s for staying put. The ticket says that moving about within the circle changes nothing. This is
   the first open question in NOTES.md, and it takes no cover or odd species.
2. **Leaving can earn nothing.** On the plain, one bandback with a sight range of 100 m has its home at
   (100, 300), and the pool is at (400, 300). The vehicle idles at (250, 300), and is off the map from
   150 s. The animal walks the whole way round, which costs 216 s, just as if the vehicle had stayed.
   With its usual sight, it's 135 s. This is the same open question.
3. **A circle can be drawn, and kept, after the vehicle has gone.** On the map of 2, with a dartbuck
   whose patience is 10 s, the vehicle idles at (230, 300) from 100 to 103 s, and is otherwise off the
   map. The report has a circle without a break from 110 to 180 s, though README.md leads one to expect
   ten seconds. Patience may run out again, so the rules allow it. It adds under 3 s to the charge.
4. **A split can put a herd's charge a minute from how late it finishes,** in either direction, since
   it changes how many keep watch. README.md's examples are out by at most 18 s, and only too high.
   Both of these are bandbacks on the plain:
   - Two have their home at (177, 213), with pools at (185, 296) and (99, 245). The vehicle idles at
     (108, 195) from 58 to 154 s. They finish 59 s late, and are charged 126 s each.
   - Four with a patience of 10 s have their home at (211, 390), with pools at (288, 593) and
     (474, 529). It idles at (217, 429) from 3 to 164 s. They finish 236 s late, and are charged 187 s.
5. **Near the map's edge, patience may not help.** With the demo's three herds on the savanna, and the
   vehicle idling at (445, 230), the towernecks get no circle for 25 minutes, and haven't drunk after
   30, though the pool's west bank would be outside it. By themselves on the same terrain, with 200 m
   more of it toward greater x and y, they go round and drink, and lose about 325 s each.
6. **Chasing a herd just before it sets out is free.** On the plain, one bandback with a thirst of 0.59
   has its home at (400, 300), and the pool is at (500, 300). The vehicle drives from (440, 300) toward
   lesser x at 5 m/s for 60 s, and then leaves. The animal drinks 52 s late, and loses nothing.

## 2027-01-08, a second look, at ff99459
One more bug. Nothing broke a rule of SPEC.md, and no call panicked. The code is the same as in the
review above, so its two bugs still stand. Its terms and defaults apply here too, but a species has no
patience unless one is given.

### What was tried
All through the C header, and mostly away from going round and lost time.
- 5,300 random scenes with odd species, on cells of 0.1 to 1,000 m. Two thirds had a visit, with
  patiences set partway through. Everyone kept to open ground, and once left alone, drank or gave up,
  and got home. Each herd of two or more had one lookout, and pictures counted as fleeing just when
  README.md says.
- Some 150,000 sight lines and photographs on uneven ground with cover, against a separate model of
  the same rules. All agreed.
- 600 visits to the demo's herds. Unease kept to each species' pace, nobody ran or walked away more
  than 6 s after the vehicle left, and the parts had all joined again 20 minutes later.
- 5,800 scenes on the savanna, with a standing vehicle or none, watching for poses that stick.
- One scene at 1 to 1,000 frames a second, and at random frame lengths with refused calls between
  them, each on its own thread, with a herd added partway. All ended the same. Valgrind found no leak
  or bad access in the last of those runs.
- NaN, infinite, tiny and huge numbers in a temperament, a herd, a vehicle and a camera, unknown ids,
  24 hours on the savanna, and a map of 65,535 by 2.
- 720 animals at a tiny pool, and 600 with a hedge between them. The slowest tick took 0.1 s.

### Bugs
**1. An animal that's walking away can walk on the spot for as long as the vehicle stays.** Unlike
bug 1 above, this needs no circle, it needn't end, and the trainee is charged for it.
- Input: on the savanna, with no other herds, one dartbuck has its home at (340, 180). The vehicle
  idles at (330, 140) from 30 s, while the animal is drinking at (331.5, 183.6).
- Right answer: it walks away along the bank, since there's open ground all the way toward greater x,
  and the water ends at x = 332. With the vehicle at (328, 140), it does. If it counts as cornered
  instead, NOTES.md says that it "stands at bay", so its speed should be 0.
- What it did: in every tick from 35 to 3,600 s its pose is `retreating` at 1.2 m/s, but it steps back
  and forth within 10 cm of (328.97, 183.67), 44 m from the vehicle. It's at (328.985, 183.660) at
  600 s, at (329.045, 183.659) a tick later, and then back again. All that time it counts as fleeing,
  so no picture of it earns anything. A patience of 30 s changes nothing.
- With the demo's three herds, and the vehicle parked or idling near the pool, some adult did this for
  a minute or more in 41 of 600 scenes of 15 minutes. It happens by the boulders too: one towerneck
  with its home at (40, 290) and a patience of 30 s does it at (196.3, 237) from 300 to 1,000 s, with
  the vehicle idling at (280, 240) from 10 s.

### For the owner to decide
No written rule settles these, but they could mislead a trainee.
1. **One step in the pool's edge is enough to corner an animal for good.** On the savanna, one
   towerneck has its home at (250, 140), and the vehicle idles at (240, 140) from 60 s. From 65 to
   3,600 s the animal stands at bay at (271.3, 183.5), 54 m off, and its pictures earn nothing. The
   ground toward lesser x is open, and the way round the pool would take it only about 4 m nearer to
   the vehicle. In 60 of the 600 scenes of bug 1, some adult stood at bay for a minute or more.
2. **Adults drink on exactly the same spot, though most of the bank is free.** On the plain, with the
   pool at (400, 300) and no vehicle, 14 towernecks have their home at (300, 300). Animals 4 and 8 both
   drink at (379.6, 305.5) for 85 s. The game draws one inside the other, and a picture of either earns
   100. On the savanna, it showed with 16 towernecks, 24 bandbacks or 28 dartbucks, and not with the
   demo's herds. README.md promises a spot of its own only to a calf.
3. **A head that's down in the grass counts as in view.** On the map of 2, all the open ground has
   0.9 m of cover, and one bandback has its home at (300, 300). At 80 s it's drinking, with its eyes
   0.5 m up by NOTES.md. From a lens 2 m over (330, 300), `parts_in_view` is 2, and a picture with a
   field of view of 0.09 earns 67. Only its back shows, so "the share of head, body and legs that's
   hidden" suggests 1 part and 33.
4. **Animals take no notice of slopes.** On the map of 2, the open ground is 60 m above the water
   where x is under 340, and 30 m above it elsewhere. At 80 s the bandback of 3 has walked off the
   30 m cliff, and is drinking from 30 m above the pool, at the same place as on the flat. The game has
   to mark steep ground as blocked, and neither README.md nor the header says so.
5. **A bare, even slope can hide an animal,** since cells are flat on top. With cells of 4 m, ground
   that rises by 1 in 5 toward greater x, and a lens 2 m over (150, 100), a lone dartbuck that grazes at
   its home at (100, 100) was partly hidden for 44 of 100 seeds, and wholly hidden for 7. With cells of
   10 m and a slope of 1 in 10, it was wholly hidden for 19. With cells of 1 m, nothing was hidden.
