# Notes

## Rules that must always hold
1. Animals react only to what they can see or hear.
2. Calm returns more slowly than alarm, but once the vehicle has gone, it does return.
3. Every calf is in its mother's herd, however herds split, and stays within 5 m of her, at the water
   too.
4. A photograph earns nothing while its subject is fleeing the vehicle, or in the two seconds after.
   Borrowed flight and walking away both count as fleeing.
5. The trainee is blamed only for drinking time that the vehicle cost, which is the delay that it
   caused, even if the animal drinks its fill later.
6. A herd that's left alone gets its drink, lookouts included.
7. A trainee is never charged for more time on a trip than the furthest that the vehicle has put
   that animal behind. This has two limits, whose cases are in tests/limits.tests:
   - A lookout is charged for staring, or walking back, in time that it would have spent waiting its
     turn at the water.
   - Animals find their way by the cells' centres, so a walk back by another way can be overcharged,
     and by more with wide cells.
8. An animal's lost time never falls, and no split or join changes the total.
9. Herds do the same at any frame rate, given the same vehicle in each tick.
10. On open ground, a lone adult that's driven from its drink, and comes back to finish, is charged
    the whole time until it drinks again, to within 3 s, whichever way it was driven.
11. A calf never stands in water or on blocked ground, and doesn't delay its mother's drink at the
    bank. On the way she may wait for it, to keep it within 5 m.
12. An adult that's at ease never steps into its herd's circle from outside.
13. A species that has been given no patience never goes round.
14. On open ground, a lone adult that starts round and then takes the short way is charged how much
    later it starts to drink, to within 3 s. This has a limit, whose case is in tests/limits.tests:
    - It need only hold on cells of a few metres. On wider ones, the charge can be out by a few
      metres' walk, and starting round can even be a short cut.
15. No two adults drink within 0.5 m of each other, unless the later one had no free place to pick.
16. An adult stands at bay only if it's cornered. README.md says what that means, and gives its limits.
17. While the vehicle stands still or is gone, no adult walks or runs on the spot. One that moves at
    its walking speed or faster for ten seconds in a row doesn't stay within one second's walk of
    where it began.

## Other rules
The numbers that aren't in a temperament are fixed.

Senses
- Ground and cover stop sight, and nothing stops sound. Cells are flat on top. There's no scent.
- With its head down, an animal sees from a third of its height, and a third as far.
- A vehicle is heard at 4% of the hearing range when parked, 10 to 30% when coasting, 40% when idling
  and 50 to 100% when driven. Its speed is what the game says, and isn't worked out from its moves.
  Under 0.1 m/s, it counts as standing still.
- Animals run at their flight distance from a creeping vehicle, and at up to 1.6 times that from a
  fast one. It's 0.85 times for an idling one, and 0.7 falling to 0.25 as they get used to a parked
  one. Unease begins four times as far out. A vehicle that's only heard can come a quarter closer.
- An animal forgets that it was used to the vehicle as soon as it notices the engine or any movement.
- Mothers want a quarter more room. A calf shares its mother's senses, unease and thirst.
- Herd mates always know where each other are, and whether they're going to drink. Any adult knows
  which places on the bank others have picked.

Alarm
- An animal stops to stare once its unease is over 0.15, or over 0.5 if it's parched. It walks away
  at 0.15 more, and runs at 0.7 until six seconds after its last fright.
- After staring for 15 s it no longer alarms others, and goes back to grazing if it isn't after
  water. If the vehicle still troubles it 30 s later, it walks away.
- Alarm passes on at 90% within a species, and at that times `trust` between species. It fades over
  the outer half of the sight range. A snort carries 40 m through cover, within a species.
- Staring makes others stare, and only running makes them run. One that can't tell where the vehicle
  is runs the way that the other does. It keeps running while it can see or hear any run that would
  have started it.
- Animals don't wade or leave the map, and the vehicle doesn't block their way. One that's cornered
  stands at bay, and still counts as fleeing. It stays there until it's no longer cornered, however
  others crowd it.
- One that's walking away or running takes the open way that's closest to straight away, up to about a
  right angle from it. If there's none, or it has stepped back and forth for a second and gained
  little, it takes the shortest walk that gains 5 m.
- It keeps to that walk whoever is in its way, and even if it loses track of the vehicle. It looks for
  another if the vehicle moves so that the rest would gain nothing, or bring it over 5 m nearer.

Herds
- A herd sets out for the nearest water at a mean thirst of 0.6, and goes home when all have drunk.
  It looks for another bank only if its patience runs out. An adult that has picked its place
  goes back to it from any distance, even past other water, as long as it has a straight way there.
- A herd of two or more adults has one lookout, who doesn't eat or drink. Those who have drunk
  relieve those who haven't. Those who aren't drinking wait about 8 m from the water.
- A herd splits at a gap of over 40 m, even round a rock. The largest part keeps the id. Parts join
  again when they're at ease within 20 m, under the older id. Herds that were added apart never join.
- One that's standing shuffles aside if it's crowded, at up to 0.3 m/s or 90% of its walking speed,
  whichever is less. A lookout doesn't.
- On very wide cells, such as 100 m, a herd can part on open ground with no vehicle there.
- An adult picks a place that's over 0.5 m from every other adult's, if it has a straight walk of up
  to 30 m and a cell to one that it may use, even if a calf is there. Otherwise it shares.
- Calves drink between the adults' places on the bank, and stand as little as 0.2 m from others if
  it's crowded. They hurry there only if walking could take over four seconds. They go back to their
  mother's side whenever she stops drinking, as for a turn on watch.

Going round
- Each adult counts its time staring, walking away or running on a trip to the water. When a count
  reaches the species' patience, the herd looks for another way, and all its counts start again.
- It avoids a circle round where any of its adults last noticed the vehicle on this trip: 1.5 flight
  distances if that was parked and switched off, and otherwise 4. With no sighting, it carries on.
- An adult inside takes the shortest walk out. The thirsty ones all go to the bank that's nearest on
  foot for the one whose patience ran out, by the same side. A drinker stays until it's interrupted.
- If that walk ends on ground that's cut off, it takes the straight one that README.md gives, and keeps
  to it unless it's driven off. With none, its herd drops the circle as soon as the adult has stopped
  staring, and nobody walks to the dead end. But one that has drunk, and only has to wait, goes there.
- The herd keeps the circle until it's home, sets out again, runs out of patience again or has
  believed the vehicle to be out of it for 200 ticks in a row. It has none if there's no way round.
  Parts that split keep it, and parts that join keep the newer one.
- A herd believes that the vehicle is where any of its adults last noticed it, until one of them would
  see or hear it there, as it was then, and doesn't. It then counts as off the map until it's noticed.
- The 200 ticks start from zero when a circle is drawn, and whenever the vehicle is believed to be
  inside. The edge is outside. Parts that split each count on, and parts that join with the same
  circle keep the lower count.
- Once the circle is dropped, thirsty adults make for the nearest water, but one that has picked its
  place keeps it. A herd that's going home takes its usual way.
- A herd mate is already past once it's over halfway round the other side. If one can't get to the
  herd's side, they may take either. If one has no way at all, its whole herd drops the circle.
- Their bank is the places within 30 m and a cell of the way's end. A turn on watch interrupts a
  drinker, as alarm does. Calves may stand inside the circle.
- Those who have drunk also walk out, and then wait outside. One that's wary but no longer staring
  keeps out too. The herd goes home by the side that's shorter for its first adult.
- One that's making room at the water follows the circle's edge toward home. It stops where it would
  have to turn back, even if that's under 8 m from the water.
- It's home once every adult is on its pasture. There's no way home if the point that it was added
  at is inside the circle.
- A herd that runs out of patience with no sighting keeps any circle that it has.

Lost time
- An adult that's on a trip to the water falls behind while it's staring, retreating or fleeing, and
  then while it walks back, until it's as near to its drink as it had been. What it loses on the trip
  is the furthest that it has fallen behind, and that follows it from herd to herd.
- Its drink is at the place that it has picked, or at the nearest water while it has none. Standing
  on watch partway back is free, and the rest of the walk is still charged. If a crowd made it
  pick a place past the nearest water, that extra way is free.
- Ground that it gains toward the water while it's retreating or fleeing makes up the time that
  walking it would have taken, by the way on foot. That's set against its later hold-ups on the same
  trip, and never passes to another adult or to a later trip. If that ground brought it no nearer to
  its place, the walk back is charged for as much longer.
- The extra walk round a circle to the water is lost as it's walked, even by an adult that was never
  alarmed itself. So is the walk back over that ground, once the circle is dropped. The walk that it
  had to do anyway is free, and so is the way home.
- An adult that has lost two minutes on a trip, walks back included, gives up if it's held up with
  its thirst under 0.4. It then falls behind by the time that it would still have drunk, so any
  saving is set against that too.

Photographs
- Drinking is worth 100, other natural behaviour 70 and staring 30. That's scaled down by unease, by
  the share of head, body and legs that's hidden, and if the subject's height is under a quarter of
  the picture's width or more than all of it, by its distance through the air. Only the camera's
  heading is judged, not its tilt.
- Other animals block the camera's view, but not each other's.
- The same picture earns the same again. The game decides how pictures add up to a score.

Limits
- A tick is due half a microsecond early, so that frames which add up to one always make it.
- Numbers from the game have wide ranges, which each `Problem`'s message gives. A herd needs a way on
  foot from its home to water.
