# Notes

## Rules that must always hold
README.md explains the terms here, and gives the limits of rules 5 and 7.
1. Animals react only to what they can see or hear.
2. Calm returns more slowly than alarm, but once the vehicle has gone, it does return.
3. Every calf is in its mother's herd, however herds split, and stays within 5 m of her, at the water
   too. It never stands in water or on blocked ground. She may wait for it on the way, but it doesn't
   delay her drink at the bank.
4. A photograph earns nothing while its subject is fleeing the vehicle, or in the two seconds after.
   Borrowed flight and walking away both count as fleeing.
5. The trainee is charged only the delay that the vehicle caused, even if the animal drinks its fill
   later. On a trip, that's never more than the furthest that it has put the animal behind. For a lone
   adult on open ground, it's within 3 s of:
   - the whole time until it drinks again, if it's driven from its drink in any direction and comes
     back to finish;
   - how much later it starts to drink, if it starts round and then takes the short way.
6. An animal's lost time never falls, and follows it from herd to herd, so no split or join changes
   the total.
7. An adult stands at bay only if it's cornered.
8. While the vehicle stands still or is gone, no adult walks or runs on the spot. One that moves at
   its walking speed or faster for ten seconds in a row doesn't stay within one second's walk of
   where it began.
9. A herd that's left alone gets its drink, lookouts included.
10. No two adults drink within 0.5 m of each other, unless the later one had no free place to pick.
11. An adult that's at ease never steps into its herd's circle from outside.
12. A species that has been given no patience never goes round.
13. Herds do the same at any frame rate, given the same vehicle in each tick.

## Other rules
These are the ones that neither SPEC.md nor README.md gives. The numbers that aren't in a temperament
are fixed.

Senses
- Ground and cover stop sight, and nothing stops sound. There's no scent.
- With its head down, an animal sees from a third of its height, and a third as far.
- A vehicle is heard at 4% of the hearing range when parked, 10 to 30% when coasting, 40% when idling
  and 50 to 100% when driven. Its speed is what the game says, and isn't worked out from its moves.
  Under 0.1 m/s, it counts as standing still.
- Animals run at their flight distance from a creeping vehicle, and at up to 1.6 times that from a
  fast one. It's 0.85 times for an idling one, and 0.7 falling to 0.25 as they get used to a parked
  one. Unease begins four times as far out. A vehicle that's only heard can come a quarter closer.
- An animal forgets that it was used to the vehicle as soon as it notices the engine or any movement.
- Mothers want a quarter more room. A calf shares its mother's senses, unease and thirst.
- Herd mates always know where each other are, and whether they're going to drink. Any adult knows
  which places on the bank others have picked.

Alarm
- An animal stops to stare once its unease is over 0.15, or over 0.5 if it's parched. It walks away
  at 0.15 more, and runs at 0.7 until six seconds after its last fright.
- After staring for 15 s it no longer alarms others, and goes back to grazing if it isn't after
  water. If the vehicle still troubles it 30 s later, it walks away.
- Alarm passes on at 90% within a species, and at that times `trust` between species. It fades over
  the outer half of the sight range. A snort carries 40 m through cover, within a species.
- Staring makes others stare, and only running makes them run. One that can't tell where the vehicle
  is runs the way that the other does. It keeps running while it can see or hear any run that would
  have started it.

Getting away
- Animals don't wade or leave the map, and the vehicle doesn't block their way.
- One that's at bay still counts as fleeing. It stays there until it's no longer cornered, however
  others crowd it.
- One that's walking away or running takes the open way that's closest to straight away, up to about a
  right angle from it. If there's none, or it has stepped back and forth for a second and gained
  little, it takes the shortest walk that gains 5 m.
- It keeps to that walk whoever is in its way, and even if it loses track of the vehicle. It looks for
  another if the vehicle moves so that the rest would gain nothing, or bring it over 5 m nearer.

Herds
- A herd sets out for the nearest water at a mean thirst of 0.6, and goes home when all have drunk.
  It looks for another bank only if its patience runs out.
- A herd of two or more adults has one lookout, who doesn't eat or drink. Those who have drunk
  relieve those who haven't. Those who aren't drinking wait about 8 m from the water.
- A herd splits at a gap of over 40 m, even round a rock. The largest part keeps the id. Parts join
  again when they're at ease within 20 m, under the older id. Herds that were added apart never join.
- One that's standing shuffles aside if it's crowded, at up to 0.3 m/s or 90% of its walking speed,
  whichever is less. A lookout doesn't.

Places at the water
- An adult picks from the places within 30 m and a cell. It takes one that a calf is on before it
  shares another adult's.
- It goes back to its place from any distance, even past other water, as long as it has a straight way
  there. If it has to pick again, it keeps its room from the old place as from another adult.
- Calves drink between the adults' places on the bank, and stand as little as 0.2 m from others if
  it's crowded. They hurry there only if walking could take over four seconds. They go back to their
  mother's side whenever she stops drinking, as for a turn on watch.

Going round
- When one adult's patience runs out, all of its herd's counts start again. The circle goes by the
  last that any of them noticed for itself on this trip. With no such sighting, the herd keeps any
  circle that it has, and draws none.
- The thirsty ones all go to the bank that's nearest on foot for the one whose patience ran out. That's
  the places within 30 m and a cell of the way's end. A drinker stays until alarm or a turn on watch
  interrupts it.
- A herd mate is already past once it's over halfway round the other side. If one can't get to the
  herd's side, they may take either. If one has no way at all, its whole herd drops the circle.
- An adult keeps to a straight walk out of the circle unless it's driven off. If every walk out is a
  dead end, the circle is dropped as soon as it has stopped staring, and nobody walks there. But one
  that has drunk, and only has to wait, does walk there.
- Those who have drunk also walk out, and then wait outside. One that's wary but no longer staring
  keeps out too. Calves may stand inside the circle.
- One that's making room at the water follows the circle's edge toward home. It stops where it would
  have to turn back, even if that's under 8 m from the water.
- A herd goes home by the side that's shorter for its first adult, and is home once every adult is on
  its pasture. There's no way home if the point that it was added at is inside the circle.
- A herd also gives up its circle when it sets out again, or when it looks for a way round another.
  Parts that split keep it. Parts that join keep the newer one, or for the same one, the lower count
  toward dropping it.

Lost time
- The walk back is to the place that an adult has picked, or to the nearest water while it has none.
  Standing on watch partway back is free, and the rest of the walk is still charged. If a crowd made it
  pick a place past the nearest water, that extra way is free.
- Ground that it's pushed over is measured by the way on foot, and the time that it saves is set against
  its own later hold-ups on that trip. If that ground brought it no nearer to its place, the walk back
  is charged for as much longer.
- The extra walk round a circle is charged even to an adult that was never alarmed itself.
- An adult that has lost two minutes on a trip, walks back included, gives up if it's held up with
  its thirst under 0.4. It then falls behind by the time that it would still have drunk, so any
  saving is set against that too.

Photographs
- Drinking is worth 100, other natural behaviour 70 and staring 30. That's scaled down by unease, by
  the share of head, body and legs that's hidden, and if the subject's height is under a quarter of
  the picture's width or more than all of it, by its distance through the air. Only the camera's
  heading is judged, not its tilt.
- Other animals block the camera's view, but not each other's.
- The same picture earns the same again. The game decides how pictures add up to a score.

Calls
- A tick is due half a microsecond early, so that frames which add up to one always make it.
- Numbers from the game have wide ranges, which each `Problem`'s message gives. A herd needs a way on
  foot from its home to water.
