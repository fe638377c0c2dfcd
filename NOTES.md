# Notes

## Open questions
- **What counts as "fleeing the player's vehicle"?** The vehicle is the only danger here, so every
  flight does, even one that was borrowed from another herd. So does walking away from it, since a
  trainee shouldn't be paid for pushing an animal along slowly.
- **What is "drinking time lost"?** It's taken to be the delay that the vehicle caused a thirsty
  animal, even if the animal drinks its fill later.

## Rules that must always hold
1. Animals react only to what they can see or hear.
2. Calm returns more slowly than alarm, but once the vehicle has gone, it does return.
3. Every calf is in its mother's herd, however herds split, and stays near her.
4. A photograph earns nothing while its subject is fleeing the vehicle.
5. The trainee is blamed only for drinking time that the vehicle cost, and no split wipes it out.
6. A herd that's left alone gets its drink, lookouts included.
