# Notes

## Open questions
- **Does an island hide a landmark that stands on it?** An outline has no heights, so a summit that
  shows all round looks the same as a hut behind a hill. We take the safe side: it does. The skipper
  can write `overlooks 600m` under a landmark, to say that it shows above its own island within that
  distance. No other island is ever seen over.
- **Which compass takes the bearings?** We assume a hand-bearing compass, held clear of the boat's
  iron. So bearings get variation only, while the heading to steer gets deviation too.
- **What is a useful angle?** We use the textbook rule: sight lines cross at 30° or more.

## Rules that must always hold
1. I'm never told to look for a landmark that one of my islands hides.
2. Every leg has one outbound card and one return card, in the order that I sail them.
3. Every heading and bearing is a whole number of degrees from 0 to 359.
4. Any leg that enters a hazard's margin carries a warning, whichever way I sail it.
5. The heading to steer allows for my variation and deviation, and no other whole degree keeps me
   closer to the leg.
6. A position check uses sight lines that cross at a useful angle. If my landmarks allow one, I get
   one, and if they don't, the card says so.
