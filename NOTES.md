# Notes

## Open questions
- **Does an island hide a landmark that stands on it?** An outline has no heights, so a summit that
  shows all round looks the same as a hut behind a hill. We take the safe side: it does. The skipper
  can write `overlooks 600m` under a landmark, to say that it shows above its own island within that
  distance. No other island is ever seen over.
- **Which compass takes the bearings?** We assume a hand-bearing compass, held clear of the boat's
  iron. So bearings get variation only, while the heading to steer gets deviation too.
- **What is a useful angle?** We use the textbook rule: sight lines cross at 30° or more.
- **Should a warning say more than where a hazard is closest?** It names that one spot. So a leg up
  the middle of a horseshoe reef is warned of one side only, and a hazard that the leg runs over may
  have no distance. We could give each side, and where the leg enters the margin.
- **Should unlikely numbers be questioned?** We take them as written, with no note. So `margin 0.2m`
  and `visibility 8m` are metres, `deviation 045 047 2W` is 47°02'W, and a waypoint with E for W makes
  a leg of 7,000 nm. If only an island's first line is commented out, its positions join the
  outline above. We could add a note for each.
- **Is `12°36'50N` 50 seconds, or 36.50 minutes?** We take seconds. The two are 600 m apart, so we
  could insist on the `"`.
- **Can every landmark be seen from as far off?** We use one `visibility` for all, so a buoy can be
  chosen at 11 nm. Each landmark could have a range of its own.
- **Should a sight line have to clear land by some distance?** Any gap counts as clear, though over
  12 nm the true line of sight is up to 2 m from the chart's straight line, or 17 m at 60°N.

## Rules that must always hold
1. I'm never told to look for a landmark that one of my islands hides.
2. Every leg has one outbound card and one return card, in the order that I sail them.
3. Every heading and bearing is a whole number of degrees from 0 to 359.
4. Any leg that enters a hazard's margin carries a warning, whichever way I sail it.
5. The heading to steer allows for my variation and deviation, and no other whole degree keeps me
   closer to the leg.
6. A position check uses sight lines that cross at a useful angle. If my landmarks allow one, I get
   one, and if they don't, the card says so.

## Other rules
- Legs and sight lines are straight lines on a Mercator chart of WGS 84, plotted to about 11 cm.
  Latitudes beyond 85° are refused, since that chart can't reach the poles. So is a plan that spans
  180° of longitude or more.
- Of the pairs of marks that cross well, we choose the one whose fix is moved least by an error in a
  bearing. The nearest third mark that crosses both well is added.
- With no such pair, the card says "No position check", and gives the nearest mark in view, if any.
- A landmark within 50 m of the waypoint isn't used there.
- A landmark with no `overlooks` overlooks 1 m, so one that's on the shoreline shows from the sea.
- A landmark stands on an island if it's inside the outline, or within about 22 cm of it, to allow
  for plotting. One that's further out to sea overlooks nothing.
- Words such as "on the port bow" are relative to the card's own leg, before the turn.
- Touching a margin counts as entering it. Margins are rounded outward, by under a metre for one of
  a few hundred metres in the Grenadines.
- A hazard gets a note if the leg comes within half a mile of its margin.
- A hazard within half a metre of a leg is "on the track", and is given no side.
- On a sketch, a letter or number that would cover another moves aside, with a line to what it labels.
  If dozens of hazards fill the sketch, the last numbers are left off it. The card still lists them.
- A leg that crosses an island gets a warning, and still gets its cards.
- A landmark that its own island always hides, or a position over 300 nm from every waypoint, gets a
  note on standard error. The cards are still made.
- An angle is refused if a mark is out of its place, as in `30'E` or `13°30"N`, or if its minutes or
  seconds look like stray decimals, as in `12 37 .2N` or `12°37'050N`.
- Lines end with LF or CR LF. A character that can't be printed is refused, even in a comment.
- A line that isn't understood, or two waypoints in a row at one place, is refused, and no cards are
  written. `--out` never overwrites the plan.
