# Notes

## Rules that must always hold
Comments in src/ cite these by number.

1. I'm never told to look for a landmark that one of my islands hides, or that's beyond its range.
2. Every leg has one outbound card and one return card, in the order that I sail them.
3. Every heading and bearing is a whole number of degrees from 0 to 359.
4. Any leg that enters a hazard's margin carries a warning, whichever way I sail it.
5. The heading to steer allows for my variation and deviation, and no whole compass degree is nearer
   the heading that holds me on the leg in its current.
6. A position check uses sight lines that cross at a useful angle. If the landmarks in view allow one,
   I get one, and if they don't, the card says so.
7. Unless a hazard is on the track, its warning names every side on which I pass abeam of it inside
   its margin, whichever way I sail.
8. If I'm inside a margin long before the place that its warning gives first, the warning tells me,
   whichever way I sail.
9. A note on standard error never changes the cards.
10. If the current is weaker than I gave, down to none, each island or margin in the triangle between
    the leg's ends and where slack water takes me has a warning or a caution, whichever way I sail.
11. Speed and current never change the marks chosen, their bearings, or a WARNING or Nearby line.
12. A `prefer` changes no other waypoint's marks, and no heading, time, WARNING, CAUTION or Nearby line.
13. A waypoint that I reach both ways has the same marks, letters and bearings on both cards.
14. No reef hides land on a sketch, and nothing hides a rock's cross.

## Other rules

### Reading a plan
- A line that isn't understood, or two waypoints in a row at one place, is refused, and no cards are
  written. `--out` never overwrites the plan.
- Lines end with LF or CR LF. A character that can't be printed is refused, even in a comment.
- An angle is refused if a mark is out of its place, as in `30'E` or `13°30"N`, or if its minutes or
  seconds look like stray decimals, as in `12 37 .2N` or `12°37'050N`.
- Legs and sight lines are straight lines on a Mercator chart of WGS 84. Latitudes beyond 85° are
  refused, since that chart can't reach the poles. So is a plan that spans 180° of longitude or more.
- The plan's `current` is checked against my speed even if every leg has its own. With no `speed`,
  even `current 270 0kn` is refused.
- The likely slips that get a note are a landmark that its own island always hides, a position over
  300 nm from every waypoint, a leg over 300 nm, a margin over 0 and under 10 m, a visibility or range
  under 100 m, and a deviation over 15° either way.

### Headings and times
- A heading within about 0.02° of half way between two whole degrees may go to either.
- "Then hold" means that the next leg has the same compass heading. Otherwise the turn is the shorter
  way from one heading to the other, even if the track bends the other way.
- Times are to the nearest minute, and at least 1 min. "In all" adds the unrounded times, and starts
  again for the return.

### Marks
- The best pair of marks is the one that crosses well and whose fix is moved least by an error in a
  bearing. A preferred mark's best partner goes by the same measure, and is the first in the plan among
  equals. The nearest third mark that crosses both well is added.
- If no two marks cross well, the card's only mark is the preferred one if that's in view, and otherwise
  the nearest that is.
- A landmark with no `overlooks` overlooks 1 m, so one that's on the shoreline shows from the sea.
- A landmark is in view up to half a metre beyond its `range`, so that plotting can't hide one that's
  exactly at it.

### Warnings, cautions and Nearby lines
- Touching a margin counts as entering it. Margins are rounded outward, by under a metre for one of
  a few hundred metres in the Grenadines.
- Of a hazard's spots that are equally close, the card gives the earliest. That's as they're plotted, so
  a spot that plotting leaves a few centimetres closer still wins.
- After the closest spot, a warning gives, port first, the closest spot that's abeam inside the margin on
  each side that it hasn't named. Abeam means square to the leg, ends included. "Ahead" and "astern" name
  no side.
- A hazard within half a metre of a leg is "on the track", and is given no side. The card says where
  the leg first meets it, which is where it touches, or sooner if a corner or the start is that close.
- Whether a warning needs "Watch for it" goes by its first sentence's distance to the metre, even if
  that's printed in miles or as "at the end". A hazard that's on the track can get it too.
- A card lists warnings of land, warnings of hazards, cautions and Nearby lines, in that order. Warnings
  of hazards, and Nearby lines, go by their distances to the metre, and ties keep the plan's order.
  Cautions give islands and then hazards, each in the plan's order, with no number and no notes.
- An island within about 22 cm of a caution's triangle counts as touched. If slack water would take me
  over a pole, half way round the world or off the chart, everything without a warning gets a caution.

### Sketches
- A reef's outline shows over reefs and land. A rock's cross shows over everything, even the boat.
- Letters and numbers are placed first, then the names of cautioned hazards, and then those of islands.
  An island is named only if one of its corners shows.
- A letter or number that would cover another, or a rock's cross, moves aside, with a line to what it
  labels. If there's no room between the crosses, it goes beneath one. If dozens of hazards fill the
  sketch, the last numbers are left off it. The card still lists them.
