# Notes

## Open questions
None.

## Rules that must always hold
1. I'm never told to look for a landmark that one of my islands hides.
2. Every leg has one outbound card and one return card, in the order that I sail them.
3. Every heading and bearing is a whole number of degrees from 0 to 359.
4. Any leg that enters a hazard's margin carries a warning, whichever way I sail it.
5. The heading to steer allows for my variation and deviation, and no whole compass degree is nearer
   the heading that holds me on the leg in its current.
6. A position check uses sight lines that cross at a useful angle. If my landmarks allow one, I get
   one, and if they don't, the card says so.
7. Unless a hazard is on the track, its warning names every side on which I pass abeam of it inside
   its margin, whichever way I sail.
8. I'm never told to look for a landmark beyond its range, and I still get a position check whenever
   the others allow one.
9. A note on standard error never changes the cards.
10. If the current is weaker than I gave, down to none, each island or margin in the triangle between
    the leg's ends and where slack water takes me has a warning or a caution, whichever way I sail.
11. Speed and current never change the marks chosen, their bearings, or a WARNING or Nearby line.
12. A `prefer` changes no other waypoint's marks, and no heading, time, WARNING, CAUTION or Nearby line.
13. A waypoint that I reach both ways has the same marks, letters and bearings on both cards.
14. If I'm inside a margin long before the place that its warning gives first, the warning tells me,
    whichever way I sail.
15. No reef hides land on a sketch, and nothing hides a rock's cross.

## Other rules
- Legs and sight lines are straight lines on a Mercator chart of WGS 84, plotted to about 11 cm.
  Latitudes beyond 85° are refused, since that chart can't reach the poles. So is a plan that spans
  180° of longitude or more.
- Of the pairs of marks that cross well, we choose the one whose fix is moved least by an error in a
  bearing. The nearest third mark that crosses both well is added.
- With no such pair, the card says "No position check", and gives the nearest mark in view, if any.
- A preferred landmark that's in view is mark A, even where others give a tighter fix. B is its best
  partner by that same measure, and the first in the plan among equals, though of two mirror images
  either may be B. If no two marks cross well, it's the card's only mark, even where another is nearer.
- A `prefer` gives way to rules 1, 6 and 8, to the visibility and to the 50 m limit. It then stays
  silent, and is never refused.
- A `prefer` is refused if it has no name, if no landmark or more than one has that name, if it's a
  waypoint's second, or if it's under another kind of entry. Capitals and spaces in the name count.
- A landmark within 50 m of the waypoint isn't used there.
- A landmark with no `overlooks` overlooks 1 m, so one that's on the shoreline shows from the sea.
- A landmark is in view up to half a metre beyond its `range`, so that plotting can't hide one that's
  exactly at it.
- A landmark's "on the port bow" is from the card's own heading, before the turn. Words about hazards
  are relative to the leg.
- "Then hold" means that the next leg has the same compass heading. Otherwise the turn is the shorter
  way from one heading to the other, even if the track bends the other way.
- Headings and deviations are worked to a hundredth of a degree, so a heading within about 0.02° of
  half way between two whole degrees may go to either.
- Times are to the nearest minute, and at least 1 min. "In all" adds the unrounded times, and starts
  again for the return.
- The plan's `current` is checked against my speed even if every leg has its own. With no `speed`,
  even `current 270 0kn` is refused.
- Cautions come between the warnings and the Nearby lines: islands, then hazards, each in the plan's
  order. They have no number and no notes. Whatever has a warning on a card has no caution there.
- The triangle is drawn on the chart, from the unrounded heading and time. An island within about
  22 cm of it counts as touched. If slack water would take me over a pole, half way round the world or
  off the chart, everything without a warning gets a caution.
- Warnings, like cautions, are about the exact leg, so my margins must allow for the card's whole degree.
- Touching a margin counts as entering it. Margins are rounded outward, by under a metre for one of
  a few hundred metres in the Grenadines.
- A warning or a Nearby line gives the hazard's closest spot. Then a warning gives, port first, the
  closest spot that's abeam inside the margin on each side that it hasn't named. Abeam means square to
  the leg, ends included. "Ahead" and "astern" name no side.
- Of spots that are equally close, the card gives the earliest. That's as they're plotted, so a spot
  that plotting leaves a few centimetres closer still wins.
- A hazard gets a note if the leg comes within half a mile of its margin.
- A hazard within half a metre of a leg is "on the track", and is given no side. The card says where
  the leg first meets it, which is where it touches, or sooner if a corner or the start is that close.
- Warnings are in order of the distance in their "Watch for it", or else in their first sentence, to
  the metre. The Nearby lines follow, in order of theirs. Ties keep the plan's order. A warning of land
  comes before them all.
- Whether a warning needs "Watch for it" goes by its first sentence's distance to the metre, even if
  that's printed in miles or as "at the end". A hazard that's on the track can get it too.
- On a sketch, land shows through a reef, and a reef's outline shows over both.
- On a sketch, a letter or number that would cover another, or a rock's cross, moves aside, with a line
  to what it labels. If there's no room between the crosses, the cross is drawn over it. If dozens of
  hazards fill the sketch, the last numbers are left off it. The card still lists them.
- A cross is also drawn over the track and the boat. Letters and numbers are placed first, then the names
  of cautioned hazards, and then those of islands. An island is named only if one of its corners shows.
- An island's name may fall on a neighbour.
- A leg that crosses an island gets a warning, and still gets its cards.
- A landmark that its own island always hides, or a position over 300 nm from every waypoint, gets a
  note on standard error. The cards are still made.
- So does a margin over 0 and under 10 m, a visibility or range under 100 m, a deviation over 15°
  either way, or a leg over 300 nm. A huge variation, or a position with no decimals, gets no note for
  that.
- An angle is refused if a mark is out of its place, as in `30'E` or `13°30"N`, or if its minutes or
  seconds look like stray decimals, as in `12 37 .2N` or `12°37'050N`.
- Lines end with LF or CR LF. A character that can't be printed is refused, even in a comment.
- A line that isn't understood, or two waypoints in a row at one place, is refused, and no cards are
  written. `--out` never overwrites the plan.
