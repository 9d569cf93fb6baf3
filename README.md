# Island Pilotage Cards

Turns a skipper's waypoints, islands, landmarks and hazards into cockpit cards, one for each leg out
and one for each leg back. A card has the heading to steer, the distance, warnings and notes on
hazards, the bearings of two or three visible landmarks at the turn, and a course-up sketch.

The cards know only what's in the plan, and allow nothing for current or leeway. Check them against
a chart.

## Running it

    stet build -o tmp/pilotage
    tmp/pilotage examples/tobago-cays.plan --out tmp/cards.html
    tmp/pilotage examples/tobago-cays.plan --text

Open the page in a browser and print it. `--text` gives the same words without the sketches. The exit
code is 1 for a mistake in the plan, 2 for a wrong command line or an unreadable plan, and 3 if the
cards couldn't be written.

## Writing a plan

    # A line that starts with # is a comment. Indenting is optional.
    title Round the cay
    variation 15W
    deviation 000 1E
    deviation 180 2W
    visibility 8nm

    waypoint Anchorage
      12 36.0N 61 24.0W
    waypoint North turn
      12 37.5N 61 24.0W
      note Expect a swell here.

    island Long Cay
      12 37.0N 61 23.5W
      12 38.0N 61 23.5W
      12 37.5N 61 23.0W

    landmark North point
      12 38.0N 61 23.5W
    landmark Radio mast
      12 37.3N 61 23.4W
      overlooks 400m

    hazard Whale Rock
      12 36.8N 61 23.95W
      margin 150m
      note Awash at low water.

| Entry | What it takes |
|-|-|
| `variation` | Required. Degrees east or west, or `0`. |
| `deviation` | A heading on the steering compass, and its deviation. Give as many as you have. Headings between them are interpolated. |
| `visibility` | How far off a landmark may be. It's 12 nm if you leave it out. |
| `waypoint` | One position. List at least two, in outbound order. |
| `island` | Three or more positions round its shore. The outline closes by itself. |
| `landmark` | One position. **If it's inland, it needs `overlooks`**, or its own island hides it. `overlooks 400m` says that it shows above that island's land within 400 m of it. |
| `hazard` | A `margin`, and one position for a rock, two for a line or more for a reef's outline. |

Waypoints, landmarks and hazards may have `note` lines, which go on the cards. A position may also be
written as `12°36'30"N 61°24'W` or `12.608, -61.4`. Distances are in `m` or `nm`.

## What's proved, and what's tested

Proved, for the cards of any plan once it's plotted on the program's chart:
- Every leg has one outbound card and one return card, in sailing order.
- The sight line to a chosen landmark neither crosses nor grazes any island's shore. The exception is
  the island that the landmark stands on, where the line is first cut short by what it `overlooks`.
  Making that cut, and telling whether a place is inside an outline, are only tested.
- A card's sight lines cross each other at 30° or more. If any two marks that were found to be in
  view cross that well, at least two are chosen. Finding all those in view, and putting every chosen
  one on the card, are only tested.
- A leg has a warning if it touches a hazard's outline, or comes within the margin of a rock or of a
  reef's corner, or ends within the margin of a reef's edge. That there's no other way into a margin,
  the case of a leg wholly inside a reef, and turning metres into chart units, are only tested.
- The heading to steer is a whole degree from 0 to 359, and no other is closer to the course once
  it's corrected. The corrections themselves are only tested.

Also only tested: reading the plan, plotting it, courses and distances, which of the usable marks are
best, the words on the cards and the sketches. One test checks every card of a 100-leg route among
100 islands against a separate model.
