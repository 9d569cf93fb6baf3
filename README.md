# Island Pilotage Cards

Turns a skipper's waypoints, islands, landmarks and hazards into cockpit cards, one for each leg out
and one for each leg back. A card has the heading to steer, the distance, warnings and notes on
hazards, the bearings of two or three visible landmarks at the turn, and a course-up sketch. Given
your speed and the current, it also times the leg, and its heading allows for that current.

The cards know only what's in the plan, and allow nothing for leeway. Check them against a chart.

## Running it

    stet build -o tmp/pilotage
    tmp/pilotage examples/tobago-cays.plan --out tmp/cards.html
    tmp/pilotage examples/tobago-cays.plan --text

Open the page in a browser and print it. `--text` gives the same words without the sketches. The exit
code is 1 for a mistake in the plan, 2 for a wrong command line or an unreadable plan, and 3 if the
cards couldn't be written. A likely slip, such as `margin 0.2m`, gets a note on standard error, and
the cards are still made from the plan as it's written.

## Writing a plan

    # A line that starts with # is a comment. Indenting is optional.
    title Round the cay
    variation 15W
    deviation 000 1E
    deviation 180 2W
    visibility 8nm
    speed 6kn
    current 270 1.5kn

    waypoint Anchorage
      12 36.0N 61 24.0W
      leg current 300 2kn
    waypoint North turn
      12 37.5N 61 24.0W
      prefer North point
      note Expect a swell here.

    island Long Cay
      12 37.0N 61 23.5W
      12 38.0N 61 23.5W
      12 37.5N 61 23.0W

    landmark North point
      12 38.0N 61 23.5W
    landmark Radio mast
      12 37.3N 61 23.4W
      overlooks 400m
    landmark Channel buoy
      12 36.5N 61 24.3W
      range 2nm

    hazard Whale Rock
      12 36.8N 61 23.95W
      margin 150m
      note Awash at low water.

| Entry | What it takes |
|-|-|
| `variation` | Required. Degrees east or west, or `0`. |
| `deviation` | A heading on the steering compass, and its deviation. Give as many as you have. Headings between them are interpolated. |
| `visibility` | How far off any landmark may be, whatever its `range`. It's 12 nm if you leave it out. |
| `speed` | Your speed through the water, from 1 to 30 kn. With it, each leg is timed. |
| `current` | Where the water goes **toward**, in whole degrees true from 0 to 360, and its rate. It needs a `speed`, and can be three quarters of that at most. A rate of `0kn` means no current. |
| `waypoint` | One position. List at least two, in outbound order. `leg current 300 2kn` replaces the plan's current from here to the next waypoint, and on that leg's return. `prefer North point` makes that landmark mark A here. |
| `island` | Three or more positions round its shore. The outline closes by itself. |
| `landmark` | One position. **If it's inland, it needs `overlooks`**, or its own island hides it. `overlooks 400m` says that it shows above that island's land within 400 m of it. `range 2nm` says that it can't be seen from further off than that. |
| `hazard` | A `margin`, and one position for a rock, two for a line or more for a reef's outline. |

Waypoints, landmarks and hazards may have `note` lines, which go on the cards. A position may also be
written as `12°36'30"N 61°24'W`, `12°36'.50N 61°24'.00W` or `12.608, -61.4`. An angle starts with its
degrees, so half a degree east is `0°30'E` or `0.5E`. A number after a minutes mark needs a seconds
mark, so `12°36'30N` is refused. Distances are in `m` or `nm`. Speeds and rates are in `kn`, with one
decimal place at most.

## Preferring a landmark

    waypoint Palm Channel
      12 36.15N 61 23.95W
      prefer The Pinnacle

That landmark is mark A on each card that arrives at this waypoint, even where others would give a
tighter fix, and B is its best partner. Write its whole name, exactly as it is after `landmark`. It may
be anywhere in the plan, but no other landmark may have that name. A waypoint takes one `prefer`.

**A `prefer` gives way, without a word, in two cases,** and the marks are then chosen as usual:
- The landmark can't be used from there. An island hides it, or it's beyond its `range` or the
  `visibility`, or it's within 50 m.
- No other mark in view crosses it at 30° or more, but two others give a position check.

## Time and current

    Steer 061°C (063°M, 048°T) for 0.99 nm.
    Time: 12 min at 5.0 kn over the ground, 12 min in all.
    Current: 1.5 kn toward 270°T. Your track is 036°T. In slack water, steer 049°C.
    CAUTION: in a weaker current, this heading can take you onto Long Cay.
    CAUTION: in a weaker current, this heading can take you inside the margin of Whale Rock.

The Steer line gives the heading that holds you on the leg, and the distance over the ground. A
landmark is placed from the bow on that heading, and a hazard from the leg. The sketch keeps the leg
upright, and an arrow below it shows which way the current sets across it.

In slack water, that heading and time would take you to one side of the waypoint, or past it. Any
weaker current leaves you in the triangle between that place and the leg's ends. Each island or margin
that the triangle touches gets a caution, unless the card already has a warning for it.
**A stronger current, or one from another direction, isn't covered.**

## Limits

- An outline has no heights, so an island hides its own landmark, except by `overlooks`. A landmark
  stands on an island if it's inside the outline, or within about 22 cm of it. One that's further
  offshore overlooks nothing, and no other island is ever seen over.
- Bearings are for a hand-bearing compass, held clear of the boat's iron. They allow for variation
  only, while the heading to steer allows for deviation too.
- Sight lines cross at a useful angle if it's 30° or more.
- Any gap between a sight line and land counts as clear. Over 12 nm, the true line of sight can be
  2 m from the chart's straight line, or 17 m at 60°N.
- The cautions' triangle comes from the unrounded heading and time. The card's whole degree can take
  you about 16 m outside it for each mile sailed, and its whole minute further along.
- Commenting out only an entry's first line gives its positions to the entry above, where they can
  join an outline without a word. Comment out all of its lines.

## What's proved, and what's tested

Proved, for the cards of any plan once it's plotted on the program's chart, whose grid is about 11 cm:
- Every leg has one outbound card and one return card, numbered in sailing order.
- The sight line to a chosen landmark neither crosses nor grazes any island's shore, and doesn't start
  inside one. The exception is an island that the landmark stands on, where the line is first cut
  short, at the nearest point of the grid. That the cut is as long as what the landmark `overlooks`,
  and which islands a landmark stands on, are only tested.
- A card's marks are within the plan's `visibility` and their own `range`, to half a metre, and each
  has its own landmark's bearing and distance from the end of the leg. Their sight lines cross at 30°
  or more, and still do once the bearings are rounded.
- If any two of the plan's landmarks are in view and cross that well, the card has two marks. It has a
  third if another crosses both of those, and at least one if any is in view. A landmark within 50 m
  doesn't count. That a clear view is never taken for a hidden one is only tested.
- A preferred landmark that's in view is mark A, unless no other in view crosses it that well and the
  card has a position check without it. Finding it by its name, and that B is its best partner, are
  only tested.
- A waypoint that's reached both ways has the same marks, letters and bearings on both cards.
- A leg has a warning, both ways, if any part of it is within a hazard's margin, or if it starts or
  ends inside a reef. A margin is rounded outward to the grid. That the chart's scale is taken where
  it makes the margin widest is only tested. A leg also has a warning for each island that it touches.
- Unless a warning says that its hazard is on the track, it names each side on which any of the
  outline is abeam and within the margin, both ways. One that the leg touches is always on the track.
  That it names no needless side, and calls no other hazard on the track, are only tested.
- The inside of an outline is what lies across its shore from the open sea.
- Both cards of a leg are worked out with its `leg current`, or else with the plan's.
- The heading to steer is a whole degree from 0 to 359, and no other is closer to the card's true
  heading, given the variation and the deviation between the nearest two rows of the plan. Both angles
  are taken to a hundredth of a degree. With no `speed`, the true heading is the leg's own course. With
  one, that it holds you on the leg is only tested. A bearing allows for variation, to within half a
  degree.
- On a leg with a current, an island or a hazard has a warning or a caution, both ways, if any place in
  the triangle is on its shore or within the margin of its outline, even one that's wholly inside.
  Nothing that the leg itself touches has a caution. Where slack water leads, which is the triangle's
  third corner, and that no caution is needless, are only tested.
- The words for a card have that heading, every warning and caution, and each mark's letter, name and
  bearing. They say "No position check" just when there are fewer than two marks. Spelling them out,
  and putting them on the page or in the text, are only tested.

The proofs take the chart's trigonometry as given, so plotting a position and measuring a line's
direction and length are only tested. So are reading the plan, which of the usable marks are best,
the distances in a warning, the order of warnings and cautions, notes on nearby hazards, notes on
likely slips, the times, that speed and current change no mark, bearing, warning or note, that a
`prefer` changes only its own waypoint's marks, the rest of the wording, the sketches, and that no plan
crashes the program.

One script checks every card of a 100-leg route against a separate model, once among 100 islands and
600 landmarks, and once in haze among horseshoe reefs, and cays whose marks are all ashore. It checks
the headings, the warnings with their sides and order, that each mark is in view, and that no better
one was left out. A third run adds currents, and checks the headings, the times and the cautions. In
a fourth, most waypoints prefer a landmark.
