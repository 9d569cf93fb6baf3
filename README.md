# Island Pilotage Cards

Turns a skipper's waypoints, islands, landmarks and hazards into cockpit cards, one for each leg out
and one for each leg back. A card has the heading to steer, the distance, warnings and notes on
hazards, the bearings of two or three visible landmarks at the turn, and a course-up sketch. Given
your speed and the current, it also times the leg, and its heading allows for that current.

The cards know only what's in the plan, and allow nothing for leeway. Check them against a chart.

## Running it

    stet build -o tmp/pilotage
    tmp/pilotage examples/tobago-cays.plan --out tmp/cards.html
    tmp/pilotage examples/tobago-cays.plan --text

Open the page in a browser and print it. `--text` gives the same words without the sketches. The exit
code is 1 for a mistake in the plan, 2 for a wrong command line or an unreadable plan, and 3 if the
cards couldn't be written. A likely slip, such as `margin 0.2m`, gets a note on standard error, and
the cards are still made from the plan as it's written.

## Writing a plan

    # A line that starts with # is a comment. Indenting is optional.
    title Round the cay
    variation 15W
    deviation 000 1E
    deviation 180 2W
    visibility 8nm
    speed 6kn
    current 270 1.5kn

    waypoint Anchorage
      12 36.0N 61 24.0W
      leg current 300 2kn
    waypoint North turn
      12 37.5N 61 24.0W
      prefer North point
      note Expect a swell here.

    island Long Cay
      12 37.0N 61 23.5W
      12 38.0N 61 23.5W
      12 37.5N 61 23.0W

    landmark North point
      12 38.0N 61 23.5W
    landmark Radio mast
      12 37.3N 61 23.4W
      overlooks 400m
    landmark Channel buoy
      12 36.5N 61 24.3W
      range 2nm

    hazard Whale Rock
      12 36.8N 61 23.95W
      margin 150m
      note Awash at low water.

| Entry | What it takes |
|-|-|
| `variation` | Required. Degrees east or west, or `0`. |
| `deviation` | A heading on the steering compass, and its deviation. Give as many as you have. Headings between them are interpolated. |
| `visibility` | How far off any landmark may be, whatever its `range`. It's 12 nm if you leave it out. |
| `speed` | Your speed through the water, from 1 to 30 kn. With it, each leg is timed. |
| `current` | Where the water goes **toward**, in whole degrees true from 0 to 360, and its rate. It needs a `speed`, and can be three quarters of that at most. A rate of `0kn` means no current. |
| `waypoint` | One position. List at least two, in outbound order. `leg current 300 2kn` replaces the plan's current from here to the next waypoint, and on that leg's return. `prefer North point` makes that landmark mark A here. |
| `island` | Three or more positions round its shore. The outline closes by itself. |
| `landmark` | One position. **If it's inland, it needs `overlooks`**, or its own island hides it. `overlooks 400m` says that it shows above that island's land within 400 m of it. `range 2nm` says that it can't be seen from further off than that. |
| `hazard` | A `margin`, and one position for a rock, two for a line or more for a reef's outline. |

Waypoints, landmarks and hazards may have `note` lines, which go on the cards. A position may also be
written as `12°36'30"N 61°24'W`, `12°36'.50N 61°24'.00W` or `12.608, -61.4`. An angle starts with its
degrees, so half a degree east is `0°30'E` or `0.5E`. A number after a minutes mark needs a seconds
mark, so `12°36'30N` is refused. Distances are in `m` or `nm`. Speeds and rates are in `kn`, with one
decimal place at most.

Each line of a note needs its own `note`. Under a waypoint or a hazard, a line that starts a new entry
is refused if it's indented more than that waypoint's or hazard's first line, where a space or a tab
counts as one. That catches a note that runs on to `Island side.`, or a `current` that lacks its `leg`.
**Without the indent, such a slip isn't caught,** and it can cost a reef its corners and its warning.

## Warnings

    WARNING: Newlands Reef (1) is 142 m on the port beam after 926 m. You pass inside its 200 m margin. Watch for it after 400 m.

A warning starts with where the hazard is closest. "Watch for it" gives where the leg first enters the
margin, rounded down to a multiple of 50 m. It's added if the closest spot comes later than that by
more than the margin plus 100 m, and the warning is then listed and numbered by it.

## Preferring a landmark

    waypoint Palm Channel
      12 36.15N 61 23.95W
      prefer The Pinnacle

That landmark is mark A on each card that arrives at this waypoint, even where others would give a
tighter fix, and B is its best partner. Write its whole name, exactly as it is after `landmark`. It may
be anywhere in the plan, but no other landmark may have that name. A waypoint takes one `prefer`.

**A `prefer` gives way, without a word, in two cases,** and the marks are then chosen as usual:
- The landmark can't be used from there. An island hides it, or it's beyond its `range` or the
  `visibility`, or it's within 50 m.
- No other mark in view crosses it at 30° or more, but two others give a position check.

## Time and current

    Steer 061°C (063°M, 048°T) for 0.99 nm.
    Time: 12 min at 5.0 kn over the ground, 12 min in all.
    Current: 1.5 kn toward 270°T. Your track is 036°T. In slack water, steer 049°C.
    CAUTION: in a weaker current, this heading can take you onto Long Cay.
    CAUTION: in a weaker current, this heading can take you inside the margin of Whale Rock.

The Steer line gives the heading that holds you on the leg, and the distance over the ground. A
landmark is placed from the bow on that heading, and a hazard from the leg. The sketch keeps the leg
upright, and an arrow below it shows which way the current sets across it.

In slack water, that heading and time would take you to one side of the waypoint, or past it. Any
weaker current leaves you in the triangle between that place and the leg's ends. Each island or margin
that the triangle touches gets a caution, unless the card already has a warning for it.
**A stronger current, or one from another direction, isn't covered.**

The sketch takes in the nearest spot of each island or hazard that a caution names. If that hazard has
no number, its name is written beside it. **What's too far off is left off the sketch, and so is a name
with no room.** Too far is over two and a half times the leg's length from its middle, as it is for a
Nearby line's hazard.

## Limits

- An outline has no heights, so an island hides its own landmark, except by `overlooks`. A landmark
  stands on an island if it's inside the outline, or within about 22 cm of it. One that's further
  offshore overlooks nothing, and no other island is ever seen over.
- Bearings are for a hand-bearing compass, held clear of the boat's iron. They allow for variation
  only, while the heading to steer allows for deviation too.
- Sight lines cross at a useful angle if it's 30° or more.
- Any gap between a sight line and land counts as clear. Over 12 nm, the true line of sight can be
  2 m from the chart's straight line, or 17 m at 60°N.
- Warnings are about the exact leg, and the cautions' triangle comes from the unrounded heading and
  time. The card's whole degree can take you about 16 m to one side for each mile sailed, and its whole
  minute further along. **Your margins must allow for that.**
- A `prefer` that gives way stays silent, and is never refused.
- Of two mirror-image partners for a preferred mark, either may be B.
- A huge variation, such as `150W` for `15W`, or a position with no decimals, gets no note for that.
- On a sketch, an island's name may fall on a neighbour.
- Commenting out only an entry's first line gives its positions to the entry above, where they can
  join an outline without a word. Comment out all of its lines.

## What's proved, and what's tested

The proofs start from the plan as it's plotted on the program's chart, whose grid is about 11 cm.
**Reading the plan, plotting it, and measuring directions and distances on the chart are only tested,**
and every rule below relies on them. These rules are proved for any plan.

Legs and headings:
- Every leg has one outbound card and one return card, in sailing order.
- The Steer line's compass heading is a whole degree from 0 to 359. No other is closer to the card's
  true heading, given the variation and the deviation between the rows on either side. Angles are taken
  to a hundredth of a degree.
- With no `speed`, that true heading is the leg's own course. With one, both cards of a leg are given
  its `leg current`, or else the plan's. That the heading then holds you on the leg is only tested.

Marks:
- No island touches the sight line to a mark, except one that the mark stands on, and then only near
  the mark's end of the line. Which islands it stands on, and that "near" is what it `overlooks`, are
  only tested.
- A mark is within the plan's `visibility` and its own `range`, to half a metre. Its bearing is from the
  end of the leg, and allows for variation, to half a degree.
- A card's sight lines cross at 30° or more, even once the bearings are rounded.
- A card has one mark if any landmark is in view, two if any two cross that well, and a third if
  another crosses both of those. A landmark within 50 m doesn't count. That a clear view is never taken
  for a hidden one, and that the marks are the best ones, are only tested.
- A preferred landmark that's in view is mark A, unless nothing in view crosses it that well and two
  others give a position check. That B is its best partner is only tested.
- A waypoint that's reached both ways has the same marks, letters and bearings on both cards. A place
  that's listed twice is two waypoints, each with its own `prefer`.

Warnings and cautions, which are about the exact leg and heading, and not the card's whole degree:
- A leg has a warning, both ways, for each island that it touches, each margin that it enters, and each
  reef that it starts or ends in. The inside of an island or a reef is whatever lies across its outline
  from the open sea. That a margin isn't plotted too narrow is only tested.
- A warning says "on the track" if the leg touches the hazard. Any warning that doesn't say so names
  each side on which the hazard is abeam within its margin. Where it says the hazard is closest, how far
  off and how far along, and that it gives no wrong side or needless "on the track", are only tested.
- The leg stays outside a margin for as far as its warning's "Watch for it" says. If the warning has no
  such sentence, the leg stays outside until the margin plus 100 m before its first sentence's distance.
  Cutting the leg short at that point, that the sentence is never needless or too early, and the order
  that it gives, are only tested.
- On a leg with a current, each shore or margin that the triangle touches has a warning or a caution,
  both ways, even one that's wholly inside it. Nothing that the leg itself touches has a caution. Where
  slack water leads, which is the triangle's third corner, and that no caution is needless, are only
  tested.

Words:
- A card's words include the Steer line's compass heading, every warning with any "Watch for it", every
  caution, and each mark's letter, name and bearing. They say "No position check" just when there are
  fewer than two marks. Spelling them out, and putting them on the page or in the text, are only tested.

Everything else is only tested, including:
- The other headings on a card: °M and °T on the Steer line, "In slack water, steer", and "Then turn",
  with its side.
- A card's printed number and waypoint names, its distances and times, and where it says to look for
  a mark.
- Nearby lines, the order of warnings and cautions, and notes on likely slips.
- The sketches, including that no reef hides land, that nothing hides a rock's cross, and that they show
  what a caution names. The tests read each sketch back, and ask what's painted on top.
- That speed and current change no mark, bearing, warning or Nearby line, and that a `prefer` changes
  only its own waypoint's marks.
- That no plan crashes the program.

One script checks every card of a 100-leg route against a separate model, once among 100 islands and
600 landmarks, and once in haze among horseshoe reefs, and cays whose marks are all ashore. It checks
the headings, the warnings with their sides, their order and where to watch, that each mark is in view,
and that no better one was left out. A third run adds currents, and checks the headings, the times and
the cautions. In a fourth, most waypoints prefer a landmark.
