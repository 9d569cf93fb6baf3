# Island Pilotage Cards

This command makes paper cockpit cards for a skipper who teaches her guests to navigate by eye. You
write a plan of your waypoints, islands, landmarks and hazards, and it makes one card for each leg out
and one for each leg back. A card says what to steer and how far, which hazards to watch for, and which
landmarks to look for at the turn. Given your speed and the current, it also times the leg, and its
heading allows for that current.

**The cards know only what's in the plan, and allow nothing for leeway. Check them against a chart.**

## Running it

This small plan is in examples/round-the-cay.plan.

    # A sample for trying the program. The places are made up.
    title Round the cay
    variation 15W

    waypoint Anchorage
      12 36.0N 61 24.0W
    waypoint North turn
      12 37.5N 61 24.0W

    island Long Cay
      12 37.0N 61 23.5W
      12 38.0N 61 23.5W
      12 37.5N 61 23.0W

    landmark North point
      12 38.0N 61 23.5W
    landmark South point
      12 37.0N 61 23.5W
    landmark East point
      12 37.5N 61 23.0W

    hazard Whale Rock
      12 36.8N 61 23.95W
      margin 150m
      note Awash at low water.
    hazard Coral head
      12 36.4N 61 24.3W
      margin 100m

From the project's top folder, build the program and print the plan's cards.

    stet build -o tmp/pilotage
    tmp/pilotage examples/round-the-cay.plan --text

It prints these two cards.

    Round the cay
    °C steering compass, °M hand-bearing compass, °T true. No allowance for current or leeway.

    Outbound 1 of 1: Anchorage to North turn
      Steer 015°C (015°M, 000°T) for 1.49 nm.
      WARNING: Whale Rock (1) is 91 m on the starboard beam after 0.80 nm. You pass inside its 150 m margin. Awash at low water.
      Nearby: Coral head (2) is 543 m on the port beam after 737 m. You pass outside its 100 m margin.
      At North turn, 12°37.500'N 061°24.000'W.
        A  059°M  North point, 0.70 nm off, on the starboard bow.
        B  151°M  South point, 0.70 nm off, on the starboard quarter.
      Sight lines cross: A and B at 88°.
      The passage ends here.

    Return 1 of 1: North turn to Anchorage
      Steer 195°C (195°M, 180°T) for 1.49 nm.
      WARNING: Whale Rock (1) is 91 m on the port beam after 0.70 nm. You pass inside its 150 m margin. Awash at low water.
      Nearby: Coral head (2) is 543 m on the starboard beam after 1.10 nm. You pass outside its 100 m margin.
      At Anchorage, 12°36.000'N 061°24.000'W.
        A  041°M  South point, 1.11 nm off, on the port quarter.
      No position check: no two marks in view cross at 30° or more.
      The passage ends here.

Without `--text`, it makes a page with the same words and a sketch of each leg, which points up the
page. Open that in a browser and print it. This makes the page for a longer sample.

    tmp/pilotage examples/tobago-cays.plan --out tmp/cards.html

The exit code is 1 for a mistake in the plan, 2 for a wrong command line or an unreadable plan, and 3 if
the cards couldn't be written. A likely slip, such as `margin 0.2m`, gets a note on standard error, and
the cards are still made from the plan as it's written.

## Reading a card

- The **Steer line** gives the heading on your steering compass, then the same heading as magnetic and
  as true, and then the length of the leg.
- A **warning** means that the leg crosses land, or enters the margin that you gave a hazard. The leg
  still gets its cards. A hazard's number is the one that it has on the sketch.
- A **Nearby line** is for a hazard whose margin the leg stays outside, but passes within half a mile of.
- A **caution** appears only on a leg with a current. It names what the heading can run into if the
  current is weaker than you gave.
- The **marks** are the landmarks to look for when you reach the waypoint, lettered A to C. Each has its
  bearing, its distance, and where it lies from the bow before you turn. A landmark is used only if it's
  in view, which means that no island hides it, it's within its `range` and the `visibility`, and it's
  at least 50 m off. Above, Long Cay hides East point from North turn.
- A **position check** is two or three marks whose sight lines cross at 30° or more. Take their bearings
  with a hand-bearing compass, and if they match the card's, you're at the waypoint. If no two cross that
  well, the card says "No position check", and gives one mark at most.

## Writing a plan

This plan has every kind of line.

    # A line that starts with # is a comment. Indenting is optional.
    title Round the cay
    variation 15W
    deviation 000 1E
    deviation 180 2W
    visibility 8nm
    speed 6kn
    current 270 1.5kn

    waypoint Anchorage
      12 36.0N 61 24.0W
      leg current 300 2kn
    waypoint North turn
      12 37.5N 61 24.0W
      prefer North point
      note Expect a swell here.

    island Long Cay
      12 37.0N 61 23.5W
      12 38.0N 61 23.5W
      12 37.5N 61 23.0W

    landmark North point
      12 38.0N 61 23.5W
    landmark Radio mast
      12 37.3N 61 23.4W
      overlooks 400m
    landmark Channel buoy
      12 36.5N 61 24.3W
      range 2nm

    hazard Whale Rock
      12 36.8N 61 23.95W
      margin 150m
      note Awash at low water.

| Entry | What it takes |
|-|-|
| `title` | The words at the top of the text and at the foot of each printed card. |
| `variation` | Required. Degrees east or west, or `0`. |
| `deviation` | A heading on the steering compass, and its deviation. Give as many as you have. Headings between them are interpolated. |
| `visibility` | How far off any landmark may be, whatever its `range`. It's 12 nm if you leave it out. |
| `speed` | Your speed through the water, from 1 to 30 kn. With it, each leg is timed. |
| `current` | Where the water goes **toward**, in whole degrees true from 0 to 360, and its rate. It needs a `speed`, and can be three quarters of that at most. A rate of `0kn` means no current. |
| `waypoint` | One position. List at least two, in outbound order. `leg current 300 2kn` replaces the plan's current from here to the next waypoint, and on that leg's return. `prefer North point` makes that landmark mark A here. |
| `island` | Three or more positions round its shore. The outline closes by itself. |
| `landmark` | One position. **If it's inland, it needs `overlooks`**, or its own island hides it. `overlooks 400m` says that it shows above that island's land within 400 m of it. `range 2nm` says that it can't be seen from further off than that. |
| `hazard` | A `margin`, and one position for a rock, two for a line or more for a reef's outline. |

Waypoints, landmarks and hazards may have `note` lines, which go on the cards. A position may also be
written as `12°36'30"N 61°24'W`, `12°36'.50N 61°24'.00W` or `12.608, -61.4`. An angle starts with its
degrees, so half a degree east is `0°30'E` or `0.5E`. A number after a minutes mark needs a seconds
mark, so `12°36'30N` is refused. Distances are in `m` or `nm`. Speeds and rates are in `kn`, with one
decimal place at most.

Each line of a note needs its own `note`. Under a waypoint or a hazard, a line that starts a new entry
is refused if it's indented more than that waypoint's or hazard's first line, where a space or a tab
counts as one. That catches a note that runs on to `Island side.`, or a `current` that lacks its `leg`.
**Without the indent, such a slip isn't caught,** and it can cost a reef its corners and its warning.

## Warnings

    WARNING: Newlands Reef (1) is 142 m on the port beam after 926 m. You pass inside its 200 m margin. Watch for it after 400 m.

A warning starts with where the hazard is closest. "Watch for it" gives where the leg first enters the
margin, rounded down to a multiple of 50 m. It's added if the closest spot comes later than that by
more than the margin plus 100 m, and the warning is then listed and numbered by it.

## Preferring a landmark

    waypoint Palm Channel
      12 36.15N 61 23.95W
      prefer The Pinnacle

That landmark is mark A on each card that arrives at this waypoint, even where others would give a
tighter fix, and B is its best partner. Write its whole name, exactly as it is after `landmark`. It may
be anywhere in the plan, but no other landmark may have that name. A waypoint takes one `prefer`, and no
other entry takes any. A plan that breaks these rules is refused.

**A `prefer` gives way, without a word, in two cases,** and the marks are then chosen as usual:
- The landmark isn't in view from there. An island hides it, or it's beyond its `range` or the
  `visibility`, or it's within 50 m.
- No other mark in view crosses it at 30° or more, but two others give a position check.

## Time and current

    Steer 061°C (063°M, 048°T) for 0.99 nm.
    Time: 12 min at 5.0 kn over the ground, 12 min in all.
    Current: 1.5 kn toward 270°T. Your track is 036°T. In slack water, steer 049°C.
    CAUTION: in a weaker current, this heading can take you onto Long Cay.
    CAUTION: in a weaker current, this heading can take you inside the margin of Whale Rock.

The Steer line gives the heading that holds you on the leg, and the distance over the ground. A
landmark is placed from the bow on that heading, and a hazard from the leg. The sketch keeps the leg
upright, and an arrow below it shows which way the current sets across it.

In slack water, that heading and time would take you to one side of the waypoint, or past it. Any
weaker current leaves you in the triangle between that place and the leg's ends. Each island or margin
that the triangle touches gets a caution, unless the card already has a warning for it.
**A stronger current, or one from another direction, isn't covered.**

The sketch takes in the nearest spot of each island or hazard that a caution names. If that hazard has
no number, its name is written beside it. **What's too far off is left off the sketch, and so is a name
with no room.** Too far is over two and a half times the leg's length from its middle, as it is for a
Nearby line's hazard.

## Limits

- An outline has no heights, so an island hides its own landmark, except by `overlooks`. A landmark
  stands on an island if it's inside the outline, or within about 22 cm of it. One that's further
  offshore overlooks nothing, and no other island is ever seen over.
- Bearings are for a hand-bearing compass, held clear of the boat's iron. They allow for variation
  only, while the heading to steer allows for deviation too.
- Sight lines cross at a useful angle if it's 30° or more.
- Any gap between a sight line and land counts as clear. Over 12 nm, the true line of sight can be
  2 m from the chart's straight line, or 17 m at 60°N.
- Warnings are about the exact leg, and the cautions' triangle comes from the unrounded heading and
  time. The card's whole degree can take you about 16 m to one side for each mile sailed, and its whole
  minute further along. **Your margins must allow for that.**
- A `prefer` that gives way stays silent, and is never refused.
- Of two mirror-image partners for a preferred mark, either may be B.
- A huge variation, such as `150W` for `15W`, or a position with no decimals, gets no note for that.
- On a sketch, an island's name may fall on a neighbour.
- Commenting out only an entry's first line gives its positions to the entry above, where they can
  join an outline without a word. Comment out all of its lines.

## What's proved

`stet prove` proves the rules below for the cards of any plan. The proofs start from the plan as it's
plotted on the program's chart, whose grid is about 11 cm, and they take the chart's measurements on
trust. **So each rule also relies on the first list under "What's only tested".**

These rules are about legs and headings.
- Every leg has one outbound card and one return card, in sailing order.
- The Steer line's compass heading is a whole degree from 0 to 359. No other is closer to the card's
  true heading, given the variation and the deviation between the rows on either side. Angles are taken
  to a hundredth of a degree.
- With no `speed`, that true heading is the leg's own course. With one, both cards of a leg are given
  its `leg current`, or else the plan's.

These are about marks.
- No island touches the sight line to a mark, unless the mark stands on that island.
- A mark is within the plan's `visibility` and its own `range`, to half a metre. Its bearing is from the
  end of the leg, and allows for variation, to half a degree.
- A card's sight lines cross at 30° or more, even once the bearings are rounded.
- A card has one mark if any landmark is found to be in view, two if any two of those cross that well,
  and a third if another crosses both of the card's pair.
- A preferred landmark that's found to be in view is mark A, unless none of those crosses it that well
  and two others give a position check.
- A waypoint that's reached both ways has the same marks, letters and bearings on both cards. A place
  that's listed twice is two waypoints, each with its own `prefer`.

These are about warnings and cautions. They hold for the exact leg and heading, and not for the card's
whole degree.
- A leg has a warning, both ways, for each island that it touches, each margin that it enters, and each
  reef that it starts or ends in. The inside of an island or a reef is whatever lies across its outline
  from the open sea.
- A warning says "on the track" if the leg touches the hazard. Any warning that doesn't say so names
  each side on which the hazard is abeam within its margin.
- The leg stays outside a margin for as far as its warning's "Watch for it" says. If the warning has no
  such sentence, the leg stays outside until the margin plus 100 m before its first sentence's distance.
- On a leg with a current, each shore or margin that the triangle touches has a warning or a caution,
  both ways, even one that's wholly inside it. Nothing that the leg itself touches has a caution.

These are about the words that are chosen for a card.
- They include the Steer line's compass heading, every warning with any "Watch for it", every caution,
  and each mark's letter, name and bearing.
- They say "No position check" just when there are fewer than two marks.

## What's only tested

`stet test --scripts` runs the tests. The proved rules rely on these jobs, which are only tested.
- The plan is read and plotted correctly, and no margin is plotted too narrow.
- Directions and distances on the chart are measured correctly, and a leg is cut short at the right
  place to find where its margin begins.
- The program finds which islands a mark stands on.
- The triangle's third corner is where slack water leads.
- A card's words and numbers are spelled out correctly, and are put on the page or in the text.
- No plan crashes the program.

Everything else is only tested too, including the following.
- In a current, the heading holds you on the leg.
- A mark is seen over no more of its own island than it `overlooks`, and a clear view is never taken for
  a hidden one.
- The marks are the best ones, and B is a preferred mark's best partner.
- A warning is right about where its hazard is closest, how far off and how far along. It gives no wrong
  side and no needless "on the track", and its "Watch for it" is never needless or too early.
- No caution is needless. The Nearby lines are right, and so is the order of warnings and cautions.
- The other headings on a card are right. Those are °M and °T on the Steer line, "In slack water,
  steer", and "Then turn", with its side.
- A card's printed number and waypoint names are right, and so are its distances and times, and where it
  says to look for a mark.
- On a sketch, no reef hides land, nothing hides a rock's cross, and what a caution names is shown. The
  tests read each sketch back, and ask what's painted on top.
- Speed and current change no mark, bearing, warning or Nearby line, and a `prefer` changes only its own
  waypoint's marks.
- Likely slips get their notes, and a note never changes the cards.

The script test/archipelago.py checks every card of a 100-leg route against a separate model, once among
100 islands and 600 landmarks, and once in haze among horseshoe reefs, and cays whose marks are all
ashore. It checks the headings, the warnings with their sides, their order and where to watch, that each
mark is in view, and that no better one was left out. A third run adds currents, and checks the
headings, the times and the cautions. In a fourth, most waypoints prefer a landmark.
