import ./compass { Compass, Deviation }
import ./geometry { Point, Segment, Shape }
import ./plan { Hazard, Landmark, Waypoint }
import ./sailing { Current }
import ./scenery { block, hazard, island, rock, route, shape }

// The words of the card at this place in the plan's deck.
pub fn words_on(trip: Plan, index: Int) -> Words { of(trip, cards.deck(trip), index) }

test "the cards for a dog-leg say all that they should" {
  trip = Plan {
    ..route([(0, 0), (0, 1850), (1850, 1850)]),
    compass: Compass { variation: -1500, deviations: [Deviation { heading: 0, error: 200 }] },
    visibility: 2500.0,
    landmarks: [
      Landmark { ..scenery.mark("Mast", 0, 2350), notes: ["Red."] },
      scenery.mark("Hut", -600, 1850),
    ],
    hazards: [Hazard { ..rock("Rock", 80, 1200, 100.0), notes: ["Awash."] }],
  }

  expect plain_text(trip, cards.deck(trip)) == """
    Pilotage cards
    °C steering compass, °M hand-bearing compass, °T true. No allowance for current or leeway.

    Outbound 1 of 2: W1 to W2
      Steer 013°C (015°M, 000°T) for 1.00 nm.
      WARNING: Rock (1) is 80 m on the starboard beam after 0.65 nm. You pass inside its 100 m margin. Awash.
      At W2, 00°01.006'N 000°00.000'E.
        A  015°M  Mast, 501 m off, ahead. Red.
        B  285°M  Hut, 601 m off, on the port beam.
      Sight lines cross: A and B at 90°.
      Then turn to starboard, onto 103°C.

    Outbound 2 of 2: W2 to W3
      Steer 103°C (105°M, 090°T) for 1.00 nm.
      Nearby: Rock (1) is 651 m on the starboard beam after 80 m. You pass outside its 100 m margin. Awash.
      At W3, 00°01.006'N 000°00.999'E.
        A  300°M  Mast, 1.04 nm off, on the port quarter. Red.
      No position check: no two marks in view cross at 30° or more.
      The passage ends here.

    Return 1 of 2: W3 to W2
      Steer 283°C (285°M, 270°T) for 1.00 nm.
      Nearby: Rock (1) is 651 m on the port beam after 0.96 nm. You pass outside its 100 m margin. Awash.
      At W2, 00°01.006'N 000°00.000'E.
        A  015°M  Mast, 501 m off, on the starboard beam. Red.
        B  285°M  Hut, 601 m off, ahead.
      Sight lines cross: A and B at 90°.
      Then turn to port, onto 193°C.

    Return 2 of 2: W2 to W1
      Steer 193°C (195°M, 180°T) for 1.00 nm.
      WARNING: Rock (1) is 80 m on the port beam after 651 m. You pass inside its 100 m margin. Awash.
      At W1, 00°00.000'N 000°00.000'E.
        A  357°M  Hut, 1.05 nm off, on the starboard quarter.
      No position check: no two marks in view cross at 30° or more.
      The passage ends here.

    """
}

test "a card says when its leg runs aground, has no marks or needs no turn" {
  trip = Plan {
    ..route([(0, 0), (0, 1000), (0, 2000)]),
    islands: [island(block(-9, 400, 9, 500))],
    hazards: [rock("Rock", 0, 700, 0.0)],
  }

  words = words_on(trip, 0)
  expect words.warnings == [
    "WARNING: this leg crosses land at Cay.",
    "WARNING: Rock (1) is on the track after 701 m. You pass inside its 0 m margin.",
  ]
  expect words.crossing == "No position check: no landmark is in clear view at a usable distance."
  expect words.onward == "Then hold 000°C."
}

test "a hazard beyond a waypoint is closest at that end of the leg" {
  trip = Plan { ..route([(0, 0), (0, 1000)]), hazards: [rock("Rock", 0, 1200, 50.0)] }

  expect words_on(trip, 0).nearby
    == ["Nearby: Rock (1) is 200 m ahead at the end. You pass outside its 50 m margin."]
  expect words_on(trip, 1).nearby
    == ["Nearby: Rock (1) is 200 m astern at the start. You pass outside its 50 m margin."]
}

test "a crowded card has all three marks, and every warning and note" {
  trip = Plan {
    ..route([(0, 0), (0, 1000)]),
    compass: Compass { variation: -1500 },
    landmarks: [
      scenery.mark("Peak", -700, 1700),
      scenery.mark("Mast", 0, 1500),
      scenery.mark("Hut", 600, 1100),
    ],
    islands: [
      island(block(-9, 100, 9, 200), "South Cay"),
      island(block(-9, 300, 9, 400), "North Cay"),
    ],
    hazards: [
      rock("Shoal", 300, 600, 50.0),
      rock("Wreck", -40, 700, 60.0),
      hazard("Reef", block(-400, -200, -200, -100), 70.0),
      rock("Rock", 30, 500, 80.0),
    ],
  }

  expect plain_text(trip, cards.deck(trip)).split_text("\n\n").get(1) == """
    Outbound 1 of 1: W1 to W2
      Steer 015°C (015°M, 000°T) for 0.54 nm.
      WARNING: this leg crosses land at South Cay.
      WARNING: this leg crosses land at North Cay.
      WARNING: Rock (1) is 30 m on the starboard beam after 501 m. You pass inside its 80 m margin.
      WARNING: Wreck (2) is 40 m on the port beam after 701 m. You pass inside its 60 m margin.
      Nearby: Reef (3) is 224 m on the port quarter at the start. You pass outside its 70 m margin.
      Nearby: Shoal (4) is 301 m on the starboard beam after 601 m. You pass outside its 50 m margin.
      At W2, 00°00.544'N 000°00.000'E.
        A  015°M  Mast, 501 m off, ahead.
        B  096°M  Hut, 609 m off, on the starboard beam.
        C  330°M  Peak, 992 m off, on the port bow.
      Sight lines cross: A and B at 81°, A and C at 45°, B and C at 54°.
      The passage ends here.
    """
}

test "every heading is printed as three digits that read back the same" {
  for heading in 0..360 {
    printed = degrees(heading, "C")
    expect printed[..3].to_int() == heading and printed[3..] == "°C"
  }
}

test by_eye {
  999     => "ahead"
  1000    => "on the starboard bow"
  -6999   => "on the port bow"
  -7000   => "on the port beam"
  10_999  => "on the starboard beam"
  11_000  => "on the starboard quarter"
  -16_999 => "on the port quarter"
  -17_000 => "astern"
}

test "a turn through north goes the short way, with the notes of the waypoint that it's at" {
  var trip = route([(0, 0), (-1000, 1000), (0, 2000)])
  trip.waypoints[1].notes = ["Swell.", "Ferries."]
  words = words_on(trip, 0)
  expect words.arrival.ends_with("'W. Swell. Ferries.")
  expect words.onward == "Then turn to starboard, onto 045°C."

  mirrored = route([(0, 0), (1000, 1000), (0, 2000)])
  expect words_on(mirrored, 0).onward == "Then turn to port, onto 315°C."
}

test "a rock on a slanting leg is on the track" {
  (start, end) = (chart.plot(12.603333, -61.4), chart.plot(12.6, -61.403333))
  trip = Plan {
    ..route([]),
    waypoints: [Waypoint { name: "A", point: start }, Waypoint { name: "B", point: end }],
    hazards: [hazard("Rock", Shape { corners: [chart.plot(12.601667, -61.401667)] }, 50.0)],
  }

  expect words_on(trip, each(0, 1)).warnings
    == ["WARNING: Rock (1) is on the track after 258 m. You pass inside its 50 m margin."]
}

type HalfLeg = Int where -20_000 <= it <= 20_000
type Nudge = Int where -12 <= it <= 12

// These are in the grid's units, of which a metre has nine.
test "a rock beside a leg is on its own beam, or is on the track if it's too close to tell" (
  east: HalfLeg,
  north: HalfLeg,
  nudge: (Nudge, Nudge),
) {
  leg = Segment { from: Point { x: -east, y: -north }, to: Point { x: east, y: north } }
  length = 2.0 * F64(east).hypot(F64(north))
  if length < 40.0 { return }  // The rock could be beyond its end.

  spot = Point { x: nudge.0, y: nudge.1 }
  trip = Plan {
    ..route([]),
    waypoints: [Waypoint { name: "A", point: leg.from }, Waypoint { name: "B", point: leg.to }],
    hazards: [hazard("Rock", Shape { corners: [spot] }, 50.0)],
  }

  to_port = F64(leg.side(spot)) / length
  line = words_on(trip, 0).warnings[0]
  if line.contains("is on the track") {
    expect to_port.abs() < 6.0
  } else {
    expect to_port.abs() > 3.0
    expect line.contains(
      if to_port > 0.0 { " m on the port beam" } else { " m on the starboard beam" }
    )
  }
}

// It comes inside a 100 m margin about 44 m short of `first`, and is closest at `last`.
fn spit(name: Str, first: Int, last: Int) -> Hazard {
  hazard(name, shape([(90, first), (50, last)]), 100.0)
}

test "a warning has to be more than the margin plus 100 m late to say where to watch" {
  (first, last, ending) = each(
    (200, 349, "after 350 m. You pass inside its 100 m margin."),
    (200, 350, "after 351 m. You pass inside its 100 m margin. Watch for it after 150 m."),
    (92, 900, "margin. Watch for it from the start."),
    (94, 900, "margin. Watch for it after 50 m."),
    (1060, 1900, "margin. Watch for it after 0.54 nm."),
  )
  trip = Plan { ..route([(0, 0), (0, 2000)]), hazards: [spit("Spit", first, last)] }
  expect words_on(trip, 0).warnings[0].ends_with(ending)
}

test "a warning that says where to watch is numbered by that, and ties keep the plan's order" {
  trip = Plan {
    ..route([(0, 0), (0, 2000)]),
    hazards: [
      rock("After", 50, 151, 100.0),
      spit("Long", 230, 1900),
      rock("Level", 50, 150, 100.0),
      spit("Short", 200, 500),
      rock("Before", 50, 149, 100.0),
    ],
  }

  expect words_on(trip, 0).warnings.map(line => copy line.cut_text(" is ").0)
    == ["Before (1)", "Long (2)", "Level (3)", "Short (4)", "After (5)"].map(
      name => "WARNING: {name}"
    )
}

table Danger  | corners_east: List<Int> {
  rock_beside | [50]
  rock_on     | [0]
  bar         | [-300, 300]
}

type Hundreds = Int where 0 <= it <= 10
type Dangers = List<(Danger, Hundreds)> where it.size <= 12

test "warnings are numbered as the leg comes to them, and ties keep the plan's order" (
  dangers: Dangers,
) {
  trip = Plan {
    ..route([(0, 0), (0, 1000)]),
    hazards: List.filled_by(
      dangers.size,
      at => hazard(
        "H{at}",
        shape(dangers[at].0.corners_east.map(east => (east, 100 * dangers[at].1))),
        100.0,
      ),
    ),
  }

  (index, sense) = each((0, 1), (1, -1))
  order = List.filled_by(dangers.size, at => at).sorted_by(at => (sense * dangers[at].1, at))
  lines = words_on(trip, index).warnings
  expect lines.size == order.size
  for place, at in order {
    expect lines[place].starts_with("WARNING: H{at} ({place + 1})")
  }
}

test "a landmark is placed from the bow, and a hazard from the leg" {
  trip = Plan {
    ..route([(0, 0), (0, 1000)]),
    speed: 50,
    current: Current { toward: 270, rate: 20 },
    landmarks: [scenery.mark("Mast", 0, 1500)],
    hazards: [rock("Rock", 0, 1200, 50.0)],
  }

  words = words_on(trip, 0)
  expect words.steer == "024°C" and words.marks[0].hint == "501 m off, on the port bow."
  expect words.nearby[0].starts_with("Nearby: Rock (1) is 200 m ahead at the end.")
}

test "a rate of 0 is no current" {
  slack = Plan { ..route([(0, 0), (300, 1000)]), speed: 50 }
  still = Plan { ..slack, current: Current { toward: 270, rate: 0 } }
  expect plain_text(still, cards.deck(still)) == plain_text(slack, cards.deck(slack))
}

test "the turn goes by the headings, whatever the track does" {
  // The track bends 30° to starboard, and the first leg's current is met by heading off it.
  (rate, onward) = each(
    (20, "Then turn to starboard, onto 030°C."),
    (30, "Then hold 030°C."),
    (40, "Then turn to port, onto 030°C."),
  )
  var trip = Plan { ..route([(0, 0), (0, 1000), (1000, 2732)]), speed: 60 }
  trip.waypoints[0].leg_current = Current { toward: 270, rate }
  expect words_on(trip, 0).onward == onward
}

// Northbound, slack water leads to (750, 1000), and southbound to (750, 0).
fn set_to_the_west() -> Plan {
  Plan { ..route([(0, 0), (0, 1000)]), speed: 50, current: Current { toward: 270, rate: 30 } }
}

test "cautions give islands first, each kind in the plan's order, even if names repeat" {
  trip = Plan {
    ..set_to_the_west(),
    hazards: [
      rock("Late", 500, 950, 10.0),
      rock("Rock", 50, 500, 60.0),
      rock("Rock", 100, 300, 10.0),
      rock("Clear", 500, 1020, 19.0),
      rock("Grazed", 500, 1020, 21.0),
    ],
    islands: [
      island(block(-9, 100, 9, 120), "Cay"),
      island(shape([(750, 1000), (900, 1000), (900, 1100)]), "Tip"),
      island(block(-90, 400, -1, 500), "Lee"),
      island(block(200, 800, 220, 820), "Cay"),
    ],
  }

  words = words_on(trip, 0)
  expect words.cautions.map(line => copy line.trim_prefix("{caution} ")) == [
    "onto Tip.",
    "onto Cay.",
    "inside the margin of Late.",
    "inside the margin of Rock.",
    "inside the margin of Grazed.",
  ]
  expect words.warnings.size == 2 and words.nearby.size == 4
}

test "if slack water leads off the chart, everything without a warning has a caution" {
  trip = Plan {
    ..route([(0, 0), (6_000_000, 0)]),
    speed: 40,
    current: Current { toward: 270, rate: 30 },
    islands: [island(block(-900, 100, -800, 200))],
    hazards: [rock("Rock", 500, 0, 50.0)],
  }

  expect words_on(trip, 0).cautions == [island_caution("Cay")]
  expect words_on(trip, 1).cautions == []
}

type Near = Int where -1500 <= it <= 1500
type Spots = List<(Near, Near)> where it.size <= 8
type Stemmed = Int where 0 <= it <= 45

test "speed and current change no mark, bearing, warning or nearby line" (
  marks: Spots,
  rocks: Spots,
  cay: [(Near, Near); 3],
  toward: WholeDegrees,
  rate: Stemmed,
) {
  still = Plan {
    ..route([(0, 0), (0, 1000), (900, -400)]),
    landmarks: marks.map(((x, y)) => scenery.mark("Mark {x} {y}", x, y)),
    hazards: rocks.map(((x, y)) => rock("Rock", x, y, 300.0)),
    islands: [island(shape(cay.map(((x, y)) => (x, y))))],
  }

  var running = Plan { ..still, speed: 60, current: Current { toward, rate } }
  running.waypoints[1].leg_current = Current { toward: 359 - toward, rate: 45 - rate }
  for index in 0..4 {
    (before, after) = (words_on(still, index), words_on(running, index))
    expect after.warnings == before.warnings and after.nearby == before.nearby
    expect after.crossing == before.crossing
    expect after.marks.map(one => (one.label, one.name, one.bearing))
      == before.marks.map(one => (one.label, one.name, one.bearing))
  }
}

test "a preferred landmark changes only its own waypoint's marks, and those alike both ways" (
  marks: Spots,
  rocks: Spots,
  cay: [(Near, Near); 3],
  pick: u8,
) {
  if marks.is_empty() { return }

  // The second and fourth waypoints are one place.
  plain = Plan {
    ..route([(0, 0), (0, 1000), (900, -400), (0, 1000)]),
    speed: 60,
    current: Current { toward: 270, rate: 30 },
    landmarks: marks.map(((x, y)) => scenery.mark("Mark {x} {y}", x, y)),
    hazards: rocks.map(((x, y)) => rock("Rock", x, y, 300.0)),
    islands: [island(shape(cay.map(((x, y)) => (x, y))))],
  }

  var lesson = copy plain
  lesson.waypoints[1].preferred = Int(pick) % marks.size
  (plain_deck, lesson_deck) = (cards.deck(plain), cards.deck(lesson))
  for index, card in lesson_deck {
    (before, after) = (of(plain, plain_deck, index), of(lesson, lesson_deck, index))
    if card.to.name == "W2" {
      expect after == Words { ..before, marks: after.marks, crossing: after.crossing }
    } else {
      expect after == before
    }
  }

  (out, back) = (of(lesson, lesson_deck, 0), of(lesson, lesson_deck, 4))
  expect out.marks.map(one => (one.label, one.name, one.bearing))
    == back.marks.map(one => (one.label, one.name, one.bearing))
}
