import ./compass { Compass, Deviation }
import ./geometry { Point, Segment, Shape }
import ./plan { Hazard, Island, Landmark, Waypoint }
import ./scenery { block, island, route, shape }

test "the cards for a dog-leg say all that they should" {
  trip = Plan {
    ..route([(0, 0), (0, 1850), (1850, 1850)]),
    compass: Compass { variation: -1500, deviations: [Deviation { heading: 0, error: 200 }] },
    visibility: 2500.0,
    landmarks: [
      Landmark { ..scenery.mark("Mast", 0, 2350), notes: ["Red."] },
      scenery.mark("Hut", -600, 1850),
    ],
    hazards: [
      Hazard { name: "Rock", shape: shape([(80, 1200)]), margin: 100.0, notes: ["Awash."] },
    ],
  }

  expect plain_text(trip, cards.deck(trip)) == """
    Pilotage cards
    °C steering compass, °M hand-bearing compass, °T true. No allowance for current or leeway.

    Outbound 1 of 2: W1 to W2
      Steer 013°C (015°M, 000°T) for 1.00 nm.
      WARNING: Rock (1) is 80 m on the starboard beam after 0.65 nm. You pass inside its 100 m margin. Awash.
      At W2, 00°01.006'N 000°00.000'E.
        A  015°M  Mast, 501 m off, ahead. Red.
        B  285°M  Hut, 601 m off, on the port beam.
      Sight lines cross: A and B at 90°.
      Then turn to starboard, onto 103°C.

    Outbound 2 of 2: W2 to W3
      Steer 103°C (105°M, 090°T) for 1.00 nm.
      Nearby: Rock (1) is 651 m on the starboard beam after 80 m. You pass outside its 100 m margin. Awash.
      At W3, 00°01.006'N 000°00.999'E.
        A  300°M  Mast, 1.04 nm off, on the port quarter. Red.
      No position check: no two marks in view cross at 30° or more.
      The passage ends here.

    Return 1 of 2: W3 to W2
      Steer 283°C (285°M, 270°T) for 1.00 nm.
      Nearby: Rock (1) is 651 m on the port beam after 0.96 nm. You pass outside its 100 m margin. Awash.
      At W2, 00°01.006'N 000°00.000'E.
        A  015°M  Mast, 501 m off, on the starboard beam. Red.
        B  285°M  Hut, 601 m off, ahead.
      Sight lines cross: A and B at 90°.
      Then turn to port, onto 193°C.

    Return 2 of 2: W2 to W1
      Steer 193°C (195°M, 180°T) for 1.00 nm.
      WARNING: Rock (1) is 80 m on the port beam after 651 m. You pass inside its 100 m margin. Awash.
      At W1, 00°00.000'N 000°00.000'E.
        A  357°M  Hut, 1.05 nm off, on the starboard quarter.
      No position check: no two marks in view cross at 30° or more.
      The passage ends here.

    """
}

test "a card says when its leg runs aground, has no marks or needs no turn" {
  trip = Plan {
    ..route([(0, 0), (0, 1000), (0, 2000)]),
    islands: [island(block(-9, 400, 9, 500))],
    hazards: [Hazard { name: "Rock", shape: shape([(0, 700)]), margin: 0.0 }],
  }

  words = of(trip, cards.deck(trip), 0)
  expect words.warnings == [
    "WARNING: this leg crosses land at Cay.",
    "WARNING: Rock (1) is on the track. You pass inside its 0 m margin.",
  ]
  expect words.crossing == "No position check: no landmark is in clear view at a usable distance."
  expect words.onward == "Then hold 000°C."
}

test "a hazard beyond a waypoint is closest at that end of the leg" {
  trip = Plan {
    ..route([(0, 0), (0, 1000)]),
    hazards: [Hazard { name: "Rock", shape: shape([(0, 1200)]), margin: 50.0 }],
  }

  expect of(trip, cards.deck(trip), 0).nearby
    == ["Nearby: Rock (1) is 200 m ahead at the end. You pass outside its 50 m margin."]
  expect of(trip, cards.deck(trip), 1).nearby
    == ["Nearby: Rock (1) is 200 m astern at the start. You pass outside its 50 m margin."]
}

test "a crowded card has all three marks, and every warning and note" {
  trip = Plan {
    ..route([(0, 0), (0, 1000)]),
    compass: Compass { variation: -1500 },
    landmarks: [
      scenery.mark("Peak", -700, 1700),
      scenery.mark("Mast", 0, 1500),
      scenery.mark("Hut", 600, 1100),
    ],
    islands: [
      Island { name: "South Cay", outline: block(-9, 100, 9, 200) },
      Island { name: "North Cay", outline: block(-9, 300, 9, 400) },
    ],
    hazards: [
      Hazard { name: "Shoal", shape: shape([(300, 600)]), margin: 50.0 },
      Hazard { name: "Wreck", shape: shape([(-40, 700)]), margin: 60.0 },
      Hazard { name: "Reef", shape: block(-400, -200, -200, -100), margin: 70.0 },
      Hazard { name: "Rock", shape: shape([(30, 500)]), margin: 80.0 },
    ],
  }

  expect plain_text(trip, cards.deck(trip)).split_text("\n\n").get(1) == """
    Outbound 1 of 1: W1 to W2
      Steer 015°C (015°M, 000°T) for 0.54 nm.
      WARNING: this leg crosses land at South Cay.
      WARNING: this leg crosses land at North Cay.
      WARNING: Rock (1) is 30 m on the starboard beam after 501 m. You pass inside its 80 m margin.
      WARNING: Wreck (2) is 40 m on the port beam after 701 m. You pass inside its 60 m margin.
      Nearby: Reef (3) is 224 m on the port quarter at the start. You pass outside its 70 m margin.
      Nearby: Shoal (4) is 301 m on the starboard beam after 601 m. You pass outside its 50 m margin.
      At W2, 00°00.544'N 000°00.000'E.
        A  015°M  Mast, 501 m off, ahead.
        B  096°M  Hut, 609 m off, on the starboard beam.
        C  330°M  Peak, 992 m off, on the port bow.
      Sight lines cross: A and B at 81°, A and C at 45°, B and C at 54°.
      The passage ends here.
    """
}

test "every heading is printed as three digits that read back the same" {
  for heading in 0..360 {
    printed = degrees(heading, "C")
    expect printed[..3].to_int() == heading and printed[3..] == "°C"
  }
}

test by_eye {
  999     => "ahead"
  1000    => "on the starboard bow"
  -6999   => "on the port bow"
  -7000   => "on the port beam"
  10_999  => "on the starboard beam"
  11_000  => "on the starboard quarter"
  -16_999 => "on the port quarter"
  -17_000 => "astern"
}

test "a turn through north goes the short way, with the notes of the waypoint that it's at" {
  var trip = route([(0, 0), (-1000, 1000), (0, 2000)])
  trip.waypoints[1].notes = ["Swell.", "Ferries."]
  words = of(trip, cards.deck(trip), 0)
  expect words.arrival.ends_with("'W. Swell. Ferries.")
  expect words.onward == "Then turn to starboard, onto 045°C."

  mirrored = route([(0, 0), (1000, 1000), (0, 2000)])
  expect of(mirrored, cards.deck(mirrored), 0).onward == "Then turn to port, onto 315°C."
}

test "a rock on a slanting leg is on the track" {
  (start, end) = (chart.plot(12.603333, -61.4), chart.plot(12.6, -61.403333))
  trip = Plan {
    ..route([]),
    waypoints: [Waypoint { name: "A", point: start }, Waypoint { name: "B", point: end }],
    hazards: [
      Hazard {
        name: "Rock",
        shape: Shape { corners: [chart.plot(12.601667, -61.401667)] },
        margin: 50.0,
      },
    ],
  }

  expect of(trip, cards.deck(trip), each(0, 1)).warnings
    == ["WARNING: Rock (1) is on the track after 258 m. You pass inside its 50 m margin."]
}

type HalfLeg = Int where -20_000 <= it <= 20_000
type Nudge = Int where -12 <= it <= 12

// These are in the grid's units, of which a metre has nine.
test "a rock beside a leg is on its own beam, or is on the track if it's too close to tell" (
  east: HalfLeg,
  north: HalfLeg,
  nudge: (Nudge, Nudge),
) {
  leg = Segment { from: Point { x: -east, y: -north }, to: Point { x: east, y: north } }
  length = 2.0 * F64(east).hypot(F64(north))
  if length < 40.0 { return }  // The rock could be beyond its end.

  rock = Point { x: nudge.0, y: nudge.1 }
  trip = Plan {
    ..route([]),
    waypoints: [Waypoint { name: "A", point: leg.from }, Waypoint { name: "B", point: leg.to }],
    hazards: [Hazard { name: "Rock", shape: Shape { corners: [rock] }, margin: 50.0 }],
  }

  to_port = F64(leg.side(rock)) / length
  line = of(trip, cards.deck(trip), 0).warnings[0]
  if line.contains("is on the track") {
    expect to_port.abs() < 6.0
  } else {
    expect to_port.abs() > 3.0
    expect line.contains(
      if to_port > 0.0 { " m on the port beam" } else { " m on the starboard beam" }
    )
  }
}
