import ./compass { Compass, Deviation }
import ./plan { Hazard, Landmark }
import ./sailing { Current }
import ./scenery { block, hazard, island, rock, route }

// The words of the card at this place in the plan's deck.
pub fn words_on(trip: Plan, index: Int) -> Words { of(trip, cards.deck(trip), index) }

test "the cards for a dog-leg say all that they should" {
  trip = Plan {
    ..route([(0, 0), (0, 1850), (1850, 1850)]),
    compass: Compass { variation: -1500, deviations: [Deviation { heading: 0, error: 200 }] },
    visibility: 2500.0,
    landmarks: [
      Landmark { ..scenery.mark("Mast", 0, 2350), notes: ["Red."] },
      scenery.mark("Hut", -600, 1850),
    ],
    hazards: [Hazard { ..rock("Rock", 80, 1200, 100.0), notes: ["Awash."] }],
  }

  expect plain_text(trip, cards.deck(trip)) == """
    Pilotage cards
    °C steering compass, °M hand-bearing compass, °T true. No allowance for current or leeway.

    Outbound 1 of 2: W1 to W2
      Steer 013°C (015°M, 000°T) for 1.00 nm.
      WARNING: Rock (1) is 80 m on the starboard beam after 0.65 nm. You pass inside its 100 m margin. Awash.
      At W2, 00°01.006'N 000°00.000'E.
        A  015°M  Mast, 501 m off, ahead. Red.
        B  285°M  Hut, 601 m off, on the port beam.
      Sight lines cross: A and B at 90°.
      Then turn to starboard, onto 103°C.

    Outbound 2 of 2: W2 to W3
      Steer 103°C (105°M, 090°T) for 1.00 nm.
      Nearby: Rock (1) is 651 m on the starboard beam after 80 m. You pass outside its 100 m margin. Awash.
      At W3, 00°01.006'N 000°00.999'E.
        A  300°M  Mast, 1.04 nm off, on the port quarter. Red.
      No position check: no two marks in view cross at 30° or more.
      The passage ends here.

    Return 1 of 2: W3 to W2
      Steer 283°C (285°M, 270°T) for 1.00 nm.
      Nearby: Rock (1) is 651 m on the port beam after 0.96 nm. You pass outside its 100 m margin. Awash.
      At W2, 00°01.006'N 000°00.000'E.
        A  015°M  Mast, 501 m off, on the starboard beam. Red.
        B  285°M  Hut, 601 m off, ahead.
      Sight lines cross: A and B at 90°.
      Then turn to port, onto 193°C.

    Return 2 of 2: W2 to W1
      Steer 193°C (195°M, 180°T) for 1.00 nm.
      WARNING: Rock (1) is 80 m on the port beam after 651 m. You pass inside its 100 m margin. Awash.
      At W1, 00°00.000'N 000°00.000'E.
        A  357°M  Hut, 1.05 nm off, on the starboard quarter.
      No position check: no two marks in view cross at 30° or more.
      The passage ends here.

    """
}

test "a card says when its leg runs aground, has no marks or needs no turn" {
  trip = Plan {
    ..route([(0, 0), (0, 1000), (0, 2000)]),
    islands: [island(block(-9, 400, 9, 500))],
    hazards: [rock("Rock", 0, 700, 0.0)],
  }

  words = words_on(trip, 0)
  expect words.warnings == [
    "WARNING: this leg crosses land at Cay.",
    "WARNING: Rock (1) is on the track after 701 m. You pass inside its 0 m margin.",
  ]
  expect words.crossing == "No position check: no landmark is in clear view at a usable distance."
  expect words.onward == "Then hold 000°C."
}

test "a hazard beyond a waypoint is closest at that end of the leg" {
  trip = Plan { ..route([(0, 0), (0, 1000)]), hazards: [rock("Rock", 0, 1200, 50.0)] }

  expect words_on(trip, 0).nearby
    == ["Nearby: Rock (1) is 200 m ahead at the end. You pass outside its 50 m margin."]
  expect words_on(trip, 1).nearby
    == ["Nearby: Rock (1) is 200 m astern at the start. You pass outside its 50 m margin."]
}

test "a crowded card has all three marks, and every warning and note" {
  trip = Plan {
    ..route([(0, 0), (0, 1000)]),
    compass: Compass { variation: -1500 },
    landmarks: [
      scenery.mark("Peak", -700, 1700),
      scenery.mark("Mast", 0, 1500),
      scenery.mark("Hut", 600, 1100),
    ],
    islands: [
      island(block(-9, 100, 9, 200), "South Cay"),
      island(block(-9, 300, 9, 400), "North Cay"),
    ],
    hazards: [
      rock("Shoal", 300, 600, 50.0),
      rock("Wreck", -40, 700, 60.0),
      hazard("Reef", block(-400, -200, -200, -100), 70.0),
      rock("Rock", 30, 500, 80.0),
    ],
  }

  expect plain_text(trip, cards.deck(trip)).split_text("\n\n").get(1) == """
    Outbound 1 of 1: W1 to W2
      Steer 015°C (015°M, 000°T) for 0.54 nm.
      WARNING: this leg crosses land at South Cay.
      WARNING: this leg crosses land at North Cay.
      WARNING: Rock (1) is 30 m on the starboard beam after 501 m. You pass inside its 80 m margin.
      WARNING: Wreck (2) is 40 m on the port beam after 701 m. You pass inside its 60 m margin.
      Nearby: Reef (3) is 224 m on the port quarter at the start. You pass outside its 70 m margin.
      Nearby: Shoal (4) is 301 m on the starboard beam after 601 m. You pass outside its 50 m margin.
      At W2, 00°00.544'N 000°00.000'E.
        A  015°M  Mast, 501 m off, ahead.
        B  096°M  Hut, 609 m off, on the starboard beam.
        C  330°M  Peak, 992 m off, on the port bow.
      Sight lines cross: A and B at 81°, A and C at 45°, B and C at 54°.
      The passage ends here.
    """
}

test "every heading is printed as three digits that read back the same" {
  for heading in 0..360 {
    printed = degrees(heading, "C")
    expect printed[..3].to_int() == heading and printed[3..] == "°C"
  }
}

test by_eye {
  999     => "ahead"
  1000    => "on the starboard bow"
  -6999   => "on the port bow"
  -7000   => "on the port beam"
  10_999  => "on the starboard beam"
  11_000  => "on the starboard quarter"
  -16_999 => "on the port quarter"
  -17_000 => "astern"
}

test "a turn through north goes the short way, with the notes of the waypoint that it's at" {
  var trip = route([(0, 0), (-1000, 1000), (0, 2000)])
  trip.waypoints[1].notes = ["Swell.", "Ferries."]
  words = words_on(trip, 0)
  expect words.arrival.ends_with("'W. Swell. Ferries.")
  expect words.onward == "Then turn to starboard, onto 045°C."

  mirrored = route([(0, 0), (1000, 1000), (0, 2000)])
  expect words_on(mirrored, 0).onward == "Then turn to port, onto 315°C."
}

test "a landmark is placed from the bow, and a hazard from the leg" {
  trip = Plan {
    ..route([(0, 0), (0, 1000)]),
    speed: 50,
    current: Current { toward: 270, rate: 20 },
    landmarks: [scenery.mark("Mast", 0, 1500)],
    hazards: [rock("Rock", 0, 1200, 50.0)],
  }

  words = words_on(trip, 0)
  expect words.steer == "024°C" and words.marks[0].hint == "501 m off, on the port bow."
  expect words.nearby[0].starts_with("Nearby: Rock (1) is 200 m ahead at the end.")
}

test "the turn goes by the headings, whatever the track does" {
  // The track bends 30° to starboard, and the first leg's current is met by heading off it.
  (rate, onward) = each(
    (20, "Then turn to starboard, onto 030°C."),
    (30, "Then hold 030°C."),
    (40, "Then turn to port, onto 030°C."),
  )
  var trip = Plan { ..route([(0, 0), (0, 1000), (1000, 2732)]), speed: 60 }
  trip.waypoints[0].leg_current = Current { toward: 270, rate }
  expect words_on(trip, 0).onward == onward
}
