// Whole cards from the real main: which landmarks they give as marks.
import server/scenarios
import ./main { expect_cards, lagoon, timed_legend, untimed_legend }

test "a landmark is chosen only within its range, and within the visibility" with scenarios {
  plan = lagoon + """
    visibility 8nm
    landmark Buoy
      12 38.7N 61 24.2W
      range 2nm
    landmark Peak
      12 37N 61 18W
    landmark Volcano
      12 29.7N 61 28.5W
      range 30nm
    """
  expect_cards(plan, """
    Lagoon
    {untimed_legend}

    Outbound 1 of 1: Outside to Lagoon
      Steer 015°C (015°M, 000°T) for 1.00 nm.
      At Lagoon, 12°37.000'N 061°24.000'W.
        A  008°M  Buoy, 1.70 nm off, ahead.
        B  105°M  Peak, 5.87 nm off, on the starboard beam.
      Sight lines cross: A and B at 83°.
      The passage ends here.

    Return 1 of 1: Lagoon to Outside
      Steer 195°C (195°M, 180°T) for 1.00 nm.
      At Outside, 12°36.000'N 061°24.000'W.
        A  095°M  Peak, 5.95 nm off, on the port beam.
        B  230°M  Volcano, 7.66 nm off, on the starboard bow.
      Sight lines cross: A and B at 45°.
      The passage ends here.
    """)
}

test "marks and a rock across 180° are placed alike, however their positions are written"
    with scenarios {
  plan = """
    title Cays
    variation 12°15'E
    deviation 000 2W
    deviation 180 1E
    waypoint West
      16°48'S 179°58'30"E
    waypoint East
      16°47'.40S 179°58'.80W
    landmark Light
      16 46.2S 179 59.1W
    landmark Peak
      -16.810, -179.95
    hazard Rock
      margin 200m
      -16.7955, -179.9977
    """
  expect_cards(plan, """
    Cays
    {untimed_legend}

    Outbound 1 of 1: West to East
      Steer 066°C (065°M, 077°T) for 2.66 nm.
      WARNING: Rock (1) is 169 m on the starboard beam after 1.59 nm. You pass inside its 200 m margin.
      At East, 16°47.400'S 179°58.800'W.
        A  334°M  Light, 1.23 nm off, on the port beam.
        B  112°M  Peak, 2.10 nm off, on the starboard bow.
      Sight lines cross: A and B at 42°.
      The passage ends here.

    Return 1 of 1: East to West
      Steer 245°C (245°M, 257°T) for 2.66 nm.
      WARNING: Rock (1) is 169 m on the port beam after 1.07 nm. You pass inside its 200 m margin.
      At West, 16°48.000'S 179°58.500'E.
        A  040°M  Light, 2.92 nm off, on the starboard quarter.
        B  086°M  Peak, 4.36 nm off, on the port quarter.
      Sight lines cross: A and B at 46°.
      The passage ends here.
    """)
}

test "a preferred landmark is mark A, though others give a tighter fix" with scenarios {
  plan = """
    title Lesson
    variation 15W
    waypoint Anchorage
      12.581700, -61.406500
    waypoint Turn
      12.600000, -61.400000
      prefer Stone church
    landmark Beacon
      12.605400, -61.395400
    landmark Jetty
      12.604500, -61.406900
    landmark Stone church
      12.630900, -61.387800
    """
  expect_cards(plan, """
    Lesson
    {untimed_legend}

    Outbound 1 of 1: Anchorage to Turn
      Steer 034°C (034°M, 019°T) for 1.16 nm.
      At Turn, 12°36.000'N 061°24.000'W.
        A  036°M  Stone church, 1.98 nm off, ahead.
        B  319°M  Jetty, 900 m off, on the port beam.
      Sight lines cross: A and B at 77°.
      The passage ends here.

    Return 1 of 1: Turn to Anchorage
      Steer 214°C (214°M, 199°T) for 1.16 nm.
      At Anchorage, 12°34.902'N 061°24.390'W.
        A  014°M  Jetty, 1.36 nm off, on the starboard quarter.
      No position check: no two marks in view cross at 30° or more.
      The passage ends here.
    """)
}

test "a preferred landmark gives its waypoint the same marks both ways" with scenarios {
  plan = """
    title Lesson
    variation 15W
    waypoint Anchorage
      12.576800, -61.404100
    waypoint Turn
      12.600000, -61.400000
      prefer Stone church
    waypoint Bay
      12.610400, -61.380700
    landmark Beacon
      12.604900, -61.397700
    landmark Jetty
      12.602000, -61.408000
    landmark Mast
      12.609600, -61.352300
    landmark Stone church
      12.626100, -61.406200
    """
  expect_cards(plan, """
    Lesson
    {untimed_legend}

    Outbound 1 of 2: Anchorage to Turn
      Steer 025°C (025°M, 010°T) for 1.41 nm.
      At Turn, 12°36.000'N 061°24.000'W.
        A  002°M  Stone church, 1.60 nm off, on the port bow.
        B  299°M  Jetty, 897 m off, on the port beam.
        C  040°M  Beacon, 597 m off, on the starboard bow.
      Sight lines cross: A and B at 63°, A and C at 38°, B and C at 79°.
      Then turn to starboard, onto 076°C.

    Outbound 2 of 2: Turn to Bay
      Steer 076°C (076°M, 061°T) for 1.29 nm.
      At Bay, 12°36.624'N 061°22.842'W.
        A  267°M  Beacon, 1.05 nm off, on the port quarter.
        B  317°M  Stone church, 1.77 nm off, on the port quarter.
      Sight lines cross: A and B at 50°.
      The passage ends here.

    Return 1 of 2: Bay to Turn
      Steer 256°C (256°M, 241°T) for 1.29 nm.
      At Turn, 12°36.000'N 061°24.000'W.
        A  002°M  Stone church, 1.60 nm off, on the starboard beam.
        B  299°M  Jetty, 897 m off, on the starboard bow.
        C  040°M  Beacon, 597 m off, on the starboard quarter.
      Sight lines cross: A and B at 63°, A and C at 38°, B and C at 79°.
      Then turn to port, onto 205°C.

    Return 2 of 2: Turn to Anchorage
      Steer 205°C (205°M, 190°T) for 1.41 nm.
      At Anchorage, 12°34.608'N 061°24.246'W.
        A  006°M  Jetty, 1.52 nm off, on the starboard quarter.
        B  072°M  Mast, 3.62 nm off, on the port quarter.
      Sight lines cross: A and B at 66°.
      The passage ends here.
    """)
}

test "each end of a leg in a current may prefer its own landmark" with scenarios {
  plan = """
    title Lesson
    variation 15W
    speed 6kn
    waypoint Anchorage
      12.582500, -61.400200
      leg current 270 1.5kn
      prefer Hill
    waypoint Turn
      12.600000, -61.400000
      prefer Jetty
    island High Cay
      12.615200, -61.421100
      12.611600, -61.417400
      12.608000, -61.421100
      12.611600, -61.424800
    landmark Beacon
      12.598800, -61.392000
    landmark Jetty
      12.590700, -61.406800
    landmark Hill
      12.611600, -61.421100
      overlooks 600m
    landmark Hill buoy
      12.612500, -61.395300
    hazard Whale Rock
      margin 150m
      12.593700, -61.400800
    """
  expect_cards(plan, """
    Lesson
    {timed_legend}

    Outbound 1 of 1: Anchorage to Turn
      Steer 030°C (030°M, 015°T) for 1.05 nm.
      Time: 11 min at 5.8 kn over the ground, 11 min in all.
      Current: 1.5 kn toward 270°T. Your track is 001°T. In slack water, steer 016°C.
      WARNING: Whale Rock (1) is 79 m on the port beam after 0.67 nm. You pass inside its 150 m margin.
      At Turn, 12°36.000'N 061°24.000'W.
        A  231°M  Jetty, 0.68 nm off, on the port quarter.
        B  114°M  Beacon, 879 m off, on the starboard beam.
      Sight lines cross: A and B at 63°.
      The passage ends here.

    Return 1 of 1: Turn to Anchorage
      Steer 181°C (181°M, 166°T) for 1.05 nm.
      Time: 11 min at 5.8 kn over the ground, 11 min in all.
      Current: 1.5 kn toward 270°T. Your track is 181°T. In slack water, steer 196°C.
      WARNING: Whale Rock (1) is 79 m on the starboard beam after 698 m. You pass inside its 150 m margin.
      At Anchorage, 12°34.950'N 061°24.012'W.
        A  340°M  Hill, 2.13 nm off, on the starboard quarter.
        B  041°M  Beacon, 1.09 nm off, on the port quarter.
      Sight lines cross: A and B at 61°.
      The passage ends here.
    """)
}

test "a preferred landmark gives way, without a word, only where it's hidden" with scenarios {
  plan = """
    title Cays
    variation 15W
    waypoint South
      12 35N 61 24W
      prefer Mast
    waypoint North
      12 37N 61 24W
      note Expect a swell.
      note Ferries cross here.
      prefer Mast
    island Long Cay
      12 36.7N 61 23.6W
      12 37.3N 61 23.6W
      12 37N 61 23.4W
    landmark Mast
      12 37.01N 61 22.8W
      note Red and white.
    landmark Beacon
      12 37.64N 61 24.44W
    landmark Jetty
      12 36.41N 61 24.93W
    """
  expect_cards(plan, """
    Cays
    {untimed_legend}

    Outbound 1 of 1: South to North
      Steer 015°C (015°M, 000°T) for 1.99 nm.
      At North, 12°37.000'N 061°24.000'W. Expect a swell. Ferries cross here.
        A  341°M  Beacon, 0.77 nm off, on the port bow.
        B  252°M  Jetty, 1.08 nm off, on the port quarter.
      Sight lines cross: A and B at 89°.
      The passage ends here.

    Return 1 of 1: North to South
      Steer 195°C (195°M, 180°T) for 1.99 nm.
      At South, 12°35.000'N 061°24.000'W.
        A  045°M  Mast, 2.32 nm off, on the port quarter. Red and white.
        B  342°M  Jetty, 1.67 nm off, on the starboard quarter.
      Sight lines cross: A and B at 63°.
      The passage ends here.
    """)
}
