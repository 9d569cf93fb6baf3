// Whole cards from the real main: their times, and their headings and cautions in a current.
import server/scenarios
import ./main { expect_cards, timed_legend }

test "with a speed, each leg is timed, and the total starts again for the return" with scenarios {
  plan = """
    title Channel
    variation 15W
    speed 4.5kn
    waypoint A
      12 30N 61 24W
    waypoint B
      12 30.02N 61 24W
    waypoint C
      12 32.36N 61 24W
    waypoint D
      12 32.36N 61 21.55W
    """
  expect_cards(plan, """
    Channel
    {timed_legend}

    Outbound 1 of 3: A to B
      Steer 015°C (015°M, 000°T) for 0.02 nm.
      Time: 1 min at 4.5 kn over the ground, 1 min in all.
      At B, 12°30.020'N 061°24.000'W.
      No position check: no landmark is in clear view at a usable distance.
      Then hold 015°C.

    Outbound 2 of 3: B to C
      Steer 015°C (015°M, 000°T) for 2.33 nm.
      Time: 31 min at 4.5 kn over the ground, 31 min in all.
      At C, 12°32.360'N 061°24.000'W.
      No position check: no landmark is in clear view at a usable distance.
      Then turn to starboard, onto 105°C.

    Outbound 3 of 3: C to D
      Steer 105°C (105°M, 090°T) for 2.40 nm.
      Time: 32 min at 4.5 kn over the ground, 1 h 03 min in all.
      At D, 12°32.360'N 061°21.550'W.
      No position check: no landmark is in clear view at a usable distance.
      The passage ends here.

    Return 1 of 3: D to C
      Steer 285°C (285°M, 270°T) for 2.40 nm.
      Time: 32 min at 4.5 kn over the ground, 32 min in all.
      At C, 12°32.360'N 061°24.000'W.
      No position check: no landmark is in clear view at a usable distance.
      Then turn to port, onto 195°C.

    Return 2 of 3: C to B
      Steer 195°C (195°M, 180°T) for 2.33 nm.
      Time: 31 min at 4.5 kn over the ground, 1 h 03 min in all.
      At B, 12°30.020'N 061°24.000'W.
      No position check: no landmark is in clear view at a usable distance.
      Then hold 195°C.

    Return 3 of 3: B to A
      Steer 195°C (195°M, 180°T) for 0.02 nm.
      Time: 1 min at 4.5 kn over the ground, 1 h 03 min in all.
      At A, 12°30.000'N 061°24.000'W.
      No position check: no landmark is in clear view at a usable distance.
      The passage ends here.
    """)
}

test "the heading allows for the current, afresh each way" with scenarios {
  plan = """
    title Channel
    variation 15W
    deviation 000 1E
    deviation 090 3E
    deviation 180 1W
    deviation 270 2W
    speed 6kn
    current 270 1.5kn
    waypoint Clifton
      12 35.35N 61 24.55W
    waypoint Palm
      12 36.15N 61 23.95W
    landmark Beacon
      12 37.11N 61 23.29W
    landmark Tower
      12 36.02N 61 24.72W
    hazard Newlands Rock
      margin 200m
      12 35.81N 61 24.32W
    """
  expect_cards(plan, """
    Channel
    {timed_legend}

    Outbound 1 of 1: Clifton to Palm
      Steer 061°C (063°M, 048°T) for 0.99 nm.
      Time: 12 min at 5.0 kn over the ground, 12 min in all.
      Current: 1.5 kn toward 270°T. Your track is 036°T. In slack water, steer 049°C.
      WARNING: Newlands Rock (1) is 168 m on the port beam after 930 m. You pass inside its 200 m margin.
      At Palm, 12°36.150'N 061°23.950'W.
        A  049°M  Beacon, 1.15 nm off, on the port bow.
        B  275°M  Tower, 0.76 nm off, on the port quarter.
      Sight lines cross: A and B at 46°.
      The passage ends here.

    Return 1 of 1: Palm to Clifton
      Steer 221°C (220°M, 205°T) for 0.99 nm.
      Time: 9 min at 6.8 kn over the ground, 9 min in all.
      Current: 1.5 kn toward 270°T. Your track is 216°T. In slack water, steer 233°C.
      WARNING: Newlands Rock (1) is 168 m on the starboard beam after 902 m. You pass inside its 200 m margin.
      At Clifton, 12°35.350'N 061°24.550'W.
        A  050°M  Beacon, 2.14 nm off, on the port quarter.
        B  001°M  Tower, 0.69 nm off, on the starboard quarter.
      Sight lines cross: A and B at 49°.
      The passage ends here.
    """)
}

test "a leg's own current replaces the plan's, out and back" with scenarios {
  plan = """
    title Channel
    variation 15W
    speed 5kn
    current 360 2kn
    waypoint A
      12 30N 61 24W
      leg current 270 2kn
    waypoint B
      12 31N 61 24W
      leg current 000 0kn
    waypoint C
      12 32N 61 23.8W
    waypoint D
      12 32N 61 22.5W
    """
  expect_cards(plan, """
    Channel
    {timed_legend}

    Outbound 1 of 3: A to B
      Steer 039°C (039°M, 024°T) for 1.00 nm.
      Time: 13 min at 4.6 kn over the ground, 13 min in all.
      Current: 2.0 kn toward 270°T. Your track is 000°T. In slack water, steer 015°C.
      At B, 12°31.000'N 061°24.000'W.
      No position check: no landmark is in clear view at a usable distance.
      Then turn to port, onto 026°C.

    Outbound 2 of 3: B to C
      Steer 026°C (026°M, 011°T) for 1.01 nm.
      Time: 12 min at 5.0 kn over the ground, 25 min in all.
      At C, 12°32.000'N 061°23.800'W.
      No position check: no landmark is in clear view at a usable distance.
      Then turn to starboard, onto 129°C.

    Outbound 3 of 3: C to D
      Steer 129°C (129°M, 114°T) for 1.27 nm.
      Time: 17 min at 4.6 kn over the ground, 42 min in all.
      Current: 2.0 kn toward 000°T. Your track is 090°T. In slack water, steer 105°C.
      At D, 12°32.000'N 061°22.500'W.
      No position check: no landmark is in clear view at a usable distance.
      The passage ends here.

    Return 1 of 3: D to C
      Steer 261°C (261°M, 246°T) for 1.27 nm.
      Time: 17 min at 4.6 kn over the ground, 17 min in all.
      Current: 2.0 kn toward 000°T. Your track is 270°T. In slack water, steer 285°C.
      At C, 12°32.000'N 061°23.800'W.
      No position check: no landmark is in clear view at a usable distance.
      Then turn to port, onto 206°C.

    Return 2 of 3: C to B
      Steer 206°C (206°M, 191°T) for 1.01 nm.
      Time: 12 min at 5.0 kn over the ground, 29 min in all.
      At B, 12°31.000'N 061°24.000'W.
      No position check: no landmark is in clear view at a usable distance.
      Then turn to port, onto 171°C.

    Return 3 of 3: B to A
      Steer 171°C (171°M, 156°T) for 1.00 nm.
      Time: 13 min at 4.6 kn over the ground, 42 min in all.
      Current: 2.0 kn toward 270°T. Your track is 180°T. In slack water, steer 195°C.
      At A, 12°30.000'N 061°24.000'W.
      No position check: no landmark is in clear view at a usable distance.
      The passage ends here.
    """)
}

test "what a weaker current puts in the way gets a caution, unless it has a warning"
    with scenarios {
  plan = """
    title Channel
    variation 15W
    speed 5kn
    current 270 2kn
    waypoint South
      12 30N 61 24W
    waypoint North
      12 34N 61 24W
    island Long Cay
      12 33.2N 61 22.8W
      12 33.4N 61 22.5W
      12 33.1N 61 22.3W
    hazard Whale Rock
      margin 50m
      12 33.49N 61 23.32W
    hazard Wreck
      margin 150m
      12 31.01N 61 23.97W
    hazard Lee Rock
      margin 100m
      12 32.01N 61 24.19W
    hazard Spit
      margin 300m
      12 31.52N 61 23.27W
    """
  expect_cards(plan, """
    Channel
    {timed_legend}

    Outbound 1 of 1: South to North
      Steer 039°C (039°M, 024°T) for 3.98 nm.
      Time: 52 min at 4.6 kn over the ground, 52 min in all.
      Current: 2.0 kn toward 270°T. Your track is 000°T. In slack water, steer 015°C.
      WARNING: Wreck (1) is 54 m on the starboard beam after 1.01 nm. You pass inside its 150 m margin.
      CAUTION: in a weaker current, this heading can take you onto Long Cay.
      CAUTION: in a weaker current, this heading can take you inside the margin of Whale Rock.
      CAUTION: in a weaker current, this heading can take you inside the margin of Spit.
      Nearby: Lee Rock (2) is 344 m on the port beam after 2.00 nm. You pass outside its 100 m margin.
      At North, 12°34.000'N 061°24.000'W.
      No position check: no landmark is in clear view at a usable distance.
      The passage ends here.

    Return 1 of 1: North to South
      Steer 171°C (171°M, 156°T) for 3.98 nm.
      Time: 52 min at 4.6 kn over the ground, 52 min in all.
      Current: 2.0 kn toward 270°T. Your track is 180°T. In slack water, steer 195°C.
      WARNING: Wreck (1) is 54 m on the port beam after 2.98 nm. You pass inside its 150 m margin.
      CAUTION: in a weaker current, this heading can take you inside the margin of Spit.
      Nearby: Lee Rock (2) is 344 m on the starboard beam after 1.98 nm. You pass outside its 100 m margin.
      At South, 12°30.000'N 061°24.000'W.
      No position check: no landmark is in clear view at a usable distance.
      The passage ends here.
    """)
}

test "a rock can have both a caution and a Nearby line" with scenarios {
  plan = """
    title Cays
    variation 15W
    speed 5kn
    current 270 2kn
    waypoint South
      12 35N 61 24W
    waypoint North
      12 37N 61 24W
    hazard Whale Rock
      margin 50m
      note Awash.
      12 36.70N 61 23.7W
    """
  expect_cards(plan, """
    Cays
    {timed_legend}

    Outbound 1 of 1: South to North
      Steer 039°C (039°M, 024°T) for 1.99 nm.
      Time: 26 min at 4.6 kn over the ground, 26 min in all.
      Current: 2.0 kn toward 270°T. Your track is 000°T. In slack water, steer 015°C.
      CAUTION: in a weaker current, this heading can take you inside the margin of Whale Rock.
      Nearby: Whale Rock (1) is 543 m on the starboard beam after 1.69 nm. You pass outside its 50 m margin. Awash.
      At North, 12°37.000'N 061°24.000'W.
      No position check: no landmark is in clear view at a usable distance.
      The passage ends here.

    Return 1 of 1: North to South
      Steer 171°C (171°M, 156°T) for 1.99 nm.
      Time: 26 min at 4.6 kn over the ground, 26 min in all.
      Current: 2.0 kn toward 270°T. Your track is 180°T. In slack water, steer 195°C.
      Nearby: Whale Rock (1) is 543 m on the port beam after 553 m. You pass outside its 50 m margin. Awash.
      At South, 12°35.000'N 061°24.000'W.
      No position check: no landmark is in clear view at a usable distance.
      The passage ends here.
    """)
}

test "a weaker current against the boat takes it past the waypoint" with scenarios {
  plan = """
    title Channel
    variation 15W
    speed 4.4kn
    current 180 3.3kn
    waypoint South
      12 30N 61 24W
    waypoint North
      12 30.5N 61 24W
    hazard Bar
      margin 100m
      12 31.7N 61 24.1W
      12 31.7N 61 23.9W
    hazard Far Rock
      margin 100m
      12 32.3N 61 24W
    """
  expect_cards(plan, """
    Channel
    {timed_legend}

    Outbound 1 of 1: South to North
      Steer 015°C (015°M, 000°T) for 0.50 nm.
      Time: 27 min at 1.1 kn over the ground, 27 min in all.
      Current: 3.3 kn toward 180°T. Your track is 000°T. In slack water, steer 015°C.
      CAUTION: in a weaker current, this heading can take you inside the margin of Bar.
      At North, 12°30.500'N 061°24.000'W.
      No position check: no landmark is in clear view at a usable distance.
      The passage ends here.

    Return 1 of 1: North to South
      Steer 195°C (195°M, 180°T) for 0.50 nm.
      Time: 4 min at 7.7 kn over the ground, 4 min in all.
      Current: 3.3 kn toward 180°T. Your track is 180°T. In slack water, steer 195°C.
      At South, 12°30.000'N 061°24.000'W.
      No position check: no landmark is in clear view at a usable distance.
      The passage ends here.
    """)
}
