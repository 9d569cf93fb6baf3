// Whole cards from the real main: their warnings of hazards.
import server/scenarios
import ./main { expect_cards, lagoon, untimed_legend }

test "a reef on both sides is warned of on both" with scenarios {
  plan = lagoon + """
    hazard Horseshoe Reef
      margin 150m
      12 36.45N 61 24.06W
      12 37.3N 61 24.2W
      12 37.3N 61 23.8W
      12 36.7N 61 23.93W
      12 36.7N 61 23.7W
      12 37.5N 61 23.7W
      12 37.5N 61 24.3W
      12 36.45N 61 24.3W
    """
  expect_cards(plan, """
    Lagoon
    {untimed_legend}

    Outbound 1 of 1: Outside to Lagoon
      Steer 015°C (015°M, 000°T) for 1.00 nm.
      WARNING: Horseshoe Reef (1) is 109 m on the port beam after 830 m. It is also 127 m on the starboard beam after 0.70 nm. You pass inside its 150 m margin.
      At Lagoon, 12°37.000'N 061°24.000'W.
      No position check: no landmark is in clear view at a usable distance.
      The passage ends here.

    Return 1 of 1: Lagoon to Outside
      Steer 195°C (195°M, 180°T) for 1.00 nm.
      WARNING: Horseshoe Reef (1) is 109 m on the starboard beam after 0.55 nm. It is also 127 m on the port beam after 553 m. You pass inside its 150 m margin. Watch for it after 400 m.
      At Outside, 12°36.000'N 061°24.000'W.
      No position check: no landmark is in clear view at a usable distance.
      The passage ends here.
    """)
}

test "a reef that's closest ahead is also warned of on each beam" with scenarios {
  plan = lagoon + """
    hazard Pocket Reef
      margin 150m
      12 36.7N 61 24.07W
      12 37.03N 61 24.1W
      12 37.03N 61 23.8W
      12 36.3N 61 23.935W
      12 36.3N 61 23.7W
      12 37.5N 61 23.7W
      12 37.5N 61 24.3W
      12 36.7N 61 24.3W
    """
  expect_cards(plan, """
    Lagoon
    {untimed_legend}

    Outbound 1 of 1: Outside to Lagoon
      Steer 015°C (015°M, 000°T) for 1.00 nm.
      WARNING: Pocket Reef (1) is 55 m ahead at the end. It is also 127 m on the port beam after 0.70 nm. It is also 118 m on the starboard beam after 553 m. You pass inside its 150 m margin. Watch for it after 450 m.
      At Lagoon, 12°37.000'N 061°24.000'W.
      No position check: no landmark is in clear view at a usable distance.
      The passage ends here.

    Return 1 of 1: Lagoon to Outside
      Steer 195°C (195°M, 180°T) for 1.00 nm.
      WARNING: Pocket Reef (1) is 55 m astern at the start. It is also 118 m on the port beam after 0.70 nm. It is also 127 m on the starboard beam after 553 m. You pass inside its 150 m margin.
      At Outside, 12°36.000'N 061°24.000'W.
      No position check: no landmark is in clear view at a usable distance.
      The passage ends here.
    """)
}

test "a reef across the leg has its distance, and its place among the warnings" with scenarios {
  plan = lagoon + """
    hazard Bar
      margin 100m
      12 36.7N 61 24.1W
      12 36.7N 61 23.9W
      12 36.8N 61 23.9W
      12 36.8N 61 24.1W
    hazard Rock
      margin 100m
      12 36.2N 61 23.97W
    hazard Flats
      margin 50m
      12 36.9N 61 24.1W
      12 36.9N 61 23.9W
      12 37.1N 61 23.9W
      12 37.1N 61 24.1W
    """
  expect_cards(plan, """
    Lagoon
    {untimed_legend}

    Outbound 1 of 1: Outside to Lagoon
      Steer 015°C (015°M, 000°T) for 1.00 nm.
      WARNING: Rock (1) is 54 m on the starboard beam after 369 m. You pass inside its 100 m margin.
      WARNING: Bar (2) is on the track after 0.70 nm. You pass inside its 100 m margin.
      WARNING: Flats (3) is on the track after 0.90 nm. You pass inside its 50 m margin.
      At Lagoon, 12°37.000'N 061°24.000'W.
      No position check: no landmark is in clear view at a usable distance.
      The passage ends here.

    Return 1 of 1: Lagoon to Outside
      Steer 195°C (195°M, 180°T) for 1.00 nm.
      WARNING: Flats (1) is on the track at the start. You pass inside its 50 m margin.
      WARNING: Bar (2) is on the track after 369 m. You pass inside its 100 m margin.
      WARNING: Rock (3) is 54 m on the port beam after 0.80 nm. You pass inside its 100 m margin.
      At Outside, 12°36.000'N 061°24.000'W.
      No position check: no landmark is in clear view at a usable distance.
      The passage ends here.
    """)
}

test "warnings of land come first, in the plan's order both ways" with scenarios {
  plan = """
    title Cays
    variation 15W
    waypoint South
      12 35N 61 24W
    waypoint North
      12 37N 61 24W
    hazard Spit
      margin 100m
      12 35.21N 61 23.97W
      12 35.80N 61 24.01W
    island North Cay
      12 36.6N 61 24.1W
      12 36.6N 61 23.9W
      12 36.7N 61 24W
    island South Cay
      12 36.2N 61 24.1W
      12 36.2N 61 23.9W
      12 36.3N 61 24W
    """
  expect_cards(plan, """
    Cays
    {untimed_legend}

    Outbound 1 of 1: South to North
      Steer 015°C (015°M, 000°T) for 1.99 nm.
      WARNING: this leg crosses land at North Cay.
      WARNING: this leg crosses land at South Cay.
      WARNING: Spit (1) is on the track after 0.65 nm. You pass inside its 100 m margin. Watch for it after 300 m.
      At North, 12°37.000'N 061°24.000'W.
      No position check: no landmark is in clear view at a usable distance.
      The passage ends here.

    Return 1 of 1: North to South
      Steer 195°C (195°M, 180°T) for 1.99 nm.
      WARNING: this leg crosses land at North Cay.
      WARNING: this leg crosses land at South Cay.
      WARNING: Spit (1) is on the track after 1.34 nm. You pass inside its 100 m margin. Watch for it after 1.13 nm.
      At South, 12°35.000'N 061°24.000'W.
      No position check: no landmark is in clear view at a usable distance.
      The passage ends here.
    """)
}

test "a wall that's parallel to the leg is given at its near end, both ways" with scenarios {
  plan = """
    title Reefs
    variation 15W
      deviation 000 1E
      waypoint West
        12 35N 61 25W
      waypoint East
        12 35N 61 24W
      hazard Wall
        margin 150m
        12 35.05N 61 24.1W
        12 35.05N 61 24.9W
    """
  expect_cards(plan, """
    Reefs
    {untimed_legend}

    Outbound 1 of 1: West to East
      Steer 104°C (105°M, 090°T) for 0.98 nm.
      WARNING: Wall (1) is 92 m on the port beam after 181 m. You pass inside its 150 m margin.
      At East, 12°35.000'N 061°24.000'W.
      No position check: no landmark is in clear view at a usable distance.
      The passage ends here.

    Return 1 of 1: East to West
      Steer 284°C (285°M, 270°T) for 0.98 nm.
      WARNING: Wall (1) is 92 m on the starboard beam after 181 m. You pass inside its 150 m margin.
      At West, 12°35.000'N 061°25.000'W.
      No position check: no landmark is in clear view at a usable distance.
      The passage ends here.
    """)
}

test "a reef that's closest long after its margin begins is watched for, and comes first"
    with scenarios {
  plan = """
    title Reefs
    variation 15W
    waypoint West
      12 35N 61 25W
    waypoint East
      12 35N 61 24W
    hazard Long Reef
      margin 150m
      12 35.055N 61 24.98W
      12 35.04N 61 24.1W
    hazard Rock
      margin 100m
      12 34.97N 61 24.52W
    """
  expect_cards(plan, """
    Reefs
    {untimed_legend}

    Outbound 1 of 1: West to East
      Steer 105°C (105°M, 090°T) for 0.98 nm.
      WARNING: Long Reef (1) is 74 m on the port beam after 0.88 nm. You pass inside its 150 m margin. Watch for it from the start.
      WARNING: Rock (2) is 55 m on the starboard beam after 869 m. You pass inside its 100 m margin.
      At East, 12°35.000'N 061°24.000'W.
      No position check: no landmark is in clear view at a usable distance.
      The passage ends here.

    Return 1 of 1: East to West
      Steer 285°C (285°M, 270°T) for 0.98 nm.
      WARNING: Long Reef (1) is 74 m on the starboard beam after 181 m. You pass inside its 150 m margin.
      WARNING: Rock (2) is 55 m on the port beam after 942 m. You pass inside its 100 m margin.
      At West, 12°35.000'N 061°25.000'W.
      No position check: no landmark is in clear view at a usable distance.
      The passage ends here.
    """)
}

test "where to watch for a reef comes before its notes, and only on the way that needs it"
    with scenarios {
  plan = """
    title Reefs
    variation 15W
    waypoint Clifton
      12 35.35N 61 24.55W
    waypoint Palm
      12 36.15N 61 23.95W
    hazard Newlands Reef
      margin 200m
      note Breaks in any swell.
      12 35.60N 61 24.50W
      12 35.80N 61 24.31W
      12 36.05N 61 24.35W
      12 35.80N 61 24.48W
    """
  expect_cards(plan, """
    Reefs
    {untimed_legend}

    Outbound 1 of 1: Clifton to Palm
      Steer 051°C (051°M, 036°T) for 0.99 nm.
      WARNING: Newlands Reef (1) is 142 m on the port beam after 926 m. You pass inside its 200 m margin. Watch for it after 400 m. Breaks in any swell.
      At Palm, 12°36.150'N 061°23.950'W.
      No position check: no landmark is in clear view at a usable distance.
      The passage ends here.

    Return 1 of 1: Palm to Clifton
      Steer 231°C (231°M, 216°T) for 0.99 nm.
      WARNING: Newlands Reef (1) is 142 m on the starboard beam after 906 m. You pass inside its 200 m margin. Breaks in any swell.
      At Clifton, 12°35.350'N 061°24.550'W.
      No position check: no landmark is in clear view at a usable distance.
      The passage ends here.
    """)
}
