// Likely slips, for which the real main prints a note and still makes the cards.
import server/scenarios { CommandResult, run_command, write_file }
import ./cards
import ./main { expect_cards, hop, lagoon, untimed_legend, with_tool }
import ./page
import ./plan_file
import ./wording

test "a likely slip gets a note, and the cards are still made" with scenarios {
  with_tool(() => {
    write_file("slip", hop + "hazard Rock\nmargin 50m\n12 37N 61 24E\n")
    expect run_command("slip --text") == CommandResult {
      stdout: run_command("hop --text").stdout,
      stderr: "pilotage: note: Rock has a position that's far from the route: 12°37.000'N 061°24.000'E.\n",
    }
  })
}

test "a landmark that its own island always hides gets a note, and isn't used" with scenarios {
  plan = """
    title Cays
    variation 15W
    waypoint South
      12 35N 61 24W
    waypoint North
      12 36N 61 24W
    island High Cay
      12 35.5N 61 23.2W
      12 36.3N 61 23.2W
      12 36.3N 61 22.4W
      12 35.5N 61 22.4W
    landmark Hut
      12 35.9N 61 23.1W
    landmark Peak
      12 35.80N 61 22.8W
      overlooks 0.6nm
    """
  printed = """
    Cays
    {untimed_legend}

    Outbound 1 of 1: South to North
      Steer 015°C (015°M, 000°T) for 1.00 nm.
      At North, 12°36.000'N 061°24.000'W.
        A  115°M  Peak, 1.19 nm off, on the starboard beam.
      No position check: no two marks in view cross at 30° or more.
      The passage ends here.

    Return 1 of 1: North to South
      Steer 195°C (195°M, 180°T) for 1.00 nm.
      At South, 12°35.000'N 061°24.000'W.
        A  071°M  Peak, 1.42 nm off, on the port quarter.
      No position check: no two marks in view cross at 30° or more.
      The passage ends here.
    """
  expect_cards(
    plan,
    printed,
    "pilotage: note: Hut is 181 m inland, so High Cay always hides it. If it shows from the sea, say how much land it 'overlooks'.\n",
  )
}

test "a tiny margin gets a note, and is used as written" with scenarios {
  printed = """
    Lagoon
    {untimed_legend}

    Outbound 1 of 1: Outside to Lagoon
      Steer 015°C (015°M, 000°T) for 1.00 nm.
      Nearby: Rock (1) is 54 m on the starboard beam after 830 m. You pass outside its 0 m margin.
      At Lagoon, 12°37.000'N 061°24.000'W.
      No position check: no landmark is in clear view at a usable distance.
      The passage ends here.

    Return 1 of 1: Lagoon to Outside
      Steer 195°C (195°M, 180°T) for 1.00 nm.
      Nearby: Rock (1) is 54 m on the port beam after 0.55 nm. You pass outside its 0 m margin.
      At Outside, 12°36.000'N 061°24.000'W.
      No position check: no landmark is in clear view at a usable distance.
      The passage ends here.
    """
  expect_cards(
    lagoon + "hazard Rock\nmargin 0.2m\n12 36.45N 61 23.97W\n",
    printed,
    "pilotage: note: Rock has a margin of under 10 m. If you meant miles, write 'nm'.\n",
  )
}

test "a large deviation gets a note, and is used as written" with scenarios {
  printed = """
    Lagoon
    {untimed_legend}

    Outbound 1 of 1: Outside to Lagoon
      Steer 062°C (015°M, 000°T) for 1.00 nm.
      At Lagoon, 12°37.000'N 061°24.000'W.
      No position check: no landmark is in clear view at a usable distance.
      The passage ends here.

    Return 1 of 1: Lagoon to Outside
      Steer 242°C (195°M, 180°T) for 1.00 nm.
      At Outside, 12°36.000'N 061°24.000'W.
      No position check: no landmark is in clear view at a usable distance.
      The passage ends here.
    """
  expect_cards(
    lagoon + "deviation 045 047 2W\n",
    printed,
    "pilotage: note: The deviation on heading 045° is over 15°.\n",
  )
}

test "a rock with E for W gets a note, and is on no card" with scenarios {
  plan = """
    title Cays
    variation 15W
    waypoint South
      12 35N 61 24W
    waypoint North
      12 36N 61 24W
    hazard Rock
      margin 100m
      12 35.5N 61 24E
    """
  printed = """
    Cays
    {untimed_legend}

    Outbound 1 of 1: South to North
      Steer 015°C (015°M, 000°T) for 1.00 nm.
      At North, 12°36.000'N 061°24.000'W.
      No position check: no landmark is in clear view at a usable distance.
      The passage ends here.

    Return 1 of 1: North to South
      Steer 195°C (195°M, 180°T) for 1.00 nm.
      At South, 12°35.000'N 061°24.000'W.
      No position check: no landmark is in clear view at a usable distance.
      The passage ends here.
    """
  expect_cards(
    plan,
    printed,
    "pilotage: note: Rock has a position that's far from the route: 12°35.500'N 061°24.000'E.\n",
  )
}

test "a waypoint with E for W gets one note, and is used as written" with scenarios {
  printed = """
    Lagoon
    {untimed_legend}

    Outbound 1 of 1: Outside to Lagoon
      Steer 105°C (105°M, 090°T) for 7204.61 nm.
      At Lagoon, 12°36.000'N 061°24.000'E.
      No position check: no landmark is in clear view at a usable distance.
      The passage ends here.

    Return 1 of 1: Lagoon to Outside
      Steer 285°C (285°M, 270°T) for 7204.61 nm.
      At Outside, 12°36.000'N 061°24.000'W.
      No position check: no landmark is in clear view at a usable distance.
      The passage ends here.
    """
  expect_cards(
    lagoon.replace("12 37N 61 24W", "12 36N 61 24E"),
    printed,
    "pilotage: note: The leg from Outside to Lagoon is 7204.61 nm long.\n",
  )
}

const slips: List<Text> = [
  "hazard Rock\nmargin 0.2m\n12 37N 61 24.1W\n",
  "visibility 8m\n",
  "landmark Buoy\nrange 2m\n12 38N 61 24.1W\n",
  "deviation 045 47W\n",
  "waypoint C\n12 38N 61 24E\n",
]

test "notes leave the text and the page just as the plan makes them" with scenarios {
  made = slips[..each(1..=slips.size)]
  source = hop + made.join("")
  trip = plan_file.read(source)
  deck = cards.deck(trip)
  with_tool(() => {
    write_file("slip", source)
    for (command, printed) in [
      ("slip --text", wording.plain_text(trip, deck)),
      ("slip", page.html(trip, deck).into_text()),
    ] {
      ran = run_command(command)
      expect ran.exit_code == 0 and ran.stdout == printed
      expect ran.stderr.count("pilotage: note: ") == made.size
    }
  })
}
