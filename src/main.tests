// These tests run the real main on a simulated machine.
import server/scenarios { CommandResult, check_all_or_nothing, read_file, run_command, write_file }

const hop = "variation 15W\nwaypoint A\n12 36N 61 24W\nwaypoint B\n12 38N 61 24W\n"

// A leg of one mile, due north.
pub const lagoon =
  "title Lagoon\nvariation 15W\nwaypoint Outside\n12 36N 61 24W\nwaypoint Lagoon\n12 37N 61 24W\n"

fn with_tool(scene: fn()) {
  scenarios.run(main, autostart: false, files: [("hop", hop), ("cards", "old cards")], scene)
}

const compasses = "°C steering compass, °M hand-bearing compass, °T true."

// The line below the title, for a plan with no speed and for one with a speed.
pub const untimed_legend = "{compasses} No allowance for current or leeway."
pub const timed_legend = "{compasses} Current only where stated. No allowance for leeway."

// `printed` is all of the text but its last line ending, and `notes` is all of standard error.
pub fn expect_cards(plan: Str, printed: Str, notes: Str = "") {
  with_tool(() => {
    write_file("plan", plan)
    expect run_command("plan --text") == CommandResult { stdout: "{printed}\n", stderr: notes }
  })
}

fn expect_refusal(plan: Str, message: Str) {
  with_tool(() => {
    write_file("plan", plan)
    expect run_command("plan --text")
      == CommandResult { exit_code: 1, stderr: "pilotage: {message}\n" }
  })
}

test "the cards are printed, or saved with --out" with scenarios {
  with_tool(() => {
    printed = run_command("hop --text")
    expect printed.exit_code == 0 and printed.stderr == ""
    expect printed.stdout.contains("A to B\n  Steer 015°C (015°M, 000°T) for 1.99 nm.\n")
    expect printed.stdout.contains("B to A\n  Steer 195°C (195°M, 180°T) for 1.99 nm.\n")
    expect run_command("hop --text --out cards") == CommandResult {}
    expect read_file("cards") == printed.stdout
  })
}

test "without --text, the cards are a page with sketches" with scenarios {
  with_tool(() => {
    printed = run_command("hop").stdout
    expect printed.starts_with("<!doctype html>") and printed.count("<svg") == 2
  })
}

test "a likely slip gets a note, and the cards are still made" with scenarios {
  with_tool(() => {
    write_file("slip", hop + "hazard Rock\nmargin 50m\n12 37N 61 24E\n")
    expect run_command("slip --text") == CommandResult {
      stdout: run_command("hop --text").stdout,
      stderr: "pilotage: note: Rock has a position that's far from the route: 12°37.000'N 061°24.000'E.\n",
    }
  })
}

test "a run that's refused says why, and changes no file" with scenarios {
  (arguments, code, message) = each(
    ("typo -o cards", 1, "line 6: didn't expect 'hazzard' here"),
    ("empty -o cards", 1, "the plan needs a line such as 'variation 15W'"),
    ("lost -o cards", 2, "\"lost\": no such file or folder"),
    ("hop -o ./hop", 2, "--out would overwrite the plan"),
    ("hop -o lost/cards", 3, "couldn't write the cards: \"lost/cards\": no such file or folder"),
  )
  with_tool(() => {
    write_file("typo", hop + "hazzard Rock\n")
    write_file("empty", "")
    expect run_command(arguments)
      == CommandResult { exit_code: u8(code), stderr: "pilotage: {message}\n" }
    expect read_file("cards") == "old cards" and read_file("hop") == hop
  })
}

test "whatever fails, the file holds the old cards or all the new ones" with scenarios {
  with_tool(() => check_all_or_nothing("hop --out cards"))
}

test "a number after a minutes mark isn't taken as seconds" with scenarios {
  plan = """
    title Lagoon
    variation 15W
    waypoint Outside
    12 36N 61 24W
    waypoint Lagoon
    12 37N 61 24W
    hazard Rock
    margin 100m
    12°36'50N 61°24'03W
    """
  expect_refusal(
    plan,
    "line 9: a number follows the minutes mark: mark it as seconds, as in 36'50\", or use a decimal point, as in 36.50'",
  )
}

test "a tiny margin gets a note, and is used as written" with scenarios {
  printed = """
    Lagoon
    {untimed_legend}

    Outbound 1 of 1: Outside to Lagoon
      Steer 015°C (015°M, 000°T) for 1.00 nm.
      Nearby: Rock (1) is 54 m on the starboard beam after 830 m. You pass outside its 0 m margin.
      At Lagoon, 12°37.000'N 061°24.000'W.
      No position check: no landmark is in clear view at a usable distance.
      The passage ends here.

    Return 1 of 1: Lagoon to Outside
      Steer 195°C (195°M, 180°T) for 1.00 nm.
      Nearby: Rock (1) is 54 m on the port beam after 0.55 nm. You pass outside its 0 m margin.
      At Outside, 12°36.000'N 061°24.000'W.
      No position check: no landmark is in clear view at a usable distance.
      The passage ends here.
    """
  expect_cards(
    lagoon + "hazard Rock\nmargin 0.2m\n12 36.45N 61 23.97W\n",
    printed,
    "pilotage: note: Rock has a margin of under 10 m. If you meant miles, write 'nm'.\n",
  )
}

test "a large deviation gets a note, and is used as written" with scenarios {
  printed = """
    Lagoon
    {untimed_legend}

    Outbound 1 of 1: Outside to Lagoon
      Steer 062°C (015°M, 000°T) for 1.00 nm.
      At Lagoon, 12°37.000'N 061°24.000'W.
      No position check: no landmark is in clear view at a usable distance.
      The passage ends here.

    Return 1 of 1: Lagoon to Outside
      Steer 242°C (195°M, 180°T) for 1.00 nm.
      At Outside, 12°36.000'N 061°24.000'W.
      No position check: no landmark is in clear view at a usable distance.
      The passage ends here.
    """
  expect_cards(
    lagoon + "deviation 045 047 2W\n",
    printed,
    "pilotage: note: The deviation on heading 045° is over 15°.\n",
  )
}

test "a waypoint with E for W gets one note, and is used as written" with scenarios {
  printed = """
    Lagoon
    {untimed_legend}

    Outbound 1 of 1: Outside to Lagoon
      Steer 105°C (105°M, 090°T) for 7204.61 nm.
      At Lagoon, 12°36.000'N 061°24.000'E.
      No position check: no landmark is in clear view at a usable distance.
      The passage ends here.

    Return 1 of 1: Lagoon to Outside
      Steer 285°C (285°M, 270°T) for 7204.61 nm.
      At Outside, 12°36.000'N 061°24.000'W.
      No position check: no landmark is in clear view at a usable distance.
      The passage ends here.
    """
  expect_cards(
    lagoon.replace("12 37N 61 24W", "12 36N 61 24E"),
    printed,
    "pilotage: note: The leg from Outside to Lagoon is 7204.61 nm long.\n",
  )
}

const slips: List<Text> = [
  "hazard Rock\nmargin 0.2m\n12 37N 61 24.1W\n",
  "visibility 8m\n",
  "landmark Buoy\nrange 2m\n12 38N 61 24.1W\n",
  "deviation 045 47W\n",
  "waypoint C\n12 38N 61 24E\n",
]

test "notes leave the text and the page just as the plan makes them" with scenarios {
  made = slips[..each(1..=slips.size)]
  source = hop + made.join("")
  trip = plan_file.read(source)
  deck = cards.deck(trip)
  with_tool(() => {
    write_file("slip", source)
    for (command, printed) in [
      ("slip --text", wording.plain_text(trip, deck)),
      ("slip", page.html(trip, deck).into_text()),
    ] {
      ran = run_command(command)
      expect ran.exit_code == 0 and ran.stdout == printed
      expect ran.stderr.count("pilotage: note: ") == made.size
    }
  })
}

test "a current that's too strong is refused at its line, though the speed comes later"
    with scenarios {
  plan = """
    title Channel
    variation 15W
    current 270 4.6kn
    speed 6kn
    waypoint A
    12 30N 61 24W
    waypoint B
    12 31N 61 24W
    """
  expect_refusal(plan, "line 3: a current can't be over three quarters of your speed")
}

test "a leg current is refused with no speed, or under the last waypoint" with scenarios {
  no_speed = """
    title Channel
    variation 15W
    waypoint A
    12 30N 61 24W
      leg current 270 1kn
    waypoint B
    12 31N 61 24W
    """
  expect_refusal(no_speed, "line 5: a current needs a line such as 'speed 6kn' in the plan")

  no_leg = """
    title Channel
    variation 15W
    speed 6kn
    waypoint A
    12 30N 61 24W
    waypoint B
    12 31N 61 24W
      leg current 270 1kn
    """
  expect_refusal(no_leg, "line 8: there's no leg after the last waypoint")
}

test "a prefer that's unknown, ambiguous, repeated or misplaced is refused" with scenarios {
  route = """
    title Channel
    variation 15W
    waypoint A
      12 30N 61 24W
    waypoint B
      12 31N 61 24W

    """
  marks = "landmark Beacon\n  12 31N 61 23W\nlandmark Stone church\n  12 32N 61 24W\n"
  expect_refusal("{route}  prefer Stone\n{marks}", "line 7: no landmark is named 'Stone'")
  expect_refusal(
    "{route}  prefer Beacon\n{marks}landmark Beacon\n  12 30N 61 25W\n",
    "line 7: more than one landmark is named 'Beacon'",
  )
  expect_refusal(
    "{route}  prefer Beacon\n  prefer Stone church\n{marks}",
    "line 8: 'prefer' is given twice",
  )
  expect_refusal("{route}{marks}  prefer Beacon\n", "line 11: didn't expect 'prefer' here")
}

test "a note that runs on to a line beginning 'Island' is refused" with scenarios {
  plan = """
    title Channel
    variation 15W
    waypoint South
      12 35N 61 24W
    waypoint North
      12 36N 61 24W
    hazard Newlands Reef
      margin 200m
      12 35.3N 61 24.3W
      note Keep to the Palm
      Island side.
      12 35.5N 61 24.05W
      12 35.8N 61 24.3W
      12 35.5N 61 24.4W
    """
  expect_refusal(plan, "line 11: 'island' starts a new entry, but is indented under Newlands Reef")
}

test "a current that's indented under a waypoint isn't taken for the whole plan's" with scenarios {
  plan = """
    title Channel
    variation 15W
    speed 6kn
    waypoint South
      12 35N 61 24W
    waypoint North
      12 36N 61 24W
      current 270 3kn
    waypoint Bay
      12 37N 61 23W
    """
  expect_refusal(plan, "line 8: 'current' starts a new entry, but is indented under North")
}
