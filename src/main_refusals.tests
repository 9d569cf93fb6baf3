// Plans that the real main refuses, and the line that it blames.
import server/scenarios { CommandResult, run_command, write_file }
import ./main { with_tool }

fn expect_refusal(plan: Str, message: Str) {
  with_tool(() => {
    write_file("plan", plan)
    expect run_command("plan --text")
      == CommandResult { exit_code: 1, stderr: "pilotage: {message}\n" }
  })
}

test "a number after a minutes mark isn't taken as seconds" with scenarios {
  plan = """
    title Lagoon
    variation 15W
    waypoint Outside
    12 36N 61 24W
    waypoint Lagoon
    12 37N 61 24W
    hazard Rock
    margin 100m
    12°36'50N 61°24'03W
    """
  expect_refusal(
    plan,
    "line 9: a number follows the minutes mark: mark it as seconds, as in 36'50\", or use a decimal point, as in 36.50'",
  )
}

test "two waypoints in a row at one place are refused, however it's written" with scenarios {
  plan = """
    title Cays
    variation 15W
    waypoint South
      12 35N 61 24W
    waypoint North
      12 36N 61 24W
    waypoint Again
      12.6, -61.4
    """
  expect_refusal(plan, "line 7: Again is in the same place as the waypoint before it")
}

test "a note that runs on to a line beginning 'Island' is refused" with scenarios {
  plan = """
    title Channel
    variation 15W
    waypoint South
      12 35N 61 24W
    waypoint North
      12 36N 61 24W
    hazard Newlands Reef
      margin 200m
      12 35.3N 61 24.3W
      note Keep to the Palm
      Island side.
      12 35.5N 61 24.05W
      12 35.8N 61 24.3W
      12 35.5N 61 24.4W
    """
  expect_refusal(plan, "line 11: 'island' starts a new entry, but is indented under Newlands Reef")
}

test "a current that's indented under a waypoint isn't taken for the whole plan's" with scenarios {
  plan = """
    title Channel
    variation 15W
    speed 6kn
    waypoint South
      12 35N 61 24W
    waypoint North
      12 36N 61 24W
      current 270 3kn
    waypoint Bay
      12 37N 61 23W
    """
  expect_refusal(plan, "line 8: 'current' starts a new entry, but is indented under North")
}

test "a current that's too strong is refused at its line, though the speed comes later"
    with scenarios {
  plan = """
    title Channel
    variation 15W
    current 270 4.6kn
    speed 6kn
    waypoint A
    12 30N 61 24W
    waypoint B
    12 31N 61 24W
    """
  expect_refusal(plan, "line 3: a current can't be over three quarters of your speed")
}

test "a leg current is refused with no speed, or under the last waypoint" with scenarios {
  no_speed = """
    title Channel
    variation 15W
    waypoint A
    12 30N 61 24W
      leg current 270 1kn
    waypoint B
    12 31N 61 24W
    """
  expect_refusal(no_speed, "line 5: a current needs a line such as 'speed 6kn' in the plan")

  no_leg = """
    title Channel
    variation 15W
    speed 6kn
    waypoint A
    12 30N 61 24W
    waypoint B
    12 31N 61 24W
      leg current 270 1kn
    """
  expect_refusal(no_leg, "line 8: there's no leg after the last waypoint")
}

test "a prefer that's unknown, ambiguous, repeated or misplaced is refused" with scenarios {
  route = """
    title Channel
    variation 15W
    waypoint A
      12 30N 61 24W
    waypoint B
      12 31N 61 24W

    """
  marks = "landmark Beacon\n  12 31N 61 23W\nlandmark Stone church\n  12 32N 61 24W\n"
  expect_refusal("{route}  prefer Stone\n{marks}", "line 7: no landmark is named 'Stone'")
  expect_refusal(
    "{route}  prefer Beacon\n{marks}landmark Beacon\n  12 30N 61 25W\n",
    "line 7: more than one landmark is named 'Beacon'",
  )
  expect_refusal(
    "{route}  prefer Beacon\n  prefer Stone church\n{marks}",
    "line 8: 'prefer' is given twice",
  )
  expect_refusal("{route}{marks}  prefer Beacon\n", "line 11: didn't expect 'prefer' here")
}
