// These tests run the real main on a simulated machine. This file has the command line, its
// files and its exit codes, and the helpers for the other subjects, which are in main_*.tests.
import server/scenarios { CommandResult, check_all_or_nothing, read_file, run_command, write_file }

pub const hop = "variation 15W\nwaypoint A\n12 36N 61 24W\nwaypoint B\n12 38N 61 24W\n"

// A leg of one mile, due north.
pub const lagoon =
  "title Lagoon\nvariation 15W\nwaypoint Outside\n12 36N 61 24W\nwaypoint Lagoon\n12 37N 61 24W\n"

pub fn with_tool(scene: fn()) {
  scenarios.run(main, autostart: false, files: [("hop", hop), ("cards", "old cards")], scene)
}

const compasses = "°C steering compass, °M hand-bearing compass, °T true."

// The line below the title, for a plan with no speed and for one with a speed.
pub const untimed_legend = "{compasses} No allowance for current or leeway."
pub const timed_legend = "{compasses} Current only where stated. No allowance for leeway."

// `printed` is all of the text but its last line ending, and `notes` is all of standard error.
pub fn expect_cards(plan: Str, printed: Str, notes: Str = "") {
  with_tool(() => {
    write_file("plan", plan)
    expect run_command("plan --text") == CommandResult { stdout: "{printed}\n", stderr: notes }
  })
}

test "the cards are printed, or saved with --out" with scenarios {
  with_tool(() => {
    printed = run_command("hop --text")
    expect printed.exit_code == 0 and printed.stderr == ""
    expect printed.stdout.contains("A to B\n  Steer 015°C (015°M, 000°T) for 1.99 nm.\n")
    expect printed.stdout.contains("B to A\n  Steer 195°C (195°M, 180°T) for 1.99 nm.\n")
    expect run_command("hop --text --out cards") == CommandResult {}
    expect read_file("cards") == printed.stdout
  })
}

test "without --text, the cards are a page with sketches" with scenarios {
  with_tool(() => {
    printed = run_command("hop").stdout
    expect printed.starts_with("<!doctype html>") and printed.count("<svg") == 2
  })
}

test "a run that's refused says why, and changes no file" with scenarios {
  (arguments, code, message) = each(
    ("typo -o cards", 1, "line 6: didn't expect 'hazzard' here"),
    ("empty -o cards", 1, "the plan needs a line such as 'variation 15W'"),
    ("lost -o cards", 2, "\"lost\": no such file or folder"),
    ("hop -o ./hop", 2, "--out would overwrite the plan"),
    ("hop -o lost/cards", 3, "couldn't write the cards: \"lost/cards\": no such file or folder"),
  )
  with_tool(() => {
    write_file("typo", hop + "hazzard Rock\n")
    write_file("empty", "")
    expect run_command(arguments)
      == CommandResult { exit_code: u8(code), stderr: "pilotage: {message}\n" }
    expect read_file("cards") == "old cards" and read_file("hop") == hop
  })
}

test "the text is never saved over its own plan" with scenarios {
  plan = """
    title Cays
    variation 15W
    waypoint South
      12 35N 61 24W
    waypoint North
      12 36N 61 24W
    """
  with_tool(() => {
    write_file("a.plan", plan)
    expect run_command("a.plan --text --out a.plan")
      == CommandResult { exit_code: 2, stderr: "pilotage: --out would overwrite the plan\n" }
    expect read_file("a.plan") == plan
  })
}

test "whatever fails, the file holds the old cards or all the new ones" with scenarios {
  with_tool(() => check_all_or_nothing("hop --out cards"))
}

const readme: [u8] = embed "../README.md"
const small_sample: [u8] = embed "../examples/round-the-cay.plan"

// As README.md shows it, indented and with a blank line on either side.
fn as_shown(text: Str) -> Text {
  lines = text.lines().map(line => if line.is_empty() { "\n" } else { "    {line}\n" })
  "\n\n{lines.join("")}\n"
}

test "README.md shows its small plan, and just the cards that it prints" with scenarios {
  with_tool(() => {
    write_file("plan", small_sample)
    ran = run_command("plan --text")
    expect ran.exit_code == 0 and ran.stderr == ""
    expect readme.contains(as_shown(small_sample.utf8_lossy()))
    expect readme.contains(as_shown(ran.stdout))
  })
}
