// pilotage PLAN [--out FILE] [--text]
import cli
import io
import system
import ./cards
import ./doubts
import ./page
import ./plan_file
import ./wording

const exit_bad_plan: u8 = 1
const exit_cannot_start: u8 = 2
const exit_cannot_write: u8 = 3

// Turns a skipper's plan into outbound and return cockpit cards, as an HTML page to print.
data Options {
  plan: cli.File,
  out: cli.File?,  // write the cards to this file, and not to standard output
  text: Bool,      // write plain text, without the sketches
}

Options is cli.Cli { plan as "PLAN", out as "-o --out FILE" }

type Failure { exit_code: u8, message: Text }

fn run(options: Options) {
  source = read_source(options) catch io.Error(e) {
    fail Failure { exit_code: exit_cannot_start, message: "{e}" }
  }

  plan = plan_file.read(source) catch mistake {
    place = if mistake.line is some(line) { "line {line}: " } else { "" }
    fail Failure { exit_code: exit_bad_plan, message: place + mistake.message }
  }

  for doubt in doubts.about(plan) { io.print_error("pilotage: note: {doubt}") }

  deck = cards.deck(plan)
  output = if options.text {
    wording.plain_text(plan, deck)
  } else {
    page.html(plan, deck).into_text()
  }

  io.save_or_print(options.out?.path(), add => add(output)) catch e {
    fail Failure { exit_code: exit_cannot_write, message: "couldn't write the cards: {e}" }
  }
}

fn read_source(options: Options) -> Text {
  if options.out is some(out) and io.is_same_file(options.plan.path(), out.path()) {
    fail Failure { exit_code: exit_cannot_start, message: "--out would overwrite the plan" }
  }

  io.read_text(options.plan.path())
}

fn main() -> u8 {
  options = cli.read<Options>("pilotage") catch e { return cli.report(e) }
  run(options) catch failure {
    return io.report(failure.exit_code, "pilotage: {system.unquoted_line(failure.message)}")
  }

  0
}
