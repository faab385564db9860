// relay-towers [SCENARIO]
//
// Runs a scenario twice, with relays and with direct voting, and reports on both runs.
import cli
import io
import system
import ./capacity
import ./outages
import ./report { Comparison }
import ./scenario
import ./simulation
import ./units { Span }

// A time that's written as in a scenario.
data Time { span: Span }

Time is Shown {
  fn text(self) -> Text { "{@span.micros()}us" }
}

Time is FromText {
  misfit = "has to be a time, such as 250ms or 1.5s"

  fn read(text: Str) -> Time? { Time { span: try units.parse_duration(text) } }
}

// Simulates consensus through relay towers, and compares it with direct voting.
data Options {
  file: cli.File?,
  seed: Int = 1,   // choose which messages the lossy links lose
  capacity: Bool,  // find how many changes a second meet the deadline
  outages: Time?,  // rerun with each single outage, from TIME to the end
  changes: Bool,   // list each change, and when it committed
  settings: Bool,  // list each subscriber's final setting
  events: Bool,    // list elections, partial bundles, bypasses and rejections
}

Options is cli.Cli { file as "SCENARIO", outages as "--outages TIME" }

fn compare(text: Str, options: Options) -> Text {
  given = scenario.parse(text)
  search = if options.capacity { capacity.Search(given) } else { none }
  survey = if options.outages is some(start) { outages.Survey(given, start.span) } else { none }
  comparison = Comparison {
    scenario: given,
    relayed: simulation.run(given, :relayed, options.seed),
    direct: simulation.run(given, :direct, options.seed),
  }

  var sections: List<Text> = [comparison.summary(), comparison.links()]
  if search is some(trials) {
    sections.push(report.capacities(given, voting => trials.run(voting, options.seed)))
  }

  if survey is some(reruns) {
    sections.push(report.outage_table(given, reruns.run(options.seed)))
  }

  if options.changes { sections.push(comparison.changes()) }
  if options.settings { sections.push(comparison.settings()) }
  if options.events { sections.push(comparison.events()) }
  sections.join("\n")
}

fn complain(exit_code: u8, message: Str) -> u8 {
  io.report(exit_code, "relay-towers: {system.unquoted_line(message)}")
}

fn main() -> u8 {
  options = cli.read<Options>("relay-towers") catch e { return cli.report(e) }
  input = io.reader_or_stdin(options.file?.path()).read_all() catch e { return complain(2, "{e}") }
  text = input.utf8() else return complain(1, "the scenario isn't UTF-8")
  output = compare(text, options) catch mistake {
    place = if mistake.line_number is some(number) { "line {number}: " } else { "" }
    return complain(1, "{place}{mistake.problem}")
  }

  io.write_stdout(output) catch e { return complain(3, "the report is incomplete: {e}") }
  0
}
