// These tests run the real main on a simulated machine. Those that check a whole report are in
// reports/, by subject.
import server/scenarios { CommandResult, run_command }
import ./simulation { Voting }

const storm: [u8] = embed "../scenarios/storm.txt"

pub fn with_tool(scene: fn()) { scenarios.run(main, autostart: false, scene) }

pub fn expect_report(options: Str, input: Str, stdout: Str) {
  with_tool(() => {
    expect run_command(options, input: input) == CommandResult { stdout }
  })
}

fn expect_mistake(options: Str, input: Str, problem: Str) {
  with_tool(() => {
    expect run_command(options, input: input)
      == CommandResult { exit_code: 1, stderr: "relay-towers: {problem}\n" }
  })
}

fn plainly(seed: Int) -> Options {
  Options {
    file: none,
    seed,
    capacity: false,
    outages: none,
    changes: false,
    settings: false,
    events: false,
  }
}

// The cells that follow `label` in a report's row.
fn cells(output: Str, label: Str) -> List<Text> {
  row = output.lines().first_where(line => line.starts_with("{label}  "))
    else panic("there's no row for {label}")
  row[label.size..].split_text("  ").map(cell => "{cell.trim()}").filter(cell => cell != "")
}

const lossy = """
  towers hq a b c
  link hq a 32kbit 8ms loss 3%
  link b a 1Mbit 2ms
  link a c 24kbit 2ms loss 5%
  link b c 16kbit 2ms
  group a b c
  run 9s
  election 1500ms
  deadline 1s
  at 1500ms change ann fast
  """

// Exit codes and mistakes.

test "each exit code" with scenarios {
  with_tool(() => {
    expect run_command("", input: "towers a\ngroup b") == CommandResult {
      exit_code: 1,
      stderr: "relay-towers: line 2: b isn't on an earlier towers line\n",
    }

    expect run_command("", input: "")
      == CommandResult { exit_code: 1, stderr: "relay-towers: there are no towers\n" }
    expect run_command("x")
      == CommandResult { exit_code: 2, stderr: "relay-towers: \"x\": no such file or folder\n" }
    expect run_command("--seed x").exit_code == 2
  })
}

test "standard input doesn't stand in for a file that's missing" with scenarios {
  with_tool(() => {
    expect run_command("missing.txt", input: "towers hq\n") == CommandResult {
      exit_code: 2,
      stderr: "relay-towers: \"missing.txt\": no such file or folder\n",
    }
  })
}

test "a # that directly follows a word is a mistake" with scenarios {
  expect_mistake(
    "--settings",
    "towers hq\nrun 2s\nat 1s change ann plan#2\n",
    "line 3: a # has to begin its line or follow white space",
  )
  expect_mistake(
    "",
    "# Three masts.\ntowers mast#1 mast#2 mast#3\n",
    "line 2: a # has to begin its line or follow white space",
  )
}

test "line numbers count each kind of line ending once" with scenarios {
  input = "towers hq a # two\r\nlink hq a 1Mbit 1ms\r\rrun 2s\n\rbogus\n"
  expect_mistake("", input, "line 6: bogus isn't a known word")
}

test "relay-replies takes just one or many" with scenarios {
  expect_mistake(
    "",
    "towers hq\nrelay-replies two\n",
    "line 2: relay-replies needs: relay-replies one|many",
  )
}

test "a run has to reach each change's deadline" with scenarios {
  input = "towers hq\nrun 3s\ndeadline 1s\nat 2001ms change ann 50Mbit\n"
  expect_mistake("", input, "the run ends before the deadline of the change at 2.001s")
}

// The seed.

test "the storm shows each thing that a relay does, and the seed decides the run" {
  text = storm.utf8() else panic("the sample is text")
  options = Options { ..plainly(seed: 1), changes: true, settings: true, events: true }
  output = compare(text, options)
  for event in [
    "sends a partial",
    "bypasses the relay ridge",
    "repeated vote\n",
    "relays a rejection",
  ] {
    expect output.contains(event)
  }

  expect compare(text, options) == output
  expect compare(text, Options { ..options, seed: 2 }) != output
}

// --capacity.

test "a search for capacity needs a deadline, one load and time to finish it" with scenarios {
  expect_mistake(
    "--capacity",
    "towers hq\nat 1s load 2 every 1s",
    "--capacity needs a deadline line",
  )
  expect_mistake(
    "--capacity",
    "towers hq\nrun 9s\ndeadline 1s\nat 1s load 2 every 1s\nat 4s load 2 every 1s\n",
    "--capacity needs exactly one load",
  )
  expect_mistake(
    "--capacity",
    "towers hq\nrun 3s\ndeadline 1s\nat 1s load 2 every 1s\n",
    "--capacity needs the run to last a deadline past the end of the load's span",
  )
}

test "a capacity is what ordinary runs of its trial and of the next one give" (
  voting: Voting,
  seed: Int,
) {
  set_time_limit(120s)
  others = "{lossy}\nat 2s slow b 50ms"
  output =
    compare("{others}\nat 1s load 6 every 500ms", Options { ..plainly(seed), capacity: true })
  row = cells(output, voting.name)
  rate = row[0].to_int() else panic("this network is far from the top rate")
  for tried in max(rate, 1)..=rate + 1 {
    micros = 1_000_000 / tried
    load = "load {3_000_000.ceil_div(micros)} every {micros}us"
    ordinary = compare("{others}\nat 1s {load}", plainly(seed))
    expect (cells(ordinary, "changes late")[Int(voting)] == "0") == (tried == rate)
    if tried == rate {
      expect row[1] == load and row[3] == cells(ordinary, row[2])[2 + 2 * Int(voting)]
    }
  }
}

// --outages.

test "outages need a deadline, and a time that's readable and before the end" with scenarios {
  input = "towers hq\nrun 3s\nat 1s change ann 50Mbit\n"
  expect_mistake("--outages 1s", input, "--outages needs a deadline line")
  expect_mistake(
    "--outages 3s",
    "{input}deadline 1s",
    "--outages needs a time before the end of the run",
  )
  with_tool(() => {
    expect run_command("--outages 2999999us", input: "{input}deadline 1s").exit_code == 0
    for time in ["soon", "1", "-1s", "1m30s", "1d", ""] {
      expect run_command("--outages {time}", input: "{input}deadline 1s").exit_code == 2
    }
  })
}

test "half of the towers aren't a majority, and with no changes there's no longest time" {
  options = Options { ..plainly(seed: 1), outages: Time { span: 0s } }
  expect compare("towers a b\nlink a b 1Mbit 1ms\ndeadline 1h", options).ends_with("""

    outage   together  majority  relayed late  longest  direct late  longest
    crash a         1        no             0        -            0        -
    crash b         1        no             0        -            0        -
    cut a b         1        no             0        -            0        -
    site a          1        no             0        -            0        -
    site b          1        no             0        -            0        -

    """)
}

// Each outage's name, and the faults that make it, for the lossy network.
const lossy_outages: List<(Text, Text)> = [
  ("crash hq", "crash hq"),
  ("crash c", "crash c"),
  ("cut b a", "cut a b"),
  ("cut a c", "cut a c"),
  ("site a", "crash a,cut hq a,cut a b,cut a c"),
  ("site c", "crash c,cut a c,cut b c"),
]

test "an outage's figures are what an ordinary run of the edited scenario gives" (seed: Int) {
  set_time_limit(120s)
  replies = each("", "relay-replies one\nat 0s slow b 150ms")
  fixed =
    "{lossy}\n{replies}\nat 1s load 30 every 100ms\nat 1s crash c\nat 1s cut a c\nat 2s restart c"
  repairs = [("crash c", "at 3s restart c"), ("cut a c", "at 3s mend c a")]
  options = Options { ..plainly(seed), outages: Time { span: 2s } }
  output = compare("{fixed}\n{repairs.map(each => each.1).join("\n")}", options)
  for (name, faults) in lossy_outages {
    var edited = copy fixed
    for (undone, repair) in repairs {
      if not faults.contains(undone) { edited.add("\n{repair}") }
    }

    for fault in faults.split(',') { edited.add("\nat 2s {fault}") }
    (row, ordinary) = (cells(output, name), compare(edited, plainly(seed)))
    for column in 0..2 {
      is_finished = cells(ordinary, "changes committed")[column] == "31"
      longest = cells(ordinary, "longest time to commit")[column]
      expect row[2 + 2 * column] == cells(ordinary, "changes late")[column]
      expect row[3 + 2 * column] == if is_finished { longest } else { "unfinished" }
    }
  }
}
