// These tests run the real main on a simulated machine.
import server/scenarios { CommandResult, run_command, write_file }
import ./simulation { Voting }

const storm: [u8] = embed "../scenarios/storm.txt"

pub fn with_tool(scene: fn()) { scenarios.run(main, autostart: false, scene) }

pub fn expect_report(options: Str, input: Str, stdout: Str) {
  with_tool(() => {
    expect run_command(options, input: input) == CommandResult { stdout }
  })
}

fn expect_mistake(options: Str, input: Str, problem: Str) {
  with_tool(() => {
    expect run_command(options, input: input)
      == CommandResult { exit_code: 1, stderr: "relay-towers: {problem}\n" }
  })
}

fn plainly(seed: Int) -> Options {
  Options {
    file: none,
    seed,
    capacity: false,
    outages: none,
    changes: false,
    settings: false,
    events: false,
  }
}

// The cells that follow `label` in a report's row.
fn cells(output: Str, label: Str) -> List<Text> {
  row = output.lines().first_where(line => line.starts_with("{label}  "))
    else panic("there's no row for {label}")
  row[label.size..].split_text("  ").map(cell => "{cell.trim()}").filter(cell => cell != "")
}

test "the storm shows each thing that a relay does, and the seed decides the run" {
  text = storm.utf8() else panic("the sample is text")
  options = Options {
    file: none,
    capacity: false,
    outages: none,
    changes: true,
    settings: true,
    events: true,
  }

  output = compare(text, options)
  for event in [
    "sends a partial",
    "bypasses the relay ridge",
    "repeated vote\n",
    "relays a rejection",
  ] {
    expect output.contains(event)
  }

  expect compare(text, options) == output
  expect compare(text, Options { ..options, seed: 2 }) != output
}

test "each exit code" with scenarios {
  with_tool(() => {
    expect run_command("", input: "towers a\ngroup b") == CommandResult {
      exit_code: 1,
      stderr: "relay-towers: line 2: b isn't on an earlier towers line\n",
    }

    expect run_command("", input: "")
      == CommandResult { exit_code: 1, stderr: "relay-towers: there are no towers\n" }
    expect run_command("x")
      == CommandResult { exit_code: 2, stderr: "relay-towers: \"x\": no such file or folder\n" }
    expect run_command("--seed x").exit_code == 2
  })
}

test "a run has to reach each change's deadline" with scenarios {
  input = "towers hq\nrun 3s\ndeadline 1s\nat 2001ms change ann 50Mbit\n"
  expect_mistake("", input, "the run ends before the deadline of the change at 2.001s")
}

test "a search for capacity needs a deadline, one load and time to finish it" with scenarios {
  expect_mistake(
    "--capacity",
    "towers hq\nat 1s load 2 every 1s",
    "--capacity needs a deadline line",
  )
  expect_mistake(
    "--capacity",
    "towers hq\nrun 9s\ndeadline 1s\nat 1s load 2 every 1s\nat 4s load 2 every 1s\n",
    "--capacity needs exactly one load",
  )
  expect_mistake(
    "--capacity",
    "towers hq\nrun 3s\ndeadline 1s\nat 1s load 2 every 1s\n",
    "--capacity needs the run to last a deadline past the end of the load's span",
  )
}

const lossy = """
  towers hq a b c
  link hq a 32kbit 8ms loss 3%
  link b a 1Mbit 2ms
  link a c 24kbit 2ms loss 5%
  link b c 16kbit 2ms
  group a b c
  run 9s
  election 1500ms
  deadline 1s
  at 1500ms change ann fast
  """

test "a capacity is what ordinary runs of its trial and of the next one give" (
  voting: Voting,
  seed: Int,
) {
  set_time_limit(120s)
  others = "{lossy}\nat 2s slow b 50ms"
  output =
    compare("{others}\nat 1s load 6 every 500ms", Options { ..plainly(seed), capacity: true })
  row = cells(output, voting.name)
  rate = row[0].to_int() else panic("this network is far from the top rate")
  for tried in max(rate, 1)..=rate + 1 {
    micros = 1_000_000 / tried
    load = "load {3_000_000.ceil_div(micros)} every {micros}us"
    ordinary = compare("{others}\nat 1s {load}", plainly(seed))
    expect (cells(ordinary, "changes late")[Int(voting)] == "0") == (tried == rate)
    if tried == rate {
      expect row[1] == load and row[3] == cells(ordinary, row[2])[2 + 2 * Int(voting)]
    }
  }
}

test "outages need a deadline, and a time that's readable and before the end" with scenarios {
  input = "towers hq\nrun 3s\nat 1s change ann 50Mbit\n"
  expect_mistake("--outages 1s", input, "--outages needs a deadline line")
  expect_mistake(
    "--outages 3s",
    "{input}deadline 1s",
    "--outages needs a time before the end of the run",
  )
  with_tool(() => {
    expect run_command("--outages 2999999us", input: "{input}deadline 1s").exit_code == 0
    for time in ["soon", "1", "-1s", "1m30s", "1d", ""] {
      expect run_command("--outages {time}", input: "{input}deadline 1s").exit_code == 2
    }
  })
}

test "half of the towers aren't a majority, and with no changes there's no longest time" {
  options = Options { ..plainly(seed: 1), outages: Time { span: 0s } }
  expect compare("towers a b\nlink a b 1Mbit 1ms\ndeadline 1h", options).ends_with("""

    outage   together  majority  relayed late  longest  direct late  longest
    crash a         1        no             0        -            0        -
    crash b         1        no             0        -            0        -
    cut a b         1        no             0        -            0        -
    site a          1        no             0        -            0        -
    site b          1        no             0        -            0        -

    """)
}

// Each outage's name, and the faults that make it, for the lossy network.
const lossy_outages: List<(Text, Text)> = [
  ("crash hq", "crash hq"),
  ("crash c", "crash c"),
  ("cut b a", "cut a b"),
  ("cut a c", "cut a c"),
  ("site a", "crash a,cut hq a,cut a b,cut a c"),
  ("site c", "crash c,cut a c,cut b c"),
]

test "an outage's figures are what an ordinary run of the edited scenario gives" (seed: Int) {
  set_time_limit(120s)
  replies = each("", "relay-replies one\nat 0s slow b 150ms")
  fixed =
    "{lossy}\n{replies}\nat 1s load 30 every 100ms\nat 1s crash c\nat 1s cut a c\nat 2s restart c"
  repairs = [("crash c", "at 3s restart c"), ("cut a c", "at 3s mend c a")]
  options = Options { ..plainly(seed), outages: Time { span: 2s } }
  output = compare("{fixed}\n{repairs.map(each => each.1).join("\n")}", options)
  for (name, faults) in lossy_outages {
    var edited = copy fixed
    for (undone, repair) in repairs {
      if not faults.contains(undone) { edited.add("\n{repair}") }
    }

    for fault in faults.split(',') { edited.add("\nat 2s {fault}") }
    (row, ordinary) = (cells(output, name), compare(edited, plainly(seed)))
    for column in 0..2 {
      is_finished = cells(ordinary, "changes committed")[column] == "31"
      longest = cells(ordinary, "longest time to commit")[column]
      expect row[2 + 2 * column] == cells(ordinary, "changes late")[column]
      expect row[3 + 2 * column] == if is_finished { longest } else { "unfinished" }
    }
  }
}

test "relay-replies takes just one or many" with scenarios {
  expect_mistake(
    "",
    "towers hq\nrelay-replies two\n",
    "line 2: relay-replies needs: relay-replies one|many",
  )
}

test "a long retry doesn't make a leader skip relays that work" with scenarios {
  input = """
    towers a b c d
    link a b 10Mbit 5ms
    link b c 1Mbit 20ms
    link b d 10Mbit 5ms
    group a b d
    retry 2m
    run 3s
    at 1s change ann 50Mbit
    """
  expect_report("--changes", input, """
    4 towers, majority 3, 1 change in 3s

                               relayed  direct
    changes committed                1       1
    towers that have them all        4       4
    median time to commit       0.020s  0.020s
    longest time to commit      0.020s  0.020s
    bytes on a's links           1,348   2,004
    bytes on all links           2,908   3,340
    elections won                    1       1
    last leader                      a       a
    retries                          0       0
    partial bundles                  0       0
    relays bypassed                  0       0
    repeated votes ignored           0       0
    rejections relayed               0       0

    link   capacity  relayed bytes  busy  direct bytes  busy
    a > b    10Mbit            634  0.0%           942  0.0%
    b > a    10Mbit            714  0.0%         1,062  0.0%
    b > c     1Mbit            314  0.1%           314  0.1%
    c > b     1Mbit            354  0.1%           354  0.1%
    b > d    10Mbit            434  0.0%           314  0.0%
    d > b    10Mbit            458  0.0%           354  0.0%

    subscriber  setting    made  relayed  direct
    ann         50Mbit   1.000s   1.020s  1.020s

    """)
}

test "a # that directly follows a word is a mistake" with scenarios {
  expect_mistake(
    "--settings",
    "towers hq\nrun 2s\nat 1s change ann plan#2\n",
    "line 3: a # has to begin its line or follow white space",
  )
  expect_mistake(
    "",
    "# Three masts.\ntowers mast#1 mast#2 mast#3\n",
    "line 2: a # has to begin its line or follow white space",
  )
}

test "a comment begins its line or follows white space" with scenarios {
  input = "#plan#2 is the old name\ntowers hq\t#mast#1\n  # indented\nrun 2s #\nat 1s change ann plan-2 #2\n"
  expect_report("--settings", input, """
    1 tower, majority 1, 1 change in 2s

                               relayed  direct
    changes committed                1       1
    towers that have them all        1       1
    median time to commit       0.000s  0.000s
    longest time to commit      0.000s  0.000s
    bytes on hq's links              0       0
    bytes on all links               0       0
    elections won                    1       1
    last leader                     hq      hq
    retries                          0       0
    partial bundles                  0       0
    relays bypassed                  0       0
    repeated votes ignored           0       0
    rejections relayed               0       0

    link  capacity  relayed bytes  busy  direct bytes  busy

    subscriber  setting
    ann         plan-2

    """)
}

test "a carriage return alone ends a line, and its comment" with scenarios {
  input = "towers hq a b # three towers\rlink hq a 256kbit 8ms\rlink a b 10Mbit 2ms\r"
    + "group a b\rrun 2s\rat 1s change ann 50Mbit\r"
  expect_report("--changes --settings", input, """
    3 towers, majority 2, 1 change in 2s

                               relayed  direct
    changes committed                1       1
    towers that have them all        3       3
    median time to commit       0.024s  0.020s
    longest time to commit      0.024s  0.020s
    bytes on hq's links            456     896
    bytes on all links           1,128   1,344
    elections won                    1       1
    last leader                     hq      hq
    retries                          0       0
    partial bundles                  0       0
    relays bypassed                  0       0
    repeated votes ignored           0       0
    rejections relayed               0       0

    link    capacity  relayed bytes  busy  direct bytes  busy
    hq > a   256kbit            216  0.3%           424  0.7%
    a > hq   256kbit            240  0.4%           472  0.7%
    a > b     10Mbit            332  0.0%           212  0.0%
    b > a     10Mbit            340  0.0%           236  0.0%

    subscriber  setting    made  relayed  direct
    ann         50Mbit   1.000s   1.024s  1.020s

    subscriber  setting
    ann         50Mbit

    """)
}

test "line numbers count each kind of line ending once" with scenarios {
  input = "towers hq a # two\r\nlink hq a 1Mbit 1ms\r\rrun 2s\n\rbogus\n"
  expect_mistake("", input, "line 6: bogus isn't a known word")
}

test "a scenario is read from the file that's named" with scenarios {
  input = """
    towers hq a b
    link hq a 256kbit 8ms
    link a b 10Mbit 2ms
    group a b
    run 8s
    at 1s change ann 50Mbit
    at 1200ms crash hq
    at 2s change ann 20Mbit
    at 6s restart hq
    """
  stdout = """
    3 towers, majority 2, 2 changes in 8s

                               relayed  direct
    changes committed                2       2
    towers that have them all        3       3
    median time to commit       0.024s  0.020s
    longest time to commit      3.427s  3.426s
    bytes on hq's links          1,140   1,472
    bytes on all links           2,628   2,848
    elections won                    2       2
    last leader                      a       a
    retries                          0       0
    partial bundles                  0       0
    relays bypassed                  0       0
    repeated votes ignored           0       0
    rejections relayed               0       0

    link    capacity  relayed bytes  busy  direct bytes  busy
    hq > a   256kbit            432  0.2%           590  0.2%
    a > hq   256kbit            708  0.3%           882  0.3%
    a > b     10Mbit            696  0.0%           636  0.0%
    b > a     10Mbit            792  0.0%           740  0.0%

    subscriber  setting    made  relayed  direct
    ann         50Mbit   1.000s   1.024s  1.020s
    ann         20Mbit   2.000s   5.427s  5.426s

      time  tower  event
    0.000s  hq     campaigns with ballot 1.hq
    0.023s  hq     leads with ballot 1.hq
    5.410s  a      asks whether the others have lost the leader
    5.414s  a      campaigns with ballot 2.a
    5.418s  a      leads with ballot 2.a

    """
  with_tool(() => {
    write_file("net/tower.txt", input)
    expect run_command("net/tower.txt --changes --events") == CommandResult { stdout }
  })
}

test "standard input doesn't stand in for a file that's missing" with scenarios {
  with_tool(() => {
    expect run_command("missing.txt", input: "towers hq\n") == CommandResult {
      exit_code: 2,
      stderr: "relay-towers: \"missing.txt\": no such file or folder\n",
    }
  })
}

test "with a long retry, a crashed relay holds a change up until a leader skips relays"
    with scenarios {
  input = """
    towers a b c d
    link a b 10Mbit 5ms
    link b c 1Mbit 20ms
    link b d 10Mbit 5ms
    group a b d
    at 0s crash d
    retry 2m
    at 10s change ann 50Mbit
    run 2m
    """
  expect_report("--changes", input, """
    4 towers, majority 3, 1 change in 120s

                               relayed  direct
    changes committed                1       1
    towers that have them all        3       3
    median time to commit      71.145s  0.051s
    longest time to commit     71.145s  0.051s
    bytes on a's links          21,602  60,343
    bytes on all links          35,058  96,200
    elections won                    3       1
    last leader                      a       a
    retries                          0       0
    partial bundles                  5       0
    relays bypassed                  0       0
    repeated votes ignored           0       0
    rejections relayed               0       0

    link   capacity  relayed bytes  busy  direct bytes  busy
    a > b    10Mbit         12,153  0.0%        34,113  0.0%
    b > a    10Mbit          9,449  0.0%        26,230  0.0%
    b > c     1Mbit          4,267  0.0%        11,371  0.1%
    c > b     1Mbit          4,959  0.0%        13,115  0.1%
    b > d    10Mbit          4,230  0.0%        11,371  0.0%
    d > b    10Mbit              0  0.0%             0  0.0%

    subscriber  setting     made  relayed   direct
    ann         50Mbit   10.000s  81.145s  10.051s

    """)
}

test "a relay passes on each rejection of a leader that was cut off" with scenarios {
  input = """
    towers hq r a b c
    link hq r 1Mbit 5ms
    link r a 1Mbit 1ms
    link a b 100kbit 1ms
    link a c 100kbit 1ms
    group r a b c
    heartbeat 8s
    run 10s
    at 1s change ann 50Mbit
    at 2s cut r a
    at 8s mend r a
    at 8500ms change ann 20Mbit
    """
  expect_report("--settings --events", input, """
    5 towers, majority 3, 2 changes in 10s

                               relayed  direct
    changes committed                2       2
    towers that have them all        1       1
    median time to commit       0.026s  0.012s
    longest time to commit      0.042s  0.015s
    bytes on hq's links            774   1,635
    bytes on all links           4,408   4,588
    elections won                    2       2
    last leader                      a       a
    retries                          5       2
    partial bundles                  4       0
    relays bypassed                  5       0
    repeated votes ignored           0       0
    rejections relayed               3       0

    link    capacity  relayed bytes  busy  direct bytes  busy
    hq > r     1Mbit            245  0.0%           767  0.1%
    r > hq     1Mbit            529  0.0%           868  0.1%
    r > a      1Mbit            577  0.0%           649  0.1%
    a > r      1Mbit            590  0.0%           638  0.1%
    a > b    100kbit            671  0.5%           397  0.3%
    b > a    100kbit            791  0.6%           436  0.3%
    a > c    100kbit            501  0.4%           397  0.3%
    c > a    100kbit            504  0.4%           436  0.3%

    subscriber  setting
    ann         20Mbit

      time  tower  event
    0.000s  hq     campaigns with ballot 1.hq
    0.025s  hq     leads with ballot 1.hq
    5.409s  r      asks whether the others have lost the leader
    5.807s  a      asks whether the others have lost the leader
    5.914s  r      asks again for the missing votes
    5.914s  r      bypasses the relay a
    6.213s  b      asks whether the others have lost the leader
    6.315s  a      asks again for the missing votes
    6.315s  a      bypasses the relay r
    6.420s  b      sends a partial bundle
    6.425s  a      campaigns with ballot 2.a
    6.530s  b      sends a partial bundle
    6.538s  a      leads with ballot 2.a
    6.645s  c      sends a partial bundle
    6.728s  b      asks again for the missing votes
    6.728s  b      bypasses the relay r
    6.914s  r      asks again for the missing votes
    6.914s  r      bypasses the relay b
    7.728s  b      asks again for the missing votes
    7.728s  b      bypasses the relay a
    8.507s  hq     steps down for ballot 2.a
    8.508s  r      steps down for ballot 2.a
    8.508s  r      relays a rejection that carries ballot 2.a
    8.521s  r      relays a rejection that carries ballot 2.a
    8.524s  r      relays a rejection that carries ballot 2.a
    8.606s  r      sends a partial bundle
    8.607s  b      withdraws, since its ledger was behind

    """)
}
