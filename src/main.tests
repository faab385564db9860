// These tests run the real main on a simulated machine.
import server/scenarios { CommandResult, run_command }

const storm: [u8] = embed "../scenarios/storm.txt"

const three_towers = """
  towers hq a b
  link hq a 8kbit 10ms
  link a b 1Mbit 1ms
  group a b
  run 1s
  at 0s change ann fast
  at 990ms change ann slow
  """

const three_towers_report = """
  3 towers, majority 2, 2 changes in 1s

                             relayed  direct
  changes committed                1       1
  towers that have them all        3       3
  median time to commit       0.279s  0.266s
  longest time to commit      0.279s  0.266s
  bytes on hq's links            342     672
  bytes on all links             804   1,008
  elections won                    1       1
  retries                          0       0
  partial bundles                  0       0
  relays bypassed                  0       0
  repeated votes ignored           0       0
  rejections relayed               0       0

  link    capacity  relayed bytes   busy  direct bytes   busy
  hq > a     8kbit            162  16.2%           318  31.8%
  a > hq     8kbit            180  18.0%           354  35.4%
  a > b      1Mbit            219   0.2%           159   0.1%
  b > a      1Mbit            243   0.2%           177   0.1%

  subscriber  setting    made  relayed  direct
  ann         fast     0.000s   0.279s  0.266s
  ann         slow     0.990s        -       -

  subscriber  setting
  ann         fast

    time  tower  event
  0.000s  hq     campaigns with ballot 1.hq
  0.127s  hq     leads with ballot 1.hq

  """

fn with_tool(scene: fn()) { scenarios.run(main, autostart: false, scene) }

test "the whole report" with scenarios {
  with_tool(() => {
    expect run_command("--changes --settings --events", input: three_towers)
      == CommandResult { stdout: three_towers_report }
  })
}

test "the storm shows each thing that a relay does, and the seed decides the run" {
  text = storm.utf8() else panic("the sample is text")
  options = Options { file: none, changes: true, settings: true, events: true }
  output = compare(text, options)
  for event in [
    "sends a partial",
    "bypasses the relay ridge",
    "repeated vote\n",
    "relays a rejection",
  ] {
    expect output.contains(event)
  }

  expect compare(text, options) == output
  expect compare(text, Options { ..options, seed: 2 }) != output
}

test "each exit code" with scenarios {
  with_tool(() => {
    expect run_command("", input: "towers a\ngroup b") == CommandResult {
      exit_code: 1,
      stderr: "relay-towers: line 2: b isn't on an earlier towers line\n",
    }

    expect run_command("", input: "")
      == CommandResult { exit_code: 1, stderr: "relay-towers: there are no towers\n" }
    expect run_command("x")
      == CommandResult { exit_code: 2, stderr: "relay-towers: \"x\": no such file or folder\n" }
    expect run_command("--seed x").exit_code == 2
  })
}
