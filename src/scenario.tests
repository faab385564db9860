import ./samples { routes_over }

const sample = """
  # Every kind of line.
  towers hq a
  towers b c
  link hq a 128kbit 5ms   # the uplink
  link b a 2Mbit 1ms loss 50%
  group a b

  run 1m
  deadline 1h
  deadline 5s
  batch 4
  relay-wait 1ms
  relay-replies many
  relay-replies one
  retry 2ms
  heartbeat 3ms
  election 4ms
  at 1s change ann fast
  at 2s load 100 every 10ms
  at 3s crash a
  at 4s restart a
  at 5s slow b 1s
  at 6s cut a b
  at 7s mend a hq
  """

test "every kind of line is read" {
  expect parse(sample) == Scenario {
    names: Set.of(["hq", "a", "b", "c"].map(name => "{name}")),
    links: [
      Link { first: 0, second: 1, rate: 128_000, delay: 5ms },
      Link { first: 2, second: 1, rate: 2_000_000, delay: 1ms, loss: 0.5 },
    ],
    groups: [[1, 2]],
    orders: [Order { time: 1s, change: Change { subscriber: "ann", setting: "fast" } }],
    loads: [Load { start: 2s, count: 100, interval: 10ms }],
    faults: [(3s, :crash(1)), (4s, :restart(1)), (5s, :slow(2, 1s)), (6s, :cut(1)), (7s, :mend(0))],
    length: 1m,
    deadline: 5s,
    batch_size: 4,
    timing: Timing { relay_wait: 1ms, retry: 2ms, heartbeat: 3ms, election: 4ms },
    relay_replies: :one,
  }
}

test "the plan adds up each tower's links, and leaves no tower out" {
  scenario = parse(sample)
  plan = scenario.plan(routes_over(4, scenario.links), batch_bytes: 0)
  expect plan.capacities == [128_000, 2_128_000, 2_000_000, 0]
  expect plan.groups == [[1, 2], [0], [3]]
}

fn problem_in(line: Str) -> Text {
  _ = parse("towers a b c\nlink a b 1Mbit 1ms\n{line}") catch e {
    expect e.line_number == 3
    return e.problem
  }

  "none"
}

test problem_in {
  "towers a"                    => "a is already a tower"
  "group a z"                   => "z isn't on an earlier towers line"
  "group a b a"                 => "a is in this group twice"
  "link a a 1Mbit 1ms"          => "a can't be linked to itself"
  "link b a 1Mbit 1ms"          => "b and a are already linked"
  "link a c 0bit 1ms"           => "0bit isn't a rate from 1bit to 1000Gbit"
  "link a c 1bit 1ms loss 200%" => "200% isn't a loss from 0% to 100%"
  "link a c"                    => "link needs: link TOWER TOWER RATE DELAY [loss PERCENT]"
  "at 1s cut a c"               => "no earlier line links a and c"
  "at soon crash a"             => "soon isn't a time, such as 250ms or 1.5s"
  "at 1s explode a"             => "explode isn't a known word"
  "crash a"                     => "crash needs: at TIME crash|restart TOWER"
  "retry 0s"                    => "this time has to be at least 1us"
  "deadline 0s"                 => "this time has to be at least 1us"
  "deadline"                    => "deadline needs: one time after it, on a line of its own"
  "batch 0"                     => "0 isn't a count from 1 to 2^56"
  "relay-replies"               => "relay-replies needs: relay-replies one|many"
  "relay-replies One"           => "relay-replies needs: relay-replies one|many"
  "relay-replies one many"      => "relay-replies needs: relay-replies one|many"
  "at 1s relay-replies one"     => "relay-replies needs: relay-replies one|many"
}

expect parse("# nothing") fails Mistake { line_number: none, .. }

test "a byte-order mark isn't a word" {
  expect parse("\u{feff}{each("", "# A comment.\r")}towers hq") == parse("towers hq")
}

fn has_time_for(event: Str) -> Bool {
  _ = parse("towers hq\ndeadline 1s\n{event}\nrun 3s") catch _ { return false }
  true
}

test has_time_for {
  "at 2s change ann fast"                  => true
  "at 2000001us change ann fast"           => false
  "at 3s change ann fast"                  => false
  "at 3000001us change ann fast"           => true
  "at 0s load 3 every 1s"                  => true
  "at 0s load 4 every 1s"                  => false
  "at 0s load 9 every 2s"                  => true
  "at 0s load 72057594037927936 every 1us" => false
  "at 0s load 72057594037927936 every 9h"  => true
}

type Few = Int where 1 <= it <= 9

test "the last change is the last that the office makes" (
  listed: List<Few>,
  streams: List<(Few, Few, Few)>,
  end: Few,
) {
  change = Change { subscriber: "ann", setting: "fast" }
  scenario = Scenario {
    orders: listed.map(second => Order { time: second * 1s, change }),
    loads: streams.map(((start, count, gap)) => Load {
      start: start * 1s,
      count,
      interval: gap * 1s,
    }),
    length: end * 1s,
  }

  expect scenario.last_change_time() == scenario.office().orders.last()?.time
}

table Ending | text: Str {
  cr         | "\r"
  lf         | "\n"
  cr_lf      | "\r\n"
}

table Gap | text: Str {
  absent  | ""
  space   | " "
  tab     | "\t"
}

// A line may name a tower, and may go on to a `#` and more words.
data Line { has_tower: Bool, gap: Gap, has_hash: Bool, ending: Ending }

test "every word outside a comment is read, or its line is named as a mistake" (lines: List<Line>) {
  var text = "towers hq\n", names: List<Text> = ["hq"], first_mistake: Int? = none
  for at, line in lines {
    words = if line.has_tower { "towers t{at}" } else { "" }
    rest = if line.has_hash { "#2 towers x#{at}" } else { "" }
    written = "{words}{line.gap.text}{rest}{line.ending.text}"

    // An empty line's lone line feed would join the carriage return before it.
    text.add(if text.ends_with("\r") and written == "\n" { "\r" } else { written })
    if line.has_tower { names.push("t{at}") }
    if line.has_tower and line.has_hash and line.gap == :absent {
      first_mistake = first_mistake else at + 2
    }
  }

  scenario = parse(text) catch e {
    expect e.line_number == first_mistake and e.problem.contains("#")
    return
  }

  expect first_mistake is none and scenario.names.keys() == names
}
