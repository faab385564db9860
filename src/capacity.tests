import ./scenario as scenarios

fn search(lines: Str) -> Search { Search(scenarios.parse("towers hq\ndeadline 1s\n{lines}")) }

fn trial_load(load: Str, rate: ChangeRate) -> (Size, Duration) {
  trial = search("at 2s load {load}").load_at(rate)
  expect trial.start == 2s
  (trial.count, trial.interval)
}

test trial_load {
  "50 every 100ms", 1      => (5, 1s)
  "50 every 100ms", 3      => (16, 333_333us)
  "50 every 100ms", 266    => (1331, 3759us)
  "50 every 100ms", 10_000 => (50_000, 100us)
  "1 every 1us", 1         => (1, 1s)
}

fn can_search(lines: Str) -> Bool {
  _ = search(lines) catch _ { return false }
  true
}

test can_search {
  "run 4s\nat 1s load 2 every 1s"                        => true
  "run 3999999us\nat 1s load 2 every 1s"                 => false
  "run 4s\nat 1s change ann fast"                        => false
  "run 4s\nat 1s load 2 every 1s\nat 9s load 2 every 1s" => false
  "run 4s\nat 9s load 2 every 1s"                        => false
  "run 4s\nat 1s load 72057594037927936 every 300000h"   => false
}

test "a trial keeps the scenario's other changes and its faults" {
  lines = "run 5s\nat 0s load 1 every 1ms\nat 3s change ann fast"
  expect search(lines).run(:direct, seed: 1)?.rate == top_rate
  expect search("{lines}\nat 2s crash hq").run(:direct, seed: 1) is none
}
