// That changes go on committing, and reach every tower, on narrow links and with odd timings.
import ./scenario as scenarios { Scenario }
import ./simulation { Outcome, Voting, run }

fn Outcome.towers_with_every_change(self) -> Int {
  @ledgers.count(ledger => ledger.change_count == @orders.size)
}

const late_starter = """
  towers hq a b
  link hq a 10Mbit 2ms
  link a b 9.6kbit 2ms
  group a b
  at 0s crash b
  at 1s load 20000 every 5ms
  at 200s restart b
  """

test "a tower that restarts behind a busy narrow link catches up within half an hour" {
  outcome = run(scenarios.parse("{late_starter}\nrun 30m"), each(Voting.all), seed: 1)
  expect outcome.towers_with_every_change() == 3
}

test "a tower that has caught up leaves its link free for a later election" {
  text = "{late_starter}\nrun 2h\nat 1h crash hq\nat 1h change ann 50Mbit"
  outcome = run(scenarios.parse(text), each(Voting.all), seed: 1)
  expect outcome.commit_times[20_000] < 1h + 10s
}
