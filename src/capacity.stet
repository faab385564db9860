// Finds how many changes a second a network can carry with none late.
import ./lateness { are_all_on_time, count_late }
import ./network { Lane }
import ./office { Load }
import ./scenario { Scenario, mistake }
import ./simulation { Outcome, Voting }
import ./units { Span }

pub const top_rate = 10_000

pub type ChangeRate = Int where 1 <= it <= top_rate

// A trial that passed, and what its links carried.
pub data Trial { rate: ChangeRate, load: Load, lanes: List<Lane> }

// `start` and `span` are those of the scenario's load.
pub type Search { scenario: Scenario, deadline: Span, start: Duration, span: Duration }

pub fn Search.new(scenario: Scenario) -> Search {
  claim if succeeds {
    identical(result.scenario, scenario)
      and scenario.deadline == result.deadline
      and scenario.loads is [only]
      and (result.start, result.span) == (only.start, only.interval * only.count)
  }

  deadline = scenario.deadline else fail mistake("--capacity needs a deadline line")
  [load] = scenario.loads else fail mistake("--capacity needs exactly one load")
  span = load.interval * load.count
  if load.start + span + deadline > scenario.length {
    fail mistake("--capacity needs the run to last a deadline past the end of the load's span")
  }

  Search { scenario, deadline, start: load.start, span }
}

// Returns none if rate 1 fails. The search works upward, since a trial costs more at a higher rate.
pub fn Search.run(self, voting: Voting, seed: Int) -> Trial? {
  claim (result is none) == not @passes(1, voting, seed)
  claim if result is some(found) {
    @passes(found.rate, voting, seed)
      and (found.rate == top_rate or not @passes(found.rate + 1, voting, seed))
  }

  claim if result is some(found) {
    found.load == @load_at(found.rate)
      and found.lanes == @outcome_at(found.rate, voting, seed).lanes
  }

  var best = try @try_rate(1, voting, seed), failing = top_rate + 1
  while best.rate + 1 < failing {
    rate = if failing > top_rate { min(best.rate * 2, top_rate) } else { (best.rate + failing) / 2 }
    if @try_rate(rate, voting, seed) is some(trial) { best = trial } else { failing = rate }
  }

  best
}

// Returns none if a change is late.
fn Search.try_rate(self, rate: ChangeRate, voting: Voting, seed: Int) -> Trial? {
  load = @load_at(rate)
  outcome = simulation.run(Scenario { ..@scenario, loads: [load] }, voting, seed)
  if count_late(outcome, @deadline) > 0 { return none }
  Trial { rate, load, lanes: outcome.lanes }
}

fn Search.load_at(self, rate: ChangeRate) -> Load {
  // A trial is never slower than its rate, and it fills the span without running past it.
  claim result.start == @start
  claim result.interval.micros() * rate <= 1_000_000 < (result.interval.micros() + 1) * rate
  claim (result.count - 1) * result.interval.micros() < @span.micros()
  claim @span.micros() <= result.count * result.interval.micros()

  interval = 1s / rate
  Load { start: @start, count: @span.micros().ceil_div(interval.micros()), interval }
}

spec fn Search.outcome_at(self, rate: ChangeRate, voting: Voting, seed: Int) -> Outcome {
  simulation.run(Scenario { ..@scenario, loads: [@load_at(rate)] }, voting, seed)
}

spec fn Search.passes(self, rate: ChangeRate, voting: Voting, seed: Int) -> Bool {
  are_all_on_time(@outcome_at(rate, voting, seed), @deadline)
}
