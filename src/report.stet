// Sets a run with relays beside a run with direct voting.
import unicode { format_table }
import ./capacity { Trial, top_rate }
import ./lateness { Longest, count_late }
import ./messages { Ballot }
import ./network { Lane, Link }
import ./outages { Finding, Outage }
import ./outbox { Note }
import ./scenario { Scenario }
import ./simulation { Outcome, Voting }
import ./tally { majority_of }
import ./units

pub data Comparison { scenario: Scenario, relayed: Outcome, direct: Outcome }

pub fn Comparison.summary(self) -> Text {
  towers = @scenario.names.size
  heading = "{towers.with_noun("tower", "towers")}, majority {majority_of(towers)}, "
    + "{@relayed.orders.size.with_noun("change", "changes")} in {@scenario.length}"
  var rows: List<List<Text>> = [
    ["", "relayed", "direct"],
    @row("changes committed", run => run.commit_times.size.with_commas()),
    @row("towers that have them all", run => towers_up_to_date(run).with_commas()),
    @row("median time to commit", run => time_to_commit(run, percentile: 50)),
    @row("longest time to commit", run => time_to_commit(run, percentile: 100)),
  ]
  if @scenario.deadline is some(deadline) {
    rows.push(@row("changes late", run => count_late(run, deadline).with_commas()))
  }

  rows.extend([
    @row("bytes on {@scenario.name(0)}'s links", run => leader_bytes(run).with_commas()),
    @row("bytes on all links", run => run.lanes.sum(lane => lane.bytes).with_commas()),
    @row("elections won", run => count_notes(run, note => note is :elected(_))),
    @row("last leader", run => @last_leader(run)),
    @row("retries", run => count_notes(run, note => note is :retried)),
    @row("partial bundles", run => count_notes(run, note => note is :sent_partial_bundle)),
    @row("relays bypassed", run => count_notes(run, note => note is :bypassed(_))),
    @row("repeated votes ignored", run => repeated_votes(run).with_commas()),
    @row("rejections relayed", run => count_notes(run, note => note is :relayed_rejection(_))),
  ])
  "{heading}\n\n{format_table(rows, [:left, :right, :right])}"
}

fn Comparison.row(self, label: Str, measure: fn(Outcome) -> Text) -> List<Text> {
  [label, measure(@relayed), measure(@direct)]
}

// The latest winner of an election, even if it has since crashed or stepped down.
fn Comparison.last_leader(self, run: Outcome) -> Text {
  win = run.sightings.last_where(sighting => sighting.note is :elected(_)) else return "-"
  @scenario.name(win.tower)
}

fn towers_up_to_date(run: Outcome) -> Int {
  run.ledgers.count(ledger => ledger.change_count == run.commit_times.size)
}

fn time_to_commit(run: Outcome, percentile: Int) -> Text {
  if run.commit_times.is_empty() { return "-" }
  waits = List.filled_by(run.commit_times.size, at => run.commit_times[at] - run.orders[at].time)
  seconds(waits.sorted()[(waits.size * percentile).ceil_div(100) - 1])
}

fn leader_bytes(run: Outcome) -> Int {
  run.lanes.filter(lane => lane.from == 0 or lane.to == 0).sum(lane => lane.bytes)
}

fn count_notes(run: Outcome, is_counted: fn(Note) -> Bool) -> Text {
  run.sightings.count(sighting => is_counted(sighting.note)).with_commas()
}

fn repeated_votes(run: Outcome) -> Int {
  run.sightings.sum(sighting => if sighting.note is :ignored_repeats(count) { count } else { 0 })
}

// A row for each direction of each link.
pub fn Comparison.links(self) -> Text {
  var rows: List<List<Text>> = [
    ["link", "capacity", "relayed bytes", "busy", "direct bytes", "busy"],
  ]
  for at, lane in @relayed.lanes {
    rate = units.format_rate(@scenario.links[lane.link].rate)
    var row: List<Text> = [lane_name(@scenario, lane), rate]
    for each in [lane, @direct.lanes[at]] {
      row.extend([each.bytes.with_commas(), busy_percent(@scenario, each)])
    }

    rows.push(row)
  }

  format_table(rows, [:left, :right, :right, :right, :right, :right])
}

fn lane_name(scenario: Scenario, lane: Lane) -> Text {
  "{scenario.name(lane.from)} > {scenario.name(lane.to)}"
}

fn busy_percent(scenario: Scenario, lane: Lane) -> Text {
  capacity_bytes = F64(scenario.links[lane.link].rate) / 8 * scenario.length.float_seconds()
  "{(100 * F64(lane.bytes) / capacity_bytes).to_fixed(1)}%"
}

// A row for each kind of voting. `find` returns none if even the lowest rate fails.
pub fn capacities(scenario: Scenario, find: fn(Voting) -> Trial?) -> Text {
  var rows: List<List<Text>> = [["voting", "changes per second", "trial", "busiest link", "busy"]]
  for voting in Voting.all {
    var row: List<Text> = [voting.name, "0", "-", "-", "-"]
    if find(voting) is some(trial) {
      row[1] = trial.rate.with_commas() + if trial.rate == top_rate { "+" } else { "" }
      row[2] = "load {trial.load.count} every {trial.load.interval.micros()}us"
      if busiest(trial.lanes, scenario.links) is some(lane) {
        (row[3], row[4]) = (lane_name(scenario, lane), busy_percent(scenario, lane))
      }
    }

    rows.push(row)
  }

  format_table(rows, [:left, :right, :left, :left, :right])
}

// Shares are compared by cross-multiplying, since floats would blur near ties. The first wins a
// tie.
fn busiest(lanes: [Lane], links: [Link]) -> Lane? {
  var best = try lanes.first()
  for lane in lanes {
    if i128(lane.bytes) * links[best.link].rate > i128(best.bytes) * links[lane.link].rate {
      best = lane
    }
  }

  best
}

pub fn outage_table(scenario: Scenario, findings: [Finding]) -> Text {
  var rows: List<List<Text>> = [
    ["outage", "together", "majority", "relayed late", "longest", "direct late", "longest"],
  ]
  for finding in findings {
    var row: List<Text> = [
      outage_name(scenario, finding.outage),
      finding.together.with_commas(),
      if finding.together >= majority_of(scenario.names.size) { "yes" } else { "no" },
    ]
    for impact in [finding.relayed, finding.direct] {
      row.extend([impact.late.with_commas(), longest_text(impact.longest)])
    }

    rows.push(row)
  }

  format_table(rows, [:left, :right, :right, :right, :right, :right, :right])
}

fn outage_name(scenario: Scenario, outage: Outage) -> Text {
  match outage {
    :crash(tower) => "crash {scenario.name(tower)}"
    :cut(at) => {
      link = scenario.links[at]
      "cut {scenario.name(link.first)} {scenario.name(link.second)}"
    }
    :site(tower) => "site {scenario.name(tower)}"
  }
}

fn longest_text(longest: Longest) -> Text {
  match longest {
    :no_changes => "-"
    :unfinished => "unfinished"
    :took(time) => seconds(time)
  }
}

// Each change, and when it committed in each run.
pub fn Comparison.changes(self) -> Text {
  var rows: List<List<Text>> = [["subscriber", "setting", "made", "relayed", "direct"]]
  for at, order in @relayed.orders {
    times = @row(seconds(order.time), run => run.commit_times.get(at).map(seconds) else "-")
    rows.push([order.change.subscriber, order.change.setting] + times)
  }

  format_table(rows, [:left, :left, :right, :right, :right])
}

// Each subscriber's setting at the end of the run with relays.
pub fn Comparison.settings(self) -> Text {
  ledger = @relayed.ledgers.max_by(each => each.change_count) else panic("a scenario has a tower")
  var rows: List<List<Text>> = [["subscriber", "setting"]]
  for subscriber, setting in ledger.settings() { rows.push([subscriber, setting]) }
  format_table(rows, [])
}

// What the towers did in the run with relays.
pub fn Comparison.events(self) -> Text {
  var rows: List<List<Text>> = [["time", "tower", "event"]]
  for sighting in @relayed.sightings {
    rows.push([seconds(sighting.time), @scenario.name(sighting.tower), @describe(sighting.note)])
  }

  format_table(rows, [:right])
}

fn Comparison.describe(self, note: Note) -> Text {
  match note {
    :polled => "asks whether the others have lost the leader"
    :campaigned(ballot) => "campaigns with {@ballot_name(ballot)}"
    :withdrew => "withdraws, since its ledger was behind"
    :elected(ballot) => "leads with {@ballot_name(ballot)}"
    :stepped_down(higher) => "steps down for {@ballot_name(higher)}"
    :retried => "asks again for the missing votes"
    :bypassed(relay) => "bypasses the relay {@scenario.name(relay)}"
    :sent_partial_bundle => "sends a partial bundle"
    :ignored_repeats(count) => "ignores {count.with_noun("repeated vote", "repeated votes")}"
    :relayed_rejection(higher) => "relays a rejection that carries {@ballot_name(higher)}"
  }
}

fn Comparison.ballot_name(self, ballot: Ballot) -> Text {
  "ballot {ballot.number}.{@scenario.name(ballot.leader)}"
}

fn seconds(time: Duration) -> Text { "{time.float_seconds().to_fixed(3)}s" }
