// Reruns a scenario once for each single outage, to find those that make changes late.
import graph { UnionFind }
import ./lateness { Longest, count_late, longest_time_to_commit }
import ./messages { TowerId }
import ./network { Link }
import ./scenario { Fault, Scenario, mistake }
import ./simulation { Outcome }
import ./units { Span }

pub type Outage = crash(TowerId) | cut(link: Size) | site(TowerId)

pub data Impact { late: Int, longest: Longest }

// `together` is the most running towers that can reach each other at the end.
pub data Finding { outage: Outage, together: Size, relayed: Impact, direct: Impact }

pub type Survey { scenario: Scenario, deadline: Span, start: Span }

pub fn Survey.new(scenario: Scenario, start: Span) -> Survey {
  deadline = scenario.deadline else fail mistake("--outages needs a deadline line")
  if start >= scenario.length {
    fail mistake("--outages needs a time before the end of the run")
  }

  Survey { scenario, deadline, start }
}

// The worst come first.
pub fn Survey.run(self, seed: Int) -> List<Finding> {
  (towers, links) = (@scenario.names.size, @scenario.links.size)
  outages = List.filled_by(towers, tower => Outage.crash(tower))
    + List.filled_by(links, link => Outage.cut(link))
    + List.filled_by(towers, tower => Outage.site(tower))
  var findings = outages.map(outage => @examine(outage, seed))
  findings.sort_by(finding => (-finding.relayed.late, -finding.direct.late))
  findings
}

fn Survey.examine(self, outage: Outage, seed: Int) -> Finding {
  altered = with_outage(@scenario, outage, @start)
  relayed = simulation.run(altered, :relayed, seed)
  Finding {
    outage,
    together: count_together(relayed, altered.links),
    relayed: @impact(relayed),
    direct: @impact(simulation.run(altered, :direct, seed)),
  }
}

fn Survey.impact(self, run: Outcome) -> Impact {
  Impact { late: count_late(run, @deadline), longest: longest_time_to_commit(run) }
}

// Faults at one moment happen in the order of the list, so the outage's go last.
fn with_outage(scenario: Scenario, outage: Outage, start: Span) -> Scenario {
  claim identical(result, Scenario { ..scenario, faults: result.faults })

  // The outage's own faults are added, and no others.
  claim every fault: Fault {
    if outage.includes(fault, scenario.links) { result.faults.has((start, fault)) }
  }

  claim every (time, fault) in result.faults {
    scenario.faults.has((time, fault)) or (time == start and outage.includes(fault, scenario.links))
  }

  // Nothing brings back what the outage took, and no other fault is lost.
  claim every (time, fault) in result.faults {
    time <= start or not outage.is_undone_by(fault, scenario.links)
  }

  claim every (time, fault) in scenario.faults {
    if time <= start or not outage.is_undone_by(fault, scenario.links) {
      result.faults.has((time, fault))
    }
  }

  taken = outage.faults(scenario.links)
  var altered = scenario
  altered.faults.retain(((time, fault)) => time <= start or not undoes(fault, taken))
  for fault in taken { altered.faults.push((start, fault)) }
  altered
}

fn Outage.faults(self, links: [Link]) -> List<Fault> {
  claim every fault: Fault { result.has(fault) == @includes(fault, links) }

  match self {
    :crash(tower) => [:crash(tower)]
    :cut(link) => [:cut(link)]
    :site(tower) => {
      var faults: List<Fault> = [:crash(tower)]
      for at, link in links {
        if link.first == tower or link.second == tower { faults.push(:cut(at)) }
      }

      faults
    }
  }
}

spec fn Outage.includes(self, fault: Fault, links: [Link]) -> Bool {
  match fault {
    :crash(tower) => self == :crash(tower) or self == :site(tower)
    :cut(at) => self == :cut(at)
      or (links.get(at) is some(link) and (self == :site(link.first) or self == :site(link.second)))
    :restart(_) | :mend(_) | :slow(_, _) => false
  }
}

spec fn Outage.is_undone_by(self, fault: Fault, links: [Link]) -> Bool {
  (fault is :restart(tower) and @includes(:crash(tower), links))
    or (fault is :mend(link) and @includes(:cut(link), links))
}

fn undoes(fault: Fault, taken: [Fault]) -> Bool {
  match fault {
    :restart(tower) => taken.has(:crash(tower))
    :mend(link) => taken.has(:cut(link))
    :crash(_) | :slow(_, _) | :cut(_) => false
  }
}

// A crashed tower still routes, so it joins its neighbors though it isn't counted.
fn count_together(run: Outcome, links: [Link]) -> Size {
  var islands = UnionFind(), running = List.filled(run.is_up.size, Size(0))
  for at, link in links {
    if not run.is_cut[at] { _ = islands.union(link.first, link.second) }
  }

  for tower, is_up in run.is_up {
    if is_up { running[islands.find(tower)] += 1 }
  }

  running.max() else panic("a scenario has a tower")
}
