import random
import ./layouts { Layout, add_faults, conditions_at }
import ./office { Load }
import ./scenario as scenarios

const line = "towers hq a b\nlink hq a 1Mbit 1ms\nlink b a 1Mbit 1ms\nrun 9s\ndeadline 1s"

fn in_line(faults: Str) -> Scenario { scenarios.parse("{line}\n{faults}") }

test "an outage follows the faults at its moment, and only its own later repairs are dropped" {
  kept = """
    at 5s restart hq
    at 2s restart b
    at 1s mend a b
    at 5s crash b
    at 5s slow b 1s
    at 5s mend hq a
    """
  (restart, mend) = ("at 2000001us restart b", "at 5s mend a b")
  (outage, faults) = each(
    (Outage.crash(2), "{mend}\nat 2s crash b"),
    (Outage.cut(1), "{restart}\nat 2s cut a b"),
    (Outage.site(2), "at 2s crash b\nat 2s cut a b"),
  )
  expect with_outage(in_line("{kept}\n{restart}\n{mend}"), outage, 2s)
    == in_line("{kept}\n{faults}")
}

fn together_after(outage: Outage, faults: Str) -> Size {
  Survey(in_line(faults), 2s).examine(outage, seed: 1).together
}

test together_after {
  :crash(1), ""                               => 2
  :site(1), ""                                => 1
  :cut(0), "at 1s slow b 1h"                  => 2
  :cut(0), "at 9s crash b"                    => 1
  :cut(0), "at 9000001us crash b"             => 2
  :cut(0), "at 5s restart b\nat 1s crash b"   => 2
  :cut(0), "at 2s mend hq a\nat 3s mend hq a" => 2
}

// Says from the README's words alone whether the outage takes this tower, or this link.
fn Outage.takes_tower(self, tower: TowerId) -> Bool {
  self == :crash(tower) or self == :site(tower)
}

fn Outage.takes_link(self, at: Size, link: Link) -> Bool {
  self == :cut(at) or self == :site(link.first) or self == :site(link.second)
}

test "on any network, each outage has its place, and nothing commits if it leaves no majority" (
  layout: Layout,
  seed: Int,
) {
  set_time_limit(120s)
  var rng = random.new(seed)
  var scenario = layout.scenario([64_000, 1_000_000], edit rng)
  (scenario.length, scenario.deadline, scenario.timing.election) = (3s, 500ms, 1s)
  scenario.loads.push(Load { start: 0s, count: 4, interval: 500ms })

  // The scenario's own faults are over before the last change is made.
  add_faults(edit scenario, rng.below(12), 1.5s, edit rng)
  findings = Survey(scenario, rng.below(15) * 100ms).run(seed)
  expect findings.size == 2 * layout.tower_count + scenario.links.size
  for finding in findings {
    var conditions = conditions_at(scenario, scenario.length)
    for tower, edit is_up in conditions.is_up {
      if finding.outage.takes_tower(tower) { is_up = false }
    }

    for at, link in scenario.links {
      if finding.outage.takes_link(at, link) { conditions.is_open[at] = false }
    }

    expect finding.together == conditions.largest_party(scenario.links).size
    if 2 * finding.together > layout.tower_count { continue }
    for impact in [finding.relayed, finding.direct] {
      expect impact.late > 0 and impact.longest == :unfinished
    }
  }

  places = findings.map(finding => {
    (kind, position) = match finding.outage {
      :crash(tower) => (0, tower)
      :cut(link) => (1, link)
      :site(tower) => (2, tower)
    }

    (-finding.relayed.late, -finding.direct.late, kind, position)
  })

  for at in 1..places.size { expect places[at - 1] < places[at] }
}
