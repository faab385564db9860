// Draws networks for tests, and works out from a scenario alone what its faults should do.
import random
import ./messages { TowerId }
import ./network { Link }
import ./scenario { Fault, Scenario }

pub type TowerCount = Int where 1 <= it <= 9

pub type Shape = line | ring | star | tree | mesh | complete

// Groups are drawn without regard to the links, so a relay is often far from its members.
pub type Grouping = ungrouped | one_group | apart | overlapping

pub data Layout { tower_count: TowerCount, shape: Shape, grouping: Grouping }

// Every tower is connected. Each link has one of the rates, and a delay of up to 20 ms.
pub fn Layout.scenario(self, rates: [Int], edit rng: random.Rng) -> Scenario {
  var scenario = Scenario { groups: @groups(edit rng) }
  var ids = List.filled_by(@tower_count, id => TowerId(id))
  for id in ids { scenario.names.add("t{id}") }

  rng.shuffle(edit ids)  // The first leader may be anywhere in the shape.
  for (first, second) in @pairs(edit rng) {
    (rate, delay) = (rates[rng.below(rates.size)], rng.below(21) * 1ms)
    scenario.links.push(Link { first: ids[first], second: ids[second], rate, delay })
  }

  scenario
}

fn Layout.pairs(self, edit rng: random.Rng) -> List<(Int, Int)> {
  var pairs = List<(Int, Int)>()
  for tower in 1..@tower_count {
    parent = match @shape {
      :line | :ring => tower - 1
      :star | :complete => 0
      :tree | :mesh => rng.below(tower)
    }

    for other in 0..tower {
      is_extra = match @shape {
        :line | :star | :tree => false
        :ring => other == 0 and tower == @tower_count - 1
        :mesh => rng.chance(0.3)
        :complete => true
      }

      if other == parent or is_extra { pairs.push((other, tower)) }
    }
  }

  pairs
}

fn Layout.groups(self, edit rng: random.Rng) -> List<List<TowerId>> {
  var groups = List.filled(3, List<TowerId>())
  for tower in 0..@tower_count {
    match @grouping {
      :ungrouped => {}
      :one_group => groups[0].push(tower)
      :apart => groups[rng.below(groups.size)].push(tower)
      :overlapping => for edit group in groups {
        if rng.chance(0.6) { group.push(tower) }
      }
    }
  }

  for edit group in groups { rng.shuffle(edit group) }
  groups.filter(group => not group.is_empty())
}

// Adds faults of every kind, in no order. They fall on tenths of a second, so some coincide.
pub fn add_faults(edit scenario: Scenario, count: Int, end: Duration, edit rng: random.Rng) {
  for _ in 0..count {
    (time, tower) = (rng.below(end / 100ms) * 100ms, rng.below(scenario.names.size))
    var faults: List<Fault> = [:crash(tower), :restart(tower), :slow(tower, rng.below(4) * 150ms)]
    if not scenario.links.is_empty() {
      link = rng.below(scenario.links.size)
      faults.extend([:cut(link), :mend(link)])
    }

    scenario.faults.push((time, faults[rng.below(faults.size)]))
  }
}

pub data Conditions { is_up: List<Bool>, lags: List<Duration>, is_open: List<Bool> }

// How things stand once the faults up to and including `now` have happened.
pub fn conditions_at(scenario: Scenario, now: Duration) -> Conditions {
  var conditions = Conditions {
    is_up: List.filled(scenario.names.size, true),
    lags: List.filled(scenario.names.size, 0s),
    is_open: List.filled(scenario.links.size, true),
  }

  for (_, fault) in scenario.faults.filter(each => each.0 <= now).sorted_by(each => each.0) {
    match fault {
      :crash(tower) => conditions.is_up[tower] = false
      :restart(tower) => conditions.is_up[tower] = true
      :slow(tower, lag) => conditions.lags[tower] = lag
      :cut(link) => conditions.is_open[link] = false
      :mend(link) => conditions.is_open[link] = true
    }
  }

  conditions
}

// The largest set of towers that are up and can reach each other.
pub fn Conditions.largest_party(self, links: [Link]) -> List<TowerId> {
  var islands = List.filled_by(@is_up.size, tower => tower)
  for at, link in links {
    (kept, merged) = (islands[link.first], islands[link.second])
    if @is_open[at] {
      islands = islands.map(island => if island == merged { kept } else { island })
    }
  }

  up = List.filled_by(@is_up.size, tower => TowerId(tower)).filter(tower => @is_up[tower])
  parties = islands.map(island => up.filter(tower => islands[tower] == island))
  parties.max_by(party => party.size) else panic("a scenario has a tower")
}

// Cuts the links between these towers and the rest, and later mends them.
pub fn cut_off(edit scenario: Scenario, towers: [TowerId], from: Duration, until: Duration) {
  for at, link in scenario.links {
    if towers.has(link.first) == towers.has(link.second) { continue }
    scenario.faults.extend([(from, :cut(at)), (until, :mend(at))])
  }
}
