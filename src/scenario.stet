// Reads a scenario: the towers, their links and groups, and what happens to them.
import ./messages { Change, TowerId }
import ./network { Link, Routes }
import ./office { Load, Office, Order }
import ./plan { Plan, Replies, Timing }
import ./units { Span }

pub type Fault =
  | crash(TowerId)
  | restart(TowerId)
  | slow(TowerId, by: Span)
  | cut(link: Size)
  | mend(link: Size)

pub data Scenario {
  names: Set<Text> = Set(),  // A tower's id is its position here.
  links: List<Link> = [],
  groups: List<List<TowerId>> = [],
  orders: List<Order> = [],
  loads: List<Load> = [],
  faults: List<(Span, Fault)> = [],
  length: Span = 30s,
  deadline: Span? = none,  // How long a change has to commit, from when it's made.
  batch_size: Size = 16,
  timing: Timing = Timing {},
  relay_replies: Replies = :many,
}

pub data Mistake { line_number: Int? = none, problem: Text }

pub fn mistake(problem: Str) -> Mistake { Mistake { problem } }

pub fn parse(text: Str) -> Scenario {
  var scenario = Scenario {}
  for index, line in text.replace("\r\n", "\n").replace("\r", "\n").lines() {
    scenario.read_line(without_comment(line).words().list()) catch e {
      fail Mistake { ..e, line_number: index + 1 }
    }
  }

  if scenario.names.is_empty() { fail mistake("there are no towers") }
  if scenario.deadline is some(deadline)
      and scenario.last_change_time() is some(time)
      and time + deadline > scenario.length {
    fail mistake("the run ends before the deadline of the change at {time}")
  }

  scenario
}

fn without_comment(line: Str) -> Str {
  (before, some(_)) = line.cut('#') else return line
  if before.bytes.last() is some(byte) and not byte.is_space() {
    fail mistake("a # has to begin its line or follow white space")
  }

  before
}

// This doesn't ask the office, since a load that overruns may be too large to list.
fn Scenario.last_change_time(self) -> Duration? {
  listed = @orders.map(order => order.time).filter(time => time <= @length)
  (listed + @loads.filter_map(load => load.last_time_by(@length))).max()
}

pub fn Scenario.name(self, tower: TowerId) -> Str { @names.key_at(tower) }

// A tower that's in no group is put in one of its own, so the leader asks it directly.
pub fn Scenario.plan(self, take routes: Routes, batch_bytes: Size) -> Plan {
  var capacities = List.filled(@names.size, 0), groups = copy @groups
  for link in @links {
    capacities[link.first] += link.rate
    capacities[link.second] += link.rate
  }

  for tower in 0..@names.size {
    if not @groups.any(group => group.has(tower)) { groups.push([tower]) }
  }

  Plan { capacities, groups, routes, timing: @timing, relay_replies: @relay_replies, batch_bytes }
}

pub fn Scenario.office(self) -> Office { Office(@orders, @loads, @batch_size, @length) }

fn Scenario.read_line(edit self, words: [Str]) {
  match words {
    [] => {}
    ["towers", _, ..] => for name in words[1..] {
      if not @names.add(name) { fail mistake("{name} is already a tower") }
    }
    ["group", _, ..] => @add_group(words[1..])
    ["link", first, second, rate, delay] => @add_link(first, second, rate, delay, "0%")
    ["link", first, second, rate, delay, "loss", loss] =>
      @add_link(first, second, rate, delay, loss)
    ["at", time, _, ..] => @read_event(duration(time), words[2..])
    ["run", time] => @length = positive_duration(time)
    ["deadline", time] => @deadline = positive_duration(time)
    ["batch", size] => @batch_size = count(size)
    ["relay-wait", time] => @timing.relay_wait = positive_duration(time)
    ["relay-replies", word] =>
      @relay_replies = Replies.from_name(word) else fail unreadable(words[0])
    ["retry", time] => @timing.retry = positive_duration(time)
    ["heartbeat", time] => @timing.heartbeat = positive_duration(time)
    ["election", time] => @timing.election = positive_duration(time)
    else => fail unreadable(words[0])
  }
}

fn Scenario.read_event(edit self, time: Span, words: [Str]) {
  match words {
    ["change", subscriber, setting] =>
      @orders.push(Order { time, change: Change { subscriber, setting } })
    ["load", size, "every", interval] => {
      @loads.push(Load { start: time, count: count(size), interval: positive_duration(interval) })
    }
    ["crash", name] => @faults.push((time, :crash(@tower(name))))
    ["restart", name] => @faults.push((time, :restart(@tower(name))))
    ["slow", name, delay] => @faults.push((time, :slow(@tower(name), duration(delay))))
    ["cut", first, second] => @faults.push((time, :cut(@link(first, second))))
    ["mend", first, second] => @faults.push((time, :mend(@link(first, second))))
    else => fail unreadable(words[0])
  }
}

table form_of(keyword: Str) -> Str? {
  "towers"             => "towers NAME..."
  "group"              => "group TOWER..."
  "link"               => "link TOWER TOWER RATE DELAY [loss PERCENT]"
  "at"                 => "at TIME EVENT"
  "run" or "deadline" or "relay-wait" or "retry" or "heartbeat" or "election" => "one time after it, on a line of its own"
  "batch"              => "batch COUNT"
  "relay-replies"      => "relay-replies one|many"
  "change"             => "at TIME change SUBSCRIBER SETTING"
  "load"               => "at TIME load COUNT every TIME"
  "crash" or "restart" => "at TIME crash|restart TOWER"
  "slow"               => "at TIME slow TOWER DELAY"
  "cut" or "mend"      => "at TIME cut|mend TOWER TOWER"
  else                 => none
}

fn unreadable(keyword: Str) -> Mistake {
  form = form_of(keyword) else return mistake("{keyword} isn't a known word")
  mistake("{keyword} needs: {form}")
}

fn Scenario.add_group(edit self, names: [Str]) {
  var group = Set<TowerId>()
  for name in names {
    if not group.add(@tower(name)) { fail mistake("{name} is in this group twice") }
  }

  @groups.push(group.into_list())
}

fn Scenario.add_link(edit self, first: Str, second: Str, rate: Str, delay: Str, loss: Str) {
  link = Link {
    first: @tower(first),
    second: @tower(second),
    rate: units.parse_rate(rate) else fail mistake("{rate} isn't a rate from 1bit to 1000Gbit"),
    delay: duration(delay),
    loss: units.parse_percent(loss) else fail mistake("{loss} isn't a loss from 0% to 100%"),
  }

  if link.first == link.second { fail mistake("{first} can't be linked to itself") }
  if @find_link(link.first, link.second) is not none {
    fail mistake("{first} and {second} are already linked")
  }

  @links.push(link)
}

fn Scenario.tower(self, name: Str) -> TowerId {
  @names.position(name) else fail mistake("{name} isn't on an earlier towers line")
}

fn Scenario.link(self, first: Str, second: Str) -> Size {
  @find_link(@tower(first), @tower(second))
    else fail mistake("no earlier line links {first} and {second}")
}

fn Scenario.find_link(self, a: TowerId, b: TowerId) -> Size? {
  @links.find_where(
    link => (link.first, link.second) == (a, b) or (link.first, link.second) == (b, a)
  )
}

fn duration(word: Str) -> Span {
  units.parse_duration(word) else fail mistake("{word} isn't a time, such as 250ms or 1.5s")
}

fn positive_duration(word: Str) -> Span {
  time = duration(word)
  if time == 0s { fail mistake("this time has to be at least 1us") }
  time
}

fn count(word: Str) -> Size {
  if word.to_int() is some(number) and number > 0 and Size.of(number) is some(size) { return size }
  fail mistake("{word} isn't a count from 1 to 2^56")
}
