# Votes through relay towers

Simulates towers that replicate subscriber settings by Multi-Paxos. The leader sends each proposal
to one relay in each group, and the relay forwards it and returns the group's votes in a bundle.
Relays take turns in proportion to their link capacity, unless they're distant. They send partial bundles
when members are slow, and are bypassed when they fail or answer late. A tower that loses its leader polls
the others before it campaigns, so one that was merely cut off deposes nobody. Each scenario is run twice,
with relays and with direct voting, and the report compares committed changes and bytes per link. Given a
deadline, it can also find how much load the network can take, and which single outages make changes late.

    stet build
    tmp/main scenarios/valley.txt
    tmp/main scenarios/storm.txt --changes --settings --events

The first of those reports begins:

    19 towers, majority 10, 2,500 changes in 30s

                                 relayed     direct
    changes committed              2,500      2,450
    towers that have them all         19          1
    median time to commit         0.062s     2.045s
    longest time to commit        0.089s     4.651s
    bytes on hq's links          367,221  1,100,661

Further down, `last leader` names the tower that most recently won an election in each run, even if it
has since crashed or stepped down, or `-` if none has. The two runs needn't keep the same leader, and a
run looks quicker if a tower beyond the uplink has taken over.

`--changes` lists when each change committed. `--settings` and `--events` list the final settings
and what the towers did, in the run with relays. `--seed N` changes which messages are lost. With no
file, the scenario is read from standard input. The exit code is 1 for a mistake in the scenario, 2
for a bad option or an unreadable file, and 3 if the report couldn't be written.

## Scenarios

Each line is one of these. A `#` starts a comment if it begins its line or follows white space, and it's a mistake
right after a word. A line ends with a carriage return, a line feed, or both. Name a tower or a link before you use it.
Times take `us`, `ms`, `s`, `m` or `h`, and rates take `bit`, `kbit`, `Mbit` or `Gbit`.

| Line | Meaning |
|-|-|
| `towers hq a b` | Adds towers. The first one listed is the first to lead. |
| `link hq a 256kbit 8ms` | Links two towers, with that capacity and delay each way. It may end with `loss 2%`. |
| `group a b` | A group that shares a relay. Groups may overlap, and a tower in none is asked directly. |
| `at 1s change ann 50Mbit` | Changes a subscriber's setting. |
| `at 1s load 500 every 10ms` | Makes up a stream of changes. |
| `at 5s crash a`, `at 9s restart a` | Stops a tower voting and relaying, or starts it again. |
| `at 5s cut hq a`, `at 9s mend hq a` | Takes a link down, or brings it back. |
| `at 5s slow a 300ms` | Delays all that a tower receives. `0s` ends that. |

These lines set the rest, and are shown with their defaults.

| Line | Meaning |
|-|-|
| `run 30s` | How long to simulate. |
| `batch 16` | The most changes in one proposal. |
| `relay-wait 100ms` | How long a relay waits before it sends a partial bundle. |
| `relay-replies many` | Whether a relay goes on to forward its stragglers' votes. With `one`, it drops them. |
| `retry 500ms` | The least that a leader waits to ask again, once the links have had time to carry its request. Raise it if a run with no faults or loss has retries. |
| `heartbeat 500ms` | How long a leader stays idle. |
| `election 4s` | How long towers wait for a quiet leader. They wait longer once commits are slower than this, as far as narrow links or a long `retry` call for. Raise it to save those first elections. |

## Checking against a deadline

The line `deadline 1s` gives each change that long to commit, from when it's made, and the summary then
counts the `changes late`. One that never commits is late. The run has to last until the deadline of
each change in it. Late changes don't alter the exit code.

**`--capacity`** finds how many changes a second each kind of voting can carry with none late. The scenario
needs a deadline, exactly one `load`, and a run that lasts a deadline past the load's span, which is its
count times its interval. Each trial fills that span at a whole rate from 1 to 10,000, and keeps the faults,
the other changes and the seed. The table has a rate that passes while the next fails, `0` if rate 1 fails,
or `10,000+`. Beside it are that trial's load, which you can put in the scenario to rerun it, and its
busiest link. For valley.txt with `deadline 1s`:

    voting   changes per second  trial                    busiest link   busy
    relayed                 292  load 7302 every 3424us   hq > north    49.5%
    direct                   86  load 2151 every 11627us  hq > north    86.4%

**`--outages TIME`** reruns the scenario once for each single outage: a `crash` of each tower, a `cut` of each
link, and the loss of each `site`, which crashes the tower and cuts all its links. It needs a deadline, and
a time before the end of the run. The outage begins then, after any fault at that moment, and lasts to the
end, so the scenario's later restarts and mends of what it took are left out. The worst come first, by late
changes with relays and then with direct voting. For the same valley at `10s`, the table begins:

    outage           together  majority  relayed late  longest  direct late     longest
    site north             12       yes           680   6.910s          935      7.986s
    crash hq               18       yes           392   4.494s          673      5.684s

`together` is the most running towers that can reach each other at the end, and `majority` says whether
that's a majority of all towers. `longest` is the longest time to commit, `unfinished` if some change didn't
commit, or `-` if there are no changes. The report's other sections describe the scenario as written.

## Replying once

After a partial bundle, a relay normally goes on forwarding its slow members' votes. With `relay-replies one`,
it sends one bundle for a request, when its last member has voted or `relay-wait` is up, and drops later votes.
That goes for polls, campaigns, changes and heartbeats, and for the reruns of `--capacity` and `--outages`.
**Rejections are still passed on,** at any time. If there are several such lines, the last counts.

**The cost is that a commit that needs a slow member may have to wait for a retry,** and often for the second,
which is the first to ask the missing towers directly. Each retry takes at least `retry`, and the wait grows to
half of `election`. A member is slow here if its vote misses `relay-wait` for any reason, even a narrow or long
link. Elections take longer in the same way, and such long rounds can cost a leader its place. So set
`relay-wait` to cover the members that a majority needs. For valley.txt, with members slow by 300ms:

| Slow members | Setting | Bytes on `north > hq` | Changes committed |
|-|-|-:|-:|
| n4 n5 e4 e5 s4 s5 | `many` | 91,127 | 2,500 |
| | `one` | 31,287 | 2,500 |
| Those and n3 e3 s2 s3, so every commit needs one | `many` | 67,518 | 1,327 |
| | `one` | 4,490 | 161 |
| | `one`, with `relay-wait 350ms` | 15,050 | 1,200 |

## Slow relays

**A relay is slow if its answer takes more than 1.25 times `relay-wait`, on top of the time that the links
need.** One that waits on a dead member answers after `relay-wait`, so it isn't slow. A slow relay gets no
turns, unless the rest of its group is at least half as late. It sits out for twice `retry`, and then gets
its turns back when its vote as a member arrives in time.

## Distant relays

**A tower is distant if its delay from the leader is over 25ms more than 1.25 times that of the nearest tower
in its group that's answering.** It then counts as a slow relay, late by its extra round trip. So it still votes,
but it only relays when the nearer towers have failed or are slow too. A tower's delay is the sum of the links'
delays on its route. With `relay-replies one`, a near relay drops the votes of members that are too far for
`relay-wait`, so set that to cover them if a majority needs them.

## A long retry

If `retry` is 7.5 times `election` or more, the towers would give up on a leader long before it bypassed a
failed relay. So once nothing has committed for 16 election times, the next leader **skips its relays** and asks
every tower directly, for as long as it leads. The relayed run's bytes are then those of direct voting.

## Limits

- **A slow leader doesn't hand over.** If its rounds finish before the others give up on it, it keeps its
  place and commits go at its pace. A slow tower can also win an election after a crash or an outage.
- **A leader only estimates when its request has been carried.** It knows the scenario's links, the
  routes with no link cut, and its own requests. So retries can still come early if a cut moves a route onto
  a narrower link, or if votes or missed batches hold things up for longer than `retry`. They back off once
  a round outlasts `election`, so they slow commits but don't stop them. Raise `retry` to avoid them.
- **A leader doesn't wait for a link that a majority can do without,** once a request would take over half
  of `election` to carry. Otherwise one hopeless link could keep it from bypassing a failed relay. Its
  retries then leave out the towers beyond that link, until it has had time to carry its share. If the link falls
  16 election times behind, new requests leave them out for a while too. Should a majority then need it,
  commits may pause for about twice that. The leader can't see such a queue on a detour around a cut, and there
  the pause can be long. After an hour's load over a 2400bit backup link, a change took 95 minutes.
- **After a long outage, commits may take a while to resume.** Towers back off to what their links could need,
  counting any narrow backup link as in use, or to a long `retry`. On fast links with the default timings,
  they still ask every 2s.
- **A returning tower can still unseat the leader in two ways.** It may have been cut off in mid-campaign,
  after a majority really had lost the leader, and a leader always heeds its rejection. Or the batches
  that it missed may delay the leader's requests too long. `election` has to leave room for a round and
  one fetch of eight batches.
- **Rates below a reported capacity may still fail.** The search tries only some of them. Under loss or
  faults, whether a change is late depends on just when it's made, and on the seed.
- **A short span flatters the capacity.** A backlog may clear within the deadline after a short load, and
  grow without end under a long one at the same rate. Make the span many times the deadline.

## What's proved, and what's tested

**No proof says that anything does commit,** or that a run finishes without a panic.
Reading the scenario, and working out and printing the report's tables, are only tested.

These are proved of the towers' rules, for any number of towers and any groups, however messages
are delayed, reordered, repeated or lost, and however towers crash and restart. Towers are taken to
be honest, and to keep their promises, votes and ledger (their committed changes) through a crash.

- **A vote counts once.** The count is the number of different towers that have voted, and
  hearing the same votes again changes nothing (src/tally.stet).
- **Nothing commits without a majority.** If any tower has committed a batch, more than half of all
  towers hold a vote for that very batch (src/cluster.stet).
- **Towers agree.** No two towers commit different batches at the same place in their ledgers, and none
  takes one back (src/cluster.stet).
- **A relay never hides a rejection.** It sends a member's rejection to the leader at once and
  unchanged, and answers with its own if it has promised a higher ballot. A leader that hears of a
  higher ballot that way stops leading (src/tower.stet and src/cluster.stet). That the simulated network
  then carries the rejection is only tested, and a cut or lossy link may still lose it.
- **With `relay-replies one`, a relay never sends a second bundle for a request.** A retry that comes after
  the bundle is a new request, and may get its own (src/tower.stet and src/relay.stet). That the scenario's
  setting reaches the towers, and that each bundle does go out, on time and with the right votes, are only
  tested.
- **A poll binds nobody.** Receiving one changes no tower's promise or votes, and doesn't end a campaign or a
  leader's term (src/tower.stet). When a tower backs a poll, and that it waits for a majority's backing
  before it campaigns, are only tested.

These are proved of every simulated run, for any scenario and seed, including the reruns of `--capacity`
and `--outages` (src/simulation.stet).

- **Each change commits at most once, and in order.** A run lists its changes by the time when they're made,
  with every `change` line up to its end (src/office.stet). Each ledger holds the start of that list, with
  none skipped, repeated or made up. Which changes a `load` adds to the list, and the order of changes that
  are made at the same time, are only tested.
- **The count of committed changes is true.** It's the number of changes in the longest ledger. No
  change's commit time is before it was made, or before an earlier change's. The exact times are only
  tested.
- **No link carries more than its capacity.** In each direction, the bytes fit in the link's rate
  times the length of the run, whatever is cut or mended. Each message also waits for those ahead of
  it, and nothing shortens a queue (src/network.stet). The exact byte counts are only tested.
- **A crashed tower doesn't vote, act as a relay, lead or learn.** Its state stays as it is until it
  restarts, even if it's also slow. Its radios still route other towers' messages, so cut its links too
  if the whole site is down.
- **A fault strikes only what it names.** It sets whether that one tower is up or how slow it is, or
  whether that one link is cut, and nothing else changes those. A message that reaches the end of a cut
  link is marked as lost, and its bytes aren't counted. That each fault comes at the scenario's time, that
  a lost message goes no further, that a slow tower is late by just its delay, and that a restart ends a
  tower's lead are only tested.

These are proved of the checks against a deadline. **They take a run's commit times, and the changes that its
`load` makes, on trust,** since those are only tested.

- **The count of late changes is true,** and includes every change that never committed. An outage's longest
  time is that of its slowest change, and is `unfinished` just when one didn't commit (src/lateness.stet).
- **No change is late at a reported capacity,** in a run of the scenario with that trial's load. Some change
  is late at the next rate, unless the capacity is `10,000+`, and it's 0 just when rate 1 fails. A trial's
  load is at least as fast as its rate, and fills the span of the scenario's load (src/capacity.stet). Nothing
  is proved of lower rates, which may fail.
- **An outage adds only its own faults, and drops only the later restarts and mends of what it took**
  (src/outages.stet). The order of faults at one moment is only tested. So is that each outage is run, from
  the time that you gave, and gets its own row.

The rest is only tested, with `relay-replies many` unless it says otherwise. The first six are tested with
`one` too, but not in valley.txt, and not that the leader keeps its place when relays crash.

- **Commits go on while a majority can reach each other.** The tests draw lines, rings, stars, trees
  and meshes of up to nine towers, with separate or overlapping groups. In one, a minority is crashed,
  slow or cut off for good, and in another any number of towers are slow, by up to 150s. Those links
  have capacity to spare and lose nothing. Progress despite loss is tested on one network of nine
  towers, and on a hostile one of up to six. A script runs 1,001 towers with failed relays.
- **Narrow links don't stop commits.** The tests draw those networks with links as narrow as 300bit, a crashed
  minority and a cut. They allow eight times what the narrowest link needs to carry each change to every tower.
  A link that's needed after half an hour's overload holds commits up for under five minutes.
- **No ratio of `retry` to `election` stops commits.** The tests draw a `retry` from 10ms to a day, with a crashed
  minority, slow towers and cuts that mend. Every change commits within 15 minutes.
- **Slow members and failed relays don't unseat a healthy leader.** On those drawn networks, a minority
  of followers crash, or turn slow by 1s to 20s. With slow ones, commits keep at least 80% of the pace
  that they have when the same towers crash.
- **A minority that's cut off and returns doesn't unseat the leader,** and catches up. The tests draw such
  cuts on those networks. In valley.txt, with relays, no change then takes over 1s, if the cuts come at one
  moment. REVIEWS.md has a case with cuts a second apart, in which some do.
  "Limits" has the exceptions.
- **A tower catches up in proportion to what it missed.** The tests draw one that returns to a link of 4.8kbit
  to 64kbit, and allow 30s more than five times what the link needs for its changes.
- **Slow relays cost little more than dead ones.** In valley.txt, with any two hubs slow by up to 10s, at
  least 2,400 changes commit.
- **Distant towers cost no more than dead ones.** In valley.txt, with any minority of the members at delays of
  50ms to 600ms, no change takes over 1s. This is tested with `one` too.
- **No retry comes before each link has had time to carry its share of the request.** The tests draw
  those networks with narrow links anywhere, no faults, and rounds that fit in half the election timeout.
- **A trial's or an outage's row matches an ordinary report** of the edited scenario. The tests compare them
  on one lossy network, with drawn seeds, and outages with `relay-replies one` too.
- That relays lose no votes with `relay-replies many`, how they rotate and are bypassed, that messages take the quickest route,
  and the reading of scenarios.

## The code

src/tower.stet has the rules that each node follows, and is the place to start. Its roles are in
acceptor, relay, poll, leader and ledger, and tally decides what a majority is. rotation and dispatcher
choose relays, forecast says how long the links will take, and timers says how long to wait. cluster holds the towers and their
messages, and simulation drives it over network, taking events from agenda. history holds the argument
for agreement, and journal the one for order. Those two and src/proofs/ are never run.
capacity and outages rerun altered scenarios, and lateness judges each run against the deadline.
src/layouts.tests draws networks and faults for the tests, src/valley.tests varies valley.txt, and
src/progress.tests tries narrow links and odd timings.
