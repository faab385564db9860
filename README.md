# Votes through relay towers

A wireless internet provider keeps its subscribers' settings on every tower, and the towers agree on each
change by Multi-Paxos. The leader's uplink is too narrow for a separate conversation with each of them. So the
leader sends a proposal to one relay in each group, which forwards it and returns the group's votes in a bundle.
Relays take turns, and those that fail, answer late or are far away are passed over.

This program simulates such a network, so that you can see what relays would save on yours. It runs a scenario
twice, with relays and with direct voting, and compares the committed changes and the bytes on each link.

## Running it

    stet build
    tmp/main scenarios/valley.txt

The report begins like this, and goes on to elections, retries and a row for each link:

    19 towers, majority 10, 2,500 changes in 30s

                                 relayed     direct
    changes committed              2,500      2,450
    towers that have them all         19          1
    median time to commit         0.062s     2.045s
    longest time to commit        0.089s     4.651s
    bytes on hq's links          367,221  1,100,661

Check its `last leader` row, since a run looks quicker if a tower beyond the uplink has taken over.

`--changes` lists when each change committed. `--settings` and `--events` list the final settings and what the
towers did, in the run with relays. `--seed N` changes which messages are lost. This scenario has plenty to list:

    tmp/main scenarios/storm.txt --changes --settings --events

With no file, the scenario is read from standard input. The exit code is 1 for a mistake in the scenario, 2 for
a bad option or an unreadable file, and 3 if the report couldn't be written.

## Writing a scenario

Each line is one of these, and has to come after the towers and links that it names. A `#` starts a comment if
it begins its line or follows white space. Times take `us`, `ms`, `s`, `m` or `h`, and rates take `bit`, `kbit`,
`Mbit` or `Gbit`.

| Line | Meaning |
|-|-|
| `towers hq a b` | Adds towers. The first one listed is the first to lead. |
| `link hq a 256kbit 8ms` | Links two towers, with that capacity and delay each way. It may end with `loss 2%`. |
| `group a b` | Makes a group that shares a relay. Groups may overlap, and a tower in none is asked directly. |
| `at 1s change ann 50Mbit` | Changes a subscriber's setting. |
| `at 1s load 500 every 10ms` | Makes up a stream of changes. |
| `at 5s crash a`, `at 9s restart a` | Stops a tower voting and relaying, or starts it again. Its radios still route, so cut its links too if the whole site is down. |
| `at 5s cut hq a`, `at 9s mend hq a` | Takes a link down, or brings it back. |
| `at 5s slow a 300ms` | Delays all that a tower receives. `0s` ends that. |
| `deadline 1s` | Counts a change as late if it takes longer than this, or never commits. |

These lines set the rest, and are shown with their defaults.

| Line | Meaning |
|-|-|
| `run 30s` | How long to simulate. It has to reach each change's deadline. |
| `batch 16` | The most changes in one proposal. |
| `relay-wait 100ms` | How long a relay waits before it sends a partial bundle. |
| `relay-replies many` | Whether a relay goes on to forward its stragglers' votes. With `one`, it drops them. |
| `retry 500ms` | The least that a leader waits to ask again, once the links have had time to carry its request. Raise it if a run with no faults or loss has retries. |
| `heartbeat 500ms` | How long a leader stays idle. |
| `election 4s` | How long towers wait for a quiet leader. They wait longer once commits are slower than this, so raise it to save those first elections. |

`relay-replies one` saves bytes, but a commit that needs a slow or distant member then waits for retries, and
such long rounds can cost a leader its place. So set `relay-wait` to cover the members that a majority needs.

## Finding the capacity

`--capacity` finds how many changes a second each kind of voting can carry with none late. The scenario needs a
deadline and exactly one `load`. Each trial fills that load's span, which is its count times its interval, and
the run has to last a deadline past its end.

    (cat scenarios/valley.txt; echo 'deadline 1s') | tmp/main --capacity

The report ends with a rate that passes while the next fails. To rerun that trial, put its load in the scenario.

    voting   changes per second  trial                    busiest link   busy
    relayed                 292  load 7302 every 3424us   hq > north    49.5%
    direct                   86  load 2151 every 11627us  hq > north    86.4%

## Finding the worst outages

`--outages TIME` reruns the scenario with each single outage, from that time to the end. It tries a `crash` of
each tower, a `cut` of each link, and the loss of each `site`, which is a tower with all its links. It needs a
deadline too.

    (cat scenarios/valley.txt; echo 'deadline 1s') | tmp/main --outages 10s

The report ends with a table that has the worst first. `together` is the most running towers that can reach
each other at the end, and `longest` is the longest time to commit.

    outage           together  majority  relayed late  longest  direct late     longest
    site north             12       yes           680   6.910s          935      7.986s
    crash hq               18       yes           392   4.494s          673      5.684s

## What's proved

**No proof says that anything does commit,** or that a run finishes without a panic.

These are proved of the towers' rules, for any towers and groups, however messages are delayed, reordered,
repeated or lost, and however towers crash and restart. Towers are taken to be honest, and to keep their
promises, votes and ledger of committed changes through a crash.

- **A vote counts once,** however often it's heard.
- **Nothing commits without a majority.** More than half of all towers hold a vote for each committed batch.
- **Towers agree.** No two commit different batches at the same place in their ledgers, and none takes one back.
- **A relay never hides a rejection.** It sends it on at once, and a leader that hears of a higher ballot that
  way stops leading. That the network then carries it is only tested, and a cut or lossy link may lose it.
- **With `relay-replies one`, a relay never sends a second bundle for a request.** That the setting reaches the
  towers, and that the first bundle goes out on time and with the right votes, are only tested.
- **A poll binds nobody.** A tower polls the others before it campaigns, and that changes no promise or vote,
  and ends no campaign or leader's term. When towers back a poll, and that a poller waits for them, are only tested.

These are proved of every simulated run, for any scenario and seed.

- **Each change commits at most once, and in the order of its time,** with none skipped or made up. Which changes
  a `load` makes, and the order of those at the same time, are only tested.
- **The count of committed changes is true,** and none commits before it's made. The exact times are only tested.
- **No link carries more than its capacity.** The exact byte counts are only tested.
- **A crashed tower doesn't vote, relay, lead or learn, and a fault strikes only what it names.** That faults come
  on time, that a lost message goes no further, that a slow tower is late by just its delay, and that a restart
  ends a tower's lead are only tested.

These are proved of the checks against a deadline, which take a run's commit times and loads on trust.

- **The count of late changes is true,** and so is an outage's longest time.
- **No change is late at a reported capacity,** and some change is late at the next rate, unless it's `10,000+`.
- **An outage adds only its own faults, and drops only the later repairs of what it took.** The order of faults at
  one moment is only tested, and so is that each outage is run from your time and gets its row.

## What's only tested

Most of these tests draw lines, rings, stars, trees and meshes of up to nine towers, and a script runs 1,001
towers. "The valley" is scenarios/valley.txt. These are tested with both settings of `relay-replies`:

- Commits go on while a majority can reach each other, despite crashes, cuts, towers that are slow by up to 150s,
  links as narrow as 300bit, and any `retry` from 10ms to a day. Loss is tried only on two small networks.
- A minority of followers that's slow by up to 20s, or is cut off and returns, doesn't unseat the leader. With slow
  ones, commits keep at least 80% of the pace that they have when the same towers crash.
- A tower that returns catches up, within 30s more than five times what its link needs.
- In the valley, with any minority of the members at delays of up to 600ms, no change takes over 1s.
- An outage's row matches an ordinary report of the edited scenario.

These are tested only with the default, `relay-replies many`:

- The leader keeps its place when its strongest relays crash together.
- In the valley, no change takes over 1s when a minority is cut off at one moment, and at least 2,400 changes
  commit when two hubs are slow.
- With no faults, no retry comes before each link that the leader waits for has had time to carry its share.
- A capacity matches ordinary reports of its trial and the next.
- Relays lose no votes.

How relays take turns, how routes are chosen, reading a scenario and printing the report are only tested too.

## Limits

Commits can be slower than you'd expect:

- A slow leader doesn't hand over, so commits go at its pace.
- A relay waits for a dead member in every round.
- Routes ignore loss, and a `heartbeat` longer than `election` causes elections.
- Cuts a second apart can make a change in the valley take over 1s.
- A leader only estimates when its request has been carried, so retries can come early. Raise `retry` to avoid them.
- If `retry` is 7.5 times `election` or more, towers give up on a leader before it can bypass a failed relay. Once
  nothing has committed for 16 election times, the next leader skips relays, and its bytes are those of direct voting.
- When a majority comes to need a link that has fallen far behind, commits may pause for about 32 election times.
  The leader can't see such a queue on a detour around a cut, and there the pause can be long. After an hour's load
  over a 2400bit backup link, a change took 95 minutes.
- After a long outage, commits may take a while to resume if any link is narrow or `retry` is long.
- A returning tower can unseat the leader if it was cut off in mid-campaign, or if the batches that it missed hold
  up the leader's requests. `election` has to leave room for a round and a fetch of eight batches.

The figures can mislead:

- The summary's times cover only the changes that committed.
- Rates below a reported capacity may still fail, under loss or faults.
- A short span flatters the capacity, so make it many times the deadline. But a long span on fast links can take
  gigabytes of memory.
- `--capacity` finds its busiest link over the whole run, so idle heartbeats can decide it.
- `--outages` at a time after the last commit shows nothing late, even without a majority.

## The code

NOTES.md has the rules that must always hold, and the finer ones that this page leaves out.

Start with src/tower.stet, which has the rules that each node follows. Its roles are in acceptor, relay, poll,
leader and ledger, and tally says what a majority is. dispatcher sends a leader's requests, with the help of
rotation, forecast, holds and retry_timer. The other waits are in election_timer, catch_up and long_retry.
cluster holds the towers, and simulation drives it over network. capacity and outages rerun altered scenarios.
history, journal and src/proofs/ hold the arguments for agreement and order, and are never run.

A module's tests are beside it. src/runs/ tests whole runs, and src/reports/ checks whole reports, both by
subject. `stet prove` checks the claims, and `stet test --scripts` runs the tests.
