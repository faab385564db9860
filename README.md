# Votes through relay towers

Simulates towers that replicate subscriber settings by Multi-Paxos. The leader sends each proposal
to one relay in each group, and the relay forwards it and returns the group's votes in a bundle.
Relays take turns in proportion to their link capacity, send partial bundles when members are slow,
and are bypassed when they fail. Each scenario is run twice, with relays and with direct voting, and
the report compares committed changes and bytes per link.

    stet build
    tmp/main scenarios/valley.txt
    tmp/main scenarios/storm.txt --changes --settings --events

The first of those reports begins:

    19 towers, majority 10, 2,500 changes in 30s

                                 relayed     direct
    changes committed              2,500      2,450
    towers that have them all         19          1
    median time to commit         0.062s     2.045s
    longest time to commit        0.089s     4.651s
    bytes on hq's links          367,221  1,100,661

`--changes` lists when each change committed. `--settings` and `--events` list the final settings
and what the towers did, in the run with relays. `--seed N` changes which messages are lost. With no
file, the scenario is read from standard input. The exit code is 1 for a mistake in the scenario, 2
for a bad option or an unreadable file, and 3 if the report couldn't be written.

## Scenarios

Each line is one of these, and `#` starts a comment. Name a tower or a link before you use it.
Times take `us`, `ms`, `s`, `m` or `h`, and rates take `bit`, `kbit`, `Mbit` or `Gbit`.

| Line | Meaning |
|-|-|
| `towers hq a b` | Adds towers. The first one listed is the first to lead. |
| `link hq a 256kbit 8ms` | Links two towers, with that capacity and delay each way. It may end with `loss 2%`. |
| `group a b` | A group that shares a relay. Groups may overlap, and a tower in none is asked directly. |
| `at 1s change ann 50Mbit` | Changes a subscriber's setting. |
| `at 1s load 500 every 10ms` | Makes up a stream of changes. |
| `at 5s crash a`, `at 9s restart a` | Stops a tower voting and relaying, or starts it again. |
| `at 5s cut hq a`, `at 9s mend hq a` | Takes a link down, or brings it back. |
| `at 5s slow a 300ms` | Delays all that a tower receives. `0s` ends that. |

These lines set the rest, and are shown with their defaults.

| Line | Meaning |
|-|-|
| `run 30s` | How long to simulate. |
| `batch 16` | The most changes in one proposal. |
| `relay-wait 100ms` | How long a relay waits before it sends a partial bundle. |
| `retry 500ms` | The least that a leader waits before it asks again. |
| `heartbeat 500ms` | How long a leader stays idle. |
| `election 4s` | How long towers wait for a quiet leader. Raise it if a round can take longer than this. |

## What's proved, and what's tested

These are proved of the code that runs, for any number of towers and any groups, however messages
are delayed, reordered, repeated or lost, and however towers crash and restart. Towers are taken to
be honest, and to keep their promises, votes and ledger through a crash.

- **A vote counts once.** A tally's count is the number of different towers that have voted, and
  hearing the same votes again changes nothing (src/tally.stet).
- **Nothing commits without a majority.** If any tower has committed a batch, more than half of all
  towers hold a vote for that very batch (src/cluster.stet).
- **A relay never hides a rejection.** It sends a member's rejection to the leader at once and
  unchanged, and answers with its own if it has promised a higher ballot. A leader that hears of a
  higher ballot that way stops leading (src/tower.stet). The network may still lose the message.
- **Towers agree.** No two towers commit different batches in the same slot, and none takes one back
  (src/cluster.stet).

These are only tested: that commits go on while a majority can reach each other, that each change
commits once and in order, that relays lose no votes, how relays rotate and are bypassed, that links
keep to their capacity, and the reading of scenarios and the figures in the report. The tests include
a hostile network, random failures and a run of 1,001 towers.

## The code

src/tower.stet has the rules that each node follows, and is the place to start. Its roles are in
acceptor, relay, leader and ledger, and tally decides what a majority is. rotation and dispatcher
choose relays. cluster holds the towers and their messages, and simulation drives it over network.
history and src/proofs/ hold the argument for agreement, and are never run.
