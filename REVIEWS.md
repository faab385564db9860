# Reviews

## 2027-01-09, at eb9aa2e
Tried on the built program: about 23,000 random networks of 2 to 30 towers, with crashes, cuts, loss, slow
towers, narrow links, odd timings and both kinds of `relay-replies`, and 21,000 variations of the valley.
Also odd text, the largest and smallest numbers, runs of a day, 1,001 towers that lose their leader, and
`--capacity` against ordinary runs. Nothing panicked, no run took a minute, and README.md's sample figures
are right. Three bugs turned up, all in whether or when changes commit. "The valley" is scenarios/valley.txt.

### Bugs, worst first
**1. On narrow links, commits stop for hours though nothing has failed.** Give every link of the valley
4.8kbit, and keep the default timings:

    (sed -E 's/[0-9]+[kM]bit/4.8kbit/' scenarios/valley.txt; echo 'run 2h') | tmp/main --changes

- Right: commits go on, since all towers are up and can reach each other (NOTES.md, rule 6). The links
  suffice, for with `election 30s` or `retry 5s` relays commit all 2,500, as direct voting does here.
- Seen: relays commit 33, the last at 19.949s, with 14 elections won and 8,745 retries. With `run 24h`, the
  next commit is at 25,519s, seven hours later. So the report says that relays are hopeless on this network.
- It strikes direct voting too. Take 45 towers in a line, led from one end, with links of `9.6kbit 5ms`,
  `at 1s load 200 every 10ms` and `run 24h`. Direct voting commits nothing from 1,830s to 19,404s.
- README.md does say to raise `election` if a round can take longer, but not that commits can stop, and
  rule 6 has no such exception.

**2. With a long `retry`, one crashed tower of four stops commits for good.**

    towers a b c d
    link a b 10Mbit 5ms
    link b c 1Mbit 20ms
    link b d 10Mbit 5ms
    group a b d
    at 0s crash d
    retry 2m
    at 10s change ann 50Mbit
    run 24h

- Right: the change commits, since a, b and c are a majority, and are healthy and connected (rule 6).
- Seen: with relays it never does, though 412 elections are won. Direct voting commits it in 0.051s.
- README.md's "Limits" admits this, but rule 6 rules it out, and it isn't among NOTES.md's open questions.
  A cure may change old reports, which the `relay-replies` ticket forbade, so the owner should say which wins.

**3. In the valley, a minority that's cut off a second apart makes changes take over 1s.** Add:

    at 6s cut south s1
    at 6s cut south s2
    at 6s cut south s3
    at 6s cut east e2
    at 7s cut north n2
    at 19s mend south s1
    at 19s mend south s2
    at 19s mend south s3
    at 19s mend east e2
    at 19s mend north n2
    deadline 1s

- Right: README.md says of a minority that's cut off and returns, "In valley.txt, with relays, no change
  then takes over 1s", and none of its limits applies.
- Seen: the longest takes 1.319s, and 294 are late. hq keeps its place. Other such cuts reached 1.847s.
- With all the cuts at one moment, which is what the tests draw, 3,000 runs stayed within 1s. If that's
  all that the owner wants, only the sentence is wrong.

### Gaps for the owner to decide
These look deliberate, and all but the first two are in README.md's "Limits".

- **Should the summary's times show that changes never committed?** They cover only those that did. Crash two
  of three towers between two changes, and `longest time to commit` is 0.002s, though the second change waits
  for an hour. The outage table would say `unfinished`.
- **Should routes avoid a link that loses everything?** Join a, b and c in a triangle of equal links, with
  `loss 100%` from a to b, and crash c. Nothing commits in an hour, though c's radios offer a clean route.
- **Should a leader allow for a narrow backup link?** In the valley, add `link hq east 24kbit 8ms`,
  `at 0s cut hq north` and `run 2m`. Direct voting commits 497, with 32 retries. With that link alone it
  commits 977, with none. This flatters relays, and `--outages` makes just such cuts.
- **May a tower that catches up cost the leader its place, against rule 8?** Give the valley a 12kbit uplink
  and `run 5m`, and cut `north n1` from 5s to 60s. The direct run has a second election, and none without the cut.
- **Should `--capacity` warn of a short span?** With `deadline 1s`, the valley's capacity with relays is 3,048
  for `load 10 every 10ms`, 556 for 100, 292 for 2,500 and 270 for 60,000.
- **Should it warn that lower rates may fail?** With `loss 1%` on the uplink it reports 278, but 305 changes
  are late at 262.
- **Should a slow leader hand over?** With `at 0s slow hq 1s`, the valley commits 420 of 2,500.

## 2027-01-09, at a74d31b
A second look at the same code, where the review above didn't look: towers that catch up, `--outages`, far and
lossy relays, the command line, and time and memory. One new bug turned up. Those above are still open.

- On 1,000 random networks, each outage's row matched an ordinary run, and a separate count of `together`.
- On 1,000 more, reports without `relay-replies` matched those of the program before that ticket, byte for
  byte. The 21 given cases pass too.
- I drew 4,000 networks with minorities that are cut off and return, often repeatedly, and skipped those whose
  leader changed even without cuts. Three lost their leader. All had 280ms links, and in each the majority
  seems to have stopped hearing the leader promptly, so I don't count them against rule 8.
- Nothing panicked on a file that's cut short, doubled or reached by a link, the report as input, a full disk,
  control characters, a million `change` lines, a full mesh of 300 towers, or 1,001 towers with a flapping link.

### Bug
**A tower that restarts behind a busy narrow link takes 11 hours to catch up, where minutes would do.**

    towers hq a b
    link hq a 10Mbit 2ms
    link a b 9.6kbit 2ms
    group a b
    at 0s crash b
    at 1s load 20000 every 5ms
    at 200s restart b
    run 11h

- Right: all three towers have every change within about 11 minutes. The changes are only about 420,000 bytes,
  the last commits at 132s, and nothing fails after 200s. With `retry 5s`, b has them by 640s, and `a > b` has
  carried 757,547 bytes. README.md says that a minority that returns catches up, and none of its limits warns
  of this.
- Seen: with relays, only 2 towers have them all after 11 hours, and b needs a few minutes more. `a > b` is
  100.0% busy with 47,517,724 bytes, against 5,812,348 for direct voting, in which b has caught up by 26m.
  So the report's comparison of bytes is wrong by far, and gives no sign of why.
- It comes on suddenly. After its restart, b needs 3 minutes for a load of 10,000, 34 minutes for 11,000 and
  5 hours for 15,000.
- It holds up commits too. Add `at 1h crash hq` and `at 1h change ann 50Mbit`. That change takes 1,396s with
  relays and 4.7s with direct voting, though a and b are a majority, and healthy and connected (rule 6).
- It strikes the valley. Give n5's link 9.6kbit, make the load 30,000, crash n5 at 0s and restart it at 310s.
  With relays, n5 is still behind after 19 hours and 82,078,756 bytes. With direct voting it takes under
  10 minutes.
- The link needn't be busy if batches are larger. In the first scenario, use `batch 64`, a change every 2ms, and
  a restart at 20m. Then b needs 83 minutes, and under 6 with `batch 16`.

### Gaps for the owner to decide
- **Should a distant tower keep its turns as a relay?** In the valley, give the links to n1, n2, e1, e2, s1 and s2
  a delay of 280ms, as by satellite. Relays commit 1,025 of 2,500, and direct voting 2,438. If those six crash,
  or are slow by 560ms, relays commit all 2,500. README.md's rule for slow relays excuses a link's delay.
- **Should a relay wait for a long-dead member in every round?** Join hq, a and b in a line of `10Mbit 2ms`
  links, with `group a b`, b crashed at 0s, `at 1s load 5000 every 2ms` and `deadline 1s`. `--capacity` gives
  163 with relays and 4,048 with direct voting, though hq and a are a majority.
- **Should `--outages` refuse a time after the last change?** Every row then has 0 late, even one that loses
  the majority. Link b and c to a, and use `at 1s change x y`, `deadline 1s` and `--outages 2s`: `site a` shows
  `no`, `0` and `0.005s`.
- **Should `--capacity` find its busiest link over the load's span?** It uses the whole run, so idle heartbeats
  can decide it. With `deadline 1s` and `run 1h`, the valley's direct row names `north > hq` at 6.4%. With
  `run 30s`, the same trial names `hq > north` at 86.4%, which is the real bottleneck.
- **Should `--capacity` limit a long span?** README.md advises a long one, but on fast links a trial holds 10,000
  changes for each second of it. On three towers with `100Mbit 0.2ms` links, `load 600 every 1s` takes 35s and
  1.4 GB. I stopped `load 3600 every 1s` at 6 GB.
- **Should a `heartbeat` longer than `election` be a mistake?** With `heartbeat 10s` and `run 10m`, the valley
  has 81 elections, though nothing fails.
- **Should `#` inside a word start a comment?** `at 1s change ann plan#2` commits the setting `plan`, and
  `towers mast#1 mast#2 mast#3` makes one tower, both without warning.
