# Reviews

## 2027-01-09, at eb9aa2e
Tried on the built program: about 23,000 random networks of 2 to 30 towers, with crashes, cuts, loss, slow
towers, narrow links, odd timings and both kinds of `relay-replies`, and 21,000 variations of the valley.
Also odd text, the largest and smallest numbers, runs of a day, 1,001 towers that lose their leader, and
`--capacity` against ordinary runs. Nothing panicked, no run took a minute, and README.md's sample figures
are right. Three bugs turned up, all in whether or when changes commit. "The valley" is scenarios/valley.txt.

### Bugs, worst first
**1. On narrow links, commits stop for hours though nothing has failed.** Give every link of the valley
4.8kbit, and keep the default timings:

    (sed -E 's/[0-9]+[kM]bit/4.8kbit/' scenarios/valley.txt; echo 'run 2h') | tmp/main --changes

- Right: commits go on, since all towers are up and can reach each other (NOTES.md, rule 6). The links
  suffice, for with `election 30s` or `retry 5s` relays commit all 2,500, as direct voting does here.
- Seen: relays commit 33, the last at 19.949s, with 14 elections won and 8,745 retries. With `run 24h`, the
  next commit is at 25,519s, seven hours later. So the report says that relays are hopeless on this network.
- It strikes direct voting too. Take 45 towers in a line, led from one end, with links of `9.6kbit 5ms`,
  `at 1s load 200 every 10ms` and `run 24h`. Direct voting commits nothing from 1,830s to 19,404s.
- README.md does say to raise `election` if a round can take longer, but not that commits can stop, and
  rule 6 has no such exception.

**2. With a long `retry`, one crashed tower of four stops commits for good.**

    towers a b c d
    link a b 10Mbit 5ms
    link b c 1Mbit 20ms
    link b d 10Mbit 5ms
    group a b d
    at 0s crash d
    retry 2m
    at 10s change ann 50Mbit
    run 24h

- Right: the change commits, since a, b and c are a majority, and are healthy and connected (rule 6).
- Seen: with relays it never does, though 412 elections are won. Direct voting commits it in 0.051s.
- README.md's "Limits" admits this, but rule 6 rules it out, and it isn't among NOTES.md's open questions.
  A cure may change old reports, which the `relay-replies` ticket forbade, so the owner should say which wins.

**3. In the valley, a minority that's cut off a second apart makes changes take over 1s.** Add:

    at 6s cut south s1
    at 6s cut south s2
    at 6s cut south s3
    at 6s cut east e2
    at 7s cut north n2
    at 19s mend south s1
    at 19s mend south s2
    at 19s mend south s3
    at 19s mend east e2
    at 19s mend north n2
    deadline 1s

- Right: README.md says of a minority that's cut off and returns, "In valley.txt, with relays, no change
  then takes over 1s", and none of its limits applies.
- Seen: the longest takes 1.319s, and 294 are late. hq keeps its place. Other such cuts reached 1.847s.
- With all the cuts at one moment, which is what the tests draw, 3,000 runs stayed within 1s. If that's
  all that the owner wants, only the sentence is wrong.

### Gaps for the owner to decide
These look deliberate, and all but the first two are in README.md's "Limits".

- **Should the summary's times show that changes never committed?** They cover only those that did. Crash two
  of three towers between two changes, and `longest time to commit` is 0.002s, though the second change waits
  for an hour. The outage table would say `unfinished`.
- **Should routes avoid a link that loses everything?** Join a, b and c in a triangle of equal links, with
  `loss 100%` from a to b, and crash c. Nothing commits in an hour, though c's radios offer a clean route.
- **Should a leader allow for a narrow backup link?** In the valley, add `link hq east 24kbit 8ms`,
  `at 0s cut hq north` and `run 2m`. Direct voting commits 497, with 32 retries. With that link alone it
  commits 977, with none. This flatters relays, and `--outages` makes just such cuts.
- **May a tower that catches up cost the leader its place, against rule 8?** Give the valley a 12kbit uplink
  and `run 5m`, and cut `north n1` from 5s to 60s. The direct run has a second election, and none without the cut.
- **Should `--capacity` warn of a short span?** With `deadline 1s`, the valley's capacity with relays is 3,048
  for `load 10 every 10ms`, 556 for 100, 292 for 2,500 and 270 for 60,000.
- **Should it warn that lower rates may fail?** With `loss 1%` on the uplink it reports 278, but 305 changes
  are late at 262.
- **Should a slow leader hand over?** With `at 0s slow hq 1s`, the valley commits 420 of 2,500.
