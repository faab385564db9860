# Notes

## Rules that must always hold
1. A tower's vote counts once, even when it arrives through several relays.
2. Nothing commits without a majority of all towers, however they're grouped, and however many are down
   or an outage takes.
3. A relay never hides a rejection that carries a higher ballot number, and a leader that hears one
   stops leading.
4. No two towers ever disagree about a committed change, and none takes one back.
5. Each change commits once, in the order in which it was made.
6. While a majority of towers can reach each other, slow members and failed relays don't stop commits.
   Nor do narrow links or a slow leader, though commits may go at their pace. Nor does any ratio of `retry`
   to `election`, under either kind of `relay-replies`. A queue on a detour that the leader can't see counts
   as the link's pace.
7. No link is reported to carry more than its capacity allows.
8. A minority of followers that's cut off, and later returns, never unseats a leader that a majority still
   hears promptly. But rule 3 comes first, so the rejection of one that was cut off in mid-campaign does.
9. Every figure for a trial or an outage is what an ordinary run of that altered scenario gives, with the
   same seed.
10. No change is late at a reported capacity, and a change that never commits is never counted as on time.
11. With `relay-replies one`, a relay never sends a second bundle for a request, in any kind of round. A
    rejection (rule 3) isn't a bundle, and is still passed on.
12. A tower that returns to a link with room to spare catches up in a time that's in proportion to what it
    missed.
13. No word of a scenario is dropped, unless it's in a comment.

## Other rules that a user would notice

### Scenarios and reports
- A line ends with a carriage return, a line feed, or both. A `#` right after a word is a mistake. If a setting is
  given twice, the last line counts.
- A load's changes go round the subscribers sub-0 to sub-999. Changes after the end of the run are left out, and
  have no deadline. One that commits exactly at its deadline is on time, and a run may end exactly then. Late
  changes don't alter the exit code.
- `last leader` is the latest winner of an election, even if it has since crashed or stepped down, or `-` if there's
  none. A poller's retries and bypasses are counted, even while it's cut off.
- `--capacity` doubles a whole rate from 1 until a trial fails, and then halves the gap. It reports the rate that
  this finds, `0` if rate 1 fails, or `10,000+`. A trial keeps the faults, the other changes and the seed, and its
  interval is shown in microseconds.
- `--outages` needs a time before the end of the run. An outage follows any fault at that moment, and later restarts
  and mends of what it took are left out. Each gets a row, even if the scenario has already taken that tower or link.
  Rows go by late changes with relays, and then with direct voting. The other sections describe the scenario as written.
- `together` counts faults at the run's last moment, and takes slow towers and lossy links to be working. `longest`
  is `unfinished` if some change didn't commit, or `-` if there are no changes.

### The network
- Messages take the quickest route. Queues have no limit, so an overloaded link delays and doesn't drop. A message
  is lost if its link is cut when it would arrive, or if it has no route. Towers know only the routes with no link cut.
- A link's bytes are the encoded messages that finished crossing it, lost ones included, plus 28 bytes of headers
  for each packet. Changes reach the leader at no cost.
- One batch is in flight at a time, and a heartbeat is an empty batch. Followers learn of a commit from the next
  proposal, so a run that ends while it's busy shows most towers a batch behind.
- A route's *round time* is how long its narrowest link needs to carry a full batch for every tower. Any link that's
  part of a loop counts as on the route, since a cut may move the route there.

### Choosing relays
- A tower's share of turns follows the total capacity of its links, cut or not. After a retry, turns go only to towers
  that have since voted on a recent request. If none has, the one with the most capacity relays, unless it's slow or distant.
- A relay that hasn't answered by the retry time, and has had twice `relay-wait`, is *bypassed* until a vote of its own
  arrives. That isn't reported of one that's already known to be slow.
- A relay is *slow* if it answers later than 1.25 times `relay-wait`, on top of what the links need. It sits out for
  twice `retry`, and then until a vote of its own comes in time. A tower is *distant* if its route's delay is over 25ms
  more than 1.25 times that of the nearest in its group that's answering, which is the one that a 500-byte packet
  reaches first. It counts as slow by its extra round trip. Neither gets turns, unless the rest of its group is at
  least half as late.
- With `relay-replies one`, a bypassed or slow tower is asked directly if its round trip from the relay is longer than
  `relay-wait`, since the relay would drop its vote.

### Relaying
- A relay passes a rejection on at once, in a message of its own, and goes on waiting for that member's vote.
- A relay that's asked about a round again while it's still waiting sends one reply for both requests, by the end of
  the first one's wait. A request that lists no members gets the tower's own vote at once.
- With `relay-replies one`, a relay drops any vote for a round that it isn't waiting on, even after a crash. A request
  that comes after its reply gets a new wait and its own reply, with any of the round's votes that arrive meanwhile.

### Retries
These hold for pollers and candidates as well as leaders.
- The first retry goes through relays, and later ones go straight to the missing towers. Once a request has been open
  for eight election times, they go to every tower.
- A leader waits twice as long as its last request took, less any time lost to failed relays, and that doubles with
  each retry, up to half of `election`. But it always waits `retry` after every link on the routes has had time for its
  share, which includes relays' copies and what's left of earlier requests.
- If the links would need over half of `election`, it waits only for those that a majority needs, and leaves each other
  tower out of retries until its own links have had time. If a new request leaves over 16 election times queued on a
  tower's route, later requests leave that tower out for twice as long as the queue, unless it votes first.
- Once a request has been open for longer than `election`, or the last one's final try took over half of that, a leader
  backs off. It doesn't ask a tower again for as long as the request has been open, or for twice what that try took,
  up to four round times of that tower's route.
- If `retry` is longer than both 16 election times and the stretched election time, a leader gives up after the longer
  of those, and polls afresh. A tower that skips relays (see README.md) does so from its poll until it stops leading.

### Elections
- A tower waits for a leader for `election`, which doubles with each poll or campaign of its own, up to 16 times, until
  something commits. It waits for the *stretched election time* if that's more, and each tower waits a tenth longer than
  the one listed before it.
- Once a tower has waited longer than `election` for this commit or the last, its election time stretches to twice that
  wait, up to eight round times of the network's narrowest link, or four times `retry` if that's more. Beyond 16
  election times, `retry` stretches it to only a quarter of that wait.
- Repeats of one request put a tower's election off only for as long again as it had already waited for a commit. So a
  leader that's too slow to hear its votes is replaced, though it keeps asking.
- A tower whose wait runs out polls the others, through relays, and campaigns only if a majority backs it within one
  stretched election time. The first tower's first campaign needs no poll. A tower backs no poll within `heartbeat` plus
  `retry` of hearing a leader or a candidate, or within `election` if that's less, and gives up its own for a higher one.
- No tower, even a leader, heeds a poller or a candidate whose ledger is behind its own, or behind a commit that it has
  heard of in the last two election times. Either withdraws when it gets a batch that it had missed, and waits again.

### Catching up
- A tower fetches batches that it missed from whoever last passed it a request. A relay first tries the tower just beyond
  the narrowest link from the leader, and then the leader. So does any tower, after each three fetches that bring nothing.
- It waits `retry`, or `election` if that's less, before each fetch. It waits twice as long as the last answer took if
  that's more, and the wait doubles while none comes, up to 16 round times. On a route that has over an eighth of
  `election` queued, a leader answers one fetch at a time, and ignores the rest.
