# Notes

## Rules that must always hold
1. A tower's vote counts once, even when it arrives through several relays.
2. Nothing commits without a majority of all towers, however they're grouped, and however many are down
   or an outage takes.
3. A relay never hides a rejection that carries a higher ballot number, and a leader that hears one
   stops leading.
4. No two towers ever disagree about a committed change, and none takes one back.
5. Each change commits once, in the order in which it was made.
6. While a majority of towers can reach each other, slow members and failed relays don't stop commits.
   Nor do narrow links or a slow leader, though commits may go at their pace. Nor does any ratio of `retry`
   to `election`, under either kind of `relay-replies`. A queue on a detour that the leader can't see counts
   as the link's pace.
7. No link is reported to carry more than its capacity allows.
8. A minority of followers that's cut off, and later returns, never unseats a leader that a majority still
   hears promptly. But a rejection (rule 3) wins over this rule. A tower may win a poll while the leader
   really is lost, and be cut off in mid-campaign. If the old leader then gets its majority back, that
   tower's rejection deposes it when the tower returns.
9. Every figure for a trial or an outage is what an ordinary run of that altered scenario gives, with the
   same seed.
10. No change is late at a reported capacity, and a change that never commits is never counted as on time.
11. With `relay-replies one`, a relay never sends a second bundle for a request, in any kind of round. A
    rejection (rule 3) isn't a bundle, and is still passed on.
12. A tower that returns to a link with room to spare catches up in a time that's in proportion to what it
    missed.
13. No word of a scenario is dropped, unless it's in a comment.

## Other rules that a user would notice
- Changes reach the leader at no cost, so the bytes that are reported are those of replication alone.
- A crashed tower keeps its promises, votes and ledger. Its radios go on routing other towers'
  messages, so cut its links to take the whole site down.
- Messages take the quickest route. Queues have no limit, so an overloaded link delays and doesn't
  drop. A message is lost if its link is cut when it would arrive, or if it has no route.
- A route's *round time* is how long its narrowest link needs to carry a full batch for every tower. Any link
  that's part of a loop counts as on the route, since a cut may move the route there.
- A link's bytes are the encoded messages that finished crossing it, lost ones included, plus 28 bytes
  of headers for each packet.
- A tower's share of relay turns follows the total capacity of its links, whether they're cut or not.
- The nearest tower of a group is the one that a 500-byte packet reaches first, on the routes with no link cut.
- With `relay-replies one`, a bypassed or slow tower is asked directly if its round trip from the relay is
  longer than `relay-wait`. The relay would drop its vote, and it would never get its turns back.
- A relay that hasn't answered by the retry time is bypassed until a vote of its own arrives. It's
  always given twice `relay-wait`.
- A slow relay (README.md has the rule) is only reported as bypassed if it also misses the retry time, and
  not again until it has recovered.
- A leader waits twice as long as its last request took, less any time lost to failed relays, before it
  asks again. The wait doubles with each retry, and stays between `retry` and half the election time.
  But `retry` only starts once every link on the request's routes has had time to carry its share. That
  includes the copies that relays pass on, and what's left of the leader's earlier requests.
- If that would take over half the election time, rule 6 comes first. The leader waits only for the links
  that a majority needs, and leaves each other tower out of its retries until its own links have had time.
- Once a request has been open for longer than `election`, or the last one's final try took over half of it,
  a leader or a poller backs off. It doesn't ask a tower again for as long as the request has been open, or
  for twice what that try took, up to four round times of that tower's route.
- If a new request leaves over 16 election times queued on a tower's route, the leader leaves that tower out
  of later requests for twice as long as that queue, unless it votes first. It then fetches what it missed.
- After a retry, turns go only to towers that have voted on a recent request since. If none in a group has,
  the one with the most capacity relays, unless it's slow or distant.
- A leader's first retry goes through relays, and later ones go straight to the missing towers. Once a
  request has been open for eight election times, they go to every tower, to show that it's still there.
- With a `retry` of at least 7.5 times `election`, a tower that has seen no commit for 16 election times skips
  relays from its next poll on, and for as long as it then leads.
- A poller, a candidate or a leader never asks again before `retry`. If that's longer than both 16 election times
  and its stretched election time, it gives up after the longer of those, and polls afresh.
- A relay passes a rejection on at once, in a message of its own, and never holds it for a bundle.
  It goes on waiting for that member's vote, so its bundle is a partial one.
- A relay that's asked to relay a round again while it's still waiting sends one reply for both requests,
  by the end of the first one's wait. A request that lists no members gets the tower's own vote at once.
- With `relay-replies one`, a request that comes after the relay has replied gets a new wait and its own
  reply. That takes any of the round's votes that arrive in the wait, even from members that it didn't list.
- With `relay-replies one`, a relay drops any vote for a round that it isn't waiting on. That includes
  votes for a request that it got before a crash, since it can't know whether it has replied.
- One batch is in flight at a time, and a heartbeat is an empty batch. Followers learn of a commit
  from the next proposal, so a run that ends while it's busy shows most towers a batch behind.
- A tower fetches batches that it missed from whoever last passed it a request. A relay first tries the
  tower just beyond the narrowest link from the leader, and then the leader. So does any tower, after
  each three fetches that bring nothing.
- A tower waits `retry`, or `election` if that's less, before it fetches or fetches again. It waits twice as
  long as the last answer took if that's more, and the wait doubles while none comes, up to 16 round times.
- On a route that has over an eighth of the election time queued, a leader answers one fetch at a time, and
  ignores the rest.
- Each tower waits a tenth of the election time longer than the one listed before it. A tower's wait
  doubles with each poll or campaign of its own, up to 16 times, until something commits.
- Once a tower has waited longer than `election` for this commit or the last, its election time stretches to
  twice that wait, up to eight round times of the network's narrowest link, or four times `retry` if that's
  more. Beyond 16 election times, `retry` stretches it to only a quarter of that wait.
- A tower whose wait runs out polls the others, through relays, and campaigns only if a majority backs it.
  The count starts again after each election time, as stretched. The first tower's first campaign needs no poll.
- A tower backs no poll within `heartbeat` plus `retry` of hearing a leader or a candidate, or within
  `election` if that's less. One that backs a higher poll than its own gives its own up.
- A poller's retries and bypasses count in the report, as a candidate's do, even while it's cut off.
- Repeats of one request put a tower's election off only for as long again as it had already waited
  for a commit. So a leader that's too slow to hear its votes is replaced, though it keeps asking.
- A tower ignores a poller or a candidate whose ledger is behind its own, or behind a commit that it has
  heard of in the last two election times. A leader doesn't step down for such a request. Either withdraws
  when it gets a batch that it had missed, and waits for an election timeout again.
- A load's changes go round the subscribers sub-0 to sub-999. Changes after the end of the run are left out.
- A change that's left out has no deadline, so it's neither late nor a mistake. One that commits exactly at
  its deadline is on time, and a run may end exactly at a deadline.
- `--capacity` doubles the rate from 1 until a trial fails, and then halves the gap. If several rates pass
  while the next fails, it reports the one that this finds.
- A trial's interval is always shown in microseconds, and its link's share is of the whole run, as in the
  link table.
- `together` counts faults at the run's last moment, and none after it. Slow towers and lossy links count
  as working.
- Every outage gets a row, even if the scenario has already taken that tower or link.
