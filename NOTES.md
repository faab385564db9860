# Notes

## Open questions
- The spec names no consensus protocol. It speaks of ballots and rejections, so this is Multi-Paxos.
- The spec doesn't say how a change reaches the leader. Here the provider's office hands it over at
  no cost, so the bytes that are reported are those of replication alone.

## Rules that must always hold
1. A tower's vote counts once, even when it arrives through several relays.
2. Nothing commits without a majority of all towers, however they're grouped and however many are down.
3. A relay never hides a rejection that carries a higher ballot number.
4. No two towers ever disagree about a committed change, and none takes one back.
5. Each change commits once, in the order in which it was made.
6. While a majority of towers can reach each other, slow members and failed relays don't stop commits.
7. No link is reported to carry more than its capacity allows.
