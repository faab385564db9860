// The batches that a tower knows to be committed, in order and with no gaps. This survives a crash.
import ./acceptor { Acceptor }
import ./history { History }
import ./messages { Batch, Change, Proposal, Slot }

// A tower that's catching up gets this many slots at a time, so that it doesn't hog a link.
pub const slots_per_fetch = 8

pub type Ledger { pub readonly batches: List<Batch>, pub readonly change_count: Size }
  claim @change_count == changes_in(@batches).size
  claim every method { @change_count >= old @change_count }

// The changes of all the batches, in order.
pub spec fn changes_in(batches: [Batch]) -> [Change] {
  last = batches.last() else return []
  changes_in(batches[..batches.size - 1]) + last[..]
}

pub fn Ledger.new() -> Ledger { Ledger { batches: [], change_count: 0 } }

pub fn Ledger.next_slot(self) -> Slot { @batches.size }

// Records a committed batch, unless it's known already or would leave a gap.
pub fn Ledger.learn(edit self, slot: Slot, batch: Batch) {
  claim @batches == if slot == old @batches.size { old @batches + [batch] } else { old @batches }

  if slot != @next_slot() { return }
  @batches.push(batch)
  @change_count += batch.size
}

pub fn Ledger.learn_entries(edit self, first_slot: Slot, batches: [Batch]) {
  claim (old @batches).is_prefix_of(@batches)
  claim every history: History {
    if history.backs_batches(0, old @batches) and history.backs_batches(first_slot, batches) {
      history.backs_batches(0, @batches)
    }
  }

  for offset, batch in batches { @learn(first_slot + offset, batch) }
}

// A leader proposes a slot only when a majority has voted for its previous one. So a proposal shows
// that the earlier votes under the same ballot are committed, and no commit message is needed.
pub fn Ledger.learn_from_votes(edit self, acceptor: Acceptor, latest: Proposal) {
  claim (old @batches).is_prefix_of(@batches)
  claim every slot in (old @batches.size)..@batches.size {
    slot < latest.slot
      and acceptor.votes.get(slot) is some(vote)
      and vote.ballot == latest.ballot
      and vote.batch == @batches[slot]
  }

  for slot in @next_slot()..latest.slot {
    vote = acceptor.votes.get(slot) else return
    if vote.ballot != latest.ballot { return }
    @learn(slot, vote.batch)
  }
}

pub fn Ledger.entries_from(self, slot: Slot) -> List<Batch> {
  claim every offset, batch in result { @batches.get(slot + offset) == batch }

  if slot >= @next_slot() { return [] }
  copy @batches[slot..].first_items(slots_per_fetch)
}

pub fn Ledger.changes(self) -> List<Change> {
  claim result == changes_in(@batches)

  var changes = List<Change>()
  for batch in @batches { changes.extend(batch) }
  changes
}

// Each subscriber's latest setting.
pub fn Ledger.settings(self) -> Map<Text, Text> {
  Map.of(@changes(), change => (change.subscriber, change.setting))
}
