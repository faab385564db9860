part of relay

proof fn each_is_due_or_waits(gatherings: [Gathering], now: Duration) {
  spec due = gatherings.filter(each => each.deadline <= now).map(each => each.unsent)
  spec waiting = gatherings.filter(each => now < each.deadline)
  claim every round: Round {
    gatherings.count(each => each.unsent.round == round)
      == due.count(bundle => bundle.round == round)
        + waiting.count(each => each.unsent.round == round)
  }

  if gatherings.size > 0 { each_is_due_or_waits(gatherings[..gatherings.size - 1], now) }
}
