import ./samples { a, b, c, fan, proposal, pump, vote }

test "a leader that tells each follower something different can't split them" {
  var cluster = Cluster.new(), events = List<Event>()
  for id in [a, b, c] {
    for setting in [fan, pump] { cluster.ask(id, setting, edit events) }
  }

  // C even plays along, and votes for what it was told.
  for_b = cluster.stamp(a, Draft { view: 0, act: proposal(0, fan) })
  for_c = cluster.stamp(a, Draft { view: 0, act: proposal(0, pump) })
  b_vote = cluster.stamp(b, Draft { view: 0, act: vote(0, fan, 0) })
  c_vote = cluster.stamp(c, Draft { view: 0, act: vote(0, pump, 1) })
  for (to, message) in [(b, for_b), (b, b_vote), (c, for_c), (c, c_vote)] {
    expect cluster.deliver(to, message, edit events)
  }

  expect cluster.boards[b].ledger.committed == [fan]
  expect cluster.boards[c].ledger.committed == []

  for message in [for_b, b_vote] { expect cluster.deliver(c, message, edit events) }
  expect cluster.boards[c].ledger.committed == [fan]
  expect cluster.boards[c].is_exposed(a)
  expect cluster.accepts_own_messages(b) and not cluster.accepts_own_messages(c)
}

test "two votes for a setting don't stand in for the operator's request" {
  var cluster = Cluster.new(), events = List<Event>()
  for (sender, act) in [(a, proposal(0, fan)), (b, vote(0, fan, 0))] {
    cluster.ask(sender, fan, edit events)
    message = cluster.stamp(sender, Draft { view: 0, act })
    expect cluster.deliver(c, message, edit events)
  }

  expect cluster.boards[c].ledger.committed == []
  cluster.ask(c, fan, edit events)
  expect cluster.boards[c].ledger.committed == [fan]
}
