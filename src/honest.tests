import ./board { Event }
import ./cluster { Cluster }
import ./samples { a, b, c, fan, proposal, pump }

fn cluster_asked_for_both() -> Cluster {
  var cluster = Cluster.new(), events = List<Event>()
  for id in all_boards {
    for setting in [fan, pump] { cluster.ask(id, setting, edit events) }
  }

  cluster
}

fn broadcast(edit cluster: Cluster, sender: BoardId, draft: Draft) {
  var events = List<Event>()
  message = cluster.stamp(sender, draft)
  for id in all_boards { expect cluster.deliver(id, message, edit events) }
}

// Lets these boards speak, with no delays or timeouts, until none has more to say.
fn settle(edit cluster: Cluster, speakers: [BoardId]) {
  while speakers.first_where(id => next_draft(cluster.boards[id], false) is not none) is some(id) {
    draft = next_draft(cluster.boards[id], false) else panic("it just had one")
    broadcast(edit cluster, id, draft)
  }
}

fn time_out(edit cluster: Cluster, id: BoardId) {
  draft = next_draft(cluster.boards[id], true) else panic("expected it to leave the view")
  broadcast(edit cluster, id, draft)
}

test "the leader and either follower commit everything, and the third board learns of it" {
  var cluster = cluster_asked_for_both()
  settle(edit cluster, [a, each(b, c)])
  for board in cluster.boards { expect board.ledger.committed == [fan, pump] }
}

test "a new leader proposes what it inherits before its own oldest request" {
  var cluster = cluster_asked_for_both()
  broadcast(edit cluster, a, Draft { view: 0, act: proposal(0, pump) })
  for id in [a, b] { time_out(edit cluster, id) }
  settle(edit cluster, all_boards)
  expect cluster.boards[c].ledger.committed == [pump, fan]
  expect view_of(cluster.boards[c], c) == 1
}

test "one board can't unseat a leader, and doesn't run further ahead by itself" {
  var cluster = cluster_asked_for_both()
  time_out(edit cluster, c)
  expect next_draft(cluster.boards[c], true) is none
  settle(edit cluster, all_boards)
  expect cluster.boards[c].ledger.committed == [fan, pump]
  expect view_of(cluster.boards[b], b) == 0
}

test "an exposed leader is left at once" {
  var cluster = cluster_asked_for_both()
  for setting in [pump, fan] {
    broadcast(edit cluster, a, Draft { view: 0, act: proposal(0, setting) })
  }

  expect next_draft(cluster.boards[b], false) == Draft { view: 1, act: :join }
}

test "the timer runs only while a leader is awaited, and for longer after a failed view" {
  var cluster = cluster_asked_for_both(), timer = Timer.new()
  expect not Timer.new().is_overdue(Board.new(c), 1000)
  expect not timer.is_overdue(cluster.boards[c], 19)
  expect timer.is_overdue(cluster.boards[c], 20)
  time_out(edit cluster, c)
  for now in [20, 100] { expect not timer.is_overdue(cluster.boards[c], now) }
  time_out(edit cluster, b)
  expect not timer.is_overdue(cluster.boards[c], 139)
  expect timer.is_overdue(cluster.boards[c], 140)
}

test "a request that's heard again after its commit doesn't make the leader replay it" {
  var cluster = cluster_asked_for_both(), events = List<Event>()
  settle(edit cluster, all_boards)
  cluster.ask(a, fan, edit events)
  expect next_draft(cluster.boards[a], false) is none
}
