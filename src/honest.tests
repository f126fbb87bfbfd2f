import random
import ./board { Event }
import ./cluster { Cluster }
import ./protocol { Setting }
import ./samples {
  a, b, c, fan, fan_off, fan_up, heater_off, proposal, pump, random_schedule, urgently,
}

fn cluster_asked_for_both() -> Cluster {
  var cluster = Cluster.new()
  ask_all(edit cluster, [fan, pump])
  cluster
}

fn ask_all(edit cluster: Cluster, settings: [Setting]) {
  var events = List<Event>()
  for id in all_boards {
    for setting in settings { cluster.ask(id, setting, edit events) }
  }
}

fn broadcast(edit cluster: Cluster, sender: BoardId, draft: Draft) {
  var events = List<Event>()
  message = cluster.stamp(sender, draft)
  for id in all_boards { expect cluster.deliver(id, message, edit events) }
}

// Lets these boards speak, with no delays or timeouts, until none has more to say.
fn settle(edit cluster: Cluster, speakers: [BoardId]) {
  while speakers.first_where(id => next_draft(cluster.boards[id], false) is not none) is some(id) {
    draft = next_draft(cluster.boards[id], false) else panic("it just had one")
    broadcast(edit cluster, id, draft)
  }
}

fn time_out(edit cluster: Cluster, id: BoardId) {
  draft = next_draft(cluster.boards[id], true) else panic("expected it to leave the view")
  broadcast(edit cluster, id, draft)
}

test "the leader and either follower commit everything, and the third board learns of it" {
  var cluster = cluster_asked_for_both()
  settle(edit cluster, [a, each(b, c)])
  for board in cluster.boards { expect board.ledger.committed == [fan, pump] }
}

test "a new leader proposes what it inherits before its own oldest request" {
  var cluster = cluster_asked_for_both()
  broadcast(edit cluster, a, Draft { view: 0, act: proposal(0, pump) })
  for id in [a, b] { time_out(edit cluster, id) }
  settle(edit cluster, all_boards)
  expect cluster.boards[c].ledger.committed == [pump, fan]
  expect view_of(cluster.boards[c], c) == 1
}

test "one board can't unseat a leader, and doesn't run further ahead by itself" {
  var cluster = cluster_asked_for_both()
  time_out(edit cluster, c)
  expect next_draft(cluster.boards[c], true) is none
  settle(edit cluster, all_boards)
  expect cluster.boards[c].ledger.committed == [fan, pump]
  expect view_of(cluster.boards[b], b) == 0
}

test "an exposed leader is left at once" {
  var cluster = cluster_asked_for_both()
  for setting in [pump, fan] {
    broadcast(edit cluster, a, Draft { view: 0, act: proposal(0, setting) })
  }

  expect next_draft(cluster.boards[b], false) == Draft { view: 1, act: :join }
}

test "the timer runs only while a leader is awaited, and for longer after a failed view" {
  var cluster = cluster_asked_for_both(), timer = Timer.new()
  expect not Timer.new().is_overdue(Board.new(c), 1000)
  expect not timer.is_overdue(cluster.boards[c], 19)
  expect timer.is_overdue(cluster.boards[c], 20)
  time_out(edit cluster, c)
  for now in [20, 100] { expect not timer.is_overdue(cluster.boards[c], now) }
  time_out(edit cluster, b)
  expect not timer.is_overdue(cluster.boards[c], 139)
  expect timer.is_overdue(cluster.boards[c], 140)
}

test "a request that's heard again after its commit doesn't make the leader replay it" {
  var cluster = cluster_asked_for_both(), events = List<Event>()
  settle(edit cluster, all_boards)
  cluster.ask(a, fan, edit events)
  expect next_draft(cluster.boards[a], false) is none
}

// What's committed if all these reach the boards, in this order, before the leader speaks.
fn commits_after(arrivals: [Setting]) -> List<Setting> {
  var cluster = Cluster.new()
  ask_all(edit cluster, arrivals)
  settle(edit cluster, all_boards)
  cluster.boards[c].ledger.committed
}

test "urgent requests go first, and each kind in the order of arrival" {
  expect commits_after([fan, heater_off, fan_up, urgently(pump)])
    == [heater_off, urgently(pump), fan, fan_up]
}

test "an urgent request takes its output's earlier requests along, and no later ones" {
  expect commits_after([pump, fan, urgently(fan_up), fan_off, heater_off])
    == [fan, urgently(fan_up), heater_off, pump, fan_off]
}

test "an urgent request that's set aside counts from its release" {
  expect commits_after([pump, urgently(fan_up), heater_off, fan])
    == [heater_off, fan, urgently(fan_up), pump]
}

test "an urgent request displaces neither a proposal that's sent nor one that's inherited" {
  var cluster = cluster_asked_for_both()
  broadcast(edit cluster, a, Draft { view: 0, act: proposal(0, fan) })
  ask_all(edit cluster, [heater_off])
  expect next_draft(cluster.boards[a], false) is none
  if each(false, true) {
    for id in [a, b] { time_out(edit cluster, id) }
  }

  settle(edit cluster, all_boards)
  expect cluster.boards[c].ledger.committed == [fan, heater_off, pump]
}

test "a leader that passes over an urgent request gets its vote, and isn't exposed" {
  var cluster = Cluster.new()
  ask_all(edit cluster, [heater_off, fan])
  broadcast(edit cluster, a, Draft { view: 0, act: proposal(0, fan) })
  settle(edit cluster, all_boards)
  for board in cluster.boards {
    expect board.ledger.committed == [fan, heater_off] and not board.is_exposed(a)
  }
}

// A slow model of the leader's queue, which moves requests to an express lane as they come.
data Lanes { express: List<Setting> = [], ordinary: List<Setting> = [] }

fn Lanes.add(edit self, setting: Setting) {
  @ordinary.push(setting)
  if not setting.is_urgent { return }
  @express.append(@ordinary.filter(waiting => waiting.output == setting.output))
  @ordinary.retain(waiting => waiting.output != setting.output)
}

fn Lanes.next(edit self) -> Setting {
  if @express.is_empty() { @ordinary.remove(0) } else { @express.remove(0) }
}

test "a leader's order matches the model's, with requests arriving between commits" (seed: u64) {
  job = random_schedule(seed, 1, urgent_share: each(0.0, 0.2, 0.6, 1.0)).requests
  var cluster = Cluster.new(), lanes = Lanes {}, rng = random.stream(seed, 1), asked_count = 0
  for position in 0..job.size {
    while asked_count < job.size and (asked_count == position or rng.chance(0.7)) {
      ask_all(edit cluster, [job[asked_count].setting])
      lanes.add(job[asked_count].setting)
      asked_count += 1
    }

    for id in [a, b] {
      draft = next_draft(cluster.boards[id], false) else panic("a request is waiting")
      broadcast(edit cluster, id, draft)
    }

    expect cluster.boards[c].ledger.committed[position..] == [lanes.next()]
  }
}
