import random
import tasks
import ./protocol { Account }
import ./samples { a, b, c, fan, proposal, pump, say, vote }

// Board C, once it has heard both requests.
fn listener() -> Board {
  var board = Board.new(c), events = List<Event>()
  for setting in [fan, pump] { board.hear_request(setting, edit events) }
  board
}

fn Board.events_for(edit self, message: Message, counters: Counters) -> List<Event> {
  var events = List<Event>()
  _ = @receive(message, counters, edit events)
  events
}

test "a message is held until the gap before it is filled" {
  var counters = Counters.new(), board = listener()
  first = counters.stamp(a, Draft { view: 0, act: proposal(0, fan) })
  second = counters.stamp(a, Draft { view: 1, act: :join, account: Account.of([first.statement]) })
  expect board.events_for(second, counters) == [:holds(second.statement, :message(a, 0))]
  expect board.events_for(first, counters)
    == [:accepts(first.statement), :accepts(second.statement)]
}

test "the same settings are committed in any order of arrival, with any repeats" (seed: u32) {
  var counters = Counters.new(), board = listener(), rng = random.new(seed)
  var messages: List<Message> = [
    counters.stamp(a, Draft { view: 0, act: proposal(0, pump) }),
    counters.stamp(b, Draft { view: 0, act: vote(0, pump, 0) }),
    counters.stamp(a, Draft { view: 0, act: proposal(1, fan) }),
    counters.stamp(b, Draft { view: 0, act: vote(1, fan, 1) }),
  ]

  messages += messages
  rng.shuffle(edit messages)
  var events = List<Event>(), new_count = 0
  for message in messages {
    if board.receive(message, counters, edit events) { new_count += 1 }
  }

  expect board.ledger.committed == [pump, fan] and not board.has_pending()
  expect new_count == 4 and events.count(event => event is :commits(_)) == 2
}

test "a proposal is held until the operator's request arrives" {
  var counters = Counters.new(), board = Board.new(c), events = List<Event>()
  message = counters.stamp(a, Draft { view: 0, act: proposal(0, fan) })
  expect board.events_for(message, counters) == [:holds(message.statement, :request(fan))]
  board.hear_request(fan, edit events)
  expect events == [:accepts(message.statement)]
}

test "a forgery neither displaces the real message nor incriminates its supposed sender" {
  var counters = Counters.new(), board = listener()
  real = counters.stamp(a, Draft { view: 0, act: proposal(0, fan) })
  forged = say(a, 0, 0, vote(0, pump, 0))
  expect board.events_for(forged, counters) == [:drops_forgery(forged.statement)]
  expect board.events_for(real, counters) == [:accepts(real.statement)]
}

test "a liar is exposed once, and not heard again" {
  var counters = Counters.new(), board = listener()
  first = counters.stamp(b, Draft { view: 1, act: :join })
  lie = counters.stamp(b, Draft { view: 1, act: :lead(c, 0), account: Account.of([]) })
  later = counters.stamp(b, Draft {
    view: 2,
    act: :join,
    account: Account.of([first.statement, lie.statement]),
  })

  _ = board.events_for(lie, counters)
  expect board.events_for(first, counters)
    == [:accepts(first.statement), :rejects(lie.statement, :hides([first.statement]))]

  expect board.events_for(each(lie, later), counters) == []
  expect all_boards.filter(id => board.is_exposed(id)) == [b]
}

test "one arrival releases a chain of messages from the other senders" {
  var counters = Counters.new(), board = listener()
  joined = counters.stamp(c, Draft { view: 1, act: :join })
  claimed = counters.stamp(b, Draft { view: 1, act: :lead(c, 0) })
  proposed = counters.stamp(b, Draft { view: 1, act: proposal(0, fan, 0) })
  voted = counters.stamp(a, Draft { view: 1, act: vote(0, fan, 1) })
  usurping =
    counters.stamp(a, Draft { view: 2, act: :lead(b, 0), account: Account.of([voted.statement]) })
  for message in [usurping, voted, proposed, claimed] {
    expect board.events_for(message, counters) is [:holds(_, _)]
  }

  expect board.events_for(joined, counters) == [
    :accepts(joined.statement),
    :accepts(claimed.statement),
    :accepts(proposed.statement),
    :accepts(voted.statement),
    :commits(voted.statement),
    :rejects(usurping.statement, :wrong_role),
  ]
}

test "a claim is rejected for hiding a message that has been seen, but can't be accepted" {
  var counters = Counters.new(), board = listener()
  stuck = counters.stamp(b, Draft { view: 0, act: vote(0, fan, 99) })
  lie = counters.stamp(b, Draft { view: 1, act: :lead(c, 0), account: Account.of([]) })
  (first, second) = each((stuck, lie), (lie, stuck))
  expect board.events_for(first, counters) is [:holds(_, _)]
  expect board.events_for(second, counters) == [:rejects(lie.statement, :hides([stuck.statement]))]
}

test "a hidden vote still commits, even if its sender was exposed while it waited" {
  var counters = Counters.new(), board = listener()
  proposed = counters.stamp(a, Draft { view: 0, act: proposal(0, fan) })
  voted = counters.stamp(b, Draft { view: 0, act: vote(0, fan, 0) })
  lie = counters.stamp(b, Draft { view: 1, act: :lead(c, 0), account: Account.of([]) })
  for message in [voted, lie] { _ = board.events_for(message, counters) }
  expect board.is_exposed(b)
  expect board.events_for(proposed, counters)
    == [:accepts(proposed.statement), :accepts(voted.statement), :commits(voted.statement)]
}

test "a full account isn't rejected for listing a message that still waits" {
  var counters = Counters.new(), board = listener()
  voted = counters.stamp(b, Draft { view: 0, act: vote(0, fan, 0) })
  joined = counters.stamp(b, Draft { view: 1, act: :join, account: Account.of([voted.statement]) })
  for message in [voted, joined] { expect board.events_for(message, counters) is [:holds(_, _)] }
}

// Any arrival may have the board look at a held message again. A test measures CPU time by counting
// steps, so the machine's speed doesn't matter.
test "whatever a board is holding, an arrival never has it read a long history" {
  count: Size = 5000
  var counters = Counters.new(), board = Board.new(c), events = List<Event>()
  fans = List.filled_by(count, turn => Setting { ..fan, turn })
  var said = List<(BoardId, Draft)>()
  for position, setting in fans {
    board.hear_request(setting, edit events)
    said.push((a, Draft { view: 0, act: proposal(position, setting) }))
    said.push((c, Draft { view: 0, act: vote(position, setting, position) }))
  }

  // All of B's votes come late, and then it takes over.
  for position, setting in fans {
    said.push((b, Draft { view: 0, act: vote(position, setting, position) }))
  }

  said.push((c, Draft { view: 1, act: :join }))
  said.push((b, Draft { view: 1, act: :lead(c, count) }))
  for (sender, draft) in said {
    _ = board.events_for(counters.stamp(sender, draft), counters)
  }

  // These are all the ways in which a message whose turn has come can wait.
  var waiting = each(
    Draft { view: 1, act: proposal(count, pump, count) },
    Draft { view: 1, act: proposal(count + 1, fan, count) },
    Draft { view: 2, act: vote(count, pump, count + 1) },
    Draft { view: 4, act: :lead(c, count + 1) },
  )

  waiting.account = each(Account.whole, Account.of(board.ledger.logs[b]))
  expect board.events_for(counters.stamp(b, waiting), counters) is [:holds(_, _)]
  tasks.isolated(limits: tasks.Limits { cpu: :total(3us * count) }, () => {
    var holder = copy board, stamps = copy counters
    for view in 1..=count {
      arrival = stamps.stamp(a, Draft { view, act: :join })
      expect holder.events_for(arrival, stamps) is [:accepts(_)]
    }
  })
}
