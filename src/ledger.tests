import ./samples { a, b, c, fan, proposal, pump, say, vote }

// A ledger that has heard both requests, and accepted these messages.
fn ledger_after(messages: [Message]) -> Ledger {
  var ledger = Ledger { asked: [fan, pump] }
  for message in messages { expect ledger.process(message) == :accept }
  ledger
}

fn fan_proposed() -> Message { say(a, 0, 0, proposal(0, fan)) }
fn fan_voted() -> Message { say(b, 0, 0, vote(0, fan, 0)) }

test "a setting is committed on the second matching vote, and only once" {
  var ledger = ledger_after([fan_proposed()])
  expect ledger.committed == []
  expect ledger.process(fan_proposed()) == :already_accepted
  expect ledger.committed == []
  expect ledger.process(fan_voted()) == :accept
  expect ledger.committed == [fan]
  expect ledger.process(say(c, 0, 0, vote(0, fan, 0))) == :accept
  expect ledger.committed == [fan]
}

test "a message waits for lower numbers, and for what it relies on" {
  ledger = ledger_after([])
  expect ledger.judge(say(a, 1, 0, proposal(0, fan))) == :wait(:message(a, 0))
  expect ledger.judge(fan_voted()) == :wait(:message(a, 0))
  expect ledger.judge(say(a, 0, 0, proposal(1, fan))) == :wait(:commit(0))
  expect Ledger {}.judge(fan_proposed()) == :wait(:request(fan))
}

test "a leader can't propose twice at one position, or go back to an earlier one" {
  expect ledger_after([fan_proposed()]).judge(say(a, 1, 0, proposal(0, pump)))
    == :reject(:repeats_step(fan_proposed().statement))

  second = say(a, 1, 0, proposal(1, pump))
  expect ledger_after([fan_proposed(), fan_voted(), second]).judge(say(a, 2, 0, proposal(0, pump)))
    == :reject(:goes_back(second.statement))
}

test "only the leader proposes, and it can't second itself" {
  ledger = ledger_after([fan_proposed()])
  expect ledger.judge(say(b, 0, 0, proposal(0, pump))) == :reject(:wrong_role)
  expect ledger.judge(say(a, 1, 0, vote(1, fan, 0))) == :reject(:wrong_role)
  expect ledger.judge(say(a, 1, 0, vote(0, fan, 0))) is :reject(:repeats_step(_))
}

test "a vote has to match the proposal in view, position and setting" {
  forged = each(
    say(b, 0, 3, vote(0, fan, 0)),
    say(b, 0, 0, vote(1, fan, 0)),
    say(b, 0, 0, vote(0, pump, 0)),
  )

  expect ledger_after([fan_proposed()]).judge(forged) == :reject(:false_citation)
}

test "a committed setting can't be proposed at a later position" {
  expect ledger_after([fan_proposed(), fan_voted()]).judge(say(a, 1, 0, proposal(1, fan)))
    == :reject(:replays(0))
}
