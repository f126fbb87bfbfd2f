import ./samples { a, b, c, fan, fan_off, fan_up, listing, proposal, pump, say, vote }

// A ledger that has heard all the requests, and accepted these messages.
fn ledger_after(messages: [Message]) -> Ledger {
  var ledger = Ledger.new()
  for setting in [fan_off, fan, pump, fan_up] { ledger.hear_request(setting) }
  for message in messages { expect ledger.process(message) == :accept }
  ledger
}

// A true account may be whole or written out, so a test that calls this runs with each.
fn truthful(message: Message, history: [Message]) -> Message {
  each(message, listing(message, history))
}

fn fan_proposed() -> Message { say(a, 0, 0, proposal(0, fan)) }
fn fan_voted() -> Message { say(b, 0, 0, vote(0, fan, 0)) }
fn c_joined() -> Message { truthful(say(c, 0, 1, :join), []) }
fn b_claim() -> Message { truthful(say(b, 1, 1, :lead(c, 0)), [fan_voted()]) }

fn b_opens_with_claim(view: View, backer: BoardId) -> Message {
  truthful(say(b, 0, view, :lead(backer, 0)), [])
}

test "a setting is committed on the second matching vote, and only once" {
  var ledger = ledger_after([fan_proposed()])
  expect ledger.committed == []
  expect ledger.process(fan_proposed()) == :already_accepted
  expect ledger.committed == []
  expect ledger.process(fan_voted()) == :accept
  expect ledger.committed == [fan]
  expect ledger.process(say(c, 0, 0, vote(0, fan, 0))) == :accept
  expect ledger.committed == [fan]
}

test "a message waits for lower numbers, and for what it relies on" {
  ledger = ledger_after([])
  expect ledger.judge(say(a, 1, 0, proposal(0, fan))) == :wait(:message(a, 0))
  expect ledger.judge(fan_voted()) == :wait(:message(a, 0))
  expect ledger.judge(say(a, 0, 0, proposal(1, fan))) == :wait(:commit(0))
  expect Ledger {}.judge(fan_proposed()) == :wait(:request(fan))
}

test "a leader can't propose twice at one position, or go back to an earlier one" {
  expect ledger_after([fan_proposed()]).judge(say(a, 1, 0, proposal(0, pump)))
    == :reject(:repeats_step(fan_proposed().statement))

  second = say(a, 1, 0, proposal(1, pump))
  expect ledger_after([fan_proposed(), fan_voted(), second]).judge(say(a, 2, 0, proposal(0, pump)))
    == :reject(:goes_back(second.statement))
}

test "only the leader proposes, and it can't second itself" {
  ledger = ledger_after([fan_proposed()])
  expect ledger.judge(say(b, 0, 0, proposal(0, pump))) == :reject(:wrong_role)
  expect ledger.judge(say(a, 1, 0, vote(1, fan, 0))) == :reject(:wrong_role)
  expect ledger.judge(say(a, 1, 0, vote(0, fan, 0))) is :reject(:repeats_step(_))
}

test "a vote has to match the proposal in view, position and setting" {
  forged = each(
    say(b, 0, 3, vote(0, fan, 0)),
    say(b, 0, 0, vote(1, fan, 0)),
    say(b, 0, 0, vote(0, pump, 0)),
  )

  expect ledger_after([fan_proposed()]).judge(forged) == :reject(:false_citation)
}

test "a committed setting can't be proposed at a later position" {
  expect ledger_after([fan_proposed(), fan_voted()]).judge(say(a, 1, 0, proposal(1, fan)))
    == :reject(:replays(0))
}

test "a proposal that's out of turn is rejected, for the earliest setting that it overtook" {
  expect ledger_after([]).judge(say(a, 0, 0, proposal(0, each(fan_up, fan_off))))
    == :reject(:overtakes(fan))

  ledger = ledger_after([fan_proposed(), fan_voted()])
  expect ledger.judge(say(a, 1, 0, proposal(1, fan_off))) == :reject(:overtakes(fan_up))
  expect ledger.judge(say(a, 1, 0, proposal(1, each(fan_up, pump)))) == :accept
}

test "the earliest overtaken setting is found anywhere in a long backlog" {
  fans = List.filled_by(12, turn => Setting { ..fan, level: u8(turn), turn })
  var ledger = Ledger.new()
  for setting in fans { ledger.hear_request(setting) }
  for position, due in fans {
    for hasty in fans[position + 1..] {
      expect ledger.judge(say(a, position, 0, proposal(position, hasty)))
        == :reject(:overtakes(due))
    }

    expect ledger.process(say(a, position, 0, proposal(position, due))) == :accept
    expect ledger.process(say(b, position, 0, vote(position, due, position))) == :accept
  }
}

test "a proposal is out of turn even if what it overtook has been committed since" {
  ledger = ledger_after([
    c_joined(),
    b_opens_with_claim(view: 1, backer: c),
    say(b, 1, 1, proposal(0, fan, 0)),
    say(c, 1, 1, vote(0, fan, 1)),
  ])

  expect ledger.judge(say(a, 0, 0, proposal(0, fan_up))) == :reject(:overtakes(fan))
}

test "a board that has heard only the later request doesn't accept a proposal of it" {
  var ledger = Ledger.new()
  ledger.hear_request(fan_up)
  early = say(a, 0, 0, proposal(0, fan_up))
  expect ledger.judge(early) == :wait(:request(fan_up))
  ledger.hear_request(fan)
  expect ledger.judge(early) == :reject(:overtakes(fan))
}

test "a claim needs its sender's whole history, and nothing else" {
  ledger = ledger_after([fan_proposed(), fan_voted(), c_joined()])
  hides_vote = Verdict.reject(:hides([fan_voted().statement]))
  altered = say(b, 0, 0, vote(0, pump, 0))
  expect ledger.judge(b_claim()) == :accept
  expect ledger.judge(listing(b_claim(), [])) == hides_vote
  expect ledger.judge(listing(b_claim(), [altered])) == hides_vote
  expect ledger.judge(listing(b_claim(), [fan_voted(), altered])) == :reject(:garbles_account)
}

test "a backer can't hide a message either" {
  expect ledger_after([fan_proposed(), fan_voted()]).judge(listing(say(b, 1, 2, :join), []))
    == :reject(:hides([fan_voted().statement]))
}

test "the account of a proposal or a vote isn't read" {
  ledger = ledger_after([
    fan_proposed(),
    fan_voted(),
    listing(say(a, 1, 0, proposal(1, pump)), []),
    listing(say(b, 1, 0, vote(1, pump, 1)), []),
  ])

  expect ledger.committed == [fan, pump]
}

test "a claim needs the view's leader, and another board that joined that view" {
  expect ledger_after([]).judge(b_opens_with_claim(view: 1, backer: c)) == :wait(:message(c, 0))
  ledger = ledger_after([fan_proposed(), c_joined()])
  expect ledger.judge(b_opens_with_claim(view: 1, backer: c)) == :accept
  expect ledger.judge(b_opens_with_claim(view: 4, backer: c)) == :reject(:false_citation)
  expect ledger.judge(b_opens_with_claim(view: 1, backer: a)) == :reject(:false_citation)
  expect ledger.judge(b_opens_with_claim(view: 1, backer: b)) == :reject(:wrong_role)
  expect ledger.judge(b_opens_with_claim(view: 3, backer: c)) == :reject(:wrong_role)
}

test "a board can't vote in a view that it has left" {
  expect ledger_after([fan_proposed(), c_joined()]).judge(say(c, 1, 0, vote(0, fan, 0)))
    == :reject(:goes_back(c_joined().statement))
}

test "a new leader has to cite its claim, and keep what it voted for" {
  ledger = ledger_after([fan_proposed(), fan_voted(), c_joined(), b_claim()])
  expect ledger.judge(say(b, 2, 1, proposal(0, fan, 1))) == :accept
  expect ledger.judge(say(b, 2, 1, proposal(1, pump, 1))) == :accept
  expect ledger.judge(say(b, 2, 1, proposal(0, pump, 1)))
    == :reject(:overrides(fan_voted().statement))
  expect ledger.judge(say(b, 2, 4, proposal(1, pump, 1))) == :reject(:false_citation)
  expect ledger.judge(say(b, 2, 1, proposal(0, pump, each(none, 0, 2)))) == :reject(:false_citation)
}

test "a new leader is bound by the later of its own vote and its backer's" {
  // A's proposal never got a second vote, so B was free to propose another setting in view 1.
  claimed = b_opens_with_claim(view: 1, backer: c)
  proposed = say(b, 1, 1, proposal(0, pump, 0))
  ledger = ledger_after([
    fan_proposed(),
    c_joined(),
    claimed,
    proposed,
    truthful(say(b, 2, 3, :join), [claimed, proposed]),
    truthful(say(a, 1, 3, :lead(b, 2)), [fan_proposed()]),
  ])

  expect ledger.judge(say(a, 2, 3, proposal(0, pump, 1))) == :accept
  expect ledger.judge(say(a, 2, 3, proposal(0, fan, 1))) == :reject(:overrides(proposed.statement))
}

test "if a new leader and its backer voted in one view, it's the leader's vote that's named" {
  c_voted = say(c, 0, 0, vote(0, fan, 0))
  ledger = ledger_after([
    fan_proposed(),
    fan_voted(),
    c_voted,
    truthful(say(c, 1, 1, :join), [c_voted]),
    truthful(say(b, 1, 1, :lead(c, 1)), [fan_voted()]),
  ])

  expect ledger.judge(say(b, 2, 1, proposal(0, pump, 1)))
    == :reject(:overrides(fan_voted().statement))
}

test "without an honest counter, one liar would split the other two" {
  ours = ledger_after([fan_proposed(), fan_voted()])
  theirs = ledger_after([say(a, 0, 0, proposal(0, pump)), say(c, 0, 0, vote(0, pump, 0))])
  expect ours.committed == [fan] and theirs.committed == [pump]
}

test "the first leader needs no claim, but can't cite one that it never made" {
  expect ledger_after([]).judge(say(a, 0, 0, proposal(0, fan, 0))) == :reject(:false_citation)
}
