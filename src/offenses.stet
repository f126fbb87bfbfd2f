// Which messages a ledger has to reject, stated apart from the code that judges them. None of this
// is built.
import ./agreement
import ./inbox { Inbox }
import ./protocol { Logs, Message, Output, Setting, Statement, leader_of }
import ./verdicts { Offense }

// The message's turn has come, and it breaks a rule in a way that no later arrival could excuse.
pub spec fn is_offense(logs: Logs, asked: Inbox, committed: [Setting], message: Message) -> Bool {
  statement = message.statement
  history = logs[statement.sender]
  statement.number == history.size
    and (not accounts_for(message, history)
      or (history.last() is some(last) and not agreement.precedes(last, statement))
      or not (agreement.is_supported(logs, statement) or awaits_citation(logs, statement))
      or is_replay(committed, statement)
      or is_overtaking(asked, committed, statement))
}

// The message, position or request that a charge names is real, and is at odds with the rejected
// statement.
pub spec fn has_evidence(
  logs: Logs,
  asked: Inbox,
  committed: [Setting],
  rejected: Statement,
  charge: Offense,
) -> Bool {
  match charge {
    :repeats_step(earlier) => logs[rejected.sender].has(earlier)
      and not agreement.precedes(earlier, rejected)
      and not agreement.precedes(rejected, earlier)
    :goes_back(earlier) =>
      logs[rejected.sender].has(earlier) and agreement.precedes(rejected, earlier)
    :overrides(vote) => logs[vote.sender].has(vote)
      and vote.ballot() is some(kept)
      and rejected.act is :propose(ballot, _)
      and kept.position == ballot.position
      and kept.setting != ballot.setting
    :replays(position) => rejected.act is :propose(ballot, _)
      and position < ballot.position
      and committed.get(position) == ballot.setting
    :overtakes(earlier) => rejected.act is :propose(ballot, _)
      and ballot.position <= committed.size
      and is_earliest_overtaken(asked, committed[..ballot.position], earlier, ballot.setting)
    :hides(hidden) => every earlier in hidden { logs[rejected.sender].has(earlier) }
    :wrong_role | :false_citation | :garbles_account => true  // These name nothing.
  }
}

pub spec fn accounts_for(message: Message, history: [Statement]) -> Bool {
  :listing(listed) = message.account else return true
  if message.statement.act is :join | :lead(_, _) { listed.value == history } else { true }
}

pub spec fn hides_any(message: Message, history: [Statement]) -> Bool {
  message.statement.act is :join | :lead(_, _)
    and any earlier in history { message.account.omits(earlier) }
}

// These are all the statements that a claim or a join leaves out of its account, and no others.
pub spec fn hides_just(message: Message, history: [Statement], named: [Statement]) -> Bool {
  (every earlier in named { history.has(earlier) and message.account.omits(earlier) })
    and (message.statement.act is not :join | :lead(_, _)
      or every earlier in history { not message.account.omits(earlier) or named.has(earlier) })
}

// The sender has the right role, but what it cites from another board isn't in the logs yet.
pub spec fn awaits_citation(logs: Logs, statement: Statement) -> Bool {
  leader = leader_of(statement.view)
  match statement.act {
    :vote(_, proposal) => statement.sender != leader and proposal >= logs[leader].size
    :lead(backer, backing) =>
      statement.sender == leader and backer != leader and backing >= logs[backer].size
    :propose(_, _) | :join => false
  }
}

pub spec fn is_replay(committed: [Setting], statement: Statement) -> Bool {
  statement.act is :propose(ballot, _)
    and ballot.position <= committed.size
    and committed[..ballot.position].has(ballot.setting)
}

// Every earlier turn of the setting's output is among these commits.
pub spec fn is_in_turn(committed: [Setting], setting: Setting) -> Bool {
  every turn in 0..setting.turn { has_turn(committed, setting.output, turn) }
}

pub spec fn has_turn(committed: [Setting], output: Output, turn: Int) -> Bool {
  any setting in committed { setting.output == output and setting.turn == turn }
}

pub spec fn is_earliest_overtaken(
  asked: Inbox,
  committed: [Setting],
  named: Setting,
  hasty: Setting,
) -> Bool {
  asked.has(named)
    and named.output == hasty.output
    and named.turn < hasty.turn
    and not committed.has(named)
    and is_in_turn(committed, named)
}

pub spec fn is_overtaking(asked: Inbox, committed: [Setting], statement: Statement) -> Bool {
  statement.act is :propose(ballot, _)
    and ballot.position <= committed.size
    and asked.has(ballot.setting)
    and not is_in_turn(committed[..ballot.position], ballot.setting)
}

// If one lawful set of logs holds a statement, another can't find it out of order or unsupported.
pub proof fn lawful_anywhere(ours: Logs, theirs: Logs, statement: Statement) {
  spec history = theirs[statement.sender]

  require agreement.is_lawful(ours), agreement.is_lawful(theirs)
  require agreement.are_consistent(ours, theirs)
  require ours[statement.sender].get(history.size) == statement

  claim if history.last() is some(last) { agreement.precedes(last, statement) }
  claim agreement.is_supported(theirs, statement) or awaits_citation(theirs, statement)

  :propose(_, some(mandate)) = statement.act else return

  // A leader's claim comes before its proposals, so they have that, and the join behind it.
  prove agreement.precedes(ours[statement.sender][mandate], statement)
}
