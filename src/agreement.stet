// Why two ledgers never commit different settings at one position. None of this is built.
//
// It assumes nothing about who is honest. It only needs both ledgers to have checked what they
// accepted, and to hold the same statement wherever they hold the same sender's number.
import ./protocol { Ballot, BoardId, Logs, Number, Statement, View, leader_of }

// Every statement in the logs keeps the rules.
pub spec fn is_lawful(logs: Logs) -> Bool {
  every board: BoardId {
    is_in_order(logs[board]) and every statement in logs[board] {
      statement.sender == board and is_supported(logs, statement)
    }
  }
}

pub spec fn is_in_order(log: [Statement]) -> Bool {
  every later in 0..log.size {
    every earlier in 0..later { precedes(log[earlier], log[later]) }
  }
}

pub spec fn precedes(earlier: Statement, later: Statement) -> Bool {
  earlier.view < later.view or (earlier.view == later.view and stage(earlier) < stage(later))
}

spec fn stage(statement: Statement) -> Int {
  if statement.ballot() is some(ballot) { return ballot.position }
  if statement.act is :join { -2 } else { -1 }
}

// The sender has the right role, and the logs hold what the statement cites.
pub spec fn is_supported(logs: Logs, statement: Statement) -> Bool {
  view = statement.view
  leader = leader_of(view)
  match statement.act {
    :propose(ballot, mandate) => statement.sender == leader
      and if mandate is some(number) { has_mandate(logs, view, number, ballot) } else { view == 0 }
    :vote(ballot, proposal) => statement.sender != leader
      and proposal < logs[leader].size
      and is_proposal(logs[leader][proposal], view, ballot)
    :join => true
    :lead(backer, backing) => statement.sender == leader
      and backer != leader
      and backing < logs[backer].size
      and logs[backer][backing].view == view
      and logs[backer][backing].act is :join
  }
}

spec fn is_proposal(statement: Statement, view: View, ballot: Ballot) -> Bool {
  statement.view == view and statement.act is :propose(proposed, _) and proposed == ballot
}

// The leader claimed the view, and the two accounts behind its claim allow the ballot.
pub spec fn has_mandate(logs: Logs, view: View, mandate: Number, ballot: Ballot) -> Bool {
  log = logs[leader_of(view)]
  mandate < log.size
    and log[mandate].view == view
    and log[mandate].act is :lead(backer, backing)
    and backing < logs[backer].size
    and allows(log[..mandate] + logs[backer][..backing], ballot)
}

// Any vote at the ballot's position is matched or outdated by a vote for the ballot.
spec fn allows(accounts: [Statement], ballot: Ballot) -> Bool {
  every vote in accounts {
    if vote.ballot() is some(cast) and cast.position == ballot.position {
      any latest in accounts { latest.view >= vote.view and latest.ballot() == ballot }
    }
  }
}

pub spec fn extends(longer: Logs, shorter: Logs) -> Bool {
  every board: BoardId { shorter[board].is_prefix_of(longer[board]) }
}

pub proof fn stays_lawful(before: Logs, after: Logs, added: Statement) {
  require is_lawful(before), is_supported(before, added)
  require if before[added.sender].last() is some(last) { precedes(last, added) }
  require after[added.sender] == before[added.sender] + [added]
  require every other: BoardId { other == added.sender or after[other] == before[other] }

  claim is_lawful(after)

  prove extends(after, before)
}

spec fn holds(logs: Logs, statement: Statement) -> Bool { logs[statement.sender].has(statement) }

// The logs hold a follower's vote for the ballot, and so also the leader's.
pub spec fn is_decided(logs: Logs, ballot: Ballot) -> Bool {
  any board: BoardId {
    any vote in logs[board] { vote.act is :vote(cast, _) and cast == ballot }
  }
}

// Returns the leader's proposal that a vote seconds, or a proposal itself.
spec fn proposal_behind(logs: Logs, statement: Statement) -> Statement {
  if statement.act is :vote(_, cited) {
    logs[leader_of(statement.view)].get(cited) else statement
  } else {
    statement
  }
}

proof fn every_vote_has_a_proposal(logs: Logs, statement: Statement, ballot: Ballot) {
  require is_lawful(logs), holds(logs, statement), statement.ballot() == ballot

  claim holds(logs, proposal_behind(logs, statement))
  claim is_proposal(proposal_behind(logs, statement), statement.view, ballot)
  claim proposal_behind(logs, statement).sender == leader_of(statement.view)
}

// In one view, all the votes at a position are for the same setting.
proof fn one_ballot_per_view(logs: Logs, one: Statement, other: Statement) {
  require is_lawful(logs), holds(logs, one), holds(logs, other), one.view == other.view
  require one.ballot()?.position == other.ballot()?.position

  claim one.ballot() == other.ballot()

  first = one.ballot() else return
  second = other.ballot() else return

  // Both go back to a proposal, and the leader has only one there.
  every_vote_has_a_proposal(logs, one, first)
  every_vote_has_a_proposal(logs, other, second)
  prove proposal_behind(logs, one) == proposal_behind(logs, other)
}

// It doesn't matter which of two equally late votes a ledger holds a new leader to.
pub proof fn latest_vote_binds(
  logs: Logs,
  accounts: [Statement],
  latest: Statement,
  ballot: Ballot,
) {
  require is_lawful(logs), every vote in accounts { holds(logs, vote) }
  require accounts.has(latest), latest.ballot()?.position == ballot.position
  require every vote in accounts {
    if vote.ballot()?.position == ballot.position { vote.view <= latest.view }
  }

  claim if allows(accounts, ballot) { latest.ballot() == ballot }

  rival =
    accounts.first_where(vote => vote.view >= latest.view and vote.ballot() == ballot) else return
  one_ballot_per_view(logs, latest, rival)
}

// A board's account at a later view lists what it said in an earlier one.
proof fn is_accounted_for(log: [Statement], statement: Statement, number: Number) {
  require is_in_order(log), log.has(statement), number < log.size, statement.view < log[number].view

  claim log[..number].has(statement)
}

// An account has no vote from the view that it opens, or from a later one.
proof fn account_is_earlier(log: [Statement], statement: Statement, number: Number) {
  require is_in_order(log), number < log.size, log[number].ballot() is none
  require log[..number].has(statement), statement.ballot() is not none

  claim log.has(statement) and statement.view < log[number].view
}

// Once a ballot has two votes, every vote at its position in that view or a later one is for it.
proof fn decision_binds(
  logs: Logs,
  second: Statement,
  decided: Ballot,
  later: Statement,
  ballot: Ballot,
) {
  require is_lawful(logs)
  require holds(logs, second), second.act is :vote(cast, _) and cast == decided
  require holds(logs, later), later.ballot() == ballot
  require later.view >= second.view, ballot.position == decided.position
  decreases later.view

  claim ballot == decided

  first = proposal_behind(logs, second)
  proposal = proposal_behind(logs, later)
  every_vote_has_a_proposal(logs, second, decided)
  every_vote_has_a_proposal(logs, later, ballot)
  leader = leader_of(later.view)
  if later.view == second.view {
    // A leader has only one proposal for a position in a view.
    prove proposal == first
    return
  }

  :propose(_, some(mandate)) = proposal.act else return
  prove has_mandate(logs, later.view, mandate, ballot)
  :lead(backer, backing) = logs[leader][mandate].act else return
  prove is_supported(logs, logs[leader][mandate])
  accounts = logs[leader][..mandate] + logs[backer][..backing]

  shared = if first.sender == leader or first.sender == backer { first } else { second }

  // Of three boards, the two that voted and the two that gave accounts have one in common.
  prove shared.sender == leader or shared.sender == backer
  is_accounted_for(
    logs[shared.sender],
    shared,
    if shared.sender == leader { mandate } else { backing },
  )
  prove accounts.has(shared)

  // So the leader followed a vote that's no older than the decision, and older than its own view.
  prove accounts.any(vote => vote.view >= second.view and vote.ballot() == ballot)
  latest =
    accounts.first_where(vote => vote.view >= second.view and vote.ballot() == ballot) else return

  // Whichever account has that vote, it's from an earlier view.
  if logs[leader][..mandate].has(latest) {
    account_is_earlier(logs[leader], latest, mandate)
  } else {
    account_is_earlier(logs[backer], latest, backing)
  }

  decision_binds(logs, second, decided, latest, ballot)
}

spec fn vote_for(logs: Logs, ballot: Ballot) -> Statement? {
  (logs[0] + logs[1] + logs[2]).first_where(vote => vote.act is :vote(cast, _) and cast == ballot)
}

pub proof fn decision_has_two_votes(logs: Logs, ballot: Ballot) {
  require is_lawful(logs), is_decided(logs, ballot)

  claim any follower: BoardId {
    any second in logs[follower] {
      second.ballot() == ballot
        and follower != leader_of(second.view)
        and any first in logs[leader_of(second.view)] {
          first.ballot() == ballot and first.view == second.view
        }
    }
  }

  // One is the follower's, and the other is the proposal that it cites.
  vote = vote_for(logs, ballot) else return
  every_vote_has_a_proposal(logs, vote, ballot)
}

proof fn one_decision_per_position(logs: Logs, one: Ballot, other: Ballot) {
  require is_lawful(logs), is_decided(logs, one), is_decided(logs, other)
  require one.position == other.position

  claim one == other

  for_one = vote_for(logs, one) else return
  for_other = vote_for(logs, other) else return
  if for_one.view <= for_other.view {
    decision_binds(logs, for_one, one, for_other, other)
  } else {
    decision_binds(logs, for_other, other, for_one, one)
  }
}

// Neither holds a number that the other has for a different statement.
pub spec fn are_consistent(ours: Logs, theirs: Logs) -> Bool {
  every board: BoardId {
    ours[board].is_prefix_of(theirs[board]) or theirs[board].is_prefix_of(ours[board])
  }
}

spec fn merged(ours: Logs, theirs: Logs) -> Logs {
  [
    if ours[0].size >= theirs[0].size { ours[0] } else { theirs[0] },
    if ours[1].size >= theirs[1].size { ours[1] } else { theirs[1] },
    if ours[2].size >= theirs[2].size { ours[2] } else { theirs[2] },
  ]
}

pub proof fn decisions_agree(ours: Logs, theirs: Logs, one: Ballot, other: Ballot) {
  require is_lawful(ours), is_lawful(theirs), are_consistent(ours, theirs)
  require is_decided(ours, one), is_decided(theirs, other), one.position == other.position

  claim one == other

  // What the two know between them is lawful too, and has both decisions.
  both = merged(ours, theirs)
  prove every board: BoardId {
    every statement in both[board] { is_supported(both, statement) }
  }

  one_decision_per_position(both, one, other)
}
