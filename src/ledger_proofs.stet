// What follows from a ledger's claims, for a whole job or a pair of ledgers. None of this is built.
import ./agreement
import ./ledger { Ledger }
import ./offenses
import ./protocol { Ballot, BoardId, Message, Position, Setting, leader_of }
import ./requests { Request }

// Two ledgers never commit different settings at one position, unless a counter gave one number to
// two messages.
pub proof fn ledgers_agree(ours: Ledger, theirs: Ledger, position: Position) {
  require agreement.are_consistent(ours.logs, theirs.logs)
  require position < ours.committed.size and position < theirs.committed.size

  claim ours.committed[position] == theirs.committed[position]

  agreement.decisions_agree(
    ours.logs,
    theirs.logs,
    Ballot { position, setting: ours.committed[position] },
    Ballot { position, setting: theirs.committed[position] },
  )
}

// The ledger has heard nothing but the requests of this job, in whatever order.
pub spec fn works_on(ledger: Ledger, job: [Request]) -> Bool {
  requests.is_numbered(job) and every setting: Setting {
    if ledger.asked.has(setting) { job.any(request => request.setting == setting) }
  }
}

// No setting is committed before every earlier request for its output.
pub proof fn commits_keep_order(
  ledger: Ledger,
  job: [Request],
  earlier: Size,
  later: Size,
  position: Position,
) {
  require works_on(ledger, job), earlier < later < job.size
  require job[earlier].setting.output == job[later].setting.output
  require ledger.committed.get(position) == job[later].setting

  claim ledger.committed[..position].has(job[earlier].setting)

  // Something with that turn is committed, and the job has only one such request.
  wanted = job[earlier].setting
  prove offenses.has_turn(ledger.committed[..position], wanted.output, wanted.turn)
}

// No output ends on a stale level: once its last request is committed, nothing sets it again.
pub proof fn last_request_stands(
  ledger: Ledger,
  job: [Request],
  last: Size,
  position: Position,
  afterward: Position,
) {
  require works_on(ledger, job), last < job.size, position < afterward < ledger.committed.size
  require every request in job[last + 1..] { request.setting.output != job[last].setting.output }
  require ledger.committed[position] == job[last].setting

  claim ledger.committed[afterward].output != job[last].setting.output

  stale = ledger.committed[afterward]
  index = job.find_where(request => request.setting == stale) else return
  if index < last and stale.output == job[last].setting.output {
    commits_keep_order(ledger, job, index, last, position)
  }
}

// Behind each commit are votes for it by two different boards in one view.
pub proof fn commit_has_two_votes(ledger: Ledger, position: Position) {
  require position < ledger.committed.size

  spec ballot = Ballot { position, setting: ledger.committed[position] }
  claim any follower: BoardId {
    any second in ledger.logs[follower] {
      second.ballot() == ballot
        and follower != leader_of(second.view)
        and any first in ledger.logs[leader_of(second.view)] {
          first.ballot() == ballot and first.view == second.view
        }
    }
  }

  agreement.decision_has_two_votes(ledger.logs, ballot)
}

// A message that one ledger has accepted is no offense to any other.
pub proof fn verdicts_agree(ours: Ledger, theirs: Ledger, message: Message) {
  spec statement = message.statement
  spec log = ours.logs[statement.sender]

  require agreement.are_consistent(ours.logs, theirs.logs)
  require log.get(statement.number) == statement
  require offenses.accounts_for(message, log[..statement.number])

  claim not theirs.must_reject(message)

  if statement.number != theirs.logs[statement.sender].size { return }
  offenses.lawful_anywhere(ours.logs, theirs.logs, statement)
  :propose(ballot, _) = statement.act else return
  if ballot.position > theirs.committed.size { return }

  // Both judge it by the same commits.
  prove every position in 0..ballot.position {
    ours.committed[position] == theirs.committed[position]
  } by {
    ledgers_agree(ours, theirs, position)
  }
}
