// What one board has accepted from each sender, and the settings that it has committed.
//
// A ledger takes nothing on trust. It accepts a sender's statements in the order of their numbers,
// and each one only after whatever it cites. A rejected statement leaves a gap that can never be
// filled, so nothing that its sender stamps afterward is accepted either.
part ledger_history

import ./agreement
import ./inbox { Inbox }
import ./offenses
import ./protocol {
  Ballot, BoardId, Draft, Logs, Message, Number, Position, Setting, Statement, Turn, View,
  board_count, leader_of,
}
import ./verdicts { Missing, Verdict }

pub type Ledger {
  pub readonly asked: Inbox = Inbox.new(),
  pub readonly logs: Logs = [[], [], []],
  pub readonly committed: List<Setting> = [],
  positions: Map<Setting, Position> = Map(),  // An index of `committed`.
  // How long each log was when each position opened. No vote there comes any earlier.
  openings: List<[Number; board_count]> = [[0, 0, 0]],
}
  claim agreement.is_lawful(@logs)
  claim every position, setting in @committed {
    agreement.is_decided(@logs, Ballot { position, setting })
  }

  claim every position, setting in @committed { @positions.get(setting) == position }
  claim every setting, position in @positions { @committed.get(position) == setting }

  // Only settings that the operator asked for are committed, each at most once.
  claim every setting in @committed { @asked.has(setting) }
  claim every position, setting in @committed { not @committed[..position].has(setting) }
  claim every board: BoardId {
    every statement in @logs[board] {
      if statement.act is :propose(ballot, _) { may_commit(@asked, @committed, ballot) }
    }
  }

  // Each output's settings are committed turn by turn.
  claim every position, setting in @committed {
    offenses.is_in_turn(@committed[..position], setting)
  }

  claim @openings.size == @committed.size + 1
  claim every opening in @openings {
    every board: BoardId { opening[board] <= @logs[board].size }
  }
  claim every board: BoardId {
    every number, statement in @logs[board] {
      if statement.ballot() is some(ballot) {
        ballot.position < @openings.size and @openings[ballot.position][board] <= number
      }
    }
  }

  // Two votes are enough: wherever a follower's has been accepted, a setting is committed.
  claim every board: BoardId {
    every statement in @logs[board] {
      if statement.act is :vote(ballot, _) { ballot.position < @committed.size }
    }
  }

spec fn may_commit(asked: Inbox, committed: [Setting], ballot: Ballot) -> Bool {
  asked.has(ballot.setting)
    and ballot.position <= committed.size
    and not committed[..ballot.position].has(ballot.setting)
    and offenses.is_in_turn(committed[..ballot.position], ballot.setting)
}

pub spec fn Ledger.must_reject(self, message: Message) -> Bool {
  offenses.is_offense(@logs, @asked, @committed, message)
}

// The first thing that the statement relies on and that this ledger doesn't have yet.
pub spec fn Ledger.missing_for(self, statement: Statement) -> Missing? {
  next = @logs[statement.sender].size
  if statement.number > next { return :message(statement.sender, next) }
  match statement.act {
    :propose(ballot, _) if ballot.position > @committed.size => :commit(@committed.size)
    :propose(ballot, _) if not @asked.has(ballot.setting) => :request(ballot.setting)
    :vote(_, proposal) if proposal >= @logs[leader_of(statement.view)].size =>
      :message(leader_of(statement.view), proposal)
    :lead(backer, backing) if backing >= @logs[backer].size => :message(backer, backing)
    else => none
  }
}

// Every offense is rejected, and nothing else is. Any other new message waits for as long as
// something that it relies on is missing, and is then accepted.
pub spec fn Ledger.is_fair(self, message: Message, verdict: Verdict) -> Bool {
  if message.statement.number < @logs[message.statement.sender].size {
    verdict is :already_accepted
  } else if @must_reject(message) {
    verdict is :reject(_)
  } else if @missing_for(message.statement) is some(missing) {
    verdict == :wait(missing)
  } else {
    verdict is :accept
  }
}

// The message has been accepted, or would be now.
pub spec fn Ledger.accepts(self, message: Message) -> Bool {
  message.statement.number < @logs[message.statement.sender].size
    or (not @must_reject(message) and @missing_for(message.statement) is none)
}

pub spec fn Ledger.accepts_as_much_as(self, earlier: Ledger) -> Bool {
  every message: Message {
    if earlier.accepts(message) { @accepts(message) }
  }
}

// If the sender's counter gave this draft the number whose turn has come, it would be accepted.
pub spec fn Ledger.would_accept(self, sender: BoardId, draft: Draft) -> Bool {
  statement = Statement { sender, number: @logs[sender].size, view: draft.view, act: draft.act }
  @accepts(Message { statement, account: draft.account })
}

pub fn Ledger.new() -> Ledger { Ledger {} }

pub fn Ledger.hear_request(edit self, setting: Setting) {
  claim @adds_request_to(old self, setting)

  @asked.hear(setting)
}

pub spec fn Ledger.adds_request_to(self, earlier: Ledger, setting: Setting) -> Bool {
  @asked.adds_to(earlier.asked, setting)
}

pub fn Ledger.has_committed(self, setting: Setting) -> Bool {
  claim result == @committed.has(setting)

  @positions.has(setting)
}

// Accepts the message if the rules allow it, and otherwise changes nothing.
pub fn Ledger.process(edit self, message: Message) -> Verdict {
  claim result == (old self).judge(message), (old self).is_fair(message, result)

  // A message waits until all its sender's lower numbers are seen.
  spec sender = message.statement.sender
  spec next = (old @logs)[sender].size
  claim if message.statement.number > next { result == :wait(:message(sender, next)) }
  claim if result is :accept {
    message.statement.number == next and @logs[sender] == (old @logs)[sender] + [message.statement]
  }

  claim every other: BoardId { other == sender or @logs[other] == (old @logs)[other] }
  claim identical(@asked, old @asked)
  claim if result is not :accept { identical(self, old self) }

  // A claim or a join that hides a numbered message is rejected when its turn comes, and what it
  // hid is named.
  claim every hidden in (old @logs)[sender] {
    if message.statement.act is :lead(_, _) | :join
        and message.statement.number == next
        and message.account.omits(hidden) {
      result is :reject(:hides(named)) and named.has(hidden)
    }
  }

  claim if result is :reject(:hides(named)) {
    not named.is_empty()
      and every hidden in named { @logs[sender].has(hidden) and message.account.omits(hidden) }
  }

  // Accepting one message neither spoils another nor excuses an offense.
  claim @accepts_as_much_as(old self)
  claim every other: Message {
    if other.statement.sender != sender and (old self).must_reject(other) { @must_reject(other) }
  }

  // A commit is never taken back.
  claim (old @committed).is_prefix_of(@committed)

  // Only a follower's vote commits, and only what it's for.
  claim @committed == old @committed
    or (result is :accept
      and message.statement.act is :vote(ballot, _)
      and ballot.position == (old @committed).size
      and @committed == old @committed + [ballot.setting])

  // Two votes are enough: once a follower's is accepted, its position is committed.
  claim if result is :accept and message.statement.act is :vote(ballot, _) {
    ballot.position < @committed.size
  }

  verdict = @judge(message)
  if verdict is not :accept { return verdict }
  statement = message.statement
  @logs[statement.sender].push(statement)
  proof agreement.stays_lawful(old @logs, @logs, statement)

  // A vote is accepted only after the leader's matching proposal, so it's the second of two.
  if statement.act is :vote(ballot, _) and ballot.position == @committed.size {
    @committed.push(ballot.setting)
    @positions[ballot.setting] = ballot.position
    @openings.push([@logs[0].size, @logs[1].size, @logs[2].size])
  }

  :accept
}

// Says what `process` would do with the message.
pub fn Ledger.judge(self, message: Message) -> Verdict {
  claim @is_fair(message, result)
  claim if result is :reject(charge) {
    offenses.has_evidence(@logs, @asked, @committed, message.statement, charge)
  }

  claim if result is :accept { agreement.is_supported(@logs, message.statement) }
  claim if result is :accept and @logs[message.statement.sender].last() is some(last) {
    agreement.precedes(last, message.statement)
  }

  statement = message.statement
  history = @logs[statement.sender]
  if statement.number < history.size { return :already_accepted }
  if statement.number > history.size { return :wait(:message(statement.sender, history.size)) }
  if statement.act is :lead(_, _) | :join
      and message.account is :listing(listed)
      and listed.value != history {
    hidden = hidden_by(message, history)
    return :reject(if hidden.is_empty() { :garbles_account } else { :hides(hidden) })
  }

  @judge_statement(statement)
}

// Judges its sender's next statement as if the account were right, and so without reading it.
pub fn Ledger.judge_statement(self, statement: Statement) -> Verdict {
  if @logs[statement.sender].last() is some(last) {
    if step_of(statement) == step_of(last) { return :reject(:repeats_step(last)) }
    if step_of(statement) < step_of(last) { return :reject(:goes_back(last)) }
  }

  match statement.act {
    :propose(ballot, mandate) => @judge_proposal(statement, ballot, mandate)
    :vote(ballot, proposal) => @judge_vote(statement, ballot, proposal)
    :join => :accept
    :lead(backer, backing) => @judge_claim(statement, backer, backing)
  }
}

// Returns the statements that a claim or a join leaves out of its account.
pub fn hidden_by(message: Message, history: [Statement]) -> List<Statement> {
  claim offenses.hides_just(message, history, result)

  :listing(listed) = message.account else return []
  if message.statement.act is not :lead(_, _) | :join or listed.value == history { return [] }
  shown = Set.of(listed)
  history.filter(earlier => not shown.has(earlier))
}

// Within a view, these two stages come before position 0.
const joining_stage = -2
const claiming_stage = -1

// A board has to move forward with each statement: from view to view, and within one from joining
// it to claiming it and then through the positions. So it can't vote twice at a position in one
// view, or vote in a view that it has left.
fn step_of(statement: Statement) -> (Int, Int) {
  stage = match statement.act {
    :join => joining_stage
    :lead(_, _) => claiming_stage
    :propose(ballot, _) | :vote(ballot, _) => ballot.position
  }

  (statement.view, stage)
}

fn Ledger.judge_proposal(self, statement: Statement, ballot: Ballot, mandate: Number?) -> Verdict {
  proved require statement.act == :propose(ballot, mandate)
  claim (result is :reject(_))
    == (not agreement.is_supported(@logs, statement)
      or offenses.is_replay(@committed, statement)
      or offenses.is_overtaking(@asked, @committed, statement))

  if statement.sender != leader_of(statement.view) { return :reject(:wrong_role) }
  if statement.view > 0 and mandate is none { return :reject(:false_citation) }
  if mandate is some(number) {
    if not @is_mandate(statement.view, number) { return :reject(:false_citation) }
    if @inherited_vote(statement.view, number, ballot.position) is some(vote)
        and vote.ballot() != ballot {
      proof agreement.latest_vote_binds(
        @logs,
        @accounts_behind(statement.view, number),
        vote,
        ballot,
      )
      return :reject(:overrides(vote))
    }
  }

  // Both may be on their way, so neither is evidence of a lie.
  if ballot.position > @committed.size { return :wait(:commit(@committed.size)) }
  if not @asked.has(ballot.setting) { return :wait(:request(ballot.setting)) }

  if @positions.get(ballot.setting) is some(position) and position < ballot.position {
    return :reject(:replays(position))
  }

  if @earliest_overtaken(ballot) is some(earlier) { :reject(:overtakes(earlier)) } else { :accept }
}

fn Ledger.judge_vote(self, statement: Statement, ballot: Ballot, proposal: Number) -> Verdict {
  leader = leader_of(statement.view)
  if statement.sender == leader { return :reject(:wrong_role) }
  cited = @logs[leader].get(proposal) else return :wait(:message(leader, proposal))
  is_match =
    cited.view == statement.view and cited.act is :propose(proposed, _) and proposed == ballot
  if is_match { :accept } else { :reject(:false_citation) }
}

fn Ledger.judge_claim(self, statement: Statement, backer: BoardId, backing: Number) -> Verdict {
  leader = leader_of(statement.view)
  if statement.sender != leader or backer == leader { return :reject(:wrong_role) }
  cited = @logs[backer].get(backing) else return :wait(:message(backer, backing))
  if cited.view == statement.view and cited.act is :join {
    :accept
  } else {
    :reject(:false_citation)
  }
}
