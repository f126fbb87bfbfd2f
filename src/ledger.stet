// What one board has accepted from each sender, and the settings that it has committed.
//
// A ledger takes nothing on trust. It accepts a sender's statements in the order of their numbers,
// and each one only after whatever it cites. A rejected statement leaves a gap that can never be
// filled, so nothing that its sender stamps afterward is accepted either.
import ./protocol {
  Ballot, BoardId, Message, Number, Position, Setting, Statement, board_count, leader_of,
}

// For each sender, its statements from number 0 on.
pub type Logs = [List<Statement>; board_count]

pub type Ledger {
  pub readonly asked: List<Setting> = [],  // What this board has heard from the operator.
  pub readonly logs: Logs = [[], [], []],
  pub readonly committed: List<Setting> = [],
}

pub type Verdict = accept | already_accepted | wait(Missing) | reject(Offense)

// What a message waits for.
pub type Missing = message(BoardId, Number) | commit(Position) | request(Setting)

// A breach of the rules that no delay in the network could explain.
pub type Offense =
  | repeats_step(Statement)  // It already took this step, in that statement.
  | goes_back(Statement)     // It had moved past this step, in that statement.
  | wrong_role
  | false_citation
  | replays(Position)  // The setting is already committed there.

pub fn Ledger.hear_request(edit self, setting: Setting) { @asked.push(setting) }

// Accepts the message if the rules allow it, and otherwise changes nothing.
pub fn Ledger.process(edit self, message: Message) -> Verdict {
  // A message waits until all its sender's lower numbers are seen.
  spec sender = message.statement.sender
  spec next = (old @logs)[sender].size
  claim if message.statement.number > next { result == :wait(:message(sender, next)) }
  claim if result is :accept {
    message.statement.number == next and @logs[sender] == (old @logs)[sender] + [message.statement]
  }

  claim every other: BoardId { other == sender or @logs[other] == (old @logs)[other] }
  claim if result is not :accept { identical(self, old self) }

  // A commit is never taken back.
  claim (old @committed).is_prefix_of(@committed)

  verdict = @judge(message)
  if verdict is not :accept { return verdict }
  statement = message.statement
  @logs[statement.sender].push(statement)

  // A vote is accepted only after the leader's matching proposal, so it's the second of two.
  if statement.act is :vote(ballot, _) and ballot.position == @committed.size {
    @committed.push(ballot.setting)
  }

  :accept
}

fn Ledger.judge(self, message: Message) -> Verdict {
  statement = message.statement
  history = @logs[statement.sender]
  if statement.number < history.size { return :already_accepted }
  if statement.number > history.size { return :wait(:message(statement.sender, history.size)) }
  if history.last() is some(last) {
    if step_of(statement) == step_of(last) { return :reject(:repeats_step(last)) }
    if step_of(statement) < step_of(last) { return :reject(:goes_back(last)) }
  }

  match statement.act {
    :propose(ballot, _) => @judge_proposal(statement, ballot)
    :vote(ballot, proposal) => @judge_vote(statement, ballot, proposal)
    :join | :lead(_, _) => :reject(:wrong_role)
  }
}

// A board has to move forward with each statement: from view to view, and within one from joining
// it to claiming it and then through the positions. So it can't vote twice at a position in one
// view, or vote in a view that it has left.
fn step_of(statement: Statement) -> (Int, Int) {
  stage = match statement.act {
    :join => -2
    :lead(_, _) => -1
    :propose(ballot, _) | :vote(ballot, _) => ballot.position
  }

  (statement.view, stage)
}

fn Ledger.judge_proposal(self, statement: Statement, ballot: Ballot) -> Verdict {
  if statement.sender != leader_of(statement.view) { return :reject(:wrong_role) }
  if statement.view > 0 { return :reject(:false_citation) }

  // Both may be on their way, so neither is evidence of a lie.
  if ballot.position > @committed.size { return :wait(:commit(@committed.size)) }
  if not @asked.has(ballot.setting) { return :wait(:request(ballot.setting)) }

  if @committed[..ballot.position].find(ballot.setting) is some(position) {
    return :reject(:replays(position))
  }

  :accept
}

fn Ledger.judge_vote(self, statement: Statement, ballot: Ballot, proposal: Number) -> Verdict {
  leader = leader_of(statement.view)
  if statement.sender == leader { return :reject(:wrong_role) }
  cited = @logs[leader].get(proposal) else return :wait(:message(leader, proposal))
  is_match =
    cited.view == statement.view and cited.act is :propose(proposed, _) and proposed == ballot
  if is_match { :accept } else { :reject(:false_citation) }
}
