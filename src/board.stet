// How a board listens: it checks each message's stamp, and holds the message until the ledger can
// accept or reject it. One that hides a numbered message may be rejected sooner.
import ./agreement
import ./counters { Counters }
import ./ledger { Ledger }
import ./offenses
import ./protocol {
  Ballot, BoardId, Draft, Logs, Message, Number, Setting, Statement, all_boards, board_count,
}
import ./queue { Queue }
import ./verdicts { Missing, Offense, Verdict }

// Where a sender stands with a board. `is_holding` means that the sender's next message is waiting,
// and that its account has been found right.
type Standing =
  | unexposed(is_holding: Bool)
  // It hid a message, but the ledger hasn't reached that offense. Its earlier messages still count,
  // since another board may have committed on them.
  | exposed(is_holding: Bool)
  // The ledger has reached an offense, and will go no further.
  | barred

// What the standing becomes once the ledger has judged the sender's next message.
table standing_after(standing: Standing, verdict: Verdict) -> Standing {
  _             | :reject(_) => :barred
  :unexposed(_) | _          => :unexposed(verdict is :wait(_))
  :exposed(_)   | _          => :exposed(verdict is :wait(_))
  :barred       | _          => :barred
}

pub type Board {
  pub readonly id: BoardId,
  pub readonly ledger: Ledger = Ledger.new(),
  pub readonly received: [Map<Number, Message>; board_count] = [Map(), Map(), Map()],
  // What has arrived without a gap and hides nothing, even if the ledger can't accept it yet.
  pub readonly audited: Logs = [[], [], []],
  standings: [Standing; board_count] = [Standing.unexposed(false); board_count],
  pub readonly queue: Queue = Queue.new(),
}
  claim every sender: BoardId {
    every number, message in @received[sender] {
      message.statement.sender == sender and message.statement.number == number
    }
  }

  // All that the ledger has accepted came in a message with that number, which hid nothing.
  claim every sender: BoardId {
    every number, statement in @ledger.logs[sender] {
      @received[sender].get(number) is some(message)
        and message.statement == statement
        and offenses.accounts_for(message, @ledger.logs[sender][..number])
    }
  }

  claim every sender: BoardId {
    every number, statement in @audited[sender] {
      @received[sender].get(number) is some(message)
        and message.statement == statement
        and not offenses.hides_any(message, @audited[sender][..number])
    }
  }

  // A sender is exposed only for a message that really is an offense, or hides an earlier one.
  claim every sender: BoardId {
    if @is_barred(sender) {
      @received[sender].get(@ledger.logs[sender].size) is some(message)
        and @ledger.must_reject(message)
    }
  }

  claim every sender: BoardId {
    if @standings[sender] is :exposed(_) {
      @received[sender].get(@audited[sender].size) is some(message)
        and offenses.hides_any(message, @audited[sender])
    }
  }

  claim every sender: BoardId {
    if @is_holding(sender) {
      @received[sender].get(@ledger.logs[sender].size) is some(message)
        and offenses.accounts_for(message, @ledger.logs[sender])
    }
  }

  claim @queue.is_up_to_date_with(@ledger)

pub type Event =
  | drops_forgery(Statement)
  | holds(Statement, Missing)
  | accepts(Statement)
  | commits(second_vote: Statement)
  | rejects(Statement, Offense)

pub fn Board.new(id: BoardId) -> Board { Board { id } }

pub fn Board.is_exposed(self, sender: BoardId) -> Bool { @standings[sender] is not :unexposed(_) }

fn Board.is_barred(self, sender: BoardId) -> Bool { @standings[sender] is :barred }

fn Board.is_holding(self, sender: BoardId) -> Bool {
  @standings[sender] is :unexposed(true) | :exposed(true)
}

pub fn Board.has_pending(self) -> Bool {
  // No request is forgotten before it's committed, and none is kept afterward.
  claim result == any setting: Setting { queue.is_pending(@ledger, setting) }

  @queue.has_pending(@ledger)
}

// Says what the board's own ledger would make of this as its next message.
pub fn Board.judge_draft(self, draft: Draft) -> Verdict {
  number = @ledger.logs[@id].size
  statement = Statement { sender: @id, number, view: draft.view, act: draft.act }
  @ledger.judge(Message { statement, account: draft.account })
}

pub spec fn Board.has_only_stamped(self, counters: Counters) -> Bool {
  every sender: BoardId {
    every _, message in @received[sender] { counters.vouch_for(message) }
  }
}

// It's the same board, and has taken back nothing that it accepted or committed.
pub spec fn Board.grew_from(self, earlier: Board) -> Bool {
  @id == earlier.id
    and earlier.ledger.committed.is_prefix_of(@ledger.committed)
    and agreement.extends(@ledger.logs, earlier.ledger.logs)
}

pub spec fn Board.keeps_messages_of(self, earlier: Board) -> Bool {
  every sender: BoardId {
    every number, message in earlier.received[sender] { @received[sender].get(number) == message }
  }
}

// The sender's message whose turn has come, if it has arrived.
pub spec fn Board.next_from(self, sender: BoardId) -> Message? {
  @received[sender].get(@ledger.logs[sender].size)
}

// A message whose turn has come is held only if it's no offense, and still lacks something.
spec fn Board.is_caught_up_with(self, sender: BoardId) -> Bool {
  message = @next_from(sender) else return true
  @is_barred(sender)
    or (not @ledger.must_reject(message) and @ledger.missing_for(message.statement) is not none)
}

pub spec fn Board.is_caught_up(self) -> Bool {
  every sender: BoardId { @is_caught_up_with(sender) }
}

pub spec fn Board.next_to_audit(self, sender: BoardId) -> Message? {
  @received[sender].get(@audited[sender].size)
}

// Only a gap in the sender's numbers holds up the audit.
pub spec fn Board.has_audited(self, sender: BoardId) -> Bool {
  @is_exposed(sender) or @next_to_audit(sender) is none
}

pub spec fn Board.keeps_audits_of(self, earlier: Board) -> Bool {
  every sender: BoardId {
    if earlier.has_audited(sender) { @has_audited(sender) }
  }
}

// The events tell all that this board has decided, and no more: each commit in order, and one
// rejection for each sender that it has exposed.
pub spec fn Board.is_told_by(self, story: [Event]) -> Bool {
  commits = commits_in(story)
  commits.size == @ledger.committed.size
    and (every position, setting in @ledger.committed {
      commits[position] == Ballot { position, setting }
    })
    and (every sender: BoardId { rejection_count(story, sender) == Int(@is_exposed(sender)) })
    and every event in story {
      if event is :rejects(statement, offense) { @has_rejected(statement, offense) }
    }
}

// A call has added to the events just what the board did. `past` is whatever the caller has already
// taken away from them.
pub spec fn keeps_story_true(before: Board, had: [Event], after: Board, events: [Event]) -> Bool {
  every past: [Event] {
    if before.is_told_by(past + had) { after.is_told_by(past + events) }
  }
}

spec fn commits_in(events: [Event]) -> [Ballot?] {
  events.flat_map(event => if event is :commits(second) { [second.ballot()] } else { [] })
}

spec fn rejection_count(events: [Event], sender: BoardId) -> Int {
  events.count(event => event is :rejects(statement, _) and statement.sender == sender)
}

// The sender was exposed for this statement, and the offense names whatever it hid.
spec fn Board.has_rejected(self, statement: Statement, offense: Offense) -> Bool {
  sender = statement.sender
  message = @received[sender].get(statement.number) else return false
  named = if offense is :hides(hidden) { hidden } else { [] }
  log = @ledger.logs[sender]
  @is_exposed(sender)
    and message.statement == statement
    and ((@is_barred(sender)
        and statement.number == log.size
        and offenses.hides_just(message, log, named))
      or (statement.number == @audited[sender].size
        and not named.is_empty()
        and offenses.hides_just(message, @audited[sender], named)))
}

pub fn Board.hear_request(edit self, setting: Setting, edit events: List<Event>) {
  claim @ledger.adds_request_to(old @ledger, setting)
  claim if (old self).is_caught_up() { @is_caught_up() }
  claim identical(@received, old @received)
  claim @grew_from(old self), @keeps_audits_of(old self)
  claim keeps_story_true(old self, old events, self, events)

  @ledger.hear_request(setting)
  @queue.advance(@ledger)

  // No other message can have been waiting for a request.
  if all_boards.any(sender => @holds_asked_proposal(sender)) { @catch_up(edit events) }
}

// Whether the sender's next message proposes something that has been asked for.
fn Board.holds_asked_proposal(self, sender: BoardId) -> Bool {
  not @is_barred(sender)
    and @received[sender].get(@ledger.logs[sender].size) is some(message)
    and message.statement.act is :propose(ballot, _)
    and @ledger.asked.has(ballot.setting)
}

// Returns whether the message is genuine and new, in which case an honest board passes it on.
pub fn Board.receive(
  edit self,
  message: Message,
  counters: Counters,
  edit events: List<Event>,
) -> Bool {
  claim if (old self).has_only_stamped(counters) { @has_only_stamped(counters) }
  claim if (old self).is_caught_up() { @is_caught_up() }
  claim identical(@ledger.asked, old @ledger.asked)
  claim @grew_from(old self), @keeps_audits_of(old self)
  claim keeps_story_true(old self, old events, self, events)

  // A genuine message is kept unless its sender has been exposed, and any other changes nothing.
  spec from = message.statement.sender
  spec number = message.statement.number
  claim result
    == (counters.vouch_for(message)
      and not (old self).is_exposed(from)
      and not (old @received)[from].has(number))
  claim if result { @received[from].get(number) == message } else { identical(self, old self) }
  claim @keeps_messages_of(old self)

  // One that's lawful and lacks nothing is accepted at once.
  claim if result and (old @ledger).accepts(message) { number < @ledger.logs[from].size }

  statement = message.statement
  if not counters.vouch_for(message) {
    events.push(:drops_forgery(statement))
    return false
  }

  sender = statement.sender
  if @is_exposed(sender) or @received[sender].has(statement.number) { return false }
  @received[sender][statement.number] = message
  if statement.number == @ledger.logs[sender].size { @catch_up(edit events) }
  @audit(sender, edit events)
  if not @is_exposed(sender) and @ledger.judge(message) is :wait(missing) {
    events.push(:holds(statement, missing))
  }

  true
}

// Checks each account as soon as its sender's lower numbers have been seen. The ledger might never
// get that far, since one of those messages may wait for something that never comes.
fn Board.audit(edit self, sender: BoardId, edit events: List<Event>) {
  claim @has_audited(sender), @keeps_audits_of(old self)
  claim identical(self, Board { ..old self, audited: @audited, standings: @standings })
  claim every other: BoardId {
    @is_barred(other) == (old self).is_barred(other)
      and @is_holding(other) == (old self).is_holding(other)
  }

  claim keeps_story_true(old self, old events, self, events)

  if @is_exposed(sender) { return }
  while @received[sender].get(@audited[sender].size) is some(message) {
    decreases @highest_number(sender) + 1 - @audited[sender].size

    hidden = ledger.hidden_by(message, @audited[sender])
    if not hidden.is_empty() {
      @standings[sender] = :exposed(@is_holding(sender))
      events.push(:rejects(message.statement, :hides(hidden)))
      return
    }

    @audited[sender].push(message.statement)
  }
}

// Accepting one sender's message can release another's, so this goes on until all three are stuck.
fn Board.catch_up(edit self, edit events: List<Event>) {
  claim @ledger.accepts_as_much_as(old @ledger)
  claim @is_caught_up()
  claim identical(@ledger.asked, old @ledger.asked)
  claim identical(@received, old @received)
  claim @grew_from(old self), @keeps_audits_of(old self)
  claim keeps_story_true(old self, old events, self, events)

  while @accept_next(0, edit events)
      or @accept_next(1, edit events)
      or @accept_next(2, edit events) {
    decreases @backlog()
  }
}

// No more messages than this can be accepted until another arrives.
spec fn Board.backlog(self) -> Int { @backlog_of(0) + @backlog_of(1) + @backlog_of(2) }

spec fn Board.backlog_of(self, sender: BoardId) -> Int {
  max(@highest_number(sender) + 1 - @ledger.logs[sender].size, 0)
}

spec fn Board.highest_number(self, sender: BoardId) -> Int { @received[sender].keys().max() else 0 }

fn Board.accept_next(edit self, sender: BoardId, edit events: List<Event>) -> Bool {
  claim if result { @backlog() < (old self).backlog() }
  claim @ledger.accepts_as_much_as(old @ledger)
  claim result or (@is_caught_up_with(sender) and identical(@ledger, old @ledger))
  claim every other: BoardId {
    other == sender or @is_barred(other) == (old self).is_barred(other)
  }

  claim identical(@ledger.asked, old @ledger.asked)
  claim identical(@received, old @received)
  claim @grew_from(old self), @keeps_audits_of(old self)
  claim keeps_story_true(old self, old events, self, events)
  claim every event in events[(old events).size..] {
    if event is :rejects(_, offense) {
      @next_from(sender) is some(rejected) and @ledger.judge(rejected) == :reject(offense)
    }
  }

  if @is_barred(sender) { return false }
  message = @received[sender].get(@ledger.logs[sender].size) else return false

  // Any arrival may bring the board back to a held message, so its account is only read once.
  if @is_holding(sender) and @ledger.judge_statement(message.statement) is :wait(_) { return false }
  position = @ledger.committed.size
  verdict = @ledger.process(message)
  if verdict is :reject(offense) and @standings[sender] is :unexposed(_) {
    events.push(:rejects(message.statement, offense))
  }

  @standings[sender] = standing_after(@standings[sender], verdict)
  if verdict is not :accept { return false }
  events.push(:accepts(message.statement))
  if @ledger.committed.size > position {
    @queue.advance(@ledger)
    events.push(:commits(message.statement))
    prove every past: [Event] {
      if (old self).is_told_by(past + old events) { @is_told_by(past + events) }
    } by {
      commit_is_told(old self, past + old events, self, past + events, message.statement)
    }
  }

  true
}

proof fn commit_is_told(
  before: Board,
  had: [Event],
  after: Board,
  story: [Event],
  vote: Statement,
) {
  require story == had + [:accepts(vote)] + [:commits(vote)]
  require vote.ballot() is some(ballot)
    and ballot.position == before.ledger.committed.size
    and after.ledger.committed == before.ledger.committed + [ballot.setting]
  require identical(after.received, before.received)
  require after.audited == before.audited, not before.is_barred(vote.sender)
  require every sender: BoardId {
    after.is_exposed(sender) == before.is_exposed(sender)
      and after.is_barred(sender) == before.is_barred(sender)
  }

  require every other: BoardId {
    other == vote.sender or after.ledger.logs[other] == before.ledger.logs[other]
  }

  claim if before.is_told_by(had) { after.is_told_by(story) }

  if not before.is_told_by(had) { return }
  prove commits_in(story) == commits_in(had) + [vote.ballot()]
}
