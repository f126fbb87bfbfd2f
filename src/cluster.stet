// The three boards and their counters.
//
// The rest of the simulator may have any board stamp anything, and deliver any message, real or
// made up, to any board at any time. So what's claimed here covers every liar and every network.
import ./agreement
import ./board { Board, Event }
import ./counters { Counters }
import ./honest
import ./inbox { Place }
import ./ledger_proofs
import ./offenses
import ./protocol { BoardId, Draft, Message, Number, Position, Setting, board_count }

pub type Cluster {
  counters: Counters,
  pub readonly boards: [Board; board_count],
  // The boards that have used `stamp`. An honest one only uses `speak`.
  liars: ProofOnly<List<BoardId>> = proof_only([]),
}
  claim every id: BoardId { @boards[id].id == id }
  claim every id: BoardId {
    @liars.has(id) or @boards[id].ledger.logs[id].size >= @counters.stamped[id].size
  }

  claim every id: BoardId { @boards[id].has_only_stamped(@counters) }
  claim every id: BoardId { @boards[id].is_caught_up() }
  claim every id: BoardId {
    every sender: BoardId { @boards[id].has_audited(sender) }
  }

  // These also cover any method that's added later.
  claim every method { @keeps_commits_of(old self) and @keeps_messages_of(old self) }
  claim every method except [ask] {
    every id: BoardId {
      identical(@boards[id].ledger.asked, (old @boards)[id].ledger.asked)
    }
  }

pub fn Cluster.new() -> Cluster {
  claim every id: BoardId {
    every place: Place { result.boards[id].ledger.asked.heard_at(place) is none }
  }

  claim every id: BoardId { result.boards[id].is_told_by([]) }
  claim every id: BoardId { result.is_honest(id) }

  Cluster { counters: Counters.new(), boards: [Board.new(0), Board.new(1), Board.new(2)] }
}

pub spec fn Cluster.is_honest(self, id: BoardId) -> Bool { not @liars.has(id) }

// What a board has accepted under a number is what the counter stamped, and it hid nothing.
proof fn accepted_as_stamped(cluster: Cluster, id: BoardId, sender: BoardId, number: Number) {
  spec log = cluster.boards[id].ledger.logs[sender]

  require number < log.size

  claim cluster.counters.stamped[sender].get(number) is some(message)
    and message.statement == log[number]
    and offenses.accounts_for(message, log[..number])

  prove log[number].sender == sender
  prove cluster.boards[id].has_only_stamped(cluster.counters)
  prove cluster.boards[id].received[sender].get(number) is some(kept)
    and kept.statement == log[number]
    and offenses.accounts_for(kept, log[..number])
}

// The same goes for what it has audited.
proof fn audited_as_stamped(cluster: Cluster, id: BoardId, sender: BoardId, number: Number) {
  spec audited = cluster.boards[id].audited[sender]

  require number < audited.size

  claim cluster.counters.stamped[sender].get(number) is some(message)
    and message.statement == audited[number]
    and not offenses.hides_any(message, audited[..number])

  prove audited[number].sender == sender
  prove cluster.boards[id].has_only_stamped(cluster.counters)
  prove cluster.boards[id].received[sender].get(number) is some(kept)
    and kept.statement == audited[number]
    and not offenses.hides_any(kept, audited[..number])
}

proof fn logs_agree(cluster: Cluster, one: BoardId, other: BoardId) {
  spec ours = cluster.boards[one].ledger
  spec theirs = cluster.boards[other].ledger

  claim agreement.are_consistent(ours.logs, theirs.logs)

  prove every sender: BoardId {
    every number in 0..min(ours.logs[sender].size, theirs.logs[sender].size) {
      ours.logs[sender][number] == theirs.logs[sender][number]
    }
  } by {
    accepted_as_stamped(cluster, one, sender, number)
    accepted_as_stamped(cluster, other, sender, number)
  }
}

// No two boards ever have different settings committed at one position.
pub proof fn boards_agree(cluster: Cluster, one: BoardId, other: BoardId, position: Position) {
  spec ours = cluster.boards[one].ledger
  spec theirs = cluster.boards[other].ledger

  require position < ours.committed.size and position < theirs.committed.size

  claim ours.committed[position] == theirs.committed[position]

  logs_agree(cluster, one, other)
  ledger_proofs.ledgers_agree(ours, theirs, position)
}

// A claim or a join that leaves out anything that its sender's counter numbered earlier is never
// accepted. A board that has it, and has seen the lower numbers, has exposed its sender.
pub proof fn hiding_is_exposed(cluster: Cluster, id: BoardId, message: Message, hidden: Number) {
  spec listener = cluster.boards[id]
  spec sender = message.statement.sender
  spec number = message.statement.number

  require cluster.counters.vouch_for(message), message.statement.act is :lead(_, _) | :join
  require hidden < number
  require message.account.omits(cluster.counters.stamped[sender][hidden].statement)

  claim listener.ledger.logs[sender].size <= number
  claim if (every lower in 0..=number { listener.received[sender].has(lower) }) {
    listener.is_exposed(sender)
  }

  log = listener.ledger.logs[sender]
  if log.size > number {
    accepted_as_stamped(cluster, id, sender, hidden)
    accepted_as_stamped(cluster, id, sender, number)
  }

  // The audit can't have got past the message, and there's no gap for it to have stopped at.
  prove listener.has_audited(sender)
  if listener.audited[sender].size > number {
    audited_as_stamped(cluster, id, sender, hidden)
    audited_as_stamped(cluster, id, sender, number)
  }
}

// No board is exposed as long as its own ledger has accepted all that it has stamped.
pub proof fn self_accepting_board_is_not_exposed(cluster: Cluster, id: BoardId, accuser: BoardId) {
  require cluster.accepts_own_messages(id)

  claim not cluster.boards[accuser].is_exposed(id)

  audited = cluster.boards[accuser].audited[id]
  if cluster.boards[accuser].next_to_audit(id) is some(unaudited)
      and unaudited.statement.act is :lead(_, _) | :join
      and unaudited.account is :listing(listed) {
    prove cluster.counters.vouch_for(unaudited)
    prove unaudited.statement.sender == id and unaudited.statement.number == audited.size
    accepted_as_stamped(cluster, id, id, audited.size)
    prove every number in 0..audited.size { listed[number] == audited[number] } by {
      audited_as_stamped(cluster, accuser, id, number)
      accepted_as_stamped(cluster, id, id, number)
    }
  }

  message = cluster.boards[accuser].next_from(id) else return
  prove cluster.counters.vouch_for(message)
  accepted_as_stamped(cluster, id, id, message.statement.number)
  logs_agree(cluster, id, accuser)
  ledger_proofs.verdicts_agree(cluster.boards[id].ledger, cluster.boards[accuser].ledger, message)
}

// Nothing that the others do can get an honest board exposed, or make it refuse its own messages.
pub proof fn honest_board_is_not_exposed(cluster: Cluster, id: BoardId, accuser: BoardId) {
  require cluster.is_honest(id)

  claim cluster.accepts_own_messages(id), not cluster.boards[accuser].is_exposed(id)

  next = cluster.counters.stamped[id].size
  if next < cluster.boards[id].ledger.logs[id].size { accepted_as_stamped(cluster, id, id, next) }
  self_accepting_board_is_not_exposed(cluster, id, accuser)
}

spec fn Cluster.keeps_commits_of(self, earlier: Cluster) -> Bool {
  every id: BoardId {
    earlier.boards[id].ledger.committed.is_prefix_of(@boards[id].ledger.committed)
  }
}

spec fn Cluster.keeps_messages_of(self, earlier: Cluster) -> Bool {
  every id: BoardId { @boards[id].keeps_messages_of(earlier.boards[id]) }
}

spec fn Cluster.changes_only(self, changed: BoardId, earlier: Cluster) -> Bool {
  @liars == earlier.liars
    and every id: BoardId { id == changed or identical(@boards[id], earlier.boards[id]) }
}

// Stamps what an honest board has to say next, if anything, and has the board receive it itself.
// It's up to the caller to send it to the others.
pub fn Cluster.speak(
  edit self,
  id: BoardId,
  is_overdue: Bool,
  edit events: List<Event>,
) -> Message? {
  claim never panics except [honest.view_after]
  claim terminates
  claim @changes_only(id, old self)
  claim board.keeps_story_true((old @boards)[id], old events, @boards[id], events)

  // The caller gets just what was stamped, so an honest board buries no number.
  spec had_stamped = (old @counters).stamped[id]
  claim @counters.stamped[id]
    == if result is some(sent) { had_stamped + [sent] } else { had_stamped }

  proof honest_sender_is_ready(self, id)
  message = @counters.stamp(id, try honest.next_draft(@boards[id], is_overdue))
  prove every other: BoardId { @boards[other].has_only_stamped(@counters) }
  _ = @boards[id].receive(message, @counters, edit events)
  message
}

proof fn honest_sender_is_ready(cluster: Cluster, id: BoardId) {
  claim if cluster.is_honest(id) {
    cluster.accepts_own_messages(id)
      and not cluster.boards[id].is_exposed(id)
      and not cluster.boards[id].received[id].has(cluster.counters.stamped[id].size)
  }

  if cluster.is_honest(id) { honest_board_is_not_exposed(cluster, id, id) }
}

// Stamps whatever a liar likes.
pub fn Cluster.stamp(edit self, sender: BoardId, take draft: Draft) -> Message {
  claim every id: BoardId {
    @is_honest(id) == (id != sender and (old self).is_honest(id))
  }

  claim identical(@boards, old @boards)

  @liars = proof_only(@liars + [sender])
  @counters.stamp(sender, draft)
}

// This is the operator's line, and the only way to add to what a board was asked for.
pub fn Cluster.ask(edit self, to: BoardId, setting: Setting, edit events: List<Event>) {
  claim never panics
  claim terminates
  claim @changes_only(to, old self)
  claim @boards[to].ledger.adds_request_to((old @boards)[to].ledger, setting)
  claim board.keeps_story_true((old @boards)[to], old events, @boards[to], events)

  @boards[to].hear_request(setting, edit events)
}

// Returns whether the message was genuine, and new to that board.
pub fn Cluster.deliver(edit self, to: BoardId, message: Message, edit events: List<Event>) -> Bool {
  claim never panics
  claim terminates
  claim @changes_only(to, old self)
  claim board.keeps_story_true((old @boards)[to], old events, @boards[to], events)

  // A genuine message is never ignored, unless its sender has been exposed.
  spec sender = message.statement.sender
  claim if @counters.vouch_for(message) and not (old @boards)[to].is_exposed(sender) {
    @boards[to].received[sender].has(message.statement.number)
  }

  @boards[to].receive(message, @counters, edit events)
}

// Whether the board's own ledger has accepted all that it has stamped. An honest board's always
// has.
pub fn Cluster.accepts_own_messages(self, id: BoardId) -> Bool {
  @boards[id].ledger.logs[id].size == @counters.stamped[id].size
}
