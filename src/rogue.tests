// A liar for tests, with no script. It mixes proper messages, acceptable nonsense and outright
// lies, reads the honest boards' ledgers, and keeps talking whoever has refused it, itself
// included.
import random
import ./babble
import ./cluster { Cluster }
import ./honest
import ./liar { Move }
import ./protocol {
  Account, Act, Ballot, BoardId, Draft, Message, Setting, Statement, all_boards, others_than,
}
import ./requests { output_named }

pub data Rogue {
  id: BoardId,
  rng: random.Rng,
  recklessness: F64,  // The chance that a move is made up with no regard for the rules.
}

// `sent` is all that any board has stamped so far.
pub fn Rogue.next_move(edit self, cluster: Cluster, sent: [Message]) -> Move? {
  board = cluster.boards[@id]
  var audience = others_than(@id)
  @rng.shuffle(edit audience)

  // A real message, sent like this, fills one of the rogue's own gaps or repeats another's words.
  if @rng.chance(0.3) {
    real = try @rng.choice(sent.last_items(20))
    return :forge(if @rng.chance(0.5) { real } else { @tampered(real, cluster) }, audience[0])
  }

  var draft = if @rng.chance(@recklessness) {
    @wild_draft(cluster, sent)
  } else if @rng.chance(0.3) {
    try babble.acceptable_nonsense(board, edit @rng)
  } else {
    try honest.next_draft(board, @rng.chance(0.05))
  }

  // Written out from its own ledger, the account is true until that ledger has refused something.
  if draft.account is :whole and @rng.chance(0.5) {
    draft.account = Account.of(board.ledger.logs[@id])
  }

  // A chance to propose is rare, so it's often abused.
  if edit draft.act is :propose(ballot, _) and @rng.chance(0.3) {
    ballot.setting = babble.any_request(board, edit @rng) else ballot.setting
  }

  if @rng.chance(0.4) {
    audience.truncate(if @rng.chance(0.1) { 0 } else { 1 })
  }

  :stamp(draft, audience)
}

// This may put words in an honest board's mouth, or make its account seem to hide something.
fn Rogue.tampered(edit self, take message: Message, cluster: Cluster) -> Message {
  match @rng.below(4) {
    0 => message.account = Account.of([])
    1 => message.statement.number += 1
    2 => message.statement.sender = @any_board()
    else => message.statement.act = @wild_act(cluster)
  }

  message
}

fn Rogue.wild_draft(edit self, cluster: Cluster, sent: [Message]) -> Draft {
  witness = cluster.boards[@any_board()]
  var account = sent.map(message => message.statement).filter(said => said.sender == @id)
  match @rng.below(12) {
    0 => _ = account.pop()
    1 => account.reverse()
    2 => account.extend(witness.ledger.logs[witness.id])
    else => {}
  }

  Draft {
    view: @near(honest.view_of(witness, witness.id)),
    act: @wild_act(cluster),
    account: Account.of(account),
  }
}

// What this cites may be unknown to the rogue's own ledger, or may not have been said yet.
fn Rogue.wild_act(edit self, cluster: Cluster) -> Act {
  ledger = cluster.boards[@any_board()].ledger
  asked = ledger.asked.released.values()
  unasked = Setting { output: output_named("valve"), level: 0, turn: Size.largest() }
  setting = asked.get(@rng.between(0, asked.size)) else unasked
  cited_board = @any_board()
  log = ledger.logs[cited_board]
  cited = @near(log.size - 1)
  made_up = Ballot { position: @near(ledger.committed.size), setting }
  match @rng.below(5) {
    0 => :propose(made_up, none)
    1 => :propose(made_up, cited)
    2 => :vote(log.get(cited)?.ballot() else made_up, cited)
    3 => :lead(cited_board, cited)
    else => :join
  }
}

fn Rogue.any_board(edit self) -> BoardId { all_boards[@rng.below(all_boards.size)] }

// Usually the right number or one close by, but sometimes the largest of all.
fn Rogue.near(edit self, right: Int) -> Size {
  if @rng.chance(0.05) { return Size.largest() }
  error = if @rng.chance(0.5) { 0 } else { @rng.between(-1, 3) }
  (right + error).clamp(0, Size.largest())
}
