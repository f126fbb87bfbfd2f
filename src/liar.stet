// The lying board. It behaves until it has a chance to tell its lie, and never passes on what
// others send. It can ask its counter to stamp anything, but can't choose the number.
import random
import ./babble
import ./board { Board }
import ./honest
import ./plays { Play }
import ./protocol {
  Account, Ballot, BoardId, Draft, Message, Setting, Statement, leader_of, others_than,
}
import ./queue
import ./requests { Request }

// A babbler stops after this many messages, to keep the story readable.
const max_babble = 20

pub type Move =
  | stamp(Draft, to: List<BoardId>)
  | forge(Message, to: BoardId)  // This bypasses the counter.

type Lie = untold | told | called_off

pub type Liar {
  pub readonly id: BoardId,
  play: Play,
  rng: random.Rng,
  is_erratic: Bool,
  lie: Lie = :untold,
  searched: Size = 0,  // How many of the oldest requests have nothing left to overtake.
}

// An erratic liar picks its moment at random, walks out on good leaders, and sends many of its
// messages to just one board.
pub fn Liar.new(id: BoardId, play: Play, rng: random.Rng, is_erratic: Bool = false) -> Liar {
  Liar { id, play, rng, is_erratic }
}

pub fn Liar.has_lied(self) -> Bool { @lie is :told }

// Before a run, has the liar say just what an honest board would. It still passes nothing on.
pub fn Liar.call_off(edit self) { @lie = :called_off }

// Returns what the liar does where an honest board would send `proper`. It only looks at the whole
// job to invent a setting.
pub fn Liar.moves(edit self, board: Board, proper: Draft?, job: [Request]) -> List<Move> {
  if @lie is :called_off {
    draft = proper else return []
    return [@broadcast(draft)]
  }

  if not @is_erratic { return @planned_moves(board, proper, job) }
  draft = if @rng.chance(0.03) { honest.next_draft(board, true) } else { proper }
  var moves = @planned_moves(board, draft, job)
  for edit move in moves {
    if edit move is :stamp(_, audience) and audience.size > 1 and @rng.chance(0.5) {
      _ = audience.remove(@rng.below(audience.size))
    }
  }

  moves
}

fn Liar.planned_moves(edit self, board: Board, proper: Draft?, job: [Request]) -> List<Move> {
  if @play is :babble { return @babble(board) }
  if @play.is_coup() and not @has_lied() { return @plot_coup(board, proper) }
  draft = proper else return []
  if @has_lied() and @play is :silence { return [] }
  hesitates = @is_erratic and @rng.chance(0.5)
  if not @has_lied() and not hesitates and @lie_in_place_of(draft, board, job) is some(moves) {
    @lie = :told
    return moves
  }

  [@broadcast(draft)]
}

// The two honest boards, which some lies treat differently.
pub fn Liar.victim(self) -> BoardId { (@id + 1) % 3 }
pub fn Liar.confidant(self) -> BoardId { (@id + 2) % 3 }

fn Liar.broadcast(self, draft: Draft) -> Move { :stamp(draft, others_than(@id)) }

// Returns none if this draft gives no chance for the lie.
fn Liar.lie_in_place_of(edit self, draft: Draft, board: Board, job: [Request]) -> List<Move>? {
  match @play {
    :honest | :hide | :rewrite | :babble => none
    :silence => if draft.act is :propose(_, _) { [] } else { none }
    :equivocate => [
      :stamp(draft, [@confidant()]),
      :stamp(try rival_proposal(draft, board), [@victim()]),
    ]
    :forge => {
      rival = try rival_proposal(draft, board)
      number = board.ledger.logs[@id].size
      statement = Statement { sender: @id, number, view: rival.view, act: rival.act }
      [:stamp(draft, [@confidant()]), :forge(Message { statement }, @victim())]
    }
    :skip => [:stamp(draft, []), @broadcast(try rival_proposal(draft, board))]
    :invent => {
      if draft.act is not :propose(_, _) { return none }
      [@broadcast(try proposing(requests.unasked(job), draft))]
    }
    :replay => [@broadcast(try proposing(try board.ledger.committed.first(), draft))]
    :misvote => {
      :vote(ballot, proposal) = draft.act else return none
      other = Ballot { ..ballot, setting: try rival_of(ballot, board) }
      [@broadcast(Draft { view: draft.view, act: :vote(other, proposal) })]
    }
    :backdate => {
      if draft.act is not :vote(_, _) { return none }
      [@broadcast(honest.join(draft.view + 1)), @broadcast(draft)]
    }
    :reorder => {
      hasty = try proposing(try @request_out_of_turn(board), draft)

      // To displace a setting that it has to keep would be a different lie.
      if board.judge_draft(hasty) is not :reject(:overtakes(_)) { return none }
      [@broadcast(hasty)]
    }
  }
}

// Returns the oldest request that's waiting for an earlier one to be committed.
fn Liar.request_out_of_turn(edit self, board: Board) -> Setting? {
  asked = board.ledger.asked.released
  while @searched < asked.size {
    if asked.get(asked.key_at(@searched).previous()) is some(earlier)
        and not board.ledger.has_committed(earlier) {
      return asked.value_at(@searched)
    }

    @searched += 1
  }

  none
}

fn Liar.babble(edit self, board: Board) -> List<Move> {
  if board.ledger.logs[@id].size >= max_babble or @rng.chance(0.5) { return [] }
  draft = babble.acceptable_nonsense(board, edit @rng) else return []
  @lie = :told
  [@broadcast(draft)]
}

// Keeps the victim in the dark until the liar has voted once, and then lies in wait.
fn Liar.plot_coup(edit self, board: Board, proper: Draft?) -> List<Move> {
  if board.ledger.logs[@id].last() is some(vote) and vote.act is :vote(_, _) {
    moves = @seize_power(board, vote) else return []
    @lie = :told
    return moves
  }

  draft = proper else return []
  [:stamp(draft, [@confidant()])]
}

// Returns none until the victim has joined a view that the liar leads. To rewrite, the liar really
// has to take over, which it can't do in a view that it has left.
fn Liar.seize_power(self, board: Board, vote: Statement) -> List<Move>? {
  view = honest.view_of(board, @victim())
  if leader_of(view) != @id { return none }
  takeover = try honest.claim_leadership(board, view, @victim())
  voted = vote.ballot() else panic("a vote has a ballot")
  mandate = board.ledger.logs[@id].size
  undoing = rival_proposal(Draft { view, act: :propose(voted, mandate) }, board)
  if @play is :rewrite {
    if board.judge_draft(takeover) is not :accept { return none }
    return [@broadcast(takeover), @broadcast(try undoing)]
  }

  account = Account.of(board.ledger.logs[@id].filter(said => said != vote))
  hiding = @broadcast(Draft { ..takeover, account })

  // With nothing else to propose, only the hiding is left to do.
  if undoing is some(proposal) { [hiding, @broadcast(proposal)] } else { [hiding] }
}

// Returns the draft with its setting swapped, or none if it isn't a proposal.
fn proposing(setting: Setting, draft: Draft) -> Draft? {
  :propose(ballot, mandate) = draft.act else return none
  Draft { view: draft.view, act: :propose(Ballot { ..ballot, setting }, mandate) }
}

fn rival_proposal(draft: Draft, board: Board) -> Draft? {
  :propose(ballot, _) = draft.act else return none
  proposing(try rival_of(ballot, board), draft)
}

// Another setting that the operator really wants, so that only its position makes it a lie.
fn rival_of(ballot: Ballot, board: Board) -> Setting? {
  claim if result is some(rival) {
    queue.is_pending(board.ledger, rival) and rival != ballot.setting
  }

  claim every setting: Setting {
    if queue.is_pending(board.ledger, setting) and setting != ballot.setting { result is not none }
  }

  asked = board.ledger.asked.released
  for index in board.queue.served_count()..asked.size {
    setting = asked.value_at(index)
    if setting != ballot.setting and not board.ledger.has_committed(setting) { return setting }
  }

  none
}
