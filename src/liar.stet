// The lying board. It behaves until it has a chance to tell its lie, and never passes on what
// others send. It can ask its counter to stamp anything, but can't choose the number.
import ./board { Board }
import ./plays { Play }
import ./protocol { Ballot, BoardId, Draft, Message, Setting, Statement, others_than }

pub type Move =
  | stamp(Draft, to: List<BoardId>)
  | forge(Message, to: BoardId)  // This bypasses the counter.

pub type Liar { pub readonly id: BoardId, play: Play, pub readonly has_lied: Bool = false }

pub fn Liar.new(id: BoardId, play: Play) -> Liar { Liar { id, play } }

// Returns what the liar does where an honest board would send `proper`.
pub fn Liar.moves(edit self, board: Board, proper: Draft?) -> List<Move> {
  draft = proper else return []
  if @has_lied and @play is :silence { return [] }
  if not @has_lied and @lie_in_place_of(draft, board) is some(moves) {
    @has_lied = true
    return moves
  }

  [@broadcast(draft)]
}

// The two honest boards, which some lies treat differently.
fn Liar.victim(self) -> BoardId { (@id + 1) % 3 }
fn Liar.confidant(self) -> BoardId { (@id + 2) % 3 }

fn Liar.broadcast(self, draft: Draft) -> Move { :stamp(draft, others_than(@id)) }

// Returns none if this draft gives no chance for the lie.
fn Liar.lie_in_place_of(self, draft: Draft, board: Board) -> List<Move>? {
  match @play {
    :honest => none
    :silence => []
    :equivocate => [
      :stamp(draft, [@confidant()]),
      :stamp(try rival_proposal(draft, board), [@victim()]),
    ]
    :forge => {
      rival = try rival_proposal(draft, board)
      number = board.ledger.logs[@id].size
      statement = Statement { sender: @id, number, view: rival.view, act: rival.act }
      [:stamp(draft, [@confidant()]), :forge(Message { statement }, @victim())]
    }
    :skip => [:stamp(draft, []), @broadcast(try rival_proposal(draft, board))]
    :invent => {
      unasked = Setting { request: Size.largest(), output: :heater, level: 100 }
      [@broadcast(try proposing(unasked, draft))]
    }
    :replay => [@broadcast(try proposing(try board.ledger.committed.first(), draft))]
  }
}

// Returns the draft with its setting swapped, or none if it isn't a proposal.
fn proposing(setting: Setting, draft: Draft) -> Draft? {
  :propose(ballot, mandate) = draft.act else return none
  Draft { view: draft.view, act: :propose(Ballot { ..ballot, setting }, mandate) }
}

fn rival_proposal(draft: Draft, board: Board) -> Draft? {
  :propose(ballot, _) = draft.act else return none
  proposing(try rival_of(ballot, board), draft)
}

// Another setting that the operator really wants, so that only its position makes it a lie.
fn rival_of(ballot: Ballot, board: Board) -> Setting? {
  board.pending.first_where(setting => setting != ballot.setting)
}
