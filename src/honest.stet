// What an honest board says, and when. Agreement doesn't rely on any of this, but progress does.
import ./agreement
import ./board { Board }
import ./ledger
import ./offenses
import ./protocol { Ballot, BoardId, Draft, Number, Tick, View, all_boards, leader_of }
import ./queue

// How long a board gives a leader to get the next setting committed.
pub const patience = 20

// Returns the board's next message, if it has one. The board has to receive that message itself
// before it's asked again.
pub fn next_draft(board: Board, is_overdue: Bool) -> Draft? {
  claim if result is some(draft) { board.ledger.would_accept(board.id, draft) }
  claim if result is some(draft) { keeps_to_queue(board, draft) }

  view = view_of(board, board.id)
  shared = shared_view(board)
  if view < shared { return join(shared) }

  // A board that left by itself waits for another to follow, or they might never meet in one view.
  if view > shared or not board.has_pending() { return none }

  leader = leader_of(view)
  if is_overdue or board.is_exposed(leader) { return join(view_after(view)) }
  if leader == board.id { lead(board, view) } else { follow(board, view) }
}

// This would panic after 2^56 views.
pub fn view_after(view: View) -> View { view + 1 }

// The latest view that `board` has seen `sender` in.
pub fn view_of(board: Board, sender: BoardId) -> View {
  board.ledger.logs[sender].last()?.view else 0
}

// The latest view that two boards have reached. One liar can't raise it by itself.
fn shared_view(board: Board) -> View { all_boards.map(id => view_of(board, id)).sorted()[1] }

pub fn join(view: View) -> Draft { Draft { view, act: :join } }

fn follow(board: Board, view: View) -> Draft? {
  proved require view == view_of(board, board.id), leader_of(view) != board.id
  claim if result is some(draft) { board.ledger.would_accept(board.id, draft) }

  latest = try board.ledger.logs[leader_of(view)].last()
  :propose(ballot, _) = latest.act else return none

  // The board's own vote will commit the position, so it can't vote there twice.
  if latest.view != view or ballot.position != board.ledger.committed.size { return none }
  Draft { view, act: :vote(ballot, latest.number) }
}

fn lead(board: Board, view: View) -> Draft? {
  proved require view == view_of(board, board.id), leader_of(view) == board.id
  proved require board.has_pending()
  claim if result is some(draft) { board.ledger.would_accept(board.id, draft) }
  claim if result is some(draft) { keeps_to_queue(board, draft) }

  latest = board.ledger.logs[board.id].last() else return propose(board, view, none)
  match latest.act {
    :join => all_boards.filter_map(backer => claim_leadership(board, view, backer)).first()
    :lead(_, _) => propose(board, view, latest.number)
    :propose(ballot, mandate) => if ballot.position < board.ledger.committed.size {
      propose(board, view, mandate)
    } else {
      none
    }
    :vote(_, _) => panic("a ledger never accepts a leader's vote in its own view")
  }
}

// Returns none unless the backer is another board, which has joined the view.
pub fn claim_leadership(board: Board, view: View, backer: BoardId) -> Draft? {
  if backer == board.id { return none }
  backing = try board.ledger.find_join(backer, view)
  Draft { view, act: :lead(backer, backing) }
}

// Proposes for the first open position: what's inherited there, or else what's first in line.
fn propose(board: Board, view: View, mandate: Number?) -> Draft {
  proved require leader_of(view) == board.id, board.has_pending()
  proved require if mandate is some(number) {
    board.ledger.logs[board.id].get(number) is some(cited)
      and cited.view == view
      and cited.act is :lead(_, _)
  } else {
    view == 0
  }

  claim result.view == view, keeps_to_queue(board, result)
  claim result.act is :propose(chosen, cited)
    and cited == mandate
    and chosen.position == board.ledger.committed.size
    and queue.is_pending(board.ledger, chosen.setting)
    and offenses.is_in_turn(board.ledger.committed, chosen.setting)
    and (mandate is not some(number)
      or agreement.has_mandate(board.ledger.logs, view, number, chosen))

  position = board.ledger.committed.size
  setting = board.queue.first_in_line(board.ledger)
    else panic("a leader only proposes while a request is pending")
  var ballot = Ballot { position, setting }
  if mandate is some(number) {
    ballot = board.ledger.inherited_vote(view, number, position)?.ballot() else ballot
  }

  Draft { view, act: :propose(ballot, mandate) }
}

// A proposal is for what's first in line, unless a new leader has inherited a vote at that
// position.
pub spec fn keeps_to_queue(board: Board, draft: Draft) -> Bool {
  :propose(ballot, mandate) = draft.act else return true
  queue.is_first_in_line(board.ledger, ballot.setting)
    or (mandate is not none and any voter: BoardId {
      any vote in board.ledger.logs[voter] { vote.ballot() == ballot }
    })
}

// Times the leader, from the board's last commit or change of view.
pub type Timer {
  started: Tick,
  view: View = 0,
  commits: Size = 0,
  failed_views: Size = 0,
  pub readonly deadline: Tick? = none,
}

pub fn Timer.new(now: Tick = 0) -> Timer { Timer { started: now } }

// Each view without a commit makes the next wait longer, so a slow network gets enough time in the
// end.
pub fn Timer.is_overdue(edit self, board: Board, now: Tick) -> Bool {
  view = view_of(board, board.id)
  commits = board.ledger.committed.size
  if commits != @commits {
    self = Timer { started: now, view, commits }
  } else if view != @view {
    self = Timer { started: now, view, commits, failed_views: @failed_views + 1 }
  }

  is_awaiting_leader = view <= shared_view(board) and board.has_pending()
  if not is_awaiting_leader { @started = now }
  deadline = @started + patience * (@failed_views + 1)
  @deadline = if is_awaiting_leader { deadline } else { none }
  now >= deadline
}
