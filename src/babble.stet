// Makes up messages at random, and keeps those that no ledger would reject. They find the trouble
// that a liar can cause without ever being exposed.
import random
import ./board { Board }
import ./honest
import ./protocol { Ballot, BoardId, Draft, Number, Setting, leader_of, others_than }

const attempts = 20

pub fn acceptable_nonsense(board: Board, edit rng: random.Rng) -> Draft? {
  for _ in 0..attempts {
    draft = try nonsense(board, edit rng)

    // A join is nearly always acceptable, and would crowd out the rest.
    if draft.act is :join and rng.chance(0.99) { continue }
    if board.judge_draft(draft) is :accept { return draft }
  }

  none
}

// Returns none if the operator hasn't asked for anything yet.
fn nonsense(board: Board, edit rng: random.Rng) -> Draft? {
  setting = try any_request(board, edit rng)
  ballot = Ballot { position: rng.between(0, board.ledger.committed.size), setting }
  other = others_than(board.id)[rng.below(2)]
  view = honest.view_of(board, other)
  match rng.below(4) {
    0 => {
      mandate = board.ledger.logs[board.id].find_last_where(said => said.act is :lead(_, _))
      Draft { view, act: :propose(ballot, mandate) }
    }
    1 => {
      cited = any_number_of(board, leader_of(view), edit rng)
      proposed = board.ledger.logs[leader_of(view)].get(cited)?.ballot() else ballot
      Draft { view, act: :vote(proposed, cited) }
    }
    2 => Draft { view, act: :lead(other, any_number_of(board, other, edit rng)) }
    else => Draft { view: view + rng.below(2), act: :join }
  }
}

pub fn any_request(board: Board, edit rng: random.Rng) -> Setting? {
  asked = board.ledger.asked.released
  if asked.is_empty() { none } else { asked.value_at(rng.below(asked.size)) }
}

fn any_number_of(board: Board, sender: BoardId, edit rng: random.Rng) -> Number {
  rng.between(0, board.ledger.logs[sender].size)
}
