// The three boards and their counters.
//
// The rest of the simulator may have any board stamp anything, and deliver any message, real or
// made up, to any board at any time. So what's claimed here covers every liar and every network.
import ./board { Board, Event }
import ./counters { Counters }
import ./ledger
import ./protocol { BoardId, Draft, Message, Position, Setting, board_count }

pub type Cluster { counters: Counters, pub readonly boards: [Board; board_count] }
  claim every id: BoardId { @boards[id].has_only_stamped(@counters) }

pub fn Cluster.new() -> Cluster {
  claim every id: BoardId { result.boards[id].ledger.asked.is_empty() }

  Cluster { counters: Counters.new(), boards: [Board.new(0), Board.new(1), Board.new(2)] }
}

// No two boards ever have different settings committed at one position.
pub proof fn boards_agree(cluster: Cluster, one: BoardId, other: BoardId, position: Position) {
  spec ours = cluster.boards[one].ledger
  spec theirs = cluster.boards[other].ledger

  require position < ours.committed.size and position < theirs.committed.size

  claim ours.committed[position] == theirs.committed[position]

  prove every sender: BoardId {
    every number in 0..min(ours.logs[sender].size, theirs.logs[sender].size) {
      ours.logs[sender][number] == theirs.logs[sender][number]
    }
  }

  ledger.ledgers_agree(ours, theirs, position)
}

spec fn Cluster.keeps_commits_of(self, earlier: Cluster) -> Bool {
  every id: BoardId {
    earlier.boards[id].ledger.committed.is_prefix_of(@boards[id].ledger.committed)
  }
}

spec fn Cluster.changes_only(self, changed: BoardId, earlier: Cluster) -> Bool {
  every id: BoardId { id == changed or identical(@boards[id], earlier.boards[id]) }
}

pub fn Cluster.stamp(edit self, sender: BoardId, take draft: Draft) -> Message {
  claim @keeps_commits_of(old self)
  claim identical(@boards, old @boards)

  @counters.stamp(sender, draft)
}

// This is the operator's line, and the only way to add to what a board was asked for.
pub fn Cluster.ask(edit self, to: BoardId, setting: Setting, edit events: List<Event>) {
  claim @keeps_commits_of(old self), @changes_only(to, old self)
  claim @boards[to].ledger.asked == (old @boards)[to].ledger.asked + [setting]

  @boards[to].hear_request(setting, edit events)
}

// Returns whether the message was genuine, and new to that board.
pub fn Cluster.deliver(edit self, to: BoardId, message: Message, edit events: List<Event>) -> Bool {
  claim @keeps_commits_of(old self), @changes_only(to, old self)
  claim @boards[to].ledger.asked == (old @boards)[to].ledger.asked

  @boards[to].receive(message, @counters, edit events)
}

// Whether the board's own ledger has accepted all that it has stamped. An honest board's always
// has.
pub fn Cluster.is_consistent(self, id: BoardId) -> Bool {
  @boards[id].ledger.logs[id].size == @counters.stamped[id].size
}
