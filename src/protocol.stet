// What the boards say to each other. Numbers, views and positions all count from 0.

pub const board_count = 3

pub type BoardId = Int where 0 <= it < board_count
pub type Number = Size  // A value of a board's trusted counter.
pub type View = Size    // A period with one leader.
pub type Position = Size
pub type Tick = Size  // Simulated time.

pub const all_boards: [BoardId; board_count] = [0, 1, 2]

pub const max_name_size = 16

// The name is padded with zeros, so that a setting owns no memory and is cheap to copy.
pub data Output { letters: [u8; max_name_size] }

// Returns none unless the name is 1 to 16 letters, a to z.
pub fn Output.named(name: [u8]) -> Output? {
  if name.is_empty() or name.size > max_name_size { return none }
  var letters: [u8; max_name_size] = [0; max_name_size]
  for index, letter in name {
    if letter is not 'a'..='z' { return none }
    letters[index] = letter
  }

  Output { letters }
}

pub fn Output.name(self) -> Text { @letters[..@letters.find_or_end(0)].utf8_lossy() }

pub type Percent = u8 where it <= 100  // A byte, so that the urgent mark fits in beside it.
pub type Turn = Size                   // How many requests for the same output came earlier.

pub data Setting {
  output: Output,
  level: Percent,
  is_urgent: Bool = false,
  turn: Turn = 0,
  repeats: Size = 0,  // The earlier requests for this level of this output, urgent or not.
}

pub data Ballot { position: Position, setting: Setting }

pub type Act =
  // The leader's own vote. After view 0, it cites the claim by which the sender became leader.
  | propose(Ballot, mandate: Number?)
  // A follower's vote, which cites the leader's proposal.
  | vote(Ballot, proposal: Number)
  // The sender gives up on all earlier views, and joins this one.
  | join
  // A leadership claim, which cites the message by which another board joined the view.
  | lead(backer: BoardId, backing: Number)

pub data Statement { sender: BoardId, number: Number, view: View, act: Act }

// What the statement votes for, if it's a proposal or a vote.
pub fn Statement.ballot(self) -> Ballot? {
  claim every ballot: Ballot {
    (result == ballot) == (@act is :propose(cast, _) | :vote(cast, _) and cast == ballot)
  }

  match @act {
    :propose(ballot, _) | :vote(ballot, _) => ballot
    :join | :lead(_, _) => none
  }
}

// For each sender, its statements from number 0 on.
pub type Logs = [List<Statement>; board_count]

// With a `join` or a `lead`, the account has to list all of the sender's earlier statements.
pub type Account =
  // Every lower number of the sender's, in order. Its counter has fixed what those stand for, so
  // they aren't copied, and a change of leader costs the same after any length of history.
  | whole
  // Whatever a liar likes. The copies of its message share the list, which may be long.
  | listing(Frozen<List<Statement>>)

pub fn Account.of(take listed: List<Statement>) -> Account { :listing(Frozen.of(listed)) }

pub spec fn Account.omits(self, earlier: Statement) -> Bool {
  self is :listing(listed) and not listed.has(earlier)
}

// Anyone can build a Message, so it means nothing until the counters vouch for it.
pub data Message { statement: Statement, account: Account = :whole }

// A message that has yet to be stamped.
pub data Draft { view: View, act: Act, account: Account = :whole }

// The boards take turns to lead.
pub fn leader_of(view: View) -> BoardId { view % board_count }

// Each board leads one of any three views in a row, so a liar can't keep the lead.
pub proof fn leadership_rotates(view: View, id: BoardId) {
  require view >= 2

  claim leader_of(view) == id or leader_of(view - 1) == id or leader_of(view - 2) == id
}

pub fn others_than(id: BoardId) -> List<BoardId> { all_boards.filter(other => other != id) }

// The board that's neither of these two different ones.
pub fn third_board(one: BoardId, other: BoardId) -> BoardId {
  require one != other

  3 - one - other
}
