// What a ledger can make of a message.
import ./protocol { BoardId, Number, Position, Setting, Statement }

pub type Verdict = accept | already_accepted | wait(Missing) | reject(Offense)

// What a message waits for.
pub type Missing = message(BoardId, Number) | commit(Position) | request(Setting)

// A breach of the rules that no delay in the network could explain.
pub type Offense =
  | repeats_step(Statement)  // It already took this step, in that statement.
  | goes_back(Statement)     // It had moved past this step, in that statement.
  | wrong_role
  | false_citation
  | hides(List<Statement>)  // Its account leaves these out.
  | garbles_account         // Its account has them all, but out of order or with others.
  | overrides(Statement)    // As a new leader, it had to keep the setting of that vote.
  | replays(Position)       // The setting is already committed there.
  | overtakes(Setting)      // That's the earliest request for the output that it passes over.
