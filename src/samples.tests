// Shorthand for writing messages out by hand.
import ./protocol { Act, Ballot, BoardId, Message, Number, Position, Setting, Statement, View }
import ./requests { output_named }

pub const a: BoardId = 0
pub const b: BoardId = 1
pub const c: BoardId = 2

pub const fan = Setting { output: output_named("fan"), level: 40 }
pub const fan_up = Setting { ..fan, level: 87, turn: 1 }
pub const fan_off = Setting { ..fan, level: 0, turn: 2 }
pub const pump = Setting { output: output_named("pump"), level: 77 }

pub fn say(sender: BoardId, number: Number, view: View, act: Act) -> Message {
  Message { statement: Statement { sender, number, view, act } }
}

pub fn proposal(position: Position, setting: Setting, mandate: Number? = none) -> Act {
  :propose(Ballot { position, setting }, mandate)
}

pub fn vote(position: Position, setting: Setting, cited: Number) -> Act {
  :vote(Ballot { position, setting }, cited)
}

pub fn with_account(message: Message, account: [Message]) -> Message {
  Message { statement: message.statement, account: account.map(earlier => earlier.statement) }
}
