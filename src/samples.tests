// Shorthand for writing messages out by hand, and schedules drawn at random.
import random
import ./network { Outage }
import ./protocol {
  Account, Act, Ballot, BoardId, Message, Number, Position, Setting, Statement, Tick, View,
  all_boards,
}
import ./requests { Wish, output_named }
import ./schedule { Schedule }

pub const a: BoardId = 0
pub const b: BoardId = 1
pub const c: BoardId = 2

pub const fan = Setting { output: output_named("fan"), level: 40 }
pub const fan_up = Setting { ..fan, level: 87, turn: 1 }
pub const fan_off = Setting { ..fan, level: 0, turn: 2 }
pub const pump = Setting { output: output_named("pump"), level: 77 }
pub const heater_off = Setting { output: output_named("heater"), level: 0, is_urgent: true }

pub fn urgently(setting: Setting) -> Setting { Setting { ..setting, is_urgent: true } }

// The message's account is whole, as an honest board's is.
pub fn say(sender: BoardId, number: Number, view: View, act: Act) -> Message {
  Message { statement: Statement { sender, number, view, act } }
}

pub fn proposal(position: Position, setting: Setting, mandate: Number? = none) -> Act {
  :propose(Ballot { position, setting }, mandate)
}

pub fn vote(position: Position, setting: Setting, cited: Number) -> Act {
  :vote(Ballot { position, setting }, cited)
}

// Writes the account out, as a liar would.
pub fn listing(message: Message, account: [Message]) -> Message {
  Message {
    statement: message.statement,
    account: Account.of(account.map(earlier => earlier.statement)),
  }
}

// It has bursts, repeats, quiet spells and outages, some of them `spread` ticks long.
pub fn random_schedule(seed: u64, spread: Size, urgent_share: F64 = 0.0) -> Schedule {
  var rng = random.new(seed), wishes = List<Wish>(), outages = List<Outage>(), tick: Tick = 0
  var marks = random.stream(seed, 9)
  for _ in 0..rng.below(13) {
    tick += rng.below([1, 3, 30, spread][rng.below(4)])
    output = output_named(["fan", "fan", "pump", "brake"][rng.below(4)])
    wishes.push(Wish {
      tick,
      output,
      level: u8(50 * rng.below(3)),
      is_urgent: marks.chance(urgent_share),
    })

    if rng.chance(0.7) { continue }
    one = all_boards[rng.below(3)]
    from = tick + rng.below(10)
    until = from + 1 + rng.below([50, spread][rng.below(2)])
    outages.push(Outage { one, other: (one + 1) % 3, from, until })
  }

  Schedule { requests: requests.numbered(wishes), outages }
}
