// The three trusted counters, which are the one part of a board that can't lie.
//
// A real counter signs each message together with its number. Here the simulator remembers what
// was stamped, and looking a message up stands in for checking its signature.
import ./protocol { Account, BoardId, Draft, Message, Statement, board_count }

pub type Counters { pub readonly stamped: [List<Message>; board_count] = [[], [], []] }
  claim every board: BoardId {
    every number, message in @stamped[board] {
      message.statement.sender == board and message.statement.number == number
    }
  }

  // A counter never goes back, so no method that's added later can give a number out again.
  claim every method {
    every board: BoardId { (old @stamped)[board].is_prefix_of(@stamped[board]) }
  }

pub fn Counters.new() -> Counters { Counters {} }

// Gives a draft the sender's next number.
pub fn Counters.stamp(edit self, sender: BoardId, take draft: Draft) -> Message {
  claim result.statement.sender == sender, result.account == draft.account
  claim result.statement.view == draft.view, result.statement.act == draft.act
  claim result.statement.number == (old @stamped)[sender].size
  claim @stamped[sender] == (old @stamped)[sender] + [result]
  claim every other: BoardId { other == sender or @stamped[other] == (old @stamped)[other] }
  claim @vouch_for(result)

  Draft { view, act, account } = take draft
  statement = Statement { sender, number: @stamped[sender].size, view, act }
  message = Message { statement, account }
  @stamped[sender].push(message)
  message
}

// Whether the sender's counter gave this number to exactly this message.
pub fn Counters.vouch_for(self, message: Message) -> Bool {
  stamped = @stamped[message.statement.sender]
  message.statement.number < stamped.size and stamped[message.statement.number] == message
}

// No two messages ever pass with the same sender and number.
pub proof fn one_message_per_number(counters: Counters, first: Message, second: Message) {
  require counters.vouch_for(first) and counters.vouch_for(second)
  require first.statement.sender == second.statement.sender
  require first.statement.number == second.statement.number

  claim first == second
}

test "each board's numbers count up from 0" {
  var counters = Counters {}
  var numbers = List<Int>()
  for sender in [BoardId(0), 0, 2, 0, 2, 1] {
    numbers.push(counters.stamp(sender, Draft { view: 1, act: :join }).statement.number)
  }

  expect numbers == [0, 1, 0, 2, 1, 0]
}

test "a stamp covers the whole message" {
  var counters = Counters {}
  message = counters.stamp(0, Draft { view: 1, act: :join })
  statement = message.statement
  expect counters.vouch_for(message)
  expect not counters.vouch_for(Message { statement: Statement { ..statement, view: 2 } })
  expect not counters.vouch_for(Message { statement: Statement { ..statement, sender: 1 } })
  expect not counters.vouch_for(Message { statement: Statement { ..statement, number: 1 } })
  expect not counters.vouch_for(Message { statement, account: Account.of([statement]) })
}
