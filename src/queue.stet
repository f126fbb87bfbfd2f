// The order in which an honest leader proposes the requests that are waiting.
//
// The requests themselves stay in the ledger's list of what was asked. A queue only keeps its place
// in that list, so that finding the next one never takes a search.
import ./inbox
import ./ledger { Ledger }
import ./offenses
import ./protocol { Ballot, Setting }

table Kind | is_urgent: Bool {
  ordinary | false
  urgent   | true
}

pub type Queue {
  // For each kind, the index of its oldest pending request, or the list's size if there's none.
  heads: [Size; 2] = [0, 0],
}

pub fn Queue.new() -> Queue { Queue {} }

fn Queue.head(self, kind: Kind) -> Size { @heads[Int(kind)] }

// This has to be called whenever the ledger has heard a request or committed one.
pub fn Queue.advance(edit self, ledger: Ledger) {
  proved require @skips_nothing_in(ledger)
  claim @is_up_to_date_with(ledger)

  for kind in Kind.all { @heads[Int(kind)] = find_pending(ledger, kind, @head(kind)) }
}

fn find_pending(ledger: Ledger, kind: Kind, from: Size) -> Size {
  proved require is_served_before(ledger, kind, from)
  claim is_head(ledger, kind, result)

  for index in from..ledger.asked.released.size {
    setting = ledger.asked.released.value_at(index)
    if setting.is_urgent == kind.is_urgent and not ledger.has_committed(setting) { return index }
  }

  ledger.asked.released.size
}

// How many of the oldest requests are all committed.
pub fn Queue.served_count(self) -> Size { min(@head(:ordinary), @head(:urgent)) }

pub fn Queue.has_pending(self, ledger: Ledger) -> Bool {
  @served_count() < ledger.asked.released.size
}

// Urgent requests go first. One can't overtake the earlier requests for its own output, or the
// output would end on a stale level, so it takes those along.
pub fn Queue.first_in_line(self, ledger: Ledger) -> Setting? {
  proved require @is_up_to_date_with(ledger)
  claim (result is not none) == @has_pending(ledger)
  claim if result is some(setting) { is_first_in_line(ledger, setting) }

  // No urgent request waits behind routine work, unless an urgent one needs that work done first.
  claim if result is some(routine) and not routine.is_urgent and has_urgent(ledger) {
    any urgent: Setting {
      urgent.is_urgent
        and is_pending(ledger, urgent)
        and urgent.output == routine.output
        and urgent.turn > routine.turn
    }
  }

  urgent = @oldest(ledger, :urgent) else return @oldest(ledger, :ordinary)
  hasty = Ballot { position: ledger.committed.size, setting: urgent }
  ledger.earliest_overtaken(hasty) else urgent
}

// Returns the oldest request of this kind that isn't committed.
fn Queue.oldest(self, ledger: Ledger, kind: Kind) -> Setting? {
  proved require @is_up_to_date_with(ledger)
  claim if result is some(setting) {
    setting.is_urgent == kind.is_urgent
      and is_pending(ledger, setting)
      and is_oldest_of_its_kind(ledger, setting)
  }

  claim every setting: Setting {
    if is_pending(ledger, setting) and setting.is_urgent == kind.is_urgent { result is not none }
  }

  // If none is urgent, it's the oldest of all, and so its turn has come.
  claim if result is some(setting) and not has_urgent(ledger) {
    offenses.is_in_turn(ledger.committed, setting)
  }

  head = @head(kind)
  if head == ledger.asked.released.size { return none }
  proof inbox.released_in_turn(ledger.asked, head)
  ledger.asked.released.value_at(head)
}

// The rest states the queue's rules, apart from the code that keeps them.

pub spec fn is_pending(ledger: Ledger, setting: Setting) -> Bool {
  ledger.asked.has(setting) and not ledger.committed.has(setting)
}

// It's the next setting for the output of the oldest urgent request, or if none is waiting, for
// that of the oldest ordinary one.
pub spec fn is_first_in_line(ledger: Ledger, setting: Setting) -> Bool {
  is_pending(ledger, setting)
    and offenses.is_in_turn(ledger.committed, setting)
    and any head: Setting {
      is_pending(ledger, head)
        and head.is_urgent == has_urgent(ledger)
        and is_oldest_of_its_kind(ledger, head)
        and head.output == setting.output
    }
}

spec fn has_urgent(ledger: Ledger) -> Bool {
  any setting in ledger.asked.released.values() {
    setting.is_urgent and not ledger.committed.has(setting)
  }
}

// Each request of this one's kind that came earlier is committed.
spec fn is_oldest_of_its_kind(ledger: Ledger, setting: Setting) -> Bool {
  asked = ledger.asked.released.values()
  any index in 0..asked.size {
    asked[index] == setting and every earlier in 0..index {
      asked[earlier].is_urgent != setting.is_urgent or ledger.committed.has(asked[earlier])
    }
  }
}

pub spec fn Queue.is_up_to_date_with(self, ledger: Ledger) -> Bool {
  every kind: Kind { is_head(ledger, kind, @head(kind)) }
}

pub spec fn Queue.skips_nothing_in(self, ledger: Ledger) -> Bool {
  every kind: Kind { is_served_before(ledger, kind, @head(kind)) }
}

spec fn is_head(ledger: Ledger, kind: Kind, index: Size) -> Bool {
  asked = ledger.asked.released.values()
  is_served_before(ledger, kind, index)
    and (index == asked.size
      or (asked[index].is_urgent == kind.is_urgent and is_pending(ledger, asked[index])))
}

// Every request of this kind before the index is committed.
spec fn is_served_before(ledger: Ledger, kind: Kind, index: Size) -> Bool {
  asked = ledger.asked.released.values()
  index <= asked.size and every earlier in 0..index {
    asked[earlier].is_urgent != kind.is_urgent or ledger.committed.has(asked[earlier])
  }
}
