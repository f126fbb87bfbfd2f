// How messages and events are put into words. A#2 is the message that A's counter numbered 2.
import ./board { Event }
import ./protocol { Ballot, BoardId, Message, Number, Setting, Statement, leader_of }
import ./requests
import ./verdicts { Missing, Offense }

pub fn name(id: BoardId) -> Str { "ABC"[id..id + 1] }

pub fn names(ids: [BoardId]) -> Text { in_a_row(ids.map(id => copy name(id))) }

// Joins items as in "A, B and C".
fn in_a_row(items: [Text]) -> Text {
  [.., _, last] = items else return items.join("")
  "{items[..items.size - 1].join(", ")} and {last}"
}

fn numbered(sender: BoardId, number: Number) -> Text { "{name(sender)}#{number}" }

pub fn label(statement: Statement) -> Text { numbered(statement.sender, statement.number) }

pub fn of_account(message: Message) -> Text {
  Statement { sender, number, .. } = message.statement
  labels = match message.account {
    :whole => List.filled_by(number, earlier => numbered(sender, earlier))
    :listing(listed) => listed.map(label)
  }

  if labels.is_empty() { "nothing" } else { in_a_row(labels) }
}

// A second request for fan=40 is fan=40(2), so that it isn't mistaken for a replay of the first.
pub fn of_setting(setting: Setting) -> Text {
  text = "{setting.output.name()}={setting.level}"
  if setting.repeats == 0 { text } else { "{text}({setting.repeats + 1})" }
}

fn of_ballot(ballot: Ballot) -> Text {
  "{of_setting(ballot.setting)} at position {ballot.position}"
}

pub fn of_statement(statement: Statement) -> Text {
  view = statement.view
  content = match statement.act {
    :propose(ballot, _) => "proposal of {of_ballot(ballot)}, view {view}"
    :vote(ballot, _) => "vote for {of_ballot(ballot)}, view {view}"
    :join => "move to view {view}"
    :lead(backer, backing) => "claim to lead view {view}, backed by {numbered(backer, backing)}"
  }

  "{label(statement)} ({content})"
}

pub fn of_event(event: Event) -> Text {
  match event {
    :drops_forgery(statement) =>
      "drops {of_statement(statement)}: {name(statement.sender)}'s counter never stamped that"
    :holds(statement, missing) => "holds {label(statement)} until {of_missing(missing)}"
    :accepts(statement) => "accepts {label(statement)}"
    :commits(second) => {
      :vote(ballot, proposal) = second.act else panic("only a vote commits")
      first = numbered(leader_of(second.view), proposal)
      "commits {of_ballot(ballot)}, on votes {first} and {label(second)}"
    }
    :rejects(statement, offense) => "REJECTS {label(statement)}: it {of_offense(offense)}"
  }
}

fn of_missing(missing: Missing) -> Text {
  match missing {
    :message(sender, number) => "it has accepted {numbered(sender, number)}"
    :commit(position) => "position {position} is committed"
    :request(setting) => "the operator asks for {of_setting(setting)}"
  }
}

pub fn of_offense(offense: Offense) -> Text {
  match offense {
    :repeats_step(earlier) => "conflicts with {of_statement(earlier)}"
    :goes_back(earlier) => "goes back on {of_statement(earlier)}"
    :wrong_role => "mistakes who leads that view"
    :false_citation => "doesn't match the message that it has to cite"
    :hides(hidden) => "hides {in_a_row(hidden.map(of_statement))}"
    :garbles_account => "has an account that's out of order or padded"
    :overrides(vote) => "overrides {of_statement(vote)}"
    :replays(position) => "replays the setting at position {position}"
    :overtakes(earlier) => "overtakes {of_setting(earlier)}"
  }
}

expect names([]) == "" and names([1]) == "B"
expect names([0, 2]) == "A and C" and names([0, 1, 2]) == "A, B and C"

expect of_setting(requests.made_up(405)[403].setting) == "heater=3"
expect of_setting(requests.made_up(405)[404].setting) == "fan=40(2)"

// No play commits these two.
expect of_offense(:wrong_role) == "mistakes who leads that view"
expect of_offense(:garbles_account) == "has an account that's out of order or padded"
