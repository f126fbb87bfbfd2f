// Tells the story of a run, and says whether the honest boards ended up agreeing.
import ./board { Board }
import ./plays { Play }
import ./protocol { BoardId, Message, Output, Percent, Setting, Tick, all_boards, board_count }
import ./requests { Request }
import ./simulation { Entry, Outcome, Plan }
import ./wording

pub type Finding = agreed | split | stalled | disordered

// This doesn't rely on the proof. It compares what the boards really committed.
pub fn finding_for(asked: [Setting], commits: [List<Setting>]) -> Finding {
  longest = commits.max_by(committed => committed.size) else panic("some board is honest")
  if commits.any(committed => committed != longest[..committed.size]) { return :split }
  wanted = Set.of(asked)
  if commits.any(committed => not Set.of(committed).has_all(wanted)) { return :stalled }
  if by_output(longest) == by_output(asked) { :agreed } else { :disordered }
}

fn by_output(settings: [Setting]) -> Map<Output, List<Setting>> {
  settings.group_by(setting => setting.output)
}

pub data Report { text: Text, finding: Finding }

pub type Style = levels | story(Detail)

// What a story tells besides the lie and the commits.
pub data Detail {
  is_verbose: Bool = false,      // Every message that's sent, held or accepted.
  shows_schedule: Bool = false,  // Each request, the final levels and the longest waits.
}

// Runs the plan, recording as much as the style will print.
pub fn of_plan(play: Play, plan: Plan, style: Style) -> Report {
  records_accepts = style is :story(detail) and detail.is_verbose
  of(play, simulation.run(plan, records_accepts), style)
}

pub fn of(play: Play, outcome: Outcome, style: Style = :story(Detail {})) -> Report {
  honest_boards = outcome.honest_boards()
  commits = honest_boards.map(id => copy outcome.cluster.boards[id].ledger.committed)
  var lines: List<Text> = ["== {play.name}: {plot(play, outcome.liar?.id)} =="]
  lines.append(match style {
    :levels => level_lines(commits[0]) + missed_chance(outcome)
    :story(detail) => story_of(outcome, commits, detail)
  })

  finding = finding_for(outcome.asked(), commits)
  lines.push(verdict_line(finding, honest_boards, outcome.requests.size))
  Report { text: lines.join("\n") + "\n", finding }
}

// In every style, a lie that wasn't told mustn't pass for one that was survived.
fn missed_chance(outcome: Outcome) -> List<Text> {
  liar = outcome.liar else return []
  if liar.has_lied() {
    []
  } else {
    ["{wording.name(liar.id)} found no chance to tell this lie."]
  }
}

fn level_lines(committed: [Setting]) -> List<Text> {
  levels_in(committed)
    .map(((output, levels)) => "{output}: {levels.map(level => "{level}").join(", ")}")
}

// Each output's name, in alphabetical order, with its levels in the order committed.
fn levels_in(committed: [Setting]) -> List<(Text, List<Percent>)> {
  by_output(committed)
    .map((output, settings) => (output.name(), settings.map(setting => setting.level)))
    .sorted()
}

fn schedule_summary(committed: [Setting], waits: [Wait]) -> List<Text> {
  overall = longest_wait(waits) else return []
  finals = levels_in(committed).map(((output, levels)) => "{output}={levels[levels.size - 1]}")
  var lines: List<Text> = ["Final levels: {finals.join(", ")}.", "Longest wait: {overall}."]
  if longest_wait(waits.filter(wait => wait.setting.is_urgent)) is some(urgent) {
    lines.push("Longest urgent wait: {urgent}.")
  }

  lines
}

// A wait runs from the asking to the last honest board's commit.
data Wait { setting: Setting, ticks: Int }

// Returns the waits in the order asked.
fn waits_in(outcome: Outcome) -> List<Wait> {
  var committed_at = Map<Setting, Tick>()
  for entry in outcome.trace {
    if entry.board != outcome.liar?.id
        and entry.happening is :notices(:commits(vote))
        and vote.ballot() is some(ballot) {
      committed_at[ballot.setting] = entry.tick
    }
  }

  outcome.requests.filter_map(request => {
    tick = try committed_at.get(request.setting)  // The verdict reports a stall.
    Wait { setting: request.setting, ticks: tick - request.tick }
  })
}

// A tie goes to the earliest asked.
fn longest_wait(waits: [Wait]) -> Text? {
  longest = try waits.max_by(wait => wait.ticks)
  "{longest.ticks} ticks, for {wording.of_setting(longest.setting)}"
}

fn story_of(outcome: Outcome, commits: [List<Setting>], detail: Detail) -> List<Text> {
  liar = outcome.liar?.id
  var lines = List<Text>()
  for outage in outcome.outages {
    ends = wording.names([outage.one, outage.other].sorted())
    lines.push("The link between {ends} is down from tick {outage.from} until tick {outage.until}.")
  }

  lines.push("tick")
  var untold = if detail.shows_schedule { outcome.requests[..] } else { outcome.requests[..0] }
  for entry in outcome.trace {
    while untold.first() is some(request) and request.tick <= entry.tick {
      lines.push(request_line(request))
      untold = untold[1..]
    }

    // What the liar makes of its own lies isn't part of the story.
    if entry.board == liar and entry.happening is :notices(_) { continue }
    if detail.is_verbose or is_notable(entry, liar) { lines.push(entry_line(entry)) }
  }

  honest_boards = outcome.honest_boards()
  lines.push("")
  lines.append(commit_table(honest_boards, commits))
  lines.push("")

  lines.append(exposures(outcome.trace, honest_boards))
  for id in honest_boards { lines.append(lasting_holds(outcome.cluster.boards[id])) }
  lines.append(missed_chance(outcome))
  if detail.shows_schedule {
    lines.append(schedule_summary(commits[0], waits_in(outcome)))
  }

  lines
}

pub fn plot(play: Play, liar: BoardId?) -> Text {
  subject = liar.map(id => wording.name(id)) else "every board"
  "{subject} {play.summary}"
}

fn verdict_line(finding: Finding, honest_boards: [BoardId], setting_count: Size) -> Text {
  who = wording.names(honest_boards)
  match finding {
    :agreed => "{who} agree on {setting_count.with_noun("setting", "settings")}."
    :split => "FAILED: {who} committed different settings at one position."
    :stalled => "FAILED: {who} didn't commit every setting."
    :disordered => "FAILED: {who} didn't commit an output's settings in the order asked."
  }
}

fn is_notable(entry: Entry, liar: BoardId?) -> Bool {
  match entry.happening {
    :sends(message, _) => entry.board == liar or message.statement.act is :join | :lead(_, _)
    :forges(_, _) | :notices(:commits(_) | :rejects(_, _) | :drops_forgery(_)) => true
    :notices(:holds(statement, _)) => statement.sender == liar
    :notices(:accepts(_)) => false
  }
}

fn request_line(request: Request) -> Text {
  asks = if request.setting.is_urgent { "urgently asks" } else { "asks" }
  line_at(request.tick, "The operator {asks} for {wording.of_setting(request.setting)}")
}

fn entry_line(entry: Entry) -> Text {
  story = match entry.happening {
    :sends(message, audience) => sending(message, audience)
    :forges(statement, to) => "forges {wording.of_statement(statement)} for {wording.name(to)}"
    :notices(event) => wording.of_event(event)
  }

  line_at(entry.tick, "{wording.name(entry.board)} {story}")
}

fn line_at(tick: Tick, story: Str) -> Text { "{"{tick}".pad_start(4)}  {story}" }

fn sending(message: Message, audience: [BoardId]) -> Text {
  var story = "sends {wording.of_statement(message.statement)}"
  if audience.is_empty() {
    story += " to nobody"
  } else if audience.size < board_count - 1 {
    story += " to {wording.names(audience)} only"
  }

  if message.statement.act is :join | :lead(_, _) {
    story += ", accounting for {wording.of_account(message)}"
  }

  story
}

fn exposures(trace: [Entry], honest_boards: [BoardId]) -> List<Text> {
  var witnesses = Map<Text, List<BoardId>>()
  for entry in trace {
    if honest_boards.has(entry.board)
        and entry.happening is :notices(:rejects(statement, offense)) {
      charge = "{wording.label(statement)} {wording.of_offense(offense)}"
      witnesses.get_or_insert(charge, []).push(entry.board)
    }
  }

  witnesses.map((charge, boards) => "Exposed by {wording.names(boards.sorted())}: {charge}.")
}

// A hold is reported as its message arrives, but the message may end up waiting for something else.
fn lasting_holds(board: Board) -> List<Text> {
  var lines = List<Text>()
  for sender in all_boards {
    if board.is_exposed(sender) { continue }
    for _, message in board.received[sender] {
      :wait(missing) = board.ledger.judge(message) else continue
      hold = wording.of_event(:holds(message.statement, missing))
      lines.push("At the end, {wording.name(board.id)} {hold}.")
    }
  }

  lines
}

fn commit_table(boards: [BoardId], commits: [List<Setting>]) -> List<Text> {
  columns = commits.map(committed => committed.map(wording.of_setting))
  widest = columns.flat_map(column => column.map(cell => cell.size)).max() else 0
  width = max(widest + 2, 12)
  var rows: List<Text> = [table_row("position", boards.map(id => copy wording.name(id)), width)]
  for position in 0..(columns.map(column => column.size).max() else 0) {
    cells = columns.map(column => copy (column.get(position) else "-"))
    rows.push(table_row("{position}", cells, width))
  }

  rows
}

fn table_row(heading: Str, cells: [Text], width: Int) -> Text {
  row = heading.pad_end(10) + cells.map(cell => cell.pad_end(width)).join("")
  row.trim_end()
}
