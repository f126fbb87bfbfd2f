// Checks what a report says of the lie against the messages that were really sent. Nothing here
// takes the liar's word for what it did.
import ./protocol { BoardId, Message, Statement, leader_of, others_than }
import ./report
import ./samples { random_schedule }
import ./schedule
import ./simulation { Outcome, Plan }
import ./staging
import ./wording
import ./verdicts { Offense }

data Sent { message: Message, to: List<BoardId> }

fn sent_by(liar: BoardId, outcome: Outcome) -> List<Sent> {
  outcome.trace.filter_map(entry => match entry.happening {
    :sends(message, to) if entry.board == liar => Sent { message, to }
    else => none
  })
}

// Whether two proposals are for different settings at one position in one view.
fn are_rivals(one: Statement, other: Statement) -> Bool {
  one.act is :propose(first, _)
    and other.act is :propose(second, _)
    and one.view == other.view
    and first.position == second.position
    and first.setting != second.setting
}

fn heading_is_true(play: Play, liar: BoardId, outcome: Outcome) -> Bool {
  sent = sent_by(liar, outcome)
  said = sent.map(each => each.message.statement)
  ledger = outcome.cluster.boards[others_than(liar)[0]].ledger
  helpful_votes = said.filter(
    vote => vote.act is :vote(ballot, _) and ledger.committed.get(ballot.position) == ballot.setting
  )

  match play {
    :honest => false
    :silence => leader_of(said.last()?.view else 0) == liar
      and said.last()?.act != :join
      and said.last()?.ballot()?.position != outcome.requests.size - 1
    :equivocate => sent is [.., one, other]
      and are_rivals(one.message.statement, other.message.statement)
      and one.to.size == 1
      and (one.to + other.to).sorted() == others_than(liar)
    :forge => outcome.trace.any(
      entry => entry.happening is :forges(fake, _) and are_rivals(said[fake.number], fake)
    )
    :skip => sent is [.., buried, next]
      and are_rivals(buried.message.statement, next.message.statement)
      and buried.to.is_empty()
      and not next.to.is_empty()
    :invent =>
      said.last()?.act is some(:propose(ballot, _)) and not outcome.asked().has(ballot.setting)
    :replay => said.last()?.act is some(:propose(ballot, _))
      and ledger.committed[..ballot.position].has(ballot.setting)
    :misvote => said is [.., vote]
      and vote.act is :vote(ballot, cited)
      and ledger.logs[leader_of(vote.view)][cited].ballot()?.setting != ballot.setting
    :backdate => said is [.., left, vote]
      and left.act is :join
      and vote.act is :vote(_, _)
      and vote.view < left.view
    :hide => sent.any(each => {
      each.message.statement.act is :lead(_, _)
        and helpful_votes.any(
          vote => vote.number < each.message.statement.number
            and each.message.account is :listing(listed)
            and not listed.has(vote)
        )
    })
    :rewrite => said is [.., takeover, proposal]
      and takeover.act is :lead(_, _)
      and ledger.logs[liar].has(takeover)
      and proposal.act is :propose(ballot, _)
      and helpful_votes.any(
        vote => vote.ballot()?.position == ballot.position and vote.ballot() != ballot
      )
    :reorder => said.last()?.act is some(:propose(ballot, _))
      and outcome.asked().first_where(setting => {
        setting.output == ballot.setting.output
          and not ledger.committed[..ballot.position].has(setting)
      }) is some(earliest)
      and earliest != ballot.setting
      and others_than(liar).all(id => charge_by(id, outcome) == :overtakes(earliest))
    :babble => not said.is_empty() and outcome.cluster.accepts_own_messages(liar)
  }
}

fn charge_by(id: BoardId, outcome: Outcome) -> Offense? {
  for entry in outcome.trace {
    if entry.board == id and entry.happening is :notices(:rejects(_, offense)) { return offense }
  }

  none
}

// What an honest board has to make of each lie, as README.md's table has it. A false setting that
// displaces an inherited one is rejected for that first.
fn is_fitting_charge(play: Play, charge: Offense?) -> Bool {
  match play {
    :honest | :silence | :forge | :skip | :babble => charge is none
    :equivocate => charge is some(:repeats_step(_))
    :invent => charge is none | some(:overrides(_))
    :replay => charge is some(:replays(_) | :overrides(_))
    :misvote => charge is some(:false_citation)
    :backdate => charge is some(:goes_back(_))
    :hide => charge is some(:hides(_))
    :rewrite => charge is some(:overrides(_))
    :reorder => charge is some(:overtakes(_))
  }
}

fn is_true_report(play: Play, plan: Plan) -> Bool {
  outcome = simulation.run(plan)
  text = report.of(play, outcome).text
  liar = plan.liar?.id else return text.starts_with("== honest: every board follows the rules ==\n")
  name = ["A", "B", "C"][liar]
  if not text.starts_with("== {play.name}: {name} {play.summary} ==\n") { return false }
  if text.contains("\n{name} found no chance to tell this lie.\n") {
    return outcome.cluster.accepts_own_messages(liar)
      and not outcome.trace.any(entry => entry.happening is :forges(_, _) | :sends(_, []))
  }

  heading_is_true(play, liar, outcome)
    and others_than(liar).all(id => is_fitting_charge(play, charge_by(id, outcome)))
}

test "a play does what its heading says, or else says that there was no chance" {
  play = each(Play.all)
  count: Size = each(0, 1, 2, 3, 8)
  seeds = List.filled_by(500, index => u64(index + 1))
  expect seeds.filter(
    seed => not is_true_report(play, staging.rehearsed_plan(play, schedule.made_up(count), seed))
  ) == []
  expect seeds.filter(
    seed => not is_true_report(play, staging.unrehearsed_chaos(play, schedule.made_up(count), seed))
  ) == []
  expect seeds.filter(
    seed => not is_true_report(play, staging.rehearsed_chaos(play, schedule.made_up(count), seed))
  ) == []
}

test "on any schedule too, a play does what its heading says or says that there was no chance" {
  play = each(Play.all)
  urgent_share = each(0.0, 0.4)
  for seed in u64(1)..=40 {
    job = random_schedule(seed, 300_000, urgent_share)
    expect is_true_report(play, staging.rehearsed_plan(play, job, seed))
    expect is_true_report(play, staging.rehearsed_chaos(play, job, seed))
  }
}

// This one used to claim a view that it had left, and so never took over.
test "a rewriter really takes over" {
  expect is_true_report(:rewrite, staging.unrehearsed_chaos(:rewrite, schedule.made_up(3), 2542))
}

test "no two settings in a story look alike, whether asked for or made up by the liar" {
  outcome = simulation.run(
    staging.rehearsed_plan(each(Play.all), schedule.made_up(each(Size(120), 1000)), 1)
  )
  var settings = Set.of(outcome.asked())
  for entry in outcome.trace {
    if entry.happening is :sends(message, _) and message.statement.ballot() is some(ballot) {
      settings.add(ballot.setting)
    }
  }

  expect Set.of(settings.map(wording.of_setting)).size == settings.size
}

// An honest board commits on the liar's vote, and only then does the liar claim to lead.
fn is_real_coup(outcome: Outcome) -> Bool {
  liar = outcome.liar?.id
  commit = outcome.trace.find_where(entry => {
    entry.board != liar and entry.happening is :notices(:commits(vote)) and vote.sender == liar
  }) else return false

  outcome.trace[commit..].any(entry => {
    entry.board == liar
      and entry.happening is :sends(message, _)
      and message.statement.act is :lead(_, _)
  })
}

test "every coup that the command stages has a commit to undo" {
  play = each(Play.hide, :rewrite)
  count: Size = each(settings_needed(play), 8)
  seeds = List.filled_by(500, index => u64(index + 1))
  expect seeds.filter(seed => {
    [
      staging.rehearsed_plan(play, schedule.made_up(count), seed),
      staging.rehearsed_chaos(play, schedule.made_up(count), seed),
    ].any(plan => not is_real_coup(simulation.run(plan)))
  }) == []
}

// What an exposed board says after its offense needs no explaining.
fn explains_what_is_left(play: Play, plan: Plan) -> Bool {
  outcome = simulation.run(plan)
  text = report.of(play, outcome).text
  for id in outcome.honest_boards() {
    board = outcome.cluster.boards[id]
    for entry in outcome.trace {
      :sends(message, to) = entry.happening else continue
      if to.is_empty() or board.is_exposed(entry.board) { continue }
      :wait(missing) = board.ledger.judge(message) else continue
      line = "{wording.name(id)} {wording.of_event(:holds(message.statement, missing))}"
      if not text.contains(line) { return false }
    }
  }

  true
}

test "a story gives the lasting reason for every message that's never accepted" {
  play = each(Play.all)
  seeds = List.filled_by(200, index => u64(index + 1))
  expect seeds.filter(
    seed => not explains_what_is_left(
      play,
      staging.rehearsed_chaos(play, schedule.made_up(3), seed),
    )
  ) == []
}
