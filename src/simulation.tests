import random
import tasks
import ./board { Board }
import ./network { Delay }
import ./plays { Play }
import ./protocol { Statement }
import ./rogue { Rogue }
import ./samples { random_schedule }
import ./schedule
import ./staging

type Few = Int where 0 <= it <= 12
type Slowness = Int where 1 <= it <= 60
data Cut { beside: BoardId, from: u8, length: u8 }

fn conditions_of(max_delay: Slowness, cuts: [Cut]) -> Conditions {
  outages = cuts.map(cut => Outage {
    one: cut.beside,
    other: (cut.beside + 1) % 3,
    from: cut.from,
    until: Int(cut.from) + cut.length,
  })

  Conditions { max_delay, outages }
}

// Checks the rules in NOTES.md against what the honest boards were seen to do.
fn expect_rules_kept(outcome: Outcome) {
  honest_boards = outcome.honest_boards()
  first = outcome.cluster.boards[honest_boards[0]]
  agreed = first.ledger.committed
  expect agreed.group_by(setting => setting.output)
    == outcome.asked().group_by(setting => setting.output)
  for id in honest_boards {
    expect outcome.cluster.boards[id].ledger.committed == agreed

    // Progress relies on each passing on what a liar tells it alone, so they end up knowing the
    // same.
    expect outcome.cluster.boards[id].ledger.logs == first.ledger.logs
    for sender in all_boards {
      expect outcome.cluster.boards[id].is_exposed(sender) == first.is_exposed(sender)
    }

    var next_numbers = [0, 0, 0], commits = List<Setting>(), votes = List<Statement>()
    for entry in outcome.trace {
      :notices(event) = entry.happening else continue
      if entry.board != id { continue }
      match event {
        :accepts(statement) => {
          expect statement.number == next_numbers[statement.sender]
          next_numbers[statement.sender] += 1
          votes.push(statement)
        }
        :commits(second) => {
          matching =
            votes.filter(vote => vote.view == second.view and vote.ballot() == second.ballot())
          expect Set.of(matching.map(vote => vote.sender)).size == 2
          commits.push(second.ballot()?.setting else panic("only a vote commits"))
        }
        :rejects(statement, _) => expect not honest_boards.has(statement.sender)
        :holds(_, _) | :drops_forgery(_) => {}
      }
    }

    expect commits == agreed
  }
}

test "three honest boards commit everything, however bad the network" (
  seed: u64,
  setting_count: Few,
  max_delay: Slowness,
  cuts: List<Cut>,
) {
  outcome = run(Plan {
    seed,
    requests: requests.made_up(setting_count),
    conditions: conditions_of(max_delay, cuts),
  })

  expect_rules_kept(outcome)
}

test "on a sound network, the first leader is never replaced" (seed: u64, setting_count: Few) {
  outcome = run(Plan { seed, requests: requests.made_up(setting_count) })
  for board in outcome.cluster.boards { expect honest.view_of(board, board.id) == 0 }
}

test "the rules hold whichever board tells whichever lie, however bad the network" (
  play: Play,
  liar: BoardId,
  is_erratic: Bool,
  seed: u64,
  setting_count: Few,
  max_delay: Slowness,
  cuts: List<Cut>,
) {
  conditions = conditions_of(max_delay, cuts)
  expect_rules_kept(run(Plan {
    seed,
    requests: requests.made_up(setting_count),
    conditions,
    liar: Liar.new(liar, play, random.new(seed), is_erratic),
  }))
}

test "the rules hold in chaos, and every kind of lie gets told" {
  for play in Play.all {
    var lie_count = 0
    for seed in 0..200 {
      expect_rules_kept(run(staging.rehearsed_chaos(play, schedule.made_up(6), u64(seed))))
      outcome = run(staging.unrehearsed_chaos(play, schedule.made_up(6), u64(seed)))
      expect_rules_kept(outcome)
      if outcome.liar?.has_lied() == true { lie_count += 1 }
    }

    expect play is :honest or lie_count >= 20
  }
}

// An earlier babbler got a false citation accepted here, and then tripped over it.
test "a babbling first leader is survived" {
  liar = Liar.new(0, :babble, random.new(30))
  expect_rules_kept(run(Plan {
    seed: 30,
    requests: requests.made_up(2),
    conditions: conditions_of(1, []),
    liar,
  }))
}

// Like `run`, but a rogue speaks for the liar, until the honest boards have committed everything.
fn run_against_rogue(seed: u64, job: [Request], conditions: Conditions) -> Outcome {
  var rng = random.stream(seed, 1)
  id = all_boards[rng.below(3)]
  var rogue = Rogue { id, recklessness: [0.0, 0.02, 0.1, 0.5][rng.below(4)], rng }
  plan = Plan { seed, requests: job, conditions, liar: Liar.new(id, :honest, rng) }

  var simulation = Simulation.new(plan)
  while others_than(id)
      .any(other => simulation.cluster.boards[other].ledger.committed.size < job.size) {
    // Outages and requests end by tick 1,400, so a longer wait than this is a stall.
    expect simulation.now - simulation.last_commit < 2000
    simulation.tick_without(id)

    // On average it makes three attempts for each trip across the network.
    while rogue.rng.below(conditions.max_delay + 3) < 3 {
      move = rogue.next_move(simulation.cluster, stamped_in(simulation.trace)) else continue
      simulation.make_move(id, move)
    }
  }

  while not simulation.network.is_idle() { simulation.tick_without(id) }
  simulation.into_outcome()
}

fn Simulation.tick_without(edit self, liar: BoardId) {
  @begin_tick()
  for id in others_than(liar) { @speak_honestly(id) }
}

fn stamped_in(trace: [Entry]) -> List<Message> {
  trace.filter_map(entry => if entry.happening is :sends(message, _) { message } else { none })
}

type Lag = Int where 1 <= it <= 20

test "a rogue that never stops lying can't stall the honest boards, or get one accused" (
  seed: u64,
  setting_count: Few,
  max_delay: Lag,
  cuts: List<Cut>,
) {
  expect_rules_kept(
    run_against_rogue(seed, requests.made_up(setting_count), conditions_of(max_delay, cuts))
  )
}

test "a schedule survives a rogue too" (seed: u64, max_delay: Lag) {
  job = random_schedule(seed, 100, urgent_share: each(0.0, 0.4))
  conditions = Conditions { max_delay, outages: job.outages }
  expect_rules_kept(run_against_rogue(seed, job.requests, conditions))
}

test "rogues commit every offense, and talk on after their own ledgers refuse them" {
  var offenses = Set<Text>(), talkers = 0, survivors = 0, framers = 0
  for seed in 0..1000 {
    cut = Cut { beside: all_boards[seed % 3], from: u8(seed % 20), length: u8(seed % 70) }
    outcome = run_against_rogue(u64(seed), requests.made_up(6), conditions_of(1 + seed % 4, [cut]))
    expect_rules_kept(outcome)
    id = outcome.liar?.id else panic("there's a rogue")
    for entry in outcome.trace.filter(entry => entry.board != id) {
      match entry.happening {
        :notices(:rejects(_, offense)) => _ = offenses.add("{offense}".cut('(').0)
        :notices(:drops_forgery(statement)) if statement.sender != id => framers += 1
        else => {}
      }
    }

    said = stamped_in(outcome.trace).count(message => message.statement.sender == id)
    if said > outcome.cluster.boards[id].ledger.logs[id].size + 5 { talkers += 1 }
    if outcome.cluster.boards[(id + 1) % 3].ledger.logs[id].size >= 5 { survivors += 1 }
  }

  expect offenses.size == 9
  expect talkers >= 100 and survivors >= 100 and framers >= 100
}

fn expect_schedule_kept(plan: Plan) {
  outcome = run(plan)
  expect_rules_kept(outcome)
  asked_at = Map.of(plan.requests, request => (request.setting, request.tick))
  for entry in outcome.trace {
    if entry.happening is :notices(:commits(vote)) and vote.ballot() is some(ballot) {
      expect entry.tick > asked_at[ballot.setting]
    }
  }
}

test "on any schedule the rules hold, and nothing is committed before it's asked for" (seed: u64) {
  job = random_schedule(seed, each(Size(600), 300_000), urgent_share: each(0.0, 0.4))
  for play in Play.all {
    expect_schedule_kept(staging.unrehearsed_chaos(play, job, seed))
  }
}

test "a run outlasts the longest quiet spell, and the longest outage" {
  text = each("0 a=1\n1000000 a=0", "0 a=1\n0 down A C until 1000000\n0 down B C until 1000000")
  expect_schedule_kept(staging.rehearsed_plan(:honest, schedule.parse(text), 1))
}

test "having nothing to commit never unseats an honest leader" (seed: u64) {
  conditions = Conditions { max_delay: each(Delay(1), 3, 8) }
  outcome = run(Plan { seed, requests: random_schedule(seed, 600).requests, conditions })
  for board in outcome.cluster.boards { expect honest.view_of(board, board.id) == 0 }
}

test "skipping lulls changes nothing, unless the liar acts at random" (play: Play, seed: u64) {
  plan = staging.rehearsed_plan(
    if play is :babble { :honest } else { play },
    random_schedule(seed, 1000),
    seed,
  )
  var slow = Simulation.new(plan)
  while not slow.is_over() {
    slow.begin_tick()
    for id in all_boards {
      if slow.is_liar(id) { slow.speak_falsely(id) } else { slow.speak_honestly(id) }
    }
  }

  expect run(plan).trace == slow.trace
}

// A test measures CPU time by counting steps. Copying or searching a history would break a limit.
fn expect_quick_choices(board: Board) {
  limits = tasks.Limits { cpu: :total(3us), memory: 50_000 }
  for is_overdue in [false, true] {
    proper = tasks.isolated(limits: limits, () => honest.next_draft(board, is_overdue))
    for play in Play.all {
      // A lie is told once, and so may cost more. A babbler weighs many drafts.
      var liar = Liar.new(board.id, play, random.new(board.ledger.committed.size))
      if not liar.moves(board, proper, []).is_empty() { continue }
      allowed = if play is :babble { tasks.Limits { ..limits, cpu: :total(30us) } } else { limits }
      tasks.isolated(limits: allowed, () => {
        var waiting = copy liar
        _ = waiting.moves(board, proper, [])
      })
    }
  }
}

// Each board is asked on every tick, and a liar may keep quiet for any number of them.
test "choosing what to say, or to keep quiet, never reads a long history" (
  seed: u64,
  cuts: List<Cut>,
) {
  var job = requests.made_up(5050), conditions = conditions_of(3, cuts)
  for index in 0..job.size { job[index].tick = index * 5 }
  trouble = job[5000].tick
  for edit outage in conditions.outages {
    outage.from += trouble
    outage.until += trouble
  }

  var simulation = Simulation.new(Plan { seed, requests: job, conditions })
  while not simulation.is_over() {
    simulation.tick()
    if simulation.now > trouble and simulation.now % 10 == 0 {
      for board in simulation.cluster.boards { expect_quick_choices(board) }
    }
  }
}
