// Each play has to show the defense that it's there to show, whatever the seed.
import random
import tasks
import ./board { Event }
import ./protocol { BoardId }
import ./requests { Wish, output_named }
import ./samples { a, b, c }
import ./simulation { Outcome }
import ./verdicts { Offense }

fn perform(play: Play, seed: u64) -> Outcome {
  simulation.run(rehearsed_plan(play, schedule.made_up(3), seed))
}

fn noticed(outcome: Outcome, id: BoardId, is_wanted: fn(Event) -> Bool) -> Bool {
  outcome.trace.any(
    entry => entry.board == id and entry.happening is :notices(event) and is_wanted(event)
  )
}

fn expect_exposed(outcome: Outcome, is_wanted: fn(Offense) -> Bool) {
  for id in outcome.honest_boards() {
    expect noticed(outcome, id, event => event is :rejects(_, offense) and is_wanted(offense))
  }
}

test "both honest boards expose a leader's lie" (seed: u64) {
  expect_exposed(perform(:equivocate, seed), offense => offense is :repeats_step(_))
  expect_exposed(perform(:replay, seed), offense => offense == :replays(0))
}

test "a reused number is dropped" (seed: u64) {
  expect noticed(perform(:forge, seed), b, event => event is :drops_forgery(_))
}

test "a leader that can't be followed is replaced, and isn't accused" (seed: u64) {
  for play in [Play.silence, :skip, :invent] {
    outcome = perform(play, seed)
    expect noticed(outcome, c, event => event is :commits(second) and second.view == 1)
    expect not noticed(outcome, c, event => event is :rejects(_, _))
  }
}

test "a message after a gap is held" (seed: u64) {
  expect noticed(perform(:skip, seed), c, event => {
    event is :holds(held, :message(sender, number))
      and (sender, number + 1) == (held.sender, held.number)
  })
}

test "both honest boards expose a follower's lie" (seed: u64) {
  expect_exposed(perform(:misvote, seed), offense => offense is :false_citation)
  expect_exposed(perform(:backdate, seed), offense => offense is :goes_back(_))
}

test "a coup fails, and the setting that only A had committed stands" (seed: u64) {
  for play in [Play.hide, :rewrite] {
    outcome = perform(play, seed)
    vote = outcome.cluster.boards[b].ledger.logs[b][0]
    expect_exposed(
      outcome,
      offense => offense == if play is :hide { :hides([vote]) } else { :overrides(vote) },
    )
    expect noticed(outcome, a, event => event == :commits(vote))
    expect outcome.cluster.boards[c].ledger.committed[0] == vote.ballot()?.setting
  }
}

test "nobody is exposed for a message that its own ledger accepted" (seed: u64) {
  outcome = perform(:babble, seed)
  for id in [b, c] {
    expect not noticed(outcome, id, event => event is :rejects(_, _))
  }
}

test "with enough settings, every seed tells its lie" (seed: u64) {
  for play in Play.all.filter(play => play is not :honest) {
    for count in plays.settings_needed(play)..=6 {
      expect simulation.run(rehearsed_plan(play, schedule.made_up(count), seed)).liar?.has_lied()
        == true
    }
  }
}

test "in chaos, every seed tells its lie, and each board gets to be the liar" {
  play = each(Play.all.filter(play => play is not :honest))
  count: Size = each(plays.settings_needed(play), max(plays.settings_needed(play), 3), 8)
  var lies = [0, 0, 0]
  for seed in u64(1)..=500 {
    outcome = simulation.run(rehearsed_chaos(play, schedule.made_up(count), seed))
    if outcome.liar is some(liar) and liar.has_lied() { lies[liar.id] += 1 }
  }

  expect lies.sum() == 500
  expect if play.is_coup() { lies[b] == 500 } else { lies.all(told => told >= 100) }
}

test "no lie could have been told with fewer settings than it's said to need" (seed: u64) {
  for play in Play.all {
    for count in 0..plays.settings_needed(play) {
      expect simulation.run(unrehearsed_chaos(play, schedule.made_up(count), seed)).liar?.has_lied()
        == false
    }
  }
}

fn tells_lie(play: Play, text: Str, seed: u64) -> Bool {
  job = schedule.parse(text)
  [rehearsed_plan(play, job, seed), rehearsed_chaos(play, job, seed)].all(
    plan => simulation.run(plan).liar?.has_lied() == true
  )
}

test "a late first request never costs a play its chance, even with only one output" (seed: u64) {
  tick = each(19, 500, 1_000_000)
  for play in Play.all.filter(play => play is not :honest) {
    expect tells_lie(play, "{tick} brake=100\n{tick} brake=0", seed)
  }
}

// This seed picks C, which inherits A's proposal of the first setting, and so can't overtake it.
expect tells_lie(:reorder, "19 brake=100\n19 brake=0", 51296)

test "a chance is found long after the first request" {
  play = each(Play.equivocate, :forge, :skip, :replay, :misvote, :rewrite, :reorder)
  for seed in u64(1)..=10 {
    expect tells_lie(play, "0 fan=1\n9000 fan=2\n9000 fan=3", seed)
  }
}

// B can't vote before tick 2.
test "a coup is called off if the liar's vote can't help to commit anything" {
  job = schedule.parse("0 fan=1\n2 down A B until 900\n2 down B C until 900")
  outcome = simulation.run(rehearsed_plan(:hide, job, u64(each(1..=10))))
  expect outcome.liar?.has_lied() == false
}

// A request every 10 ticks, and the same few outages in every 100.
fn flaky_schedule(seed: u64, count: Size) -> Schedule {
  var rng = random.new(seed), outages = List<Outage>()
  for one in all_boards {
    start = rng.below(30)
    length = rng.between(1, 70)
    for from in start..count * 10 by 100 {
      outages.push(Outage { one, other: (one + 1) % 3, from, until: from + length })
    }
  }

  output = output_named("fan")
  wishes = List.filled_by(count, index => Wish { tick: index * 10, output, level: 1 })
  Schedule { requests: requests.numbered(wishes), outages }
}

// A rehearsal may change leader far more often than the play that's shown. A test measures CPU time
// by counting steps, so the machine's speed doesn't matter.
test "a run's time and memory are in step with its schedule, however often the leader changes" (
  play: Play,
  is_chaotic: Bool,
  seed: u64,
) {
  count: Size = 3000
  stage = if is_chaotic { chaotic_stage(play, seed) } else { usual_stage(play, seed) }
  plan = stage.with_schedule(flaky_schedule(seed, count))
  limits = tasks.Limits { cpu: :total(150us * count), memory: 15_000 * count }
  commit_count = tasks.isolated(limits: limits, () => {
    outcome = simulation.run(plan, records_accepts: false)
    outcome.cluster.boards[outcome.honest_boards()[0]].ledger.committed.size
  })

  expect commit_count == count
}
