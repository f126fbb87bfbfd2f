// Sets up the liar and the network for a play.
import ./honest
import ./liar { Liar }
import ./network { Conditions, Outage }
import ./plays { Play }
import ./protocol { BoardId, Tick, View, all_boards, leader_of, others_than }
import ./requests
import ./schedule { Schedule }
import ./simulation { Plan }
import ./streams { Stream }

// A few are usually enough. If they all fail, the report says that the liar found no chance.
const max_rehearsals = 500

// To save time, a long schedule gets only as many rehearsals as make up this many of its lines. Its
// opening is quick, so that's tried a few times anyway.
const rehearsal_budget = 20_000
const min_openings = 30

// This long after the first request, the play's own outages are over and a leader is settled on.
const opening_ticks = 10 * honest.patience

// The liar and the network, apart from any schedule. Its ticks count from the first request.
data Stage { seed: u64, conditions: Conditions = Conditions {}, liar: Liar? = none }

fn Stage.with_schedule(take self, schedule: Schedule) -> Plan {
  start = requests.first_tick(schedule.requests)
  for edit outage in @conditions.outages {
    outage.from += start
    outage.until += start
  }

  @conditions.outages.extend(schedule.outages)
  Plan { seed: @seed, requests: schedule.requests, conditions: @conditions, liar: @liar }
}

// The play's usual liar, on a network that's as sound as the play allows.
pub fn rehearsed_plan(play: Play, schedule: Schedule, seed: u64) -> Plan {
  first = usual_stage(play, seed).with_schedule(schedule)
  rehearse(play, first, (next_seed, _) => usual_stage(play, next_seed).with_schedule(schedule))
}

// Here the seed also chooses which board lies, how slow the links are, and when they go down.
pub fn rehearsed_chaos(play: Play, schedule: Schedule, seed: u64) -> Plan {
  first = unrehearsed_chaos(play, schedule, seed)
  rehearse(play, first, (next_seed, liar) => {
    var stage = chaotic_stage(play, next_seed, liar)
    for view in 0..play.first_view_for(liar) { cut_off_leader(edit stage.conditions, view) }
    stage.with_schedule(schedule)
  })
}

// This is the seed's first draw, which may leave no chance for the lie.
pub fn unrehearsed_chaos(play: Play, schedule: Schedule, seed: u64) -> Plan {
  chaotic_stage(play, seed).with_schedule(schedule)
}

// A network may leave no chance for the lie, so this draws others until a rehearsal shows one.
fn rehearse(play: Play, take plan: Plan, redraw: fn(u64, BoardId) -> Plan) -> Plan {
  liar = plan.liar?.id else return plan
  if not play.has_enough(plan.requests) { return plan }
  if find_early_chance(play, plan, liar, redraw) is some(found) { return found }
  if find_late_chance(play, plan, liar, redraw) is some(found) { return found }

  // A coup is called off, or it might go ahead with no commit to undo.
  if play.is_coup() and edit plan.liar is some(plotter) { plotter.call_off() }
  plan
}

// Most chances come at the opening, so this rehearses no further.
fn find_early_chance(
  play: Play,
  first: Plan,
  liar: BoardId,
  redraw: fn(u64, BoardId) -> Plan,
) -> Plan? {
  opening_end = requests.first_tick(first.requests) + opening_ticks
  if shows_lie(play, first, opening_end) { return first }
  var rng = Stream.redraws.rng(first.seed)
  for _ in 1..max(affordable_rehearsals(first), min_openings) {
    drawn = redraw(rng.next(), liar)
    if shows_lie(play, drawn, opening_end) { return drawn }
  }

  none
}

// This rehearses the whole schedule. A later leader may inherit the one setting that it could have
// lied about, so the play's usual liar gets every other try.
fn find_late_chance(
  play: Play,
  first: Plan,
  liar: BoardId,
  redraw: fn(u64, BoardId) -> Plan,
) -> Plan? {
  if shows_lie(play, first) { return first }
  usual_liar = play.liar else liar
  var rng = Stream.redraws.rng(first.seed)
  for attempt in 1..affordable_rehearsals(first) {
    drawn = redraw(rng.next(), if attempt % 2 == 1 { usual_liar } else { liar })
    if shows_lie(play, drawn) { return drawn }
  }

  none
}

// This counts the first plan's rehearsal, as well as those of the redraws.
fn affordable_rehearsals(plan: Plan) -> Int {
  line_count = plan.requests.size + plan.conditions.outages.size
  (rehearsal_budget / line_count).clamp(1, max_rehearsals)
}

fn shows_lie(play: Play, plan: Plan, deadline: Tick = Tick.largest()) -> Bool {
  outcome = simulation.run_until_lie(plan, deadline)
  liar = outcome.liar else panic("only a lie is rehearsed")

  // A coup is meant to undo a commit, and the liar can't tell whether its vote got through.
  has_helped = outcome.trace.any(entry => {
    entry.board != liar.id
      and entry.happening is :notices(:commits(vote))
      and vote.sender == liar.id
  })

  liar.has_lied() and (has_helped or not play.is_coup())
}

fn usual_stage(play: Play, seed: u64) -> Stage {
  id = play.liar else return Stage { seed }
  liar = Liar.new(id, play, Stream.liar.rng(seed))
  var conditions = Conditions {}
  if play.is_coup() {
    // This is long enough for the victim to give up on the leader.
    until = 2 * honest.patience
    conditions.outages.push(Outage { one: liar.confidant(), other: liar.victim(), from: 0, until })
  }

  Stage { seed, conditions, liar }
}

// Takes the leader's links down until the others have given up on its view, and each earlier one.
fn cut_off_leader(edit conditions: Conditions, view: View) {
  var until = 0
  for failed in 0..=view {
    until += (failed + 1) * honest.patience + conditions.max_delay
  }

  one = leader_of(view)
  for other in others_than(one) {
    conditions.outages.push(Outage { one, other, from: 0, until })
  }
}

// The seed chooses the liar too, unless one is given.
fn chaotic_stage(play: Play, seed: u64, liar: BoardId? = none) -> Stage {
  var rng = Stream.chaos.rng(seed)
  var stage = usual_stage(play, seed)
  stage.conditions.max_delay = rng.between(1, 8)
  for _ in 0..rng.between(1, 4) {
    one = all_boards[rng.below(all_boards.size)]
    other = others_than(one)[rng.below(2)]
    from = rng.below(3 * honest.patience)
    until = from + rng.between(1, 3 * honest.patience)
    stage.conditions.outages.push(Outage { one, other, from, until })
  }

  // Only the next in line to lead can stage a coup.
  usual_liar = play.liar else return stage
  id = if play.is_coup() { usual_liar } else { liar else all_boards[rng.below(all_boards.size)] }
  stage.liar = Liar.new(id, play, Stream.liar.rng(seed), is_erratic: true)
  stage
}
