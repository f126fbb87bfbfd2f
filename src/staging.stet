// Sets up the liar and the network for a play.
import random
import ./honest
import ./liar { Liar }
import ./network { Conditions, Outage }
import ./plays { Play }
import ./protocol { all_boards, others_than }
import ./simulation { Plan }

pub fn plan_for(play: Play, setting_count: Size, seed: u64) -> Plan {
  id = play.liar else return Plan { seed, setting_count }
  liar = Liar.new(id, play, random.stream(seed, 1))
  var conditions = Conditions {}
  if play.is_coup() {
    // This is long enough for the victim to give up on the leader.
    until = 2 * honest.patience
    conditions.outages.push(Outage { one: liar.confidant(), other: liar.victim(), from: 0, until })
  }

  Plan { seed, setting_count, conditions, liar }
}

// Here the seed also chooses which board lies, how slow the links are, and when they go down.
pub fn chaotic_plan_for(play: Play, setting_count: Size, seed: u64) -> Plan {
  var rng = random.stream(seed, 2)
  var plan = plan_for(play, setting_count, seed)
  plan.conditions.max_delay = rng.between(1, 8)
  for _ in 0..rng.between(1, 4) {
    one = all_boards[rng.below(all_boards.size)]
    other = others_than(one)[rng.below(2)]
    from = rng.below(3 * honest.patience)
    until = from + rng.between(1, 3 * honest.patience)
    plan.conditions.outages.push(Outage { one, other, from, until })
  }

  // Only the next in line to lead can stage a coup.
  usual_liar = play.liar else return plan
  id = if play.is_coup() { usual_liar } else { all_boards[rng.below(all_boards.size)] }
  plan.liar = Liar.new(id, play, random.stream(seed, 1), is_erratic: true)
  plan
}
