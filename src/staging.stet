// Sets up the liar and the network for a play.
import random
import ./honest
import ./liar { Liar }
import ./network { Conditions, Outage }
import ./plays { Play }
import ./simulation { Plan }

pub fn plan_for(play: Play, setting_count: Size, seed: u64) -> Plan {
  id = play.liar else return Plan { seed, setting_count }
  liar = Liar.new(id, play, random.stream(seed, 1))
  var conditions = Conditions {}
  if play.is_coup() {
    // This is long enough for the victim to give up on the leader.
    until = 2 * honest.patience
    conditions.outages.push(Outage { one: liar.confidant(), other: liar.victim(), from: 0, until })
  }

  Plan { seed, setting_count, conditions, liar }
}
