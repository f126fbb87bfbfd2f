// Sets up the liar and the network for a play.
import ./liar { Liar }
import ./plays { Play }
import ./simulation { Plan }

pub fn plan_for(play: Play, setting_count: Size, seed: u64) -> Plan {
  Plan { seed, setting_count, liar: play.liar.map(id => Liar.new(id, play)) }
}
