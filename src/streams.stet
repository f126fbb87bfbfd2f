// Each use of a run's seed has a random stream of its own, so that its draws don't disturb the
// others'. To change an index would change the story that each seed tells.
import random

pub table Stream | index: Int {
  network        | 0  // Each packet's delay, and whether it's repeated.
  liar           | 1  // What a babbler or an erratic liar does.
  chaos          | 2  // The longest delay, the outages and the liar that --chaos picks.
  redraws        | 3  // The seeds of the other plans that are rehearsed.
}

pub fn Stream.rng(self, seed: u64) -> random.Rng { random.stream(seed, @index) }
