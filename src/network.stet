// A simulated network that delays, reorders and repeats packets, and whose links go down.
//
// A link keeps resending until it gets through, so a packet is late but never lost for good.
import random
import ./protocol { BoardId, Message, Setting, Tick }

const repeat_chance = 0.1

pub type Delay = Size where it >= 1

// The link between two boards is down both ways, from one tick until just before another.
pub data Outage { one: BoardId, other: BoardId, from: Tick, until: Tick }

pub data Conditions { max_delay: Delay = 3, outages: List<Outage> = [] }

pub type Payload = request(Setting) | message(Message)
pub data Packet { to: BoardId, payload: Payload }

pub type Network { conditions: Conditions, rng: random.Rng, due: Map<Tick, List<Packet>> = Map() }

pub fn Network.new(conditions: Conditions, rng: random.Rng) -> Network {
  Network { conditions, rng }
}

// The operator has a line of its own to each board, which is as slow as the links but stays up.
pub fn Network.send_request(edit self, now: Tick, to: BoardId, setting: Setting) {
  @schedule(now, Packet { to, payload: :request(setting) })
}

pub fn Network.send(edit self, now: Tick, from: BoardId, to: BoardId, message: Message) {
  var departure = now
  while @conditions.outages.first_where(outage => outage.blocks(from, to, departure))
      is some(outage) {
    departure = outage.until
  }

  packet = Packet { to, payload: :message(message) }
  if @rng.chance(repeat_chance) { @schedule(departure, packet) }
  @schedule(departure, packet)
}

fn Outage.blocks(self, from: BoardId, to: BoardId, now: Tick) -> Bool {
  is_this_link = (from, to) == (@one, @other) or (to, from) == (@one, @other)
  is_this_link and @from <= now < @until
}

fn Network.schedule(edit self, departure: Tick, take packet: Packet) {
  arrival = departure + 1 + @rng.below(@conditions.max_delay)
  @due.get_or_insert(arrival, []).push(packet)
}

// Removes the packets that arrive at this tick, and returns them.
pub fn Network.take_arrivals(edit self, now: Tick) -> List<Packet> { @due.swap_remove(now) else [] }

pub fn Network.next_arrival(self) -> Tick? { @due.keys().min() }

pub fn Network.is_idle(self) -> Bool { @due.is_empty() }
