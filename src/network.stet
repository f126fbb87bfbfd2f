// A simulated network that delays, reorders and repeats packets, and whose links go down.
//
// A link keeps resending until it gets through, so a packet is late but never lost for good.
import random
import ./protocol { BoardId, Message, Setting, Tick, board_count, third_board }

const repeat_chance = 0.1

pub type Delay = Size where it >= 1

// The link between two boards is down both ways, from one tick until just before another.
pub data Outage { one: BoardId, other: BoardId, from: Tick, until: Tick }

pub data Conditions { max_delay: Delay = 3, outages: List<Outage> = [] }

pub type Payload = request(Setting) | message(Message)
pub data Packet { to: BoardId, payload: Payload }

pub type Network {
  max_delay: Delay,
  // Each link's outages, under the board that it leaves out. They're in order, and don't touch.
  downtime: [List<Outage>; board_count],
  rng: random.Rng,
  due: Map<Tick, List<Packet>> = Map(),
}

pub fn Network.new(conditions: Conditions, rng: random.Rng) -> Network {
  var downtime: [List<Outage>; board_count] = [[], [], []]
  for outage in conditions.outages.sorted_by(outage => outage.from) {
    edit link = downtime[third_board(outage.one, outage.other)]
    if edit link.last() is some(last) and outage.from <= last.until {
      last.until = max(last.until, outage.until)
    } else {
      link.push(outage)
    }
  }

  Network { max_delay: conditions.max_delay, downtime, rng }
}

// The operator has a line of its own to each board, which is as slow as the links but stays up.
pub fn Network.send_request(edit self, now: Tick, to: BoardId, setting: Setting) {
  @schedule(now, Packet { to, payload: :request(setting) })
}

pub fn Network.send(edit self, now: Tick, from: BoardId, to: BoardId, message: Message) {
  link = @downtime[third_board(from, to)]
  next = link.get(link.partition_point(outage => outage.until <= now))
  departure = if next is some(outage) and outage.from <= now { outage.until } else { now }
  packet = Packet { to, payload: :message(message) }
  if @rng.chance(repeat_chance) { @schedule(departure, packet) }
  @schedule(departure, packet)
}

fn Network.schedule(edit self, departure: Tick, take packet: Packet) {
  arrival = departure + 1 + @rng.below(@max_delay)
  @due.get_or_insert(arrival, []).push(packet)
}

// Removes the packets that arrive at this tick, and returns them.
pub fn Network.take_arrivals(edit self, now: Tick) -> List<Packet> { @due.swap_remove(now) else [] }

pub fn Network.next_arrival(self) -> Tick? { @due.keys().min() }

pub fn Network.is_idle(self) -> Bool { @due.is_empty() }
