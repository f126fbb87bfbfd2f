import ./samples { a, b, c, say }

// When a message that's sent at tick 10 first arrives, with links that take one tick.
fn arrival(from: BoardId, to: BoardId, outages: List<Outage>) -> Int? {
  var network = Network.new(Conditions { max_delay: 1, outages }, random.new(0))
  network.send(10, from, to, say(from, 0, 1, :join))
  for now in 0..100 {
    if not network.take_arrivals(now).is_empty() { return now }
  }

  none
}

test "an outage holds up its own link, both ways, and no other" {
  outage = Outage { one: a, other: c, from: 10, until: 30 }
  expect arrival(a, c, [outage]) == 31 and arrival(c, a, [outage]) == 31
  expect arrival(a, b, [outage]) == 11
  expect arrival(a, c, [Outage { ..outage, from: 11 }]) == 11
  expect arrival(a, c, [Outage { ..outage, from: 25, until: 50 }, outage]) == 51
}

test "messages are reordered and repeated, but none is lost" {
  var network = Network.new(Conditions {}, random.new(0)), numbers = List<Int>()
  for number in 0..100 { network.send(0, a, b, say(a, number, 1, :join)) }
  for now in 1..=3 {
    for packet in network.take_arrivals(now) {
      if packet.payload is :message(message) { numbers.push(message.statement.number) }
    }
  }

  expect network.is_idle()
  expect Set.of(numbers).size == 100 and numbers.size > 100 and not numbers.is_sorted()
}

type Short = Int where 0 <= it <= 20

test "a message leaves at the first tick that no outage covers" (spans: List<(Short, Short)>) {
  outages = spans.map(((from, length)) => Outage { one: c, other: a, from, until: from + length })
  var departure = 10
  while outages.any(outage => outage.from <= departure < outage.until) { departure += 1 }
  expect arrival(a, c, outages) == departure + 1
}
