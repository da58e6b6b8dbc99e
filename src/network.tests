// Sends 1,000 packets at tick 0, and returns what has arrived by tick 100, with its tick. A lap
// takes 5 ticks.
fn Network.send_many(edit self) -> List<(Int, Arrival)> {
  for id in 0..1000 { _ = @carry(0, id, 0, lap: 5) }
  var arrived = List<(Int, Arrival)>()
  for now in 0..=100 {
    for arrival in @take_arrivals(now) { arrived.push((now, arrival)) }
  }

  arrived
}

test "it drops about as many packets as it's told to, and counts them" {
  var network = Network(Faults { loss: 30.0 }, random.new(1))
  arrived = network.send_many()
  expect 650 < arrived.size < 750 and network.traffic.dropped == 1000 - arrived.size
}

test "it repeats about as many packets as it's told to, and counts them" {
  var network = Network(Faults { repeat: 20.0 }, random.new(1))
  extra = network.send_many().size - 1000
  expect 160 < extra < 240 and network.traffic == Traffic { sent: 1000, repeated: extra }
}

test "it holds back about as many packets as it's told to, and counts them" {
  var network = Network(Faults { stragglers: 20.0, straggler_laps: 2 }, random.new(1))
  late = network.send_many().count(((tick, _)) => tick > 1)
  expect 160 < late < 240 and network.traffic == Traffic { sent: 1000, held_back: late }
}

test "each copy of a repeated packet is counted if it's held back" {
  var network = Network(Faults { repeat: 100.0, stragglers: 100.0 }, random.new(1))
  _ = network.send_many()
  expect network.traffic == Traffic { sent: 1000, repeated: 1000, held_back: 2000 }
}

test "delays cover their whole range, and stragglers go beyond it" {
  stragglers = each(0.0, 50.0)
  var network = Network(Faults { delay: 5, stragglers, straggler_laps: 4 }, random.new(1))
  ticks = network.send_many().map(((tick, _)) => tick)
  expect ticks.size == 1000 and ticks.min() == 1
  expect ticks.max() == if stragglers == 0.0 { 5 } else { 25 }
}

test "a repeated packet arrives twice, and only the second is marked as the last" {
  var network = Network(Faults { repeat: 100.0, delay: 3 }, random.new(1)), seen = Set<Int>()
  arrived = network.send_many()
  expect arrived.size == 2000
  for (_, arrival) in arrived {
    expect arrival.is_last == seen.has(arrival.id)
    seen.add(arrival.id)
  }
}

test "once it's mended, every packet arrives once, on the next tick" {
  var network = Network(Faults { loss: 50.0, repeat: 50.0, delay: 9 }, random.new(1))
  network.mend()
  expect network.send_many().map(((tick, arrival)) => (tick, Int(arrival.id)))
    == List.filled_by(1000, id => (1, id))
}
