import ./counter { Stamp }
import ./helpers { at }
import ./messages { Fate }

// It's one of three that hear a meter whose counter wraps at 4.
fn collector_at(seat: Seat) -> Collector { Collector(Counter { size: 4 }, seat, 3) }

fn Collector.hear(edit self, stamp: Stamp, value: Value) {
  @hear_meter(:reading(Reading { stamp, value, expires: none }), 0)
}

test "it acknowledges up to the first gap, and asks for a range that crosses the wrap" {
  var collector = collector_at(0)
  for stamp in [at(0, 0), at(0, 1), at(1, 2)] { collector.hear(stamp, 7) }
  expect collector.run_round().requests
    == [:acknowledge(before: at(0, 2)), :resend(first: at(0, 2), before: at(1, 2))]
}

test "it learns of a missing last reading from the meter's announcement" {
  var collector = collector_at(0)
  collector.hear_meter(:holding(oldest: at(0, 0), next: at(0, 1)), 0)
  expect collector.run_round().requests
    == [:acknowledge(before: at(0, 0)), :resend(first: at(0, 0), before: at(0, 1))]
}

test "a round asks the meter for a whole gap, and its peers about the oldest 256 positions" {
  var collector = collector_at(0)
  collector.hear_meter(:holding(oldest: at(0, 0), next: at(100, 0)), 0)
  round = collector.run_round()
  expect round.requests[1..] == [:resend(first: at(0, 0), before: at(100, 0))]
  expect round.summary.gaps == [Span { first: 0, before: 256 }]
}

test "old gaps that are waiting for a peer don't stop it asking for what the meter still holds" {
  var collector = collector_at(0)
  collector.hear_meter(:holding(oldest: at(100, 0), next: at(200, 0)), 0)
  round = collector.run_round()
  expect round.requests
    == [:acknowledge(before: at(0, 0)), :resend(first: at(100, 0), before: at(200, 0))]
  expect round.summary.gaps == [Span { first: 0, before: 256 }]
}

test "a crash loses what wasn't saved, and that's never acknowledged" {
  var collector = collector_at(0)
  collector.hear(at(0, 0), 7)
  _ = collector.run_round()
  collector.hear(at(0, 1), 8)
  collector.crash()
  expect collector.run_round().requests == [:acknowledge(before: at(0, 1))]
}

test "a reading from before the wrap doesn't fill the gap with its number after it" {
  var collector = collector_at(0)
  for stamp in [at(0, 0), at(0, 1), at(0, 2), at(0, 3), at(1, 0), at(1, 2)] {
    collector.hear(stamp, 7)
  }

  collector.hear(at(0, 1), 7)
  expect collector.run_round().requests
    == [:acknowledge(before: at(1, 1)), :resend(first: at(1, 1), before: at(1, 2))]
}

test "a copy is refused from the tick at which it could have been pushed out" {
  var collector = collector_at(0)
  now = each(9, 10, 11)
  collector.hear_meter(:reading(Reading { stamp: at(0, 0), value: 7, expires: 10 }), now)
  _ = collector.run_round()
  expect collector.disk.fates.has(0) == (now == 9)
}

test "a copy from below the floor is refused, even after a crash and whatever the clock says" {
  var collector = collector_at(0)
  collector.hear_meter(:holding(oldest: at(0, 1), next: at(0, 2)), 0)
  _ = collector.run_round()
  collector.crash()
  collector.hear(at(0, 0), 7)
  expect collector.memory.inbox.is_empty()
}

// The meter has pushed out its first reading, and holds its second.
const first_is_gone = Report.holding(oldest: at(0, 1), next: at(0, 2))

// Sends this collector's summary to a peer, and takes in the replies.
fn Collector.compare(edit self, edit peer: Collector) {
  for reply in peer.hear_peer(@seat, :summary(@run_round().summary)) {
    _ = @hear_peer(peer.seat, reply)
  }
}

test "a reading that was pushed out is recovered from the peer that has it" {
  var first = collector_at(0), second = collector_at(1)
  second.hear(at(0, 0), 7)
  _ = second.run_round()
  first.hear_meter(first_is_gone, 0)
  first.compare(edit second)
  expect first.disk.fates.get(0) == :stored(value: 7, heard_by: 1)
}

test "a reading that's only in memory isn't shared" {
  var first = collector_at(0), second = collector_at(1)
  second.hear(at(0, 0), 7)
  first.hear_meter(first_is_gone, 0)
  first.compare(edit second)
  expect first.disk.fates.is_empty()
}

test "a reading is lost only when every peer has given it up, and then it's acknowledged" {
  var first = collector_at(0), second = collector_at(1), third = collector_at(2)
  second.hear_meter(first_is_gone, 0)
  second.compare(edit first)
  expect first.run_round().requests[0] == :acknowledge(before: at(0, 0))

  // The third lacks it too, but would still accept it from the meter.
  third.hear_meter(:holding(oldest: at(0, 0), next: at(0, 1)), 0)
  third.compare(edit first)
  expect first.run_round().requests[0] == :acknowledge(before: at(0, 0))

  third.hear_meter(first_is_gone, 0)
  third.compare(edit first)
  expect first.run_round().requests[0] == :acknowledge(before: at(0, 1))
  expect first.disk.fates == Map.of_pairs([(0, Fate.lost)])

  second.compare(edit first)
  expect second.disk.fates == first.disk.fates
}

test "a collector with no peers decides alone, and saves what it heard before it does" {
  var collector = Collector(Counter { size: 4 }, 0, 1)
  collector.hear(at(0, 1), 7)
  collector.hear_meter(:holding(oldest: at(0, 2), next: at(0, 3)), 0)
  _ = collector.run_round()
  expect collector.disk.fates == Map.of_pairs([(0, Fate.lost), (1, :stored(value: 7, heard_by: 0))])
}

type Length = Int where 1 <= it <= 300

// What can happen between two rounds, each time to a run of readings.
type Happening =
  | heard(Length)
  | missed(Length)
  | pushed_out(Length)
  | resent(from: u16, count: Length)
  | shared(from: u16, count: Length)
  | crashed

test "each round asks for exactly what the meter may still give, in as few ranges as it can" (
  happenings: [Happening; 12],
  has_peer: Bool,
) {
  counter = Counter { size: 32 }
  var collector = Collector(counter, 0, if has_peer { 2 } else { 1 })
  var is_had = List<Bool>(), oldest = 0
  for happening in happenings {
    match happening {
      :heard(count) => for _ in 0..count {
        collector.hear(counter.stamp(is_had.size), 7)
        is_had.push(true)
      }
      :missed(count) => is_had.grow_by(count, false)
      :pushed_out(count) => oldest = min(oldest + count, is_had.size)
      :resent(from, count) | :shared(from, count) => {
        first = Int(from) % (is_had.size + 1)
        for position in first..min(first + count, is_had.size) {
          is_had[position] = true
          if happening is :resent(_, _) {
            collector.hear(counter.stamp(position), 7)
          } else {
            _ = collector.hear_peer(1, :share(position, :stored(value: 7, heard_by: 1)))
          }
        }
      }
      :crashed => collector.crash()
    }

    var wanted = List<Request>(), start = oldest
    for run in is_had[oldest..].chunks_by(had => had) {
      if not run[0] {
        wanted.push(:resend(counter.stamp(start), counter.stamp(start + run.size)))
      }

      start += run.size
    }

    collector.hear_meter(:holding(counter.stamp(oldest), counter.stamp(is_had.size)), 0)
    expect collector.run_round().requests[1..] == wanted
  }
}
