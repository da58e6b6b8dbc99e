import ./counter { Stamp }

fn at(lap: Size, number: Size) -> Stamp { Stamp { lap, number } }

// It hears a meter whose counter wraps at 4.
fn collector_at(seat: Seat) -> Collector { Collector(Counter { size: 4 }, seat) }

fn Collector.hear(edit self, stamp: Stamp, value: Value) {
  @hear_meter(:reading(Reading { stamp, value, expires: none }), 0)
}

test "it acknowledges up to the first gap, and asks for a range that crosses the wrap" {
  var collector = collector_at(0)
  for stamp in [at(0, 0), at(0, 1), at(1, 2)] { collector.hear(stamp, 7) }
  expect collector.run_round()
    == [:acknowledge(before: at(0, 2)), :resend(first: at(0, 2), before: at(1, 2))]
}

test "it learns of a missing last reading from the meter's announcement" {
  var collector = collector_at(0)
  collector.hear_meter(:holding(oldest: at(0, 0), next: at(0, 1)), 0)
  expect collector.run_round()
    == [:acknowledge(before: at(0, 0)), :resend(first: at(0, 0), before: at(0, 1))]
}

test "a crash loses what wasn't saved, and that's never acknowledged" {
  var collector = collector_at(0)
  collector.hear(at(0, 0), 7)
  _ = collector.run_round()
  collector.hear(at(0, 1), 8)
  collector.crash()
  expect collector.run_round() == [:acknowledge(before: at(0, 1))]
}

test "a reading from before the wrap doesn't fill the gap with its number after it" {
  var collector = collector_at(0)
  for stamp in [at(0, 0), at(0, 1), at(0, 2), at(0, 3), at(1, 0), at(1, 2)] {
    collector.hear(stamp, 7)
  }

  collector.hear(at(0, 1), 7)
  expect collector.run_round()
    == [:acknowledge(before: at(1, 1)), :resend(first: at(1, 1), before: at(1, 2))]
}

test "a copy is refused from the tick at which it could have been pushed out" {
  var collector = collector_at(0)
  now = each(9, 10, 11)
  collector.hear_meter(:reading(Reading { stamp: at(0, 0), value: 7, expires: 10 }), now)
  _ = collector.run_round()
  expect collector.disk.fates.has(0) == (now == 9)
}

test "a copy from below the floor is refused, even after a crash and whatever the clock says" {
  var collector = collector_at(0)
  collector.hear_meter(:holding(oldest: at(0, 1), next: at(0, 2)), 0)
  _ = collector.run_round()
  collector.crash()
  collector.hear(at(0, 0), 7)
  expect collector.memory.inbox.is_empty()
}
