import ./helpers { at }

// Its counter wraps at 4 and its buffer holds 3. It takes 100 at tick 0, 101 at tick 10, and so on.
fn meter_after(readings: Int, bookings: [Tick] = []) -> Meter {
  var meter = Meter(Design { counter: Counter { size: 4 }, capacity: 3, interval: 10 }, bookings)
  for index in 0..readings { _ = meter.take_reading(u32(100 + index), index * 10) }
  meter
}

test "a full buffer pushes out its oldest reading" {
  expect meter_after(3).announce() == :holding(oldest: at(0, 0), next: at(0, 3))
  expect meter_after(5).announce() == :holding(oldest: at(0, 2), next: at(1, 1))
}

test "a reading is due an interval after the last, until the meter stops" {
  var meter = meter_after(2)
  expect not meter.is_due(19) and meter.is_due(20)
  meter.stop()
  expect not meter.is_due(1000)
}

test "it resends what it still has of a range, and says when each could be pushed out" {
  var meter = meter_after(5)
  expect meter.receive(:resend(first: at(0, 0), before: at(2, 0))) == [
    :reading(Reading { stamp: at(0, 2), value: 102, expires: 50 }),
    :reading(Reading { stamp: at(0, 3), value: 103, expires: 60 }),
    :reading(Reading { stamp: at(1, 0), value: 104, expires: 70 }),
  ]
}

test "a booking makes the next reading due sooner, and the interval counts from there" {
  var meter = meter_after(3, bookings: [23])
  expect not meter.is_due(22) and meter.is_due(23)
  _ = meter.take_reading(103, 23)
  expect not meter.is_due(32) and meter.is_due(33)
}

test "a copy expires sooner if bookings will fill the buffer sooner" {
  // The next readings are at ticks 50, 53 and 54.
  var meter = meter_after(5, bookings: [54, 53])
  expect meter.receive(:resend(first: at(0, 0), before: at(2, 0))) == [
    :reading(Reading { stamp: at(0, 2), value: 102, expires: 50 }),
    :reading(Reading { stamp: at(0, 3), value: 103, expires: 53 }),
    :reading(Reading { stamp: at(1, 0), value: 104, expires: 54 }),
  ]
  expect meter.take_reading(105, 50)
    == :reading(Reading { stamp: at(1, 1), value: 105, expires: 64 })
}

test "a stopped meter's readings never expire" {
  var meter = meter_after(1)
  meter.stop()
  expect meter.receive(:resend(first: at(0, 0), before: at(0, 1)))
    == [:reading(Reading { stamp: at(0, 0), value: 100, expires: none })]
}

test "an acknowledgment forgets what's before it, and no more" {
  var meter = meter_after(5)
  expect meter.receive(:acknowledge(before: at(1, 0))).is_empty()
  expect meter.buffer == Deque.of([104])
}

test "an acknowledgment from an earlier lap, or of readings never taken, forgets nothing" {
  var meter = meter_after(7)
  _ = meter.receive(:acknowledge(before: each(at(0, 2), at(2, 0))))
  expect meter.buffer == Deque.of([104, 105, 106])
}

test "the largest buffer and interval give an expiry that fits" {
  most = 1_000_000_000
  var meter = Meter(Design { counter: Counter { size: 4 }, capacity: most, interval: most })
  expect meter.take_reading(7, 0)
    == :reading(Reading { stamp: at(0, 0), value: 7, expires: most * most })
}
