// When a meter reads: an interval after its last reading, or on a booked tick if that comes sooner.
//
// Each copy of a reading says when the buffer could push it out, which is up to a bufferful of
// readings ahead. Looking that far takes two searches, however many readings or bookings it passes.
part proofs/timetable

import ./ranges { Count, Tick }

// A meter that's never down reads on every booked tick, so the readings from one booking to the
// next are known ahead of time. `rank` counts them, from the first booking up to this one.
data Booking { tick: Tick, rank: Int }

pub type Timetable {
  pub readonly interval: Count,
  bookings: List<Booking>,  // In order of time. Those on the same tick have the same rank.
}
  claim every i in 0..@bookings.size {
    every j in i..@bookings.size {
      @bookings[i].tick <= @bookings[j].tick and @bookings[i].rank <= @bookings[j].rank
    }
  }

  claim every at in 1..@bookings.size { is_ranked(@bookings[at - 1], @bookings[at], @interval) }

spec fn is_ranked(previous: Booking, booking: Booking, interval: Count) -> Bool {
  reaches(previous.tick, booking.rank - previous.rank, interval, booking.tick)
}

// Whether it takes just `count` intervals to get from `start` to that tick or past it.
spec fn reaches(start: Int, count: Int, interval: Int, tick: Int) -> Bool {
  start + (count - 1) * interval < tick <= start + count * interval
}

pub spec fn Timetable.is_booked(self, tick: Int) -> Bool {
  any booking in @bookings { booking.tick == tick }
}

// When the next reading is due, after one at `last`.
pub spec fn Timetable.following(self, last: Int) -> Int {
  claim last < result <= last + @interval
  claim result == last + @interval or @is_booked(result)
  claim every booking in @bookings { booking.tick <= last or result <= booking.tick }

  booking = @bookings.first_where(it => it.tick > last) else return last + @interval
  min(last + @interval, booking.tick)
}

// The same, `count` readings on, if each is taken when it's due.
pub spec fn Timetable.ahead(self, start: Int, count: Int) -> Int {
  if count <= 0 { start } else { @ahead(@following(start), count - 1) }
}

// The booked ticks can be in any order, and repeated.
pub fn Timetable.new(interval: Count, booked: [Tick]) -> Timetable {
  claim result.interval == interval
  claim every tick: Tick { result.is_booked(tick) == booked.has(tick) }

  var bookings = List<Booking>()
  ticks = booked.sorted()
  for done, tick in ticks {
    invariant bookings.size == done and every at, booking in bookings { booking.tick == ticks[at] }

    previous = bookings.last() else Booking { tick, rank: 0 }
    bookings.push(Booking { tick, rank: previous.rank + (tick - previous.tick).ceil_div(interval) })
  }

  Timetable { interval, bookings }
}

// Returns the tick of the reading that comes `count` after one at `start`, if the meter stays up.
pub fn Timetable.look_ahead(self, start: Tick, count: Size) -> Tick {
  claim result == @ahead(start, count)

  steady = start + count * @interval
  next = @bookings.partition_point(it => it.tick <= start)
  if next == @bookings.size or steady < @bookings[next].tick {
    proof steady_between_bookings(self, start, count)
    return steady
  }

  // The interval counts from the last booking that those readings reach.
  to_next = (@bookings[next].tick - start).ceil_div(@interval)
  rank = @bookings[next].rank + count - to_next
  last = @bookings.partition_point(it => it.rank <= rank) - 1
  proof meets_the_next_booking(self, start, to_next, @bookings[next].tick, count - to_next)
  proof ranks_count_readings(self, next, last, rank - @bookings[last].rank)
  proof steady_after_booking(self, last, rank - @bookings[last].rank)
  @bookings[last].tick + (rank - @bookings[last].rank) * @interval
}

// A reading that's late never makes a later one early. So a meter that goes down can only push a
// reading out later than it said.
pub proof fn delay_never_hastens(timetable: Timetable, due: Int, late: Int, count: Int) {
  require due <= late
  claim timetable.ahead(due, count) <= timetable.ahead(late, count)
  decreases count

  if count > 0 {
    delay_never_hastens(timetable, timetable.following(due), timetable.following(late), count - 1)
  }
}

// Until a booking comes, readings are an interval apart.
pub proof fn steady_between_bookings(timetable: Timetable, start: Int, count: Int) {
  require count >= 0
  require every tick in start + 1..start + count * timetable.interval {
    not timetable.is_booked(tick)
  }

  claim timetable.ahead(start, count) == start + count * timetable.interval
  decreases count

  if count > 0 {
    steady_between_bookings(timetable, start + timetable.interval, count - 1)
  }
}
