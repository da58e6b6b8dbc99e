// When a meter reads: an interval after its last reading, or on a booked tick if that comes sooner.
//
// Each copy of a reading says when the buffer could push it out, which is up to a bufferful of
// readings ahead. Looking that far takes two searches, however many readings or bookings it passes.
import ./messages { Tick }
import ./meter { Count }

// A meter that's never down reads on every booked tick, so the readings from one booking to the
// next are known ahead of time. `rank` counts them, from the first booking up to this one.
data Booking { tick: Tick, rank: Int }

pub type Timetable {
  pub readonly interval: Count,
  bookings: List<Booking>,  // In order of time. Those on the same tick have the same rank.
}

pub spec fn Timetable.is_booked(self, tick: Int) -> Bool {
  any booking in @bookings { booking.tick == tick }
}

// When the next reading is due, after one at `last`.
pub spec fn Timetable.following(self, last: Int) -> Int {
  booking = @bookings.first_where(it => it.tick > last) else return last + @interval
  min(last + @interval, booking.tick)
}

// The same, `count` readings on, if each is taken when it's due.
pub spec fn Timetable.ahead(self, start: Int, count: Int) -> Int {
  if count <= 0 { start } else { @ahead(@following(start), count - 1) }
}

// The booked ticks can be in any order, and repeated.
pub fn Timetable.new(interval: Count, booked: [Tick]) -> Timetable {
  var bookings = List<Booking>()
  for tick in booked.sorted() {
    previous = bookings.last() else Booking { tick, rank: 0 }
    bookings.push(Booking { tick, rank: previous.rank + (tick - previous.tick).ceil_div(interval) })
  }

  Timetable { interval, bookings }
}

// Returns the tick of the reading that comes `count` after one at `start`, if the meter stays up.
pub fn Timetable.look_ahead(self, start: Tick, count: Size) -> Tick {
  claim result == @ahead(start, count)

  steady = start + count * @interval
  first = @bookings.get(@bookings.partition_point(it => it.tick <= start)) else return steady
  if steady < first.tick { return steady }

  // The interval counts from the last booking that those readings reach.
  rank = first.rank + count - (first.tick - start).ceil_div(@interval)
  last = @bookings[@bookings.partition_point(it => it.rank <= rank) - 1]
  last.tick + (rank - last.rank) * @interval
}
