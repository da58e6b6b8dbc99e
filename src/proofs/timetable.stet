// Why two searches find the same tick as going a reading at a time.
part of timetable

// `count` readings lead to the next booking, and the rest go on from there.
proof fn meets_the_next_booking(
  timetable: Timetable,
  start: Int,
  count: Int,
  booked: Int,
  rest: Int,
) {
  require rest >= 0, start <= booked, timetable.is_booked(booked)
  require reaches(start, count, timetable.interval, booked)
  require every booking in timetable.bookings { booking.tick <= start or booked <= booking.tick }
  claim timetable.ahead(start, count + rest) == timetable.ahead(booked, rest)
  decreases count

  if count > 1 {
    meets_the_next_booking(timetable, start + timetable.interval, count - 1, booked, rest)
  }
}

proof fn ranks_count_readings(timetable: Timetable, first: Int, last: Int, rest: Int) {
  require 0 <= first <= last < timetable.bookings.size, rest >= 0
  claim timetable.ahead(
    timetable.bookings[first].tick,
    timetable.bookings[last].rank - timetable.bookings[first].rank + rest,
  ) == timetable.ahead(timetable.bookings[last].tick, rest)
  decreases last - first

  if first < last {
    from = timetable.bookings[first]
    to = timetable.bookings[first + 1]
    further = timetable.bookings[last].rank - to.rank + rest
    meets_the_next_booking(timetable, from.tick, to.rank - from.rank, to.tick, further)
    ranks_count_readings(timetable, first + 1, last, rest)
  }
}

// Readings are an interval apart from a booking until the rank of the next.
proof fn steady_after_booking(timetable: Timetable, at: Int, count: Int) {
  require 0 <= at < timetable.bookings.size, count >= 0
  require at + 1 == timetable.bookings.size
    or timetable.bookings[at].rank + count < timetable.bookings[at + 1].rank
  claim timetable.ahead(timetable.bookings[at].tick, count)
    == timetable.bookings[at].tick + count * timetable.interval

  steady_between_bookings(timetable, timetable.bookings[at].tick, count)
}
