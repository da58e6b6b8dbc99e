fn Timetable.readings(self, start: Tick, count: Size) -> List<Tick> {
  List.filled_by(count, ahead => @look_ahead(start, ahead))
}

test "a booking brings the next reading forward, and the interval counts from there" {
  expect Timetable(10, []).readings(0, 4) == [0, 10, 20, 30]
  expect Timetable(10, [23]).readings(0, 6) == [0, 10, 20, 23, 33, 43]
}

test "bookings can be in any order, side by side, repeated, or on a tick that has a reading" {
  expect Timetable(10, [26, 10, 25, 25, 0]).readings(0, 7) == [0, 10, 20, 25, 26, 36, 46]
}

test "a reading that's late stands in for the bookings up to its tick" {
  expect Timetable(20, [22, 27, 30, 55]).readings(30, 4) == [30, 50, 55, 75]
}

test "the largest buffer looks past the latest booking" {
  most = 1_000_000_000
  expect Timetable(1, [7, most]).look_ahead(0, most) == most
  expect Timetable(most, [7, most]).look_ahead(0, most) == most + (most - 2) * most
}

type TickTo40 = Int where 0 <= it <= 40
type Short = Int where 1 <= it <= 12

test "looking ahead agrees with going a tick at a time" (
  interval: Short,
  booked: List<TickTo40>,
  start: TickTo40,
) {
  var readings: List<Tick> = [start]
  for tick in start + 1..80 {
    if booked.any(it => it == tick) or readings.last() == tick - interval { readings.push(tick) }
  }

  expect Timetable(interval, booked.map(it => Tick(it))).readings(start, readings.size) == readings
}
