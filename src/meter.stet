// The rules that a meter follows.
//
// All of a meter's state is in memory that survives a crash, and is written before anything is
// sent. So a restart never reuses a number, and a crash only means that the meter is silent for a
// while.
import ./counter { Counter, Position }
import ./messages { Reading, Report, Request, Value }
import ./ranges { Count, Tick }
import ./timetable { Timetable, delay_never_hastens }

pub data Design {
  counter: Counter,
  capacity: Count,  // How many readings the buffer holds.
  interval: Count,  // The ticks from one reading to the next, unless a booking comes sooner.
}

// How long a trip around the counter takes, with no bookings or downtime.
pub fn Design.lap_ticks(self) -> Int { @counter.size * @interval }

pub type Meter {
  pub readonly design: Design,
  pub readonly timetable: Timetable,
  pub readonly buffer: Deque<Value> = Deque(),
  pub readonly oldest: Position = 0,  // The position of the buffer's first reading.
  pub readonly next: Position = 0,  // The position that the next reading will have.
  pub readonly acknowledged: Position = 0,  // The furthest that an acknowledgment has reached.
  pub readonly due: Tick? = 0,  // When it may take a reading, or none once it's stopped.
  pub readonly taken: ProofOnly<List<Value>> = proof_only([]),  // Every reading, by position.
}
  claim @timetable.interval == @design.interval
  claim @taken.size == @next
  claim @buffer.size == @next - @oldest and @buffer.size <= @design.capacity
  claim every position in @oldest..@next { @buffer[position - @oldest] == @taken[position] }
  // It forgets a reading only when that's acknowledged, or when a full buffer pushes it out.
  claim @oldest == max(@acknowledged, @next - @design.capacity)

pub spec fn Meter.took(self, position: Int, value: Value) -> Bool {
  0 <= position < @taken.size and @taken[position] == value
}

// Whether it has taken a bufferful of readings since this one, which would push it out.
pub spec fn Meter.has_outrun(self, position: Int) -> Bool { position < @next - @design.capacity }

// Whether a report that the meter sent at some time is still true.
pub spec fn Meter.stands_by(self, report: Report, now: Int) -> Bool {
  match report {
    :holding(oldest, _) => @design.counter.position_of(oldest) <= @oldest
    :reading(reading) => {
      position = @design.counter.position_of(reading.stamp)
      @took(position, reading.value) and @expires_in_time(position, reading.expires, now)
    }
  }
}

// Whether a copy with this expiry will have expired by the time that its reading is pushed out.
pub spec fn Meter.expires_in_time(self, position: Int, expires: Tick?, now: Int) -> Bool {
  room = position + @design.capacity - @next
  if room < 0 { return expires is some(tick) and tick <= now }
  due = @due else return true
  expires is some(tick) and tick <= @timetable.ahead(due, room)
}

// Whether this is a copy of that reading, which stays good until the buffer could push it out.
pub spec fn Meter.is_fresh_copy(self, report: Report, position: Int) -> Bool {
  :reading(reading) = report else return false
  @design.counter.position_of(reading.stamp) == position and match @due {
    some(due) => reading.expires is some(tick)
      and tick == @timetable.ahead(due, position + @design.capacity - @next)
    none => reading.expires is none
  }
}

// Whether the meter could get from `earlier` to here without going back on anything that it said.
pub spec fn Meter.follows(self, earlier: Meter, now: Int) -> Bool {
  @design == earlier.design
    and @timetable == earlier.timetable
    and @oldest >= earlier.oldest
    and earlier.taken.is_prefix_of(@taken)
    and every report: Report {
      if earlier.stands_by(report, now) { @stands_by(report, now) }
    }
}

pub fn Meter.new(design: Design, bookings: [Tick] = []) -> Meter {
  claim result.design == design
    and result.next == 0
    and result.acknowledged == 0
    and result.due == 0
  claim every tick: Tick { result.timetable.is_booked(tick) == bookings.has(tick) }

  Meter { design, timetable: Timetable(design.interval, bookings) }
}

pub fn Meter.is_due(self, now: Tick) -> Bool { @due is some(due) and due <= now }

// Numbers a new reading and keeps it. If the buffer is full, that pushes out the oldest.
pub fn Meter.take_reading(edit self, value: Value, now: Tick) -> Report {
  require @is_due(now)
  claim @taken == old @taken + [value] and @acknowledged == old @acknowledged
  claim @follows(old self, now) and @stands_by(result, now)
  claim @due == @timetable.following(now) and @is_fresh_copy(result, old @next)

  // However late this reading is, no copy that's under way outlives its place in the buffer.
  prove every room in 0..@design.capacity {
    @due is some(due) and @timetable.ahead(due, room) <= @timetable.ahead(now, room)
  } by {
    delay_never_hastens(@timetable, @due else 0, now, room)
  }

  if @buffer.size == @design.capacity {
    @buffer.pop_front()
    @oldest += 1
  }

  @buffer.push_back(value)
  @taken = proof_only(@taken + [value])
  @next += 1
  @due = @timetable.look_ahead(now, 1)
  @report(@next - 1)
}

// Takes no more readings, but goes on answering for those that it has.
pub fn Meter.stop(edit self) {
  claim every now: Tick { @follows(old self, now) }

  @due = none
}

// Says what's in the buffer. This is how collectors learn of gaps, and of readings pushed out.
pub fn Meter.announce(self) -> Report {
  :holding(oldest: @design.counter.stamp(@oldest), next: @design.counter.stamp(@next))
}

pub fn Meter.receive(edit self, request: Request) -> List<Report> {
  claim every now: Tick { @follows(old self, now) }
  claim every now: Tick {
    every report in result { @stands_by(report, now) }
  }

  claim @acknowledged == old @acknowledged
    or request is :acknowledge(before) and @acknowledged == @design.counter.position_of(before)

  // It obeys an acknowledgment, and resends all that it's asked for and still has.
  claim if request is :acknowledge(before) and @design.counter.position_of(before) <= @next {
    @acknowledged == max(old @acknowledged, @design.counter.position_of(before))
  }

  claim every report in result { report is :reading(_) }
  claim every position in @oldest..@next {
    if request.asks_for(@design.counter, position) {
      any report in result { @is_fresh_copy(report, position) }
    }
  }

  counter = @design.counter
  match request {
    :acknowledge(before) => {
      @forget(counter.position(before))
      []
    }
    :resend(first, before) => @reports(counter.position(first), counter.position(before))
  }
}

fn Meter.forget(edit self, before: Position) {
  // No collector can have settled a reading that hasn't been taken.
  if before > @next { return }
  while @oldest < before {
    @buffer.pop_front()
    @oldest += 1
  }

  @acknowledged = max(@acknowledged, before)
}

// Returns the readings in this range that are still in the buffer.
fn Meter.reports(self, first: Position, before: Position) -> List<Report> {
  claim every now: Tick {
    every report in result { @stands_by(report, now) }
  }

  claim every position in max(first, @oldest)..min(before, @next) {
    any report in result { @is_fresh_copy(report, position) }
  }

  var reports = List<Report>()
  for position in max(first, @oldest)..min(before, @next) { reports.push(@report(position)) }
  reports
}

fn Meter.report(self, position: Position) -> Report {
  require @oldest <= position < @next
  claim every now: Tick { @stands_by(result, now) }
  claim @is_fresh_copy(result, position)

  // The buffer takes this many more readings before the one that pushes this one out.
  room = position + @design.capacity - @next
  :reading(Reading {
    stamp: @design.counter.stamp(position),
    value: @buffer[position - @oldest],
    expires: if @due is some(due) { @timetable.look_ahead(due, room) } else { none },
  })
}
