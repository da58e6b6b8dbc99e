// The rules that a collector follows. It keeps one of these for each meter that it hears.
//
// What the meter sends waits in memory until the collector's next round. A round writes to the disk
// first and speaks afterward, so nothing that a collector says can be undone by a crash.
import ./counter { Counter, Position }
import ./ledger { Ledger, Seat, Span }
import ./messages { Reading, Report, Request, Tick, Value }

// How many positions a round looks at for gaps. The rest wait their turn, which keeps rounds cheap
// and messages small after a long outage.
const window = 256

// All that a crash wipes.
pub data Memory {
  inbox: Map<Position, Value> = Map(),  // Heard from the meter, and not yet on the disk.
  oldest: Position = 0,  // The meter's buffer is known to have moved on at least this far.
  next: Position = 0,  // The meter is known to have taken this many readings.
}

pub type Collector {
  pub readonly counter: Counter,
  pub readonly seat: Seat,
  pub readonly disk: Ledger = Ledger(),
  pub readonly memory: Memory = Memory {},
}

pub fn Collector.new(counter: Counter, seat: Seat) -> Collector { Collector { counter, seat } }

pub fn Collector.crash(edit self) { @memory = Memory {} }

pub fn Collector.hear_meter(edit self, report: Report, now: Tick) {
  match report {
    :holding(oldest, next) => @learn_range(@counter.position(oldest), @counter.position(next))
    :reading(reading) => {
      position = @counter.position(reading.stamp)
      @learn_range(0, position + 1)

      // Below its floor, this collector may have told its peers that it has no copy, and they may
      // have declared the reading lost on its word.
      if position >= @disk.floor and not has_expired(reading, now) {
        @memory.inbox[position] = reading.value
      }
    }
  }
}

fn has_expired(reading: Reading, now: Tick) -> Bool {
  reading.expires is some(expires) and expires <= now
}

fn Collector.learn_range(edit self, oldest: Position, next: Position) {
  @memory.oldest = max(@memory.oldest, oldest)
  @memory.next = max(@memory.next, next)
}

// Writes what's in memory to the disk, and returns what to tell the meter.
pub fn Collector.run_round(edit self) -> List<Request> {
  @save()
  @requests()
}

fn Collector.save(edit self) {
  for position, value in @memory.inbox { @disk.record(position, :stored(value, heard_by: @seat)) }

  @memory.inbox.clear()
  @disk.raise_floor(@memory.oldest)
}

// Acknowledges all that's settled, and asks again for the gaps that the meter may still hold.
fn Collector.requests(self) -> List<Request> {
  var requests: List<Request> = [:acknowledge(before: @counter.stamp(@disk.settled))]
  for gap in @gaps_from(max(@disk.settled, @disk.floor)) {
    requests.push(:resend(first: @counter.stamp(gap.first), before: @counter.stamp(gap.before)))
  }

  requests
}

fn Collector.gaps_from(self, first: Position) -> List<Span> {
  @disk.gaps(Span { first, before: min(@memory.next, first + window) })
}
