// Watches a circle from outside and checks the rules in NOTES.md, with no help from the nodes'
// code.
import ./circle { Circle, Verdict }
import ./messages { Value }

pub type Audit {
  taken: List<Value> = [],
  doomed: Set<Int> = Set(),  // These left the buffer while no collector had them.
  verdicts: List<Verdict> = [],
  oldest: Int = 0,
}

pub fn Audit.new() -> Audit { Audit {} }

fn is_stored(circle: Circle, position: Int) -> Bool {
  circle.collectors.any(collector => collector.disk.fates.get(position) is some(:stored(_, _)))
}

fn is_lost(circle: Circle, position: Int) -> Bool {
  circle.collectors.any(collector => collector.disk.fates.get(position) is some(:lost))
}

// Call this at least once for each reading that's taken.
pub fn Audit.check(edit self, circle: Circle) {
  if circle.meter.next > @taken.size {
    @taken.push(circle.meter.buffer.last() else panic("a new reading is in the buffer"))
    @verdicts.push(:pending)
  }

  for position in @oldest..circle.meter.oldest {
    is_in_memory = circle.collectors.any(collector => collector.memory.inbox.has(position))
    if not is_in_memory and not is_stored(circle, position) { @doomed.add(position) }
  }

  @oldest = circle.meter.oldest
  @check_verdicts(circle)
  @check_acknowledgments(circle)
}

fn Audit.check_verdicts(edit self, circle: Circle) {
  for collector in circle.collectors {
    for position, fate in collector.disk.fates {
      expect position < @taken.size
      match fate {
        :stored(value, _) => {
          expect value == @taken[position] and not @doomed.has(position)
          expect circle.verdict(position) == :delivered(value)
        }
        :lost => {
          expect position < @oldest and circle.verdict(position) == :lost
          expect @taken.size - position > circle.meter.design.capacity
        }
      }
    }
  }

  for position in 0..@taken.size {
    verdict = circle.verdict(position)
    expect @verdicts[position] == :pending or @verdicts[position] == verdict
    @verdicts[position] = verdict
  }
}

fn Audit.check_acknowledgments(self, circle: Circle) {
  var furthest = 0
  for _, packet in circle.in_flight {
    if packet is :request(_, :acknowledge(before)) {
      furthest = max(furthest, before.lap * circle.meter.design.counter.size + before.number)
    }
  }

  for position in 0..max(furthest, circle.meter.acknowledged) {
    expect is_stored(circle, position) or is_lost(circle, position)
  }
}

// Call this once the faults have been over for long enough.
pub fn Audit.check_end(self, circle: Circle) {
  expect circle.meter.buffer.is_empty()
  for collector in circle.collectors { expect collector.disk.fates.size == @taken.size }
  for position in @doomed { expect circle.verdict(position) == :lost }
}
