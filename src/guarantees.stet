// What's true of every circle, whatever has been lost, delayed, repeated or crashed.
part of circle

pub spec fn is_stored(collectors: [Collector], position: Position) -> Bool {
  any collector in collectors { collector.disk.fates.get(position) is some(:stored(_, _)) }
}

pub spec fn is_declared_lost(collectors: [Collector], position: Position) -> Bool {
  any collector in collectors { collector.disk.fates.get(position) is some(:lost) }
}

// Whether some collector has this reading, on its disk or only in memory.
pub spec fn is_held(collectors: [Collector], position: Position) -> Bool {
  is_stored(collectors, position)
    or any collector in collectors { collector.memory.inbox.has(position) }
}

pub proof fn no_acknowledgment_passes_a_gap(circle: Circle, id: PacketId, position: Position) {
  require circle.in_flight.get(id) is some(:request(_, :acknowledge(before)))
    and position < circle.meter.design.counter.position_of(before)
  claim is_stored(circle.collectors, position) or is_declared_lost(circle.collectors, position)
}

pub proof fn only_a_full_buffer_drops_an_unsettled_reading(circle: Circle, position: Position) {
  require position < circle.meter.oldest
  claim is_stored(circle.collectors, position)
    or is_declared_lost(circle.collectors, position)
    or circle.meter.next - position > circle.meter.design.capacity
}

pub proof fn nobody_has_a_lost_reading(circle: Circle, position: Position) {
  require is_declared_lost(circle.collectors, position)
  claim position < circle.meter.oldest and not is_held(circle.collectors, position)
}

pub proof fn only_a_full_buffer_loses_a_reading(circle: Circle, position: Position) {
  require is_declared_lost(circle.collectors, position)
  claim circle.meter.next - position > circle.meter.design.capacity
}

// A position includes the lap, so no reading from another lap can be stored in this one's place.
pub proof fn what_is_stored_is_what_was_taken(circle: Circle, position: Position) {
  claim every collector in circle.collectors {
    if collector.disk.fates.get(position) is some(:stored(value, _)) {
      circle.meter.took(position, value)
    }
  }
}
