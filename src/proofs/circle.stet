// Why the circle's rules hold: all that a node remembers or a packet says is true, and nothing that
// a node does can make a true statement false.
part of circle

spec fn is_seated(meter: Meter, collectors: [Collector]) -> Bool {
  every seat, collector in collectors {
    collector.seat == seat
      and collector.seats == collectors.size
      and collector.counter == meter.design.counter
  }
}

// A stored copy leads back to a collector that heard it, and a loss needs all of them to have given
// it up. No collector can do both, so a reading can't have both fates.
spec fn is_true_fate(
  meter: Meter,
  collectors: [Collector],
  position: Position,
  fate: Fate,
) -> Bool {
  match fate {
    :stored(value, heard_by) => meter.took(position, value)
      and heard_by < collectors.size
      and collectors[heard_by].heard(position)
    :lost => meter.has_outrun(position)
      and every collector in collectors { collector.gave_up(position) }
  }
}

spec fn knows_only_truth(meter: Meter, collectors: [Collector], collector: Collector) -> Bool {
  collector.disk.floor <= meter.oldest
    and collector.memory.oldest <= meter.oldest
    and (every position, fate in collector.disk.fates {
      is_true_fate(meter, collectors, position, fate)
    })
    and (every position, value in collector.memory.inbox { meter.took(position, value) })
    and every peer, summary in collector.memory.summaries {
      peer < collectors.size and collectors[peer].stands_by(summary)
    }
}

spec fn is_true(meter: Meter, collectors: [Collector], now: Int, packet: Packet) -> Bool {
  match packet {
    :report(to, report) => to < collectors.size and meter.stands_by(report, now)
    :request(sender, :acknowledge(before)) => sender < collectors.size
      and meter.design.counter.position_of(before) <= collectors[sender].disk.settled
    :request(_, :resend(_, _)) => true
    :gossip(sender, to, gossip) => sender < collectors.size
      and to < collectors.size
      and match gossip {
        :summary(summary) => collectors[sender].stands_by(summary)
        :share(position, fate) => is_true_fate(meter, collectors, position, fate)
      }
  }
}

// A reading that left the buffer with room to spare was acknowledged, so some collector heard it,
// and that one will never give it up.
pub proof fn what_left_early_was_heard(circle: Circle, position: Position) {
  require position < circle.meter.oldest and not circle.meter.has_outrun(position)
  claim any collector in circle.collectors { collector.heard(position) }
}

// A copy that's in time hasn't been pushed out, so it's only below a floor if it was acknowledged.
proof fn a_timely_copy_is_wanted(circle: Circle, to: Seat, report: Report) {
  require to < circle.collectors.size and circle.meter.stands_by(report, circle.now)
  claim if report is :reading(reading) and reading.is_in_time(circle.now) {
    position = circle.meter.design.counter.position_of(reading.stamp)
    position >= circle.collectors[to].disk.floor or is_stored(circle.collectors, position)
  }

  :reading(reading) = report else return
  position = circle.meter.design.counter.position_of(reading.stamp)
  if reading.is_in_time(circle.now) and position < circle.meter.oldest {
    what_left_early_was_heard(circle, position)
  }
}

pub proof fn nothing_untaken_is_settled(circle: Circle) {
  claim every collector in circle.collectors { collector.disk.settled <= circle.meter.next }
}
