// What each step has to get done. The rules in guarantees.stet would also hold of nodes that never
// spoke or listened, and these wouldn't.
part of circle

// Whether nothing has been forgotten, dropped or measured since `earlier`.
pub spec fn Circle.continues(self, earlier: Circle) -> Bool {
  @meter.design == earlier.meter.design
    and @meter.timetable == earlier.meter.timetable
    and @meter.next == earlier.meter.next
    and @meter.due == earlier.meter.due
    and @meter.acknowledged >= earlier.meter.acknowledged
    and @now == earlier.now
    and @keeps_packets(earlier)
    and @collectors.size == earlier.collectors.size
    and (every seat, collector in @collectors { collector.remembers(earlier.collectors[seat]) })
    and every position in 0..@meter.next - @meter.design.capacity {
      is_held(@collectors, position) == is_held(earlier.collectors, position)
    }
}

pub spec fn Circle.keeps_packets(self, earlier: Circle) -> Bool {
  @sent >= earlier.sent
    and every id in 0..earlier.sent { @in_flight.get(id) == earlier.in_flight.get(id) }
}

// Whether this report is among the packets from `first` on, on its way to that collector.
pub spec fn Circle.has_sent_report(self, first: PacketId, to: Seat, report: Report) -> Bool {
  any id in first..@sent { @in_flight.get(id) == :report(to, report) }
}

pub spec fn Circle.has_sent_request(self, first: PacketId, sender: Seat, request: Request) -> Bool {
  any id in first..@sent { @in_flight.get(id) == :request(sender, request) }
}

pub spec fn Circle.has_sent_gossip(
  self,
  first: PacketId,
  sender: Seat,
  to: Seat,
  gossip: Gossip,
) -> Bool {
  any id in first..@sent { @in_flight.get(id) == :gossip(sender, to, gossip) }
}

pub spec fn Circle.has_sent_copy(self, first: PacketId, seat: Seat, position: Position) -> Bool {
  any id in first..@sent {
    @in_flight.get(id) is some(:report(to, report))
      and to == seat
      and @meter.is_fresh_copy(report, position)
  }
}

pub spec fn Circle.has_sent_share(self, first: PacketId, seat: Seat, position: Position) -> Bool {
  any id in first..@sent {
    @in_flight.get(id) is some(:gossip(_, to, :share(shared, _)))
      and to == seat
      and shared == position
  }
}

// Whether the packet's receiver has taken it in, and has sent its replies from `first` on.
pub spec fn Circle.has_acted_on(self, packet: Packet, first: PacketId) -> Bool {
  counter = @meter.design.counter
  match packet {
    :report(to, :holding(oldest, next)) => to < @collectors.size
      and @collectors[to].memory.oldest >= counter.position_of(oldest)
      and @collectors[to].memory.next >= counter.position_of(next)
    :report(_, :reading(_)) => true  // `deliver` has a claim of its own for this.
    :request(_, :acknowledge(before)) => @meter.acknowledged >= counter.position_of(before)
    :request(_, request) => every position in @meter.oldest..@meter.next {
      if request.asks_for(counter, position) {
        every seat in 0..@collectors.size { @has_sent_copy(first, seat, position) }
      }
    }
    :gossip(sender, to, :summary(summary)) => to < @collectors.size
      and @collectors[to].memory.summaries.get(sender) == summary
      and every position, _ in @collectors[to].disk.fates {
        if is_in_gap(summary.gaps, position) { @has_sent_share(first, sender, position) }
      }
    :gossip(_, to, :share(position, _)) =>
      to < @collectors.size and @collectors[to].disk.fates.has(position)
  }
}

// Whether each collector still has the same summaries, but for the one in this packet.
pub spec fn Circle.keeps_summaries(self, earlier: Circle, packet: Packet) -> Bool {
  @collectors.size == earlier.collectors.size and every seat, collector in @collectors {
    every peer: Seat {
      collector.memory.summaries.get(peer) == earlier.collectors[seat].memory.summaries.get(peer)
        or packet is :gossip(sender, to, :summary(_)) and sender == peer and to == seat
    }
  }
}

// Whether all the packets from `first` on are readings and shares, which get no reply.
pub spec fn Circle.has_only_replied(self, first: PacketId) -> Bool {
  every id in first..@sent {
    @in_flight.get(id) is some(:report(_, :reading(_)) | :gossip(_, _, :share(_, _)))
  }
}

// Whether the packets from `first` on are all that this collector has to say in a round.
pub spec fn Circle.has_spoken(self, seat: Seat, first: PacketId) -> Bool {
  seat < @collectors.size and {
    collector = @collectors[seat]
    counter = @meter.design.counter
    (any id in first..@sent {
      @in_flight.get(id) is some(:request(_, :acknowledge(before)))
        and counter.position_of(before) == collector.disk.settled
    })
      and (every position: Position {
        if collector.wants_resent(position) {
          any id in first..@sent {
            @in_flight.get(id) is some(:request(_, request)) and request.asks_for(counter, position)
          }
        }
      })
      and (every peer in 0..@collectors.size {
        peer == seat
          or any id in first..@sent { @in_flight.get(id) is some(:gossip(_, to, _)) and to == peer }
      })
      and every id in first..@sent {
        match @in_flight.get(id) {
          some(:request(_, _)) => true
          some(:gossip(sender, _, :summary(summary))) =>
            sender == seat and collector.is_summed_up_by(summary)
          else => false
        }
      }
  }
}
