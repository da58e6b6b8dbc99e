// One meter, the collectors that hear it, and the packets on their way between them. Rules never
// reach across meters, so a whole network is one of these for each meter.
//
// A circle chooses nothing. Its caller says who acts or crashes next, and may deliver a packet at
// any time, any number of times or never. The one thing that a caller can't do is make a packet up.
part guarantees, progress, proofs/circle

import ./collector { Collector, Memory, Round }
import ./counter { Position }
import ./messages { Fate, Gossip, Report, Request, Seat, Value, is_in_gap }
import ./meter { Design, Meter }
import ./ranges { Count, Tick }

pub type Packet =
  | report(to: Seat, report: Report)
  | request(sender: Seat, request: Request)
  | gossip(sender: Seat, to: Seat, gossip: Gossip)

pub type PacketId = Size

pub type Verdict = delivered(Value) | lost | pending

pub type Circle {
  pub readonly meter: Meter,
  pub readonly collectors: List<Collector>,
  pub readonly in_flight: Map<PacketId, Packet> = Map(),
  pub readonly sent: Size = 0,  // How many packets have been sent, and so the next one's id.
  pub readonly now: Tick = 0,
}
  // Once a reading has left the buffer and no collector has it, none ever gets it.
  claim every method {
    every position in 0..old @meter.oldest {
      is_held(old @collectors, position) or not is_held(@collectors, position)
    }
  }

  // No fate is ever changed or forgotten.
  claim every method {
    @collectors.size == old @collectors.size and every seat, earlier in old @collectors {
      every position, fate in earlier.disk.fates {
        @collectors[seat].disk.fates.get(position) == fate
      }
    }
  }

  // What a collector has heard stays in its memory until it's on its disk, or until a crash wipes
  // all of that memory.
  claim every method {
    every seat, earlier in old @collectors {
      collector = @collectors[seat]
      collector.memory == Memory {} or every position, _ in earlier.memory.inbox {
        collector.memory.inbox.has(position) or collector.disk.fates.has(position)
      }
    }
  }

  // The rules in guarantees.stet follow from these.
  claim is_seated(@meter, @collectors)
  claim every collector in @collectors { knows_only_truth(@meter, @collectors, collector) }
  claim every _, packet in @in_flight { is_true(@meter, @collectors, @now, packet) }
  claim any collector in @collectors { @meter.acknowledged <= collector.disk.settled }

pub fn Circle.new(design: Design, seats: Count, bookings: [Tick] = []) -> Circle {
  var collectors = List<Collector>()
  collectors.reserve(seats)
  for seat in 0..seats { collectors.push(Collector(design.counter, seat, seats)) }
  Circle { meter: Meter(design, bookings), collectors }
}

// What the collectors' disks say of a reading.
pub fn Circle.verdict(self, position: Position) -> Verdict {
  claim (result is :delivered(_)) == is_stored(@collectors, position)
  claim (result == :lost) == is_declared_lost(@collectors, position)
  claim if result is :delivered(value) { @meter.took(position, value) }

  for collector in @collectors {
    match collector.disk.fates.get(position) {
      some(:stored(value, _)) => return :delivered(value)
      some(:lost) => return :lost
      none => {}
    }
  }

  :pending
}

// Whether every collector has a fate for every reading, and the meter has been told.
pub fn Circle.is_settled(self) -> Bool {
  claim if result {
    @meter.buffer.is_empty() and every collector in @collectors {
      every position in 0..@meter.next { collector.disk.fates.has(position) }
    }
  }

  @meter.acknowledged == @meter.next
    and @collectors.all(collector => collector.disk.settled == @meter.next)
}

pub fn Circle.tick(edit self) { @now += 1 }

pub fn Circle.take_reading(edit self, value: Value) {
  require @meter.is_due(@now)

  // Every collector is sent a copy, which has as long to arrive as the buffer takes to fill.
  claim @meter.took(old @meter.next, value) and every seat in 0..@collectors.size {
    @in_flight.get(old @sent + seat) is some(:report(to, :reading(reading)))
      and to == seat
      and @meter.design.counter.position_of(reading.stamp) == old @meter.next
      and reading.expires is some(tick)
      and tick == @meter.timetable.ahead(@now, @meter.design.capacity)
  }

  report = @meter.take_reading(value, @now)
  @broadcast(report)
}

pub fn Circle.stop_meter(edit self) { @meter.stop() }

pub fn Circle.announce(edit self) { @broadcast(@meter.announce()) }

// Returns the readings that the round declared lost.
pub fn Circle.run_round(edit self, seat: Seat) -> ignorable List<Position> {
  require seat < @collectors.size

  // All that the collector had in memory is saved, and so delivered.
  claim every position, _ in old @collectors[seat].memory.inbox {
    @collectors[seat].disk.fates.get(position) is some(:stored(_, _))
  }

  claim @collectors[seat].has_declared_losses(old @collectors[seat])
  claim @collectors[seat].disk.floor >= old @collectors[seat].memory.oldest
  claim @continues(old self) and @has_spoken(seat, old @sent)
  claim every other, collector in @collectors {
    identical(collector.memory.summaries, old @collectors[other].memory.summaries)
  }

  prove every position in 0..@meter.oldest {
    if not @meter.has_outrun(position) {
      any collector in @collectors { collector.heard(position) }
    }
  } by {
    what_left_early_was_heard(self, position)
  }

  prove every position, _ in @collectors[seat].memory.inbox {
    @collectors[seat].disk.fates.get(position) is not some(:lost)
  }

  round = @collectors[seat].run_round()
  prove every position, _ in old @collectors[seat].memory.inbox {
    @collectors[seat].disk.fates.get(position) is some(:stored(_, _))
  }

  @send_round(seat, round)
  round.losses
}

pub fn Circle.crash(edit self, seat: Seat) {
  require seat < @collectors.size

  // Without this, the rules would hold "through any crash" of a crash that did nothing.
  claim @collectors[seat].memory == Memory {}
  claim identical(@collectors[seat].disk, old @collectors[seat].disk)

  @collectors[seat].crash()
}

// The packet stays in flight, so it can be delivered again.
pub fn Circle.deliver(edit self, id: PacketId) {
  require @in_flight.has(id)

  // A copy that arrives in time is kept, unless its reading is on a disk already.
  claim if old @in_flight[id] is :report(to, :reading(reading)) and reading.is_in_time(@now) {
    position = @meter.design.counter.position_of(reading.stamp)
    @collectors[to].memory.inbox.has(position) or is_stored(@collectors, position)
  }

  claim @continues(old self) and @has_only_replied(old @sent)
  claim @has_acted_on(old @in_flight[id], old @sent)
  claim @keeps_summaries(old self, old @in_flight[id])

  match @in_flight[id] {
    :report(to, report) => {
      proof a_timely_copy_is_wanted(self, to, report)
      @collectors[to].hear_meter(report, @now)
    }
    :request(_, request) => {
      proof nothing_untaken_is_settled(self)
      reports = @meter.receive(request)
      @broadcast_all(reports)
    }
    :gossip(sender, to, gossip) => {
      replies = @collectors[to].hear_peer(sender, gossip)
      @send_all(replies, sender: to, to: sender)
    }
  }
}

pub fn Circle.discard(edit self, id: PacketId) { _ = @in_flight.swap_remove(id) }

fn Circle.send_round(edit self, seat: Seat, round: Round) {
  proved require seat < @collectors.size and @collectors[seat].stands_by(round.summary)
  proved require every request in round.requests {
    is_true(@meter, @collectors, @now, :request(sender: seat, request))
  }

  claim identical(self, Circle { ..old self, in_flight: @in_flight, sent: @sent })
  claim @keeps_packets(old self)
  claim every request in round.requests { @has_sent_request(old @sent, seat, request) }
  claim every peer in 0..@collectors.size {
    peer == seat or @has_sent_gossip(old @sent, seat, peer, :summary(round.summary))
  }

  claim every id in old @sent..@sent {
    match @in_flight.get(id) {
      some(:request(_, _)) => true
      some(:gossip(sender, _, :summary(summary))) => sender == seat and summary == round.summary
      else => false
    }
  }

  for at, request in round.requests {
    invariant every done in round.requests[..at] { @has_sent_request(old @sent, seat, done) }

    @send(:request(sender: seat, request))
    prove @in_flight.get(@sent - 1) == :request(sender: seat, request)
  }

  for peer in 0..@collectors.size {
    invariant every request in round.requests { @has_sent_request(old @sent, seat, request) }
    invariant every done in 0..peer {
      done == seat or @has_sent_gossip(old @sent, seat, done, :summary(round.summary))
    }

    if peer != seat {
      @send(:gossip(sender: seat, to: peer, gossip: :summary(copy round.summary)))
      prove @in_flight.get(@sent - 1) == :gossip(seat, peer, :summary(round.summary))
    }
  }
}

fn Circle.broadcast_all(edit self, reports: [Report]) {
  proved require every report in reports { @meter.stands_by(report, @now) }
  claim identical(self, Circle { ..old self, in_flight: @in_flight, sent: @sent })
  claim @keeps_packets(old self)
  claim every id in old @sent..@sent {
    @in_flight.get(id) is some(:report(_, report)) and reports.has(report)
  }

  claim every report in reports {
    every seat in 0..@collectors.size { @has_sent_report(old @sent, seat, report) }
  }

  for at, report in reports {
    invariant every done in reports[..at] {
      every seat in 0..@collectors.size { @has_sent_report(old @sent, seat, done) }
    }

    spec before = self
    @broadcast(report)
    prove every seat in 0..@collectors.size { @has_sent_report(old @sent, seat, report) } by {
      prove @in_flight.get(before.sent + seat) == :report(to: seat, report)
    }
  }
}

fn Circle.send_all(edit self, replies: [Gossip], sender: Seat, to: Seat) {
  proved require every gossip in replies {
    is_true(@meter, @collectors, @now, :gossip(sender, to, gossip))
  }

  claim identical(self, Circle { ..old self, in_flight: @in_flight, sent: @sent })
  claim @keeps_packets(old self) and @sent == old @sent + replies.size
  claim every id in old @sent..@sent {
    @in_flight.get(id) == :gossip(sender, to, gossip: replies[id - old @sent])
  }

  claim every gossip in replies { @has_sent_gossip(old @sent, sender, to, gossip) }

  for gossip in replies { @send(:gossip(sender, to, gossip)) }
}

fn Circle.broadcast(edit self, report: Report) {
  proved require @meter.stands_by(report, @now)
  claim identical(self, Circle { ..old self, in_flight: @in_flight, sent: @sent })
  claim @sent == old @sent + @collectors.size and every seat in 0..@collectors.size {
    @in_flight.get(old @sent + seat) == :report(to: seat, report)
  }

  claim @keeps_packets(old self)

  for seat in 0..@collectors.size { @send(:report(to: seat, report)) }
}

fn Circle.send(edit self, packet: Packet) {
  proved require is_true(@meter, @collectors, @now, packet)
  claim identical(self, Circle { ..old self, in_flight: @in_flight, sent: @sent })

  @in_flight[@sent] = packet
  @sent += 1
}
