// A proof that a circle recovers from any state that it can be in, once packets get through.
//
// The command doesn't call this. It drives a circle by its public methods, as the simulation does,
// but in one simple order: the nodes take turns, and each packet is delivered as soon as it's sent.
// Older packets are left in flight. The proof follows one `position` at a time, oldest first.
import ./circle {
  Circle, Packet, PacketId, is_declared_lost, is_held, is_stored, nothing_untaken_is_settled,
  what_left_early_was_heard,
}
import ./counter { Position }
import ./messages { Seat, is_in_gap }

// Lets the nodes talk until every reading that the buffer has outrun has a verdict.
pub fn report_losses(edit circle: Circle) {
  claim terminates
  claim circle.continues(old circle)

  // A reading that was pushed out while no collector had it is reported as lost, and no other is.
  claim every position in 0..circle.meter.next - circle.meter.design.capacity {
    if is_held(old circle.collectors, position) {
      is_stored(circle.collectors, position)
    } else {
      is_declared_lost(circle.collectors, position)
    }
  }

  recover_all(edit circle, max(circle.meter.next - circle.meter.design.capacity, 0))
  prove every position in 0..circle.meter.next - circle.meter.design.capacity {
    is_stored(circle.collectors, position) == is_held(circle.collectors, position)
      and is_declared_lost(circle.collectors, position) != is_held(circle.collectors, position)
  } by {
    a_fate_says_whether_it_is_held(circle, position)
  }
}

// Stops the meter, and lets the nodes talk until all is settled.
pub fn settle(edit circle: Circle) {
  claim terminates
  claim circle.is_settled() and circle.meter.next == old circle.meter.next

  // All that was in the buffer or with a collector is delivered, and the rest is lost.
  claim every position in 0..circle.meter.next {
    if position >= old circle.meter.oldest or is_held(old circle.collectors, position) {
      is_stored(circle.collectors, position)
    } else {
      is_declared_lost(circle.collectors, position)
    }
  }

  prove every position in 0..circle.meter.oldest {
    circle.meter.has_outrun(position) or is_held(circle.collectors, position)
  } by {
    if not circle.meter.has_outrun(position) { what_left_early_was_heard(circle, position) }
  }

  circle.stop_meter()
  recover_all(edit circle, circle.meter.next)
  acknowledge(edit circle)
  proof nothing_untaken_is_settled(circle)
  prove every position in 0..circle.meter.next {
    is_stored(circle.collectors, position) == is_held(circle.collectors, position)
      and is_declared_lost(circle.collectors, position) != is_held(circle.collectors, position)
      and (circle.meter.has_outrun(position) or is_stored(circle.collectors, position))
  } by {
    a_fate_says_whether_it_is_held(circle, position)
  }
}

// Tells the meter how far the first collector has got.
fn acknowledge(edit circle: Circle) {
  claim circle.continues(old circle)
  claim circle.meter.acknowledged >= (old circle).collectors[0].disk.settled

  first = circle.sent
  circle.run_round(0)
  deliver_from(edit circle, first, 0)
}

proof fn a_fate_says_whether_it_is_held(circle: Circle, position: Position) {
  require is_settled_before(circle, position + 1)
  claim is_stored(circle.collectors, position) == is_held(circle.collectors, position)
  claim is_declared_lost(circle.collectors, position) != is_held(circle.collectors, position)
  claim circle.meter.has_outrun(position) or is_stored(circle.collectors, position)

  prove circle.collectors[0].disk.fates.has(position)
}

spec fn has_fate(circle: Circle, seat: Int, position: Int) -> Bool {
  0 <= seat < circle.collectors.size and circle.collectors[seat].disk.fates.has(position)
}

spec fn someone_has_fate(circle: Circle, position: Int) -> Bool {
  any collector in circle.collectors { collector.disk.fates.has(position) }
}

spec fn is_known(circle: Circle, position: Int) -> Bool {
  any collector in circle.collectors {
    collector.disk.fates.has(position) or collector.memory.inbox.has(position)
  }
}

spec fn is_settled_before(circle: Circle, before: Int) -> Bool {
  every collector in circle.collectors { collector.disk.settled >= before }
}

spec fn is_informed(circle: Circle) -> Bool {
  every collector in circle.collectors {
    collector.memory.next >= circle.meter.next
      and collector.memory.oldest >= circle.meter.next - circle.meter.design.capacity
  }
}

// Whether the first collector has this peer's word that it has given the reading up.
spec fn has_word(circle: Circle, peer: Seat, position: Position) -> Bool {
  circle.collectors.size > 0
    and circle.collectors[0].memory.summaries.get(peer) is some(summary)
    and summary.gives_up(position)
}

spec fn is_agreed_lost(circle: Circle, position: Position) -> Bool {
  circle.meter.has_outrun(position)
    and every peer in 1..circle.collectors.size { has_word(circle, peer, position) }
}

spec fn keeps_words(circle: Circle, earlier: Circle, position: Position) -> Bool {
  every peer: Seat {
    if has_word(earlier, peer, position) { has_word(circle, peer, position) }
  }
}

spec fn takes_word_back(packet: Packet, position: Position) -> Bool {
  packet is :gossip(_, _, :summary(summary)) and not summary.gives_up(position)
}

// What a packet and its replies have done for this reading.
spec fn was_answered(circle: Circle, earlier: Circle, packet: Packet, position: Position) -> Bool {
  counter = circle.meter.design.counter
  match packet {
    :request(_, :acknowledge(before)) => circle.meter.acknowledged >= counter.position_of(before)
    :request(_, request) => if request.asks_for(counter, position)
        and circle.meter.due is none
        and position < circle.meter.next {
      circle.meter.has_outrun(position) or is_known(circle, position)
    }
    :gossip(sender, to, :summary(summary)) => if is_in_gap(summary.gaps, position)
        and has_fate(earlier, to, position) {
      has_fate(circle, sender, position)
    }
    else => true
  }
}

spec fn gave_word(circle: Circle, packet: Packet, position: Position) -> Bool {
  if packet is :gossip(sender, 0, :summary(_)) { has_word(circle, sender, position) }
}

fn recover_all(edit circle: Circle, before: Position) {
  proved require before <= circle.meter.next
  proved require circle.meter.due is none or before == 0 or circle.meter.has_outrun(before - 1)
  claim circle.continues(old circle) and is_settled_before(circle, before)

  announce(edit circle)
  for position in 0..before {
    invariant circle.continues(old circle)
      and is_informed(circle)
      and is_settled_before(circle, position)

    recover(edit circle, position)
  }
}

fn recover(edit circle: Circle, position: Position) {
  proved require is_informed(circle) and is_settled_before(circle, position)
  proved require position < circle.meter.next
  proved require circle.meter.has_outrun(position) or circle.meter.due is none
  claim circle.continues(old circle) and is_settled_before(circle, position + 1)

  // The first pass finds a copy or agrees that there's none, the second writes that on a disk, and
  // the third shares it.
  take_turns(edit circle, position)
  take_turns(edit circle, position)
  spec written = circle
  prove written.continues(old circle)
  take_turns(edit circle, position)
}

fn announce(edit circle: Circle) {
  claim circle.continues(old circle) and is_informed(circle)

  first = circle.sent
  circle.announce()
  spec announced = circle
  for seat in 0..circle.collectors.size {
    invariant circle.continues(announced)
    invariant every done in 0..seat {
      circle.collectors[done].memory.next >= circle.meter.next
        and circle.collectors[done].memory.oldest >= announced.meter.oldest
    }

    circle.deliver(first + seat)
  }
}

fn take_turns(edit circle: Circle, position: Position) {
  proved require is_informed(circle)
    and is_settled_before(circle, position)
    and position < circle.meter.next
  claim circle.continues(old circle)
  claim if circle.meter.has_outrun(position) or circle.meter.due is none {
    is_known(circle, position) or is_agreed_lost(circle, position)
  }

  claim if is_known(old circle, position) or is_agreed_lost(old circle, position) {
    someone_has_fate(circle, position)
  }

  claim if someone_has_fate(old circle, position) {
    every collector in circle.collectors { collector.disk.fates.has(position) }
  }

  for seat in 0..circle.collectors.size {
    invariant circle.continues(old circle)
    invariant if circle.meter.has_outrun(position) {
      someone_has_fate(circle, position)
        or every peer in 1..seat { has_word(circle, peer, position) }
    }

    invariant if seat > 0 and circle.meter.due is none {
      circle.meter.has_outrun(position) or is_known(circle, position)
    }

    invariant if is_agreed_lost(old circle, position) {
      if seat == 0 { is_agreed_lost(circle, position) } else { has_fate(circle, 0, position) }
    }

    invariant every done in 0..seat {
      if someone_has_fate(old circle, position)
          or (old circle).collectors[done].memory.inbox.has(position) {
        has_fate(circle, done, position)
      }
    }

    take_turn(edit circle, seat, position)
  }
}

// Runs one collector's round, and delivers all that follows from it.
fn take_turn(edit circle: Circle, seat: Seat, position: Position) {
  proved require seat < circle.collectors.size and position < circle.meter.next
  proved require is_informed(circle) and is_settled_before(circle, position)
  claim circle.continues(old circle)
  claim if someone_has_fate(old circle, position) { has_fate(circle, seat, position) }
  claim if (old circle).collectors[seat].memory.inbox.has(position) {
    has_fate(circle, seat, position)
  }

  claim if seat == 0 and is_agreed_lost(old circle, position) { has_fate(circle, seat, position) }
  claim if circle.meter.has_outrun(position) and not has_fate(circle, seat, position) {
    keeps_words(circle, old circle, position) and (seat == 0 or has_word(circle, seat, position))
  }

  claim if circle.meter.due is none {
    circle.meter.has_outrun(position) or is_known(circle, position)
  }

  first = circle.sent
  run_round(edit circle, seat, position)
  deliver_round(edit circle, seat, first, position)
}

fn run_round(edit circle: Circle, seat: Seat, position: Position) {
  proved require seat < circle.collectors.size and position < circle.meter.next
  proved require is_informed(circle) and is_settled_before(circle, position)
  claim circle.continues(old circle) and keeps_words(circle, old circle, position)
  claim circle.has_spoken(seat, old circle.sent)
  claim has_fate(circle, seat, position) or circle.collectors[seat].wants_shared(position)
  claim if circle.meter.has_outrun(position) { position < circle.collectors[seat].disk.floor }
  claim if (old circle).collectors[seat].memory.inbox.has(position) {
    has_fate(circle, seat, position)
  }

  claim if seat == 0 and is_agreed_lost(old circle, position) { has_fate(circle, seat, position) }

  prove if seat == 0 and is_agreed_lost(circle, position) {
    circle.collectors[seat].has_peers_word(position)
  }

  circle.run_round(seat)
}

fn deliver_round(edit circle: Circle, seat: Seat, first: PacketId, position: Position) {
  proved require circle.has_spoken(seat, first) and position < circle.meter.next
  proved require has_fate(circle, seat, position) or circle.collectors[seat].wants_shared(position)
  claim circle.continues(old circle)
  claim if someone_has_fate(old circle, position) { has_fate(circle, seat, position) }
  claim if position < (old circle).collectors[seat].disk.floor
      and not has_fate(circle, seat, position) {
    keeps_words(circle, old circle, position) and (seat == 0 or has_word(circle, seat, position))
  }

  claim if circle.meter.due is none {
    circle.meter.has_outrun(position) or is_known(circle, position)
  }

  proof if position < circle.meter.oldest and not circle.meter.has_outrun(position) {
    what_left_early_was_heard(circle, position)
  }

  deliver_from(edit circle, first, position)
}

// Delivers the packets from `first` on, each with its replies.
fn deliver_from(edit circle: Circle, first: PacketId, position: Position) {
  proved require every id in first..circle.sent { circle.in_flight.has(id) }
  claim circle.continues(old circle)
  claim every id in first..old circle.sent {
    was_answered(circle, old circle, (old circle).in_flight[id], position)
  }

  claim (any id in first..old circle.sent { takes_word_back((old circle).in_flight[id], position) })
    or keeps_words(circle, old circle, position) and every id in first..old circle.sent {
      gave_word(circle, (old circle).in_flight[id], position)
    }

  spec is_steady = every id in first..circle.sent {
    not takes_word_back(circle.in_flight[id], position)
  }

  end = circle.sent
  for id in first..end {
    invariant circle.continues(old circle)
    invariant every done in first..id {
      was_answered(circle, old circle, (old circle).in_flight[done], position)
    }

    invariant if is_steady {
      keeps_words(circle, old circle, position)
        and every done in first..id { gave_word(circle, (old circle).in_flight[done], position) }
    }

    prove circle.in_flight.get(id) == (old circle).in_flight.get(id)
    prove if is_steady { not takes_word_back(circle.in_flight[id], position) }
    spec before = circle
    deliver_with_replies(edit circle, id, position)
    prove if is_steady { keeps_words(circle, before, position) }
    prove if is_steady { gave_word(circle, (old circle).in_flight[id], position) }
  }
}

fn deliver_with_replies(edit circle: Circle, id: PacketId, position: Position) {
  proved require circle.in_flight.has(id)
  claim circle.continues(old circle)
  claim was_answered(circle, old circle, (old circle).in_flight[id], position)
  claim if not takes_word_back((old circle).in_flight[id], position) {
    keeps_words(circle, old circle, position)
      and gave_word(circle, (old circle).in_flight[id], position)
  }

  first = circle.sent
  circle.deliver(id)
  proof if position < circle.meter.oldest and not circle.meter.has_outrun(position) {
    what_left_early_was_heard(circle, position)
  }

  deliver_replies(edit circle, first, position)
}

fn deliver_replies(edit circle: Circle, first: PacketId, position: Position) {
  proved require circle.has_only_replied(first)
  claim circle.continues(old circle) and keeps_words(circle, old circle, position)
  claim every seat: Seat {
    if (old circle).has_sent_share(first, seat, position) { has_fate(circle, seat, position) }
  }

  claim if circle.meter.due is none and (old circle).has_sent_copy(first, 0, position) {
    is_known(circle, position)
  }

  end = circle.sent
  for id in first..end {
    invariant circle.continues(old circle) and keeps_words(circle, old circle, position)
    invariant every done in first..id {
      match (old circle).in_flight.get(done) {
        some(:gossip(_, to, :share(shared, _))) => has_fate(circle, to, shared)
        some(:report(_, report)) => if circle.meter.due is none
            and (old circle).meter.is_fresh_copy(report, position) {
          is_known(circle, position)
        }
        else => true
      }
    }

    circle.deliver(id)
  }
}
