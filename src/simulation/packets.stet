// Delivers the packets that arrive, runs the nodes' rounds, and gives the network what they send.
part of simulation

fn Simulation.deliver_arrivals(edit self) {
  claim keeps_clocks_and_readings(@circles, old @circles)

  for arrival in @network.take_arrivals(@now) { @deliver(arrival) }
}

fn Simulation.deliver(edit self, arrival: Arrival) {
  claim keeps_clocks_and_readings(@circles, old @circles)

  Arrival { meter, id, is_last } = arrival
  packet = @circles[meter].in_flight[id]
  outcome = @outcome_on_arrival(meter, packet)
  @events.push(:packet(meter, packet, outcome))
  if outcome != :receiver_down { @circles[meter].deliver(id) }
  if is_last { @circles[meter].discard(id) }
}

fn Simulation.outcome_on_arrival(self, meter: Size, packet: Packet) -> Outcome {
  (_, receiver) = @setup.site.route(meter, packet)
  if not @is_up(receiver) { return :receiver_down }
  if packet is :report(_, :reading(reading)) and reading.has_expired(@now) { return :expired }
  :arrived
}

// Runs the rounds that are due, sends all that was said on this tick, and moves on to the next. One
// pass does all three, since each further pass slows a run with many idle meters.
fn Simulation.talk_and_advance_clocks(edit self) {
  proved require @now >= @setup.ticks or @schedule.now == @now
  claim @now == old @now + 1 and @kept_cuts(old @carried, old @now)
  claim every meter, circle in @circles {
    keeps_readings(circle, old @circles[meter]) and circle.now == old @circles[meter].now + 1
  }

  for meter in 0..@circles.size {
    invariant every other, circle in @circles {
      keeps_readings(circle, old @circles[other])
        and circle.now == old @circles[other].now + if other < meter { 1 } else { 0 }
    }

    invariant every done in 0..meter {
      @setup.respects_cuts(done, @circles[done], old @carried[done], @now)
        and @carried[done] == @circles[done].sent
    }

    invariant every left in meter..@circles.size { @carried[left] == old @carried[left] }

    @run_rounds(meter)
    @transmit(meter)
    @circles[meter].tick()
  }

  @now += 1
}

fn Simulation.run_rounds(edit self, meter: Size) {
  claim every other, circle in @circles { other == meter or identical(circle, old @circles[other]) }
  claim keeps_clocks_and_readings(@circles, old @circles)

  if @has_round(:meter(meter)) { @circles[meter].announce() }
  for seat in 0..@circles[meter].collectors.size {
    collector = @setup.site.collector_at(meter, seat)
    if not @has_round(collector) { continue }
    for position in @circles[meter].run_round(seat) {
      @events.push(:declared_lost(by: collector, meter, position))
    }
  }
}

// Nodes are staggered, so that they don't all speak on the same tick.
fn Simulation.has_round(self, node: Node) -> Bool {
  offset = match node {
    :meter(index) | :collector(index) => index
  }

  (@now + offset) % @setup.round == 0 and @is_up(node)
}

fn Simulation.transmit(edit self, meter: Size) {
  proved require meter < @circles.size and (@now >= @setup.ticks or @schedule.now == @now)
  claim @setup.respects_cuts(meter, @circles[meter], old @carried[meter], @now)
  claim @carried[meter] == @circles[meter].sent and @circles[meter].sent == old @circles[meter].sent
  claim every other in 0..@circles.size {
    other == meter
      or identical(@circles[other], old @circles[other]) and @carried[other] == old @carried[other]
  }

  claim keeps_clocks_and_readings(@circles, old @circles)

  lap = @circles[meter].meter.design.lap_ticks()
  for id in @carried[meter]..@circles[meter].sent {
    invariant every done in old @carried[meter]..id {
      not @setup.is_on_cut_link(meter, @circles[meter].in_flight.get(done), @now)
    }

    if @is_cut(meter, id) {
      @network.count_cut()
      @drop_packet(meter, id, :link_cut)
    } else if not @network.carry(meter, id, @now, lap) {
      @drop_packet(meter, id, :dropped)
    }
  }

  @carried[meter] = @circles[meter].sent
}

fn Simulation.is_cut(self, meter: Size, id: PacketId) -> Bool {
  proved require meter < @circles.size and (@now >= @setup.ticks or @schedule.now == @now)
  claim result == @setup.is_on_cut_link(meter, @circles[meter].in_flight.get(id), @now)

  if @now >= @setup.ticks or not @schedule.has_begun() { return false }
  (sender, receiver) = @setup.site.route(meter, @circles[meter].in_flight[id])
  @schedule.cuts(sender, receiver)
}

fn Simulation.drop_packet(edit self, meter: Size, id: PacketId, outcome: Outcome) {
  @events.push(:packet(meter, packet: @circles[meter].in_flight[id], outcome))
  @circles[meter].discard(id)
}
