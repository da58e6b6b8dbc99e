// Runs meters and collectors over the network, a tick at a time. The seed decides every choice.
//
// For `ticks` ticks, meters take readings and things go wrong. Then the readings and the faults
// stop, and the nodes go on talking until every reading is settled.
part proofs/simulation

import random
import ./circle { Circle, Packet, PacketId }
import ./counter { Position }
import ./messages { Seat, Tick, Value }
import ./meter { Count }
import ./network { Arrival, Faults, Network, Percent }
import ./schedule { Schedule, is_planned }
import ./site { Node, Site, Station }

const max_watt_hours = 9999

pub data Setup {
  site: Site,
  round: Count,  // The ticks from one of a node's rounds to its next.
  ticks: Tick,
  faults: Faults,
  crash: Percent,   // The chance that a node crashes on any one tick.
  downtime: Count,  // A crashed node restarts after 1 to this many ticks.
  seed: u64,
}

pub type Outcome =
  | arrived
  | expired  // A copy reached its collector too late to be kept. It only shows that there's a gap.
  | dropped
  | link_cut
  | receiver_down

pub type Event =
  | crashed(Node)
  | restarted(Node)
  | took(meter: Size, position: Position, value: Value)
  | pushed_out(meter: Size, position: Position)
  | declared_lost(by: Node, meter: Size, position: Position)
  | packet(meter: Size, packet: Packet, outcome: Outcome)
  | faults_ended

// Why a node is down. A random crash that falls in an outage is the cause for as long as it lasts.
type Cause = outage | random_crash(ends: Tick)

pub type Simulation {
  pub readonly setup: Setup,
  pub readonly circles: List<Circle>,       // By meter.
  pub readonly taken_at: List<List<Tick>>,  // By meter, and then by position.
  pub readonly network: Network,
  pub readonly now: Tick = 0,
  pub readonly crashes: Size = 0,
  pub readonly events: List<Event> = [],  // What happened in the last step.
  // The nodes that are down. Every node is looked up on every tick, so a second map would be slow.
  down: Map<Node, Cause> = Map(),
  schedule: Schedule,
  seats: Map<Size, List<(Size, Seat)>>,  // By collector, so that a crash needs no search.
  carried: List<Size>,  // How many of each circle's packets have been given to the network.
  values: random.Rng,
  luck: random.Rng,
}
  claim is_permutation(@schedule.incidents, @setup.site.incidents)
  claim @circles.size == @setup.site.stations.size and @carried.size == @circles.size

pub fn Simulation.new(setup: Setup) -> Simulation {
  claim result.is_on_time()

  stations = setup.site.stations
  Simulation {
    setup,
    circles: stations.map(station => new_circle(station, setup.ticks)),
    taken_at: List.filled(stations.size, List<Tick>()),
    network: Network(setup.faults, random.stream(setup.seed, 0)),
    schedule: Schedule(setup.site.incidents),
    seats: setup.site.seats(),
    carried: List.filled(stations.size, 0),
    values: random.stream(setup.seed, 1),
    luck: random.stream(setup.seed, 2),
  }
}

// The meter isn't told of bookings that the run won't reach, or its copies would expire by them.
fn new_circle(station: Station, ticks: Tick) -> Circle {
  claim every tick: Tick {
    result.meter.timetable.is_booked(tick) == (tick < ticks and station.bookings.has(tick))
  }

  claim result.now == 0 and result.meter.due == 0

  Circle(station.design, station.collectors.size, station.bookings.filter(tick => tick < ticks))
}

pub fn Simulation.is_over(self) -> Bool {
  @now >= @setup.ticks and @circles.all(circle => circle.is_settled())
}

pub fn Simulation.step(edit self) {
  proved require @is_on_time()
  claim @is_on_time()

  // A meter that's up on a booked tick takes exactly one reading, and none ever takes two.
  claim @kept_bookings(old @circles, old @now)

  // A node is never up during one of its outages.
  claim @kept_outages(old @now)

  // Nothing that this tick sent over a cut link is left in flight, and so it can't be delivered.
  claim @kept_cuts(old @carried, old @now)

  @events.clear()
  if @now < @setup.ticks { @crash_and_restart_nodes() }
  if @now == @setup.ticks { @end_faults() }
  @take_readings()
  @deliver_arrivals()
  @talk_and_advance_clocks()
}

fn Simulation.end_faults(edit self) {
  claim every meter, circle in @circles {
    circle.now == old @circles[meter].now and circle.meter.next == old @circles[meter].meter.next
  }

  @events.push(:faults_ended)
  @network.mend()
  for node in @down.keys() { @restart(node) }
  for edit circle in @circles { circle.stop_meter() }
}

fn Simulation.is_up(self, node: Node) -> Bool { not @down.has(node) }

fn Simulation.crash_and_restart_nodes(edit self) {
  claim @kept_outages(@now) and @schedule.now == @now
  claim keeps_clocks_and_readings(@circles, old @circles)

  @schedule.advance_to(@now)
  for meter in 0..@circles.size {
    invariant every done in 0..meter {
      if @setup.has_outage(:meter(done), @now) { @down.has(:meter(done)) }
    }

    @crash_or_restart(:meter(meter))
  }

  for collector in 0..@setup.site.collectors {
    invariant every done in 0..collector {
      if @setup.has_outage(:collector(done), @now) { @down.has(:collector(done)) }
    }

    @crash_or_restart(:collector(collector))
  }
}

fn Simulation.crash_or_restart(edit self, node: Node) {
  proved require @schedule.now == @now
  claim if @setup.has_outage(node, @now) { @down.has(node) }
  claim every other: Node { other == node or @down.has(other) == (old @down).has(other) }
  claim keeps_clocks_and_readings(@circles, old @circles)

  previous = @down.get(node)
  if @next_cause(node, previous) is some(cause) {
    if previous is none { @crash(node) }
    if previous != cause { @down[node] = cause }
  } else if previous is not none {
    @restart(node)
  }
}

// Decides what holds the node down on this tick, if anything, given what did on the last.
fn Simulation.next_cause(edit self, node: Node, previous: Cause?) -> Cause? {
  // Luck isn't tried during a random crash, or on the tick when it ends. It is tried in an outage,
  // so that a seed has the same random crashes with or without that.
  if previous is some(:random_crash(ends)) {
    if @now < ends { return previous }
  } else if @luck.chance(@setup.crash / 100.0) {
    return :random_crash(ends: @now + 1 + @luck.below(@setup.downtime))
  }

  if @schedule.holds_down(node) { :outage } else { none }
}

fn Simulation.crash(edit self, node: Node) {
  @events.push(:crashed(node))
  @crashes += 1
  if node is :collector(collector) { @wipe_memory(collector) }
}

fn Simulation.restart(edit self, node: Node) {
  @events.push(:restarted(node))
  _ = @down.swap_remove(node)
}

fn Simulation.wipe_memory(edit self, collector: Size) {
  claim keeps_clocks_and_readings(@circles, old @circles)

  seats = @seats.get(collector) else return
  for (meter, seat) in seats { @circles[meter].crash(seat) }
}

fn Simulation.take_readings(edit self) {
  proved require @is_on_time()
  claim every meter in 0..@circles.size { @has_measured(meter, old @circles[meter]) }

  for meter in 0..@circles.size {
    invariant every left in meter..@circles.size { identical(@circles[left], old @circles[left]) }

    @take_reading(meter)
  }
}

fn Simulation.take_reading(edit self, meter: Size) {
  proved require meter < @circles.size and @circles[meter].now == @now
  proved require @setup.is_awaited(meter, @circles[meter], @now)
  claim @has_measured(meter, old @circles[meter])
  claim every other, circle in @circles { other == meter or identical(circle, old @circles[other]) }

  if not @is_up(:meter(meter)) or not @circles[meter].meter.is_due(@now) { return }
  value = u32(@values.below(max_watt_hours + 1))
  @taken_at[meter].push(@now)
  edit circle = @circles[meter]
  @events.push(:took(meter, position: circle.meter.next, value))
  oldest = circle.meter.oldest
  circle.take_reading(value)
  if circle.meter.oldest > oldest { @events.push(:pushed_out(meter, position: oldest)) }
}

fn Simulation.deliver_arrivals(edit self) {
  claim keeps_clocks_and_readings(@circles, old @circles)

  for arrival in @network.take_arrivals(@now) { @deliver(arrival) }
}

fn Simulation.deliver(edit self, arrival: Arrival) {
  claim keeps_clocks_and_readings(@circles, old @circles)

  Arrival { meter, id, is_last } = arrival
  packet = @circles[meter].in_flight[id]
  outcome = @outcome_on_arrival(meter, packet)
  @events.push(:packet(meter, packet, outcome))
  if outcome != :receiver_down { @circles[meter].deliver(id) }
  if is_last { @circles[meter].discard(id) }
}

fn Simulation.outcome_on_arrival(self, meter: Size, packet: Packet) -> Outcome {
  (_, receiver) = @setup.site.route(meter, packet)
  if not @is_up(receiver) { return :receiver_down }
  if packet is :report(_, :reading(reading)) and reading.has_expired(@now) { return :expired }
  :arrived
}

// Runs the rounds that are due, sends all that was said on this tick, and moves on to the next. One
// pass does all three, since each further pass slows a run with many idle meters.
fn Simulation.talk_and_advance_clocks(edit self) {
  proved require @now >= @setup.ticks or @schedule.now == @now
  claim @now == old @now + 1 and @kept_cuts(old @carried, old @now)
  claim every meter, circle in @circles {
    keeps_readings(circle, old @circles[meter]) and circle.now == old @circles[meter].now + 1
  }

  for meter in 0..@circles.size {
    invariant every other, circle in @circles {
      keeps_readings(circle, old @circles[other])
        and circle.now == old @circles[other].now + if other < meter { 1 } else { 0 }
    }

    invariant every done in 0..meter {
      @setup.respects_cuts(done, @circles[done], old @carried[done], @now)
        and @carried[done] == @circles[done].sent
    }

    invariant every left in meter..@circles.size { @carried[left] == old @carried[left] }

    @run_rounds(meter)
    @transmit(meter)
    @circles[meter].tick()
  }

  @now += 1
}

fn Simulation.run_rounds(edit self, meter: Size) {
  claim every other, circle in @circles { other == meter or identical(circle, old @circles[other]) }
  claim keeps_clocks_and_readings(@circles, old @circles)

  if @has_round(:meter(meter)) { @circles[meter].announce() }
  for seat in 0..@circles[meter].collectors.size {
    collector = @setup.site.collector_at(meter, seat)
    if not @has_round(collector) { continue }
    for position in @circles[meter].run_round(seat) {
      @events.push(:declared_lost(by: collector, meter, position))
    }
  }
}

// Nodes are staggered, so that they don't all speak on the same tick.
fn Simulation.has_round(self, node: Node) -> Bool {
  offset = match node {
    :meter(index) | :collector(index) => index
  }

  (@now + offset) % @setup.round == 0 and @is_up(node)
}

fn Simulation.transmit(edit self, meter: Size) {
  proved require meter < @circles.size and (@now >= @setup.ticks or @schedule.now == @now)
  claim @setup.respects_cuts(meter, @circles[meter], old @carried[meter], @now)
  claim @carried[meter] == @circles[meter].sent and @circles[meter].sent == old @circles[meter].sent
  claim every other in 0..@circles.size {
    other == meter
      or identical(@circles[other], old @circles[other]) and @carried[other] == old @carried[other]
  }

  claim keeps_clocks_and_readings(@circles, old @circles)

  lap = @circles[meter].meter.design.lap_ticks()
  for id in @carried[meter]..@circles[meter].sent {
    invariant every done in old @carried[meter]..id {
      not @setup.is_on_cut_link(meter, @circles[meter].in_flight.get(done), @now)
    }

    if @is_cut(meter, id) {
      @network.count_cut()
      @drop_packet(meter, id, :link_cut)
    } else if not @network.carry(meter, id, @now, lap) {
      @drop_packet(meter, id, :dropped)
    }
  }

  @carried[meter] = @circles[meter].sent
}

fn Simulation.is_cut(self, meter: Size, id: PacketId) -> Bool {
  proved require meter < @circles.size and (@now >= @setup.ticks or @schedule.now == @now)
  claim result == @setup.is_on_cut_link(meter, @circles[meter].in_flight.get(id), @now)

  // Most runs have no incidents, and needn't look the packet up.
  if @now >= @setup.ticks or @setup.site.incidents.is_empty() { return false }
  (sender, receiver) = @setup.site.route(meter, @circles[meter].in_flight[id])
  @schedule.cuts(sender, receiver)
}

fn Simulation.drop_packet(edit self, meter: Size, id: PacketId, outcome: Outcome) {
  @events.push(:packet(meter, packet: @circles[meter].in_flight[id], outcome))
  @circles[meter].discard(id)
}
