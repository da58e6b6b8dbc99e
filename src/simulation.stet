// Runs meters and collectors over the network, a tick at a time. The seed decides every choice.
//
// For `ticks` ticks, meters take readings and things go wrong. Then the readings and the faults
// stop, and the nodes go on talking until every reading is settled.
import random
import ./circle { Circle, Packet }
import ./counter { Position }
import ./messages { Seat, Tick, Value }
import ./meter { Count, Design }
import ./network { Arrival, Faults, Network, Percent }

const max_watt_hours = 9999

pub data Setup {
  meters: Count,
  collectors: Count,
  overlap: Count,  // How many collectors hear each meter.
  design: Design,
  round: Count,  // The ticks from one of a node's rounds to its next.
  ticks: Tick,
  faults: Faults,
  crash: Percent,   // The chance that a node crashes on any one tick.
  downtime: Count,  // A crashed node restarts after 1 to this many ticks.
  seed: u64,
} where overlap <= collectors

// The collectors stand in a ring, and each meter is heard by a run that starts one further along.
pub fn Setup.collector_at(self, meter: Size, seat: Seat) -> Node {
  :collector((meter + seat) % @collectors)
}

pub fn Setup.collectors_of(self, meter: Size) -> List<Node> {
  List.filled_by(@overlap, seat => @collector_at(meter, seat))
}

// Returns who sent one of this meter's packets, and who it's for.
pub fn Setup.route(self, meter: Size, packet: Packet) -> (Node, Node) {
  match packet {
    :report(to, _) => (:meter(meter), @collector_at(meter, to))
    :request(sender, _) => (@collector_at(meter, sender), :meter(meter))
    :gossip(sender, to, _) => (@collector_at(meter, sender), @collector_at(meter, to))
  }
}

pub type Node = meter(Size) | collector(Size)

pub Node is Shown {
  fn text(self) -> Text {
    match self {
      :meter(index) => "m{index}"
      :collector(index) => "c{index}"
    }
  }
}

pub type Outcome =
  | arrived
  | expired  // A copy reached its collector too late to be kept. It only shows that there's a gap.
  | dropped
  | receiver_down

pub type Event =
  | crashed(Node)
  | restarted(Node)
  | took(meter: Size, position: Position, value: Value)
  | pushed_out(meter: Size, position: Position)
  | declared_lost(by: Node, meter: Size, position: Position)
  | packet(meter: Size, packet: Packet, outcome: Outcome)
  | faults_ended

pub type Simulation {
  pub readonly setup: Setup,
  pub readonly circles: List<Circle>,       // By meter.
  pub readonly taken_at: List<List<Tick>>,  // By meter, and then by position.
  pub readonly network: Network,
  pub readonly now: Tick = 0,
  pub readonly crashes: Size = 0,
  pub readonly events: List<Event> = [],  // What happened in the last step.
  restarts: Map<Node, Tick> = Map(),  // The nodes that are down, and when each will be back.
  carried: List<Size>,  // How many of each circle's packets have been given to the network.
  values: random.Rng,
  luck: random.Rng,
}

pub fn Simulation.new(setup: Setup) -> Simulation {
  Simulation {
    setup,
    circles: List.filled(setup.meters, Circle(setup.design, setup.overlap)),
    taken_at: List.filled(setup.meters, List<Tick>()),
    network: Network(setup.faults, random.stream(setup.seed, 0)),
    carried: List.filled(setup.meters, 0),
    values: random.stream(setup.seed, 1),
    luck: random.stream(setup.seed, 2),
  }
}

pub fn Simulation.is_over(self) -> Bool {
  @now >= @setup.ticks and @circles.all(circle => circle.is_settled())
}

pub fn Simulation.step(edit self) {
  @events.clear()
  if @now == @setup.ticks { @end_faults() }
  if @now < @setup.ticks {
    for meter in 0..@setup.meters { @crash_or_restart(:meter(meter)) }
    for collector in 0..@setup.collectors { @crash_or_restart(:collector(collector)) }
  }

  for meter in 0..@setup.meters { @take_reading(meter) }
  for arrival in @network.take_arrivals(@now) { @deliver(arrival) }
  for meter in 0..@setup.meters {
    @run_rounds(meter)
    @transmit(meter)
    @circles[meter].tick()
  }

  @now += 1
}

fn Simulation.end_faults(edit self) {
  @events.push(:faults_ended)
  @network.mend()
  for node in @restarts.keys() { @restart(node) }
  for edit circle in @circles { circle.stop_meter() }
}

fn Simulation.is_up(self, node: Node) -> Bool { not @restarts.has(node) }

fn Simulation.crash_or_restart(edit self, node: Node) {
  if @restarts.get(node) is some(restart) {
    if restart == @now { @restart(node) }
  } else if @luck.chance(@setup.crash / 100.0) {
    @events.push(:crashed(node))
    @crashes += 1
    @restarts[node] = @now + 1 + @luck.below(@setup.downtime)
    if node is :collector(collector) { @wipe_memory(collector) }
  }
}

fn Simulation.restart(edit self, node: Node) {
  @events.push(:restarted(node))
  _ = @restarts.swap_remove(node)
}

fn Simulation.wipe_memory(edit self, collector: Size) {
  for seat in 0..@setup.overlap {
    first_meter = (collector - seat).floor_mod(@setup.collectors)
    for meter in first_meter..@setup.meters by @setup.collectors { @circles[meter].crash(seat) }
  }
}

fn Simulation.take_reading(edit self, meter: Size) {
  if not @is_up(:meter(meter)) or not @circles[meter].meter.is_due(@now) { return }
  value = u32(@values.below(max_watt_hours + 1))
  @taken_at[meter].push(@now)
  edit circle = @circles[meter]
  @events.push(:took(meter, position: circle.meter.next, value))
  oldest = circle.meter.oldest
  circle.take_reading(value)
  if circle.meter.oldest > oldest { @events.push(:pushed_out(meter, position: oldest)) }
}

fn Simulation.deliver(edit self, arrival: Arrival) {
  Arrival { meter, id, is_last } = arrival
  packet = @circles[meter].in_flight[id]
  outcome = @outcome_on_arrival(meter, packet)
  @events.push(:packet(meter, packet, outcome))
  if outcome != :receiver_down { @circles[meter].deliver(id) }
  if is_last { @circles[meter].discard(id) }
}

fn Simulation.outcome_on_arrival(self, meter: Size, packet: Packet) -> Outcome {
  (_, receiver) = @setup.route(meter, packet)
  if not @is_up(receiver) { return :receiver_down }
  if packet is :report(_, :reading(reading)) and reading.has_expired(@now) { return :expired }
  :arrived
}

fn Simulation.run_rounds(edit self, meter: Size) {
  if @has_round(:meter(meter)) { @circles[meter].announce() }
  for seat in 0..@setup.overlap {
    collector = @setup.collector_at(meter, seat)
    if not @has_round(collector) { continue }
    for position in @circles[meter].run_round(seat) {
      @events.push(:declared_lost(by: collector, meter, position))
    }
  }
}

// Nodes are staggered, so that they don't all speak on the same tick.
fn Simulation.has_round(self, node: Node) -> Bool {
  offset = match node {
    :meter(index) | :collector(index) => index
  }

  (@now + offset) % @setup.round == 0 and @is_up(node)
}

fn Simulation.transmit(edit self, meter: Size) {
  for id in @carried[meter]..@circles[meter].sent {
    if @network.carry(meter, id, @now) { continue }
    @events.push(:packet(meter, packet: @circles[meter].in_flight[id], outcome: :dropped))
    @circles[meter].discard(id)
  }

  @carried[meter] = @circles[meter].sent
}
