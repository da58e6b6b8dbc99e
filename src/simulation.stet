// Runs meters and collectors over the network, a tick at a time. The seed decides every choice.
//
// For `ticks` ticks, meters take readings and things go wrong. Then the readings and the faults
// stop, and the nodes go on talking until every reading is settled.
part simulation/crashes, simulation/readings, simulation/packets, proofs/simulation

import random
import ./circle { Circle, Packet, PacketId }
import ./counter { Position }
import ./messages { Seat, Value }
import ./network { Arrival, Faults, Network }
import ./ranges { Count, Percent, Tick }
import ./schedule { Schedule, is_planned }
import ./site { Node, Site, SiteMeter }

pub data Setup {
  site: Site,
  round: Count,  // The ticks from one of a node's rounds to its next.
  ticks: Tick,
  faults: Faults,
  crash: Percent,   // The chance that a node crashes on any one tick.
  downtime: Count,  // A crashed node restarts after 1 to this many ticks.
  seed: u64,
}

pub type Outcome =
  | arrived
  | expired  // A copy reached its collector too late to be kept. It only shows that there's a gap.
  | dropped
  | link_cut
  | receiver_down

pub type Event =
  | crashed(Node)
  | restarted(Node)
  | took(meter: Size, position: Position, value: Value)
  | pushed_out(meter: Size, position: Position)
  | declared_lost(by: Node, meter: Size, position: Position)
  | packet(meter: Size, packet: Packet, outcome: Outcome)
  | faults_ended

pub type Simulation {
  pub readonly setup: Setup,
  pub readonly circles: List<Circle>,       // By meter.
  pub readonly taken_at: List<List<Tick>>,  // By meter, and then by position.
  pub readonly network: Network,
  pub readonly now: Tick = 0,
  pub readonly crashes: Size = 0,
  pub readonly events: List<Event> = [],  // What happened in the last step.
  // The nodes that are down. Every node is looked up on every tick, so a second map would be slow.
  down: Map<Node, Cause> = Map(),
  schedule: Schedule,
  seats: Map<Size, List<(Size, Seat)>>,  // By collector, so that a crash needs no search.
  carried: List<Size>,  // How many of each circle's packets have been given to the network.
  values: random.Rng,
  luck: random.Rng,
}
  claim is_permutation(@schedule.incidents, @setup.site.incidents)
  claim @circles.size == @setup.site.meters.size and @carried.size == @circles.size

pub fn Simulation.new(setup: Setup) -> Simulation {
  claim result.is_on_time()

  meters = setup.site.meters
  Simulation {
    setup,
    circles: meters.map(meter => new_circle(meter, setup.ticks)),
    taken_at: List.filled(meters.size, List<Tick>()),
    network: Network(setup.faults, random.stream(setup.seed, 0)),
    schedule: Schedule(setup.site.incidents),
    seats: setup.site.seats(),
    carried: List.filled(meters.size, 0),
    values: random.stream(setup.seed, 1),
    luck: random.stream(setup.seed, 2),
  }
}

// The meter isn't told of bookings that the run won't reach, or its copies would expire by them.
fn new_circle(meter: SiteMeter, ticks: Tick) -> Circle {
  claim every tick: Tick {
    result.meter.timetable.is_booked(tick) == (tick < ticks and meter.bookings.has(tick))
  }

  claim result.now == 0 and result.meter.due == 0

  Circle(meter.design, meter.heard_by.size, meter.bookings.filter(tick => tick < ticks))
}

pub fn Simulation.is_over(self) -> Bool {
  @now >= @setup.ticks and @circles.all(circle => circle.is_settled())
}

pub fn Simulation.step(edit self) {
  proved require @is_on_time()
  claim @is_on_time()

  // A meter that's up on a booked tick takes exactly one reading, and none ever takes two.
  claim @kept_bookings(old @circles, old @now)

  // A node is never up during one of its outages.
  claim @kept_outages(old @now)

  // Nothing that this tick sent over a cut link is left in flight, and so it can't be delivered.
  claim @kept_cuts(old @carried, old @now)

  @events.clear()
  if @now < @setup.ticks { @crash_and_restart_nodes() }
  if @now == @setup.ticks { @end_faults() }
  @take_readings()
  @deliver_arrivals()
  @talk_and_advance_clocks()
}

fn Simulation.end_faults(edit self) {
  claim every meter, circle in @circles {
    circle.now == old @circles[meter].now and circle.meter.next == old @circles[meter].meter.next
  }

  @events.push(:faults_ended)
  @network.mend()
  for node in @down.keys() { @restart(node) }
  for edit circle in @circles { circle.stop_meter() }
}
