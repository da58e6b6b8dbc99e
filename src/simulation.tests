import ./audit { Audit }
import ./circle { Verdict }
import ./collector { Collector, Memory }
import ./counter { Counter }
import ./helpers { Few }
import ./messages { Reading }
import ./meter { Design }
import ./site { Incident, Target }

const usual = Design { counter: Counter { size: 4 }, capacity: 3, interval: 4 }

fn ring(
  meters: Count = 3,
  collectors: Count = 3,
  overlap: Count = 2,
  design: Design = usual,
) -> Site {
  Site.ring(meters, collectors, overlap, design)
}

// Three meters take 30 readings each, and nothing goes wrong.
const calm = Setup {
  site: ring(),
  round: 3,
  ticks: 120,
  faults: Faults {},
  crash: 0.0,
  downtime: 20,
  seed: 1,
}

const storm = Faults { loss: 50.0, repeat: 20.0, delay: 6, stragglers: 10.0, straggler_laps: 3 }

// Runs to the end, and checks the rules after every tick.
fn audited(setup: Setup) -> Simulation {
  var simulation = Simulation(setup), audits = setup.site.meters.map(_ => Audit())
  while not simulation.is_over() {
    expect simulation.now < setup.ticks + 100
    simulation.step()
    for meter, circle in simulation.circles { audits[meter].check(circle) }
  }

  for meter, circle in simulation.circles { audits[meter].check_end(circle) }
  simulation
}

fn Simulation.verdicts(self) -> List<Verdict> {
  @circles.flat_map(circle => List.filled_by(circle.meter.next, at => circle.verdict(at)))
}

test "with no faults, every reading is delivered" {
  expect audited(calm).verdicts().count(verdict => verdict is :delivered(_)) == 90
}

test "if nothing gets through, only what's in the buffer at the end is delivered" {
  simulation = audited(Setup { ..calm, faults: Faults { loss: 100.0 } })
  for circle in simulation.circles {
    for position in 0..30 {
      expect (circle.verdict(position) == :lost) == (position < 27)
    }
  }
}

test "a buffer that never fills loses nothing, whatever goes wrong" (seed: u64) {
  design = Design { ..usual, capacity: 30 }
  expect not audited(Setup { ..calm, site: ring(design: design), faults: storm, crash: 5.0, seed })
    .verdicts()
    .has(:lost)
}

test "an outage that's longer than a round's window is settled too" {
  design = Design { ..usual, capacity: 300, interval: 1 }
  setup = Setup {
    ..calm,
    site: ring(meters: 1, design: design),
    ticks: 700,
    faults: Faults { loss: 100.0 },
  }

  expect audited(setup).verdicts().count(verdict => verdict == :lost) == 400
}

test "a meter that's down takes no readings" {
  expect audited(Setup { ..calm, crash: 100.0, downtime: 1_000_000 }).verdicts().is_empty()
}

test "a collector's crash wipes its memory of every meter, and nobody else's" {
  var simulation = Simulation(Setup { ..calm, site: ring(meters: 5, collectors: 4), round: 100 })
  for _ in 0..2 { simulation.step() }
  simulation.wipe_memory(1)
  expect simulation.circles.map(circle => circle.collectors.map(each => each.memory.inbox.size))
    == [[1, 0], [0, 1], [1, 1], [1, 1], [1, 0]]
}

test "in a run, a crash costs a collector its memory, and a meter nothing but time" (seed: u64) {
  setup = Setup { ..calm, site: ring(meters: 4), faults: storm, crash: 10.0, downtime: 5, seed }
  var simulation = Simulation(setup), down = Set<Node>()
  for _ in 0..setup.ticks {
    earlier = simulation.circles
    simulation.step()
    for event in simulation.events {
      if event is :crashed(node) { down.add(node) }
      if event is :restarted(node) { _ = down.swap_remove(node) }
    }

    for meter, circle in simulation.circles {
      if down.has(:meter(meter)) {
        expect circle.meter.next == earlier[meter].meter.next
        expect circle.meter.buffer == earlier[meter].meter.buffer
      }

      for seat, collector in circle.collectors {
        before = earlier[meter].collectors[seat]
        if down.has(:collector((meter + seat) % 3)) {
          expect collector.memory == Memory {} and collector.disk == before.disk
        } else {
          expect collector.memory.next >= before.memory.next
        }
      }
    }
  }
}

test "in a run, a reading that arrived is lost if a crash comes before it's saved" {
  // Each copy arrives a tick after it's sent, and is pushed out long before it could be asked for.
  design = Design { ..usual, capacity: 1, interval: 2 }
  site = ring(meters: 1, overlap: 1, design: design)
  setup = Setup { ..calm, site, round: 10, crash: 5.0, downtime: 1 }
  var simulation = Simulation(setup), unsaved = List<Position>(), wiped = List<Position>()
  for _ in 0..setup.ticks {
    simulation.step()
    if simulation.events.has(:crashed(:collector(0))) { wiped.extend(unsaved) }
    unsaved = simulation.circles[0].collectors[0].memory.inbox.keys()
  }

  verdicts = audited(setup).verdicts()
  expect not wiped.is_empty() and wiped.all(position => verdicts[position] == :lost)
}

test "every node crashes about as often as it's told to, and for 1 to `downtime` ticks" {
  setup = Setup { ..calm, ticks: 2500, crash: 10.0, downtime: 4 }
  var simulation = Simulation(setup), since = Map<Node, Int>(), outages = Map<Node, List<Int>>()
  for now in 0..setup.ticks {
    simulation.step()
    for event in simulation.events {
      if event is :crashed(node) { since[node] = now }
      if event is :restarted(node) {
        crashed = since.swap_remove(node) else panic("only a node that's down restarts")
        outages.get_or_insert(node, []).push(now - crashed)
      }
    }
  }

  // A node is up for 10 ticks and down for 2.5 on average, so it has about 200 outages.
  expect outages.size == 6
  for _, lengths in outages {
    expect 165 < lengths.size < 235 and Set.of(lengths) == Set.of([1, 2, 3, 4])
  }

  expect simulation.crashes == outages.values().sum(lengths => lengths.size) + since.size
}

test "a seed always gives the same run, and another seed gives another" {
  setup = Setup { ..calm, faults: storm, crash: 2.0 }
  first = audited(setup)
  expect first.crashes > 0 and first.verdicts().has(:lost)
  expect audited(setup).verdicts() == first.verdicts()
  expect audited(Setup { ..setup, seed: 2 }).verdicts() != first.verdicts()
}

test "the seed decides the network's faults and the crashes, each by itself" {
  setup = each(Setup { ..calm, faults: storm }, Setup { ..calm, crash: 5.0 })
  expect audited(setup).network.traffic != audited(Setup { ..setup, seed: 2 }).network.traffic
}

test "the events tell of each push and each loss, and of no others" (seed: u64) {
  var simulation = Simulation(Setup { ..calm, faults: storm, crash: 2.0, seed })
  while not simulation.is_over() {
    earlier = simulation.circles
    simulation.step()
    for meter, circle in simulation.circles {
      before = earlier[meter].meter
      is_pushed = before.buffer.size == 3 and circle.meter.next > before.next
      expect simulation.events.filter(event => event is :pushed_out(of, _) and of == meter)
        == if is_pushed { [Event.pushed_out(meter, position: before.oldest)] } else { [] }

      // A collector may also be told of a loss by a peer, which isn't a declaration.
      for seat, collector in circle.collectors {
        by = Node.collector((meter + seat) % 3)
        for position in 0..circle.meter.next {
          is_new = collector.disk.fates.get(position) is some(:lost)
            and not earlier[meter].collectors[seat].disk.fates.has(position)
          told = Packet.gossip(sender: 1 - seat, to: seat, gossip: :share(position, :lost))
          expect simulation.events.has(:declared_lost(by, meter, position))
            == (is_new and not simulation.events.has(:packet(meter, told, :arrived)))
        }
      }
    }
  }
}

// Whether it has a copy from the meter itself, in memory or on its disk.
fn Collector.has_own_copy(self, position: Position) -> Bool {
  @memory.inbox.has(position)
    or @disk.fates.get(position) is some(:stored(_, heard_by)) and heard_by == @seat
}

test "a copy that's said to arrive is kept or already stored, and no other is kept" (seed: u64) {
  var simulation =
    Simulation(Setup { ..calm, site: ring(meters: 1), faults: storm, crash: 2.0, seed })
  while not simulation.is_over() {
    earlier = simulation.circles[0]
    simulation.step()
    circle = simulation.circles[0]
    var arrived = Set<(Seat, Position)>()
    for event in simulation.events {
      if event is :packet(_, :report(to, :reading(reading)), :arrived) {
        arrived.add((to, usual.counter.position(reading.stamp)))
      }
    }

    for seat, collector in circle.collectors {
      for position in 0..circle.meter.next {
        if arrived.has((seat, position)) {
          expect collector.has_own_copy(position) or circle.verdict(position) is :delivered(_)
        } else if collector.has_own_copy(position) {
          expect earlier.collectors[seat].has_own_copy(position)
        }
      }
    }
  }
}

test "each meter's stragglers are held back for up to its own laps" {
  // A lap takes 4 ticks for one meter, and 12 for the other, even if they read on every tick.
  bookings = List.filled_by(each(0, calm.ticks), tick => Tick(tick))
  meters = [1, 3].map(size => SiteMeter {
    design: Design { ..usual, counter: Counter { size } },
    heard_by: [0, 1],
    bookings,
  })

  faults = Faults { stragglers: 100.0, straggler_laps: 2 }
  var simulation = Simulation(Setup { ..calm, site: Site { meters, collector_count: 2 }, faults })
  var ages = List.filled(2, Map<Int, Int>())
  for _ in 0..calm.ticks {
    simulation.step()
    for meter, circle in simulation.circles {
      for id, _ in circle.in_flight { ages[meter].increment(id) }
    }
  }

  expect ages.map(of_meter => of_meter.values().max()) == [some(1 + 8), some(1 + 24)]
}

test "a packet is let go once its last copy has arrived" {
  var simulation = audited(Setup { ..calm, faults: storm, crash: 2.0 })
  for _ in 0..50 { simulation.step() }

  // The network is mended, so all that's left is what was sent on the last tick.
  earlier = simulation.circles
  simulation.step()
  for meter, circle in simulation.circles {
    expect circle.in_flight.keys().all(id => id >= earlier[meter].sent)
  }
}

test "a node neither hears nor speaks between its crash and its restart" (seed: u64) {
  setup = Setup { ..calm, faults: Faults { loss: 50.0 }, crash: 5.0, seed }
  var simulation = Simulation(setup), down = Set<Node>()
  while not simulation.is_over() {
    simulation.step()
    for event in simulation.events {
      match event {
        :crashed(node) => down.add(node)
        :restarted(node) => { _ = down.swap_remove(node) }
        :took(meter, _, _) => expect not down.has(:meter(meter))
        :packet(meter, packet, outcome) => {
          // A packet is dropped on the tick that it's sent.
          (sender, receiver) = setup.site.route(meter, packet)
          if outcome == :dropped {
            expect not down.has(sender)
          } else {
            expect down.has(receiver) == (outcome == :receiver_down)
          }
        }
        else => {}
      }
    }

    // The events alone are enough to tell who's down.
    expect down == Set.of(simulation.down.keys())
  }
}

type Quarters = Int where 0 <= it <= 4

data Shape { overlap: Few, others: Quarters, wrap: Few, capacity: Few, interval: Few, round: Few }
data Weather { loss: Quarters, repeat: Quarters, stragglers: Quarters, crash: Quarters, delay: Few }

test "the rules hold and all is settled in any weather" (
  shape: Shape,
  weather: Weather,
  seed: u64,
) {
  design = Design {
    counter: Counter { size: shape.wrap },
    capacity: shape.capacity,
    interval: shape.interval,
  }

  _ = audited(Setup {
    site: ring(2, shape.overlap + shape.others, shape.overlap, design),
    round: shape.round,
    ticks: 60,
    faults: Faults {
      loss: F64(weather.loss * 25),
      repeat: F64(weather.repeat * 25),
      delay: weather.delay,
      stragglers: F64(weather.stragglers * 25),
      straggler_laps: 40.ceil_div(design.lap_ticks()),
    },
    crash: F64(weather.crash * 5),
    downtime: 15,
    seed,
  })
}

// Any site with three meters and three collectors, where incidents often overlap, touch, begin on
// the first tick or outlast the run. Bookings are often side by side, repeated, in an outage or
// after the run's 50 ticks.
type Third = Int where 0 <= it <= 2
type Start = Int where 0 <= it <= 11
type Booked = Int where 0 <= it <= 55

data Build { first: Third, others: (Third, Third), wrap: Few, capacity: Few, interval: Few }
data Pick { is_meter: Bool, index: Third }
data Outage { node: Pick, start: Start, length: Few }
data Cut { node: Pick, collector: Third, is_reversed: Bool, start: Start, length: Few }
data Booking { meter: Third, tick: Booked }
data Plan { builds: [Build; 3], outages: List<Outage>, cuts: List<Cut>, bookings: List<Booking> }

fn Pick.node(self) -> Node {
  if @is_meter { :meter(@index) } else { :collector(@index) }
}

fn Build.site_meter(self) -> SiteMeter {
  SiteMeter {
    design: Design { counter: Counter { size: @wrap }, capacity: @capacity, interval: @interval },
    heard_by: Set.of([Size(@first), Size(@others.0), Size(@others.1)]).keys(),
  }
}

fn Cut.link(self) -> Target {
  (a, b) = (@node.node(), Node.collector(@collector))
  if @is_reversed { :link(b, a) } else { :link(a, b) }
}

fn incident(target: Target, start: Start, length: Few) -> Incident {
  Incident { target, from: 5 * start, to: 5 * (start + length) }
}

fn Plan.setup(self, is_stormy: Bool, seed: u64) -> Setup {
  incidents = @outages.map(it => incident(:node(it.node.node()), it.start, it.length))
    + @cuts.map(cut => incident(cut.link(), cut.start, cut.length))
  var site = Site {
    meters: @builds.map(build => build.site_meter()),
    collector_count: 3,
    incidents,
  }

  for booking in @bookings { site.meters[booking.meter].bookings.push(booking.tick) }
  setup = Setup { ..calm, site, ticks: 50, downtime: 8, seed }
  if is_stormy { Setup { ..setup, faults: storm, crash: 5.0 } } else { setup }
}

fn Setup.plans(self, target: Target, now: Int) -> Bool {
  now < @ticks and @site.incidents.any(it => it.target == target and it.from <= now < it.to)
}

fn Setup.cuts(self, meter: Size, packet: Packet, now: Int) -> Bool {
  (a, b) = @site.route(meter, packet)
  @plans(:link(a, b), now) or @plans(:link(b, a), now)
}

test "the rules hold and all is settled on any site" (plan: Plan, is_stormy: Bool, seed: u64) {
  _ = audited(plan.setup(is_stormy, seed))
}

test "the same goes for a site with no bookings" (plan: Plan, is_stormy: Bool, seed: u64) {
  _ = audited(Plan { ..plan, bookings: [] }.setup(is_stormy, seed))
}

test "a node is down in its outages and its random crashes, and at no other time" (
  plan: Plan,
  is_stormy: Bool,
  seed: u64,
) {
  setup = plan.setup(is_stormy, seed)
  var simulation = Simulation(setup), down = Set<Node>(), crashes = 0
  var unplanned = Simulation(Setup { ..setup, site: Site { ..setup.site, incidents: [] } })
  for now in 0..setup.ticks + 5 {
    simulation.step()
    unplanned.step()
    for node in [0, 1, 2].flat_map(index => [Node.meter(index), Node.collector(index)]) {
      is_down = setup.plans(:node(node), now) or not unplanned.is_up(node)
      expect simulation.is_up(node) != is_down
      expect simulation.events.count(event => event == :crashed(node))
        == if is_down and not down.has(node) { 1 } else { 0 }
      expect simulation.events.has(:restarted(node)) == (down.has(node) and not is_down)
      if is_down and not down.has(node) { crashes += 1 }
      if is_down { down.add(node) } else { _ = down.swap_remove(node) }
    }

    for meter, circle in simulation.circles {
      if down.has(:meter(meter)) { expect not simulation.taken_at[meter].has(now) }
      for seat, collector in setup.site.meters[meter].heard_by {
        if down.has(:collector(collector)) { expect circle.collectors[seat].memory == Memory {} }
      }
    }
  }

  expect simulation.crashes == crashes
}

test "a packet is cut exactly if its link is cut when it's sent, and then it's gone" (
  plan: Plan,
  is_stormy: Bool,
  seed: u64,
) {
  setup = plan.setup(is_stormy, seed)
  var simulation = Simulation(setup), dropped = 0
  for now in 0..setup.ticks + 5 {
    sent = simulation.circles.map(circle => circle.sent)
    simulation.step()
    for event in simulation.events {
      :packet(meter, packet, outcome) = event else continue
      if outcome is not (:link_cut | :dropped) { continue }
      expect setup.cuts(meter, packet, now) == (outcome == :link_cut)
      dropped += 1
    }

    // Only a packet that's in flight can ever be delivered.
    for meter, circle in simulation.circles {
      for id, packet in circle.in_flight {
        if id >= sent[meter] { expect not setup.cuts(meter, packet, now) }
      }
    }
  }

  expect simulation.network.traffic.dropped == dropped
  expect simulation.network.traffic.sent == simulation.circles.sum(circle => circle.sent)
}

test "a meter that's up takes one reading if any has fallen due, and otherwise none" (
  plan: Plan,
  is_stormy: Bool,
  seed: u64,
) {
  setup = plan.setup(is_stormy, seed)
  var simulation = Simulation(setup), is_owed = [true; 3], taken = List.filled(3, List<Tick>())
  for now in 0..setup.ticks + 10 {
    simulation.step()
    for meter, site_meter in setup.site.meters {
      if site_meter.bookings.has(now) or taken[meter].last() == now - site_meter.design.interval {
        is_owed[meter] = true
      }

      if is_owed[meter] and now < setup.ticks and simulation.is_up(:meter(meter)) {
        is_owed[meter] = false
        taken[meter].push(now)
      }

      expect simulation.circles[meter].meter.next == taken[meter].size
    }
  }

  expect simulation.taken_at == taken
}

test "a copy expires just as its reading would be pushed out, or sooner if the meter goes down" (
  plan: Plan,
  seed: u64,
) {
  setup = Setup { ..plan.setup(is_stormy: false, seed), faults: storm }
  var simulation = Simulation(setup), copies = List<(Size, Reading)>()
  for _ in 0..setup.ticks {
    simulation.step()
    for event in simulation.events {
      if event is :packet(meter, :report(_, :reading(reading)), _) { copies.push((meter, reading)) }
    }
  }

  for (meter, reading) in copies {
    design = setup.site.meters[meter].design
    position = design.counter.position(reading.stamp)
    pushed_at = simulation.taken_at[meter].get(position + design.capacity) else continue
    expect reading.has_expired(pushed_at)
    if not setup.site.incidents.any(it => it.target == :node(:meter(meter))) {
      expect not reading.has_expired(pushed_at - 1)
    }
  }
}

test "bookings that add no reading change nothing, not even an expiry" (seed: u64) {
  setup = Setup { ..calm, ticks: 41, faults: storm, seed }
  var site = setup.site
  site.meters[0].bookings = [41, 42]
  site.meters[1].bookings = [8, 8]
  site.meters[2].bookings = [0, 40]
  var plain = Simulation(setup), booked = Simulation(Setup { ..setup, site })
  while not plain.is_over() {
    plain.step()
    booked.step()
    expect booked.events == plain.events
  }
}
