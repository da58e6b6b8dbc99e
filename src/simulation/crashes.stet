// Takes nodes down and brings them back, for outages and for random crashes.
part of simulation

// Why a node is down. A random crash that falls in an outage is the cause for as long as it lasts.
type Cause = outage | random_crash(ends: Tick)

fn Simulation.is_up(self, node: Node) -> Bool { not @down.has(node) }

fn Simulation.crash_and_restart_nodes(edit self) {
  claim @kept_outages(@now) and @schedule.now == @now
  claim keeps_clocks_and_readings(@circles, old @circles)

  @schedule.advance_to(@now)
  for meter in 0..@circles.size {
    invariant every done in 0..meter {
      if @setup.has_outage(:meter(done), @now) { @down.has(:meter(done)) }
    }

    @crash_or_restart(:meter(meter))
  }

  for collector in 0..@setup.site.collector_count {
    invariant every done in 0..collector {
      if @setup.has_outage(:collector(done), @now) { @down.has(:collector(done)) }
    }

    @crash_or_restart(:collector(collector))
  }
}

fn Simulation.crash_or_restart(edit self, node: Node) {
  proved require @schedule.now == @now
  claim if @setup.has_outage(node, @now) { @down.has(node) }
  claim every other: Node { other == node or @down.has(other) == (old @down).has(other) }
  claim keeps_clocks_and_readings(@circles, old @circles)

  previous = @down.get(node)
  if @next_cause(node, previous) is some(cause) {
    if previous is none { @crash(node) }
    if previous != cause { @down[node] = cause }
  } else if previous is not none {
    @restart(node)
  }
}

// Decides what holds the node down on this tick, if anything, given what did on the last.
fn Simulation.next_cause(edit self, node: Node, previous: Cause?) -> Cause? {
  // Luck isn't tried during a random crash, or on the tick when it ends. It is tried in an outage,
  // so that a seed has the same random crashes with or without that.
  if previous is some(:random_crash(ends)) {
    if @now < ends { return previous }
  } else if @luck.chance(@setup.crash / 100.0) {
    return :random_crash(ends: @now + 1 + @luck.below(@setup.downtime))
  }

  if @schedule.holds_down(node) { :outage } else { none }
}

fn Simulation.crash(edit self, node: Node) {
  @events.push(:crashed(node))
  @crashes += 1
  if node is :collector(collector) { @wipe_memory(collector) }
}

fn Simulation.restart(edit self, node: Node) {
  @events.push(:restarted(node))
  _ = @down.swap_remove(node)
}

fn Simulation.wipe_memory(edit self, collector: Size) {
  claim keeps_clocks_and_readings(@circles, old @circles)

  seats = @seats.get(collector) else return
  for (meter, seat) in seats { @circles[meter].crash(seat) }
}
