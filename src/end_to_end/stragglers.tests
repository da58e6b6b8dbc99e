// Copies that are held back until the counter has wrapped.
import /src/audit { Audit }
import /src/main { setup_of }
import /src/simulation { Simulation }

// Counts the copies in this step that reached a collector whose gap has their number, a lap later.
fn Simulation.count_lookalikes(self) -> Int {
  @events.count(event => {
    event is :packet(meter, :report(to, :reading(reading)), :arrived | :expired) and {
      collector = @circles[meter].collectors[to]
      wrap = @circles[meter].meter.design.counter.size
      a_lap_later = (reading.stamp.lap + 1) * wrap + reading.stamp.number
      a_lap_later < collector.memory.next
        and not collector.memory.inbox.has(a_lap_later)
        and not collector.disk.fates.has(a_lap_later)
    }
  })
}

test "stragglers do reach their number's gap a lap later, and never fill it" {
  // With a buffer that's longer than a lap they haven't expired, so only the lap tells them apart.
  buffer = each(4, 100)
  var simulation = Simulation(setup_of("--meters 1 --buffer {buffer} --stragglers 30"))
  var audit = Audit(), lookalikes = 0
  while not simulation.is_over() {
    simulation.step()
    lookalikes += simulation.count_lookalikes()
    audit.check(simulation.circles[0])
  }

  audit.check_end(simulation.circles[0])
  expect lookalikes > 0
}
