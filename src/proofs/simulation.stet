// The terms that a simulation's claims use for outages, cuts and bookings. They read the site as it
// was given, and not the schedule or the routes that a run goes by, so one slip can't change both.
part of simulation

spec fn Setup.has_outage(self, node: Node, tick: Int) -> Bool {
  tick < @ticks and is_planned(@site.incidents, :node(node), tick)
}

// Whether every node that has an outage on that tick is down.
spec fn Simulation.kept_outages(self, tick: Int) -> Bool {
  (every meter in 0..@setup.site.meters.size {
    if @setup.has_outage(:meter(meter), tick) { @down.has(:meter(meter)) }
  })
    and every collector in 0..@setup.site.collector_count {
      if @setup.has_outage(:collector(collector), tick) { @down.has(:collector(collector)) }
    }
}

spec fn Setup.has_cut(self, a: Node, b: Node, tick: Int) -> Bool {
  tick < @ticks
    and (is_planned(@site.incidents, :link(a, b), tick)
      or is_planned(@site.incidents, :link(b, a), tick))
}

// Whether this packet of that meter's would go over a cut link, if it were sent on that tick.
spec fn Setup.is_on_cut_link(self, meter: Size, packet: Packet?, tick: Int) -> Bool {
  site_meter = @site.meters.get(meter) else return false
  match packet {
    some(:report(seat, _)) | some(:request(seat, _)) => {
      site_meter.heard_by.get(seat) is some(collector)
        and @has_cut(:meter(meter), :collector(collector), tick)
    }
    some(:gossip(sender, to, _)) => site_meter.heard_by.get(sender) is some(a)
      and site_meter.heard_by.get(to) is some(b)
      and @has_cut(:collector(a), :collector(b), tick)
    none => false
  }
}

// Whether none of a circle's packets, from the id `first` on, is in flight over a cut link.
spec fn Setup.respects_cuts(self, meter: Size, circle: Circle, first: Int, tick: Int) -> Bool {
  every id in first..circle.sent {
    id < 0 or not @is_on_cut_link(meter, circle.in_flight.get(id), tick)
  }
}

// Whether that holds of every circle, from its id in `first` on, and no packet is waiting to be
// given to the network.
spec fn Simulation.kept_cuts(self, first: [Size], tick: Int) -> Bool {
  first.size == @circles.size and every meter, circle in @circles {
    @setup.respects_cuts(meter, circle, first[meter], tick) and @carried[meter] == circle.sent
  }
}

// Whether the meter knows of each booking that's still to come, and will be due by then.
spec fn Setup.is_awaited(self, meter: Size, circle: Circle, now: Int) -> Bool {
  meter < @site.meters.size and every tick in @site.meters[meter].bookings {
    if now <= tick < @ticks {
      circle.meter.timetable.is_booked(tick) and circle.meter.due is some(due) and due <= tick
    }
  }
}

// Whether every meter's clock is right, and no meter is set to sleep through a booking.
pub spec fn Simulation.is_on_time(self) -> Bool {
  every meter, circle in @circles {
    circle.now == @now and @setup.is_awaited(meter, circle, @now)
  }
}

spec fn Setup.has_booking(self, meter: Size, tick: Int) -> Bool {
  tick < @ticks
    and @site.meters.get(meter) is some(site_meter)
    and any booked in site_meter.bookings { booked == tick }
}

// Whether each meter has taken at most one reading since `earlier`, and exactly one if it's up and
// is booked on that tick.
spec fn Simulation.kept_bookings(self, earlier: [Circle], tick: Int) -> Bool {
  earlier.size == @circles.size and every meter, circle in @circles {
    if @setup.has_booking(meter, tick) and not @down.has(:meter(meter)) {
      circle.meter.next == earlier[meter].meter.next + 1
    } else {
      circle.meter.next <= earlier[meter].meter.next + 1
    }
  }
}

// Whether the meter has taken no reading since `earlier`, and has the same ones ahead of it.
spec fn keeps_readings(circle: Circle, earlier: Circle) -> Bool {
  circle.meter.next == earlier.meter.next
    and circle.meter.due == earlier.meter.due
    and circle.meter.timetable == earlier.meter.timetable
}

// Whether that holds of every meter, and no time has passed for any.
spec fn keeps_clocks_and_readings(circles: [Circle], earlier: [Circle]) -> Bool {
  circles.size == earlier.size and every meter, circle in circles {
    circle.now == earlier[meter].now and keeps_readings(circle, earlier[meter])
  }
}

// Whether the meter has taken this tick's reading, if it had to, and is ready for the next tick.
spec fn Simulation.has_measured(self, meter: Size, earlier: Circle) -> Bool {
  circle = @circles.get(meter) else return false
  circle.now == @now
    and @setup.is_awaited(meter, circle, @now + 1)
    and circle.meter.next <= earlier.meter.next + 1
    and if @setup.has_booking(meter, @now) and not @down.has(:meter(meter)) {
      circle.meter.next == earlier.meter.next + 1
    }
}
