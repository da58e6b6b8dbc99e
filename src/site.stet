// Which meters and collectors there are, who hears whom, and what is planned to happen.
import ./circle { Packet }
import ./messages { Seat }
import ./meter { Design }
import ./ranges { Count, Tick }

// Meters and collectors are each numbered from 0.
pub type Node = meter(Size) | collector(Size)

// A meter as its site describes it. The `Meter` in a run is made from this.
pub data SiteMeter {
  design: Design,
  heard_by: List<Size>,       // Its collectors, by seat.
  bookings: List<Tick> = [],  // The ticks on which it has to read, in any order.
}

// A link's ends can be in either order.
pub type Target = node(Node) | link(Node, Node)

// The target is out of action from the tick `from` until just before `to`.
pub data Incident { target: Target, from: Tick, to: Tick }

pub data Site {
  meters: List<SiteMeter>,
  collector_count: Size,           // This includes those that hear no meter.
  names: Map<Node, Text> = Map(),  // A ring has none, and its nodes go by their numbers.
  incidents: List<Incident> = [],  // In any order.
}

// The collectors stand in a ring, and each meter is heard by a run that starts one further along.
pub fn Site.ring(meters: Count, collectors: Count, overlap: Count, design: Design) -> Site {
  require overlap <= collectors

  Site {
    meters: List.filled_by(meters, meter => SiteMeter {
      design,
      heard_by: List.filled_by(overlap, seat => Size((meter + seat) % collectors)),
    }),
    collector_count: collectors,
  }
}

pub fn Site.name(self, node: Node) -> Text {
  @names.get(node) else match node {
    :meter(index) => "m{index}"
    :collector(index) => "c{index}"
  }
}

pub fn Site.collector_at(self, meter: Size, seat: Seat) -> Node {
  :collector(@meters[meter].heard_by[seat])
}

// Returns who sent one of this meter's packets, and who it's for.
pub fn Site.route(self, meter: Size, packet: Packet) -> (Node, Node) {
  match packet {
    :report(to, _) => (:meter(meter), @collector_at(meter, to))
    :request(sender, _) => (@collector_at(meter, sender), :meter(meter))
    :gossip(sender, to, _) => (@collector_at(meter, sender), @collector_at(meter, to))
  }
}

// Returns the meters that each collector hears, with its seat at each. One that hears none is left
// out.
pub fn Site.seats(self) -> Map<Size, List<(Size, Seat)>> {
  var seats = Map<Size, List<(Size, Seat)>>()
  for meter, site_meter in @meters {
    for seat, collector in site_meter.heard_by {
      seats.get_or_insert(collector, []).push((meter, seat))
    }
  }

  seats
}
