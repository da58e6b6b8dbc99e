// Follows a site's incidents through a run. A tick costs only the incidents that begin on it.
import ./messages { Tick }
import ./site { Incident, Node, Target }

pub type Schedule {
  incidents: List<Incident>,  // In the order that they begin.
  begun: Size = 0,
  ends: Map<Target, Tick> = Map(),  // The latest end of each target's incidents that have begun.
  now: Tick = 0,
}

pub fn Schedule.new(incidents: [Incident]) -> Schedule {
  var schedule = Schedule { incidents: incidents.sorted_by(incident => incident.from) }
  schedule.advance_to(0)
  schedule
}

pub fn Schedule.advance_to(edit self, now: Tick) {
  require now >= @now

  @now = now
  while @incidents.get(@begun) is some(incident) and incident.from <= now {
    @ends[incident.target] = max(incident.to, @ends.get(incident.target) else 0)
    @begun += 1
  }
}

pub fn Schedule.holds_down(self, node: Node) -> Bool { @affects(:node(node)) }

pub fn Schedule.cuts(self, a: Node, b: Node) -> Bool {
  @affects(:link(a, b)) or @affects(:link(b, a))
}

fn Schedule.affects(self, target: Target) -> Bool {
  not @ends.is_empty() and @ends.get(target) is some(end) and @now < end
}
