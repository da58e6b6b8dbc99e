// Follows a site's incidents through a run. A tick costs only the incidents that begin on it.
import ./ranges { Tick }
import ./site { Incident, Node, Target }

pub spec fn is_planned(incidents: [Incident], target: Target, tick: Int) -> Bool {
  any incident in incidents {
    incident.target == target and incident.from <= tick < incident.to
  }
}

pub type Schedule {
  pub readonly incidents: List<Incident>,  // In the order that they begin.
  begun: Size = 0,
  ends: Map<Target, Tick> = Map(),  // The latest end of each target's incidents that have begun.
  pub readonly now: Int = -1,       // It starts just before the first tick.
}
  claim every i in 0..@incidents.size {
    every j in i..@incidents.size { @incidents[i].from <= @incidents[j].from }
  }

  claim @begun <= @incidents.size
  claim every at, incident in @incidents { (at < @begun) == (incident.from <= @now) }
  claim every incident in @incidents[..@begun] {
    @ends.get(incident.target) is some(end) and incident.to <= end
  }

  claim every target, end in @ends {
    any incident in @incidents[..@begun] { incident.target == target and incident.to == end }
  }

pub fn Schedule.new(incidents: [Incident]) -> Schedule {
  claim is_permutation(result.incidents, incidents)

  Schedule { incidents: incidents.sorted_by(incident => incident.from) }
}

pub fn Schedule.advance_to(edit self, now: Tick) {
  require now >= @now
  claim @now == now and @incidents == old @incidents

  while @incidents.get(@begun) is some(incident) and incident.from <= now {
    @ends[incident.target] = max(incident.to, @ends.get(incident.target) else 0)
    @begun += 1
  }

  @now = now
}

// Whether any incident has begun, without which nothing is held down or cut. Most runs have none,
// so asking this first saves a lookup for every node and packet on every tick.
pub fn Schedule.has_begun(self) -> Bool { @begun > 0 }

pub fn Schedule.holds_down(self, node: Node) -> Bool { @affects(:node(node)) }

pub fn Schedule.cuts(self, a: Node, b: Node) -> Bool {
  @affects(:link(a, b)) or @affects(:link(b, a))
}

fn Schedule.affects(self, target: Target) -> Bool {
  claim result == is_planned(@incidents, target, @now)

  @has_begun() and @ends.get(target) is some(end) and @now < end
}
