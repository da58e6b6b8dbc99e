// The rules that a collector follows. It keeps one of these for each meter that it hears.
//
// What the meter sends waits in memory until the collector's next round. A round writes to the disk
// first and speaks afterward, so nothing that a collector says can be undone by a crash.
//
// A reading is declared lost only when every collector that hears the meter has given it up. One
// that's down or cut off may have the only copy, so the others wait for it, however long it takes.
import ./counter { Counter, Position }
import ./ledger { Ledger }
import ./messages { Gossip, Reading, Report, Request, Seat, Span, Summary, Tick, Value }

// How many positions a round looks at for gaps. The rest wait their turn, which keeps rounds cheap
// and messages small after a long outage.
const window = 256

// All that a crash wipes.
pub data Memory {
  inbox: Map<Position, Value> = Map(),  // Heard from the meter, and not yet on the disk.
  oldest: Position = 0,  // The meter's buffer is known to have moved on at least this far.
  next: Position = 0,  // The meter is known to have taken this many readings.
  summaries: Map<Seat, Summary> = Map(),  // The last to arrive from each peer.
}

pub type Collector {
  pub readonly counter: Counter,
  pub readonly seat: Seat,
  pub readonly seats: Size,  // How many collectors hear the meter, including this one.
  pub readonly disk: Ledger = Ledger(),
  pub readonly memory: Memory = Memory {},
}

// What a round declared lost, and what it has to say to the meter and to every peer.
pub data Round { losses: List<Position>, requests: List<Request>, summary: Summary }

pub fn Collector.new(counter: Counter, seat: Seat, seats: Size) -> Collector {
  Collector { counter, seat, seats }
}

pub fn Collector.crash(edit self) { @memory = Memory {} }

pub fn Collector.hear_meter(edit self, report: Report, now: Tick) {
  match report {
    :holding(oldest, next) => @learn_range(@counter.position(oldest), @counter.position(next))
    :reading(reading) => {
      position = @counter.position(reading.stamp)
      @learn_range(0, position + 1)

      // Below its floor, this collector may have told its peers that it has no copy, and they may
      // have declared the reading lost on its word.
      if position >= @disk.floor and not has_expired(reading, now) {
        @memory.inbox[position] = reading.value
      }
    }
  }
}

fn has_expired(reading: Reading, now: Tick) -> Bool {
  reading.expires is some(expires) and expires <= now
}

// Returns the replies to that peer. A fate that's shared goes straight to the disk.
pub fn Collector.hear_peer(edit self, peer: Seat, gossip: Gossip) -> List<Gossip> {
  match gossip {
    :summary(summary) => {
      @learn_range(summary.floor, summary.next)
      @memory.summaries[peer] = summary
      @shares(summary.gaps)
    }
    :share(position, fate) => {
      @disk.record(position, fate)
      []
    }
  }
}

// Returns all that the disk has for a peer's gaps.
fn Collector.shares(self, gaps: [Span]) -> List<Gossip> {
  var shares = List<Gossip>()
  for gap in gaps {
    for position in gap.first..gap.before {
      if @disk.fates.get(position) is some(fate) { shares.push(:share(position, fate)) }
    }
  }

  shares
}

fn Collector.learn_range(edit self, oldest: Position, next: Position) {
  @memory.oldest = max(@memory.oldest, oldest)
  @memory.next = max(@memory.next, next)
}

pub fn Collector.run_round(edit self) -> Round {
  @save()
  losses = @find_losses()
  for position in losses { @disk.record(position, :lost) }
  Round { losses, requests: @requests(), summary: @summary() }
}

fn Collector.save(edit self) {
  for position, value in @memory.inbox { @disk.record(position, :stored(value, heard_by: @seat)) }

  @memory.inbox.clear()
  @disk.raise_floor(@memory.oldest)
}

// Returns the readings that this collector and all of its peers have given up.
fn Collector.find_losses(self) -> List<Position> {
  var losses = List<Position>()
  for position in @disk.settled..min(@disk.floor, @disk.settled + window) {
    if not @disk.fates.has(position) and @peers_gave_up(position) { losses.push(position) }
  }

  losses
}

fn Collector.peers_gave_up(self, position: Position) -> Bool {
  for peer in 0..@seats {
    if peer == @seat { continue }
    summary = @memory.summaries.get(peer) else return false
    if not summary.gives_up(position) { return false }
  }

  true
}

fn Collector.summary(self) -> Summary {
  Summary { floor: @disk.floor, next: @memory.next, gaps: @gaps_from(@disk.settled) }
}

// Acknowledges all that's settled, and asks again for the gaps that the meter may still hold.
fn Collector.requests(self) -> List<Request> {
  var requests: List<Request> = [:acknowledge(before: @counter.stamp(@disk.settled))]
  for gap in @gaps_from(max(@disk.settled, @disk.floor)) {
    requests.push(:resend(first: @counter.stamp(gap.first), before: @counter.stamp(gap.before)))
  }

  requests
}

fn Collector.gaps_from(self, first: Position) -> List<Span> {
  @disk.gaps(Span { first, before: min(@memory.next, first + window) })
}
