// The rules that a collector follows. It keeps one of these for each meter that it hears.
//
// What the meter sends waits in memory until the collector's next round. A round writes to the disk
// first and speaks afterward, so nothing that a collector says can be undone by a crash.
//
// A reading is declared lost only when every collector that hears the meter has given it up. One
// that's down or cut off may have the only copy, so the others wait for it, however long it takes.
import ./counter { Counter, Position }
import ./ledger { Ledger }
import ./messages { Gossip, Reading, Report, Request, Seat, Span, Summary, Value, is_in_gap }
import ./ranges { Tick }

// How many positions a round asks its peers about, or declares lost. The rest wait their turn,
// which keeps rounds cheap and messages small after a long outage. What's asked of the meter can't
// wait, since its buffer moves on.
const window = 256

// All that a crash wipes.
pub data Memory {
  inbox: Map<Position, Value> = Map(),  // Heard from the meter, and not yet on the disk.
  oldest: Position = 0,  // The meter's buffer is known to have moved on at least this far.
  next: Position = 0,  // The meter is known to have taken this many readings.
  summaries: Map<Seat, Summary> = Map(),  // The last to arrive from each peer.
}

pub type Collector {
  pub readonly counter: Counter,
  pub readonly seat: Seat,
  pub readonly seats: Size,  // How many collectors hear the meter, including this one.
  pub readonly disk: Ledger = Ledger(),
  pub readonly memory: Memory = Memory {},
}
  claim every position, _ in @memory.inbox { position >= @disk.floor }

// What a round declared lost, and what it has to say to the meter and to every peer.
pub data Round { losses: List<Position>, requests: List<Request>, summary: Summary }

// Whether its disk has a copy that it got from the meter itself. Every copy starts as one of these.
pub spec fn Collector.heard(self, position: Position) -> Bool {
  @disk.fates.get(position) is some(:stored(_, heard_by)) and heard_by == @seat
}

// Whether it never got this reading from the meter, and never will.
pub spec fn Collector.gave_up(self, position: Position) -> Bool {
  position < @disk.floor and not @heard(position)
}

// Whether a summary that it sent at some time is still true.
pub spec fn Collector.stands_by(self, summary: Summary) -> Bool {
  summary.floor <= @disk.floor and every position: Position {
    if summary.gives_up(position) { @gave_up(position) }
  }
}

// Whether it could get from `earlier` to here without going back on anything that it said.
pub spec fn Collector.follows(self, earlier: Collector) -> Bool {
  @counter == earlier.counter
    and @seat == earlier.seat
    and @seats == earlier.seats
    and @disk.floor >= earlier.disk.floor
    and @disk.settled >= earlier.disk.settled
    and (every position, fate in earlier.disk.fates { @disk.fates.get(position) == fate })
    and every position: Position {
      if earlier.gave_up(position) { @gave_up(position) }
    }
}

// Whether it still knows all that it knew then, as it does unless it has crashed.
pub spec fn Collector.remembers(self, earlier: Collector) -> Bool {
  @memory.oldest >= earlier.memory.oldest
    and @memory.next >= earlier.memory.next
    and @disk.settled >= earlier.disk.settled
    and (every position, _ in earlier.disk.fates { @disk.fates.has(position) })
    and every position, _ in earlier.memory.inbox {
      @memory.inbox.has(position) or @disk.fates.has(position)
    }
}

pub spec fn Collector.has_peers_word(self, position: Position) -> Bool {
  every peer in 0..@seats {
    peer == @seat or @memory.summaries.get(peer) is some(summary) and summary.gives_up(position)
  }
}

// Whether it knows that this reading was taken, has no fate for it, and has it within the `window`
// that its peers are asked about.
pub spec fn Collector.wants_shared(self, position: Position) -> Bool {
  not @disk.fates.has(position) and position < min(@memory.next, @disk.settled + window)
}

// Whether it knows that this reading was taken, has no fate for it, and doesn't know it to have
// left the buffer. The meter is asked for all of these, even beyond the `window`.
pub spec fn Collector.wants_resent(self, position: Position) -> Bool {
  not @disk.fates.has(position) and @disk.floor <= position < @memory.next
}

pub spec fn Collector.is_summed_up_by(self, summary: Summary) -> Bool {
  summary.floor == @disk.floor and every position: Position {
    if @wants_shared(position) { is_in_gap(summary.gaps, position) }
  }
}

// Whether it has a fate for each reading that it and its peers had all given up by `earlier`,
// within the `window`.
pub spec fn Collector.has_declared_losses(self, earlier: Collector) -> Bool {
  every position in 0..min(earlier.memory.oldest, earlier.disk.settled + window) {
    if earlier.has_peers_word(position) { @disk.fates.has(position) }
  }
}

pub fn Collector.new(counter: Counter, seat: Seat, seats: Size) -> Collector {
  Collector { counter, seat, seats }
}

pub fn Collector.crash(edit self) { @memory = Memory {} }

pub fn Collector.hear_meter(edit self, report: Report, now: Tick) {
  match report {
    :holding(oldest, next) => @learn_range(@counter.position(oldest), @counter.position(next))
    :reading(reading) => {
      position = @counter.position(reading.stamp)
      @learn_range(0, position + 1)

      // Below its floor, this collector may have told its peers that it has no copy, and they may
      // have declared the reading lost on its word.
      if position >= @disk.floor and not reading.has_expired(now) {
        @memory.inbox[position] = reading.value
      }
    }
  }
}

pub spec fn has_share(replies: [Gossip], position: Int) -> Bool {
  any gossip in replies { gossip is :share(shared, _) and shared == position }
}

// Returns the replies to that peer. A fate that's shared goes straight to the disk.
pub fn Collector.hear_peer(edit self, peer: Seat, gossip: Gossip) -> List<Gossip> {
  match gossip {
    :summary(summary) => {
      @learn_range(summary.floor, summary.next)
      @memory.summaries[peer] = summary
      @shares(summary.gaps)
    }
    :share(position, fate) => {
      @disk.record(position, fate)
      []
    }
  }
}

// Returns all that the disk has for a peer's gaps.
fn Collector.shares(self, gaps: [Span]) -> List<Gossip> {
  claim every gossip in result {
    gossip is :share(position, fate) and @disk.fates.get(position) == fate
  }

  claim every position, _ in @disk.fates {
    if is_in_gap(gaps, position) { has_share(result, position) }
  }

  var shares = List<Gossip>()
  for at, gap in gaps {
    for position in gap.first..gap.before {
      invariant every known, _ in @disk.fates {
        if is_in_gap(gaps[..at], known) or gap.first <= known < position {
          has_share(shares, known)
        }
      }

      if @disk.fates.get(position) is some(fate) { shares.push(:share(position, fate)) }
    }
  }

  shares
}

fn Collector.learn_range(edit self, oldest: Position, next: Position) {
  @memory.oldest = max(@memory.oldest, oldest)
  @memory.next = max(@memory.next, next)
}

pub fn Collector.run_round(edit self) -> Round {
  claim @follows(old self) and @stands_by(result.summary)
  claim @disk.floor == max(old @disk.floor, old @memory.oldest)
  claim every position, _ in old @memory.inbox {
    (old @disk.fates).has(position) or @heard(position)
  }

  claim @memory.inbox.is_empty() and @memory.oldest == old @memory.oldest
  claim identical(@memory.summaries, old @memory.summaries) and @memory.next == old @memory.next

  // A new fate is a reading from the inbox, or a loss that every collector has agreed to.
  claim every position, fate in @disk.fates {
    (old @disk.fates).get(position) == fate or match fate {
      :stored(value, heard_by) => heard_by == @seat and (old @memory.inbox).get(position) == value
      :lost => position < @disk.floor and @has_peers_word(position)
    }
  }

  claim every request in result.requests {
    if request is :acknowledge(before) { @counter.position_of(before) == @disk.settled }
  }

  // No loss that they've all agreed to is left pending.
  claim @has_declared_losses(old self)

  // It acknowledges, tells its peers of each gap, and asks the meter for each that it may hold.
  claim result.requests.first() is some(:acknowledge(_)) and @is_summed_up_by(result.summary)
  claim every position: Position {
    if @wants_resent(position) {
      any request in result.requests { request.asks_for(@counter, position) }
    }
  }

  @save()
  losses = @find_losses()
  spec saved = self
  for at, position in losses {
    invariant every done in losses[..at] { @disk.fates.has(done) }
    invariant every known, _ in saved.disk.fates { @disk.fates.has(known) }

    @disk.record(position, :lost)
  }

  Round { losses, requests: @requests(), summary: @summary() }
}

fn Collector.save(edit self) {
  claim @follows(old self)
  claim every position, _ in old @memory.inbox {
    (old @disk.fates).has(position) or @heard(position)
  }

  claim every position, fate in @disk.fates {
    (old @disk.fates).get(position) == fate
      or fate is :stored(value, heard_by)
        and heard_by == @seat
        and (old @memory.inbox).get(position) == value
  }

  for position, value in @memory.inbox { @disk.record(position, :stored(value, heard_by: @seat)) }

  @memory.inbox.clear()
  @disk.raise_floor(@memory.oldest)
  @disk.prune_edges()
}

// Returns the readings that this collector and all of its peers have given up.
fn Collector.find_losses(self) -> List<Position> {
  claim every position in result { position < @disk.floor and @has_peers_word(position) }
  claim every position in 0..min(@disk.floor, @disk.settled + window) {
    if @has_peers_word(position) { @disk.fates.has(position) or result.has(position) }
  }

  var losses = List<Position>()
  for position in @disk.settled..min(@disk.floor, @disk.settled + window) {
    if not @disk.fates.has(position) and @peers_gave_up(position) { losses.push(position) }
  }

  losses
}

fn Collector.peers_gave_up(self, position: Position) -> Bool {
  claim result == @has_peers_word(position)

  for peer in 0..@seats {
    if peer == @seat { continue }
    summary = @memory.summaries.get(peer) else return false
    if not summary.gives_up(position) { return false }
  }

  true
}

fn Collector.summary(self) -> Summary {
  span = Span { first: @disk.settled, before: min(@memory.next, @disk.settled + window) }
  Summary { floor: @disk.floor, next: @memory.next, gaps: @disk.gaps(span) }
}

// Acknowledges all that's settled, and asks again for the gaps that the meter may still hold.
fn Collector.requests(self) -> List<Request> {
  claim result.first() is some(:acknowledge(_)) and every request in result {
    if request is :acknowledge(before) { @counter.position_of(before) == @disk.settled }
  }

  claim every position: Position {
    if @wants_resent(position) {
      any request in result { request.asks_for(@counter, position) }
    }
  }

  var requests: List<Request> = [:acknowledge(before: @counter.stamp(@disk.settled))]
  for gap in @disk.open_gaps(@memory.next) {
    requests.push(:resend(first: @counter.stamp(gap.first), before: @counter.stamp(gap.before)))
  }

  requests
}
