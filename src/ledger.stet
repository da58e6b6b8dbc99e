// What a collector has on its disk about one meter. It survives a crash, and it only grows.
//
// There are two ways to list its gaps. Peers have to hear of those below the floor too, but only a
// window at a time, so `gaps` looks at each position of a span. The meter is asked for all that it
// may still hold, which can be a huge buffer, so `open_gaps` goes by an index, `edges`. That index
// is only kept from the floor on.
import ./counter { Position }
import ./messages { Fate, Span, is_in_gap }

pub type Ledger {
  pub readonly fates: Map<Position, Fate> = Map(),
  pub readonly settled: Position = 0,  // The first position with no fate.
  pub readonly floor: Position = 0,    // The meter is known to hold nothing before this.
  // The positions where a gap begins or ends, which is where just one of a position and the one
  // before it has a fate. Any at or before `first_open` are stale, and are ignored.
  edges: Set<Position> = Set(),
}
  claim every position in 0..@settled { @fates.has(position) }
  claim not @fates.has(@settled)
  claim every position: Position {
    if position > @first_open() {
      @edges.has(position) == (@fates.has(position) != @fates.has(position - 1))
    }
  }

pub fn Ledger.new() -> Ledger { Ledger {} }

// Where open gaps can start. Every earlier reading has a fate, or has left the meter's buffer.
fn Ledger.first_open(self) -> Position { max(@settled, @floor) }

// Writes a reading's fate, unless it has one already.
pub fn Ledger.record(edit self, position: Position, fate: Fate) {
  claim @fates.get(position) == some((old @fates).get(position) else fate)
  claim every other: Position {
    other == position or @fates.get(other) == (old @fates).get(other)
  }

  claim @floor == old @floor and @settled >= old @settled

  if @fates.has(position) { return }
  @fates[position] = fate

  // This position now differs from each neighbor that it matched, and matches each that it didn't,
  // so the edges on both its sides flip. At `settled` there's no need, since that's about to move
  // past this position, which leaves both edges stale.
  if position > @settled {
    toggle(edit @edges, position)
    toggle(edit @edges, position + 1)
  }

  while @fates.has(@settled) {
    decreases @fates.keys().count(known => known >= @settled)

    @settled += 1
  }
}

fn toggle(edit edges: Set<Position>, edge: Position) {
  if edges.has(edge) { _ = edges.swap_remove(edge) } else { edges.add(edge) }
}

pub fn Ledger.raise_floor(edit self, floor: Position) { @floor = max(@floor, floor) }

// Forgets the stale edges. That changes no answer, but they would pile up and slow `open_gaps`.
pub fn Ledger.prune_edges(edit self) {
  first_open = @first_open()
  @edges.retain(edge => edge > first_open)
}

pub spec fn Ledger.lacks(self, span: Span) -> Bool {
  every position in span.first..span.before { not @fates.has(position) }
}

// Returns the runs of positions in this span that have no fate, in order. It works on either side
// of the floor, and the time that it takes goes by the span's length.
pub fn Ledger.gaps(self, span: Span) -> List<Span> {
  claim every gap in result { @lacks(gap) }
  claim every position in span.first..span.before {
    @fates.has(position) or is_in_gap(result, position)
  }

  var gaps = List<Span>(), position = span.first
  while position < span.before {
    first = position
    while position < span.before and not @fates.has(position) { position += 1 }
    if position > first { gaps.push(Span { first, before: position }) } else { position += 1 }
  }

  gaps
}

// Returns the gaps from the floor up to `before`, in order. These are open, since the meter may
// still fill them. The time that it takes goes by how many there are, and not by their lengths.
pub fn Ledger.open_gaps(self, before: Position) -> List<Span> {
  claim every position in @floor..before { @fates.has(position) or is_in_gap(result, position) }

  var gaps = List<Span>(), first = @first_open()
  if first >= before { return gaps }
  ends = @edges.keys().filter(edge => first < edge < before).sorted() + [before]
  for at, end in ends {
    invariant first == if at == 0 { @first_open() } else { ends[at - 1] }
    invariant every position in @floor..first { @fates.has(position) or is_in_gap(gaps, position) }

    proof alike_between_edges(self, first, end)
    if not @fates.has(first) { gaps.push(Span { first, before: end }) }
    first = end
  }

  gaps
}

proof fn alike_between_edges(ledger: Ledger, first: Position, end: Position) {
  require first >= ledger.first_open()
  require every position in first + 1..end { not ledger.edges.has(position) }
  claim every position in first..end { ledger.fates.has(position) == ledger.fates.has(first) }
  decreases end

  if end > first + 1 { alike_between_edges(ledger, first, end - 1) }
}
