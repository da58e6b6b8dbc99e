// What a collector has on its disk about one meter. It survives a crash, and it only grows.
import ./counter { Position }
import ./messages { Fate, Span, is_in_gap }

pub type Ledger {
  pub readonly fates: Map<Position, Fate> = Map(),
  pub readonly settled: Position = 0,  // The first position with no fate.
  pub readonly floor: Position = 0,    // The meter is known to hold nothing before this.
}
  claim every position in 0..@settled { @fates.has(position) }
  claim not @fates.has(@settled)

pub fn Ledger.new() -> Ledger { Ledger {} }

// Writes a reading's fate, unless it has one already.
pub fn Ledger.record(edit self, position: Position, fate: Fate) {
  claim @fates.get(position) == some((old @fates).get(position) else fate)
  claim every other: Position {
    other == position or @fates.get(other) == (old @fates).get(other)
  }

  claim @floor == old @floor and @settled >= old @settled

  if @fates.has(position) { return }
  @fates[position] = fate
  while @fates.has(@settled) {
    decreases @fates.keys().count(known => known >= @settled)

    @settled += 1
  }
}

pub fn Ledger.raise_floor(edit self, floor: Position) { @floor = max(@floor, floor) }

pub spec fn Ledger.lacks(self, span: Span) -> Bool {
  every position in span.first..span.before { not @fates.has(position) }
}

// Returns the runs of positions in this span that have no fate, in order.
pub fn Ledger.gaps(self, span: Span) -> List<Span> {
  claim every gap in result { @lacks(gap) }
  claim every position in span.first..span.before {
    @fates.has(position) or is_in_gap(result, position)
  }

  var gaps = List<Span>(), position = span.first
  while position < span.before {
    first = position
    while position < span.before and not @fates.has(position) { position += 1 }
    if position > first { gaps.push(Span { first, before: position }) } else { position += 1 }
  }

  gaps
}
