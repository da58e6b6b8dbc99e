// How readings are numbered, and how trips around the counter are told apart.
//
// A meter counts its laps, and every number that it sends or is sent comes with its lap. The two
// together give a position, which never repeats, and nodes only ever compare positions.

import ./ranges { CounterSize }

// How many readings the meter took before this one.
pub type Position = Size

// A reading's number, as it's sent between a meter and a collector.
pub data Stamp { lap: Size, number: Size }

pub Stamp is Shown {
  fn text(self) -> Text { "{@lap}:{@number}" }
}

// A counter that runs from 0 to `size - 1`, and then wraps back to 0.
pub data Counter { size: CounterSize }

pub fn Counter.stamp(self, position: Position) -> Stamp {
  claim result.number < @size
  claim @position_of(result) == position

  Stamp { lap: position / @size, number: position % @size }
}

pub fn Counter.position(self, stamp: Stamp) -> Position {
  claim result == @position_of(stamp)

  stamp.lap * @size + stamp.number
}

pub spec fn Counter.position_of(self, stamp: Stamp) -> Int { stamp.lap * @size + stamp.number }

// Whatever their numbers, a reading from an earlier lap comes before one from a later lap.
pub proof fn laps_never_overlap(counter: Counter, earlier: Stamp, later: Stamp) {
  require earlier.number < counter.size, earlier.lap < later.lap
  claim counter.position_of(earlier) < counter.position_of(later)
}
