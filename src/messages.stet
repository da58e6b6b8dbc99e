// What meters and collectors say to each other. Each message states a fact that stays true, so it
// does no harm for one to arrive late or twice.
import ./counter { Counter, Position, Stamp }
import ./ranges { Tick }

// What a meter measured, in watt-hours.
pub type Value = u32

// A collector's place among those that hear one meter, counting from 0.
pub type Seat = Size

pub type Fate =
  | stored(value: Value, heard_by: Seat)  // heard_by got this copy from the meter itself.
  | lost

// The positions from `first` up to but not including `before`.
pub data Span { first: Position, before: Position }

pub fn Span.has(self, position: Int) -> Bool { @first <= position < @before }

pub data Reading {
  stamp: Stamp,
  value: Value,
  // The earliest tick at which the buffer could push this reading out, or none if it never will.
  expires: Tick?,
}

pub fn Reading.has_expired(self, now: Tick) -> Bool { @expires is some(tick) and tick <= now }

pub spec fn Reading.is_in_time(self, now: Int) -> Bool {
  if @expires is some(tick) { now < tick } else { true }
}

// From a meter to every collector that hears it.
pub type Report =
  | reading(Reading)
  | holding(oldest: Stamp, next: Stamp)  // The buffer has just these, up to but not including next.

// From a collector to a meter.
pub type Request =
  | acknowledge(before: Stamp)  // Every earlier reading is stored or declared lost.
  | resend(first: Stamp, before: Stamp)

pub spec fn Request.asks_for(self, counter: Counter, position: Int) -> Bool {
  self is :resend(first, before)
    and counter.position_of(first) <= position < counter.position_of(before)
}

// What a collector has, told by what it lacks. It also asks for those readings.
pub data Summary { floor: Position, next: Position, gaps: List<Span> }

pub spec fn is_in_gap(gaps: [Span], position: Int) -> Bool {
  any gap in gaps { gap.first <= position < gap.before }
}

// A gap below a collector's floor is its promise that it never got that reading from the meter, and
// will never accept it from the meter.
pub fn Summary.gives_up(self, position: Position) -> Bool {
  claim result == (position < @floor and is_in_gap(@gaps, position))

  position < @floor and @gaps.any(gap => gap.has(position))
}

// From a collector to another that hears the same meter.
pub type Gossip = summary(Summary) | share(position: Position, fate: Fate)
