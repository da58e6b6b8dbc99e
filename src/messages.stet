// What meters and collectors say to each other. Each message states a fact that stays true, so it
// does no harm for one to arrive late or twice.
import ./counter { Stamp }

pub type Tick = Size

// What a meter measured, in watt-hours.
pub type Value = u32

pub data Reading {
  stamp: Stamp,
  value: Value,
  // The earliest tick at which the buffer could push this reading out, or none if it never will.
  expires: Tick?,
}

// From a meter to every collector that hears it.
pub type Report =
  | reading(Reading)
  | holding(oldest: Stamp, next: Stamp)  // The buffer has just these, up to but not including next.

// From a collector to a meter.
pub type Request =
  | acknowledge(before: Stamp)  // Every earlier reading is stored or declared lost.
  | resend(first: Stamp, before: Stamp)
