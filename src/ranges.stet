// The ranges of the numbers that describe a run. Options and site files go by the same limits.

pub const max_count = 1_000_000_000
pub const max_counter_size = 4_294_967_296
pub const max_run_length = 1_000_000_000

pub type Count = Int where 1 <= it <= max_count
pub type CounterSize = Int where 1 <= it <= max_counter_size
pub type Percent = F64 where 0.0 <= it <= 100.0, "has to be from 0 to 100"

// How many ticks the readings and the faults go on for.
pub type RunLength = Int where 0 <= it <= max_run_length

// A time in a run. It has no upper limit, since settling and expiries go beyond the run's length.
pub type Tick = Int where it >= 0
