// An unreliable network. It only sees packets' ids, and decides when each arrives, if it does.
import random
import ./circle { PacketId }
import ./ranges { Count, Percent, Tick }

pub data Faults {
  loss: Percent = 0.0,
  repeat: Percent = 0.0,
  delay: Count = 1,  // A packet takes from 1 to this many ticks.
  stragglers: Percent = 0.0,
  straggler_laps: Count = 1,  // A straggler is held back for up to this many of its meter's laps.
}

// `is_last` says that no other copy of the packet is still to come.
pub data Arrival { meter: Size, id: PacketId, is_last: Bool }

pub data Traffic { sent: Size = 0, dropped: Size = 0, repeated: Size = 0, held_back: Size = 0 }

pub type Network {
  faults: Faults,
  rng: random.Rng,
  arrivals: Map<Int, List<Arrival>> = Map(),  // By tick.
  pub readonly traffic: Traffic = Traffic {},
}

pub fn Network.new(faults: Faults, take rng: random.Rng) -> Network { Network { faults, rng } }

// From now on, each new packet arrives once, on the next tick. Those under way keep their times.
pub fn Network.mend(edit self) { @faults = Faults {} }

// Returns false if the packet is dropped. A lap of the meter's counter takes `lap` ticks.
pub fn Network.carry(edit self, meter: Size, id: PacketId, now: Tick, lap: Int) -> Bool {
  @traffic.sent += 1
  if @happens(@faults.loss) {
    @traffic.dropped += 1
    return false
  }

  var last = now + @pick_delay(lap)
  if @happens(@faults.repeat) {
    @traffic.repeated += 1
    other = now + @pick_delay(lap)
    @arrivals.get_or_insert(min(last, other), []).push(Arrival { meter, id, is_last: false })
    last = max(last, other)
  }

  @arrivals.get_or_insert(last, []).push(Arrival { meter, id, is_last: true })
  true
}

// Counts a packet that was sent over a cut link.
pub fn Network.count_cut(edit self) {
  @traffic.sent += 1
  @traffic.dropped += 1
}

pub fn Network.take_arrivals(edit self, now: Tick) -> List<Arrival> {
  @arrivals.swap_remove(now) else []
}

fn Network.pick_delay(edit self, lap: Int) -> Int {
  delay = 1 + @rng.below(@faults.delay)
  if not @happens(@faults.stragglers) { return delay }
  @traffic.held_back += 1
  delay + 1 + @rng.below(@faults.straggler_laps * lap)
}

fn Network.happens(edit self, percent: Percent) -> Bool { @rng.chance(percent / 100.0) }
