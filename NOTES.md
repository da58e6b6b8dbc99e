# Notes

## Open questions
- **What if a copy is still on its way when the buffer pushes a reading out?** No collector has it
  then, so by the spec's words it's lost, and that's what the program does. Each copy carries the
  earliest tick at which the buffer could push it out, and a collector refuses it from that tick on.
  This throws away a few readings that did arrive, and it needs the nodes' clocks to agree. No other
  rule depends on clocks.
- **Is one collector's disk "safely stored"?** Here it is, since a crash never destroys a disk.

## Rules that always hold
1. A meter is never told to forget a reading that is neither on a collector's disk nor declared lost.
2. A reading that a full buffer pushes out while no collector has it is never counted as delivered,
   and is reported as lost once the collectors can talk. No reading is lost unless a full buffer
   pushed it out, and a copy that arrives in time is kept unless its collector crashes before saving.
3. No reading is both lost and delivered. Neither verdict is ever taken back, even by a crash.
4. A delivered reading is the one that the meter took under that number on that lap. A message from
   before the counter wrapped never fills a gap after it.
5. Once the faults stop, every reading ends up delivered or lost, and the collectors agree on which.
6. The same options and seed give the same run.

## Other rules that a user would notice
- Meter m is heard by collectors m, m + 1 and so on, around the ring of collectors.
- A meter that's down takes no readings and uses no numbers, so its downtime leaves no gap.
- A packet that reaches a node that's down is gone.
- On any one tick, meters take their readings before packets arrive. So a copy that arrives on the
  tick at which its reading is pushed out is too late.
- When the faults stop, every node that's down restarts at once. Packets under way keep their
  delays, and the run doesn't wait for them once all is settled.
- In a round, a collector asks its peers about at most 256 of a meter's positions, from its first
  gap on. It asks the meter about at most 256 too, and skips those known to have left the buffer.
- A wrong option exits with 2. Lost readings are a result and not an error, so they exit with 0.
