# Notes

## Open questions
- **What if a copy is still on its way when the buffer pushes a reading out?** No collector has it
  then, so by the spec's words it's lost, and that's what the program does. Each copy carries the
  earliest tick at which the buffer could push it out, and a collector refuses it from that tick on.
  That needs the nodes' clocks to agree, which no other rule does, and it throws away readings that
  did arrive: about a fifth of the losses with the default options, and most of the readings with
  `--loss 0 --crash 0 --delay 100`. The alternative is to keep any copy until the collectors have
  given its reading up. That needs no clocks, but would count some pushed-out readings as delivered.
- **What if that tick comes while the meter is down?** The reading is still in the buffer, but a
  collector can't tell, and refuses the copy. The meter takes a reading as soon as it restarts, which
  can push that one out. So a reading can be lost though it arrived before it was pushed out, as
  about 1 in 200 losses are with the default options (m0's 1:16 with `--seed 16`). The alternative
  above would save these too.
- **Is one collector's disk "safely stored"?** Here it is, since a crash never destroys a disk. The
  alternative is to acknowledge only what two disks have, which fills buffers while a peer is down.
- **How large a run should be accepted?** The spec gives no sizes, so `--meters`, `--collectors` and
  `--round` go up to a billion, and a run that's too large runs out of memory or goes on for minutes
  or more. The alternative is lower limits, which would refuse runs that a larger machine could do.

## Rules that always hold
1. A meter is never told to forget a reading that is neither on a collector's disk nor declared lost.
2. A reading that a full buffer pushes out while no collector has it is never counted as delivered,
   and is reported as lost once the collectors can talk. No reading is lost unless a full buffer
   pushed it out, and a copy that arrives before it expires is kept unless its collector crashes
   before saving.
3. No reading is both lost and delivered. Neither verdict is ever taken back, even by a crash.
4. A delivered reading is the one that the meter took under that number on that lap. A message from
   before the counter wrapped never fills a gap after it.
5. Once the faults stop, every reading ends up delivered or lost, and the collectors agree on which.
6. The same options and seed give the same run.

## Other rules that a user would notice
- Meter m is heard by collectors m, m + 1 and so on, around the ring of collectors.
- A meter that's down takes no readings and uses no numbers, so its downtime leaves no gap.
- A packet that reaches a node that's down is gone.
- The two copies of a repeated packet are delayed separately, and "held back" counts each.
- On any one tick, meters take their readings before packets arrive. So a copy that arrives on the
  tick at which its reading is pushed out is too late.
- When the faults stop, every node that's down restarts at once. Packets under way keep their
  delays, and the run doesn't wait for them once all is settled.
- In a round, a collector asks its peers about at most 256 of a meter's positions, from its first
  gap on. It asks the meter about at most 256 too, and skips those known to have left the buffer.
- A wrong option exits with 2. Lost readings are a result and not an error, so they exit with 0.
  Output that can't be written exits with 1, and memory that can't be had with 102.
