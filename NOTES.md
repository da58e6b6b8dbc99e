# Notes

## Open questions
None.

## Rules that always hold
They hold on the ring and on any site, through any incidents and with any bookings.
1. A meter is never told to forget a reading that is neither on a collector's disk nor declared lost.
2. A reading that a full buffer pushes out while no collector has it is never counted as delivered,
   and is reported as lost once a collector has heard from the meter that it's gone and the
   collectors can talk. No reading is lost unless a full buffer pushed it out, and a copy that
   arrives before it expires is kept unless its collector crashes before saving.
3. No reading is both lost and delivered. Neither verdict is ever taken back, even by a crash.
4. A delivered reading is the one that the meter took under that number on that lap. A message from
   before the counter wrapped never fills a gap after it.
5. Once the faults stop, every reading ends up delivered or lost, and the collectors agree on which.
6. The same options, site and seed give the same run.
7. A node is never up during one of its outages, and no packet sent over a cut link arrives. Like
   every fault, outages and cuts end at `--ticks`.
8. A file that only spells out a ring, with its names and order, gives exactly the run that the
   options give, for any seed.
9. A meter that's up on a booked tick before `--ticks` takes exactly one reading on that tick. No
   meter ever takes two on one tick.
10. A booking at or after `--ticks` changes nothing in the run, not even when a copy expires.
11. In every round, a collector asks the meter for every reading that it knows was taken, has no
    verdict for, and doesn't know to have left the buffer, whatever its peers are doing.
12. Every incident that's cut short and every booking that gave no reading is warned of, and nothing
    else is.

## Other rules that a user would notice
- A copy expires at the earliest tick at which the buffer could push its reading out, and a collector
  refuses it from then on, even if its meter is down and still holds the reading.
- A meter knows its bookings ahead of time, and not its outages. So a copy's expiry counts every
  booked reading to come, even those that an outage then merges into one.
- A reading on one collector's disk is safely stored.
- Sizes have no limit beyond each option's range, and a site file has none on its size. A run that's
  too large runs out of memory or goes on for a long time.
- Without a site, meter m is heard by collectors m, m + 1 and so on, around the ring of collectors.
- The nth meter or collector that a site declares has its rounds when the ring's nth does.
- A meter's stragglers, including what its collectors say about it, go by that meter's own laps. For
  them a lap lasts its wrap times its interval, whatever is booked.
- A node is down while an outage or a random crash holds it down. It crashes, and is counted, only on
  going from up to down, so any that overlap or touch are one.
- Outages don't move a seed's random crashes. One that falls in an outage can outlast it.
- A cut drops what's sent while it lasts, either way, and packets already under way still arrive.
  What it drops counts as sent and dropped, and is never repeated or held back.
- A site file's words and names are case-sensitive, and no name is reserved. Its numbers are written
  as an option's are. Lines may end in CR LF, and a comment may be in any encoding.
- `taken_at` is the tick at which the reading was taken, whatever its verdict.
- `--calm` only changes defaults, so an option that's given wins, wherever it stands.
- A meter that's down takes no readings and uses no numbers, so its downtime leaves no gap.
- All the readings that fall due while a meter is down, booked or not, give one on the tick when it
  restarts, and its interval counts from there. They give none if it's down until `--ticks`.
- A packet that reaches a node that's down is gone.
- The two copies of a repeated packet are delayed separately, and "held back" counts each.
- On any one tick, meters take their readings before packets arrive. So a copy that arrives on the
  tick at which its reading is pushed out is too late.
- When the faults stop, every node that's down restarts at once. Packets under way keep their
  delays, and the run doesn't wait for them once all is settled.
- In a round, a collector asks its peers about at most 256 of a meter's positions, from its first
  gap on, and declares losses only that far.
- A crash wipes what a collector knows of how many readings were taken. So after a restart it asks for
  none, even for a gap on its disk, until it hears from the meter or gets a peer's summary.
- A booking whose reading was taken and then lost gives no warning, since the report shows the loss.
- A run stops when its output can't be written, and then gives no warnings.
- A wrong option or site file exits with 2 and prints nothing on standard output. Lost readings are a
  result and not an error, so they exit with 0. Output that can't be written exits with 1, and memory
  that can't be had with 102.
