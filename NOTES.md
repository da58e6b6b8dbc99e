# Notes

## Open questions
None.

## Rules that always hold
They hold on the ring and on any site, through any incidents and with any bookings.
1. A meter is never told to forget a reading that is neither on a collector's disk nor declared lost.
2. A reading that a full buffer pushes out while no collector has it is never counted as delivered,
   and is reported as lost once a collector has heard from the meter that it's gone and the
   collectors can talk. No reading is lost unless a full buffer pushed it out, and a copy that
   arrives before it expires is kept unless its collector crashes before saving.
3. No reading is both lost and delivered. Neither verdict is ever taken back, even by a crash.
4. A delivered reading is the one that the meter took under that number on that lap. A message from
   before the counter wrapped never fills a gap after it.
5. Once the faults stop, every reading ends up delivered or lost, and the collectors agree on which.
6. The same options, site and seed give the same run.
7. A node is never up during one of its outages, and no packet sent over a cut link arrives. Like
   every fault, outages and cuts end at `--ticks`.
8. A file that only spells out a ring, with its names and order, gives exactly the run that the
   options give, for any seed.
9. A meter that's up on a booked tick before `--ticks` takes exactly one reading on that tick. No
   meter ever takes two on one tick.
10. A booking at or after `--ticks` changes nothing in the run, not even when a copy expires.
11. In every round, a collector asks the meter for every reading that it knows was taken, has no
    verdict for, and doesn't know to have left the buffer, whatever its peers are doing.
12. Every incident that's cut short and every booking that gave no reading is warned of, and nothing
    else is.

## Other rules that a user would notice
- On any one tick, meters take their readings before packets arrive. So a copy that arrives on the
  tick at which its reading is pushed out is too late.
- A meter knows its bookings ahead of time, and not its outages. So a copy's expiry counts every
  booked reading to come, even those that an outage then delays or merges into one.
- A meter that's down takes no readings and uses no numbers, so it leaves no gap. All that fall due
  meanwhile, booked or not, give one reading when it restarts, and its interval counts from there.
  They give none if it's down until `--ticks`.
- A packet that reaches a node that's down is gone.
- Outages don't move a seed's random crashes. One that falls in an outage can outlast it.
- When the faults stop, every node that's down restarts at once. Packets under way keep their
  delays, and the run doesn't wait for them once all is settled.
- In the count of packets, one that's cut is sent and dropped, and is never repeated or held back. The
  two copies of a repeated packet are delayed separately, and "held back" counts each.
- A meter's stragglers, including what its collectors say about it, go by that meter's own laps. For
  them a lap lasts its wrap times its interval.
- The nth meter or collector that a site declares has its rounds when the ring's nth does.
- A site file's words and names are case-sensitive, and no name is reserved. Its numbers are written
  as an option's are. Lines may end in CR LF, and a comment may be in any encoding.
- A wrong option exits with 2, and neither it nor a wrong site file prints anything on standard output.
  Lost readings are a result and not an error, so they exit with 0. Output that can't be written stops
  the run, with no warnings, and exits with 1. Memory that can't be had exits with 102.
