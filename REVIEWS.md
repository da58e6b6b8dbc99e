# Reviews

## 2027-01-06, at 36999db: no bug found

### What was tried, on the built program
- 20,000 random sites, with outages, cuts, bookings, snapshots and faults from 0 to 100%, and with
  buffers, intervals and wraps from 1 to their largest. A separate checker replayed each trace. It
  checked when meters read, who was down, what was cut, each acknowledgment and each loss, and then
  the CSV, the chart and the totals. All agreed, and every run that wasn't a snapshot settled.
- 400 rings against their spelled-out sites, and again with lines shuffled, repeated, or from
  `--ticks` on, and with bookings on ticks that have a reading anyway. None changed its run.
- Site files through links and pipes, empty, missing, with a byte order mark, CR LF, stray bytes,
  keywords as names and odd numbers, and the program's own output as a site. Odd option values too.
- Size: two million readings, 787,000 booked readings, 20,000 meters, an overlap of 200, and an outage
  of a million ticks. None took over 4 seconds.

### For the owner to decide
Each follows a rule in README.md, NOTES.md or a ticket, so none is a bug, but each could hurt a user.
A `/` parts a site file's lines. What you've already settled (refusing expired copies, one disk being
safe, and no limit on sizes) isn't listed again.

1. **A booking that adds no reading can lose an earlier one.** Run `--calm --ticks 50 --csv` on
   `collector hub / meter flat hub buffer=1 interval=10 / down flat 21 35`, and all five readings are
   delivered. Add `read flat 21`, and the same five are taken, but the one from tick 20 is lost. Its
   copy reaches the hub at 21 and is refused as expired, though the meter holds it until 35.
   Is that an acceptable cost of a booking?
2. **With `buffer=1`, a perfect network loses a reading whenever the next tick has one.** On that site
   without the outage, `read flat 23 / read flat 24` loses the booked reading at 23. Likewise
   `--calm --buffer 1 --interval 1` loses 1,797 of 1,800. Meters read before packets arrive, so the
   copy is just too late. Should a copy that arrives on that tick count?
3. **A booking that's never taken leaves no sign.** `--calm` on `collector hub / meter flat hub /
   down flat 20 600 / read flat 23` reports 4 taken, 4 delivered and 0 lost, yet there's no move-out
   reading. A booking at or after `--ticks`, which is 600 unless given, is just as silent. Should the
   report name the bookings that gave no reading?
4. **Asking for only 256 readings a round can lose some that could be had.** Run
   `--calm --ticks 6000 --round 400` on `collector a / meter m a interval=1 buffer=2000 / down a 0 1600`.
   The outage is shorter than the buffer and no packet is dropped, yet 610 readings are lost. With
   `--round 200`, none is. Should the 256 be an option, or grow with the round?
5. **A reading that's gone can stay pending while the collectors can talk.** `--calm --snapshot` on
   `collector a / collector b / meter flat a b / cut flat a 20 600 / cut flat b 20 600` shows 116
   pending and 0 lost, though 112 have been pushed out. The collectors can't know that until one hears
   the meter, which rule 2 in NOTES.md leaves out. Should the rule say so?
