# Reviews

## 2027-01-06, at 36999db: no bug found

### What was tried, on the built program
- 20,000 random sites, with outages, cuts, bookings, snapshots and faults from 0 to 100%, and with
  buffers, intervals and wraps from 1 to their largest. A separate checker replayed each trace. It
  checked when meters read, who was down, what was cut, each acknowledgment and each loss, and then
  the CSV, the chart and the totals. All agreed, and every run that wasn't a snapshot settled.
- 400 rings against their spelled-out sites, and again with lines shuffled, repeated, or from
  `--ticks` on, and with bookings on ticks that have a reading anyway. None changed its run.
- Site files through links and pipes, empty, missing, with a byte order mark, CR LF, stray bytes,
  keywords as names and odd numbers, and the program's own output as a site. Odd option values too.
- Size: two million readings, 787,000 booked readings, 20,000 meters, an overlap of 200, and an outage
  of a million ticks. None took over 4 seconds.

### For the owner to decide
Each follows a rule in README.md, NOTES.md or a ticket, so none is a bug, but each could hurt a user.
A `/` parts a site file's lines. What you've already settled (refusing expired copies, one disk being
safe, and no limit on sizes) isn't listed again.

1. **A booking that adds no reading can lose an earlier one.** Run `--calm --ticks 50 --csv` on
   `collector hub / meter flat hub buffer=1 interval=10 / down flat 21 35`, and all five readings are
   delivered. Add `read flat 21`, and the same five are taken, but the one from tick 20 is lost. Its
   copy reaches the hub at 21 and is refused as expired, though the meter holds it until 35.
   Is that an acceptable cost of a booking?
2. **With `buffer=1`, a perfect network loses a reading whenever the next tick has one.** On that site
   without the outage, `read flat 23 / read flat 24` loses the booked reading at 23. Likewise
   `--calm --buffer 1 --interval 1` loses 1,797 of 1,800. Meters read before packets arrive, so the
   copy is just too late. Should a copy that arrives on that tick count?
3. **A booking that's never taken leaves no sign.** `--calm` on `collector hub / meter flat hub /
   down flat 20 600 / read flat 23` reports 4 taken, 4 delivered and 0 lost, yet there's no move-out
   reading. A booking at or after `--ticks`, which is 600 unless given, is just as silent. Should the
   report name the bookings that gave no reading?
4. **Asking for only 256 readings a round can lose some that could be had.** Run
   `--calm --ticks 6000 --round 400` on `collector a / meter m a interval=1 buffer=2000 / down a 0 1600`.
   The outage is shorter than the buffer and no packet is dropped, yet 610 readings are lost. With
   `--round 200`, none is. Should the 256 be an option, or grow with the round?
5. **A reading that's gone can stay pending while the collectors can talk.** `--calm --snapshot` on
   `collector a / collector b / meter flat a b / cut flat a 20 600 / cut flat b 20 600` shows 116
   pending and 0 lost, though 112 have been pushed out. The collectors can't know that until one hears
   the meter, which rule 2 in NOTES.md leaves out. Should the rule say so?

## 2027-01-06, at 8723493: one bug found

The last review checked that nothing false is recorded. This one looked for work that's left undone.

### Bug: a gap that's waiting for a peer stops requests to the meter, and readings are lost
Run `--site FILE --calm --ticks 4000 --csv` on:

    collector a
    collector b
    meter m a b interval=1 buffer=1000
    down b 0 4000
    cut m a 0 1010
    cut m a 2000 2010
    cut m a 2700 3100

**The right answer** is that only the 15 readings from ticks 0 to 14 are lost, in the first cut. The ten
from ticks 2000 to 2009 should be delivered. The meter holds them until tick 3000, and its link to `a`
is perfect from 2010 to 2699. SPEC.md has collectors "ask again for missing ranges", and README.md
says, among what's proved, "Older gaps that are waiting for a peer never stop a collector from asking
the meter." The limit of 256 readings a round is no excuse, since only ten are wanted.

**The program** loses those ten too, 25 in all. In `--trace`, `a` has 172 rounds between the last two
cuts and hears what the meter holds, but never sends a `resend`. Take out `cut m a 0 1010`, or take `b`
off the meter's line, so that no old gap waits for it, and all ten are delivered.

- It can cost far more. With `down a 0 1010` and `down a 1200 2000` in place of the three cuts, 577
  are lost. With `b` off the meter's line, 15 are. So a second collector that's down costs 562 readings.
- The peer needn't be down. With `cut a b 0 4000` and `cut m b 20 4000` in place of `down b 0 4000`,
  the same ten are lost.
- It was seen only with buffers above 256. Unlike the last review's item 4, it needs no long `--round`.

### What else was tried, on the built program
- 1,500 random calm sites, with buffers from 2 to 600 and incidents of up to 3,000 ticks. A separate
  checker followed each collector's rounds in the trace. Every round came on its tick, and acknowledged
  up to exactly its first gap. Rounds that knew of a gap in the buffer and asked for nothing came up on
  6 sites, all with buffers of 300 or 600, as in the bug above.
- 500 seeds as a snapshot, a settled run and a longer run. No verdict, value or `taken_at` was changed.
- Comments that end partway through a character or hold other line separators, CR alone as a line's
  end, a file cut short, a meter called `all`, twelve ways to write a number, and a full or closed output.
- Size: the largest wrap, interval, buffer and delay together, two million repeated lines, a name of
  100,000 letters, every packet repeated and held back, and a peer that's down for 500,000 ticks. None
  took over 8 seconds. README.md's times and memory for a million readings are about right or better,
  and so is its "fifth of the losses" (22% over 200 seeds).

### For the owner to decide
None of these is a bug, but each could mislead an operator. A `/` parts a site file's lines.

1. **With random faults on, one added line changes unrelated results.** With the default options,
   `collector a / collector b / meter flat a / meter shop b` loses 51 readings. Add `down b 100 110` and
   it loses 46, and all five saved are `flat`'s, which `b` doesn't hear. That outage seems to help on 60
   of 200 seeds. A booking, or a collector that hears nobody, shifts the losses too. Should README.md
   say to compare runs only with `--calm` or over many seeds?
2. **An incident that `--ticks` cuts off leaves no sign.** `--calm` on `collector a / meter m a /
   down a 590 5000` reports "Settled" and 0 lost, since `--ticks` is 600 unless given. With
   `--ticks 6000`, 880 are lost. Should the report say when an incident outlasts the run?
3. **A second `--site` silently replaces the first,** as any repeated option does. So
   `--site incident.txt --site site.txt` runs with no incident, and exits with 0. Should it be refused?
