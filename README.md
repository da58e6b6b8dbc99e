# Meter reading gap collector

Meters number their readings with a counter that wraps, and hold them in a small buffer. Overlapping
collectors compare what they have, ask again for gaps, and agree on what's gone for good. `gaps` runs
those rules in a repeatable simulation, where packets are lost, delayed and repeated and nodes crash.

    stet build -o tmp/gaps
    tmp/gaps --meters 2 --ticks 400

    Readings by lap:number, where . is delivered, X is lost and ? is pending

    m0, heard by c0 c1
      0:0  .........X..................XXXX  lost 9, 28-31
      1:0  X.............................X.  lost 0, 30
      2:0  .......

    m1, heard by c1 c2
      0:0  ................................
      1:0  ................X.....            lost 16

    meter  taken  delivered  lost  pending
    m0        71         64     7        0
    m1        54         53     1        0
    all      125        117     8        0

    Settled after 410 ticks and 15 crashes, with seed 1.
    Packets: 1745 sent, 531 dropped, 105 repeated, 47 held back.

Readings and faults go on for `--ticks`. Then both stop, and the nodes talk until all is settled.

    tmp/gaps --loss 60 --buffer 8 --overlap 3 --seed 7   # other conditions
    tmp/gaps --loss 70 --snapshot                        # stop early, with some readings pending
    tmp/gaps --csv                                       # each reading, its value and who has it
    tmp/gaps --meters 1 --ticks 30 --trace               # every packet, crash and loss
    tmp/gaps --help

In a trace, `a..b` stops just before `b`. A run is held in memory: a million readings from three
meters take about 3 seconds and 100 MB, and from 10,000 meters about 40 seconds and 330 MB.

## How it works
- **Laps.** A meter counts its trips around the counter, and every number travels with its lap.
- **A meter** (src/meter.stet) sends each reading, says each round what its buffer holds, resends
  what it's asked for, and forgets what's acknowledged. Its lap, counter and buffer survive a crash.
- **A collector** (src/collector.stet) saves what it heard at the start of each round. Then it
  acknowledges up to its first gap, asks the meter for missing ranges, and tells its peers its gaps,
  which they fill. Its disk survives a crash, and its memory doesn't.
- **Losses.** A collector's *floor* is how far it knows that the buffer has moved on, and it accepts
  nothing below that from the meter. A reading is declared lost once it's a gap below the floor of
  every collector that hears the meter. While one of those is down, the reading stays pending.
- **Late copies.** A copy expires at the earliest tick at which the buffer could push its reading
  out, so one that's still on its way can't bring a lost reading back. See NOTES.md.

## What's proved, and what's only tested
These are proved for any sizes, and any order of deliveries, repeats, drops and crashes
(src/guarantees.stet and src/circle.stet). The model has one clock, disks that are never damaged, and
packets that are never altered.
- No acknowledgment passes a reading that's neither on a collector's disk nor declared lost, and a
  meter forgets such a reading only when a full buffer pushes it out.
- Once a reading has left the buffer and no collector has it, no collector ever gets it.
- A reading that's declared lost has left the buffer, and no collector has it.
- A stored reading is the one that the meter took at that lap and number.
- What a collector has stored or declared lost never changes.
- A reading's verdict is delivered exactly when a disk has it, and lost exactly when it's declared so.

These are only tested:
- Progress: gaps are recovered, losses do get declared, and everything settles once the faults stop.
  An independent audit also checks the rules above after every step of random runs.
- The simulated network and crashes, and that a seed repeats its run.
- Printing the verdicts as the chart, the totals and the CSV, and the trace.

Arithmetic and indexes that the compiler can't show to be safe are checked at run time.
