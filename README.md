# Meter reading gap collector

Meters number their readings with a counter that wraps, and hold them in a small buffer. Overlapping
collectors compare what they have, ask again for gaps, and agree on what's gone for good. `gaps` runs
those rules in a repeatable simulation, where packets are lost, delayed and repeated and nodes crash.

    stet build -o tmp/gaps
    tmp/gaps --meters 2 --ticks 400

    Readings by lap:number, where . is delivered, X is lost and ? is pending

    m0, heard by c0 c1
      0:0  .........X..................XXXX  lost 9, 28-31
      1:0  X.............................X.  lost 0, 30
      2:0  .......

    m1, heard by c1 c2
      0:0  ................................
      1:0  ................X.....            lost 16

    meter  taken  delivered  lost  pending
    m0        71         64     7        0
    m1        54         53     1        0
    all      125        117     8        0

    Settled after 410 ticks and 15 crashes, with seed 1.
    Packets: 1745 sent, 531 dropped, 105 repeated, 47 held back.

Readings and faults go on for `--ticks`. Then both stop, and the nodes talk until all is settled.

    tmp/gaps --loss 60 --buffer 8 --overlap 3 --seed 7   # other conditions
    tmp/gaps --loss 70 --snapshot                        # stop early, with some readings pending
    tmp/gaps --calm --crash 2                            # no random faults but those given
    tmp/gaps --csv                                       # each reading, who has it and its tick
    tmp/gaps --meters 1 --ticks 30 --trace               # every packet, crash and loss
    tmp/gaps --help

The CSV's last column, `taken_at`, is the tick at which the reading was taken, whatever its verdict.
In a trace, `a..b` stops just before `b`, and `(expired)` marks a copy that came too late to be kept.

A run is held in memory: a million readings from three meters take about 3 seconds and 100 MB, and
from 10,000 meters about 40 seconds and 330 MB. Each meter needs about 2 KB besides. Time grows with
the square of `--overlap`, and every tick is simulated, so a huge `--round` is slow to settle. A site
costs about what a ring of its size does, even with 3,000 meters and 30,000 incidents. A booked
reading takes about as long as an ordinary one, and about 40 bytes more. A round costs little
when little is missing, however large the buffer. A backlog is resent all at once, to each of the
meter's collectors, and again each round until it arrives: 100,000 readings to two take about 50 MB.

## Your own site
`--site FILE` replaces the ring, so it can't be used with `--meters`, `--collectors` or `--overlap`.
A second `--site` is refused too, while any other repeated option takes its last value.

    collector north
    collector south
    meter pump south north buffer=8 interval=2 wrap=16
    meter flat-2b north   # the options' buffer, interval and wrap
    down north 100 400
    cut pump south 150 200
    read flat-2b 23

Spaces or tabs part words, `#` starts a comment, and blank lines are skipped.
- **`collector NAME`** declares a collector, which may hear no meter. A name is ASCII letters, digits,
  `-` and `_`. It's unique among all nodes, and is declared on a line before any use.
- **`meter NAME COLLECTOR...`** declares a meter and who hears it, and then any of its three settings.
  Meters are shown in the file's order, and each one's collectors in the order of its line.
- **`down NODE FROM TO`** holds a meter or collector down from tick FROM until just before TO, as a
  crash does. Outages and random crashes that overlap or touch count as one crash.
- **`cut A B FROM TO`** drops every packet sent between two collectors, or a meter and a collector
  that hears it, either way. Those under way still arrive. The trace says `(link is cut)`.
- **`read METER TICK`** books a reading, as for a move-out. It brings the meter's next reading forward
  to TICK, and the interval counts from there. It's an ordinary reading, which you find by `taken_at`.
  A meter reads at most once on a tick, and one that's down at TICK reads when it restarts.

FROM, TO and TICK are from 0 to 1000000000, and FROM is less than TO. Incidents and bookings can be in
any order. Incidents end at `--ticks`, and bookings from then on are ignored. Random faults still
happen, unless you pass `--calm`. That makes `--loss`, `--repeat`, `--stragglers` and `--crash`
default to 0, and `--delay` to 1. An added line may shift the random faults, so compare runs with
`--calm` or over many seeds.

After the run, standard error has a warning for each `down` or `cut` line whose TO is above `--ticks`,
in the file's order. Then it has one for each `read` line whose meter took no reading at or after TICK,
by meter and then by tick. Warnings change neither standard output nor the exit code.

    gaps: warning: down north 590 5000 outlasts --ticks 600
    gaps: warning: read flat-2b 23 gave no reading

A file that can't be read, has no meter or has a wrong line exits with 2, and the message names the
first such line.

## How it works
- **Laps.** A meter counts its trips around the counter, and every number travels with its lap.
- **A meter** (src/meter.stet) sends each reading, says each round what its buffer holds, resends
  what it's asked for, and forgets what's acknowledged. Its lap, counter and buffer survive a crash.
- **A collector** (src/collector.stet) saves what it heard at the start of each round. Then it
  acknowledges up to its first gap, asks the meter for missing ranges, and tells its peers its gaps,
  which they fill. Its disk survives a crash, and its memory doesn't.
- **Losses.** A collector's *floor* is how far it knows that the buffer has moved on, and it accepts
  nothing below that from the meter. A reading is declared lost once it's a gap below the floor of
  every collector that hears the meter. While one of those is down, the reading stays pending.
- **Late copies.** A copy expires at the earliest tick at which the buffer could push its reading
  out, so one that's still on its way can't bring a lost reading back. That needs the clocks to agree,
  and refuses some copies that did arrive: about a fifth of the losses with the default options.
  Bookings fill the buffer sooner, so the copies before them expire sooner too (src/timetable.stet).

## What's proved, and what's only tested
Most proofs are about one meter, the collectors that hear it and their packets. They hold at any
sizes and settings, through any outages and cuts, and with any bookings. They assume that:
- all nodes share one clock, disks are never damaged, and packets are never altered
- a crash comes between a node's steps, never partway through one, and a meter's crash wipes nothing.

They don't prove that a run finishes. Some arithmetic, indexes and conditions, such as that a reading
is due when it's taken, are checked as the program runs, and a failed check would stop it.

**Nothing false is recorded,** in any order of deliveries, repeats, drops and crashes
(src/guarantees.stet and src/circle.stet).
- No acknowledgment passes a reading that's neither on a collector's disk nor declared lost, and a
  meter forgets such a reading only when a full buffer pushes it out.
- Once a reading has left the buffer and no collector has it, no collector ever gets it.
- A reading is declared lost only if a full buffer pushed it out, and no collector has it.
- A stored reading is the one that the meter took at that lap and number.
- What a collector has stored or declared lost never changes.
- A reading's verdict is delivered exactly when a disk has it, and lost exactly when it's declared so.

**Each step does its work** (src/circle.stet and src/progress.stet). That a run takes these steps when
it should is only tested.
- A new reading is sent to every collector that hears the meter.
- A copy, new or resent, doesn't expire until the buffer could first push its reading out. For a new
  reading, that takes the meter's buffer times its interval, or less if a booking falls in that time.
- A copy that arrives before it expires is kept, unless a disk has that reading already. Nothing is
  promised of an expired copy, even if the meter still holds its reading.
- A collector's next round saves what it kept, unless its memory is wiped first. A crash wipes the
  memory and leaves the disk.
- A round acknowledges everything before the collector's first gap. It declares the losses that all
  the collectors have agreed to, and tells every peer its gaps. Each of those two jobs covers at most
  256 readings from the first gap on, so a longer gap takes several rounds.
- A round asks the meter for every reading that the collector knows was taken, has no verdict for, and
  doesn't know to have left the buffer, however many there are and whatever its peers are doing. What
  it knows was taken is in its memory, so after a crash it has to be told again.
- A meter obeys an acknowledgment and resends what it still has. A peer shares what's on its disk.

**Any state can be recovered from,** whatever went wrong before (src/recovery.stet). This is proved
only for ideal conditions, and not for the order of events in a run. The nodes take turns, none
crashes, no time passes, no reading is taken, each new packet arrives at once, and no older one arrives.
- Every reading that was pushed out while no collector had it is then declared lost.
- If the meter has taken its last reading, everything settles. Each reading that was in the buffer or
  with a collector is delivered, the rest are lost, and every collector has the same verdict.

**A site's incidents take effect** on each tick before `--ticks`, in whatever order they're listed and
however they overlap (src/schedule.stet and src/simulation.stet).
- A node is marked as down on every tick of its outages. That it then does nothing is only tested.
- A packet that's sent over a cut link, either way, is taken off the network on that same tick. Each
  delivery checks that its packet is still on the network.

**Bookings are kept,** in whatever order they're listed and however often (src/simulation.stet and
src/meter.stet).
- A meter that isn't marked as down on a booked tick before `--ticks` takes exactly one reading on
  that tick. No meter ever takes two on one tick.
- After any reading, the next is due an interval later, or at the meter's next booking if that's
  sooner. That a meter takes the readings that aren't booked is only tested.

**These are only tested too.**
- Reading a site file, refusing its mistakes or a second `--site`, and that a spelled-out ring gives
  the ring's run.
- That the run is the one you asked for: each option reaches it, each meter gets its own settings and
  collectors, and it goes through every tick up to `--ticks`.
- That a node is back as soon as nothing holds it down, that overlapping outages count once, and that
  a cut drops no other packets.
- That a meter takes no extra readings, that all those it misses while it's down give one at its
  restart, and that a booking from `--ticks` on changes nothing in the run.
- That a collector asks the meter only for what it lacks, and that its rounds stay cheap.
- That a run settles, and so reports every loss. An independent audit checks that on random runs and
  sites, along with each acknowledgment and verdict.
- The network's faults, when nodes crash and for how long, that a crash in a run wipes that
  collector's memory, and that a seed repeats its run.
- That stragglers last long enough to meet their number's gap a lap later.
- All that's printed: the chart, the totals, the CSV with its `taken_at`, the trace and the warnings.
