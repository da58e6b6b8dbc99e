# Meter reading gap collector

`gaps` shows which of a utility's meter readings would arrive, and which would be gone for good, when
the network is unreliable and equipment fails. You can use it to replay an incident, or to see whether
a larger buffer or another collector would have helped.

A *meter* numbers each reading, sends it, and holds it in a small buffer until it's acknowledged. The
*collectors* that hear the meter store its readings, compare what they have and ask again for any gaps.
`gaps` runs those rules in a simulation, where packets are dropped, delayed and repeated, and where
meters and collectors crash. The same options and seed always give the same run.

These words are used throughout.
- A **node** is a meter or a collector. A collector's **peers** are the others that hear its meter.
- A **tick** is one step of simulated time. By default, a meter takes a reading every 5 ticks.
- A **round** is a node's regular turn to say what it has or lacks. By default, it's every 4 ticks.
- A **lap** is one trip around a meter's counter, which by default wraps to 0 after 32 numbers. Laps
  count from 0 too, so `1:7` is the reading with number 7 after the first wrap.

## Replay an incident
Suppose that two collectors hear a pump's meter, but only `north` hears a flat's, and `north` is down
from tick 20 until tick 50. Run these commands in the project's top folder. They build the program,
describe the site in a file, and replay 60 ticks. `--calm` turns the random faults off.

```sh
stet build -o tmp/gaps
cat > tmp/site.txt <<END
collector north
collector south
meter pump north south
meter flat north
down north 20 50
END
tmp/gaps --site tmp/site.txt --calm --ticks 60
```

The last command prints this report.

    Readings by lap:number, where . is delivered, X is lost and ? is pending

    pump, heard by north south
      0:0  ............

    flat, heard by north
      0:0  ....XXX.....  lost 4-6

    meter  taken  delivered  lost  pending
    pump      12         12     0        0
    flat      12          9     3        0
    all       24         21     3        0

    Settled after 60 ticks and 1 crash, with seed 1.
    Packets: 142 sent, 0 dropped, 0 repeated, 0 held back.

### How to read the result
Each meter has a chart, with a mark for each reading. A row begins with the lap and number of its first
reading, and ends with the numbers of any that were lost. Each reading has one of three *verdicts*.
- It's **delivered** (`.`) if it's on at least one collector's disk.
- It's **lost** (`X`) if a full buffer pushed it out, and the collectors agree that none of them has it.
- Otherwise it's **pending** (`?`).

Here the pump lost nothing, because `south` still heard it. The flat's buffer holds the default of four
readings, so it had pushed out numbers 4, 5 and 6 before `north` could ask for them. The later ones were
still there, and were sent again. If you change the flat's line to `meter flat north buffer=7`, nothing
is lost.

Readings and faults go on for `--ticks`. Then both stop, and the nodes talk until the run is *settled*,
which means that every collector has every verdict and each meter has been told. So readings are only
left pending if you pass `--snapshot`, which doesn't wait for that. The last two lines say how long the
run took, how often nodes went down, and what the network did to the packets.

To see when the lost readings were taken, ask for a line of CSV for each reading.

```sh
tmp/gaps --site tmp/site.txt --calm --ticks 60 --csv | grep -v delivered
```

    meter,lap,number,verdict,watt_hours,stored_by,taken_at
    flat,0,4,lost,,,20
    flat,0,5,lost,,,25
    flat,0,6,lost,,,30

`taken_at` is the tick at which a reading was taken, whatever its verdict. A delivered reading also has
its value and the collectors that store it.

To see why they were lost, pass `--trace` in place of `--csv`. That lists every reading, packet, crash
and loss before the report. In a trace, `a..b` stops just before `b`, and `(expired)` marks a copy of a
reading that came too late to be kept.

## Try random faults
Without `--calm`, packets go astray and nodes crash at random. Without `--site`, the collectors stand
in a *ring*, where meter m is heard by collectors m, m + 1 and so on. `--overlap` says by how many.

```sh
tmp/gaps --meters 2 --ticks 400
```

    Readings by lap:number, where . is delivered, X is lost and ? is pending

    m0, heard by c0 c1
      0:0  .........X..................XXXX  lost 9, 28-31
      1:0  X.............................X.  lost 0, 30
      2:0  .......

    m1, heard by c1 c2
      0:0  ................................
      1:0  ................X.....            lost 16

    meter  taken  delivered  lost  pending
    m0        71         64     7        0
    m1        54         53     1        0
    all      125        117     8        0

    Settled after 410 ticks and 15 crashes, with seed 1.
    Packets: 1745 sent, 531 dropped, 105 repeated, 47 held back.

Here are some other things to try.

```sh
tmp/gaps --loss 60 --buffer 8 --overlap 3 --seed 7   # Change the conditions.
tmp/gaps --loss 70 --snapshot                        # Stop with some readings pending.
tmp/gaps --calm --crash 2                            # Have crashes, and no other random faults.
tmp/gaps --help                                      # List the options and their defaults.
```

`--calm` makes `--loss`, `--repeat`, `--stragglers` and `--crash` default to 0, and `--delay` to 1. An
option that you give still wins, wherever it stands. A repeated option takes its last value, except
that a second `--site` is refused.

## Describe your own site
`--site FILE` replaces the ring, so it can't be used with `--meters`, `--collectors` or `--overlap`.
This file has every kind of line.

    collector north
    collector south
    meter pump south north buffer=8 interval=2 wrap=16
    meter flat-2b north   # the options' buffer, interval and wrap
    down north 100 400
    cut pump south 150 200
    read flat-2b 23

Spaces or tabs separate words, `#` starts a comment, and blank lines are skipped.
- **`collector NAME`** declares a collector, which may hear no meter. A name is ASCII letters, digits,
  `-` and `_`. It's unique among all nodes, and is declared on a line before any use.
- **`meter NAME COLLECTOR...`** declares a meter and who hears it, and then any of its three settings.
  Meters are shown in the file's order, and each one's collectors in the order of its line.
- **`down NODE FROM TO`** holds a meter or collector down from tick FROM until just before TO, as a
  crash does. This is an *outage*. Outages and random crashes that overlap or touch are one crash.
- **`cut A B FROM TO`** drops every packet sent between two collectors, or a meter and a collector
  that hears it, either way. Those under way still arrive. The trace says `(link is cut)`.
- **`read METER TICK`** books a reading, as for a move-out. It brings the meter's next reading forward
  to TICK, and the interval counts from there. It's an ordinary reading, which you find by `taken_at`.
  A meter reads at most once on a tick, and one that's down at TICK reads when it restarts.

FROM, TO and TICK are from 0 to 1000000000, and FROM is less than TO. Outages and cuts are called
*incidents*. Incidents and bookings can be in any order. Incidents end at `--ticks`, and bookings from
then on are ignored. Random faults still happen unless you pass `--calm`, and an added line may shift
them, so compare runs with `--calm` or over many seeds.

After the run, standard error has a warning for each `down` or `cut` line whose TO is above `--ticks`,
in the file's order. Then it has one for each `read` line whose meter took no reading at or after TICK,
by meter and then by tick. Warnings change neither standard output nor the exit code.

    gaps: warning: down north 590 5000 outlasts --ticks 600
    gaps: warning: read flat-2b 23 gave no reading

A file that can't be read, has no meter or has a wrong line exits with 2, and the message names the
first such line.

## How it works
- **Laps** are counted by the meter, and every number travels with its lap.
- **A meter** (src/meter.stet) sends each reading, says each round what its buffer holds, resends
  what it's asked for, and forgets what's acknowledged. Its lap, counter and buffer survive a crash.
- **A collector** (src/collector.stet) saves what it heard at the start of each round. Then it
  acknowledges up to its first gap, asks the meter for missing ranges, and tells its peers its gaps,
  which they fill. Its disk survives a crash, and its memory doesn't. So after a restart it asks for
  nothing, even for a gap on its disk, until the meter or a peer's round tells it what was taken.
- **A loss** is declared once a reading is a gap below the floor of every collector that hears the
  meter. A collector's *floor* is how far it knows that the buffer has moved on, and it accepts nothing
  below that from the meter. While one of those collectors is down, the reading stays pending.
- **A copy** of a reading expires at the earliest tick at which the buffer could push that reading out,
  so one that's still on its way can't bring a lost reading back. A collector refuses it from then on,
  even if the meter is down and still holds the reading. That needs the clocks to agree, and causes
  about a fifth of the losses with the default options. Bookings fill the buffer sooner, so the copies
  before them expire sooner too (src/timetable.stet).

## What's proved
`stet prove` checks the statements in this section for every input, and not just for some examples.

Most proofs are about one meter, the collectors that hear it and their packets. They hold at any
sizes and settings, through any outages and cuts, and with any bookings. They assume that:
- all nodes share one clock, disks are never damaged, and packets are never altered
- a crash comes between a node's steps, never partway through one, and a meter's crash wipes nothing.

They don't prove that a run finishes. Some arithmetic, indexes and conditions, such as that a reading
is due when it's taken, are checked as the program runs, and a failed check would stop it.

**Nothing false is recorded,** in any order of deliveries, repeats, drops and crashes
(src/guarantees.stet and src/circle.stet).
- No acknowledgment passes a reading that's neither on a collector's disk nor declared lost, and a
  meter forgets such a reading only when a full buffer pushes it out.
- Once a reading has left the buffer and no collector has it, no collector ever gets it.
- A reading is declared lost only if a full buffer pushed it out, and no collector has it.
- A stored reading is the one that the meter took at that lap and number.
- What a collector has stored or declared lost never changes.
- A reading's verdict is delivered exactly when a disk has it, and lost exactly when it's declared so.

**Each step does its work** whenever it's taken (src/circle.stet and src/progress.stet).
- A new reading is sent to every collector that hears the meter.
- A copy, new or resent, doesn't expire until the buffer could first push its reading out. For a new
  reading, that takes the meter's buffer times its interval, or less if a booking falls in that time.
- A copy that arrives before it expires is kept, unless a disk has that reading already. Nothing is
  promised of an expired copy, even if the meter still holds its reading.
- A collector's next round saves what it kept, unless its memory is wiped first. A crash wipes the
  memory and leaves the disk.
- A round acknowledges everything before the collector's first gap. It declares the losses that all
  the collectors have agreed to, and tells every peer its gaps. Each of those two jobs covers at most
  256 readings from the first gap on, so a longer gap takes several rounds.
- A round asks the meter for every reading that the collector knows was taken, has no verdict for, and
  doesn't know to have left the buffer, however many there are and whatever its peers are doing. What
  it knows was taken is in its memory, so after a crash it has to be told again.
- A meter obeys an acknowledgment and resends what it still has. A peer shares what's on its disk.

**Any state can be recovered from,** whatever went wrong before (src/recovery.stet). This is proved
only for ideal conditions, and not for the order of events in a run. The nodes take turns, none
crashes, no time passes, no reading is taken, each new packet arrives at once, and no older one arrives.
- Every reading that was pushed out while no collector had it is then declared lost.
- If the meter has taken its last reading, everything settles. Each reading that was in the buffer or
  with a collector is delivered, the rest are lost, and every collector has the same verdict.

**A site's incidents take effect** on each tick before `--ticks`, in whatever order they're listed and
however they overlap (src/schedule.stet and src/simulation.stet).
- A node is marked as down on every tick of its outages.
- A packet that's sent over a cut link, either way, is taken off the network on that same tick. Each
  delivery checks that its packet is still on the network.

**Bookings are kept,** in whatever order they're listed and however often (src/simulation.stet and
src/meter.stet).
- A meter that isn't marked as down on a booked tick before `--ticks` takes exactly one reading on
  that tick. No meter ever takes two on one tick.
- After any reading, the next is due an interval later, or at the meter's next booking if that's
  sooner.

## What's only tested
`stet test --scripts` tries these on examples and on random runs. None of them is proved.
- A site file is read correctly, its mistakes and a second `--site` are refused, and a file that spells
  out a ring gives the ring's run.
- The run is the one you asked for. Each option reaches it, each meter gets its own settings and
  collectors, and it goes through every tick up to `--ticks`. A seed repeats its run.
- A run takes each of the proved steps when it should.
- A run settles, and so reports every loss. An independent audit checks that on random runs and sites,
  along with each acknowledgment and verdict.
- The network has the faults that you asked for, and nodes crash as often and for as long as you asked.
- Stragglers, the packets that are held back, last long enough to meet their number's gap a lap later.
- A node that's marked as down does nothing, and a crash in a run wipes that collector's memory.
- A node is back as soon as nothing holds it down, overlapping outages count once, and a cut drops no
  other packets.
- A meter takes the readings that aren't booked, and no extra ones. All those that it misses while it's
  down give one at its restart. A booking from `--ticks` on changes nothing in the run.
- A collector asks the meter only for what it lacks, and its rounds stay cheap.
- The chart, the totals, the CSV with its `taken_at`, the trace and the warnings say what happened.

## What a large run costs
Sizes have no limit beyond each option's range, and a site file can be of any length. A run is held in
memory, so one that's too large runs out of it or goes on for a long time.
- A million readings from three meters take about 3 seconds and 100 MB, and from 10,000 meters about
  40 seconds and 330 MB. Each meter needs about 2 KB besides.
- Time grows with the square of `--overlap`. Every tick is simulated, so a huge `--round` is slow to
  settle.
- A site costs about what a ring of its size does, even with 3,000 meters and 30,000 incidents. A
  booked reading takes about as long as an ordinary one, and about 40 bytes more.
- A round costs little when little is missing, however large the buffer. A backlog is resent all at
  once, to each of the meter's collectors, and again each round until it arrives. Sending 100,000
  readings to two collectors takes about 50 MB.

## Where to start in the code
src/main.stet reads the options, and `Simulation.step` in src/simulation.stet gives the order of a
tick, whose phases are in src/simulation/. A module's tests are beside it, and those of the whole
command are in src/end_to_end/. NOTES.md has the rules that must always hold.
