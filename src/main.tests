// These tests run the real main on a simulated machine.
import system { FakeEnv }
import server/scenarios { CommandResult, run_command, write_file }
import ./audit { Audit }
import ./helpers { Few }

fn with_tool(scene: fn()) { scenarios.run(main, autostart: false, scene) }

// One meter takes 10 readings, and nothing gets through until the faults stop.
const blackout = "--meters 1 --wrap 4 --buffer 2 --ticks 50 --loss 100 --crash 0"

test "the report shows what arrived and what's gone" with scenarios {
  report = """
    Readings by lap:number, where . is delivered, X is lost and ? is pending

    m0, heard by c0 c1
      0:0  XXXX  lost 0-3
      1:0  XXXX  lost 0-3
      2:0  ..

    meter  taken  delivered  lost  pending
    m0        10          2     8        0
    all       10          2     8        0

    Settled after 62 ticks and 0 crashes, with seed 1.
    Packets: 132 sent, 96 dropped, 0 repeated, 0 held back.

    """
  with_tool(() => {
    expect run_command(blackout) == CommandResult { stdout: report }
  })
}

test "a snapshot calls nothing lost or delivered until the collectors know" with scenarios {
  with_tool(() => {
    report = run_command("{blackout} --snapshot").stdout
    expect report.contains("  0:0  ????\n  1:0  ????\n  2:0  ??\n")
    expect report.contains("all       10          0     0       10\n\nStopped after 50 ticks")
  })
}

test "each meter is heard by its own run of collectors" with scenarios {
  with_tool(() => {
    report = run_command("--collectors 4 --overlap 3 --ticks 0").stdout
    expect report.contains("m1, heard by c1 c2 c3\n  no readings\n\nm2, heard by c2 c3 c0\n")
    expect run_command("--collectors 1 --ticks 0").stdout.contains("m2, heard by c0\n")
  })
}

test "the CSV has a line for each reading, with a value only if it was delivered" with scenarios {
  header = "meter,lap,number,verdict,watt_hours,stored_by,taken_at\n"
  options = "--csv --meters 1 --wrap 2 --buffer 1 --ticks 15 --loss 100 --crash 0"
  with_tool(() => {
    expect run_command(options).stdout
      == "{header}m0,0,0,lost,,,0\nm0,0,1,lost,,,5\nm0,1,0,delivered,8975,c0 c1,10\n"
    expect run_command("{options} --snapshot").stdout
      == "{header}m0,0,0,pending,,,0\nm0,0,1,pending,,,5\nm0,1,0,pending,,,10\n"
  })
}

test "in a snapshot, the CSV names only the collectors that have a reading" with scenarios {
  // The first copies reach c1 alone, since c0 is down and the one for c2 is dropped.
  options = "--csv --meters 2 --ticks 6 --crash 10 --downtime 3"
  with_tool(() => {
    expect run_command("{options} --snapshot").stdout.lines()[1..] == [
      "m0,0,0,delivered,2716,c1,0",
      "m0,0,1,pending,,,5",
      "m1,0,0,delivered,8174,c1,0",
      "m1,0,1,pending,,,5",
    ]
    expect run_command(options).stdout.lines()[1..] == [
      "m0,0,0,delivered,2716,c0 c1,0",
      "m0,0,1,delivered,8975,c0 c1,5",
      "m1,0,0,delivered,8174,c1 c2,0",
      "m1,0,1,delivered,800,c1 c2,5",
    ]
  })
}

test "the trace tells how a reading was lost, and ends with the same report" with scenarios {
  options = "--meters 1 --wrap 2 --buffer 1 --ticks 6 --loss 100 --crash 0"
  with_tool(() => {
    output = run_command("{options} --trace").stdout
    expect output.ends_with(run_command(options).stdout)
    expect output.lines().filter(line => line.contains("0:0 ")).first_items(3) == [
      "    0  m0 takes 0:0 = 2716",
      "    0  m0 > c0  reading 0:0 = 2716  (dropped)",
      "    0  m0 > c1  reading 0:0 = 2716  (dropped)",
    ]
    expect output.contains("    5  m0 pushes out 0:0\n")
    expect output.contains("gaps 0:0..1:0, floor 0:1\n   12  c0 declares m0 0:0 lost\n")
    expect output.contains("   17  c0 > c1  for m0, share 0:0 lost\n")
  })
}

test "the trace shows a restart for each node that's down when the faults stop" with scenarios {
  options = "--trace --meters 1 --collectors 1 --ticks 3 --crash 40 --loss 0 --seed 4"
  with_tool(() => {
    expect run_command(options).stdout.lines()[1..7] == [
      "    1  c0 crashes",
      "    2  m0 crashes",
      "    3  the faults and the readings stop",
      "    3  c0 restarts",
      "    3  m0 restarts",
      "    3  m0 > c0  holding 0:0..0:1",
    ]
  })
}

test "the trace marks a copy that's refused because it has expired" with scenarios {
  // Nothing goes wrong, but a copy takes a tick, and that's all the time that it has.
  options = "--trace --meters 1 --collectors 1 --buffer 1 --interval 1 --ticks 2 --delay 1"
    + " --loss 0 --repeat 0 --stragglers 0 --crash 0"
  with_tool(() => {
    lines = run_command(options).stdout.lines()
    expect lines.filter(line => line.contains(" reading ") or line.contains(" declares ")) == [
      "    1  m0 > c0  reading 0:0 = 2716  (expired)",
      "    2  m0 > c0  reading 0:1 = 8174  (expired)",
      "    6  m0 > c0  reading 0:1 = 8174",
      "    8  c0 declares m0 0:0 lost",
    ]
  })
}

// No two options have the same value here, and none has its default.
const unusual = "--meters 2 --collectors 5 --overlap 3 --wrap 11 --buffer 6 --interval 7 --round 9"
  + " --ticks 200 --loss 21 --repeat 13 --delay 8 --stragglers 17 --crash 1.5 --downtime 19"
  + " --seed 23"

fn setup_of(arguments: Str) -> Setup {
  with Env = FakeEnv { arguments: arguments.words().map(word => "{word}") } {
    cli.given<Options>().setup()
  }
}

test "each option sets its own part of the run" {
  design = Design { counter: Counter { size: 11 }, capacity: 6, interval: 7 }

  // A lap is 11 readings, 7 ticks apart, and a straggler waits for up to two.
  expect design.lap_ticks() == 77
  expect setup_of(unusual) == Setup {
    site: Site.ring(meters: 2, collectors: 5, overlap: 3, design),
    round: 9,
    ticks: 200,
    faults: Faults { loss: 21.0, repeat: 13.0, delay: 8, stragglers: 17.0, straggler_laps: 2 },
    crash: 1.5,
    downtime: 19,
    seed: 23,
  }
}

test "--calm changes five defaults, and an option that's given still wins" {
  expect setup_of("--calm") == setup_of("--loss 0 --repeat 0 --stragglers 0 --crash 0 --delay 1")
  expect setup_of("--calm {unusual}") == setup_of(unusual)
  expect setup_of("--loss 30 --repeat 10 --stragglers 3 --crash 1 --delay 4 --calm") == setup_of("")
}

test "a calm run has only the fault that's asked for" with scenarios {
  csv = """
    meter,lap,number,verdict,watt_hours,stored_by,taken_at
    m0,0,0,lost,,,0
    m0,0,1,lost,,,5
    m0,0,2,delivered,8975,c0 c1,10
    m0,0,3,lost,,,15
    m0,1,0,delivered,5177,c0 c1,20
    m0,1,1,delivered,8266,c0 c1,25
    m0,1,2,lost,,,30
    m0,1,3,delivered,8137,c0 c1,35

    """
  with_tool(() => {
    expect run_command("--loss 85 --calm --meters 1 --ticks 40 --buffer 1 --wrap 4 --csv")
      == CommandResult { stdout: csv }
  })
}

test "changing any one option changes what the command prints" with scenarios {
  with_tool(() => {
    usual = run_command("--ticks 100 --csv").stdout
    words = unusual.words().list()
    for option in words.chunks(2) {
      result = run_command("--ticks 100 --csv {option.join(" ")}")
      expect result.exit_code == 0 and result.stdout != usual
    }
  })
}

test "the example in the README is what the defaults give" with scenarios {
  report = """
    Readings by lap:number, where . is delivered, X is lost and ? is pending

    m0, heard by c0 c1
      0:0  .........X..................XXXX  lost 9, 28-31
      1:0  X.............................X.  lost 0, 30
      2:0  .......

    m1, heard by c1 c2
      0:0  ................................
      1:0  ................X.....            lost 16

    meter  taken  delivered  lost  pending
    m0        71         64     7        0
    m1        54         53     1        0
    all      125        117     8        0

    Settled after 410 ticks and 15 crashes, with seed 1.
    Packets: 1745 sent, 531 dropped, 105 repeated, 47 held back.

    """
  with_tool(() => {
    expect run_command("--meters 2 --ticks 400") == CommandResult { stdout: report }
  })
}

// Counts the copies in this step that reached a collector whose gap has their number, a lap later.
fn Simulation.count_lookalikes(self) -> Int {
  @events.count(event => {
    event is :packet(meter, :report(to, :reading(reading)), :arrived | :expired) and {
      collector = @circles[meter].collectors[to]
      wrap = @circles[meter].meter.design.counter.size
      a_lap_later = (reading.stamp.lap + 1) * wrap + reading.stamp.number
      a_lap_later < collector.memory.next
        and not collector.memory.inbox.has(a_lap_later)
        and not collector.disk.fates.has(a_lap_later)
    }
  })
}

test "stragglers do reach their number's gap a lap later, and never fill it" {
  // With a buffer that's longer than a lap they haven't expired, so only the lap tells them apart.
  buffer = each(4, 100)
  var simulation = Simulation(setup_of("--meters 1 --buffer {buffer} --stragglers 30"))
  var audit = Audit(), lookalikes = 0
  while not simulation.is_over() {
    simulation.step()
    lookalikes += simulation.count_lookalikes()
    audit.check(simulation.circles[0])
  }

  audit.check_end(simulation.circles[0])
  expect lookalikes > 0
}

fn refusal(message: Str) -> CommandResult {
  CommandResult { exit_code: 2, stderr: "gaps: {message} (see --help)\n" }
}

fn file_refusal(message: Str, file: Str = "site.txt") -> CommandResult {
  CommandResult { exit_code: 2, stderr: "gaps: {file}: {message}\n" }
}

test "options that make no sense are refused" with scenarios {
  with_tool(() => {
    expect run_command("--overlap 4") == refusal("--overlap is above --collectors")
    expect run_command("--csv --trace") == refusal("--csv and --trace can't be used together")
    expect run_command("--loss 101") == refusal("--loss: has to be from 0 to 100")
    expect run_command("--wrap 0") == refusal("--wrap must be 1 to 4294967296")
    expect run_command("--buffer 0") == refusal("--buffer must be 1 to 1000000000")
  })
}

fn run_site(site: [u8], options: Str) -> CommandResult {
  write_file("site.txt", site)
  run_command("--site site.txt {options}")
}

fn warned(lines: [Text]) -> Text { lines.map(it => "gaps: warning: {it}\n").join("") }

test "a file that spells out a ring gives exactly the ring's run" (
  meters: Few,
  collectors: Few,
  most_overlap: Few,
  seed: u64,
) with scenarios {
  overlap = min(most_overlap, collectors)
  var site = ""
  for collector in 0..collectors { site.add("collector c{collector}\n") }
  for meter in 0..meters {
    names = List.filled_by(overlap, seat => "c{(meter + seat) % collectors}")
    site.add("meter m{meter} {names.join(" ")}\n")
  }

  ring = "--meters {meters} --collectors {collectors} --overlap {overlap}"
  with_tool(() => {
    for output in ["--trace", "--csv"] {
      options = "{output} --ticks 25 --wrap 3 --buffer 2 --interval 3 --crash 5 --seed {seed}"
      expect run_site(site, options)
        == CommandResult { stdout: run_command("{ring} {options}").stdout }
    }
  })
}

test "the README's example is the same with its ring spelled out" with scenarios {
  site = "collector c0\ncollector c1\ncollector c2\nmeter m0 c0 c1\nmeter m1 c1 c2\n"
  with_tool(() => {
    expect run_site(site, "--ticks 400") == run_command("--meters 2 --ticks 400")
  })
}

test "a site's names and each meter's own settings are in every output" with scenarios {
  site = """
    collector north
    collector south
    meter pump north south wrap=3 buffer=1
    meter well south north wrap=3 buffer=1
    """
  with_tool(() => {
    for output in ["--trace", "--csv"] {
      options = "{output} --ticks 60 --loss 60 --crash 3"
      ring = run_command("{options} --meters 2 --collectors 2 --wrap 3 --buffer 1").stdout
      renamed = ring
        .replace("m0", "pump")
        .replace("m1", "well")
        .replace("c0", "north")
        .replace("c1", "south")
      expect run_site(site, options).stdout.words().list() == renamed.words().list()
    }
  })
}

test "a site file that's wrong is refused, with its name and its first wrong line" with scenarios {
  with_tool(() => {
    expect run_site("collector north\n\nmeter pump south\nmeter", "--trace")
      == file_refusal("line 3: 'south' isn't declared on an earlier line")
    expect run_site("collector north\n", "") == file_refusal("the site has no meter")
    expect run_command("--site other.txt") == file_refusal("no such file or folder", "other.txt")
  })
}

test "bytes that aren't UTF-8 are a mistake only outside a comment" with scenarios {
  with_tool(() => {
    expect run_site(concat(["collector a\nmeter b a # ", [0xfc]]), "--ticks 1").exit_code == 0
    expect run_site(concat(["collector a\nmeter b", [0xfc], " a"]), "").stderr.contains("line 2: ")
  })
}

test "a site is refused with the ring's options, even at their defaults" with scenarios {
  option = each("--meters 3", "--collectors 3", "--overlap 2", "--overlap 4")
  with_tool(() => {
    expect run_site("collector north\nmeter pump north\n", option)
      == refusal("--site can't be used with --meters, --collectors or --overlap")
  })
}

test "an outage loses what only that collector hears, beyond what the buffer holds" with scenarios {
  site = """
    # North is out for 60 ticks.
    collector north
    collector south
    collector spare

    meter pump south north interval=10 wrap=8
    meter flat-2b north   # the options' buffer, interval and wrap
    meter Mill_7\tnorth\twrap=16 buffer=14
    down north 20 80
    """
  output = """
    Readings by lap:number, where . is delivered, X is lost and ? is pending

    pump, heard by south north
      0:0  ........
      1:0  ....

    flat-2b, heard by north
      0:0  ....XXXXXXXXX...........  lost 4-12

    Mill_7, heard by north
      0:0  ................
      1:0  ........

    meter    taken  delivered  lost  pending
    pump        12         12     0        0
    flat-2b     24         15     9        0
    Mill_7      24         24     0        0
    all         60         51     9        0

    Settled after 120 ticks and 1 crash, with seed 1.
    Packets: 335 sent, 0 dropped, 0 repeated, 0 held back.

    """
  with_tool(() => {
    expect run_site(site, "--calm --ticks 120") == CommandResult { stdout: output }
  })
}

test "outages that overlap or touch are one crash, and all end at --ticks" with scenarios {
  site = """
    collector hub
    meter pump hub buffer=2
    down hub 30 40
    down hub 10 20
    down hub 20 35
    down hub 12 15
    down pump 70 1000000000
    down hub 80 90
    """
  output = """
    Readings by lap:number, where . is delivered, X is lost and ? is pending

    pump, heard by hub
      0:0  ..XXXXXX......  lost 2-7

    meter  taken  delivered  lost  pending
    pump      14          8     6        0
    all       14          8     6        0

    Settled after 80 ticks and 2 crashes, with seed 1.
    Packets: 47 sent, 0 dropped, 0 repeated, 0 held back.

    """
  with_tool(() => {
    stderr =
      warned(["down pump 70 1000000000 outlasts --ticks 80", "down hub 80 90 outlasts --ticks 80"])
    expect run_site(site, "--calm --ticks 80") == CommandResult { stdout: output, stderr }
  })
}

test "taken_at lines the losses up with a cut, and skips a meter's outage" with scenarios {
  site = """
    collector north
    collector south
    meter pump south north wrap=4 buffer=2
    down pump 12 23
    cut north pump 25 50
    cut pump south 25 50
    """
  output = """
    meter,lap,number,verdict,watt_hours,stored_by,taken_at
    pump,0,0,delivered,2716,south north,0
    pump,0,1,delivered,8174,south north,5
    pump,0,2,delivered,8975,south north,10
    pump,0,3,delivered,800,south north,23
    pump,1,0,lost,,,28
    pump,1,1,lost,,,33
    pump,1,2,lost,,,38
    pump,1,3,lost,,,43
    pump,2,0,delivered,1617,south north,48
    pump,2,1,delivered,1091,south north,53
    pump,2,2,delivered,9696,south north,58

    """
  with_tool(() => {
    expect run_site(site, "--calm --ticks 60 --csv") == CommandResult { stdout: output }
  })
}

test "a cut between collectors leaves what neither heard pending" with scenarios {
  site = """
    collector north
    collector south
    meter pump north south
    meter well north south
    cut pump north 10 50
    cut pump south 10 50
    cut well north 10 50
    cut south north 0 1000
    """
  output = """
    Readings by lap:number, where . is delivered, X is lost and ? is pending

    pump, heard by north south
      0:0  ..?????.............

    well, heard by north south
      0:0  ....................

    meter  taken  delivered  lost  pending
    pump      20         15     0        5
    well      20         20     0        0
    all       40         35     0        5

    Stopped after 100 ticks and 0 crashes, with seed 1.
    Packets: 394 sent, 184 dropped, 0 repeated, 0 held back.

    """
  with_tool(() => {
    stderr = warned(["cut south north 0 1000 outlasts --ticks 100"])
    expect run_site(site, "--calm --ticks 100 --snapshot")
      == CommandResult { stdout: output, stderr }
  })
}

test "a cut drops what's sent while it lasts, and what's under way still arrives" with scenarios {
  site = "collector hub\nmeter pump hub interval=1\ncut hub pump 1 3\ncut pump hub 4 99"
  with_tool(() => {
    lines = run_site(site, "--calm --ticks 5 --round 9 --trace").stdout.lines()
    expect lines.filter(line => line.contains("pump > hub  reading")).first_items(6) == [
      "    1  pump > hub  reading 0:0 = 2716",
      "    1  pump > hub  reading 0:1 = 8174  (link is cut)",
      "    2  pump > hub  reading 0:2 = 8975  (link is cut)",
      "    4  pump > hub  reading 0:3 = 800",
      "    4  pump > hub  reading 0:4 = 5177  (link is cut)",
      "   11  pump > hub  reading 0:1 = 8174",  // The hub asks for it in its round at tick 9.
    ]
  })
}

test "a cut between a meter and a collector that doesn't hear it is refused" with scenarios {
  site = """
    collector north
    collector south

    # South doesn't hear the pump.
    meter pump north
    cut pump south 10 20
    down north 30 30
    """
  with_tool(() => {
    expect run_site(site, "") == file_refusal(
      "line 6: 'pump' and 'south' aren't two different collectors, or a meter and one that hears it"
    )
  })
}

test "a booking brings a reading forward, and the interval counts from there" with scenarios {
  site = """
    collector north
    meter flat-2b north interval=10
    read flat-2b 23
    """
  output = """
    meter,lap,number,verdict,watt_hours,stored_by,taken_at
    flat-2b,0,0,delivered,2716,north,0
    flat-2b,0,1,delivered,8174,north,10
    flat-2b,0,2,delivered,8975,north,20
    flat-2b,0,3,delivered,800,north,23
    flat-2b,0,4,delivered,5177,north,33
    flat-2b,0,5,delivered,8266,north,43

    """
  with_tool(() => {
    expect run_site(site, "--calm --ticks 50 --csv") == CommandResult { stdout: output }
  })
}

test "bookings can be in any order, and none gives a second reading on a tick" with scenarios {
  site = """
    collector north
    collector south
    meter pump south north interval=10 wrap=4
    meter flat-2b north interval=20
    read pump 26   # out of order
    read pump 10
    read pump 25
    read pump 25
    read pump 0
    read flat-2b 49
    read flat-2b 50
    read pump 1000000000
    """
  output = """
    meter,lap,number,verdict,watt_hours,stored_by,taken_at
    pump,0,0,delivered,2716,south north,0
    pump,0,1,delivered,8975,south north,10
    pump,0,2,delivered,800,south north,20
    pump,0,3,delivered,8266,south north,25
    pump,1,0,delivered,931,south north,26
    pump,1,1,delivered,8137,south north,36
    pump,1,2,delivered,1091,south north,46
    flat-2b,0,0,delivered,8174,north,0
    flat-2b,0,1,delivered,5177,north,20
    flat-2b,0,2,delivered,1617,north,40
    flat-2b,0,3,delivered,9696,north,49

    """
  with_tool(() => {
    stderr = warned(["read pump 1000000000 gave no reading", "read flat-2b 50 gave no reading"])
    expect run_site(site, "--calm --ticks 50 --csv") == CommandResult { stdout: output, stderr }
  })
}

test "bookings in an outage give one reading at the restart, if that's in the run" with scenarios {
  site = """
    collector north
    meter flat-2b north interval=20
    meter shop north interval=20
    down flat-2b 22 30
    read flat-2b 22
    read flat-2b 27
    down shop 45 100
    read shop 50
    """
  output = """
    meter,lap,number,verdict,watt_hours,stored_by,taken_at
    flat-2b,0,0,delivered,2716,north,0
    flat-2b,0,1,delivered,8975,north,20
    flat-2b,0,2,delivered,5177,north,30
    flat-2b,0,3,delivered,931,north,50
    shop,0,0,delivered,8174,north,0
    shop,0,1,delivered,800,north,20
    shop,0,2,delivered,8266,north,40

    """
  with_tool(() => {
    stderr = warned(["down shop 45 100 outlasts --ticks 60", "read shop 50 gave no reading"])
    expect run_site(site, "--calm --ticks 60 --csv") == CommandResult { stdout: output, stderr }
  })
}

test "a booked reading takes a place in the buffer, and can push another out" with scenarios {
  site = """
    collector north
    meter flat-2b north interval=10 wrap=8
    meter flat-2c north interval=10 wrap=8
    down north 15 55
    read flat-2b 21
    """
  output = """
    Readings by lap:number, where . is delivered, X is lost and ? is pending

    flat-2b, heard by north
      0:0  ..XX....  lost 2-3
      1:0  ...

    flat-2c, heard by north
      0:0  ........
      1:0  ..

    meter    taken  delivered  lost  pending
    flat-2b     11          9     2        0
    flat-2c     10         10     0        0
    all         21         19     2        0

    Settled after 100 ticks and 1 crash, with seed 1.
    Packets: 111 sent, 0 dropped, 0 repeated, 0 held back.

    """
  with_tool(() => {
    expect run_site(site, "--calm --ticks 100") == CommandResult { stdout: output }
  })
}

test "a wrong booking is refused as other mistakes are" with scenarios {
  (site, message) = each(
    ("collector north\nmeter pump north\n\nread north 10\n", "line 4: 'north' isn't a meter"),
    (
      "collector north\nread pump 10\nmeter pump north\n",
      "line 2: 'pump' isn't declared on an earlier line",
    ),
    (
      "collector north\nmeter pump north\nread pump 10\nread pump 1000000001\nread pump\n",
      "line 4: TICK must be 0 to 1000000000",
    ),
  )
  with_tool(() => { expect run_site(site, "") == file_refusal(message) })
}

fn taken_at(row: Str) -> Int {
  row.cut_last(',').1?.to_int() else panic("a row ends with its tick")
}

// Runs a site calmly, and returns when each reading that wasn't delivered was taken.
fn undelivered_ticks(site: Str, options: Str) -> List<Int> {
  result = run_site(site, "--calm --csv {options}")
  expect result.exit_code == 0 and result.stderr == ""
  rows = result.stdout.lines()[1..].filter(row => not row.contains(",delivered,"))
  rows.map(row => taken_at(row))
}

test "a gap that's waiting for a peer costs no later reading" with scenarios {
  (buffer, ticks, incidents, lost) = each(
    (1000, 4000, "down b 0 4000\ncut m a 0 1010\ncut m a 2000 2010\ncut m a 2700 3100", 15),
    (1000, 4000, "down b 0 4000\ndown a 0 1010\ndown a 1200 2000", 15),
    (300, 640, "down b 0 640\ncut m a 0 302\ncut m a 330 335\ncut m a 360 640", 7),
    (300, 640, "cut a b 0 640\ncut m b 0 640\ndown a 0 302\ndown a 330 335\ndown a 360 640", 7),
  )
  site = "collector a\ncollector b\nmeter m a b interval=1 buffer={buffer}\n{incidents}"
  with_tool(() => {
    expect undelivered_ticks(site, "--ticks {ticks}") == List.filled_by(lost, tick => Int(tick))
  })
}

test "an outage that fits in the buffer loses nothing, even with long rounds" with scenarios {
  (buffer, outage, options) =
    each((2000, 1600, "--ticks 6000 --round 400"), (320, 300, "--ticks 600 --round 300"))
  site = "collector a\nmeter m a interval=1 buffer={buffer}\ndown a 0 {outage}"
  with_tool(() => { expect undelivered_ticks(site, options) == [] })
}

test "an incident that outlasts the run is warned of, even if it never began" with scenarios {
  (line, options, shown, warning) = each(
    (
      "down a 590 5000",
      "",
      "all      120        120     0",
      "down a 590 5000 outlasts --ticks 600",
    ),
    (
      "down a 50 5000",
      "--ticks 60",
      "Settled after 70 ticks",
      "down a 50 5000 outlasts --ticks 60",
    ),
    ("cut a m 30 31", "--ticks 30 --csv", "8266,a,25\n", "cut a m 30 31 outlasts --ticks 30"),
    (
      " cut\tm  a +07 031 # x",
      "--ticks 030 --trace",
      "Settled",
      "cut m a 7 31 outlasts --ticks 30",
    ),
  )
  with_tool(() => {
    result = run_site("collector a\nmeter m a\n{line}\n", "--calm {options}")
    expect result.exit_code == 0 and result.stdout.contains(shown)
    expect result.stderr == warned([warning])
  })
}

test "a booking that gave no reading is warned of, whatever stopped it" with scenarios {
  (lines, options, shown, tick) = each(
    ("down flat 20 600\nread flat 23", "", "all        4          4     0", 23),
    ("read flat 23\nread flat 30", "--interval 10 --ticks 30 --csv --snapshot", "800,hub,23\n", 30),
    ("read flat 0", "--crash 100 --downtime 1000000000", "no readings", 0),
  )
  with_tool(() => {
    result = run_site("collector hub\nmeter flat hub\n{lines}\n", "--calm {options}")
    expect result.exit_code == 0 and result.stdout.contains(shown)
    expect result.stderr == warned(["read flat {tick} gave no reading"])
  })
}

test "a warning has the whole of a long name" with scenarios {
  name = "m".repeat(2000)
  with_tool(() => {
    expect run_site("collector a\nmeter {name} a\nread {name} 0", "--ticks 0").stderr
      == warned(["read {name} 0 gave no reading"])
  })
}

// Lines are often repeated, and often end or fall just before, on or just after `--ticks`.
type TickTo12 = Int where 0 <= it <= 12

type Line =
  | incident(Subject, from: TickTo12, length: Few)
  | booking(meter: MeterName, tick: TickTo12)

type MeterName = shop | flat

table Subject | words: Str {
  collector   | "down a"
  meter       | "down flat"
  peers       | "cut b a"
  uplink      | "cut shop a"
  downlink    | "cut b flat"
}

test "just the lines that a run cuts short or leaves out are warned of, in order" (
  lines: List<Line>,
  ticks: TickTo12,
  seed: u64,
) with scenarios {
  var site = "collector a\ncollector b\nmeter shop a b\nmeter flat b\n", expected = List<Text>()
  for line in lines {
    match line {
      :incident(subject, from, length) => {
        written = "{subject.words} {from} {from + length}"
        site.add("{written}\n")
        if from + length > ticks { expected.push("{written} outlasts --ticks {ticks}") }
      }
      :booking(meter, tick) => site.add("read {meter.name} {tick}\n")
    }
  }

  options = "--ticks {ticks} --crash 15 --downtime 6 --seed {seed}"
  with_tool(() => {
    rows = run_site(site, "{options} --csv").stdout.lines()
    for meter in MeterName.all {
      for tick in 0..=12 {
        if rows.any(row => row.starts_with(meter.name) and taken_at(row) >= tick) { continue }
        for _ in 0..lines.count(line => line == :booking(meter, tick)) {
          expected.push("read {meter.name} {tick} gave no reading")
        }
      }
    }

    for output in ["", "--csv", "--trace", "--snapshot"] {
      result = run_site(site, "{options} {output}")
      expect result.exit_code == 0 and result.stderr == warned(expected)
    }
  })
}

// Ways to give a site, among other options that may be repeated.
table Argument | words: Str           | is_site: Bool {
  site         | "--site site.txt"    | true
  joined       | "--site=site.txt"    | true
  another      | "--site another.txt" | true
  seed         | "--seed 2"           | false
  calm         | "--calm"             | false
}

test "a command line runs unless it has more than one site" with scenarios {
  arguments = [each(Argument.all), each(Argument.all), each(Argument.all)]
  with_tool(() => {
    for name in ["site.txt", "another.txt"] { write_file(name, "collector a\nmeter m a\n") }
    result = run_command("--ticks 0 {arguments.map(argument => argument.words).join(" ")}")
    if arguments.count(argument => argument.is_site) > 1 {
      expect result == refusal("--site can only be given once")
    } else {
      expect result.exit_code == 0 and result.stderr == ""
    }
  })
}

test "any other option that's repeated takes its last value" {
  words = unusual.words().list()
  for option in words.chunks(2) {
    expect setup_of("{option[0]} 1 {unusual}") == setup_of(unusual)
  }
}
