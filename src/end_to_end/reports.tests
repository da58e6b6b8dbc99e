// The chart, the totals, the CSV and the trace.
import server/scenarios { CommandResult, run_command }
import /src/main { with_tool }
import ./command { run_site }

// One meter takes 10 readings, and nothing gets through until the faults stop.
const blackout = "--meters 1 --wrap 4 --buffer 2 --ticks 50 --loss 100 --crash 0"

test "the report shows what arrived and what's gone" with scenarios {
  report = """
    Readings by lap:number, where . is delivered, X is lost and ? is pending

    m0, heard by c0 c1
      0:0  XXXX  lost 0-3
      1:0  XXXX  lost 0-3
      2:0  ..

    meter  taken  delivered  lost  pending
    m0        10          2     8        0
    all       10          2     8        0

    Settled after 62 ticks and 0 crashes, with seed 1.
    Packets: 132 sent, 96 dropped, 0 repeated, 0 held back.

    """
  with_tool(() => {
    expect run_command(blackout) == CommandResult { stdout: report }
  })
}

test "a snapshot calls nothing lost or delivered until the collectors know" with scenarios {
  with_tool(() => {
    report = run_command("{blackout} --snapshot").stdout
    expect report.contains("  0:0  ????\n  1:0  ????\n  2:0  ??\n")
    expect report.contains("all       10          0     0       10\n\nStopped after 50 ticks")
  })
}

test "each meter is heard by its own run of collectors" with scenarios {
  with_tool(() => {
    report = run_command("--collectors 4 --overlap 3 --ticks 0").stdout
    expect report.contains("m1, heard by c1 c2 c3\n  no readings\n\nm2, heard by c2 c3 c0\n")
    expect run_command("--collectors 1 --ticks 0").stdout.contains("m2, heard by c0\n")
  })
}

test "the CSV has a line for each reading, with a value only if it was delivered" with scenarios {
  header = "meter,lap,number,verdict,watt_hours,stored_by,taken_at\n"
  options = "--csv --meters 1 --wrap 2 --buffer 1 --ticks 15 --loss 100 --crash 0"
  with_tool(() => {
    expect run_command(options).stdout
      == "{header}m0,0,0,lost,,,0\nm0,0,1,lost,,,5\nm0,1,0,delivered,8975,c0 c1,10\n"
    expect run_command("{options} --snapshot").stdout
      == "{header}m0,0,0,pending,,,0\nm0,0,1,pending,,,5\nm0,1,0,pending,,,10\n"
  })
}

test "in a snapshot, the CSV names only the collectors that have a reading" with scenarios {
  // The first copies reach c1 alone, since c0 is down and the one for c2 is dropped.
  options = "--csv --meters 2 --ticks 6 --crash 10 --downtime 3"
  with_tool(() => {
    expect run_command("{options} --snapshot").stdout.lines()[1..] == [
      "m0,0,0,delivered,2716,c1,0",
      "m0,0,1,pending,,,5",
      "m1,0,0,delivered,8174,c1,0",
      "m1,0,1,pending,,,5",
    ]
    expect run_command(options).stdout.lines()[1..] == [
      "m0,0,0,delivered,2716,c0 c1,0",
      "m0,0,1,delivered,8975,c0 c1,5",
      "m1,0,0,delivered,8174,c1 c2,0",
      "m1,0,1,delivered,800,c1 c2,5",
    ]
  })
}

test "the trace tells how a reading was lost, and ends with the same report" with scenarios {
  options = "--meters 1 --wrap 2 --buffer 1 --ticks 6 --loss 100 --crash 0"
  with_tool(() => {
    output = run_command("{options} --trace").stdout
    expect output.ends_with(run_command(options).stdout)
    expect output.lines().filter(line => line.contains("0:0 ")).first_items(3) == [
      "    0  m0 takes 0:0 = 2716",
      "    0  m0 > c0  reading 0:0 = 2716  (dropped)",
      "    0  m0 > c1  reading 0:0 = 2716  (dropped)",
    ]
    expect output.contains("    5  m0 pushes out 0:0\n")
    expect output.contains("gaps 0:0..1:0, floor 0:1\n   12  c0 declares m0 0:0 lost\n")
    expect output.contains("   17  c0 > c1  for m0, share 0:0 lost\n")
  })
}

test "the trace shows a restart for each node that's down when the faults stop" with scenarios {
  options = "--trace --meters 1 --collectors 1 --ticks 3 --crash 40 --loss 0 --seed 4"
  with_tool(() => {
    expect run_command(options).stdout.lines()[1..7] == [
      "    1  c0 crashes",
      "    2  m0 crashes",
      "    3  the faults and the readings stop",
      "    3  c0 restarts",
      "    3  m0 restarts",
      "    3  m0 > c0  holding 0:0..0:1",
    ]
  })
}

test "the trace marks a copy that's refused because it has expired" with scenarios {
  // Nothing goes wrong, but a copy takes a tick, and that's all the time that it has.
  options = "--trace --meters 1 --collectors 1 --buffer 1 --interval 1 --ticks 2 --delay 1"
    + " --loss 0 --repeat 0 --stragglers 0 --crash 0"
  with_tool(() => {
    lines = run_command(options).stdout.lines()
    expect lines.filter(line => line.contains(" reading ") or line.contains(" declares ")) == [
      "    1  m0 > c0  reading 0:0 = 2716  (expired)",
      "    2  m0 > c0  reading 0:1 = 8174  (expired)",
      "    6  m0 > c0  reading 0:1 = 8174",
      "    8  c0 declares m0 0:0 lost",
    ]
  })
}

test "a whole trace follows a reading from its cut link to its loss" with scenarios {
  site = "collector hub\nmeter pump hub buffer=1 interval=2\ncut pump hub 0 1\n"
  output = """
        0  pump takes 0:0 = 2716
        0  pump > hub  reading 0:0 = 2716  (link is cut)
        0  pump > hub  holding 0:0..0:1  (link is cut)
        0  hub > pump  acknowledge ..0:0  (link is cut)
        2  pump takes 0:1 = 8174
        2  pump pushes out 0:0
        3  the faults and the readings stop
        3  pump > hub  reading 0:1 = 8174
        5  pump > hub  holding 0:1..0:2
        5  hub > pump  acknowledge ..0:0
        5  hub > pump  resend 0:0..0:1
        8  hub declares pump 0:0 lost
        9  pump > hub  holding 0:1..0:2
        9  hub > pump  acknowledge ..0:2
    Readings by lap:number, where . is delivered, X is lost and ? is pending

    pump, heard by hub
      0:0  X.  lost 0

    meter  taken  delivered  lost  pending
    pump       2          1     1        0
    all        2          1     1        0

    Settled after 10 ticks and 0 crashes, with seed 1.
    Packets: 9 sent, 3 dropped, 0 repeated, 0 held back.

    """
  with_tool(() => {
    expect run_site(site, "--calm --ticks 3 --trace") == CommandResult { stdout: output }
  })
}

test "a run of losses is named on each row of the chart that it crosses" with scenarios {
  site = "collector hub\r\nmeter pump hub wrap=70 interval=2\r\ncut hub pump 120 150\r\n"
  output = """
    Readings by lap:number, where . is delivered, X is lost and ? is pending

    pump, heard by hub
       0:0  ............................................................XXXX  lost 60-63
      0:64  XXXXXX                                                            lost 64-69
       1:0  XXXX......                                                        lost 0-3

    meter  taken  delivered  lost  pending
    pump      80         66    14        0
    all       80         66    14        0

    Settled after 162 ticks and 0 crashes, with seed 1.
    Packets: 166 sent, 31 dropped, 0 repeated, 0 held back.

    """
  with_tool(() => {
    expect run_site(site, "--calm --ticks 160") == CommandResult { stdout: output }
  })
}
