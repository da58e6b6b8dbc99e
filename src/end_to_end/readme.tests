// The examples in README.md.
import server/scenarios { CommandResult, run_command }
import /src/main { with_tool }
import ./command { run_site }

const incident = """
  collector north
  collector south
  meter pump north south
  meter flat north
  down north 20 50
  """

test "the README's incident replays as shown" with scenarios {
  options = "--calm --ticks 60"
  report = """
    Readings by lap:number, where . is delivered, X is lost and ? is pending

    pump, heard by north south
      0:0  ............

    flat, heard by north
      0:0  ....XXX.....  lost 4-6

    meter  taken  delivered  lost  pending
    pump      12         12     0        0
    flat      12          9     3        0
    all       24         21     3        0

    Settled after 60 ticks and 1 crash, with seed 1.
    Packets: 142 sent, 0 dropped, 0 repeated, 0 held back.

    """
  with_tool(() => {
    expect run_site(incident, options) == CommandResult { stdout: report }
    rows = run_site(incident, "{options} --csv").stdout.lines()
    expect rows.filter(row => not row.contains("delivered")) == [
      "meter,lap,number,verdict,watt_hours,stored_by,taken_at",
      "flat,0,4,lost,,,20",
      "flat,0,5,lost,,,25",
      "flat,0,6,lost,,,30",
    ]
  })
}

test "the README's incident loses nothing with a buffer of 7" with scenarios {
  site = incident.replace("meter flat north", "meter flat north buffer=7")
  with_tool(() => {
    expect run_site(site, "--calm --ticks 60").stdout.contains("all       24         24     0")
  })
}

test "the example in the README is what the defaults give" with scenarios {
  report = """
    Readings by lap:number, where . is delivered, X is lost and ? is pending

    m0, heard by c0 c1
      0:0  .........X..................XXXX  lost 9, 28-31
      1:0  X.............................X.  lost 0, 30
      2:0  .......

    m1, heard by c1 c2
      0:0  ................................
      1:0  ................X.....            lost 16

    meter  taken  delivered  lost  pending
    m0        71         64     7        0
    m1        54         53     1        0
    all      125        117     8        0

    Settled after 410 ticks and 15 crashes, with seed 1.
    Packets: 1745 sent, 531 dropped, 105 repeated, 47 held back.

    """
  with_tool(() => {
    expect run_command("--meters 2 --ticks 400") == CommandResult { stdout: report }
  })
}

test "the README's example is the same with its ring spelled out" with scenarios {
  site = "collector c0\ncollector c1\ncollector c2\nmeter m0 c0 c1\nmeter m1 c1 c2\n"
  with_tool(() => {
    expect run_site(site, "--ticks 400") == run_command("--meters 2 --ticks 400")
  })
}
