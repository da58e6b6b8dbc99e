// A site's outages and cuts.
import server/scenarios { CommandResult }
import /src/main { with_tool }
import ./command { file_refusal, run_site, warned }

test "an outage loses what only that collector hears, beyond what the buffer holds" with scenarios {
  site = """
    # North is out for 60 ticks.
    collector north
    collector south
    collector spare

    meter pump south north interval=10 wrap=8
    meter flat-2b north   # the options' buffer, interval and wrap
    meter Mill_7\tnorth\twrap=16 buffer=14
    down north 20 80
    """
  output = """
    Readings by lap:number, where . is delivered, X is lost and ? is pending

    pump, heard by south north
      0:0  ........
      1:0  ....

    flat-2b, heard by north
      0:0  ....XXXXXXXXX...........  lost 4-12

    Mill_7, heard by north
      0:0  ................
      1:0  ........

    meter    taken  delivered  lost  pending
    pump        12         12     0        0
    flat-2b     24         15     9        0
    Mill_7      24         24     0        0
    all         60         51     9        0

    Settled after 120 ticks and 1 crash, with seed 1.
    Packets: 335 sent, 0 dropped, 0 repeated, 0 held back.

    """
  with_tool(() => {
    expect run_site(site, "--calm --ticks 120") == CommandResult { stdout: output }
  })
}

test "outages that overlap or touch are one crash, and all end at --ticks" with scenarios {
  site = """
    collector hub
    meter pump hub buffer=2
    down hub 30 40
    down hub 10 20
    down hub 20 35
    down hub 12 15
    down pump 70 1000000000
    down hub 80 90
    """
  output = """
    Readings by lap:number, where . is delivered, X is lost and ? is pending

    pump, heard by hub
      0:0  ..XXXXXX......  lost 2-7

    meter  taken  delivered  lost  pending
    pump      14          8     6        0
    all       14          8     6        0

    Settled after 80 ticks and 2 crashes, with seed 1.
    Packets: 47 sent, 0 dropped, 0 repeated, 0 held back.

    """
  with_tool(() => {
    stderr =
      warned(["down pump 70 1000000000 outlasts --ticks 80", "down hub 80 90 outlasts --ticks 80"])
    expect run_site(site, "--calm --ticks 80") == CommandResult { stdout: output, stderr }
  })
}

test "taken_at lines the losses up with a cut, and skips a meter's outage" with scenarios {
  site = """
    collector north
    collector south
    meter pump south north wrap=4 buffer=2
    down pump 12 23
    cut north pump 25 50
    cut pump south 25 50
    """
  output = """
    meter,lap,number,verdict,watt_hours,stored_by,taken_at
    pump,0,0,delivered,2716,south north,0
    pump,0,1,delivered,8174,south north,5
    pump,0,2,delivered,8975,south north,10
    pump,0,3,delivered,800,south north,23
    pump,1,0,lost,,,28
    pump,1,1,lost,,,33
    pump,1,2,lost,,,38
    pump,1,3,lost,,,43
    pump,2,0,delivered,1617,south north,48
    pump,2,1,delivered,1091,south north,53
    pump,2,2,delivered,9696,south north,58

    """
  with_tool(() => {
    expect run_site(site, "--calm --ticks 60 --csv") == CommandResult { stdout: output }
  })
}

test "a cut between collectors leaves what neither heard pending" with scenarios {
  site = """
    collector north
    collector south
    meter pump north south
    meter well north south
    cut pump north 10 50
    cut pump south 10 50
    cut well north 10 50
    cut south north 0 1000
    """
  output = """
    Readings by lap:number, where . is delivered, X is lost and ? is pending

    pump, heard by north south
      0:0  ..?????.............

    well, heard by north south
      0:0  ....................

    meter  taken  delivered  lost  pending
    pump      20         15     0        5
    well      20         20     0        0
    all       40         35     0        5

    Stopped after 100 ticks and 0 crashes, with seed 1.
    Packets: 394 sent, 184 dropped, 0 repeated, 0 held back.

    """
  with_tool(() => {
    stderr = warned(["cut south north 0 1000 outlasts --ticks 100"])
    expect run_site(site, "--calm --ticks 100 --snapshot")
      == CommandResult { stdout: output, stderr }
  })
}

test "a cut drops what's sent while it lasts, and what's under way still arrives" with scenarios {
  site = "collector hub\nmeter pump hub interval=1\ncut hub pump 1 3\ncut pump hub 4 99"
  with_tool(() => {
    lines = run_site(site, "--calm --ticks 5 --round 9 --trace").stdout.lines()
    expect lines.filter(line => line.contains("pump > hub  reading")).first_items(6) == [
      "    1  pump > hub  reading 0:0 = 2716",
      "    1  pump > hub  reading 0:1 = 8174  (link is cut)",
      "    2  pump > hub  reading 0:2 = 8975  (link is cut)",
      "    4  pump > hub  reading 0:3 = 800",
      "    4  pump > hub  reading 0:4 = 5177  (link is cut)",
      "   11  pump > hub  reading 0:1 = 8174",  // The hub asks for it in its round at tick 9.
    ]
  })
}

test "a cut between a meter and a collector that doesn't hear it is refused" with scenarios {
  site = """
    collector north
    collector south

    # South doesn't hear the pump.
    meter pump north
    cut pump south 10 20
    down north 30 30
    """
  with_tool(() => {
    expect run_site(site, "") == file_refusal(
      "line 6: 'pump' and 'south' aren't two different collectors, or a meter and one that hears it"
    )
  })
}

test "one disk is enough for a delivery, while the other collector is down" with scenarios {
  site = "collector north\ncollector south\nmeter pump north south\ndown south 10 30\n"
  output = """
    meter,lap,number,verdict,watt_hours,stored_by,taken_at
    pump,0,0,delivered,2716,north south,0
    pump,0,1,delivered,8174,north south,5
    pump,0,2,delivered,8975,north,10
    pump,0,3,delivered,800,north,15
    pump,0,4,delivered,5177,north,20
    pump,0,5,pending,,,25

    """
  with_tool(() => {
    stderr = warned(["down south 10 30 outlasts --ticks 26"])
    expect run_site(site, "--calm --ticks 26 --snapshot --csv")
      == CommandResult { stdout: output, stderr }
  })
}

test "what's pushed out stays pending until a collector hears the meter" with scenarios {
  site = "collector a\ncollector b\nmeter flat a b\ncut flat a 20 100\ncut flat b 20 100\n"
  output = """
    Readings by lap:number, where . is delivered, X is lost and ? is pending

    flat, heard by a b
      0:0  ....????????????????

    meter  taken  delivered  lost  pending
    flat      20          4     0       16
    all       20          4     0       16

    Stopped after 100 ticks and 0 crashes, with seed 1.
    Packets: 190 sent, 112 dropped, 0 repeated, 0 held back.

    """
  with_tool(() => {
    expect run_site(site, "--calm --ticks 100 --snapshot") == CommandResult { stdout: output }
  })
}
