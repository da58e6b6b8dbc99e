// A site's booked readings.
import server/scenarios { CommandResult }
import /src/main { with_tool }
import ./command { file_refusal, run_site, warned }

test "a booking brings a reading forward, and the interval counts from there" with scenarios {
  site = """
    collector north
    meter flat-2b north interval=10
    read flat-2b 23
    """
  output = """
    meter,lap,number,verdict,watt_hours,stored_by,taken_at
    flat-2b,0,0,delivered,2716,north,0
    flat-2b,0,1,delivered,8174,north,10
    flat-2b,0,2,delivered,8975,north,20
    flat-2b,0,3,delivered,800,north,23
    flat-2b,0,4,delivered,5177,north,33
    flat-2b,0,5,delivered,8266,north,43

    """
  with_tool(() => {
    expect run_site(site, "--calm --ticks 50 --csv") == CommandResult { stdout: output }
  })
}

test "bookings can be in any order, and none gives a second reading on a tick" with scenarios {
  site = """
    collector north
    collector south
    meter pump south north interval=10 wrap=4
    meter flat-2b north interval=20
    read pump 26   # out of order
    read pump 10
    read pump 25
    read pump 25
    read pump 0
    read flat-2b 49
    read flat-2b 50
    read pump 1000000000
    """
  output = """
    meter,lap,number,verdict,watt_hours,stored_by,taken_at
    pump,0,0,delivered,2716,south north,0
    pump,0,1,delivered,8975,south north,10
    pump,0,2,delivered,800,south north,20
    pump,0,3,delivered,8266,south north,25
    pump,1,0,delivered,931,south north,26
    pump,1,1,delivered,8137,south north,36
    pump,1,2,delivered,1091,south north,46
    flat-2b,0,0,delivered,8174,north,0
    flat-2b,0,1,delivered,5177,north,20
    flat-2b,0,2,delivered,1617,north,40
    flat-2b,0,3,delivered,9696,north,49

    """
  with_tool(() => {
    stderr = warned(["read pump 1000000000 gave no reading", "read flat-2b 50 gave no reading"])
    expect run_site(site, "--calm --ticks 50 --csv") == CommandResult { stdout: output, stderr }
  })
}

test "bookings in an outage give one reading at the restart, if that's in the run" with scenarios {
  site = """
    collector north
    meter flat-2b north interval=20
    meter shop north interval=20
    down flat-2b 22 30
    read flat-2b 22
    read flat-2b 27
    down shop 45 100
    read shop 50
    """
  output = """
    meter,lap,number,verdict,watt_hours,stored_by,taken_at
    flat-2b,0,0,delivered,2716,north,0
    flat-2b,0,1,delivered,8975,north,20
    flat-2b,0,2,delivered,5177,north,30
    flat-2b,0,3,delivered,931,north,50
    shop,0,0,delivered,8174,north,0
    shop,0,1,delivered,800,north,20
    shop,0,2,delivered,8266,north,40

    """
  with_tool(() => {
    stderr = warned(["down shop 45 100 outlasts --ticks 60", "read shop 50 gave no reading"])
    expect run_site(site, "--calm --ticks 60 --csv") == CommandResult { stdout: output, stderr }
  })
}

test "a booked reading takes a place in the buffer, and can push another out" with scenarios {
  site = """
    collector north
    meter flat-2b north interval=10 wrap=8
    meter flat-2c north interval=10 wrap=8
    down north 15 55
    read flat-2b 21
    """
  output = """
    Readings by lap:number, where . is delivered, X is lost and ? is pending

    flat-2b, heard by north
      0:0  ..XX....  lost 2-3
      1:0  ...

    flat-2c, heard by north
      0:0  ........
      1:0  ..

    meter    taken  delivered  lost  pending
    flat-2b     11          9     2        0
    flat-2c     10         10     0        0
    all         21         19     2        0

    Settled after 100 ticks and 1 crash, with seed 1.
    Packets: 111 sent, 0 dropped, 0 repeated, 0 held back.

    """
  with_tool(() => {
    expect run_site(site, "--calm --ticks 100") == CommandResult { stdout: output }
  })
}

test "a wrong booking is refused as other mistakes are" with scenarios {
  (site, message) = each(
    ("collector north\nmeter pump north\n\nread north 10\n", "line 4: 'north' isn't a meter"),
    (
      "collector north\nread pump 10\nmeter pump north\n",
      "line 2: 'pump' isn't declared on an earlier line",
    ),
    (
      "collector north\nmeter pump north\nread pump 10\nread pump 1000000001\nread pump\n",
      "line 4: TICK must be 0 to 1000000000",
    ),
  )
  with_tool(() => { expect run_site(site, "") == file_refusal(message) })
}

test "a booking makes a copy expire sooner, even if an outage delays it" with scenarios {
  site = "collector hub\nmeter flat hub buffer=1 interval=10\ndown flat 21 35\nread flat 21\n"
  output = """
    meter,lap,number,verdict,watt_hours,stored_by,taken_at
    flat,0,0,delivered,2716,hub,0
    flat,0,1,delivered,8174,hub,10
    flat,0,2,lost,,,20
    flat,0,3,delivered,800,hub,35
    flat,0,4,delivered,5177,hub,45

    """
  with_tool(() => {
    expect run_site(site, "--calm --ticks 50 --csv") == CommandResult { stdout: output }
  })
}
