// These tests run the real main on a simulated machine.
import server/scenarios { CommandResult, run_command }

fn with_tool(scene: fn()) { scenarios.run(main, autostart: false, scene) }

// One meter takes 10 readings, and nothing gets through until the faults stop.
const blackout = "--meters 1 --wrap 4 --buffer 2 --ticks 50 --loss 100 --crash 0"

test "the report shows what arrived and what's gone" with scenarios {
  report = """
    Readings by lap:number, where . is delivered, X is lost and ? is pending

    m0, heard by c0 c1
      0:0  XXXX  lost 0-3
      1:0  XXXX  lost 0-3
      2:0  ..

    meter  taken  delivered  lost  pending
    m0        10          2     8        0
    all       10          2     8        0

    Settled after 62 ticks and 0 crashes, with seed 1.
    Packets: 132 sent, 96 dropped, 0 repeated, 0 held back.

    """
  with_tool(() => {
    expect run_command(blackout) == CommandResult { stdout: report }
  })
}

test "a snapshot calls nothing lost or delivered until the collectors know" with scenarios {
  with_tool(() => {
    report = run_command("{blackout} --snapshot").stdout
    expect report.contains("  0:0  ????\n  1:0  ????\n  2:0  ??\n")
    expect report.contains("all       10          0     0       10\n\nStopped after 50 ticks")
  })
}

test "each meter is heard by its own run of collectors" with scenarios {
  with_tool(() => {
    report = run_command("--collectors 4 --overlap 3 --ticks 0").stdout
    expect report.contains("m1, heard by c1 c2 c3\n  no readings\n\nm2, heard by c2 c3 c0\n")
    expect run_command("--collectors 1 --ticks 0").stdout.contains("m2, heard by c0\n")
  })
}

test "the CSV has a line for each reading, with a value only if it was delivered" with scenarios {
  header = "meter,lap,number,verdict,watt_hours,stored_by\n"
  options = "--csv --meters 1 --wrap 2 --buffer 1 --ticks 15 --loss 100 --crash 0"
  with_tool(() => {
    expect run_command(options).stdout
      == "{header}m0,0,0,lost,,\nm0,0,1,lost,,\nm0,1,0,delivered,8975,c0 c1\n"
    expect run_command("{options} --snapshot").stdout
      == "{header}m0,0,0,pending,,\nm0,0,1,pending,,\nm0,1,0,pending,,\n"
  })
}

test "the trace tells how a reading was lost, and ends with the same report" with scenarios {
  options = "--meters 1 --wrap 2 --buffer 1 --ticks 6 --loss 100 --crash 0"
  with_tool(() => {
    output = run_command("{options} --trace").stdout
    expect output.ends_with(run_command(options).stdout)
    expect output.lines().filter(line => line.contains("0:0 ")).first_items(3) == [
      "    0  m0 takes 0:0 = 2716",
      "    0  m0 > c0  reading 0:0 = 2716  (dropped)",
      "    0  m0 > c1  reading 0:0 = 2716  (dropped)",
    ]
    expect output.contains("    5  m0 pushes out 0:0\n")
    expect output.contains("gaps 0:0..1:0, floor 0:1\n   12  c0 declares m0 0:0 lost\n")
    expect output.contains("   17  c0 > c1  for m0, share 0:0 lost\n")
  })
}

fn refusal(message: Str) -> CommandResult {
  CommandResult { exit_code: 2, stderr: "gaps: {message} (see --help)\n" }
}

test "options that make no sense are refused" with scenarios {
  with_tool(() => {
    expect run_command("--overlap 4") == refusal("--overlap is above --collectors")
    expect run_command("--csv --trace") == refusal("--csv and --trace can't be used together")
    expect run_command("--loss 101") == refusal("--loss: has to be from 0 to 100")
    expect run_command("--wrap 0") == refusal("--wrap must be 1 to 4294967296")
    expect run_command("--buffer 0") == refusal("--buffer must be 1 to 1000000000")
  })
}
