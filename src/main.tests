// Tests of the command line. Those of whole runs are in end_to_end/, by subject.
import system { FakeEnv }
import server/scenarios { CommandResult, run_command, write_file }
import ./end_to_end/command { refusal, run_site }

// Lets the scene run the real main on a simulated machine.
pub fn with_tool(scene: fn()) { scenarios.run(main, autostart: false, scene) }

pub fn setup_of(arguments: Str) -> Setup {
  with Env = FakeEnv { arguments: arguments.words().map(word => "{word}") } {
    cli.given<Options>().setup()
  }
}

// No two options have the same value here, and none has its default.
const unusual = "--meters 2 --collectors 5 --overlap 3 --wrap 11 --buffer 6 --interval 7 --round 9"
  + " --ticks 200 --loss 21 --repeat 13 --delay 8 --stragglers 17 --crash 1.5 --downtime 19"
  + " --seed 23"

test "each option sets its own part of the run" {
  design = Design { counter: Counter { size: 11 }, capacity: 6, interval: 7 }

  // A lap is 11 readings, 7 ticks apart, and a straggler waits for up to two.
  expect design.lap_ticks() == 77
  expect setup_of(unusual) == Setup {
    site: Site.ring(meters: 2, collectors: 5, overlap: 3, design),
    round: 9,
    ticks: 200,
    faults: Faults { loss: 21.0, repeat: 13.0, delay: 8, stragglers: 17.0, straggler_laps: 2 },
    crash: 1.5,
    downtime: 19,
    seed: 23,
  }
}

test "--calm changes five defaults, and an option that's given still wins" {
  expect setup_of("--calm") == setup_of("--loss 0 --repeat 0 --stragglers 0 --crash 0 --delay 1")
  expect setup_of("--calm {unusual}") == setup_of(unusual)
  expect setup_of("--loss 30 --repeat 10 --stragglers 3 --crash 1 --delay 4 --calm") == setup_of("")
}

test "a calm run has only the fault that's asked for" with scenarios {
  csv = """
    meter,lap,number,verdict,watt_hours,stored_by,taken_at
    m0,0,0,lost,,,0
    m0,0,1,lost,,,5
    m0,0,2,delivered,8975,c0 c1,10
    m0,0,3,lost,,,15
    m0,1,0,delivered,5177,c0 c1,20
    m0,1,1,delivered,8266,c0 c1,25
    m0,1,2,lost,,,30
    m0,1,3,delivered,8137,c0 c1,35

    """
  with_tool(() => {
    expect run_command("--loss 85 --calm --meters 1 --ticks 40 --buffer 1 --wrap 4 --csv")
      == CommandResult { stdout: csv }
  })
}

test "changing any one option changes what the command prints" with scenarios {
  with_tool(() => {
    usual = run_command("--ticks 100 --csv").stdout
    words = unusual.words().list()
    for option in words.chunks(2) {
      result = run_command("--ticks 100 --csv {option.join(" ")}")
      expect result.exit_code == 0 and result.stdout != usual
    }
  })
}

test "options that make no sense are refused" with scenarios {
  with_tool(() => {
    expect run_command("--overlap 4") == refusal("--overlap is above --collectors")
    expect run_command("--csv --trace") == refusal("--csv and --trace can't be used together")
    expect run_command("--loss 101") == refusal("--loss: has to be from 0 to 100")
    expect run_command("--wrap 0") == refusal("--wrap must be 1 to 4294967296")
    expect run_command("--buffer 0") == refusal("--buffer must be 1 to 1000000000")
  })
}

test "a site is refused with the ring's options, even at their defaults" with scenarios {
  option = each("--meters 3", "--collectors 3", "--overlap 2", "--overlap 4")
  with_tool(() => {
    expect run_site("collector north\nmeter pump north\n", option)
      == refusal("--site can't be used with --meters, --collectors or --overlap")
  })
}

// Ways to give a site, among other options that may be repeated.
table Argument | words: Str           | is_site: Bool {
  site         | "--site site.txt"    | true
  joined       | "--site=site.txt"    | true
  another      | "--site another.txt" | true
  seed         | "--seed 2"           | false
  calm         | "--calm"             | false
}

test "a command line runs unless it has more than one site" with scenarios {
  arguments = [each(Argument.all), each(Argument.all), each(Argument.all)]
  with_tool(() => {
    for name in ["site.txt", "another.txt"] { write_file(name, "collector a\nmeter m a\n") }
    result = run_command("--ticks 0 {arguments.map(argument => argument.words).join(" ")}")
    if arguments.count(argument => argument.is_site) > 1 {
      expect result == refusal("--site can only be given once")
    } else {
      expect result.exit_code == 0 and result.stderr == ""
    }
  })
}

test "any other option that's repeated takes its last value" {
  words = unusual.words().list()
  for option in words.chunks(2) {
    expect setup_of("{option[0]} 1 {unusual}") == setup_of(unusual)
  }
}

test "a run goes by the last --ticks and the last --seed" with scenarios {
  options = "--meters 2 --collectors 3 --overlap 3 --seed 5 --ticks 90 --ticks 0 --seed 9"
  output = """
    Readings by lap:number, where . is delivered, X is lost and ? is pending

    m0, heard by c0 c1 c2
      no readings

    m1, heard by c1 c2 c0
      no readings

    meter  taken  delivered  lost  pending
    m0         0          0     0        0
    m1         0          0     0        0
    all        0          0     0        0

    Settled after 0 ticks and 0 crashes, with seed 9.
    Packets: 0 sent, 0 dropped, 0 repeated, 0 held back.

    """
  with_tool(() => {
    expect run_command(options) == CommandResult { stdout: output }
  })
}
