// Reads the command line, runs the simulation and prints the result.
import cli
import io
import system
import ./counter { Counter }
import ./meter { Design }
import ./network { Faults }
import ./ranges { Count, CounterSize, Percent, RunLength }
import ./report
import ./simulation { Setup, Simulation }
import ./site { Site }
import ./site_file { Mistake }
import ./timeline
import ./warnings

const ring_size = 3

// Simulates meters and collectors on an unreliable network, and shows which readings arrived.
data Options {
  site: cli.File?,         // a file that describes the site, in place of the ring
  meters: Count?,          // how many meters (3 by default)
  collectors: Count?,      // how many collectors (3 by default)
  overlap: Count?,         // how many collectors hear each meter (2, if there are that many)
  wrap: CounterSize = 32,  // how many numbers a meter's counter has
  buffer: Count = 4,       // how many readings a meter holds
  interval: Count = 5,     // ticks between a meter's readings
  round: Count = 4,        // ticks between a node's rounds of talking
  ticks: RunLength = 600,  // how long the readings and the faults go on
  loss: Percent?,          // percent of packets that are dropped (30 by default)
  repeat: Percent?,        // percent of the rest that arrive twice (10 by default)
  delay: Count?,           // the most ticks that a packet normally takes (4 by default)
  stragglers: Percent?,    // percent of packets held back for up to two laps (3 by default)
  crash: Percent?,         // percent chance that a node crashes on each tick (1 by default)
  downtime: Count = 60,    // the most ticks that a crashed node stays down
  seed: u64 = 1,           // decides every random choice
  calm: Bool,              // default to no random faults, and a --delay of 1
  snapshot: Bool,          // stop after --ticks, without waiting for the nodes to settle
  csv: Bool,               // print a line for each reading in place of the chart
  trace: Bool,             // print every event before the chart
}
  where site is none or (meters is none and collectors is none and overlap is none),
    "--site can't be used with --meters, --collectors or --overlap",
    (overlap else 1) <= (collectors else ring_size), "--overlap is above --collectors",
    not (csv and trace), "--csv and --trace can't be used together"

Options is cli.Cli

// The defaults that --calm changes. The comments in Options repeat them for --help.
data Defaults { loss: Percent, repeat: Percent, delay: Count, stragglers: Percent, crash: Percent }

const usual_defaults = Defaults { loss: 30.0, repeat: 10.0, delay: 4, stragglers: 3.0, crash: 1.0 }
const calm_defaults = Defaults { loss: 0.0, repeat: 0.0, delay: 1, stragglers: 0.0, crash: 0.0 }

fn Options.load_site(self) -> Site {
  design = Design { counter: Counter { size: @wrap }, capacity: @buffer, interval: @interval }
  if @site is some(file) {
    // Bytes that aren't UTF-8 are harmless in a comment, and anywhere else they're a line's
    // mistake.
    return site_file.parse(io.read(file.path()).utf8_lossy(), design)
  }

  collectors = @collectors else ring_size
  Site.ring(@meters else ring_size, collectors, @overlap else min(2, collectors), design)
}

fn Options.setup(self) -> Setup {
  defaults = if @calm { calm_defaults } else { usual_defaults }
  Setup {
    site: @load_site(),
    round: @round,
    ticks: @ticks,
    faults: Faults {
      loss: @loss else defaults.loss,
      repeat: @repeat else defaults.repeat,
      delay: @delay else defaults.delay,
      stragglers: @stragglers else defaults.stragglers,
      straggler_laps: 2,
    },
    crash: @crash else defaults.crash,
    downtime: @downtime,
    seed: @seed,
  }
}

fn Options.is_done(self, simulation: Simulation) -> Bool {
  if @snapshot { simulation.now == @ticks } else { simulation.is_over() }
}

// Runs to the end, and prints any trace as it goes, since that can be too long to hold.
fn run(options: Options, edit simulation: Simulation, print: fn([u8]) fails io.Error) {
  proved require simulation.is_on_time()

  while not options.is_done(simulation) {
    // Each step leaves the next what it needs to keep the bookings.
    invariant simulation.is_on_time()

    tick = simulation.now
    simulation.step()
    if options.trace {
      print(timeline.lines(simulation.setup.site, tick, simulation.events))
    }
  }
}

// Counts the --site options, so that a second one is refused and can't replace the first unnoticed.
// Options can't tell: std/cli keeps only a repeated option's last value, and --help would say that
// a List can be repeated. In a command line that it accepts, no value looks like an option, so this
// count is exact.
fn count_sites() -> Size { Env.args().count(arg => arg.cut('=').0 == "--site") }

fn main() -> u8 {
  options = cli.read<Options>("gaps") catch e { return cli.report(e) }
  if count_sites() > 1 {
    return cli.report(cli.invalid("gaps", "--site can only be given once"))
  }

  setup = options.setup() catch e {
    message = match e {
      io.Error(error) => error.unquoted()
      Mistake(mistake) => "{options.site?.text() else "--site"}: {mistake.message()}"
    }

    return io.report(2, "gaps: {system.unquoted_line(message)}")
  }

  var simulation = Simulation(setup)
  io.with_stdout(print => {
    run(options, edit simulation, print)
    print(if options.csv { report.csv(simulation) } else { report.text(simulation) })
  }) catch e {
    return io.report(1, "gaps: the output is incomplete: {e}")
  }

  for warning in warnings.of_run(simulation) { io.print_error("gaps: warning: {warning}") }
  0
}
