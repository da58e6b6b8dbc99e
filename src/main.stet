// Reads the command line, runs the simulation and prints the result.
import cli
import io
import ./counter { Counter, CounterSize }
import ./meter { Count, Design }
import ./network { Faults, Percent }
import ./report
import ./simulation { Setup, Simulation }
import ./timeline

type Ticks = Int where 0 <= it <= 1_000_000_000

// Simulates meters and collectors on an unreliable network, and shows which readings arrived.
data Options {
  meters: Count = 3,          // how many meters
  collectors: Count = 3,      // how many collectors
  overlap: Count?,            // how many collectors hear each meter (2, if there are that many)
  wrap: CounterSize = 32,     // how many numbers a meter's counter has
  buffer: Count = 4,          // how many readings a meter holds
  interval: Count = 5,        // ticks between a meter's readings
  round: Count = 4,           // ticks between a node's rounds of talking
  ticks: Ticks = 600,         // how long the readings and the faults go on
  loss: Percent = 30.0,       // percent of packets that are dropped
  repeat: Percent = 10.0,     // percent of the rest that arrive twice
  delay: Count = 4,           // the most ticks that a packet normally takes
  stragglers: Percent = 3.0,  // percent of packets held back, for up to two laps of the counter
  crash: Percent = 1.0,       // percent chance that a node crashes on each tick
  downtime: Count = 60,       // the most ticks that a crashed node stays down
  seed: u64 = 1,              // decides every random choice
  snapshot: Bool,             // stop after --ticks, without waiting for the nodes to settle
  csv: Bool,                  // print a line for each reading in place of the chart
  trace: Bool,                // print every event before the chart
}
  where (overlap else 1) <= collectors, "--overlap is above --collectors",
    not (csv and trace), "--csv and --trace can't be used together"

Options is cli.Cli

fn Options.setup(self) -> Setup {
  Setup {
    meters: @meters,
    collectors: @collectors,
    overlap: @overlap else min(2, @collectors),
    design: Design { counter: Counter { size: @wrap }, capacity: @buffer, interval: @interval },
    round: @round,
    ticks: @ticks,
    faults: Faults {
      loss: @loss,
      repeat: @repeat,
      delay: @delay,
      stragglers: @stragglers,
      straggler_delay: 2 * @wrap * @interval,
    },
    crash: @crash,
    downtime: @downtime,
    seed: @seed,
  }
}

fn Options.is_done(self, simulation: Simulation) -> Bool {
  if @snapshot { simulation.now == @ticks } else { simulation.is_over() }
}

fn run(options: Options, print: fn([u8]) fails io.Error) {
  var simulation = Simulation(options.setup())
  while not options.is_done(simulation) {
    tick = simulation.now
    simulation.step()
    if options.trace {
      print(timeline.lines(simulation.setup, tick, simulation.events))
    }
  }

  print(if options.csv { report.csv(simulation) } else { report.text(simulation) })
}

fn main() -> u8 {
  options = cli.read<Options>("gaps") catch e { return cli.report(e) }
  io.with_stdout(print => run(options, print)) catch e {
    return io.report(1, "gaps: the output is incomplete: {e}")
  }

  0
}
