import ./counter { Counter }
import ./meter { Design }
import ./network { Faults }
import ./simulation { Setup }

fn chart_of(wrap: Int, symbols: Str) -> Text {
  circle = Circle(Design { counter: Counter { size: wrap }, capacity: 1, interval: 1 }, 1)
  chart(circle, symbols.bytes.map(symbol => match symbol {
    'X' => Verdict.lost
    '?' => Verdict.pending
    else => Verdict.delivered(u32(symbol))
  }))
}

test "each lap has a row, which names what's lost" {
  expect chart_of(6, "X.XXX.......?X")
    == "  0:0  X.XXX.  lost 0, 2-4\n  1:0  ......\n  2:0  ?X      lost 1\n"
}

test "a long lap takes several rows, and the next lap starts a new one" {
  rows = chart_of(66, ".".repeat(65) + "XX").lines().map(line => line.words().list().join(" "))
  expect rows == ["0:0 {".".repeat(64)}", "0:64 .X lost 65", "1:0 X lost 0"]
}

// Each meter is heard by three of the four collectors. A run that's stopped partway has readings of
// every kind, and some that only one or two collectors have.
const design = Design { counter: Counter { size: 5 }, capacity: 2, interval: 3 }

const stormy = Setup {
  site: Site.ring(meters: 3, collectors: 4, overlap: 3, design),
  round: 4,
  ticks: 100,
  faults: Faults { loss: 50.0, delay: 4 },
  crash: 2.0,
  downtime: 10,
  seed: 1,
}

type Steps = Int where 0 <= it <= 120

// What the operator should be told of one reading. It's worked out from the collectors' disks and
// the value that was measured, and not from `Circle.verdict`.
data Truth { symbol: Text, columns: Text }

fn truth(circle: Circle, meter: Int, position: Int, value: Int) -> Truth {
  var names = List<Text>(), is_lost = false
  for seat, collector in circle.collectors {
    match collector.disk.fates.get(position) {
      some(:stored(_, _)) => names.push("c{(meter + seat) % 4}")
      some(:lost) => is_lost = true
      none => {}
    }
  }

  if is_lost { return Truth { symbol: "X", columns: "lost,," } }
  if names.is_empty() { return Truth { symbol: "?", columns: "pending,," } }
  Truth { symbol: ".", columns: "delivered,{value},{names.join(" ")}" }
}

test "whenever a run stops, the CSV, chart and totals say what's on the disks" (
  steps: Steps,
  seed: u64,
) {
  var simulation = Simulation(Setup { ..stormy, seed }), values = List.filled(3, List<Int>())
  var ticks = List.filled(3, List<Int>())
  for now in 0..steps {
    simulation.step()
    for event in simulation.events {
      if event is :took(meter, _, value) {
        values[meter].push(value)
        ticks[meter].push(now)
      }
    }
  }

  // After the legend come a paragraph for each meter, and then the totals.
  paragraphs = text(simulation).split_text("\n\n").list()
  var lines: List<Text> = ["meter,lap,number,verdict,watt_hours,stored_by,taken_at"]
  for meter, circle in simulation.circles {
    var symbols = ""
    for position, value in values[meter] {
      expected = truth(circle, meter, position, value)
      symbols.add(expected.symbol)
      lines.push(
        "m{meter},{position / 5},{position % 5},{expected.columns},{ticks[meter][position]}"
      )
    }

    rows = paragraphs[1 + meter].lines().filter(line => line.contains(":"))
    expect rows.map(row => row.words().list()[1]).join("") == symbols
    expect paragraphs[4].lines()[1 + meter].words().list().join(" ")
      == "m{meter} {symbols.size} {symbols.count(".")} {symbols.count("X")} {symbols.count("?")}"
  }

  expect csv(simulation) == "{lines.join("\n")}\n"
}
