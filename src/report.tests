import ./counter { Counter }
import ./meter { Design }

fn chart_of(wrap: Int, symbols: Str) -> Text {
  circle = Circle(Design { counter: Counter { size: wrap }, capacity: 1, interval: 1 }, 1)
  chart(circle, symbols.bytes.map(symbol => match symbol {
    'X' => Verdict.lost
    '?' => Verdict.pending
    else => Verdict.delivered(u32(symbol))
  }))
}

test "each lap has a row, which names what's lost" {
  expect chart_of(6, "X.XXX.......?X")
    == "  0:0  X.XXX.  lost 0, 2-4\n  1:0  ......\n  2:0  ?X      lost 1\n"
}

test "a long lap takes several rows, and the next lap starts a new one" {
  rows = chart_of(66, ".".repeat(65) + "XX").lines().map(line => line.words().list().join(" "))
  expect rows == ["0:0 {".".repeat(64)}", "0:64 .X lost 65", "1:0 X lost 0"]
}
