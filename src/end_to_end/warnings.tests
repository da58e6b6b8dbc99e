// The warnings for a site's lines that a run cuts short or leaves out.
import server/scenarios
import /src/helpers { Few }
import /src/main { with_tool }
import ./command { run_site, taken_at, warned }

test "an incident that outlasts the run is warned of, even if it never began" with scenarios {
  (line, options, shown, warning) = each(
    (
      "down a 590 5000",
      "",
      "all      120        120     0",
      "down a 590 5000 outlasts --ticks 600",
    ),
    (
      "down a 50 5000",
      "--ticks 60",
      "Settled after 70 ticks",
      "down a 50 5000 outlasts --ticks 60",
    ),
    ("cut a m 30 31", "--ticks 30 --csv", "8266,a,25\n", "cut a m 30 31 outlasts --ticks 30"),
    (
      " cut\tm  a +07 031 # x",
      "--ticks 030 --trace",
      "Settled",
      "cut m a 7 31 outlasts --ticks 30",
    ),
  )
  with_tool(() => {
    result = run_site("collector a\nmeter m a\n{line}\n", "--calm {options}")
    expect result.exit_code == 0 and result.stdout.contains(shown)
    expect result.stderr == warned([warning])
  })
}

test "a booking that gave no reading is warned of, whatever stopped it" with scenarios {
  (lines, options, shown, tick) = each(
    ("down flat 20 600\nread flat 23", "", "all        4          4     0", 23),
    ("read flat 23\nread flat 30", "--interval 10 --ticks 30 --csv --snapshot", "800,hub,23\n", 30),
    ("read flat 0", "--crash 100 --downtime 1000000000", "no readings", 0),
  )
  with_tool(() => {
    result = run_site("collector hub\nmeter flat hub\n{lines}\n", "--calm {options}")
    expect result.exit_code == 0 and result.stdout.contains(shown)
    expect result.stderr == warned(["read flat {tick} gave no reading"])
  })
}

test "a warning has the whole of a long name" with scenarios {
  name = "m".repeat(2000)
  with_tool(() => {
    expect run_site("collector a\nmeter {name} a\nread {name} 0", "--ticks 0").stderr
      == warned(["read {name} 0 gave no reading"])
  })
}

// Lines are often repeated, and often end or fall just before, on or just after `--ticks`.
type TickTo12 = Int where 0 <= it <= 12

type Line =
  | incident(Subject, from: TickTo12, length: Few)
  | booking(meter: MeterName, tick: TickTo12)

type MeterName = shop | flat

table Subject | words: Str {
  collector   | "down a"
  meter       | "down flat"
  peers       | "cut b a"
  uplink      | "cut shop a"
  downlink    | "cut b flat"
}

test "just the lines that a run cuts short or leaves out are warned of, in order" (
  lines: List<Line>,
  ticks: TickTo12,
  seed: u64,
) with scenarios {
  var site = "collector a\ncollector b\nmeter shop a b\nmeter flat b\n", expected = List<Text>()
  for line in lines {
    match line {
      :incident(subject, from, length) => {
        written = "{subject.words} {from} {from + length}"
        site.add("{written}\n")
        if from + length > ticks { expected.push("{written} outlasts --ticks {ticks}") }
      }
      :booking(meter, tick) => site.add("read {meter.name} {tick}\n")
    }
  }

  options = "--ticks {ticks} --crash 15 --downtime 6 --seed {seed}"
  with_tool(() => {
    rows = run_site(site, "{options} --csv").stdout.lines()
    for meter in MeterName.all {
      for tick in 0..=12 {
        if rows.any(row => row.starts_with(meter.name) and taken_at(row) >= tick) { continue }
        for _ in 0..lines.count(line => line == :booking(meter, tick)) {
          expected.push("read {meter.name} {tick} gave no reading")
        }
      }
    }

    for output in ["", "--csv", "--trace", "--snapshot"] {
      result = run_site(site, "{options} {output}")
      expect result.exit_code == 0 and result.stderr == warned(expected)
    }
  })
}
