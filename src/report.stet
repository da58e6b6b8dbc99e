// Shows an operator which readings arrived and which are gone for good.
import unicode
import ./circle { Circle, Verdict }
import ./counter { Position }
import ./simulation { Simulation }
import ./site { Site }

// A row of the chart is one lap, or this much of a longer one.
const max_row_size = 64

table symbol(verdict: Verdict) -> Str {
  :delivered(_) => "."
  :lost         => "X"
  :pending      => "?"
}

pub fn text(simulation: Simulation) -> Text {
  site = simulation.setup.site
  verdicts = simulation.circles.map(circle => all_verdicts(circle))
  var report = "Readings by lap:number, where . is delivered, X is lost and ? is pending\n\n"
  for meter, circle in simulation.circles {
    collectors = site.meters[meter].heard_by.map(collector => site.name(:collector(collector)))
    report.add("{site.name(:meter(meter))}, heard by {collectors.join(" ")}\n")
    report.add(chart(circle, verdicts[meter]))
    report.add("\n")
  }

  "{report}{totals(site, verdicts)}\n{history(simulation)}"
}

fn all_verdicts(circle: Circle) -> List<Verdict> {
  List.filled_by(circle.meter.next, position => circle.verdict(position))
}

fn chart(circle: Circle, verdicts: [Verdict]) -> Text {
  if verdicts.is_empty() { return "  no readings\n" }
  counter = circle.meter.design.counter
  var rows = List<List<Text>>(), first: Position = 0
  while first < verdicts.size {
    stamp = counter.stamp(first)
    size = min(max_row_size, min(counter.size - stamp.number, verdicts.size - first))
    row = verdicts[first..first + size]
    var cells: List<Text> = ["  {stamp}", row.map(verdict => symbol(verdict)).join("")]
    if row.has(:lost) { cells.push("lost {lost_numbers(row, stamp.number)}") }
    rows.push(cells)
    first += size
  }

  unicode.format_table(rows, [:right])
}

// Lists a row's lost readings, as in "3, 7-9".
fn lost_numbers(row: [Verdict], first_number: Int) -> Text {
  var ranges = List<Text>(), number = first_number
  for run in row.chunks_by(verdict => verdict == :lost) {
    if run[0] == :lost {
      ranges.push(if run.size == 1 { "{number}" } else { "{number}-{number + run.size - 1}" })
    }

    number += run.size
  }

  ranges.join(", ")
}

fn totals(site: Site, verdicts: [List<Verdict>]) -> Text {
  var rows: List<List<Text>> = [["meter", "taken", "delivered", "lost", "pending"]]
  for meter, of_meter in verdicts { rows.push(totals_row(site.name(:meter(meter)), of_meter)) }
  rows.push(totals_row("all", verdicts.flat_map(of_meter => of_meter)))
  unicode.format_table(rows, [:left, :right, :right, :right, :right])
}

fn totals_row(name: Str, verdicts: [Verdict]) -> List<Text> {
  [
    name,
    "{verdicts.size}",
    "{verdicts.count(verdict => verdict is :delivered(_))}",
    "{verdicts.count(verdict => verdict == :lost)}",
    "{verdicts.count(verdict => verdict == :pending)}",
  ]
}

fn history(simulation: Simulation) -> Text {
  traffic = simulation.network.traffic
  ending = if simulation.is_over() { "Settled" } else { "Stopped" }
  crashes = simulation.crashes.with_noun("crash", "crashes")
  """
    {ending} after {simulation.now.with_noun("tick", "ticks")} and {crashes}, with seed {simulation.setup.seed}.
    Packets: {traffic.sent} sent, {traffic.dropped} dropped, {traffic.repeated} repeated, {traffic.held_back} held back.

    """
}

// One line for each reading. Only a delivered one has a value, and collectors that store it.
pub fn csv(simulation: Simulation) -> Text {
  var csv = "meter,lap,number,verdict,watt_hours,stored_by,taken_at\n"
  for meter, circle in simulation.circles {
    name = simulation.setup.site.name(:meter(meter))
    for position, verdict in all_verdicts(circle) {
      stamp = circle.meter.design.counter.stamp(position)
      columns = match verdict {
        :delivered(value) => "delivered,{value},{holders(simulation, meter, position)}"
        :lost => "lost,,"
        :pending => "pending,,"
      }

      taken_at = simulation.taken_at[meter][position]
      csv.add("{name},{stamp.lap},{stamp.number},{columns},{taken_at}\n")
    }
  }

  csv
}

fn holders(simulation: Simulation, meter: Size, position: Position) -> Text {
  site = simulation.setup.site
  var names = List<Text>()
  for seat, collector in simulation.circles[meter].collectors {
    if collector.disk.fates.get(position) is some(:stored(_, _)) {
      names.push(site.name(site.collector_at(meter, seat)))
    }
  }

  names.join(" ")
}
