// Tells an operator which of a site's lines a run cut short or left out.
import ./ranges { Tick }
import ./simulation { Simulation }
import ./site { Incident, Site }

// Returns a finished run's warnings: incidents in the site's order, then each meter's bookings.
pub fn of_run(simulation: Simulation) -> List<Text> {
  site = simulation.setup.site
  ticks = simulation.setup.ticks
  var warnings = List<Text>()
  for incident in site.incidents {
    if incident.to > ticks {
      warnings.push("{line_of(site, incident)} outlasts --ticks {ticks}")
    }
  }

  for meter, site_meter in site.meters {
    for tick in unanswered(site_meter.bookings, simulation.taken_at[meter]) {
      warnings.push("read {site.name(:meter(meter))} {tick} gave no reading")
    }
  }

  warnings
}

fn line_of(site: Site, incident: Incident) -> Text {
  subject = match incident.target {
    :node(node) => "down {site.name(node)}"
    :link(a, b) => "cut {site.name(a)} {site.name(b)}"
  }

  "{subject} {incident.from} {incident.to}"
}

// Returns the bookings that have no reading on or after their tick, earliest first.
fn unanswered(bookings: [Tick], taken_at: [Tick]) -> List<Tick> {
  last = taken_at.last() else return bookings.sorted()
  bookings.filter(tick => tick > last).sorted()
}
