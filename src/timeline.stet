// Describes a run's events, a line for each.
import ./circle { Packet }
import ./counter { Counter, Position, Stamp }
import ./messages { Gossip, Span }
import ./ranges { Tick }
import ./simulation { Event, Outcome }
import ./site { Site }

pub fn lines(site: Site, tick: Tick, events: [Event]) -> Text {
  label = "{tick}".pad_start(5)
  events.map(event => "{label}  {describe(site, event)}\n").join("")
}

fn describe(site: Site, event: Event) -> Text {
  match event {
    :crashed(node) => "{site.name(node)} crashes"
    :restarted(node) => "{site.name(node)} restarts"
    :took(meter, position, value) =>
      "{site.name(:meter(meter))} takes {stamp(site, meter, position)} = {value}"
    :pushed_out(meter, position) =>
      "{site.name(:meter(meter))} pushes out {stamp(site, meter, position)}"
    :declared_lost(by, meter, position) =>
      "{site.name(by)} declares {site.name(:meter(meter))} {stamp(site, meter, position)} lost"
    :packet(meter, packet, outcome) => {
      (sender, receiver) = site.route(meter, packet)
      route = "{site.name(sender)} > {site.name(receiver)}"
      "{route}  {content(site, meter, packet)}{remark(outcome)}"
    }
    :faults_ended => "the faults and the readings stop"
  }
}

fn stamp(site: Site, meter: Size, position: Position) -> Stamp {
  site.meters[meter].design.counter.stamp(position)
}

table remark(outcome: Outcome) -> Str {
  :arrived       => ""
  :expired       => "  (expired)"
  :dropped       => "  (dropped)"
  :link_cut      => "  (link is cut)"
  :receiver_down => "  (receiver is down)"
}

fn content(site: Site, meter: Size, packet: Packet) -> Text {
  match packet {
    :report(_, :reading(reading)) => "reading {reading.stamp} = {reading.value}"
    :report(_, :holding(oldest, next)) => "holding {oldest}..{next}"
    :request(_, :acknowledge(before)) => "acknowledge ..{before}"
    :request(_, :resend(first, before)) => "resend {first}..{before}"
    :gossip(_, _, gossip) => {
      counter = site.meters[meter].design.counter
      "for {site.name(:meter(meter))}, {gossip_content(counter, gossip)}"
    }
  }
}

fn gossip_content(counter: Counter, gossip: Gossip) -> Text {
  match gossip {
    :summary(summary) if summary.gaps.is_empty() => "no gaps"
    :summary(summary) => {
      gaps = summary.gaps.map(gap => range(counter, gap)).join(" ")
      "gaps {gaps}, floor {counter.stamp(summary.floor)}"
    }
    :share(position, :stored(value, _)) => "share {counter.stamp(position)} = {value}"
    :share(position, :lost) => "share {counter.stamp(position)} lost"
  }
}

fn range(counter: Counter, span: Span) -> Text {
  "{counter.stamp(span.first)}..{counter.stamp(span.before)}"
}
