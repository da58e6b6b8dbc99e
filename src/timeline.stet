// Describes a run's events, a line for each.
import ./circle { Packet }
import ./counter { Counter }
import ./messages { Gossip, Span, Tick }
import ./simulation { Event, Outcome, Setup }

pub fn lines(setup: Setup, tick: Tick, events: [Event]) -> Text {
  label = "{tick}".pad_start(5)
  events.map(event => "{label}  {describe(setup, event)}\n").join("")
}

fn describe(setup: Setup, event: Event) -> Text {
  counter = setup.design.counter
  match event {
    :crashed(node) => "{node} crashes"
    :restarted(node) => "{node} restarts"
    :took(meter, position, value) => "m{meter} takes {counter.stamp(position)} = {value}"
    :pushed_out(meter, position) => "m{meter} pushes out {counter.stamp(position)}"
    :declared_lost(by, meter, position) => "{by} declares m{meter} {counter.stamp(position)} lost"
    :packet(meter, packet, outcome) => {
      (sender, receiver) = setup.route(meter, packet)
      "{sender} > {receiver}  {content(counter, meter, packet)}{remark(outcome)}"
    }
    :faults_ended => "the faults and the readings stop"
  }
}

table remark(outcome: Outcome) -> Str {
  :arrived       => ""
  :expired       => "  (expired)"
  :dropped       => "  (dropped)"
  :receiver_down => "  (receiver is down)"
}

fn content(counter: Counter, meter: Size, packet: Packet) -> Text {
  match packet {
    :report(_, :reading(reading)) => "reading {reading.stamp} = {reading.value}"
    :report(_, :holding(oldest, next)) => "holding {oldest}..{next}"
    :request(_, :acknowledge(before)) => "acknowledge ..{before}"
    :request(_, :resend(first, before)) => "resend {first}..{before}"
    :gossip(_, _, gossip) => "for m{meter}, {gossip_content(counter, gossip)}"
  }
}

fn gossip_content(counter: Counter, gossip: Gossip) -> Text {
  match gossip {
    :summary(summary) if summary.gaps.is_empty() => "no gaps"
    :summary(summary) => {
      gaps = summary.gaps.map(gap => range(counter, gap)).join(" ")
      "gaps {gaps}, floor {counter.stamp(summary.floor)}"
    }
    :share(position, :stored(value, _)) => "share {counter.stamp(position)} = {value}"
    :share(position, :lost) => "share {counter.stamp(position)} lost"
  }
}

fn range(counter: Counter, span: Span) -> Text {
  "{counter.stamp(span.first)}..{counter.stamp(span.before)}"
}
