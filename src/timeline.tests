import ./helpers { at }
import ./messages { Reading, Summary }
import ./meter { Design }

// The counter wraps at 4, and m1 is heard by c1 and c2, in seats 0 and 1.
const design = Design { counter: Counter { size: 4 }, capacity: 3, interval: 1 }
const ring = Site.ring(meters: 2, collectors: 3, overlap: 2, design)

fn event_line(event: Event) -> Text { describe(ring, event) }

test event_line {
  :crashed(:collector(2))                 => "c2 crashes"
  :restarted(:meter(1))                   => "m1 restarts"
  :took(meter: 1, position: 6, value: 70) => "m1 takes 1:2 = 70"
  :pushed_out(meter: 1, position: 3)      => "m1 pushes out 0:3"
  :declared_lost(by: :collector(2), meter: 1, position: 4) => "c2 declares m1 1:0 lost"
  :faults_ended                           => "the faults and the readings stop"
}

fn packet_line(packet: Packet) -> Text { event_line(:packet(meter: 1, packet, outcome: :arrived)) }

const reading = Reading { stamp: at(1, 2), value: 70, expires: 9 }

test packet_line {
  :report(to: 1, report: :reading(reading))                 => "m1 > c2  reading 1:2 = 70"
  :report(to: 0, report: :holding(at(0, 3), at(1, 2)))      => "m1 > c1  holding 0:3..1:2"
  :request(sender: 0, request: :acknowledge(at(1, 0)))      => "c1 > m1  acknowledge ..1:0"
  :request(sender: 1, request: :resend(at(0, 3), at(1, 1))) => "c2 > m1  resend 0:3..1:1"
}

fn gossip_line(gossip: Gossip) -> Text { packet_line(:gossip(sender: 1, to: 0, gossip)) }

const gaps: List<Span> = [Span { first: 1, before: 2 }, Span { first: 3, before: 6 }]

test gossip_line {
  :summary(Summary { floor: 2, next: 7, gaps: [] }) => "c2 > c1  for m1, no gaps"
  :summary(Summary { floor: 2, next: 7, gaps })     => "c2 > c1  for m1, gaps 0:1..0:2 0:3..1:2, floor 0:2"
  :share(5, :stored(value: 70, heard_by: 0))        => "c2 > c1  for m1, share 1:1 = 70"
  :share(5, :lost)                                  => "c2 > c1  for m1, share 1:1 lost"
}

test "each meter's readings are numbered by its own counter" {
  var site = ring
  site.meters[1].design.counter = Counter { size: 5 }
  expect describe(site, :pushed_out(meter: 0, position: 6)) == "m0 pushes out 1:2"
  expect describe(site, :pushed_out(meter: 1, position: 6)) == "m1 pushes out 1:1"
  expect content(site, 1, :gossip(0, 1, :share(6, :lost))) == "for m1, share 1:1 lost"
}

test "each line has its tick, and says why a packet didn't arrive" {
  packet = Packet.report(to: 0, report: :reading(reading))
  expect lines(ring, 12, [:packet(1, packet, :dropped), :packet(1, packet, :receiver_down)])
    == "   12  m1 > c1  reading 1:2 = 70  (dropped)\n"
      + "   12  m1 > c1  reading 1:2 = 70  (receiver is down)\n"
}
