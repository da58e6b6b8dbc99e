import random
import ./audit { Audit }
import ./counter { Counter }
import ./helpers { Few }
import ./recovery

fn small_circle(wrap: Few, capacity: Few, seats: Few) -> Circle {
  Circle(Design { counter: Counter { size: wrap }, capacity, interval: 1 }, seats)
}

// Takes the next reading, whose value is 100 plus its position.
fn Circle.measure(edit self) {
  @tick()
  @take_reading(u32(100 + @meter.next))
}

fn Circle.drop_all(edit self) {
  for id in @in_flight.keys() { @discard(id) }
}

// Lets every node speak a few times, and delivers all that's said from now on.
fn Circle.talk(edit self) {
  var id = @sent
  for _ in 0..4 {
    @announce()
    for seat in 0..@collectors.size { @run_round(seat) }
    while id < @sent {
      @deliver(id)
      @discard(id)
      id += 1
    }
  }
}

fn Circle.verdicts(self) -> List<Verdict> { List.filled_by(@meter.next, at => @verdict(at)) }

test "gaps that are still in the buffer are recovered, and those pushed out are lost" {
  var circle = small_circle(wrap: 3, capacity: 2, seats: 2)
  for _ in 0..4 { circle.measure() }
  circle.drop_all()
  expect circle.verdicts().all(verdict => verdict == :pending)
  circle.talk()
  expect circle.verdicts() == [:lost, :lost, :delivered(102), :delivered(103)]
  expect circle.is_settled()
}

test "a reading that one collector has isn't lost when it's pushed out" {
  var circle = small_circle(wrap: 3, capacity: 1, seats: 3)
  circle.measure()
  circle.deliver(each(0, 1, 2))
  circle.measure()
  circle.talk()
  expect circle.verdicts() == [:delivered(100), :delivered(101)]
}

test "it is lost if that collector crashes before it saves" {
  var circle = small_circle(wrap: 3, capacity: 1, seats: 2)
  circle.measure()
  circle.deliver(0)
  circle.measure()
  circle.crash(0)
  circle.talk()
  expect circle.verdicts() == [:lost, :delivered(101)]
}

test "a copy that arrives after its reading was pushed out doesn't count" {
  var circle = small_circle(wrap: 3, capacity: 1, seats: 1)
  circle.measure()
  circle.measure()
  circle.deliver(0)
  circle.talk()
  expect circle.verdicts() == [:lost, :delivered(101)]
}

test "a copy doesn't count if a booked reading pushed its own out while it was on its way" {
  design = Design { counter: Counter { size: 3 }, capacity: 1, interval: 10 }
  var circle = Circle(design, seats: 1, bookings: [1])
  circle.take_reading(100)
  circle.measure()
  circle.deliver(0)
  circle.talk()
  expect circle.verdicts() == [:lost, :delivered(101)]
}

test "a copy expires on time even if the meter is down, and still holds its reading" {
  var circle = small_circle(wrap: 3, capacity: 1, seats: 1)
  circle.measure()
  circle.tick()  // The next reading is due, and isn't taken.
  circle.deliver(0)
  expect circle.meter.oldest == 0
  circle.measure()
  circle.talk()
  expect circle.verdicts() == [:lost, :delivered(101)]
}

test "a copy from the last lap doesn't fill this lap's gap, even if it hasn't expired" {
  var circle = small_circle(wrap: 2, capacity: 3, seats: 1)
  for _ in 0..3 { circle.measure() }
  circle.deliver(0)  // The first reading and the third are both number 0.
  circle.run_round(0)
  expect circle.verdicts() == [:delivered(100), :pending, :pending]
}

// Most packets are chosen from the last few sent, since those are the ones that make progress.
fn Circle.act_at_random(edit self, edit rng: random.Rng) {
  seat = rng.below(@collectors.size)
  match rng.below(20) {
    0 => @measure()
    1 => @announce()
    2 => @crash(seat)
    3..=5 => @run_round(seat)
    6..=8 => if @sent > 0 { @deliver(rng.below(@sent)) }
    else => if @sent > 0 { @deliver(@sent - 1 - rng.below(min(@sent, 8))) }
  }
}

test "the rules hold in any order of events" (wrap: Few, capacity: Few, seats: Few, seed: u32) {
  var circle = small_circle(wrap, capacity, seats), audit = Audit(), rng = random.new(seed)
  for _ in 0..300 {
    circle.act_at_random(edit rng)
    audit.check(circle)
  }

  circle.stop_meter()
  circle.talk()
  audit.check(circle)
  audit.check_end(circle)
}

// The proof only covers calls that return, so this shows that they do.
test "taking turns settles any state" (wrap: Few, capacity: Few, seats: Few, seed: u32) {
  var circle = small_circle(wrap, capacity, seats), audit = Audit(), rng = random.new(seed)
  for _ in 0..100 {
    circle.act_at_random(edit rng)
    audit.check(circle)
  }

  recovery.settle(edit circle)
  audit.check(circle)
  audit.check_end(circle)
}
