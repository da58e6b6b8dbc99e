import ./counter { Counter }
import ./meter { Design }

test "losses are reported while the meter is still running" {
  var circle = Circle(Design { counter: Counter { size: 3 }, capacity: 2, interval: 1 }, 3)
  for value in 0..5 {
    circle.take_reading(u32(value))
    circle.tick()
    if value == 1 { circle.deliver(circle.sent - 1) }
  }

  report_losses(edit circle)
  expect List.filled_by(3, position => circle.verdict(position)) == [:lost, :delivered(1), :lost]
}
