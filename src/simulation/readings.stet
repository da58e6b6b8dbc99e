// Has each meter take its reading when that's due.
part of simulation

const max_watt_hours = 9999

fn Simulation.take_readings(edit self) {
  proved require @is_on_time()
  claim every meter in 0..@circles.size { @has_measured(meter, old @circles[meter]) }

  for meter in 0..@circles.size {
    invariant every left in meter..@circles.size { identical(@circles[left], old @circles[left]) }

    @take_reading(meter)
  }
}

fn Simulation.take_reading(edit self, meter: Size) {
  proved require meter < @circles.size and @circles[meter].now == @now
  proved require @setup.is_awaited(meter, @circles[meter], @now)
  claim @has_measured(meter, old @circles[meter])
  claim every other, circle in @circles { other == meter or identical(circle, old @circles[other]) }

  if not @is_up(:meter(meter)) or not @circles[meter].meter.is_due(@now) { return }
  value = u32(@values.below(max_watt_hours + 1))
  @taken_at[meter].push(@now)
  edit circle = @circles[meter]
  @events.push(:took(meter, position: circle.meter.next, value))
  oldest = circle.meter.oldest
  circle.take_reading(value)
  if circle.meter.oldest > oldest { @events.push(:pushed_out(meter, position: oldest)) }
}
