import /oil/units { max_ms }

test "a slow pump's fractions of a liter add up" {
  var pump = Pump.new(7), moved = 0
  for _ in 0..3600 {
    moved += pump.liters_after(1000, 100)
    pump.run(1000)
  }

  expect moved == 7
}

test "a liter is counted once all of it has been moved" {
  pump = Pump.new(7)
  expect pump.ms_for(1) == 514_286
  expect pump.liters_after(514_285, 100) == 0 and pump.liters_after(514_286, 100) == 1
}

test "the extremes don't overflow" {
  expect Pump.new(max_liters).liters_after(max_ms, max_liters) == max_liters
  expect Pump.new(1).ms_for(max_liters) == max_liters * ms_per_hour
}
