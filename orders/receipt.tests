import /helpers { parcel_of }

fn liter_a_second(parcels: [Parcel], start: Ms) -> Inflow {
  Inflow { parcels, pump: Pump.new(3600), start }
}

fn Receipt.summary(self) -> List<(Int, List<Int>)> {
  @stretches.map(stretch => (stretch.at_ms, stretch.makeup.list(2)))
}

test "a change of grade is timed by its first liter" {
  var receipt = Receipt.new()
  arrived = receipt.record(liter_a_second([parcel_of([10, 0]), parcel_of([2, 3])], 500))
  expect arrived.list(2) == [12, 3]
  expect receipt.summary() == [(1500, [10, 0]), (11_500, [2, 3])]
}

test "another parcel of the same proportions isn't a change of grade" {
  var receipt = Receipt.new()
  _ = receipt.record(liter_a_second([parcel_of([1, 2]), parcel_of([0, 0]), parcel_of([10, 20])], 0))
  expect receipt.summary() == [(1000, [11, 22])]
}

test "a blend that arrives a liter at a time has no change of grade" {
  var receipt = Receipt.new(), blend = parcel_of([5, 5])
  for second in 0..10 {
    _ = receipt.record(liter_a_second([blend.cut(1)], second * 1000))
  }

  expect receipt.summary() == [(1000, [5, 5])]
}
