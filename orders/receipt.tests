import /helpers { parcel_of }

const liter_a_second = Pump.new(3600)

fn Receipt.summary(self) -> List<(Int, List<Int>)> {
  @stretches.map(stretch => (stretch.at_ms, stretch.makeup.list(2)))
}

test "a change of grade is timed by its first liter" {
  var receipt = Receipt.new()
  arrived = receipt.record([parcel_of([10, 0]), parcel_of([2, 3])], liter_a_second, 500)
  expect arrived.list(2) == [12, 3]
  expect receipt.summary() == [(1500, [10, 0]), (11_500, [2, 3])]
}

test "another parcel of the same proportions isn't a change of grade" {
  var receipt = Receipt.new()
  _ = receipt.record([parcel_of([1, 2]), parcel_of([0, 0]), parcel_of([10, 20])], liter_a_second, 0)
  expect receipt.summary() == [(1000, [11, 22])]
}

test "a blend that arrives a liter at a time has no change of grade" {
  var receipt = Receipt.new(), blend = parcel_of([5, 5])
  for second in 0..10 {
    _ = receipt.record([blend.cut(1)], liter_a_second, second * 1000)
  }

  expect receipt.summary() == [(1000, [5, 5])]
}
