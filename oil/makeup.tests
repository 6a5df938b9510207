fn makeup(amounts: [Int]) -> Makeup { Makeup.from(amounts) else panic("the amounts are valid") }

test "amounts can't be negative, or add up to too much" {
  expect Makeup.from([5, -1]) is none
  expect Makeup.from([max_liters, 1]) is none
  expect Makeup.from([Int.max_value(), Int.max_value()]) is none
  expect makeup([max_liters - 1, 0, 1]).total == max_liters
}

test "makeups are added grade by grade" {
  var sum = makeup([1, 2])
  sum.add(makeup([10, 0, 30]))
  expect sum.list(4) == [11, 2, 30, 0] and sum.total == 43
}

test "proportions don't depend on the volume" {
  expect makeup([1, 2]).has_same_proportions(makeup([300, 600, 0]))
  expect not makeup([1, 2]).has_same_proportions(makeup([300, 601]))
  expect not makeup([1]).has_same_proportions(makeup([0, 1]))
}
