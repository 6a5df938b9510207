import /helpers { makeup_of }

test "amounts can't be negative, or add up to too much" {
  expect Makeup.from([5, -1]) is none
  expect Makeup.from([max_liters, 1]) is none
  expect Makeup.from([Int.max_value(), Int.max_value()]) is none
  expect makeup_of([max_liters - 1, 0, 1]).total == max_liters
}

test "makeups are added grade by grade" {
  var sum = makeup_of([1, 2])
  sum.add(makeup_of([10, 0, 30]))
  expect sum.list(4) == [11, 2, 30, 0] and sum.total == 43
}

test "a change of grade doesn't depend on the volume" {
  expect makeup_of([1, 2]).is_same_grade(makeup_of([300, 600, 0]))
  expect not makeup_of([1, 2]).is_same_grade(makeup_of([300, 601]))
  expect not makeup_of([1]).is_same_grade(makeup_of([0, 1]))
}

test "the largest blends are compared to the liter" {
  (pure, change) = (makeup_of([max_liters]), max_liters / 10_000)
  expect not pure.is_same_grade(makeup_of([max_liters - change, change]))
  expect pure.is_same_grade(makeup_of([max_liters - change + 1, change - 1]))
}
