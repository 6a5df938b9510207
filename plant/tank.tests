import /helpers { makeup_of }

const setup = TankSetup {
  low_limit: 100,
  high_limit: 1000,
  settling_ms: 60,
  settling_left_ms: 0,
  makeup: [300, 0],
}

test "a tank gives a blend of all that's in it" {
  var tank = Tank.new(setup, 2)
  tank.fill(makeup_of([0, 100]), 0)
  expect tank.draw(200).makeup().list(2) == [150, 50]
  tank.fill(makeup_of([0, 100]), 0)
  expect tank.draw(200).makeup().list(2) == [100, 100]
}

// README.md gives this as a limit. With no rounding, 4,524 liters would be left.
test "rounding starts again at each filling, and can add up" {
  (trace, left) = each((0, 4000), (1, 5000))
  var stock: List<Int> = [49_995_000, 49_995_000], refill: List<Int> = [5000, 5000]
  (stock[trace], refill[trace]) = (5000, 0)

  var tank = Tank.new(TankSetup { ..setup, high_limit: 50_000_000, makeup: stock }, 2)
  for _ in 0..1000 {
    _ = tank.draw(5000)
    tank.fill(makeup_of(refill), 0)
  }

  expect tank.oil.makeup().of(trace) == left
}

test "the limits say how much can be pumped" {
  tank = Tank.new(setup, 2)
  expect tank.available() == 200 and tank.room() == 700
  empty = Tank.new(TankSetup { ..setup, makeup: [0, 0] }, 2)
  expect empty.available() == 0 and empty.room() == 1000
}

test "each filling starts the settling time again" {
  var tank = Tank.new(setup, 2)
  expect tank.settled_at == 0
  tank.fill(makeup_of([1, 0]), 10)
  expect tank.settled_at == 70
  tank.fill(makeup_of([1, 0]), 50)
  expect tank.settled_at == 110
}

test "a filling never shortens a wait" {
  var tank = Tank.new(TankSetup { ..setup, settling_left_ms: 500 }, 2)
  tank.fill(makeup_of([1, 0]), 10)
  expect tank.settled_at == 500
}

test "an impossible tank is refused" {
  expect Tank.new(TankSetup { ..setup, low_limit: each(-1, 1001) }, 2) fails :limits_out_of_range
  expect Tank.new(TankSetup { ..setup, high_limit: max_liters + 1 }, 2) fails :limits_out_of_range
  expect Tank.new(TankSetup { ..setup, settling_ms: -1 }, 2) fails :settling_out_of_range
  expect Tank.new(
    TankSetup { ..setup, settling_left_ms: max_ms + 1 },
    2,
  ) fails :settling_out_of_range
  expect Tank.new(TankSetup { ..setup, makeup: [5, -1] }, 2) fails :bad_makeup
  expect Tank.new(setup, 3) fails :bad_makeup
  expect Tank.new(TankSetup { ..setup, makeup: [1000, 1] }, 2) fails :above_high_limit
}
