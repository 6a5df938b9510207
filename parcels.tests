import ./plant/plant { BadPipe, BadTank }
import ./sample { layout }

test "a new terminal holds what its layout says" {
  terminal = Terminal.new(layout)
  expect terminal.tank(1) == TankState { level: 4000, makeup: [0, 3000, 1000], settling_left_ms: 0 }
  expect terminal.pipe(3)?.contents == [[0, 0, 400]]
  expect terminal.tank(each(-1, 3)) is none and terminal.pipe(each(-1, 5)) is none
}

test "a bad layout's failure says which tank or pipe is wrong" {
  var bad = layout
  bad.pipes[3].volume += 1
  expect Terminal.new(bad) fails :pipe(BadPipe { pipe: 3, problem: :not_exactly_full })
  bad.tanks[1].high_limit = 3999
  expect Terminal.new(bad) fails :tank(BadTank { tank: 1, problem: :above_high_limit })
}
