import ./plant/pipe { Place, PipeSetup }
import ./plant/plant { BadPipe, BadTank }
import ./plant/tank { TankSetup }

const minute = 60_000

// The grades are light, heavy and sour.
//
//   tank 0 --pipe 0--+
//   tank 1 --pipe 1--+ junction 0 --pipe 3-- berth 0
//   tank 2 --pipe 2--+
//   tank 2 --pipe 4-- berth 1
const layout = Layout {
  grade_count: 3,
  tanks: [tank_of([5000, 0, 0]), tank_of([0, 3000, 1000]), tank_of([0, 0, 0])],
  pipes: [
    pipe_of(:tank(0), :junction(0), [100, 0, 0]),
    pipe_of(:tank(1), :junction(0), [0, 100, 0]),
    pipe_of(:tank(2), :junction(0), [0, 100, 0]),
    pipe_of(:junction(0), :berth(0), [0, 0, 400]),
    pipe_of(:tank(2), :berth(1), [0, 0, 200]),
  ],
}

fn tank_of(makeup: [Int]) -> TankSetup {
  TankSetup {
    low_limit: 500,
    high_limit: 6000,
    settling_ms: 30 * minute,
    settling_left_ms: 0,
    makeup,
  }
}

fn pipe_of(first_end: Place, second_end: Place, makeup: [Int]) -> PipeSetup {
  PipeSetup { first_end, second_end, volume: makeup.sum(), contents: [makeup] }
}

test "a new terminal holds what its layout says" {
  terminal = Terminal.new(layout)
  expect terminal.tank(1) == TankState { level: 4000, makeup: [0, 3000, 1000], settling_left_ms: 0 }
  expect terminal.pipe(3)?.contents == [[0, 0, 400]]
  expect terminal.tank(each(-1, 3)) is none and terminal.pipe(each(-1, 5)) is none
}

test "a bad layout's failure says which tank or pipe is wrong" {
  var bad = layout
  bad.pipes[3].volume += 1
  expect Terminal.new(bad) fails :pipe(BadPipe { pipe: 3, problem: :not_exactly_full })
  bad.tanks[1].high_limit = 3999
  expect Terminal.new(bad) fails :tank(BadTank { tank: 1, problem: :above_high_limit })
}
