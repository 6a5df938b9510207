// A small terminal that several modules' tests share.

import ./helpers { minute, pipe_of }
import ./orders/plan { Order }
import ./plant/plant { Layout }
import ./plant/tank { TankSetup }

// The grades are light, heavy and sour.
//
//   tank 0 --pipe 0--+
//   tank 1 --pipe 1--+ junction 0 --pipe 3-- berth 0
//   tank 2 --pipe 2--+
//   tank 2 --pipe 4-- berth 1
pub const layout = Layout {
  grade_count: 3,
  tanks: [small_tank_of([5000, 0, 0]), small_tank_of([0, 3000, 1000]), small_tank_of([0, 0, 0])],
  pipes: [
    pipe_of(:tank(0), :junction(0), [100, 0, 0]),
    pipe_of(:tank(1), :junction(0), [0, 100, 0]),
    pipe_of(:tank(2), :junction(0), [0, 100, 0]),
    pipe_of(:junction(0), :berth(0), [0, 0, 400]),
    pipe_of(:tank(2), :berth(1), [0, 0, 200]),
  ],
}

// This pumps 100 liters a minute.
pub const loading = Order {
  source: :tank(0),
  destination: :ship(0),
  route: [0, 3],
  liters: 1000,
  liters_per_hour: 6000,
  not_before_ms: 0,
}

fn small_tank_of(makeup: [Int]) -> TankSetup {
  TankSetup {
    low_limit: 500,
    high_limit: 6000,
    settling_ms: 30 * minute,
    settling_left_ms: 0,
    makeup,
  }
}
