// Checks that a settling tank supplies nothing. The grades are heavy and sour.

import /helpers { big_order, big_tank_of, ended, hour, minute, pipe_of }
import /orders/plan { DischargingShip, Order }
import /parcels { Terminal }
import /plant/plant { Layout }
import /plant/tank { TankSetup }

// Tank 0 is still settling.
//
//   tank 0 --pipe 0--+            +--pipe 3-- tank 2
//                    +-- pipe 2 --+
//   tank 1 --pipe 1--+            +--pipe 4-- berth 0
const shared_header = Layout {
  grade_count: 2,
  tanks: [
    TankSetup { ..big_tank_of([0, 50_000_000]), settling_left_ms: 4 * hour },
    big_tank_of([50_000_000, 0]),
    big_tank_of([0, 0]),
  ],
  pipes: [
    pipe_of(:tank(0), :junction(0), [0, 0]),
    pipe_of(:tank(1), :junction(0), [0, 0]),
    pipe_of(:junction(0), :junction(1), [500_000, 0]),
    pipe_of(:junction(1), :tank(2), [0, 0]),
    pipe_of(:junction(1), :berth(0), [0, 0]),
  ],
}

const transfer = big_order(:tank(0), :tank(2), [0, 2, 3], 2_000_000)

test "unsettled oil doesn't reach a ship by way of a transfer" {
  var terminal = Terminal.new(shared_header)
  _ = terminal.place_order(transfer)
  _ = terminal.place_order(big_order(:tank(1), :ship(0), [1, 2, 4], 5_000_000))
  terminal.advance(15 * minute)
  expect terminal.delivery(1)?.received == [0, 0]
  expect terminal.delivery(0)?.status == :held(:source_settling)
  expect terminal.delivery(1)?.status == :queued and terminal.next_event_ms() == 4 * hour

  terminal.advance(5 * hour)
  expect terminal.delivery(0)?.status == ended(:complete, 4 * hour + 12 * minute)
  expect terminal.delivery(1)?.status == ended(:complete, 4 * hour + 42 * minute)
  expect terminal.delivery(1)?.received == [4_500_000, 500_000]
}

test "a settling tank can be filled, and a transfer from it starts as the last wait ends" {
  var terminal = Terminal.new(Layout {
    grade_count: 2,
    tanks: [TankSetup { ..big_tank_of([0, 0]), settling_ms: 4 * hour }, big_tank_of([0, 0])],
    pipes: [pipe_of(:berth(0), :tank(0), [0, 0]), pipe_of(:tank(0), :tank(1), [0, 0])],
  })

  discharge = big_order(:ship(DischargingShip { berth: 0, grade: 0 }), :tank(0), [0], 10_000_000)
  for order in [discharge, discharge, big_order(:tank(0), :tank(1), [1], 10_000_000)] {
    _ = terminal.place_order(order)
  }

  terminal.advance(9 * hour)
  expect terminal.delivery(0)?.status == ended(:complete, hour)
  expect terminal.delivery(1)?.status == ended(:complete, 2 * hour)
  expect terminal.delivery(2)?.status == ended(:complete, 7 * hour)
}

test "a held transfer reports a closed valve, then its start time, and then settling" {
  var terminal = Terminal.new(shared_header)
  _ = terminal.place_order(Order { ..transfer, not_before_ms: hour })
  terminal.set_valve(2, false)
  expect terminal.delivery(0)?.status == :held(:valve_closed) and terminal.next_event_ms() is none

  terminal.set_valve(2, true)
  expect terminal.delivery(0)?.status == :held(:before_start)
  expect terminal.next_event_ms() == 4 * hour

  terminal.advance(4 * hour - 1)
  expect terminal.delivery(0)?.status == :held(:source_settling)
  terminal.advance(1)
  expect terminal.delivery(0)?.status == :pumping and terminal.delivery(0)?.liters == 0
}
