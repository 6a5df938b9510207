import ./helpers { big_order, big_tank_of, ended, hour, minute, pipe_of }
import ./orders/plan { DischargingShip }
import ./plant/plant { BadPipe, BadTank }
import ./sample { layout, loading }

const filling = Order { ..loading, destination: :tank(2), route: [0, 2] }

const loading_from_2 = Order {
  ..loading,
  source: :tank(2),
  destination: :ship(1),
  route: [4],
  liters: 300,
}

fn with_orders(orders: [Order]) -> Terminal {
  var terminal = Terminal.new(layout)
  for order in orders { _ = terminal.place_order(order) }
  terminal
}

test "a new terminal holds what its layout says" {
  terminal = Terminal.new(layout)
  expect terminal.tank(1) == TankState { level: 4000, makeup: [0, 3000, 1000], settling_left_ms: 0 }
  expect terminal.pipe(3)?.contents == [[0, 0, 400]]
  expect terminal.tank(each(-1, 3)) is none and terminal.pipe(each(-1, 5)) is none
}

test "a bad layout's failure says which tank or pipe is wrong" {
  var bad = layout
  bad.pipes[3].volume += 1
  expect Terminal.new(bad) fails :pipe(BadPipe { pipe: 3, problem: :not_exactly_full })
  bad.tanks[1].high_limit = 3999
  expect Terminal.new(bad) fails :tank(BadTank { tank: 1, problem: :above_high_limit })
}

test "one delivery leaves its oil in the line for the next" {
  var terminal = with_orders([loading, Order { ..loading, source: :tank(1), route: [1, 3] }])
  terminal.advance(minute)
  expect terminal.delivery(0)?.status == :pumping and terminal.delivery(1)?.status == :queued
  expect terminal.pipe(3)?.contents == [[100, 0, 0], [0, 0, 300]]

  terminal.advance(60 * minute)
  expect terminal.delivery(1) == Delivery {
    status: ended(:complete, 20 * minute),
    liters: 1000,
    sent: [0, 750, 250],
    received: [400, 475, 125],
    arrivals: [
      Arrival { at_ms: 10 * minute + 600, makeup: [400, 0, 0] },
      Arrival { at_ms: 14 * minute + 600, makeup: [0, 100, 0] },
      Arrival { at_ms: 15 * minute + 600, makeup: [0, 375, 125] },
    ],
  }
}

test "a blend that's pumped back comes out with its newest liter first" {
  out = Order { ..loading, source: :tank(1), route: [1, 3], liters: 3 }
  back = Order {
    ..loading,
    source: :ship(DischargingShip { berth: 0, grade: 0 }),
    destination: :tank(1),
    route: [3, 1],
    liters: 1,
  }

  var terminal = with_orders([out, Order { ..out, liters: 1 }, back])
  terminal.advance(minute)
  expect terminal.delivery(0)?.sent == [0, 3, 0] and terminal.delivery(1)?.sent == [0, 0, 1]
  expect terminal.delivery(2)?.received == [0, 0, 1]
}

test "orders that share nothing pump at the same time" {
  var terminal = with_orders([filling, Order { ..loading, source: :tank(1), route: [1, 3] }])
  terminal.advance(3 * minute)
  expect terminal.delivery(each(0, 1))?.liters == 300
}

test "a ship waits until a filled tank has settled" {
  var terminal = with_orders([filling, loading_from_2])
  terminal.advance(40 * minute - 1)
  expect terminal.delivery(1)?.status == :held(:source_settling)
    and terminal.delivery(1)?.liters == 0
  expect terminal.tank(2) == TankState { level: 1000, makeup: [900, 100, 0], settling_left_ms: 1 }
  expect terminal.next_event_ms() == 40 * minute

  terminal.advance(60 * minute)
  expect terminal.delivery(1)?.status == ended(:complete, 43 * minute)
  expect terminal.delivery(1)?.received == [90, 10, 200]
  expect terminal.next_event_ms() is none
}

test "a later filling can't keep a ship waiting" {
  var terminal = with_orders([filling, loading_from_2, filling])
  terminal.advance(60 * minute)
  expect terminal.delivery(1)?.status == ended(:complete, 43 * minute)
  expect terminal.delivery(2)?.status == ended(:complete, 53 * minute)
}

test "an order that meets a limit frees its route in the same tick" {
  var terminal = with_orders([
    Order { ..loading, liters: 9000 },
    loading,
    Order { ..loading, source: :tank(1), route: [1, 3] },
  ])
  terminal.advance(46 * minute)
  expect terminal.delivery(each(0, 1))?.status == ended(:source_at_low_limit, 45 * minute)
  expect terminal.delivery(2)?.liters == 100
}

test "an order waits for its start" {
  var terminal = with_orders([Order { ..loading, not_before_ms: 5 * minute }])
  expect terminal.delivery(0)?.status == :held(:before_start)
  terminal.advance(6 * minute)
  expect terminal.delivery(0)?.liters == 100 and terminal.delivery(each(-1, 1)) is none
}

test "time can't go backward, or past its end" {
  var terminal = with_orders([Order { ..loading, not_before_ms: max_ms - minute }])
  expect terminal.advance(-1) fails :negative
  terminal.advance(max_ms)
  expect terminal.advance(each(1, Int.max_value())) fails :past_max_ms
  expect terminal.now_ms() == max_ms and terminal.delivery(0)?.liters == 100
}

test "a closed valve pauses an order, which keeps its place" {
  var terminal = with_orders([loading, filling])
  terminal.advance(2 * minute)
  terminal.set_valve(3, false)
  terminal.advance(60 * minute)
  expect terminal.delivery(0)?.status == :held(:valve_closed)
    and terminal.delivery(0)?.liters == 200
  expect terminal.delivery(1)?.status == :queued and terminal.next_event_ms() is none
  expect terminal.pipe(3) == PipeState { is_open: false, contents: [[200, 0, 0], [0, 0, 200]] }

  terminal.set_valve(3, true)
  terminal.advance(60 * minute)
  expect terminal.delivery(0)?.status == ended(:complete, 70 * minute)
  expect terminal.delivery(0)?.arrivals[1].at_ms == 64 * minute + 600
  expect terminal.set_valve(each(-1, 5), true) fails :unknown_pipe
}

test "a canceled order leaves its oil in the line, and gives up its turn" {
  var terminal =
    with_orders([loading, filling, Order { ..loading, source: :tank(1), route: [1, 3] }])
  terminal.advance(minute)
  terminal.cancel_order(1)
  expect terminal.delivery(2)?.status == :queued
  terminal.cancel_order(0)
  terminal.advance(5 * minute)
  expect terminal.delivery(each(0, 1))?.status == ended(:canceled, minute)
  expect terminal.delivery(2)?.received == [100, 100, 300]
  expect terminal.cancel_order(0) fails :already_ended
  expect terminal.cancel_order(each(-1, 3)) fails :unknown_order
}

test "a snapshot can be run ahead without changing its terminal" {
  var terminal = with_orders([loading])
  terminal.advance(minute)
  var ahead = terminal.snapshot()
  ahead.advance(60 * minute)
  expect ahead.delivery(0)?.arrivals[1].at_ms == 4 * minute + 600
  expect terminal.now_ms() == minute and terminal.delivery(0)?.liters == 100
}

test "orders to and from a berth that isn't berth 0 are accepted" {
  var terminal = Terminal.new(Layout {
    grade_count: 2,
    tanks: [big_tank_of([50_000_000, 0])],
    pipes: [pipe_of(:tank(0), :berth(7), [0, 0])],
  })

  _ = terminal.place_order(big_order(:tank(0), :ship(7), [0], 1_000_000))
  _ = terminal.place_order(
    big_order(:ship(DischargingShip { berth: 7, grade: 0 }), :tank(0), [0], 1_000_000)
  )
  terminal.advance(hour)
  expect terminal.delivery(0)?.status == ended(:complete, 6 * minute)
  expect terminal.delivery(1)?.status == ended(:complete, 12 * minute)
}
