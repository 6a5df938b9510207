import /helpers { pipe_of }
import /oil/units { max_liters, max_ms }
import /sample { layout, loading }

fn plan(order: Order) -> Plan { Plan.new(order, Plant.new(layout)) }

test "a route may go through a pipe either way" {
  expect plan(loading).legs.map(leg => leg.heading) == [:forward, :forward]
  transfer = Order { ..loading, destination: :tank(2), route: [0, 2] }
  expect plan(transfer).legs
    == [Leg { pipe: 0, heading: :forward }, Leg { pipe: 2, heading: :backward }]
}

test "a route has to lead from the source to the destination" {
  expect plan(Order { ..loading, route: [] }) fails :route_not_connected
  expect plan(Order { ..loading, route: [0] }) fails :route_not_connected
  expect plan(Order { ..loading, route: [3, 0] }) fails :route_not_connected
  expect plan(Order { ..loading, route: [1, 3] }) fails :route_not_connected
  expect plan(Order { ..loading, destination: :ship(1) }) fails :route_not_connected
  expect plan(Order { ..loading, route: [0, each(-1, 5)] }) fails :unknown_pipe
  expect plan(Order { ..loading, route: [0, 1, 1, 3] }) fails :pipe_used_twice
}

test "a route may come back to a junction by another pipe" {
  var ringed = layout
  for _ in 0..2 {
    ringed.pipes.push(pipe_of(:junction(0), :junction(1), [0, 0, 200]))
  }

  expect Plan.new(Order { ..loading, route: [0, 5, 6, 3] }, Plant.new(ringed)).legs
      .map(leg => leg.heading)
    == [:forward, :forward, :backward, :forward]
}

test "a route can't go through a tank" {
  expect plan(Order {
    ..loading,
    destination: :ship(1),
    route: [0, 2, 4],
  }) fails :route_not_connected
}

test "a route can't go through a berth" {
  var looped = layout
  looped.pipes.push(pipe_of(:berth(0), :tank(2), [0, 0, 200]))
  plant = Plant.new(looped)

  filling = Order { ..loading, destination: :tank(2), route: [0, 3, 5] }
  expect Plan.new(filling, plant) fails :route_not_connected

  // Each side of the berth is a good route by itself.
  discharge = Order { ..filling, source: :ship(DischargingShip { berth: 0, grade: 0 }), route: [5] }
  expect Plan.new(loading, plant) succeeds
  expect Plan.new(discharge, plant) succeeds
}

test "an order's ends have to exist, and differ" {
  expect plan(Order { ..loading, source: :tank(each(-1, 3)) }) fails :unknown_tank
  expect plan(Order { ..loading, destination: :tank(3) }) fails :unknown_tank
  expect plan(Order {
    ..loading,
    source: :ship(DischargingShip { berth: 1, grade: each(-1, 3) }),
  }) fails :unknown_grade

  expect plan(Order { ..loading, destination: :tank(0), route: [] }) fails :source_is_destination
}

test "an order's numbers have to be in range" {
  expect plan(Order { ..loading, liters: each(-1, max_liters + 1) }) fails :liters_out_of_range
  expect plan(Order {
    ..loading,
    liters_per_hour: each(0, max_liters + 1),
  }) fails :rate_out_of_range

  expect plan(Order { ..loading, not_before_ms: each(-1, max_ms + 1) }) fails :start_out_of_range
}
