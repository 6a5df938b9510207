// Checks the edge cases of orders that aren't part of a cargo. The grades are heavy and sour.

import /helpers { big_order, day, ended, hour, million, pipe_of }
import /parcels { Terminal }
import ./jetty { full_tanks, jetty, progress }

test "an order whose tanks meet their limits together reports the source's" {
  var terminal = Terminal.new(jetty([35, 50, 50]))
  _ = terminal.place_order(big_order(:tank(0), :tank(1), [0, 1], 40 * million))
  terminal.advance(day)
  expect progress(terminal, 0) == (ended(:source_at_low_limit, 3 * hour), 30 * million)
  expect terminal.tank(0)?.level == 5 * million and terminal.tank(1)?.level == 80 * million
}

test "an order for no liters waits for a closed valve, and then ends in a tick of 0 ms" {
  var terminal = Terminal.new(full_tanks)
  terminal.set_valve(3, false)
  _ = terminal.place_order(big_order(:tank(0), :ship(0), [0, 3], 0))
  terminal.advance(hour)
  expect progress(terminal, 0) == (:held(:valve_closed), 0)

  terminal.set_valve(3, true)
  expect progress(terminal, 0) == (:pumping, 0)

  terminal.advance(0)
  expect progress(terminal, 0) == (ended(:complete, hour), 0)
  expect terminal.delivery(0)?.arrivals == []
}

test "two grades cross one junction together, and don't mix" {
  var layout = full_tanks
  layout.tanks[1].makeup = [0, 50 * million]
  layout.pipes[3] = pipe_of(:junction(0), :berth(0), [2 * million, 0])
  var terminal = Terminal.new(layout)
  _ = terminal.place_order(big_order(:tank(0), :ship(0), [0, 3], 10 * million))
  _ = terminal.place_order(big_order(:tank(1), :tank(2), [1, 2], 10 * million))
  terminal.advance(day)
  expect terminal.delivery(each(0, 1))?.status == ended(:complete, hour)
  expect terminal.delivery(0)?.received == [10 * million, 0]
  expect terminal.delivery(1)?.received == [0, 10 * million]
}
