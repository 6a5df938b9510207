// Checks cargoes that go across several tanks. The grades are heavy and sour.

import /helpers { big_order, day, ended, hour, million, minute, pipe_of }
import /orders/cargo_plan { BadStage, CargoOrder, Stage }
import /orders/plan { DischargingShip }
import /parcels { Arrival, CargoState, Terminal }
import ./jetty {
  at_stage, capped, capped_loading, cargo_ended, cargo_progress, discharge, full_tanks, into, jetty,
  load, out_of, progress, separate_lines, stage, straight_from, with_cargo,
}

const large_discharge = discharge(150 * million, [into(0), into(1), into(2)])

test "a discharge fills one tank after another, in a single tick" {
  var terminal = with_cargo(jetty([5, 11, 5]), large_discharge)
  terminal.advance(day)
  expect progress(terminal, 0)
    == (ended(:destination_at_high_limit, 7 * hour + 30 * minute), 75 * million)
  expect progress(terminal, 1)
    == (ended(:destination_at_high_limit, 14 * hour + 24 * minute), 69 * million)
  expect progress(terminal, 2) == (ended(:complete, 15 * hour), 6 * million)
  expect terminal.cargo(0) == CargoState {
    status: cargo_ended(:complete, 15 * hour),
    orders: [0, 1, 2],
    liters: 150 * million,
    liters_left: 0,
    sent: [150 * million, 0],
    received: [148 * million, 2 * million],
    arrivals: [
      Arrival { at_ms: 1, makeup: [0, 2 * million] },
      Arrival { at_ms: 720_001, makeup: [148 * million, 0] },
    ],
  }
}

test "a cargo that its tanks have no room for ends short" {
  var terminal = with_cargo(jetty([5, 11, 5]), discharge(150 * million, [into(0), into(1)]))
  terminal.advance(day)
  expect cargo_progress(terminal)
    == (cargo_ended(:short, 14 * hour + 24 * minute), 144 * million, 6 * million)
  expect terminal.cancel_cargo(0) fails :already_ended
  expect terminal.cargo(0)?.status == cargo_ended(:short, 14 * hour + 24 * minute)
}

test "a slow, capped stage clears the line" {
  clearing = Stage { ..into(2), liters_per_hour: 2 * million, cap: 2 * million }
  var terminal = with_cargo(jetty([5, 11, 5]), discharge(30 * million, [clearing, into(0)]))
  terminal.advance(day)
  expect terminal.delivery(0)?.status == ended(:complete, hour)
  expect terminal.delivery(0)?.received == [0, 2 * million]
  expect terminal.delivery(1)?.status == ended(:complete, 3 * hour + 48 * minute)
  expect terminal.delivery(1)?.received == [28 * million, 0]
}

test "a stage that has no room to clear the line leaves the rest of the old oil to the next" {
  var layout = full_tanks
  layout.tanks[2].makeup = [0, 79 * million]
  stages = [capped(into(2), 2 * million), into(0)]
  var terminal = with_cargo(layout, discharge(20 * million, stages))
  terminal.advance(day)
  expect terminal.delivery(0)?.status == ended(:destination_at_high_limit, 6 * minute)
  expect terminal.delivery(0)?.received == [0, million]
  expect terminal.delivery(1)?.received == [18 * million, million]
  expect cargo_progress(terminal) == (cargo_ended(:complete, 2 * hour), 20 * million, 0)
}

test "a held stage is waited for, and one that isn't needed gives up its place" {
  var layout = jetty([25, 50, 50])
  layout.tanks[1].settling_left_ms = 3 * hour
  layout.tanks[2].settling_left_ms = 12 * hour
  var terminal = with_cargo(layout, load(40 * million, [out_of(0), out_of(1), out_of(2)]))
  next_ship =
    big_order(:ship(DischargingShip { berth: 0, grade: 0 }), :tank(2), [3, 2], 10 * million)
  expect terminal.place_order(next_ship) == 3

  terminal.advance(2 * hour + 30 * minute)
  expect progress(terminal, 0) == (ended(:source_at_low_limit, 2 * hour), 20 * million)
  expect progress(terminal, 1) == (:held(:source_settling), 0)
  expect progress(terminal, each(2, 3)) == (:queued, 0) and terminal.next_event_ms() == 3 * hour
  expect cargo_progress(terminal)
    == (at_stage(1, :held(:source_settling)), 20 * million, 20 * million)

  terminal.advance(day)
  expect progress(terminal, 1) == (ended(:complete, 5 * hour), 20 * million)
  expect progress(terminal, 2) == (ended(:not_needed, 5 * hour), 0)
  expect progress(terminal, 3) == (ended(:complete, 6 * hour), 10 * million)
  expect cargo_progress(terminal) == (cargo_ended(:complete, 5 * hour), 40 * million, 0)
  expect terminal.cargo(0)?.arrivals == [
    Arrival { at_ms: 1, makeup: [0, 2 * million] },
    Arrival { at_ms: 720_001, makeup: [38 * million, 0] },
  ]
}

test "a stage is waited for while its tank settles, even if that has no oil to give" {
  var layout = jetty([5, 50, 50])
  layout.tanks[0].settling_left_ms = 12 * hour
  var terminal = with_cargo(layout, load(10 * million, [out_of(0), out_of(1)]))
  terminal.advance(day)
  expect progress(terminal, 0) == (ended(:source_at_low_limit, 12 * hour), 0)
  expect progress(terminal, 1) == (ended(:complete, 13 * hour), 10 * million)
  expect terminal.delivery(1)?.received == [8 * million, 2 * million]
}

test "a canceled stage leaves its liters to a later one, which still waits for the first" {
  var terminal = with_cargo(separate_lines, capped_loading)
  terminal.advance(30 * minute)
  terminal.cancel_order(1)
  expect progress(terminal, 2) == (:queued, 0)

  terminal.advance(30 * minute)
  expect progress(terminal, 2) == (:pumping, 0) and terminal.next_event_ms() == 3 * hour
  terminal.advance(day)
  expect progress(terminal, 2) == (ended(:complete, 3 * hour), 20 * million)
  expect cargo_progress(terminal) == (cargo_ended(:complete, 3 * hour), 30 * million, 0)
}

test "a cargo ends short when the last stage that could run is canceled" {
  var terminal = with_cargo(separate_lines, capped_loading)
  terminal.cancel_order(2)
  terminal.advance(90 * minute)
  expect terminal.cargo(0)?.status == at_stage(1, :pumping)
  terminal.cancel_order(1)
  expect cargo_progress(terminal) == (cargo_ended(:short, 90 * minute), 15 * million, 15 * million)
}

test "canceling a cargo ends all of its stages at once" {
  var terminal = with_cargo(separate_lines, capped_loading)
  terminal.advance(30 * minute)
  expect terminal.cancel_cargo(each(-1, 1)) fails :unknown_cargo
  terminal.cancel_cargo(0)
  expect cargo_progress(terminal)
    == (cargo_ended(:canceled, 30 * minute), 5 * million, 25 * million)
  expect terminal.delivery(each(0..3))?.status == ended(:canceled, 30 * minute)
  expect terminal.next_event_ms() is none
  expect terminal.cancel_cargo(0) fails :already_ended
}

test "canceling a cargo leaves a stage that has ended, and lets the next cargo start" {
  var terminal = with_cargo(separate_lines, capped_loading)
  expect terminal.place_cargo(load(10 * million, [straight_from(2)])) == 1
  terminal.advance(90 * minute)
  expect terminal.cargo(1)?.status == at_stage(0, :queued)

  terminal.cancel_cargo(0)
  terminal.advance(day)
  expect progress(terminal, 0) == (ended(:complete, hour), 10 * million)
  expect progress(terminal, 1) == (ended(:canceled, 90 * minute), 5 * million)
  expect terminal.cargo(1)?.status == cargo_ended(:complete, 150 * minute)
}

test "a stage that's canceled as it pumps leaves the rest, within the later caps" {
  stages = [straight_from(0), capped(straight_from(1), 10 * million), straight_from(2)]
  var terminal = with_cargo(separate_lines, load(30 * million, stages))
  terminal.advance(30 * minute)
  terminal.cancel_order(0)
  terminal.advance(day)
  expect progress(terminal, 0) == (ended(:canceled, 30 * minute), 5 * million)
  expect progress(terminal, 1) == (ended(:complete, 90 * minute), 10 * million)
  expect progress(terminal, 2) == (ended(:complete, 3 * hour), 15 * million)
}

test "a stage is complete if the same liter meets a limit, and either its cap or the total" {
  stages = [capped(into(0), 75 * million), into(1), into(2)]
  var terminal = with_cargo(jetty([5, 11, 5]), discharge(144 * million, stages))
  terminal.advance(day)
  expect progress(terminal, 0) == (ended(:complete, 7 * hour + 30 * minute), 75 * million)
  expect progress(terminal, 1) == (ended(:complete, 14 * hour + 24 * minute), 69 * million)
  expect progress(terminal, 2) == (ended(:not_needed, 14 * hour + 24 * minute), 0)
}

test "no fraction of a liter is carried from one stage to the next" {
  // This is 0.7 liters a millisecond, so one liter takes 2 ms, and two together would take 3.
  one_liter = Stage { ..straight_from(0), liters_per_hour: 2_520_000, cap: 1 }
  var terminal = with_cargo(separate_lines, load(2, [one_liter, one_liter]))
  terminal.advance(hour)
  expect progress(terminal, 1) == (ended(:complete, 4), 1)
}

test "a stage that's queued behind another order isn't skipped" {
  var terminal = Terminal.new(separate_lines)
  _ = terminal.place_order(big_order(:tank(1), :ship(0), [1], 20 * million))
  _ = terminal.place_cargo(capped_loading)
  terminal.advance(90 * minute)
  expect progress(terminal, each(2, 3)) == (:queued, 0)
  expect terminal.cargo(0)?.status == at_stage(1, :queued)
    and terminal.cargo(0)?.orders == [1, 2, 3]

  terminal.advance(day)
  expect progress(terminal, 2) == (ended(:complete, 4 * hour), 20 * million)
  expect progress(terminal, 3) == (ended(:not_needed, 4 * hour), 0)
}

test "a stage isn't needed even if it's behind a closed valve and an order that never ends" {
  var terminal = Terminal.new(separate_lines)
  terminal.set_valve(1, false)
  _ = terminal.place_order(big_order(:tank(1), :ship(0), [1], million))
  _ = terminal.place_cargo(load(10 * million, [straight_from(0), straight_from(1)]))
  terminal.advance(day)
  expect progress(terminal, 2) == (ended(:not_needed, hour), 0)
  expect terminal.cancel_order(2) fails :already_ended
}

test "a cargo doesn't reserve its berth" {
  var layout = full_tanks
  layout.pipes.push(pipe_of(:tank(1), :berth(0), [0, 0]))
  var terminal = with_cargo(layout, load(60 * million, [out_of(0), stage(1, [4])]))
  next_ship =
    big_order(:ship(DischargingShip { berth: 0, grade: 0 }), :tank(2), [3, 2], 10 * million)
  expect terminal.place_order(next_ship) == 2

  terminal.advance(5 * hour)
  expect progress(terminal, each(1, 2)) == (:pumping, 5 * million)

  terminal.advance(day)
  expect progress(terminal, 2) == (ended(:complete, 5 * hour + 30 * minute), 10 * million)
  expect cargo_progress(terminal) == (cargo_ended(:complete, 6 * hour), 60 * million, 0)
}

test "a cargo judges a slow drift from its own first liter, and not from a stage's" {
  var layout = separate_lines
  layout.tanks[0].makeup = [5_100_000, 0]
  layout.tanks[1].makeup = [49_994_000, 6000]
  layout.pipes[1] = pipe_of(:tank(1), :berth(0), [99_994, 6])
  stages = List.filled_by(2, tank => Stage { ..straight_from(tank), liters_per_hour: 3_600_000 })
  var terminal = with_cargo(layout, load(300_000, stages))
  tick = each(hour, 777)
  while terminal.next_event_ms() is not none { terminal.advance(tick) }

  expect terminal.delivery(1)?.arrivals == [Arrival { at_ms: 100_001, makeup: [199_982, 18] }]
  expect terminal.cargo(0)?.arrivals == [
    Arrival { at_ms: 1, makeup: [199_994, 6] },
    Arrival { at_ms: 200_001, makeup: [99_988, 12] },
  ]
}

test "a snapshot forecasts a cargo without moving it" {
  var terminal = with_cargo(separate_lines, CargoOrder { ..capped_loading, not_before_ms: hour })
  var ahead = terminal.snapshot()
  ahead.advance(day)
  expect cargo_progress(ahead) == (cargo_ended(:complete, 4 * hour), 30 * million, 0)
  expect cargo_progress(terminal) == (at_stage(0, :held(:before_start)), 0, 30 * million)
  expect terminal.next_event_ms() == hour and terminal.cargo(each(-1, 1)) is none
}

test "a refusal names the first stage at fault, and uses up no number" {
  var terminal = Terminal.new(jetty([5, 11, 5])), bad = large_discharge
  bad.stages[2].route = [3, 1]
  expect terminal.place_cargo(bad) fails :stage(BadStage {
    stage: 2,
    problem: :order(:route_not_connected),
  })

  bad.stages[1].cap = 0
  expect terminal.place_cargo(bad) fails :stage(BadStage { stage: 1, problem: :cap_out_of_range })
  expect terminal.place_cargo(CargoOrder { ..large_discharge, stages: [] }) fails :no_stages
  expect terminal.place_cargo(CargoOrder { ..large_discharge, liters: 0 }) fails :total_out_of_range
  expect terminal.delivery(0) is none and terminal.cargo(0) is none

  expect terminal.place_cargo(large_discharge) == 0
  expect terminal.cargo(0)?.orders == [0, 1, 2] and terminal.delivery(3) is none
}
