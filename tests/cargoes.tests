// Checks cargoes that go across several tanks. The grades are heavy and sour.

import /helpers { big_order, big_tank_of, day, ended, hour, million, minute, pipe_of }
import /orders/cargo_job { CargoEnd, CargoEnding }
import /orders/cargo_plan { BadStage, CargoOrder, Stage }
import /orders/plan { Cargo }
import /parcels { Arrival, CargoState, CargoStatus, CurrentStage, Status, Terminal }
import /plant/plant { Layout }
import /plant/tank { TankSetup }

fn jetty_tank_of(makeup: [Int]) -> TankSetup {
  TankSetup { ..big_tank_of(makeup), low_limit: 5 * million, high_limit: 80 * million }
}

// Each tank holds so many million liters of heavy, and only the jetty line has a volume.
//
//   tank 0 --pipe 0--+
//   tank 1 --pipe 1--+ junction 0 --pipe 3-- berth 0
//   tank 2 --pipe 2--+
fn jetty(millions: [Int]) -> Layout {
  Layout {
    grade_count: 2,
    tanks: millions.map(heavy => jetty_tank_of([heavy * million, 0])),
    pipes: List.filled_by(3, id => pipe_of(:tank(id), :junction(0), [0, 0]))
      + [pipe_of(:junction(0), :berth(0), [0, 2 * million])],
  }
}

// Each tank has a pipe of its own to the berth, with the tank's number and no volume.
const separate_lines = Layout {
  grade_count: 2,
  tanks: List.filled(3, jetty_tank_of([50 * million, 0])),
  pipes: List.filled_by(3, id => pipe_of(:tank(id), :berth(0), [0, 0])),
}

fn stage(tank: Int, route: [Int]) -> Stage {
  Stage { tank, route, liters_per_hour: 10 * million, cap: none }
}

fn into(tank: Int) -> Stage { stage(tank, [3, tank]) }
fn out_of(tank: Int) -> Stage { stage(tank, [tank, 3]) }
fn straight_from(tank: Int) -> Stage { stage(tank, [tank]) }
fn Stage.capped(self, cap: Int) -> Stage { Stage { ..self, cap } }

fn load(liters: Int, stages: [Stage]) -> CargoOrder {
  CargoOrder { berth: 0, operation: :loading, liters, not_before_ms: 0, stages }
}

fn discharge(liters: Int, stages: [Stage]) -> CargoOrder {
  CargoOrder { ..load(liters, stages), operation: :discharge(0) }
}

fn with_cargo(layout: Layout, cargo: CargoOrder) -> Terminal {
  var terminal = Terminal.new(layout)
  expect terminal.place_cargo(cargo) == 0
  terminal
}

fn cargo_ended(reason: CargoEnding, at_ms: Int) -> CargoStatus {
  :ended(CargoEnd { reason, at_ms })
}

fn at_stage(stage: Int, status: Status) -> CargoStatus { :at_stage(CurrentStage { stage, status }) }

// The first cargo's status, and the liters that it has moved and has left.
fn Terminal.cargo_progress(self) -> (CargoStatus, Int, Int) {
  cargo = @cargo(0) else panic("it was placed")
  (cargo.status, cargo.liters, cargo.liters_left)
}

// An order's status, and the liters that it has moved.
fn Terminal.progress(self, order: Int) -> (Status, Int) {
  delivery = @delivery(order) else panic("it was placed")
  (delivery.status, delivery.liters)
}

const large_discharge = discharge(150 * million, [into(0), into(1), into(2)])

const capped_loading =
  load(30 * million, [straight_from(0).capped(10 * million), straight_from(1), straight_from(2)])

test "a discharge fills one tank after another, in a single tick" {
  var terminal = with_cargo(jetty([5, 11, 5]), large_discharge)
  terminal.advance(day)
  expect terminal.progress(0)
    == (ended(:destination_at_high_limit, 7 * hour + 30 * minute), 75 * million)
  expect terminal.progress(1)
    == (ended(:destination_at_high_limit, 14 * hour + 24 * minute), 69 * million)
  expect terminal.progress(2) == (ended(:complete, 15 * hour), 6 * million)
  expect terminal.cargo(0) == CargoState {
    status: cargo_ended(:complete, 15 * hour),
    orders: [0, 1, 2],
    liters: 150 * million,
    liters_left: 0,
    sent: [150 * million, 0],
    received: [148 * million, 2 * million],
    arrivals: [
      Arrival { at_ms: 1, makeup: [0, 2 * million] },
      Arrival { at_ms: 720_001, makeup: [148 * million, 0] },
    ],
  }
}

test "a cargo that its tanks have no room for ends short" {
  var terminal = with_cargo(jetty([5, 11, 5]), discharge(150 * million, [into(0), into(1)]))
  terminal.advance(day)
  expect terminal.cargo_progress()
    == (cargo_ended(:short, 14 * hour + 24 * minute), 144 * million, 6 * million)
  expect terminal.cancel_cargo(0) fails :already_ended
  expect terminal.cargo(0)?.status == cargo_ended(:short, 14 * hour + 24 * minute)
}

test "a slow, capped stage clears the line" {
  clearing = Stage { ..into(2), liters_per_hour: 2 * million, cap: 2 * million }
  var terminal = with_cargo(jetty([5, 11, 5]), discharge(30 * million, [clearing, into(0)]))
  terminal.advance(day)
  expect terminal.delivery(0)?.status == ended(:complete, hour)
  expect terminal.delivery(0)?.received == [0, 2 * million]
  expect terminal.delivery(1)?.status == ended(:complete, 3 * hour + 48 * minute)
  expect terminal.delivery(1)?.received == [28 * million, 0]
}

test "a held stage is waited for, and one that isn't needed gives up its place" {
  var layout = jetty([25, 50, 50])
  layout.tanks[1].settling_left_ms = 3 * hour
  layout.tanks[2].settling_left_ms = 12 * hour
  var terminal = with_cargo(layout, load(40 * million, [out_of(0), out_of(1), out_of(2)]))
  next_ship = big_order(:ship(Cargo { berth: 0, grade: 0 }), :tank(2), [3, 2], 10 * million)
  expect terminal.place_order(next_ship) == 3

  terminal.advance(2 * hour + 30 * minute)
  expect terminal.progress(0) == (ended(:source_at_low_limit, 2 * hour), 20 * million)
  expect terminal.progress(1) == (:held(:source_settling), 0)
  expect terminal.progress(each(2, 3)) == (:queued, 0) and terminal.next_event_ms() == 3 * hour
  expect terminal.cargo_progress()
    == (at_stage(1, :held(:source_settling)), 20 * million, 20 * million)

  terminal.advance(day)
  expect terminal.progress(1) == (ended(:complete, 5 * hour), 20 * million)
  expect terminal.progress(2) == (ended(:not_needed, 5 * hour), 0)
  expect terminal.progress(3) == (ended(:complete, 6 * hour), 10 * million)
  expect terminal.cargo_progress() == (cargo_ended(:complete, 5 * hour), 40 * million, 0)
  expect terminal.cargo(0)?.arrivals == [
    Arrival { at_ms: 1, makeup: [0, 2 * million] },
    Arrival { at_ms: 720_001, makeup: [38 * million, 0] },
  ]
}

test "a canceled stage leaves its liters to a later one, which still waits for the first" {
  var terminal = with_cargo(separate_lines, capped_loading)
  terminal.advance(30 * minute)
  terminal.cancel_order(1)
  expect terminal.progress(2) == (:queued, 0)

  terminal.advance(30 * minute)
  expect terminal.progress(2) == (:pumping, 0) and terminal.next_event_ms() == 3 * hour
  terminal.advance(day)
  expect terminal.progress(2) == (ended(:complete, 3 * hour), 20 * million)
  expect terminal.cargo_progress() == (cargo_ended(:complete, 3 * hour), 30 * million, 0)
}

test "a cargo ends short when the last stage that could run is canceled" {
  var terminal = with_cargo(separate_lines, capped_loading)
  terminal.cancel_order(2)
  terminal.advance(90 * minute)
  expect terminal.cargo(0)?.status == at_stage(1, :pumping)
  terminal.cancel_order(1)
  expect terminal.cargo_progress() == (cargo_ended(:short, 90 * minute), 15 * million, 15 * million)
}

test "canceling a cargo ends all of its stages at once" {
  var terminal = with_cargo(separate_lines, capped_loading)
  terminal.advance(30 * minute)
  expect terminal.cancel_cargo(each(-1, 1)) fails :unknown_cargo
  terminal.cancel_cargo(0)
  expect terminal.cargo_progress()
    == (cargo_ended(:canceled, 30 * minute), 5 * million, 25 * million)
  expect terminal.delivery(each(0..3))?.status == ended(:canceled, 30 * minute)
  expect terminal.next_event_ms() is none
  expect terminal.cancel_cargo(0) fails :already_ended
}

test "canceling a cargo leaves a stage that has ended, and lets the next cargo start" {
  var terminal = with_cargo(separate_lines, capped_loading)
  expect terminal.place_cargo(load(10 * million, [straight_from(2)])) == 1
  terminal.advance(90 * minute)
  expect terminal.cargo(1)?.status == at_stage(0, :queued)

  terminal.cancel_cargo(0)
  terminal.advance(day)
  expect terminal.progress(0) == (ended(:complete, hour), 10 * million)
  expect terminal.progress(1) == (ended(:canceled, 90 * minute), 5 * million)
  expect terminal.cargo(1)?.status == cargo_ended(:complete, 150 * minute)
}

test "a stage that's canceled as it pumps leaves the rest, within the later caps" {
  stages = [straight_from(0), straight_from(1).capped(10 * million), straight_from(2)]
  var terminal = with_cargo(separate_lines, load(30 * million, stages))
  terminal.advance(30 * minute)
  terminal.cancel_order(0)
  terminal.advance(day)
  expect terminal.progress(0) == (ended(:canceled, 30 * minute), 5 * million)
  expect terminal.progress(1) == (ended(:complete, 90 * minute), 10 * million)
  expect terminal.progress(2) == (ended(:complete, 3 * hour), 15 * million)
}

test "a stage is complete if the same liter meets a limit, and either its cap or the total" {
  stages = [into(0).capped(75 * million), into(1), into(2)]
  var terminal = with_cargo(jetty([5, 11, 5]), discharge(144 * million, stages))
  terminal.advance(day)
  expect terminal.progress(0) == (ended(:complete, 7 * hour + 30 * minute), 75 * million)
  expect terminal.progress(1) == (ended(:complete, 14 * hour + 24 * minute), 69 * million)
  expect terminal.progress(2) == (ended(:not_needed, 14 * hour + 24 * minute), 0)
}

test "no fraction of a liter is carried from one stage to the next" {
  // This is 0.7 liters a millisecond, so one liter takes 2 ms, and two together would take 3.
  one_liter = Stage { ..straight_from(0), liters_per_hour: 2_520_000, cap: 1 }
  var terminal = with_cargo(separate_lines, load(2, [one_liter, one_liter]))
  terminal.advance(hour)
  expect terminal.progress(1) == (ended(:complete, 4), 1)
}

test "a stage that's queued behind another order isn't skipped" {
  var terminal = Terminal.new(separate_lines)
  _ = terminal.place_order(big_order(:tank(1), :ship(0), [1], 20 * million))
  _ = terminal.place_cargo(capped_loading)
  terminal.advance(90 * minute)
  expect terminal.progress(each(2, 3)) == (:queued, 0)
  expect terminal.cargo(0)?.status == at_stage(1, :queued)
    and terminal.cargo(0)?.orders == [1, 2, 3]

  terminal.advance(day)
  expect terminal.progress(2) == (ended(:complete, 4 * hour), 20 * million)
  expect terminal.progress(3) == (ended(:not_needed, 4 * hour), 0)
}

test "a stage isn't needed even if it's behind a closed valve and an order that never ends" {
  var terminal = Terminal.new(separate_lines)
  terminal.set_valve(1, false)
  _ = terminal.place_order(big_order(:tank(1), :ship(0), [1], million))
  _ = terminal.place_cargo(load(10 * million, [straight_from(0), straight_from(1)]))
  terminal.advance(day)
  expect terminal.progress(2) == (ended(:not_needed, hour), 0)
  expect terminal.cancel_order(2) fails :already_ended
}

test "a cargo judges a slow drift from its own first liter, and not from a stage's" {
  var layout = separate_lines
  layout.tanks[0].makeup = [5_100_000, 0]
  layout.tanks[1].makeup = [49_994_000, 6000]
  layout.pipes[1] = pipe_of(:tank(1), :berth(0), [99_994, 6])
  stages = List.filled_by(2, tank => Stage { ..straight_from(tank), liters_per_hour: 3_600_000 })
  var terminal = with_cargo(layout, load(300_000, stages))
  tick = each(hour, 777)
  while terminal.next_event_ms() is not none { terminal.advance(tick) }

  expect terminal.delivery(1)?.arrivals == [Arrival { at_ms: 100_001, makeup: [199_982, 18] }]
  expect terminal.cargo(0)?.arrivals == [
    Arrival { at_ms: 1, makeup: [199_994, 6] },
    Arrival { at_ms: 200_001, makeup: [99_988, 12] },
  ]
}

test "a snapshot forecasts a cargo without moving it" {
  var terminal = with_cargo(separate_lines, CargoOrder { ..capped_loading, not_before_ms: hour })
  var ahead = terminal.snapshot()
  ahead.advance(day)
  expect ahead.cargo_progress() == (cargo_ended(:complete, 4 * hour), 30 * million, 0)
  expect terminal.cargo_progress() == (at_stage(0, :held(:before_start)), 0, 30 * million)
  expect terminal.next_event_ms() == hour and terminal.cargo(each(-1, 1)) is none
}

test "a refusal names the first stage at fault, and uses up no number" {
  var terminal = Terminal.new(jetty([5, 11, 5])), bad = large_discharge
  bad.stages[2].route = [3, 1]
  expect terminal.place_cargo(bad) fails :stage(BadStage {
    stage: 2,
    problem: :order(:route_not_connected),
  })

  bad.stages[1].cap = 0
  expect terminal.place_cargo(bad) fails :stage(BadStage { stage: 1, problem: :cap_out_of_range })
  expect terminal.place_cargo(CargoOrder { ..large_discharge, stages: [] }) fails :no_stages
  expect terminal.place_cargo(CargoOrder { ..large_discharge, liters: 0 }) fails :total_out_of_range
  expect terminal.delivery(0) is none and terminal.cargo(0) is none

  expect terminal.place_cargo(large_discharge) == 0
  expect terminal.cargo(0)?.orders == [0, 1, 2] and terminal.delivery(3) is none
}

const full_tanks = jetty([50, 50, 50])

// A loading from tanks 0 and 1, with a plain order behind it, which is order 2.
fn with_next_ship(layout: Layout, liters: Int) -> Terminal {
  var terminal = with_cargo(layout, load(liters, [out_of(0), out_of(1)]))
  expect terminal.place_order(big_order(:tank(2), :ship(0), [2, 3], 10 * million)) == 2
  terminal
}

test "a raised total is loaded ahead of the next ship" {
  var terminal = with_next_ship(full_tanks, 40 * million)
  terminal.advance(2 * hour)
  terminal.change_cargo_total(0, 50 * million)
  expect terminal.cargo_progress() == (at_stage(0, :pumping), 20 * million, 30 * million)
  expect terminal.next_event_ms() == 4 * hour + 30 * minute

  terminal.advance(day)
  expect terminal.progress(0) == (ended(:source_at_low_limit, 4 * hour + 30 * minute), 45 * million)
  expect terminal.progress(1) == (ended(:complete, 5 * hour), 5 * million)
  expect terminal.progress(2) == (ended(:complete, 6 * hour), 10 * million)
  expect terminal.cargo_progress() == (cargo_ended(:complete, 5 * hour), 50 * million, 0)
  expect terminal.cargo(0)?.arrivals == [
    Arrival { at_ms: 1, makeup: [0, 2 * million] },
    Arrival { at_ms: 720_001, makeup: [48 * million, 0] },
  ]
}

test "a lowered total lets the next ship start sooner" {
  var terminal = with_next_ship(full_tanks, 60 * million)
  terminal.advance(2 * hour)
  terminal.change_cargo_total(0, 30 * million)
  expect terminal.cargo(0)?.liters_left == 10 * million and terminal.next_event_ms() == 3 * hour

  terminal.advance(day)
  expect terminal.progress(0) == (ended(:complete, 3 * hour), 30 * million)
  expect terminal.progress(1) == (ended(:not_needed, 3 * hour), 0)
  expect terminal.progress(2) == (ended(:complete, 4 * hour), 10 * million)
  expect terminal.cargo_progress() == (cargo_ended(:complete, 3 * hour), 30 * million, 0)
}

test "a raised discharge keeps a cap that was above its old total, and may end short" {
  stages = [into(0).capped(20 * million), into(1)]
  var terminal = with_cargo(full_tanks, discharge(10 * million, stages))
  terminal.advance(30 * minute)
  terminal.change_cargo_total(0, 60 * million)
  terminal.advance(day)
  expect terminal.progress(0) == (ended(:complete, 2 * hour), 20 * million)
  expect terminal.progress(1) == (ended(:destination_at_high_limit, 5 * hour), 30 * million)
  expect terminal.cargo_progress() == (cargo_ended(:short, 5 * hour), 50 * million, 10 * million)
}

test "a total of just what has moved completes the cargo, with no tick" {
  var terminal = with_cargo(full_tanks, load(60 * million, [out_of(0), out_of(1)]))
  terminal.advance(2 * hour)
  terminal.change_cargo_total(0, 20 * million)
  expect terminal.progress(0) == (ended(:complete, 2 * hour), 20 * million)
  expect terminal.progress(1) == (ended(:not_needed, 2 * hour), 0)
  expect terminal.cargo_progress() == (cargo_ended(:complete, 2 * hour), 20 * million, 0)
  expect terminal.next_event_ms() is none
}

test "a new total can complete a held cargo, and leaves a stage that has ended" {
  var layout = full_tanks
  layout.tanks[1].settling_left_ms = 12 * hour
  var terminal = with_next_ship(layout, 60 * million)
  terminal.advance(6 * hour)
  expect terminal.cargo(0)?.status == at_stage(1, :held(:source_settling))
  terminal.change_cargo_total(0, 45 * million)
  expect terminal.cargo_progress() == (cargo_ended(:complete, 6 * hour), 45 * million, 0)

  terminal.advance(day)
  expect terminal.progress(0) == (ended(:source_at_low_limit, 4 * hour + 30 * minute), 45 * million)
  expect terminal.progress(1) == (ended(:not_needed, 6 * hour), 0)
  expect terminal.progress(2) == (ended(:complete, 7 * hour), 10 * million)
}

test "no fraction of a liter is lost when the total changes" {
  var terminal = with_cargo(full_tanks, load(5, [Stage { ..out_of(0), liters_per_hour: 1 }]))
  terminal.advance(90 * minute)
  terminal.change_cargo_total(0, 3)
  terminal.advance(hour)
  terminal.change_cargo_total(0, 7)
  terminal.advance(day)
  expect terminal.cargo_progress() == (cargo_ended(:complete, 7 * hour), 7, 0)
  expect terminal.cargo(0)?.received == [0, 7]
}

test "a new total is refused for its cargo first, and then for its range" {
  var terminal = with_cargo(full_tanks, load(40 * million, [out_of(0), out_of(1)]))
  bad = each(0, million * million + 1)
  expect terminal.change_cargo_total(0, bad) fails :out_of_range
  expect terminal.change_cargo_total(each(-1, 1), each(bad, 50 * million)) fails :unknown_cargo

  terminal.advance(4 * hour)
  expect terminal.change_cargo_total(0, each(bad, 1, 50 * million)) fails :already_ended
  expect terminal.cargo_progress() == (cargo_ended(:complete, 4 * hour), 40 * million, 0)
}

test "a total below what all the stages have moved is refused, and the cargo carries on" {
  var terminal = with_cargo(full_tanks, load(60 * million, [out_of(0), out_of(1)]))
  terminal.advance(5 * hour)
  expect terminal.change_cargo_total(0, each(1, 50 * million - 1)) fails :below_liters_moved
  expect terminal.change_cargo_total(0, 0) fails :out_of_range
  terminal.advance(day)
  expect terminal.cargo_progress() == (cargo_ended(:complete, 6 * hour), 60 * million, 0)
}

test "a queued cargo keeps its place through the largest total and the smallest" {
  var terminal = with_next_ship(full_tanks, 10 * million)
  expect terminal.place_cargo(discharge(million, [into(0)])) == 1
  terminal.change_cargo_total(1, million * million)
  expect terminal.cargo(1)?.liters_left == million * million
  terminal.change_cargo_total(1, 1)
  expect terminal.cargo(1)?.status == at_stage(0, :queued) and terminal.next_event_ms() == hour
  terminal.advance(day)
  expect terminal.progress(3) == (ended(:complete, 2 * hour + 1), 1)
}

test "a stage that has pumped only part of a liter is not needed" {
  slow = Stage { ..out_of(1), liters_per_hour: 1 }
  var terminal = with_cargo(full_tanks, load(20 * million, [out_of(0).capped(10 * million), slow]))
  terminal.advance(90 * minute)
  terminal.change_cargo_total(0, 10 * million)
  expect terminal.progress(1) == (ended(:not_needed, 90 * minute), 0)
}

test "a paused stage is complete at the change, and its tank settles from the last liter" {
  var layout = full_tanks
  layout.tanks[0].settling_ms = 3 * hour
  var terminal = with_cargo(layout, discharge(20 * million, [into(0)]))
  terminal.advance(hour)
  terminal.set_valve(3, false)
  terminal.advance(hour)
  terminal.change_cargo_total(0, 10 * million)
  expect terminal.progress(0) == (ended(:complete, 2 * hour), 10 * million)
  expect terminal.tank(0)?.settling_left_ms == 2 * hour
}

test "a raised total doesn't bring back a stage that's complete or canceled" {
  var terminal = with_cargo(separate_lines, capped_loading)
  terminal.cancel_order(2)
  terminal.advance(90 * minute)
  terminal.change_cargo_total(0, 70 * million)
  terminal.advance(day)
  expect terminal.progress(0) == (ended(:complete, hour), 10 * million)
  expect terminal.progress(2) == (ended(:canceled, 0), 0)
  expect terminal.cargo_progress()
    == (cargo_ended(:short, 5 * hour + 30 * minute), 55 * million, 15 * million)
}
