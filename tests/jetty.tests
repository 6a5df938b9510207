// Terminals of three tanks and a berth, and their cargoes, for the tests beside this file. The
// grades are heavy and sour.

import /helpers { big_tank_of, million, pipe_of }
import /orders/cargo_job { CargoEnd, CargoEnding }
import /orders/cargo_plan { CargoOrder, Stage }
import /parcels { CargoStatus, CurrentStage, Status, Terminal }
import /plant/plant { Layout }
import /plant/tank { TankSetup }

fn jetty_tank_of(makeup: [Int]) -> TankSetup {
  TankSetup { ..big_tank_of(makeup), low_limit: 5 * million, high_limit: 80 * million }
}

// Each tank holds so many million liters of heavy, and only the jetty line has a volume.
//
//   tank 0 --pipe 0--+
//   tank 1 --pipe 1--+ junction 0 --pipe 3-- berth 0
//   tank 2 --pipe 2--+
pub fn jetty(millions: [Int]) -> Layout {
  Layout {
    grade_count: 2,
    tanks: millions.map(heavy => jetty_tank_of([heavy * million, 0])),
    pipes: List.filled_by(3, id => pipe_of(:tank(id), :junction(0), [0, 0]))
      + [pipe_of(:junction(0), :berth(0), [0, 2 * million])],
  }
}

pub const full_tanks = jetty([50, 50, 50])

// Each tank has a pipe of its own to the berth, with the tank's number and no volume.
pub const separate_lines = Layout {
  grade_count: 2,
  tanks: List.filled(3, jetty_tank_of([50 * million, 0])),
  pipes: List.filled_by(3, id => pipe_of(:tank(id), :berth(0), [0, 0])),
}

pub fn stage(tank: Int, route: [Int]) -> Stage {
  Stage { tank, route, liters_per_hour: 10 * million, cap: none }
}

pub fn into(tank: Int) -> Stage { stage(tank, [3, tank]) }
pub fn out_of(tank: Int) -> Stage { stage(tank, [tank, 3]) }
pub fn straight_from(tank: Int) -> Stage { stage(tank, [tank]) }
pub fn capped(uncapped: Stage, cap: Int) -> Stage { Stage { ..uncapped, cap } }

pub fn load(liters: Int, stages: [Stage]) -> CargoOrder {
  CargoOrder { berth: 0, operation: :loading, liters, not_before_ms: 0, stages }
}

pub fn discharge(liters: Int, stages: [Stage]) -> CargoOrder {
  CargoOrder { ..load(liters, stages), operation: :discharge(0) }
}

pub const capped_loading =
  load(30 * million, [capped(straight_from(0), 10 * million), straight_from(1), straight_from(2)])

pub fn with_cargo(layout: Layout, cargo: CargoOrder) -> Terminal {
  var terminal = Terminal.new(layout)
  expect terminal.place_cargo(cargo) == 0
  terminal
}

pub fn cargo_ended(reason: CargoEnding, at_ms: Int) -> CargoStatus {
  :ended(CargoEnd { reason, at_ms })
}

pub fn at_stage(stage: Int, status: Status) -> CargoStatus {
  :at_stage(CurrentStage { stage, status })
}

// The first cargo's status, and the liters that it has moved and has left.
pub fn cargo_progress(terminal: Terminal) -> (CargoStatus, Int, Int) {
  cargo = terminal.cargo(0) else panic("it was placed")
  (cargo.status, cargo.liters, cargo.liters_left)
}

// An order's status, and the liters that it has moved.
pub fn progress(terminal: Terminal, order: Int) -> (Status, Int) {
  delivery = terminal.delivery(order) else panic("it was placed")
  (delivery.status, delivery.liters)
}
