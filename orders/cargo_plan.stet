// Cargoes that are loaded or discharged across several tanks, and the checks that turn one into a
// plan for each of its stages.

import /oil/units { max_liters }
import /plant/plant { Leg, Plant }
import ./plan { BadOrder, DischargingShip, Destination, Order, Plan, Source }

// A discharge is of one grade.
pub type Operation = loading | discharge(Int)

// One tank's part in a cargo.
pub data Stage {
  tank: Int,
  // The pipes from the source: from the tank in a loading, and from the berth in a discharge.
  route: List<Int>,
  liters_per_hour: Int,
  // The most liters that it may move, if it has a limit of its own.
  cap: Int?,
}

pub data CargoOrder {
  berth: Int,
  operation: Operation,
  // The total. The caps needn't add up to it, and the tanks needn't have enough oil or room.
  liters: Int,
  // The earliest time at which to pump. With 0, or any time that has passed, it needn't wait.
  not_before_ms: Int,
  // These pump one at a time, in this order. A tank may appear more than once.
  stages: List<Stage>,
}

pub spec fn CargoOrder.is_possible(self, plant: Plant) -> Bool {
  not @stages.is_empty()
    and 1 <= @liters <= max_liters
    and every stage in @stages { @can_run(stage, plant) }
}

pub spec fn CargoOrder.first_goes_wrong_at(self, at: Int, plant: Plant) -> Bool {
  0 <= at < @stages.size
    and not @can_run(@stages[at], plant)
    and every earlier in 0..at { @can_run(@stages[earlier], plant) }
}

// The stage's cap is in range, and it would be accepted as an order.
spec fn CargoOrder.can_run(self, stage: Stage, plant: Plant) -> Bool {
  (if stage.cap is some(cap) { 1 <= cap <= max_liters })
    and any legs: List<Leg> { @order_for(stage).is_possible(plant, legs) }
}

pub type StageProblem = cap_out_of_range | order(BadOrder)

// The first stage that's at fault, counting from 0.
pub data BadStage { stage: Int, problem: StageProblem }
pub type BadCargo = no_stages | total_out_of_range | stage(BadStage)

// Returns the order that a stage becomes. It's for all that the stage could have to move, whatever
// the total is or becomes.
pub fn CargoOrder.order_for(self, stage: Stage) -> Order {
  claim match @operation {
    :loading => result.source == :tank(stage.tank) and result.destination == :ship(@berth)
    :discharge(grade) => result.source == :ship(DischargingShip { berth: @berth, grade })
      and result.destination == :tank(stage.tank)
  }

  claim result.liters == if stage.cap is some(cap) { cap } else { max_liters }
  claim result.route == stage.route
    and result.liters_per_hour == stage.liters_per_hour
    and result.not_before_ms == @not_before_ms

  (source, destination) = match @operation {
    :loading => (Source.tank(stage.tank), Destination.ship(@berth))
    :discharge(grade) =>
      (Source.ship(DischargingShip { berth: @berth, grade }), Destination.tank(stage.tank))
  }

  Order {
    source,
    destination,
    route: stage.route,
    liters: stage.cap else max_liters,
    liters_per_hour: stage.liters_per_hour,
    not_before_ms: @not_before_ms,
  }
}

// Checks the cargo that's to have this number, and returns a plan for each of its stages.
pub fn plan_stages(cargo: CargoOrder, cargo_id: Size, plant: Plant) -> List<Plan> fails BadCargo {
  claim succeeds == cargo.is_possible(plant)
  claim if fails :stage(bad) { cargo.first_goes_wrong_at(bad.stage, plant) }
  claim if succeeds {
    result.size == cargo.stages.size and every at, plan in result {
      plan.follows(cargo.order_for(cargo.stages[at]))
        and plan == Plan.new(cargo.order_for(cargo.stages[at]), plant, cargo_id)
        and plan.stage_of == cargo_id
        and plan.fits(plant)
        and plan.is_connected(plant)
    }
  }

  if cargo.stages.is_empty() { fail :no_stages }
  if not 1 <= cargo.liters <= max_liters { fail :total_out_of_range }

  var plans = List<Plan>()
  for at, stage in cargo.stages {
    invariant plans.size == at and every done, plan in plans {
      cargo.can_run(cargo.stages[done], plant)
        and plan.follows(cargo.order_for(cargo.stages[done]))
        and plan == Plan.new(cargo.order_for(cargo.stages[done]), plant, cargo_id)
        and plan.stage_of == cargo_id
        and plan.fits(plant)
        and plan.is_connected(plant)
    }

    if stage.cap is some(cap) and not 1 <= cap <= max_liters {
      fail :stage(BadStage { stage: at, problem: :cap_out_of_range })
    }

    plans.push(Plan.new(cargo.order_for(stage), plant, stage_of: cargo_id) catch problem {
      fail :stage(BadStage { stage: at, problem: :order(problem) })
    })
  }

  plans
}
