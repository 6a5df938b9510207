import /oil/units { max_ms }
import /sample { layout }
import ./queue { Queue }

const from_0 = Stage { tank: 0, route: [0, 3], liters_per_hour: 6000, cap: none }
const from_1 = Stage { tank: 1, route: [1, 3], liters_per_hour: 3000, cap: 400 }

const loading = CargoOrder {
  berth: 0,
  operation: :loading,
  liters: 1000,
  not_before_ms: 50,
  stages: [from_0, from_1],
}

fn plans(cargo: CargoOrder) -> List<Plan> { plan_stages(cargo, 0, Plant.new(layout)) }
fn with_second(stage: Stage) -> CargoOrder { CargoOrder { ..loading, stages: [from_0, stage] } }

test "each stage of a loading is an order from its tank, with the cargo's start" {
  expect plans(loading).map(plan => (plan.source, plan.destination))
    == [(:tank(0), :ship(0)), (:tank(1), :ship(0))]
  expect plans(loading).map(plan => (plan.rate, plan.not_before)) == [(6000, 50), (3000, 50)]
}

test "a discharge's routes are given from the berth" {
  discharge = CargoOrder { ..loading, berth: 1, operation: :discharge(2) }
  into_2 = Stage { ..from_0, tank: 2, route: [4] }
  expect plans(CargoOrder { ..discharge, stages: [into_2] })
      .map(plan => (plan.source, plan.destination))
    == [(:ship(DischargingShip { berth: 1, grade: 2 }), :tank(2))]
  expect plans(CargoOrder { ..discharge, berth: 0 }) fails :stage(BadStage {
    stage: 0,
    problem: :order(:route_not_connected),
  })
}

test "a stage is planned for its cap, or else for any total, and not just for the present one" {
  expect plans(loading).map(plan => plan.liters) == [max_liters, 400]
  expect plans(with_second(Stage { ..from_1, cap: 1001 }))[1].liters == 1001
  expect plans(with_second(Stage { ..from_1, cap: max_liters }))[1].liters == max_liters
}

test "a total and a cap have to be from 1 to 10^12" {
  expect plans(CargoOrder { ..loading, liters: each(1, max_liters) }) succeeds
  expect plans(with_second(Stage { ..from_1, cap: 1 })) succeeds

  bad = each(Int.min_value(), 0, max_liters + 1)
  expect plans(CargoOrder { ..loading, liters: bad }) fails :total_out_of_range
  expect plans(with_second(Stage { ..from_1, cap: bad })) fails :stage(BadStage {
    stage: 1,
    problem: :cap_out_of_range,
  })
}

test "a cargo's own faults come before a stage's, and a stage's cap before the rest of it" {
  expect plans(CargoOrder { ..loading, liters: 0, stages: [] }) fails :no_stages

  bad = with_second(Stage { ..from_1, tank: 3, cap: 0 })
  expect plans(CargoOrder { ..bad, liters: 0 }) fails :total_out_of_range
  expect plans(bad) fails :stage(BadStage { stage: 1, problem: :cap_out_of_range })
}

test "a bad start time or grade is reported for stage 0" {
  expect plans(CargoOrder { ..loading, not_before_ms: each(-1, max_ms + 1) }) fails :stage(
    BadStage { stage: 0, problem: :order(:start_out_of_range) }
  )

  expect plans(CargoOrder { ..loading, operation: :discharge(each(-1, 3)) }) fails :stage(BadStage {
    stage: 0,
    problem: :order(:unknown_grade),
  })
}

test "stages of one cargo take turns, even if they share no pipe or tank" {
  apart = CargoOrder { ..loading, berth: 1, stages: [Stage { ..from_0, tank: 2, route: [4] }] }
  second_cargo_id = each(0, 1)
  var queue = Queue.new()
  queue.join(plans(loading)[0].equipment())
  queue.join(plan_stages(apart, second_cargo_id, Plant.new(layout))[0].equipment())
  expect queue.ready.has(1) == (second_cargo_id != 0)
}
