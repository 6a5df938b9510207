import /helpers { minute }
import /sample { layout, loading }
import ./plan { DischargingShip, Order, Source }

// Runs an order for one long tick, and returns the job and the plant that it leaves.
fn run_for(order: Order, ms: Ms) -> (Job, Plant) {
  var plant = Plant.new(layout), job = Job.new(Plan.new(order, plant))
  _ = job.run(edit plant, 0, ms)
  (job, plant)
}

test "a ship gets what was in the line first" {
  (job, plant) = run_for(loading, 60 * minute)
  expect job.sent.list(3) == [1000, 0, 0] and job.receipt.makeup.list(3) == [600, 0, 400]
  expect job.receipt.stretches.map(stretch => stretch.at_ms) == [600, 4 * minute + 600]
  expect job.end == End { reason: :complete, at_ms: 10 * minute }
  expect plant.tanks[0].level() == 4000
}

test "pumping stops at the low limit partway through a tick" {
  (job, plant) = run_for(Order { ..loading, liters: 4501 }, 60 * minute)
  expect job.end == End { reason: :source_at_low_limit, at_ms: 45 * minute }
  expect plant.tanks[0].level() == 500
}

test "an order that's filled right at a limit is complete" {
  (job, _) = run_for(Order { ..loading, liters: 4500 }, 45 * minute)
  expect job.end?.reason == :complete
}

test "a ship's discharge stops at the high limit, and the tank settles from then" {
  source = Source.ship(DischargingShip { berth: 1, grade: 1 })
  (job, plant) = run_for(
    Order { ..loading, source, destination: :tank(2), route: [4], liters: 9000 },
    99 * minute,
  )
  expect job.end == End { reason: :destination_at_high_limit, at_ms: 60 * minute }
  expect plant.tanks[2].oil.makeup().list(3) == [0, 5800, 200]
  expect plant.tanks[2].settled_at == 90 * minute
}

test "an order on a tank that's below its low limit ends at once" {
  (job, plant) = run_for(Order { ..loading, source: :tank(2), route: [2, 3] }, minute)
  expect job.end == End { reason: :source_at_low_limit, at_ms: 0 }
  expect plant == Plant.new(layout)
}

test "an unsettled tank feeds neither a ship nor a tank" {
  var unsettled = layout
  unsettled.tanks[0].settling_left_ms = minute
  plant = Plant.new(unsettled)

  transfer = Order { ..loading, destination: :tank(2), route: [0, 2] }
  job = Job.new(Plan.new(each(loading, transfer), plant))
  expect job.hold(plant, minute - 1) == :source_settling and job.hold(plant, minute) is none
  expect job.next_event(plant, 0) == minute
}
