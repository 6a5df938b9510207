// Compares the library with a slow model, which calls none of its code. The model moves oil a cell
// at a time and a millisecond at a time, and blends it in floating point with no rounding.

import /orders/cargo_job { CargoEnd }
import /orders/job { End, Ending }
import /orders/plan { Order }
import /parcels { Arrival, CurrentStage, Delivery, Status, Terminal }
import /plant/pipe { PipeSetup, Place }
import /plant/plant { Layout }
import ./rehearsals { Step, grade_count, orders_of, rehearsal, take_step }

// The share of each grade in one cell of oil.
type Cell = List<F64>

type ModelTank { cells: Int, mix: Cell, settled_at: Int }
type ModelPipe { cells: List<Cell>, is_open: Bool = true }

type ModelOrder {
  order: Order,
  stage_of: Int? = none,
  pumped_ms: Int = 0,
  arrived: List<(Int, Cell)> = [],
  end: End? = none,
}

type ModelCargo { total: Int, stages: List<Int>, end: CargoEnd? = none }

type Model {
  layout: Layout,
  cell_liters: Int,
  tanks: List<ModelTank>,
  pipes: List<ModelPipe>,
  orders: List<ModelOrder> = [],
  cargoes: List<ModelCargo> = [],
  now: Int = 0,
}

fn shares(makeup: [Int]) -> Cell {
  makeup.map(liters => F64(liters) / F64(max(makeup.sum(), 1)))
}

fn Model.new(layout: Layout, cell_liters: Int) -> Model {
  tanks = layout.tanks.map(tank => ModelTank {
    cells: tank.makeup.sum() / cell_liters,
    mix: shares(tank.makeup),
    settled_at: tank.settling_left_ms,
  })

  pipes = layout.pipes.map(pipe => ModelPipe {
    cells: pipe.contents.flat_map(
      makeup => List.filled(makeup.sum() / cell_liters, shares(makeup))
    ),
  })

  Model { layout, cell_liters, tanks, pipes }
}

fn Model.take_step(edit self, step: Step) {
  match step {
    :place(order) => @orders.push(ModelOrder { order })
    :cancel(id) => @end_order(id, :canceled)
    :place_cargo(cargo) => {
      stages = List.filled_by(cargo.stages.size, at => @orders.size + at)
      for order in orders_of(cargo) { @orders.push(ModelOrder { order, stage_of: @cargoes.size }) }
      @cargoes.push(ModelCargo { total: cargo.liters, stages })
    }
    :cancel_cargo(id) => if @cargoes[id].end is none {
      @cargoes[id].end = CargoEnd { reason: :canceled, at_ms: @now }
      for stage in copy @cargoes[id].stages { @end_order(stage, :canceled) }
    }
    :change_total(id, left) => @change_total(id, @moved(id) + left)
    :set_valve(pipe, is_open) => @pipes[pipe].is_open = is_open
    :advance(ms) => {
      @end_orders()
      for _ in 0..ms {
        pumping = List.filled_by(@orders.size, id => id).filter(id => @status(id) is :pumping)
        @now += 1
        for id in pumping { @pump_one_ms(id) }
        @end_orders()
      }
    }
  }
}

fn Model.change_total(edit self, cargo_id: Int, total: Int) {
  if @cargoes[cargo_id].end is not none or total < 1 or total < @moved(cargo_id) { return }
  @cargoes[cargo_id].total = total
  if total > @moved(cargo_id) { return }

  @cargoes[cargo_id].end = CargoEnd { reason: :complete, at_ms: @now }
  for stage in copy @cargoes[cargo_id].stages {
    @end_order(stage, if @delivered(stage) > 0 { :complete } else { :not_needed })
  }
}

fn uses_tank(order: Order, tank: Int) -> Bool {
  order.source == :tank(tank) or order.destination == :tank(tank)
}

fn Model.status(self, id: Int) -> Status {
  if @orders[id].end is some(end) { return :ended(end) }

  order = @orders[id].order
  for earlier in @orders[..id] {
    if earlier.end is not none { continue }
    if earlier.stage_of is not none and earlier.stage_of == @orders[id].stage_of { return :queued }
    if earlier.order.route.any(pipe => order.route.has(pipe)) { return :queued }
    for tank in 0..@tanks.size {
      if uses_tank(earlier.order, tank) and uses_tank(order, tank) { return :queued }
    }
  }

  if order.route.any(pipe => not @pipes[pipe].is_open) { return :held(:valve_closed) }
  if @now < order.not_before_ms { return :held(:before_start) }
  if order.source is :tank(tank) and @now < @tanks[tank].settled_at {
    return :held(:source_settling)
  }

  :pumping
}

fn Model.level(self, tank: Int) -> Int { @tanks[tank].cells * @cell_liters }
fn Model.delivered(self, id: Int) -> Int { @orders[id].arrived.size * @cell_liters }
fn Model.moved(self, cargo_id: Int) -> Int { @cargoes[cargo_id].stages.sum(id => @delivered(id)) }

fn Model.reason_to_end(self, id: Int) -> Ending? {
  order = @orders[id].order
  if @delivered(id) == order.liters { return :complete }
  if @orders[id].stage_of is some(cargo_id) and @moved(cargo_id) == @cargoes[cargo_id].total {
    return :complete
  }

  if order.source is :tank(tank) and @level(tank) <= @layout.tanks[tank].low_limit {
    return :source_at_low_limit
  }

  if order.destination is :tank(tank) and @level(tank) >= @layout.tanks[tank].high_limit {
    return :destination_at_high_limit
  }

  none
}

fn Model.end_orders(edit self) {
  for id in 0..@orders.size {
    if @status(id) is :pumping and @reason_to_end(id) is some(reason) { @end_order(id, reason) }
  }
}

// Ends an order if it hasn't ended, and then its cargo, if that has nothing left to do.
fn Model.end_order(edit self, id: Int, reason: Ending) {
  if @orders[id].end is not none { return }
  @orders[id].end = End { reason, at_ms: @now }

  cargo_id = @orders[id].stage_of else return
  if @cargoes[cargo_id].end is not none { return }

  stages = copy @cargoes[cargo_id].stages
  if @moved(cargo_id) == @cargoes[cargo_id].total {
    @cargoes[cargo_id].end = CargoEnd { reason: :complete, at_ms: @now }
    for stage in stages { @end_order(stage, :not_needed) }
  } else if stages.all(stage => @orders[stage].end is not none) {
    @cargoes[cargo_id].end = CargoEnd { reason: :short, at_ms: @now }
  }
}

fn Model.pump_one_ms(edit self, id: Int) {
  @orders[id].pumped_ms += 1
  due = @orders[id].order.liters_per_hour * @orders[id].pumped_ms / 3_600_000
  while @delivered(id) < due and @reason_to_end(id) is none { @move_cell(id) }
}

fn Model.move_cell(edit self, id: Int) {
  order = @orders[id].order
  var cell = List.filled(grade_count, 0.0), here = Place.junction(0)
  match order.source {
    :tank(tank) => {
      (cell, here) = (@tanks[tank].mix, :tank(tank))
      @tanks[tank].cells -= 1
    }
    :ship(ship) => {
      cell[ship.grade] = 1.0
      here = :berth(ship.berth)
    }
  }

  for pipe in order.route {
    setup = @layout.pipes[pipe]
    edit cells = @pipes[pipe].cells
    if here == setup.first_end {
      cells.insert(0, cell)
      (cell, here) = (cells.remove(cells.size - 1), setup.second_end)
    } else {
      cells.push(cell)
      (cell, here) = (cells.remove(0), setup.first_end)
    }
  }

  @orders[id].arrived.push((@now, cell))
  if order.destination is :tank(to) {
    edit tank = @tanks[to]
    tank.cells += 1
    for grade, share in cell {
      tank.mix[grade] += (share - tank.mix[grade]) / F64(tank.cells)
    }

    tank.settled_at = max(tank.settled_at, @now + @layout.tanks[to].settling_ms)
  }
}

// Each cut is rounded by under a liter for each grade, and later blends inherit that.
const rounding_liters = 10.0

// Whether `makeup` is just these cells, and none of them is a change of grade from the first.
fn Model.is_makeup_of(self, makeup: [Int], cells: [Cell]) -> Bool {
  if makeup.sum() != cells.size * @cell_liters { return false }
  if @cell_liters == 1 { return true }  // Rounding is all that there is to see at this size.

  // The library compares blends of whole liters, and a blend can be as small as one cell.
  least_change = 0.0001 + rounding_liters / F64(@cell_liters)
  for grade, liters in makeup {
    expected = cells.sum(cell => cell[grade]) * F64(@cell_liters)
    if (expected - F64(liters)).abs() >= rounding_liters { return false }
    if cells.any(cell => (cell[grade] - cells[0][grade]).abs() >= least_change) { return false }
  }

  true
}

fn Model.expect_same(self, terminal: Terminal) {
  for id, model in @tanks {
    tank = terminal.tank(id) else panic("it's in the layout")
    expect tank.level == @level(id) and tank.settling_left_ms == max(model.settled_at - @now, 0)
    expect @is_makeup_of(tank.makeup, List.filled(model.cells, model.mix))
  }

  for id, model in @pipes {
    var at = 0
    for makeup in terminal.pipe(id)?.contents else panic("it's in the layout") {
      end = at + makeup.sum() / @cell_liters
      expect @is_makeup_of(makeup, model.cells[at..end])
      at = end
    }

    expect at == model.cells.size
  }

  for id, model in @orders {
    delivery = terminal.delivery(id) else panic("it was placed")
    expect delivery.status == @status(id) and delivery.liters == @delivered(id)
    @expect_arrivals(delivery.arrivals, model.arrived)
  }

  for id, model in @cargoes {
    cargo = terminal.cargo(id) else panic("it was placed")
    expect cargo.orders == model.stages and cargo.liters == @moved(id)
    expect cargo.liters_left == model.total - @moved(id)
    if model.stages.find_where(stage => @orders[stage].end is none) is some(stage) {
      expect cargo.status == :at_stage(CurrentStage { stage, status: @status(model.stages[stage]) })
    } else {
      expect cargo.status is :ended(end) and end == model.end
    }

    @expect_arrivals(cargo.arrivals, model.stages.flat_map(stage => @orders[stage].arrived))
  }
}

fn Model.expect_arrivals(self, arrivals: [Arrival], arrived: [(Int, Cell)]) {
  var at = 0
  for arrival in arrivals {
    end = at + arrival.makeup.sum() / @cell_liters
    expect arrival.at_ms == arrived[at].0
    expect @is_makeup_of(arrival.makeup, arrived[at..end].map(((_, cell)) => cell))
    at = end
  }

  expect at == arrived.size
}

fn compare(seed: u32, cell_liters: Int) {
  script = rehearsal(seed, cell_liters)
  var terminal = Terminal.new(script.layout), model = Model.new(script.layout, cell_liters)
  for step in script.steps {
    take_step(edit terminal, step)
    model.take_step(step)
    model.expect_same(terminal)
  }
}

test "levels, statuses and times are exactly the model's, at any rate" (seed: u32) {
  compare(seed, 1)
}

test "makeups are the model's, apart from rounding" (seed: u32) { compare(seed, 50_000) }
