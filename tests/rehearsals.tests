// Makes up busy rehearsals from a seed, for the tests beside this file.

import random { Rng }
import /helpers { hour, million }
import /oil/units { max_liters }
import /orders/cargo_plan { CargoOrder, Operation, Stage }
import /orders/plan { DischargingShip, Destination, Order, Source }
import /parcels { Terminal }
import /plant/pipe { PipeSetup, Place }
import /plant/plant { Layout }
import /plant/tank { TankSetup }

pub const grade_count = 3

pub type Step =
  | place(Order)
  | cancel(Int)
  | place_cargo(CargoOrder)
  | cancel_cargo(Int)
  // A cargo's number, and the liters that its new total leaves it to move, which may be 0 or less.
  | change_total(Int, Int)
  | set_valve(Int, Bool)
  | advance(Int)

pub data Rehearsal { layout: Layout, steps: List<Step> }

// Each place has a pipe of the same number to a junction. The tanks share one junction and the
// berths another, and the next two pipes both join those.
const places: [Place; 6] = [:tank(0), :tank(1), :tank(2), :tank(3), :berth(0), :berth(1)]

// The last pipes each join two places directly, so that orders can share a tank and no pipe.
const direct_lines: [(Int, Int); 3] = [(0, 1), (0, 5), (2, 4)]
const first_direct_line = 8
pub const pipe_count = 11

// Every volume is a multiple of `unit`, which is at most 90,000 liters. If that's more than a
// liter, so is what each pump moves in a millisecond.
pub fn rehearsal(seed: u32, unit: Int) -> Rehearsal {
  var rng = random.new(seed)
  layout = some_layout(edit rng, unit)

  var steps = List<Step>(), placed = 0, cargo_count = 0
  for _ in 0..66 {
    steps.push(match rng.below(11) {
      0..=2 => {
        placed += 1
        :place(some_order(edit rng, unit))
      }
      3 if placed > 0 => :cancel(max(placed - 1 - rng.below(4), 0))
      4 => :set_valve(rng.below(pipe_count), rng.below(4) > 0)
      5 if cargo_count > 0 and rng.below(4) == 0 => :cancel_cargo(rng.below(cargo_count))
      5 => {
        cargo = some_cargo(edit rng, unit)
        placed += cargo.stages.size
        cargo_count += 1
        :place_cargo(cargo)
      }
      else => :advance(rng.below(25))
    })

    if cargo_count > 0 and rng.below(3) == 0 {
      left = [-1, 0, 1 + rng.below(5), 1 + rng.below(40)][rng.below(4)]
      steps.push(:change_total(rng.below(cargo_count), left * unit))
    }
  }

  for pipe in 0..pipe_count { steps.push(:set_valve(pipe, true)) }
  steps.push(:advance(300))
  Rehearsal { layout, steps }
}

// The same kind of rehearsal with a real terminal's numbers, none of them round. Tanks hold tens of
// millions of liters, pumps move millions an hour, and it lasts for days.
pub fn real_rehearsal(seed: u32) -> Rehearsal {
  var script = rehearsal(seed, 1), rng = random.new(~seed)
  for edit tank in script.layout.tanks {
    tank.makeup = uneven_makeup(edit rng, 30 * million)
    tank.high_limit = tank.makeup.sum() + rng.below(60 * million)
    tank.low_limit = min(rng.below(5 * million), tank.high_limit)
    tank.settling_ms = rng.below(6 * hour)
    tank.settling_left_ms = rng.below(2) * rng.below(8 * hour)
  }

  for edit pipe in script.layout.pipes {
    pipe.contents = List.filled_by(1 + rng.below(3), _ => uneven_makeup(edit rng, million))
    pipe.volume = pipe.contents.sum(makeup => makeup.sum())
  }

  for edit step in script.steps {
    if step is :place(order) {
      step = :place(Order {
        ..order,
        // Some are too small to flush their line.
        liters: rng.below(if rng.below(4) == 0 { 2 * million } else { 40 * million }),
        liters_per_hour: million / 2 + rng.below(15 * million),
        not_before_ms: rng.below(2) * rng.below(24 * hour),
      })
    } else if edit step is :place_cargo(cargo) {
      cargo.liters = 1 + rng.below(60 * million)
      cargo.not_before_ms = rng.below(2) * rng.below(24 * hour)
      for edit stage in cargo.stages {
        stage.liters_per_hour = million / 2 + rng.below(15 * million)
        if stage.cap is not none { stage.cap = 1 + rng.below([2, 30][rng.below(2)] * million) }
      }
    } else if step is :change_total(id, left) and left > 0 {
      step = :change_total(id, 1 + rng.below(left * 2 * million))
    } else if step is :advance(_) {
      step = :advance(some_tick(edit rng))
    }
  }

  script.steps.push(:advance(100 * hour))
  script
}

// Returns a tick of seconds, of minutes or of hours.
pub fn some_tick(edit rng: Rng) -> Int {
  1000 + rng.below([5000, hour / 4, 4 * hour][rng.below(3)])
}

// Each grade is missing, a trace, or up to `most` liters.
fn uneven_makeup(edit rng: Rng, most: Int) -> List<Int> {
  List.filled_by(grade_count, _ => rng.below([1, 1000, most, most][rng.below(4)]))
}

pub fn take_step(edit terminal: Terminal, step: Step) {
  match step {
    :place(order) => _ = terminal.place_order(order)
    :cancel(order) => terminal.cancel_order(order) catch :already_ended {}
    :place_cargo(cargo) => _ = terminal.place_cargo(cargo)
    :cancel_cargo(id) => terminal.cancel_cargo(id) catch :already_ended {}
    :change_total(id, left) => {
      cargo = terminal.cargo(id) else panic("it was placed")
      terminal.change_cargo_total(id, cargo.liters + left) catch _ {
        expect cargo.status is :ended(_) or left < 0 or cargo.liters + left == 0
      }
    }
    :set_valve(pipe, is_open) => terminal.set_valve(pipe, is_open)
    :advance(ms) => terminal.advance(ms)
  }
}

// Returns a cargo's stages as orders, each for its cap. The total is left to the caller.
pub fn orders_of(cargo: CargoOrder) -> List<Order> {
  cargo.stages.map(stage => {
    var order = Order {
      source: :tank(stage.tank),
      destination: :ship(cargo.berth),
      route: stage.route,
      liters: stage.cap else max_liters,
      liters_per_hour: stage.liters_per_hour,
      not_before_ms: cargo.not_before_ms,
    }

    if cargo.operation is :discharge(grade) {
      order.source = :ship(DischargingShip { berth: cargo.berth, grade })
      order.destination = :tank(stage.tank)
    }

    order
  })
}

fn some_layout(edit rng: Rng, unit: Int) -> Layout {
  var tanks = List<TankSetup>(), pipes = List<PipeSetup>()
  for _ in 0..4 {
    makeup = some_makeup(edit rng, 20, unit)
    high_limit = makeup.sum() + rng.below(40) * unit
    tanks.push(TankSetup {
      low_limit: min(rng.below(8) * unit, high_limit),
      high_limit,
      settling_ms: rng.below(30),
      settling_left_ms: rng.below(2) * rng.below(50),
      makeup,
    })
  }

  for id in 0..pipe_count {
    var ends = (Place.junction(0), Place.junction(1))
    if id < places.size { ends = (places[id], :junction(junction_of(id))) }
    if direct_lines.get(id - first_direct_line) is some((a, b)) { ends = (places[a], places[b]) }
    if rng.below(2) == 0 { ends = (ends.1, ends.0) }

    contents = List.filled_by(rng.below(4), _ => some_makeup(edit rng, 4, unit))
    volume = contents.sum(makeup => makeup.sum())
    pipes.push(PipeSetup { first_end: ends.0, second_end: ends.1, volume, contents })
  }

  Layout { grade_count, tanks, pipes }
}

fn junction_of(place: Int) -> Int {
  if places[place] is :tank(_) { 0 } else { 1 }
}

fn some_makeup(edit rng: Rng, most: Int, unit: Int) -> List<Int> {
  List.filled_by(grade_count, _ => rng.below(2) * rng.below(most) * unit)
}

fn some_route(edit rng: Rng, from: Int, to: Int) -> List<Int> {
  if direct_lines.find((min(from, to), max(from, to))) is some(line) and rng.below(4) > 0 {
    return [first_direct_line + line]
  }

  if junction_of(from) == junction_of(to) {
    [from, to]
  } else {
    [from, places.size + rng.below(2), to]
  }
}

fn some_order(edit rng: Rng, unit: Int) -> Order {
  from = rng.below(places.size)
  to = (from + 1 + rng.below(places.size - 1)) % places.size
  source: Source = if places[from] is :berth(berth) {
    :ship(DischargingShip { berth, grade: rng.below(grade_count) })
  } else {
    :tank(from)
  }

  destination: Destination = if places[to] is :berth(berth) { :ship(berth) } else { :tank(to) }

  Order {
    source,
    destination,
    route: some_route(edit rng, from, to),
    liters: rng.below(30) * unit,
    liters_per_hour: some_rate(edit rng, unit),
    not_before_ms: rng.below(2) * rng.below(200),
  }
}

fn some_rate(edit rng: Rng, unit: Int) -> Int {
  if unit == 1 { 1_000_000 + rng.below(9_000_000) } else { (1 + rng.below(3)) * unit * 3_600_000 }
}

fn some_cargo(edit rng: Rng, unit: Int) -> CargoOrder {
  berth = rng.below(2)
  operation: Operation = if rng.below(2) == 0 {
    :loading
  } else {
    :discharge(rng.below(grade_count))
  }

  var stages = List<Stage>()
  for _ in 0..=rng.below(4) {
    tank = rng.below(4)
    route = some_route(edit rng, tank, 4 + berth)
    stages.push(Stage {
      tank,
      route: if operation is :loading { route } else { route.reversed() },
      liters_per_hour: some_rate(edit rng, unit),
      cap: if rng.below(2) == 0 { none } else { (1 + rng.below(12)) * unit },
    })
  }

  CargoOrder {
    berth,
    operation,
    liters: (1 + rng.below(30)) * unit,
    not_before_ms: rng.below(2) * rng.below(200),
    stages,
  }
}
