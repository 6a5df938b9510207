// Checks the rules in NOTES.md over whole rehearsals, by what a caller can see.

import random
import /oil/units { max_liters }
import /orders/cargo_plan { CargoOrder }
import /orders/plan { Order }
import /parcels { CargoState, Delivery, PipeState, TankState, Terminal }
import /plant/plant { Layout }
import ./rehearsals {
  grade_count, orders_of, pipe_count, real_rehearsal, rehearsal, some_tick, take_step,
}

test "the length of the ticks changes nothing" (seed: u32) {
  script = rehearsal(seed, 1)
  var long = Terminal.new(script.layout), short = long.snapshot()
  for step in script.steps {
    take_step(edit long, step)
    if step is :advance(ms) and ms > 0 {
      for _ in 0..ms { short.advance(1) }
    } else {
      take_step(edit short, step)
    }

    expect readings(long) == readings(short)
  }
}

test "the length of the ticks changes nothing at a real terminal's size" (seed: u32) {
  script = real_rehearsal(seed)
  var rng = random.new(seed)
  var long = Terminal.new(script.layout), uneven = long.snapshot(), by_event = long.snapshot()
  for step in script.steps {
    take_step(edit long, step)
    if step is :advance(_) {
      end = long.now_ms()
      while uneven.now_ms() < end {
        uneven.advance(min(some_tick(edit rng), end - uneven.now_ms()))
      }

      advance_around_events(edit by_event, end)
    } else {
      take_step(edit uneven, step)
      take_step(edit by_event, step)
    }

    expected = readings(long)
    expect readings(uneven) == expected
    expect readings(by_event) == expected
  }
}

// Ends a tick just before, right at and just after each time that an order starts or ends.
fn advance_around_events(edit terminal: Terminal, end: Int) {
  while terminal.next_event_ms() is some(event) and event <= end {
    for time in event - 1..=event + 1 {
      if terminal.now_ms() <= time <= end { terminal.advance(time - terminal.now_ms()) }
    }
  }

  terminal.advance(end - terminal.now_ms())
}

test "what a caller reads adds up to the same liters of each grade" (seed: u32) {
  script = if each(false, true) { real_rehearsal(seed) } else { rehearsal(seed, 1) }
  var terminal = Terminal.new(script.layout), orders = List<Order>()
  opening = totals(terminal, script.layout, orders)
  for step in script.steps {
    take_step(edit terminal, step)
    if step is :place(order) { orders.push(order) }
    if step is :place_cargo(cargo) { orders.extend(orders_of(cargo)) }
    expect totals(terminal, script.layout, orders) == opening
  }
}

test "a cargo is the sum of its stages, which keep to their caps and take turns" (seed: u32) {
  script = if each(false, true) { real_rehearsal(seed) } else { rehearsal(seed, 1) }
  var terminal = Terminal.new(script.layout), cargoes = List<CargoOrder>()
  for step in script.steps {
    if step is :change_total(id, left) and terminal.cargo(id) is some(cargo) {
      total = cargo.liters + left
      if cargo.status is :at_stage(_) and left >= 0 and total > 0 { cargoes[id].liters = total }
    }

    take_step(edit terminal, step)
    if step is :place_cargo(cargo) { cargoes.push(cargo) }
    for id, cargo in cargoes { expect_sound_cargo(terminal, id, cargo) }
  }
}

fn expect_sound_cargo(terminal: Terminal, id: Int, placed: CargoOrder) {
  cargo = terminal.cargo(id) else panic("it was placed")
  stages = cargo.orders.map(order => terminal.delivery(order) else panic("it was placed"))
  expect cargo.liters == stages.sum(stage => stage.liters)
  expect cargo.liters_left == placed.liters - cargo.liters >= 0
  for grade in 0..grade_count {
    expect cargo.sent[grade] == stages.sum(stage => stage.sent[grade])
    expect cargo.received[grade] == stages.sum(stage => stage.received[grade])
    expect cargo.received[grade] == cargo.arrivals.sum(arrival => arrival.makeup[grade])
  }

  for at, stage in stages {
    if placed.stages[at].cap is some(cap) { expect stage.liters <= cap }
    first = stage.arrivals.first() else continue
    expect stages[..at].all(earlier => earlier.status is :ended(end) and end.at_ms < first.at_ms)
  }
}

test "a new total moves no oil, and changes no figure but its own liters left" (seed: u32) {
  script = if each(false, true) { real_rehearsal(seed) } else { rehearsal(seed, 1) }
  var terminal = Terminal.new(script.layout)
  for step in script.steps {
    before = terminal.snapshot()
    take_step(edit terminal, step)
    if step is :change_total(id, _) { expect_only_new_total(before, terminal, id) }
  }
}

fn expect_only_new_total(before: Terminal, after: Terminal, id: Int) {
  changed = after.cargo(id) else panic("it was placed")
  (tanks, pipes, deliveries, cargoes) = readings(before)
  for tank, state in tanks { expect after.tank(tank) == state }
  for pipe, state in pipes { expect after.pipe(pipe) == state }

  // An order that was queued behind the cargo may now have its turn.
  for order, delivery in deliveries {
    later = after.delivery(order) else panic("it was placed")
    expect later == Delivery { ..delivery, status: later.status }
    if later.status != delivery.status and not changed.orders.has(order) {
      expect delivery.status is :queued and later.status is not :ended(_)
    }
  }

  for number, cargo in cargoes {
    later = after.cargo(number) else panic("it was placed")
    liters_left = if number == id { changed.liters_left } else { cargo.liters_left }
    expect later == CargoState { ..cargo, status: later.status, liters_left }
  }
}

test "a total that's changed as soon as it's placed is as good as placed so" (seed: u32) {
  script = if each(false, true) { real_rehearsal(seed) } else { rehearsal(seed, 1) }
  var rng = random.new(seed), placed = Terminal.new(script.layout), changed = placed.snapshot()
  for step in script.steps {
    take_step(edit placed, step)
    if step is :place_cargo(cargo) {
      liters = [1, 1 + rng.below(2 * cargo.liters), max_liters][rng.below(3)]
      id = changed.place_cargo(CargoOrder { ..cargo, liters })
      changed.change_cargo_total(id, cargo.liters)
    } else {
      take_step(edit changed, step)
    }

    expect readings(changed) == readings(placed)
    expect changed.next_event_ms() == placed.next_event_ms()
  }
}

fn readings(
  terminal: Terminal,
) -> (List<TankState?>, List<PipeState?>, List<Delivery>, List<CargoState>) {
  var deliveries = List<Delivery>(), cargoes = List<CargoState>()
  while terminal.delivery(deliveries.size) is some(delivery) { deliveries.push(delivery) }
  while terminal.cargo(cargoes.size) is some(cargo) { cargoes.push(cargo) }

  (
    List.filled_by(4, id => terminal.tank(id)),
    List.filled_by(pipe_count, id => terminal.pipe(id)),
    deliveries,
    cargoes,
  )
}

// Counts each grade in the terminal and on ships, less what ships brought. Along the way, it checks
// that each tank's and pipe's readings add up.
fn totals(terminal: Terminal, layout: Layout, orders: [Order]) -> List<Int> {
  var makeups = List<List<Int>>(), liters = List.filled(grade_count, 0)
  for id in 0..layout.tanks.size {
    tank = terminal.tank(id) else panic("it's in the layout")
    expect tank.makeup.sum() == tank.level
    makeups.push(tank.makeup)
  }

  for id, setup in layout.pipes {
    pipe = terminal.pipe(id) else panic("it's in the layout")
    expect pipe.contents.sum(makeup => makeup.sum()) == setup.volume
    makeups.extend(pipe.contents)
  }

  for id, order in orders {
    delivery = terminal.delivery(id) else panic("it was placed")
    expect delivery.sent.sum() == delivery.liters == delivery.received.sum()
    if order.source is :ship(ship) { liters[ship.grade] -= delivery.liters }
    if order.destination is :ship(_) { makeups.push(delivery.received) }
  }

  for makeup in makeups {
    for grade, amount in makeup { liters[grade] += amount }
  }

  liters
}
