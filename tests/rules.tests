// Checks the rules in NOTES.md over whole rehearsals, by what a caller can see.

import /orders/plan { Order }
import /parcels { Delivery, PipeState, TankState, Terminal }
import /plant/plant { Layout }
import ./rehearsals { grade_count, pipe_count, rehearsal, take_step }

test "the length of the ticks changes nothing" (seed: u32) {
  script = rehearsal(seed, 1)
  var long = Terminal.new(script.layout), short = long.snapshot()
  for step in script.steps {
    take_step(edit long, step)
    if step is :advance(ms) and ms > 0 {
      for _ in 0..ms { short.advance(1) }
    } else {
      take_step(edit short, step)
    }

    expect readings(long) == readings(short)
  }
}

test "what a caller reads adds up to the same liters of each grade" (seed: u32) {
  script = rehearsal(seed, 1)
  var terminal = Terminal.new(script.layout), orders = List<Order>()
  opening = totals(terminal, script.layout, orders)
  for step in script.steps {
    take_step(edit terminal, step)
    if step is :place(order) { orders.push(order) }
    expect totals(terminal, script.layout, orders) == opening
  }
}

fn readings(terminal: Terminal) -> (List<TankState?>, List<PipeState?>, List<Delivery?>) {
  (
    List.filled_by(4, id => terminal.tank(id)),
    List.filled_by(pipe_count, id => terminal.pipe(id)),
    List.filled_by(60, id => terminal.delivery(id)),
  )
}

// Counts each grade in the terminal and on ships, less what ships brought. Along the way, it checks
// that each tank's and pipe's readings add up.
fn totals(terminal: Terminal, layout: Layout, orders: [Order]) -> List<Int> {
  var makeups = List<List<Int>>(), liters = List.filled(grade_count, 0)
  for id in 0..layout.tanks.size {
    tank = terminal.tank(id) else panic("it's in the layout")
    expect tank.makeup.sum() == tank.level
    makeups.push(tank.makeup)
  }

  for id, setup in layout.pipes {
    pipe = terminal.pipe(id) else panic("it's in the layout")
    expect pipe.contents.sum(makeup => makeup.sum()) == setup.volume
    makeups.extend(pipe.contents)
  }

  for id, order in orders {
    delivery = terminal.delivery(id) else panic("it was placed")
    expect delivery.sent.sum() == delivery.liters == delivery.received.sum()
    if order.source is :ship(cargo) { liters[cargo.grade] -= delivery.liters }
    if order.destination is :ship(_) { makeups.push(delivery.received) }
  }

  for makeup in makeups {
    for grade, amount in makeup { liters[grade] += amount }
  }

  liters
}
