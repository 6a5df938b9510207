// Compares the library with a second model, which can take a real terminal's numbers, and calls
// none of the library's code. It has no queue and no events. No order depends on a later one, so it
// runs each through the whole tick in turn. It blends in floating point with no rounding.

import /helpers { hour }
import /orders/cargo_job { CargoEnd }
import /orders/job { End, Ending }
import /orders/plan { Order }
import /parcels { Arrival, Terminal }
import /plant/pipe { Place }
import /plant/plant { Layout }
import ./rehearsals { Step, grade_count, orders_of, real_rehearsal, take_step }

// Evenly mixed oil, with the share of each grade. The library's shares of the same blend can be off
// by up to `doubt`, if it was made in a tank from whole liters.
type Slug { liters: Int, shares: List<F64>, doubt: F64 = 1e-12 }

type ModelTank { oil: Slug, settled_at: Int }

// The slugs go from the pipe's first end to its second.
type ModelPipe { slugs: List<Slug>, is_open: Bool = true }

type ModelOrder {
  order: Order,
  stage_of: Int? = none,
  pumped_ms: Int = 0,
  sent: List<Slug> = [],
  arrived: List<Slug> = [],
  // When the first liter of each of those arrived.
  arrived_at: List<Int> = [],
  end: End? = none,
}

type ModelCargo { total: Int, stages: List<Int>, canceled_at: Int? = none }

type Model {
  layout: Layout,
  tanks: List<ModelTank>,
  pipes: List<ModelPipe>,
  orders: List<ModelOrder> = [],
  cargoes: List<ModelCargo> = [],
  now: Int = 0,
}

fn slug_of(makeup: [Int]) -> Slug {
  liters = makeup.sum()
  Slug { liters, shares: makeup.map(amount => F64(amount) / F64(max(liters, 1))) }
}

fn liters_of(slugs: [Slug]) -> Int { slugs.sum(slug => slug.liters) }

fn blend(slugs: [Slug]) -> Slug {
  liters = liters_of(slugs)
  var shares = List.filled(grade_count, 0.0)
  for slug in slugs {
    for grade, share in slug.shares {
      shares[grade] += share * F64(slug.liters) / F64(max(liters, 1))
    }
  }

  Slug { liters, shares, doubt: rounding_liters / F64(max(liters, 1)) }
}

fn remove_front(edit slugs: List<Slug>, liters: Int) -> List<Slug> {
  var front = List<Slug>()
  while liters_of(front) < liters {
    part = min(slugs[0].liters, liters - liters_of(front))
    if part > 0 { front.push(Slug { ..slugs[0], liters: part }) }
    slugs[0].liters -= part
    if slugs[0].liters == 0 { slugs.remove(0) }
  }

  front
}

fn Model.new(layout: Layout) -> Model {
  Model {
    layout,
    tanks: layout.tanks.map(tank => ModelTank {
      oil: slug_of(tank.makeup),
      settled_at: tank.settling_left_ms,
    }),
    pipes: layout.pipes.map(pipe => ModelPipe { slugs: pipe.contents.map(slug_of) }),
  }
}

fn Model.take_step(edit self, step: Step) {
  match step {
    :place(order) => @orders.push(ModelOrder { order })
    :cancel(id) => @orders[id].end = @orders[id].end else End { reason: :canceled, at_ms: @now }
    :place_cargo(cargo) => {
      stages = List.filled_by(cargo.stages.size, at => @orders.size + at)
      for order in orders_of(cargo) { @orders.push(ModelOrder { order, stage_of: @cargoes.size }) }
      @cargoes.push(ModelCargo { total: cargo.liters, stages })
    }
    :cancel_cargo(id) => if @end_of_cargo(id) is none {
      @cargoes[id].canceled_at = @now
      @end_stages(id, End { reason: :canceled, at_ms: @now })
    }
    :change_total(id, left) => @leave_to_move(id, left)
    :set_valve(pipe, is_open) => @pipes[pipe].is_open = is_open
    :advance(ms) => {
      for id in 0..@orders.size {
        if @start_of(id) is some(start) and start <= @now + ms { @pump(id, start, @now + ms) }
      }

      @now += ms
    }
  }
}

fn Model.left_of(self, cargo_id: Int) -> Int {
  @cargoes[cargo_id].total - @cargoes[cargo_id].stages.sum(id => liters_of(@orders[id].sent))
}

fn Model.leave_to_move(edit self, cargo_id: Int, left: Int) {
  total = @cargoes[cargo_id].total - @left_of(cargo_id) + left
  if @end_of_cargo(cargo_id) is not none or total < 1 or left < 0 { return }
  @cargoes[cargo_id].total = total
  if left > 0 { return }

  for id in @cargoes[cargo_id].stages {
    reason: Ending = if @orders[id].sent.is_empty() { :not_needed } else { :complete }
    @orders[id].end = @orders[id].end else End { reason, at_ms: @now }
  }
}

fn Model.end_stages(edit self, cargo_id: Int, end: End) {
  for id in @cargoes[cargo_id].stages { @orders[id].end = @orders[id].end else end }
}

fn Model.end_of_cargo(self, cargo_id: Int) -> CargoEnd? {
  if @cargoes[cargo_id].canceled_at is some(at_ms) { return CargoEnd { reason: :canceled, at_ms } }

  var at_ms = 0
  for id in @cargoes[cargo_id].stages { at_ms = max(at_ms, (try @orders[id].end).at_ms) }
  CargoEnd { reason: if @left_of(cargo_id) == 0 { :complete } else { :short }, at_ms }
}

fn shares_equipment(a: Order, b: Order) -> Bool {
  if a.route.any(pipe => b.route.has(pipe)) { return true }
  if a.source is :tank(tank) and (b.source == :tank(tank) or b.destination == :tank(tank)) {
    return true
  }

  a.destination is :tank(tank) and (b.source == :tank(tank) or b.destination == :tank(tank))
}

// Returns the first time from now on at which an order may pump, if that's known yet.
fn Model.start_of(self, id: Int) -> Int? {
  order = @orders[id].order
  if @orders[id].end is not none or order.route.any(pipe => not @pipes[pipe].is_open) {
    return none
  }

  var start = max(@now, order.not_before_ms)
  for earlier in @orders[..id] {
    is_same_cargo = earlier.stage_of is not none and earlier.stage_of == @orders[id].stage_of
    if is_same_cargo or shares_equipment(earlier.order, order) {
      start = max(start, (try earlier.end).at_ms)
    }
  }

  if order.source is :tank(tank) { start = max(start, @tanks[tank].settled_at) }
  start
}

// Returns how much more an order may pump, and what stops it there.
fn Model.stop_of(self, id: Int) -> (Int, Ending) {
  order = @orders[id].order
  var stops: List<(Int, Ending)> = [(order.liters - liters_of(@orders[id].sent), :complete)]
  if @orders[id].stage_of is some(cargo_id) { stops.push((@left_of(cargo_id), :complete)) }
  if order.source is :tank(tank) {
    above = @tanks[tank].oil.liters - @layout.tanks[tank].low_limit
    stops.push((max(above, 0), :source_at_low_limit))
  }

  if order.destination is :tank(tank) {
    room = @layout.tanks[tank].high_limit - @tanks[tank].oil.liters
    stops.push((room, :destination_at_high_limit))
  }

  stops.sorted_by(stop => stop.0)[0]
}

// Returns when an order's nth liter arrives, if it pumps without a break from `start`.
fn ModelOrder.time_of(self, nth: Int, start: Int) -> Int {
  start + max((nth * hour).ceil_div(@order.liters_per_hour) - @pumped_ms, 0)
}

fn Model.pump(edit self, id: Int, start: Int, until: Int) {
  order = @orders[id].order
  (most, reason) = @stop_of(id)
  done = liters_of(@orders[id].sent)
  due = order.liters_per_hour * (@orders[id].pumped_ms + until - start) / hour
  liters = min(due - done, most)
  last_liter_at = @orders[id].time_of(done + liters, start)

  if liters > 0 {
    sent = @draw(order, liters)
    arrived = @push(order, sent)
    if order.destination is :tank(to) {
      edit tank = @tanks[to]
      tank.oil = blend([tank.oil] + arrived)
      tank.settled_at = max(tank.settled_at, last_liter_at + @layout.tanks[to].settling_ms)
    }

    edit model = @orders[id]
    model.sent.push(sent)
    for slug in arrived {
      model.arrived_at.push(model.time_of(liters_of(model.arrived) + 1, start))
      model.arrived.push(slug)
    }
  }

  @orders[id].pumped_ms += until - start
  if liters == most { @orders[id].end = End { reason, at_ms: last_liter_at } }
  if @orders[id].stage_of is some(cargo_id) and @left_of(cargo_id) == 0 {
    @end_stages(cargo_id, End { reason: :not_needed, at_ms: last_liter_at })
  }
}

fn Model.draw(edit self, order: Order, liters: Int) -> Slug {
  match order.source {
    :tank(tank) => {
      @tanks[tank].oil.liters -= liters
      Slug { ..@tanks[tank].oil, liters }
    }
    :ship(ship) =>
      slug_of(List.filled_by(grade_count, grade => if grade == ship.grade { liters } else { 0 }))
  }
}

fn Model.push(edit self, order: Order, sent: Slug) -> List<Slug> {
  var moving: List<Slug> = [sent]
  var here: Place = match order.source {
    :tank(tank) => :tank(tank)
    :ship(ship) => :berth(ship.berth)
  }

  for pipe in order.route {
    setup = @layout.pipes[pipe]
    is_forward = here == setup.first_end
    edit slugs = @pipes[pipe].slugs
    if is_forward { slugs.reverse() }
    slugs.extend(moving)
    moving = remove_front(edit slugs, sent.liters)
    if is_forward { slugs.reverse() }
    here = if is_forward { setup.second_end } else { setup.first_end }
  }

  moving
}

// Each cut is rounded by under a liter for each grade, and later blends inherit that.
const rounding_liters = 10.0

// Expects that `makeup` is just these slugs.
fn expect_makeup(makeup: [Int], slugs: [Slug]) {
  expect makeup.sum() == liters_of(slugs)

  whole = blend(slugs)
  for grade, liters in makeup {
    expect (whole.shares[grade] * F64(whole.liters) - F64(liters)).abs() < rounding_liters
  }
}

// The largest difference between two slugs in any grade's share.
fn gap(a: Slug, b: Slug) -> F64 {
  var most = 0.0
  for grade, share in a.shares { most = max(most, (share - b.shares[grade]).abs()) }
  most
}

// Expects that `makeups` are just these slugs, split at each change of grade and nowhere else.
fn expect_stretches(makeups: [List<Int>], slugs: [Slug]) {
  var rest = copy slugs, previous: Slug? = none
  for makeup in makeups {
    stretch = remove_front(edit rest, makeup.sum())
    expect_makeup(makeup, stretch)

    first = stretch[0]
    for slug in stretch { expect gap(first, slug) < 0.0001 + first.doubt + slug.doubt }
    if previous is some(slug) { expect gap(first, slug) > 0.0001 - first.doubt - slug.doubt }
    previous = first
  }

  expect liters_of(rest) == 0
}

fn expect_arrivals(arrivals: [Arrival], arrived: [Slug], arrived_at: [Int]) {
  expect_stretches(arrivals.map(arrival => arrival.makeup), arrived)

  var rest = copy arrived
  for arrival in arrivals {
    expect arrival.at_ms == arrived_at[arrived.size - rest.size]
    _ = remove_front(edit rest, arrival.makeup.sum())
  }

  expect rest.is_empty()
}

fn Model.expect_same(self, terminal: Terminal) {
  for id, model in @tanks {
    tank = terminal.tank(id) else panic("it's in the layout")
    expect tank.level == model.oil.liters
    expect tank.settling_left_ms == max(model.settled_at - @now, 0)
    expect_makeup(tank.makeup, [model.oil])
  }

  for id, model in @pipes {
    expect_stretches(terminal.pipe(id)?.contents else panic("it's in the layout"), model.slugs)
  }

  for id, model in @orders {
    delivery = terminal.delivery(id) else panic("it was placed")
    expect (delivery.status is :ended(_)) == (model.end is not none)
    if model.end is some(end) { expect delivery.status == :ended(end) }
    expect_makeup(delivery.sent, model.sent)
    expect_arrivals(delivery.arrivals, model.arrived, model.arrived_at)
  }

  for id, model in @cargoes {
    cargo = terminal.cargo(id) else panic("it was placed")
    expect (cargo.status is :ended(_)) == (@end_of_cargo(id) is not none)
    if @end_of_cargo(id) is some(end) { expect cargo.status == :ended(end) }
    expect cargo.liters_left == @left_of(id)
    expect_arrivals(
      cargo.arrivals,
      model.stages.flat_map(stage => @orders[stage].arrived),
      model.stages.flat_map(stage => @orders[stage].arrived_at),
    )
  }
}

test "a rehearsal at a real size is the model's, apart from rounding" (seed: u32) {
  script = real_rehearsal(seed)
  var terminal = Terminal.new(script.layout), model = Model.new(script.layout)
  for step in script.steps {
    take_step(edit terminal, step)
    model.take_step(step)
    model.expect_same(terminal)
  }
}
