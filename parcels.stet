// Moves batches of crude through a terminal's shared pipes and tanks. A program in C calls it.
//
// The exports take plain numbers and test them, so that a mistyped one is a failure that the
// operator can be shown, and doesn't stop the caller. What they return is in terminal/results.stet.

must only panic explicitly

part terminal/events, terminal/laws, terminal/results

import ./oil/batch
import ./oil/parcel { Liter, amount_in_row }
import ./oil/stretch { stretches_of }
import ./oil/units { Ms, max_liters, max_ms }
import ./orders/cargo_job { CargoEnd, CargoJob }
import ./orders/cargo_plan { BadCargo, CargoOrder, plan_stages }
import ./orders/job { End, Hold, Job }
import ./orders/plan { BadOrder, Order, Plan, is_unchanged }
import ./orders/queue { Equipment, Queue }
import ./orders/receipt { Receipt }
import ./orders/schedule {
  endings_count_down, unended, has_ended_by, has_turn, is_queue_for, moves_only_for_orders,
  never_overlap, other_lines_are_kept, ready_is_turn, settling_is_kept, draws_wait_for_settling,
  tanks_remember_fillings, turns_are_apart, standing_still_is_safe,
}
import ./orders/stages {
  all_carry_on, are_cargoes_of, cargoes_ignore_other_orders, delivered_by, follows_new_total,
  has_same_terms, nothing_delivered, only_current_stage_is_ready, receipts_add_up,
}
import ./plant/pipe { listed }
import ./plant/plant { BadLayout, Layout, Leg, Plant }

// A terminal in the middle of a rehearsal.
pub type Terminal {
  // What it began with.
  layout: ProofOnly<Layout>,
  plant: Plant,
  jobs: List<Job>,
  cargoes: List<CargoJob>,
  queue: Queue,
  now: Ms,
}
  claim @plant.is_built_from(@layout)
  claim is_queue_for(@queue, @jobs) and every job in @jobs { job.plan.fits(@plant) }
  claim every job in @jobs { job.is_true_to_history(@now) }
  // **Order.** Each delivery begins with what was in the line.
  claim every job in @jobs { job.begins_with_line(@plant) }
  // **One at a time.** No two orders pump through the same pipe or tank together, and no
  // two stages of a cargo.
  claim never_overlap(@jobs)
  // **Settling.** No tank was ever drawn from too soon after a filling, wherever the ticks fell.
  claim draws_wait_for_settling(@jobs, @layout)
  claim tanks_remember_fillings(@plant, @jobs)
  // **Cargoes.** Each has just the oil that its stages delivered, and ends when they have.
  claim are_cargoes_of(@cargoes, @jobs)
  // **Conservation.** No liter of any grade is made or lost.
  claim every grade: Int { @balance(grade) == @layout.amount(grade) }

// The liters of a grade in the tanks and pipes, plus those that ships have taken away, less those
// that ships have brought.
spec fn Terminal.balance(self, grade: Int) -> Int {
  @plant.amount(grade) + @jobs.sum(job => job.net_export(grade))
}

// Begins a rehearsal, at time 0, with every valve open.
export fn Terminal.new(layout: Layout) -> Terminal fails BadLayout {
  claim succeeds == layout.is_valid()
  claim if succeeds {
    result.layout == layout
      and result.now == 0
      and result.jobs.is_empty()
      and result.cargoes.is_empty()
  }

  Terminal {
    layout: proof_only(layout),
    plant: Plant.new(layout),
    jobs: [],
    cargoes: [],
    queue: Queue.new(),
    now: 0,
  }
}

// Puts an order in the queue, and returns its number. Orders are numbered from 0.
export fn Terminal.place_order(edit self, order: Order) -> Int fails BadOrder {
  claim @layout == old @layout and @plant == old @plant and @now == old @now
  claim @cargoes == old @cargoes
  claim if fails {
    identical(self, old self)
  } else {
    result == old @jobs.size and @jobs[result].plan.follows(order)
  }

  claim if succeeds {
    @jobs[..result] == old @jobs
      and @jobs.size == result + 1
      and @jobs[result].plan.stage_of is none
      and @jobs[result].end is none
      and @jobs[result].sent.total == 0
  }

  // **Routes.**
  claim if succeeds { @jobs[result].plan.is_connected(@plant) }

  // **Refusals.** It's refused only if there's no way to carry it out.
  claim if succeeds {
    order.is_possible(@plant, @jobs[result].plan.legs)
  } else {
    every legs: List<Leg> { not order.is_possible(@plant, legs) }
  }

  plan = Plan.new(order, @plant)
  @queue.join(plan.equipment())
  @jobs.push(Job.new(plan))
  proof cargoes_ignore_other_orders(@cargoes, old @jobs, @jobs, none)
  @jobs.size - 1
}

// Puts each of a cargo's stages in the queue as an order, and returns the cargo's number. Cargoes
// are numbered from 0, and the stages take the next order numbers.
export fn Terminal.place_cargo(edit self, cargo: CargoOrder) -> Int fails BadCargo {
  claim @layout == old @layout and @plant == old @plant and @now == old @now

  // **Refusals.**
  claim succeeds == cargo.is_possible(@plant)
  claim if fails :stage(bad) { cargo.first_goes_wrong_at(bad.stage, @plant) }
  claim if fails { identical(self, old self) }

  // **Cargoes.** It takes the next numbers, and has all of its total to move.
  claim if succeeds {
    result == old @cargoes.size
      and @cargoes.size == result + 1
      and @cargoes[..result] == old @cargoes
      and @cargoes[result].total == cargo.liters == @cargoes[result].liters_left()
      and @cargoes[result].first == old @jobs.size
      and @cargoes[result].stop == @jobs.size == old @jobs.size + cargo.stages.size
  }

  // **Caps.** A stage is an order for no more than its cap, and no order moves more than it's for.
  claim if succeeds {
    @jobs[..old @jobs.size] == old @jobs and every at, stage in cargo.stages {
      job = @jobs[old @jobs.size + at]
      job.plan.follows(cargo.order_for(stage))
        and job.plan.is_connected(@plant)
        and job.end is none
        and if stage.cap is some(cap) { job.plan.liters <= cap }
    }
  }

  // **New totals.** The total is kept only by the cargo, and in its first stage's goal.
  claim if succeeds {
    @cargoes[result] == CargoJob.new(cargo.liters, old @jobs.size, @jobs.size)
      and every at, stage in cargo.stages {
        job = @jobs[old @jobs.size + at]
        job.plan == Plan.new(cargo.order_for(stage), @plant, result)
          and if at == 0 {
            job.has_stood_still(Job.new(job.plan))
          } else {
            job == Job.new(job.plan)
          }
      }
  }

  plans = plan_stages(cargo, @cargoes.size, @plant)
  first = @jobs.size
  for at, plan in plans {
    invariant @jobs.size == first + at
      and @jobs[..first] == old @jobs
      and is_queue_for(@queue, @jobs)
    invariant every id in first..@jobs.size { @jobs[id] == Job.new(plans[id - first]) }
    invariant every grade: Int {
      @jobs.sum(job => job.net_export(grade)) == (old @jobs).sum(job => job.net_export(grade))
    }

    @queue.join(plan.equipment())
    @jobs.push(Job.new(plan))
  }

  @jobs[first].limit_to(cargo.liters)
  proof cargoes_ignore_other_orders(@cargoes, old @jobs, @jobs, none)
  proof nothing_delivered(@jobs, first, @jobs.size)
  @cargoes.push(CargoJob.new(cargo.liters, first, @jobs.size))
  @cargoes.size - 1
}

// Ends an order now. What it has pumped stays where it is. If it's a stage, it leaves the rest of
// its liters to the later ones.
export fn Terminal.cancel_order(edit self, order: Int) fails BadCommand {
  claim @layout == old @layout and @plant == old @plant and @now == old @now
  claim all_carry_on(@cargoes, old @cargoes)
  claim succeeds == (0 <= order < @jobs.size and old @jobs[order].end is none)
  claim if fails { identical(self, old self) }

  // **Canceling.** No other order changes, except that one of the same cargo may be left more to
  // move. `advance` never changes an order that has ended.
  claim @jobs.size == old @jobs.size and every id, job in old @jobs {
    id == order
      or @jobs[id] == job
      or (job.plan.stage_of == @jobs[order].plan.stage_of
        and @jobs[id].has_stood_still(job)
        and @jobs[id].end == job.end)
  }

  claim if succeeds {
    @jobs[order].end == End { reason: :canceled, at_ms: @now }
      and @jobs[order].sent == old @jobs[order].sent
      and @jobs[order].receipt == old @jobs[order].receipt
  }

  edit job = @jobs.get(order) else fail :unknown_order
  if job.end is not none { fail :already_ended }
  job.call_off(:canceled, @now)
  @queue.leave(order)
  if @jobs[order].plan.stage_of is some(cargo_id) {
    spec before = @jobs
    @cargoes[cargo_id].move_on(edit @jobs, edit @queue, @now)
    proof standing_still_is_safe(before, @jobs, @plant, @layout, @now)
  }

  proof cargoes_ignore_other_orders(old @cargoes, old @jobs, @jobs, @jobs[order].plan.stage_of)
}

// Ends a cargo now, with each of its stages that hasn't ended.
export fn Terminal.cancel_cargo(edit self, id: Int) fails BadCommand {
  claim @layout == old @layout and @plant == old @plant and @now == old @now
  claim succeeds == (0 <= id < @cargoes.size and old @cargoes[id].end is none)
  claim if fails { identical(self, old self) }

  // **Canceling.** No other cargo or order changes, and no oil moves.
  claim @cargoes.size == old @cargoes.size and every other, cargo in old @cargoes {
    if succeeds and other == id {
      has_same_terms(@cargoes[id], cargo)
        and @cargoes[id].end == CargoEnd { reason: :canceled, at_ms: @now }
    } else {
      @cargoes[other] == cargo
    }
  }

  claim @jobs.size == old @jobs.size and every order, job in old @jobs {
    if succeeds and job.plan.uses(:cargo(id)) and job.end is none {
      @jobs[order].has_stood_still(job)
        and @jobs[order].end == End { reason: :canceled, at_ms: @now }
    } else {
      @jobs[order] == job
    }
  }

  edit cargo = @cargoes.get(id) else fail :unknown_cargo
  if cargo.end is not none { fail :already_ended }
  cargo.finish(edit @jobs, edit @queue, :canceled, @now)
  proof standing_still_is_safe(old @jobs, @jobs, @plant, @layout, @now)
  proof cargoes_ignore_other_orders(old @cargoes, old @jobs, @jobs, id)
}

// Gives a cargo a new total, which includes what it has moved. If that leaves nothing to move, the
// cargo is complete now.
export fn Terminal.change_cargo_total(edit self, id: Int, liters: Int) fails BadTotal {
  claim @layout == old @layout and @plant == old @plant and @now == old @now
  claim if not 0 <= id < old @cargoes.size {
    fails :unknown_cargo
  } else if old @cargoes[id].end is not none {
    fails :already_ended
  } else if not 1 <= liters <= 1_000_000_000_000 {
    fails :out_of_range
  } else if liters < old @cargoes[id].receipt.makeup.total {
    fails :below_liters_moved
  } else {
    succeeds
  }

  claim if fails { identical(self, old self) }

  // **New totals.** No oil moves, and no other cargo or order changes.
  claim @cargoes.size == old @cargoes.size
    and every other, cargo in old @cargoes { other == id or @cargoes[other] == cargo }
  claim @jobs.size == old @jobs.size
    and every order, job in old @jobs { job.plan.uses(:cargo(id)) or @jobs[order] == job }
  claim if succeeds {
    @cargoes[id].total == liters
      and follows_new_total(@cargoes[id], @jobs, old @cargoes[id], old @jobs, @now)
  }

  edit cargo = @cargoes.get(id) else fail :unknown_cargo
  if cargo.end is not none { fail :already_ended }
  if not 1 <= liters <= max_liters { fail :out_of_range }
  if liters < cargo.receipt.makeup.total { fail :below_liters_moved }
  cargo.change_total(edit @jobs, edit @queue, liters, @now)
  proof standing_still_is_safe(old @jobs, @jobs, @plant, @layout, @now)
  proof cargoes_ignore_other_orders(old @cargoes, old @jobs, @jobs, id)
}

// Opens or closes a pipe. While it's closed, an order that goes through it pauses, and keeps its
// place in the queue.
export fn Terminal.set_valve(edit self, pipe: Int, is_open: Bool) fails BadCommand {
  claim identical(self, Terminal { ..old self, plant: @plant })
  claim @plant.has_same_oil(old @plant)
  claim every id, other in @plant.pipes { id == pipe or other == old @plant.pipes[id] }
  claim succeeds == (0 <= pipe < @plant.pipes.size)
  claim if fails { identical(self, old self) } else { @plant.pipes[pipe].is_open == is_open }

  if not 0 <= pipe < @plant.pipes.size { fail :unknown_pipe }
  @plant.set_valve(pipe, is_open)
  prove every job in @jobs { job.stream(@plant) == job.stream(old @plant) }
}

// Lets one tick pass. Orders start and end at their own times within it, so its length changes no
// result.
export fn Terminal.advance(edit self, ms: Int) fails BadTick {
  claim terminates
  claim fails == (ms < 0 or old @now + ms > max_ms)
  claim if fails {
    identical(self, old self)
  } else {
    @now == old @now + ms and @can_follow(old self)
  }

  // **Canceling.** Nothing more is pumped for an order that has ended.
  claim every id, job in old @jobs {
    if job.end is not none { @jobs.get(id) == job }
  }

  // **Settling.** No liter leaves a tank before its wait is over, wherever it's going.
  claim @plant.keeps_unsettled_oil(old @plant, @now)

  // **Events.** Nothing that was due in the tick is left for the next.
  claim if succeeds { not @has_event_by(@now) }

  if ms < 0 { fail :negative }
  if ms > max_ms - @now { fail :past_max_ms }

  @run_tick(@now + ms)
}

// Returns a separate copy. Advance it to forecast arrivals, or to try out another order.
export fn Terminal.snapshot(self) -> Terminal {
  claim identical(result, self)

  self
}

// Returns the time since the rehearsal began.
export fn Terminal.now_ms(self) -> Int { @now }

// Returns when an order will next start or end, or none if none will until the caller acts.
export fn Terminal.next_event_ms(self) -> Int? {
  claim if result is some(event) { event >= @now }
  claim every time in @now..=max_ms {
    @has_event_by(time) == (result is some(event) and event <= time)
  }

  prove every id, _ in @jobs { @queue.ready.has(id) == has_turn(@jobs, id) } by {
    ready_is_turn(@queue, @jobs, id)
  }

  var soonest: Int? = none
  for at, id in @queue.ready {
    invariant every time in @now..=max_ms {
      (soonest is some(event) and event <= time)
        == any each in @queue.ready[..at] { @jobs[each].changes_by(@plant, @now, time) }
    }

    event = @jobs[id].next_event(@plant, @now) else continue
    soonest = min(soonest else event, event)
  }

  soonest
}

// Returns none if there's no such tank.
export fn Terminal.tank(self, id: Int) -> TankState? {
  claim (result is not none) == (0 <= id < @plant.tanks.size)
  claim if result is some(state) {
    state.level == @plant.tanks[id].level()
      and state.level <= @plant.tanks[id].high_limit
      and state.settling_left_ms == max(@plant.tanks[id].settled_at - @now, 0)
      and state.makeup.size == @plant.grade_count
      and every grade, liters in state.makeup { liters == @plant.tanks[id].amount(grade) }
  }

  tank = try @plant.tanks.get(id)
  TankState {
    level: tank.level(),
    makeup: tank.oil.makeup().list(@plant.grade_count),
    settling_left_ms: max(tank.settled_at - @now, 0),
  }
}

// Returns none if there's no such pipe.
export fn Terminal.pipe(self, id: Int) -> PipeState? {
  claim (result is not none) == (0 <= id < @plant.pipes.size)
  claim if result is some(state) { state.is_open == @plant.pipes[id].is_open }

  // **Conservation.**
  claim if result is some(state) {
    every grade in 0..@plant.grade_count {
      listed(state.contents, grade) == @plant.pipes[id].amount(grade)
    }
  }

  // **Changes of grade.** A pipe is read from its first end, which oil leaves by going backward.
  claim if result is some(state) {
    stretches = stretches_of(@plant.pipes[id].row(:backward))
    state.contents.size == stretches.size and every at, makeup in state.contents {
      every grade, liters in makeup { liters == amount_in_row(stretches[at], grade) }
    }
  }

  pipe = try @plant.pipes.get(id)
  PipeState {
    is_open: pipe.is_open,
    contents: batch.stretches(pipe.contents()).map(makeup => makeup.list(@plant.grade_count)),
  }
}

// Returns none if there's no such order.
export fn Terminal.delivery(self, order: Int) -> Delivery? {
  claim (result is not none) == (0 <= order < @jobs.size)
  claim if result is some(delivery) {
    delivery.status == @status(order) and delivery.liters == @jobs[order].sent.total
  }

  // **Conservation.**
  claim if result is some(delivery) {
    every grade in 0..@plant.grade_count {
      delivery.sent[grade] == @jobs[order].sent.of(grade)
        and delivery.received[grade] == @jobs[order].receipt.makeup.of(grade)
        and delivery.received[grade] == amount_in_arrivals(delivery.arrivals, grade)
    }
  }

  // **Changes of grade.**
  claim if result is some(delivery) {
    receipt = @jobs[order].receipt
    are_arrivals_of(delivery.arrivals, receipt.row())
      and every at, arrival in delivery.arrivals { arrival.at_ms == receipt.stretches[at].at_ms }
  }

  job = try @jobs.get(order)
  grade_count = @plant.grade_count
  Delivery {
    status: @status(order),
    liters: job.sent.total,
    sent: job.sent.list(grade_count),
    received: job.receipt.makeup.list(grade_count),
    arrivals: arrivals_of(job.receipt, grade_count),
  }
}

// Returns none if there's no such cargo.
export fn Terminal.cargo(self, id: Int) -> CargoState? {
  claim (result is not none) == (0 <= id < @cargoes.size)

  // **Cargoes.** Its figures are exactly the sum of its stages', and within its total.
  claim if result is some(state) {
    stages = @jobs[@cargoes[id].first..@cargoes[id].stop]
    state.liters == stages.sum(stage => stage.sent.total)
      and state.liters_left == @cargoes[id].total - state.liters >= 0
      and every grade in 0..@plant.grade_count {
        state.sent[grade] == stages.sum(stage => stage.sent.of(grade))
          and state.received[grade] == stages.sum(stage => stage.receipt.makeup.of(grade))
          and state.received[grade] == amount_in_arrivals(state.arrivals, grade)
      }
  }

  // **One at a time.** No stage started before all the earlier ones had ended.
  claim if result is some(state) {
    state.orders.size == @cargoes[id].stop - @cargoes[id].first
      and every at, order in state.orders {
        order == @cargoes[id].first + at and every earlier in @cargoes[id].first..order {
          if @jobs[order].has_started() {
            has_ended_by(@jobs[earlier], @jobs[order].history.started_at)
          }
        }
      }
  }

  claim if result is some(state) {
    match state.status {
      :ended(end) => @cargoes[id].end == end
      :at_stage(current) => 0 <= current.stage < state.orders.size
        and current.status == @status(state.orders[current.stage])
        and current.status is not :ended(_)
        and every earlier in 0..current.stage { @jobs[state.orders[earlier]].end is not none }
    }
  }

  // **Changes of grade.**
  claim if result is some(state) {
    are_arrivals_of(state.arrivals, delivered_by(@jobs, @cargoes[id].first, @cargoes[id].stop))
  }

  cargo = try @cargoes.get(id)
  prove every order in cargo.first..cargo.stop { @jobs[order].plan.uses(:cargo(id)) }
  proof receipts_add_up(cargo, @jobs)
  grade_count = @plant.grade_count
  sent = cargo.sent(@jobs)
  CargoState {
    status: @cargo_status(cargo),
    orders: cargo.orders(),
    liters: sent.total,
    liters_left: cargo.liters_left(),
    sent: sent.list(grade_count),
    received: cargo.receipt.makeup.list(grade_count),
    arrivals: arrivals_of(cargo.receipt, grade_count),
  }
}
