// The rules that tie a cargo to its stages. Only claims use these.

import /oil/parcel { Liter, amount_in_row }
import /oil/units { Ms }
import ./cargo_job { CargoEnd, CargoJob }
import ./job { End, Job }
import ./schedule { has_ended_by, is_queue_for }
import ./queue { Queue }

// Each cargo is true to its stages, and each stage is among its cargo's.
pub spec fn are_cargoes_of(cargoes: [CargoJob], jobs: [Job]) -> Bool {
  (every cargo_id, cargo in cargoes {
    has_stages(cargo, jobs, cargo_id) and accounts_for(cargo, jobs) and is_up_to_date(cargo, jobs)
  })
    and every id, job in jobs {
      if job.plan.stage_of is some(cargo_id) {
        cargo_id < cargoes.size and cargoes[cargo_id].first <= id < cargoes[cargo_id].stop
      }
    }
}

pub spec fn has_stages(cargo: CargoJob, jobs: [Job], cargo_id: Int) -> Bool {
  cargo.stop <= jobs.size and every id in cargo.first..cargo.stop {
    jobs[id].plan.stage_of is some(own) and own == cargo_id
  }
}

// The liters that the orders in `first..stop` delivered, one order after another.
pub spec fn delivered_by(jobs: [Job], first: Int, stop: Int) -> [Liter] {
  decreases stop - first

  if not 0 <= first < stop <= jobs.size { return [] }
  delivered_by(jobs, first, stop - 1) + jobs[stop - 1].receipt.row()
}

// The cargo has just the oil that its stages delivered, and none came from one after the current.
pub spec fn accounts_for(cargo: CargoJob, jobs: [Job]) -> Bool {
  cargo.stop <= jobs.size
    and cargo.receipt.row() == delivered_by(jobs, cargo.first, cargo.stop)
    and every id in cargo.first..cargo.stop {
      (if id < cargo.current { jobs[id].end is not none })
        and (if id > cargo.current { jobs[id].receipt.row().is_empty() })
        and has_good_reason(jobs[id], cargo)
    }
}

// A stage is only complete at its cap or the total, and only not needed once the total is reached.
spec fn has_good_reason(stage: Job, cargo: CargoJob) -> Bool {
  end = stage.end else return true
  (if end.reason is :complete {
    stage.sent.total == stage.plan.liters or cargo.liters_left() == 0
  })
    and if end.reason is :not_needed {
      cargo.end == CargoEnd { reason: :complete, at_ms: end.at_ms }
    }
}

// Either the current stage is out to move all that it may, or the cargo ended with its last stage.
pub spec fn is_up_to_date(cargo: CargoJob, jobs: [Job]) -> Bool {
  cargo.stop <= jobs.size and match cargo.end {
    none => {
      stage = jobs[cargo.current]
      cargo.liters_left() > 0
        and stage.end is none
        and stage.goal == min(stage.plan.liters, stage.sent.total + cargo.liters_left())
    }
    some(end) => (end.reason is :complete) == (cargo.liters_left() == 0)
      and (every id in cargo.first..cargo.stop { has_ended_by(jobs[id], end.at_ms) })
      and any id in cargo.first..cargo.stop { jobs[id].end?.at_ms == end.at_ms }
  }
}

// Only this stage has run, up to `now`, and it has delivered `more` toward its goal.
pub spec fn has_run_stage(jobs: [Job], earlier: [Job], id: Int, more: [Liter], now: Int) -> Bool {
  if not 0 <= id < jobs.size == earlier.size { return false }

  stage = jobs[id]
  (every other, job in jobs { other == id or job == earlier[other] })
    and stage.plan == earlier[id].plan
    and stage.goal == earlier[id].goal
    and stage.sent.total == earlier[id].sent.total + more.size
    and stage.receipt.row() == earlier[id].receipt.row() + more
    and match stage.end {
      none => more.is_empty() or stage.sent.total < stage.goal
      some(end) => end.at_ms == now
        and end.reason is not :not_needed
        and if end.reason is :complete { stage.sent.total == stage.goal }
    }
}

// Says what may become of a cargo, unless it's canceled or given a new total.
pub spec fn carries_on(cargo: CargoJob, earlier: CargoJob) -> Bool {
  if earlier.end is not none { return cargo == earlier }
  has_same_terms(cargo, earlier) and cargo.end?.reason != :canceled
}

pub spec fn has_same_terms(cargo: CargoJob, earlier: CargoJob) -> Bool {
  cargo.total == earlier.total and cargo.first == earlier.first and cargo.stop == earlier.stop
}

pub spec fn all_carry_on(cargoes: [CargoJob], earlier: [CargoJob]) -> Bool {
  cargoes.size == earlier.size
    and every cargo_id, cargo in cargoes { carries_on(cargo, earlier[cargo_id]) }
}

// Says what a new total does to a cargo and its stages. They all stand still. If there's nothing
// left to move they end, and otherwise only the current one's goal can change.
pub spec fn follows_new_total(
  cargo: CargoJob,
  jobs: [Job],
  earlier: CargoJob,
  earlier_jobs: [Job],
  now: Ms,
) -> Bool {
  is_done = cargo.total == earlier.receipt.makeup.total
  cargo.first == earlier.first
    and cargo.stop == earlier.stop <= jobs.size == earlier_jobs.size
    and cargo.receipt == earlier.receipt
    and (if is_done {
      cargo.end == CargoEnd { reason: :complete, at_ms: now }
    } else {
      cargo.end is none
    })
    and every id in cargo.first..cargo.stop {
      stage = earlier_jobs[id]
      jobs[id].has_stood_still(stage)
        and if is_done and stage.end is none {
          jobs[id].end == End {
            reason: if stage.sent.total > 0 { :complete } else { :not_needed },
            at_ms: now,
          }
        } else {
          jobs[id].end == stage.end and (id == earlier.current or jobs[id] == stage)
        }
    }
}

pub proof fn only_current_stage_is_ready(
  cargoes: [CargoJob],
  jobs: [Job],
  queue: Queue,
  cargo_id: Int,
) {
  require are_cargoes_of(cargoes, jobs)
    and is_queue_for(queue, jobs)
    and 0 <= cargo_id < cargoes.size
  claim every id in queue.ready {
    if cargoes[cargo_id].first <= id < cargoes[cargo_id].stop { id == cargoes[cargo_id].current }
  }

  prove every id in cargoes[cargo_id].first..cargoes[cargo_id].stop {
    jobs[id].plan.uses(:cargo(cargo_id))
  }
}

pub proof fn same_deliveries(before: [Job], after: [Job], first: Int, stop: Int) {
  require 0 <= first <= stop <= min(before.size, after.size)
  require every id in first..stop { after[id].receipt == before[id].receipt }
  decreases stop - first
  claim delivered_by(after, first, stop) == delivered_by(before, first, stop)

  if first < stop { same_deliveries(before, after, first, stop - 1) }
}

pub proof fn nothing_delivered(jobs: [Job], first: Int, stop: Int) {
  require 0 <= first <= stop <= jobs.size
  require every id in first..stop { jobs[id].receipt.row().is_empty() }
  decreases stop - first
  claim delivered_by(jobs, first, stop).is_empty()

  if first < stop { nothing_delivered(jobs, first, stop - 1) }
}

// What the current stage delivers comes last, since the later ones have delivered nothing.
pub proof fn one_delivers_more(
  before: [Job],
  after: [Job],
  first: Int,
  current: Int,
  stop: Int,
  more: [Liter],
) {
  require 0 <= first <= current < stop <= min(before.size, after.size)
  require after[current].receipt.row() == before[current].receipt.row() + more
  require every id in first..stop { id == current or after[id].receipt == before[id].receipt }
  require every id in current + 1..stop { before[id].receipt.row().is_empty() }
  decreases stop - first
  claim delivered_by(after, first, stop) == delivered_by(before, first, stop) + more

  if current < stop - 1 {
    one_delivers_more(before, after, first, current, stop - 1, more)
  }
}

pub proof fn receipts_add_up(cargo: CargoJob, jobs: [Job]) {
  require accounts_for(cargo, jobs)

  spec stages = jobs[cargo.first..cargo.stop]

  claim cargo.receipt.makeup.total == stages.sum(stage => stage.sent.total) by {
    deliveries_add_up(jobs, cargo.first, cargo.stop, 0)
    cargo.receipt.row_adds_up(0)
  }

  claim every grade: Int {
    cargo.receipt.makeup.of(grade) == stages.sum(stage => stage.receipt.makeup.of(grade))
  } by {
    deliveries_add_up(jobs, cargo.first, cargo.stop, grade)
    cargo.receipt.row_adds_up(grade)
  }
}

proof fn deliveries_add_up(jobs: [Job], first: Int, stop: Int, grade: Int) {
  require 0 <= first <= stop <= jobs.size
  decreases stop - first
  claim delivered_by(jobs, first, stop).size == jobs[first..stop].sum(job => job.sent.total)
  claim amount_in_row(delivered_by(jobs, first, stop), grade)
    == jobs[first..stop].sum(job => job.receipt.makeup.of(grade))

  if first < stop {
    deliveries_add_up(jobs, first, stop - 1, grade)
    jobs[stop - 1].receipt.row_adds_up(grade)
  }
}

// A cargo depends on no orders but its own stages.
pub proof fn cargoes_ignore_other_orders(
  cargoes: [CargoJob],
  before: [Job],
  after: [Job],
  changed_id: Size?,
) {
  require are_cargoes_of(cargoes, before) and before.size <= after.size
  require every id, job in before { job.plan.stage_of == changed_id or after[id] == job }
  claim every cargo_id, cargo in cargoes {
    if changed_id != cargo_id {
      has_stages(cargo, after, cargo_id)
        and accounts_for(cargo, after)
        and is_up_to_date(cargo, after)
    }
  }
}
