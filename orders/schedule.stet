// The rules that tie a terminal's orders to one another. Only claims use these.

import /plant/plant { Layout, Plant, only_its_pipes_matter }
import ./job { Job }
import ./plan { is_unchanged }
import ./queue { Equipment, Queue, is_first }

// An order has its turn from when every earlier one that shares a pipe, a tank or a cargo with it
// has ended, until it ends itself.
pub spec fn has_turn(jobs: [Job], id: Int) -> Bool {
  0 <= id < jobs.size and jobs[id].end is none and every earlier in 0..id {
    if jobs[earlier].plan.shares_with(jobs[id].plan) { jobs[earlier].end is not none }
  }
}

// The queue has each order that hasn't ended, waiting for all that it uses.
pub spec fn is_queue_for(queue: Queue, jobs: [Job]) -> Bool {
  queue.needs.size == jobs.size
    and (every id, job in jobs {
      queue.needs[id].is_empty() == (job.end is not none) and every equipment: Equipment {
        queue.needs[id].has(equipment) == (job.end is none and job.plan.uses(equipment))
      }
    })
    and every id in queue.ready { jobs[id].end is none }
}

pub proof fn ready_is_turn(queue: Queue, jobs: [Job], id: Int) {
  require is_queue_for(queue, jobs) and 0 <= id < jobs.size
  claim queue.ready.has(id) == has_turn(jobs, id)
}

// No two orders that share a pipe, a tank or a cargo have their turns together.
pub proof fn turns_are_apart(jobs: [Job], a: Int, b: Int) {
  require has_turn(jobs, a) and has_turn(jobs, b) and a != b
  claim every equipment: Equipment {
    not (jobs[a].plan.uses(equipment) and jobs[b].plan.uses(equipment))
  }

  claim jobs[a].plan.stage_of is none or jobs[a].plan.stage_of != jobs[b].plan.stage_of

  prove if jobs[a].plan.stage_of is some(cargo_id) { not jobs[b].plan.uses(:cargo(cargo_id)) }
}

// Of two orders that share a pipe, a tank or a cargo, the earlier has ended by the time the later
// starts.
pub spec fn never_overlap(jobs: [Job]) -> Bool {
  every id, job in jobs {
    every earlier in 0..id {
      if job.has_started() and jobs[earlier].plan.shares_with(job.plan) {
        has_ended_by(jobs[earlier], job.history.started_at)
      }
    }
  }
}

pub spec fn has_ended_by(job: Job, time: Int) -> Bool { job.end is some(end) and end.at_ms <= time }

// No order has pumped, and those that have ended since did so at `now`.
pub spec fn have_stood_still(jobs: [Job], earlier: [Job], now: Int) -> Bool {
  jobs.size == earlier.size and every id, job in jobs {
    job.has_stood_still(earlier[id]) and (job.end == earlier[id].end or job.end?.at_ms == now)
  }
}

// What a cargo does to its stages keeps every rule between orders.
pub proof fn standing_still_is_safe(
  before: [Job],
  after: [Job],
  plant: Plant,
  layout: Layout,
  now: Int,
) {
  require have_stood_still(after, before, now)
  require every job in before {
    job.plan.fits(plant) and job.is_true_to_history(now) and job.begins_with_line(plant)
  }

  require never_overlap(before)
    and draws_wait_for_settling(before, layout)
    and tanks_remember_fillings(plant, before)
  claim every job in after {
    job.plan.fits(plant) and job.is_true_to_history(now) and job.begins_with_line(plant)
  }

  claim never_overlap(after)
    and draws_wait_for_settling(after, layout)
    and tanks_remember_fillings(plant, after)
  claim every grade: Int {
    after.sum(job => job.net_export(grade)) == before.sum(job => job.net_export(grade))
  }
}

pub spec fn unended(jobs: [Job]) -> Int { jobs.count(job => job.end is none) }

pub proof fn endings_count_down(before: [Job], after: [Job]) {
  require after.size == before.size
    and every id, job in before { job.end is none or after[id].end is not none }
  claim unended(after) <= unended(before)
  claim if any id, job in before { job.end is none and after[id].end is not none } {
    unended(after) < unended(before)
  }

  if not before.is_empty() {
    endings_count_down(before[..before.size - 1], after[..after.size - 1])
  }
}

// No order that draws from a tank overlaps its first wait, any filling of it, or the settling time
// after one. This speaks only of the layout and of when orders pumped, and not of the time that a
// tank keeps.
pub spec fn draws_wait_for_settling(jobs: [Job], layout: Layout) -> Bool {
  every draw in jobs {
    if draw.has_started() and draw.plan.source is :tank(id) {
      layout.tanks.get(id) is some(tank)
        and draw.history.started_at >= tank.settling_left_ms
        and every filling in jobs {
          if has_filled(filling, id) {
            draw.history.started_at >= filling.history.last_liter_at + tank.settling_ms
              or has_ended_by(draw, filling.history.started_at)
          }
        }
    }
  }
}

pub spec fn has_filled(job: Job, tank: Int) -> Bool {
  job.plan.destination is :tank(id) and id == tank and job.sent.total > 0
}

// The time at which each tank settles allows for every filling.
pub spec fn tanks_remember_fillings(plant: Plant, jobs: [Job]) -> Bool {
  every id, tank in plant.tanks {
    every job in jobs {
      if has_filled(job, id) {
        tank.settled_at >= job.history.last_liter_at + tank.settling_ms
      }
    }
  }
}

// Oil only moves in a pipe or a tank when it's pumped for an order that uses it.
pub spec fn moves_only_for_orders(
  plant: Plant,
  jobs: [Job],
  earlier: Plant,
  earlier_jobs: [Job],
) -> Bool {
  every equipment: Equipment {
    is_unchanged(equipment, plant, earlier) or any id in 0..min(jobs.size, earlier_jobs.size) {
      jobs[id].plan.uses(equipment) and jobs[id].sent.total > earlier_jobs[id].sent.total
    }
  }
}

// Running the order whose turn it is leaves the line of any other that's under way, since that one
// has its turn too.
pub proof fn other_lines_are_kept(jobs: [Job], id: Int, before: Plant, after: Plant) {
  require has_turn(jobs, id) and never_overlap(jobs) and every job in jobs { job.plan.fits(before) }
  require every equipment: Equipment {
    jobs[id].plan.uses(equipment) or is_unchanged(equipment, after, before)
  }

  claim every other, job in jobs {
    if other != id and job.has_started() and job.end is none {
      job.stream(after) == job.stream(before)
    }
  } by {
    turns_are_apart(jobs, id, other)  // So the two share no pipe.
    prove every leg in job.plan.legs {
      job.plan.uses(:pipe(leg.pipe)) and is_unchanged(:pipe(leg.pipe), after, before)
    }

    only_its_pipes_matter(before.pipes, after.pipes, job.plan.legs)
  }
}

// Running the order whose turn it is keeps the rule on settling. A draw only starts from a
// settled tank, and a filling only has its turn once any draw that has started is over.
pub proof fn settling_is_kept(
  before: [Job],
  after: [Job],
  id: Int,
  plant: Plant,
  layout: Layout,
  since: Int,
) {
  require has_turn(before, id)
    and after.size == before.size
    and every other, job in after { other == id or job == before[other] }
  require after[id].plan == before[id].plan and after[id].history_follows(before[id], since)
  require if before[id].is_too_soon(plant, since) { after[id] == before[id] }
  require if after[id].sent.total > 0 { after[id].has_started() }
  require plant.is_built_from(layout) and before[id].plan.fits(plant)
  require never_overlap(before) and never_overlap(after)
  require draws_wait_for_settling(before, layout) and tanks_remember_fillings(plant, before)
  claim draws_wait_for_settling(after, layout)

  prove every other, draw in after {
    if draw.has_started() and draw.plan.source is :tank(tank) and has_filled(after[id], tank) {
      has_ended_by(draw, after[id].history.started_at)
    }
  } by {
    if draw.plan.source is :tank(shared) {
      prove draw.plan.uses(:tank(shared)) and after[id].plan.uses(:tank(shared))
    }

    prove other < id
  }
}
