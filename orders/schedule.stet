// The rules that tie a terminal's orders to one another. Only claims use these.

import /plant/plant { Plant }
import ./job { Job }
import ./plan { is_unchanged }
import ./queue { Equipment, Queue, is_first }

// An order has its turn from when every earlier one that shares a pipe or a tank with it has ended,
// until it ends itself.
pub spec fn has_turn(jobs: [Job], id: Int) -> Bool {
  0 <= id < jobs.size and jobs[id].end is none and every earlier in 0..id {
    if jobs[earlier].plan.shares_with(jobs[id].plan) { jobs[earlier].end is not none }
  }
}

// The queue has each order that hasn't ended, in line for all that it uses.
pub spec fn is_queue_for(queue: Queue, jobs: [Job]) -> Bool {
  queue.needs.size == jobs.size
    and (every id, job in jobs {
      queue.needs[id].is_empty() == (job.end is not none) and every equipment: Equipment {
        queue.needs[id].has(equipment) == (job.end is none and job.plan.uses(equipment))
      }
    })
    and every id in queue.ready { jobs[id].end is none }
}

pub proof fn ready_is_turn(queue: Queue, jobs: [Job], id: Int) {
  require is_queue_for(queue, jobs) and 0 <= id < jobs.size
  claim queue.ready.has(id) == has_turn(jobs, id)

  prove if jobs[id].end is none { is_first(queue.needs, id) == has_turn(jobs, id) }
}

// No two orders that share a pipe or a tank have their turns together.
pub proof fn turns_are_apart(jobs: [Job], a: Int, b: Int) {
  require has_turn(jobs, a) and has_turn(jobs, b) and a != b
  claim every equipment: Equipment {
    not (jobs[a].plan.uses(equipment) and jobs[b].plan.uses(equipment))
  }
}

// Oil only moves in a pipe or a tank when it's pumped for an order that uses it.
pub spec fn moves_only_for_orders(
  plant: Plant,
  jobs: [Job],
  earlier: Plant,
  earlier_jobs: [Job],
) -> Bool {
  every equipment: Equipment {
    is_unchanged(equipment, plant, earlier) or any id in 0..min(jobs.size, earlier_jobs.size) {
      jobs[id].plan.uses(equipment) and jobs[id].sent.total > earlier_jobs[id].sent.total
    }
  }
}
