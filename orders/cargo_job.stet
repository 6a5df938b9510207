// A cargo as it's carried out. Its stages are ordinary jobs, and the queue makes them take turns.
// This tells each how much is left for it, and ends those that aren't needed.

import /oil/batch { liters_in }
import /oil/parcel { Parcel }
import /oil/units { Liters, Ms }
import ./job { Ending, Job }
import ./pump { Pump }
import ./queue { Queue }
import ./receipt { Receipt }

// A cargo is `short` if all of its stages ended before it reached its total.
pub type CargoEnding = complete | short | canceled

pub data CargoEnd { reason: CargoEnding, at_ms: Int }

pub type CargoJob {
  pub readonly total: Liters,
  // Its stages are the orders in `first..stop`.
  pub readonly first: Size,
  pub readonly stop: Size,
  // The first of those that hasn't ended, or `stop` if all have.
  pub readonly current: Size,
  // This can't be put together from the stages' receipts, since each of those judges changes of
  // grade from its own first liter.
  pub readonly receipt: Receipt,
  pub readonly end: CargoEnd?,
}

pub fn CargoJob.new(total: Liters, first: Size, stop: Size) -> CargoJob {
  CargoJob { total, first, stop, current: first, receipt: Receipt.new(), end: none }
}

pub fn CargoJob.liters_left(self) -> Liters { @total - @receipt.makeup.total }

// Records the oil that its current stage's pump delivers from `start` on.
pub fn CargoJob.record(edit self, arrived: [Parcel], pump: Pump, start: Ms) {
  proved require liters_in(arrived) <= @liters_left()

  _ = @receipt.record(arrived, pump, start)
}

// Follows the end of one of its stages. Either it ends too, or the first stage that hasn't ended
// is given what's left.
pub fn CargoJob.move_on(edit self, edit jobs: List<Job>, edit queue: Queue, now: Ms) {
  if @liters_left() == 0 {
    @end_stages(edit jobs, edit queue, :not_needed, now)
    @end = CargoEnd { reason: :complete, at_ms: now }
    return
  }

  while @current < @stop and jobs[@current].end is not none { @current += 1 }
  if @current < @stop {
    jobs[@current].limit_to(@liters_left())
  } else {
    @end = CargoEnd { reason: :short, at_ms: now }
  }
}

pub fn CargoJob.cancel(edit self, edit jobs: List<Job>, edit queue: Queue, now: Ms) {
  @end_stages(edit jobs, edit queue, :canceled, now)
  @end = CargoEnd { reason: :canceled, at_ms: now }
}

fn CargoJob.end_stages(
  edit self,
  edit jobs: List<Job>,
  edit queue: Queue,
  reason: Ending,
  now: Ms,
) {
  for id in @current..@stop {
    if jobs[id].end is not none { continue }
    jobs[id].call_off(reason, now)
    queue.leave(id)
  }

  @current = @stop
}
