// A cargo as it's carried out. Its stages are ordinary jobs, and the queue makes them take turns.
// This tells each how much is left for it, and ends those that aren't needed.

import /oil/batch { liters_in, row_of }
import /oil/makeup { Makeup }
import /oil/units { Liters, Ms }
import ./job { End, Ending, Job }
import ./queue { Queue }
import ./receipt { Inflow, Receipt }
import ./schedule { has_ended_by, have_stood_still, is_queue_for }
import ./stages {
  accounts_for, carries_on, follows_new_total, has_run_stage, has_same_terms, is_up_to_date,
  one_delivers_more, receipts_add_up, same_deliveries,
}

// A cargo is `short` if all of its stages ended before it reached its total.
pub type CargoEnding = complete | short | canceled

pub data CargoEnd { reason: CargoEnding, at_ms: Int }

pub type CargoJob {
  pub readonly total: Liters,
  // Its stages are the orders in `first..stop`.
  pub readonly first: Size,
  pub readonly stop: Size,
  // The first of those that hasn't ended, or `stop` if all have.
  pub readonly current: Size,
  // This can't be put together from the stages' receipts, since each of those judges changes of
  // grade from its own first liter.
  pub readonly receipt: Receipt,
  pub readonly end: CargoEnd?,
}
  claim @first < @stop and @first <= @current <= @stop and (@end is none) == (@current < @stop)
  // **Totals.**
  claim @receipt.makeup.total <= @total

pub fn CargoJob.new(total: Liters, first: Size, stop: Size) -> CargoJob {
  proved require first < stop
  claim result.total == total and result.first == first == result.current and result.stop == stop
  claim result.liters_left() == total and result.receipt.row().is_empty()

  CargoJob { total, first, stop, current: first, receipt: Receipt.new(), end: none }
}

pub fn CargoJob.liters_left(self) -> Liters { @total - @receipt.makeup.total }

// Returns its stages' order numbers.
pub fn CargoJob.orders(self) -> List<Int> {
  List.filled_by(@stop - @first, stage => @first + stage)
}

// Adds up what has left its stages' sources.
pub fn CargoJob.sent(self, jobs: [Job]) -> Makeup {
  proved require accounts_for(self, jobs)
  claim result.total == jobs[@first..@stop].sum(stage => stage.sent.total)
  claim every grade: Int {
    result.of(grade) == jobs[@first..@stop].sum(stage => stage.sent.of(grade))
  }

  proof receipts_add_up(self, jobs)
  stages = jobs[@first..@stop]
  var sent = Makeup.empty()
  for at, stage in stages {
    invariant sent.total == stages[..at].sum(each => each.sent.total)
    invariant every grade: Int {
      sent.of(grade) == stages[..at].sum(each => each.sent.of(grade))
    }

    sent.add(stage.sent)
  }

  sent
}

// Follows a run of its current stage, before which the orders were `earlier`. It records the oil,
// and moves on if the stage has ended.
pub fn CargoJob.follow_stage(
  edit self,
  edit jobs: List<Job>,
  edit queue: Queue,
  inflow: Inflow,
  now: Ms,
  earlier: ProofOnly<List<Job>>,
) {
  proved require @end is none and accounts_for(self, earlier) and is_up_to_date(self, earlier)
  proved require has_run_stage(jobs, earlier, @current, row_of(inflow.parcels), now)
  proved require is_queue_for(queue, jobs) and @has_stages_at(jobs, now)
  claim carries_on(self, old self)
    and @has_kept_to_its_stages(jobs, queue, old jobs, old queue, now)
  claim @receipt.row() == (old @receipt).row() + row_of(inflow.parcels)
  claim @liters_left() == (old self).liters_left() - liters_in(inflow.parcels)
  claim every id, job in jobs { job.has_only_waited(old jobs[id]) }
  claim if old jobs[@current].end is none { @current == old @current and jobs == old jobs }

  proof one_delivers_more(earlier, jobs, @first, @current, @stop, row_of(inflow.parcels))
  _ = @receipt.record(inflow)
  if jobs[@current].end is not none { @move_on(edit jobs, edit queue, now) }
}

// Follows the end of one of its stages. Either it ends too, or the first stage that hasn't ended
// is given what's left.
pub fn CargoJob.move_on(edit self, edit jobs: List<Job>, edit queue: Queue, now: Ms) {
  proved require @is_under_way(jobs, queue, now)
  proved require any id in @first..@stop { jobs[id].end?.at_ms == now }
  claim carries_on(self, old self)
    and @has_kept_to_its_stages(jobs, queue, old jobs, old queue, now)
  claim if @liters_left() > 0 {
    every id, job in jobs { job.end == old jobs[id].end }
  }

  claim @receipt == old @receipt and every id, job in jobs { job.has_only_waited(old jobs[id]) }

  if @liters_left() == 0 { return @finish(edit jobs, edit queue, :complete, now) }

  while @current < @stop and jobs[@current].end is not none {
    invariant old @current <= @current <= @stop
    invariant every id in @first..@current { jobs[id].end is not none }
    decreases @stop - @current

    @current += 1
  }

  if @current < @stop {
    jobs[@current].limit_to(@liters_left())
    proof same_deliveries(old jobs, jobs, @first, @stop)
  } else {
    @end = CargoEnd { reason: :short, at_ms: now }
  }
}

// Lets the current stage carry on toward a new total, or ends the cargo if that leaves nothing to
// move.
pub fn CargoJob.change_total(
  edit self,
  edit jobs: List<Job>,
  edit queue: Queue,
  total: Liters,
  now: Ms,
) {
  proved require @is_under_way(jobs, queue, now) and is_up_to_date(self, jobs)
  proved require @receipt.makeup.total <= total
  claim @total == total and follows_new_total(self, jobs, old self, old jobs, now)
  claim @has_kept_to_its_stages(jobs, queue, old jobs, old queue, now)

  @total = total
  jobs[@current].limit_to(@liters_left())
  proof same_deliveries(old jobs, jobs, @first, @stop)
  if @liters_left() > 0 { return }

  // Of the stages that haven't ended, only this one can have moved any oil.
  if jobs[@current].sent.total > 0 {
    jobs[@current].call_off(:complete, now)
    queue.leave(@current)
    proof same_deliveries(old jobs, jobs, @first, @stop)
  }

  @finish(edit jobs, edit queue, :complete, now)
}

// Ends it now, with each of its stages that hasn't ended.
pub fn CargoJob.finish(
  edit self,
  edit jobs: List<Job>,
  edit queue: Queue,
  reason: CargoEnding,
  now: Ms,
) {
  proved require @is_under_way(jobs, queue, now) and (reason is :complete) == (@liters_left() == 0)
  proved require any id in @first..@stop { jobs[id].end is none or jobs[id].end?.at_ms == now }
  claim has_same_terms(self, old self)
    and @receipt == old @receipt
    and @end == CargoEnd { reason, at_ms: now }
  claim @has_kept_to_its_stages(jobs, queue, old jobs, old queue, now)
  claim every id in @first..@stop {
    if old jobs[id].end is none {
      jobs[id].end
        == End { reason: if reason is :complete { :not_needed } else { :canceled }, at_ms: now }
    }
  }

  ending: Ending = if reason is :complete { :not_needed } else { :canceled }
  for id in @current..@stop {
    invariant is_queue_for(queue, jobs) and jobs.size == old jobs.size
    invariant every each, job in old jobs {
      if @current <= each < id and job.end is none {
        jobs[each].has_stood_still(job) and jobs[each].end == End { reason: ending, at_ms: now }
      } else {
        jobs[each] == job
      }
    }

    invariant every each in old queue.ready { @first <= each < @stop or queue.ready.has(each) }

    if jobs[id].end is not none { continue }
    jobs[id].call_off(ending, now)
    queue.leave(id)
  }

  proof same_deliveries(old jobs, jobs, @first, @stop)
  @current = @stop
  @end = CargoEnd { reason, at_ms: now }
}

// It hasn't ended, though its current stage may just have.
spec fn CargoJob.is_under_way(self, jobs: [Job], queue: Queue, now: Int) -> Bool {
  @end is none
    and is_queue_for(queue, jobs)
    and accounts_for(self, jobs)
    and @has_stages_at(jobs, now)
}

// Its orders are all stages, and none has an end that's later than `now`.
spec fn CargoJob.has_stages_at(self, jobs: [Job], now: Int) -> Bool {
  @stop <= jobs.size and every id in @first..@stop {
    jobs[id].plan.stage_of is not none and (jobs[id].end is none or has_ended_by(jobs[id], now))
  }
}

// It's true to its stages again, none of them has pumped, and no other order has changed or lost
// its turn.
spec fn CargoJob.has_kept_to_its_stages(
  self,
  jobs: [Job],
  queue: Queue,
  earlier: [Job],
  earlier_queue: Queue,
  now: Int,
) -> Bool {
  have_stood_still(jobs, earlier, now)
    and is_queue_for(queue, jobs)
    and accounts_for(self, jobs)
    and is_up_to_date(self, jobs)
    and (every id, job in jobs { @first <= id < @stop or job == earlier[id] })
    and every id in earlier_queue.ready { @first <= id < @stop or queue.ready.has(id) }
}
