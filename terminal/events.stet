// Lets time pass in a terminal. An event is the start or the end of an order, so between one event
// and the next, each order either pumps steadily or waits.

part of parcels

// An order whose turn it is would start or end by this time.
spec fn Terminal.has_event_by(self, time: Int) -> Bool {
  time >= @now
    and any id, job in @jobs { has_turn(@jobs, id) and job.changes_by(@plant, @now, time) }
}

// Says what the passing of time may do to a terminal.
spec fn Terminal.can_follow(self, earlier: Terminal) -> Bool {
  @layout == earlier.layout
    and @now >= earlier.now
    and @plant.can_follow(earlier.plant, earlier.now)
    and @plant.keeps_unsettled_oil(earlier.plant, @now)
    and @jobs.size == earlier.jobs.size
    and all_carry_on(@cargoes, earlier.cargoes)
    and moves_only_for_orders(@plant, @jobs, earlier.plant, earlier.jobs)
    and every id, job in earlier.jobs {
      @jobs[id].plan == job.plan
        and @jobs[id].sent.total >= job.sent.total
        and (if job.end is not none { @jobs[id] == job })
        and @jobs[id].history_follows(job, earlier.now)
        // **Settling.**
        and if job.is_too_soon(earlier.plant, @now) { @jobs[id].has_only_waited(job) }
    }
}

// Runs from one event to the next, and then to the end of the tick.
fn Terminal.run_tick(edit self, tick_end: Ms) {
  proved require @now <= tick_end
  claim @now == tick_end and @can_follow(old self) and not @has_event_by(@now)

  while @next_event_ms() is some(event) and event <= tick_end {
    // Either time passes, or an order that had nothing left to move ends.
    decreases (tick_end - @now, unended(@jobs))

    spec before = self
    prove before.has_event_by(event)
    @run_until(event)
    prove if event == before.now {
      any id, job in before.jobs { job.end is none and @jobs[id].end is not none }
    }

    proof endings_count_down(before.jobs, @jobs)
  }

  @run_until(tick_end)
}

// Runs the orders whose turn it is, up to a time before which none of them starts or ends.
fn Terminal.run_until(edit self, until: Ms) {
  proved require @now <= until and not @has_event_by(until - 1)
  claim @now == until and @can_follow(old self)

  // **One at a time.**
  claim every id, job in old @jobs {
    if has_turn(old @jobs, id) {
      @jobs[id].has_run(job, old @plant, old @now, until)
    } else {
      @jobs[id].has_only_waited(job)
    }
  }

  claim if not (old self).has_event_by(until) { not @has_event_by(until) }

  since = replace(edit @now, until)
  turns = copy @queue.ready
  prove every id, _ in @jobs { turns.has(id) == has_turn(@jobs, id) }

  for at, id in turns {
    invariant @now == until and @can_follow(old self)

    // Those that have yet to run are as they were.
    invariant every each in turns[at..] { @queue.ready.has(each) }
    invariant every each in turns[at..] { @jobs[each] == old @jobs[each] }

    // So are their pipes and tanks.
    invariant every each in turns[at..] {
      every equipment: Equipment {
        if old @jobs[each].plan.uses(equipment) { is_unchanged(equipment, @plant, old @plant) }
      }
    }

    // Nothing happens to those that wait, unless a stage of their cargo ends.
    invariant every each, job in old @jobs {
      turns[..at].has(each) or @jobs[each].has_only_waited(job)
    }

    // With no event, no stage ends.
    invariant if not (old self).has_event_by(until) {
      every each, job in old @jobs { turns[..at].has(each) or @jobs[each] == job }
    }

    invariant every each in turns[..at] {
      @jobs[each].has_run(old @jobs[each], old @plant, since, until)
    }

    invariant every each in turns[..at] {
      if @jobs[each].end is none and not (old @jobs[each]).changes_by(old @plant, since, until) {
        not @jobs[each].changes_by(@plant, until, until)
      }
    }

    spec before = @plant
    prove @jobs[id] == old @jobs[id]
    proof @jobs[id].ignores_the_rest(@plant, old @plant, since, until)

    // It shares nothing with the others, so running it changes nothing for them.
    prove every each in turns {
      if each != id {
        not (old @jobs[id]).plan.shares_with(old @jobs[each].plan)
          and (old @jobs[id].plan.stage_of is none
            or old @jobs[id].plan.stage_of != old @jobs[each].plan.stage_of)
      }
    } by {
      if each != id { turns_are_apart(old @jobs, id, each) }
    }

    spec jobs_before = @jobs
    @run_order(id, since)

    // These are the parts of `can_follow` that take a long search if they're proved together.
    prove @plant.keeps_unsettled_oil(old @plant, until)
    prove every each, job in jobs_before {
      @jobs[each].plan == job.plan and @jobs[each].sent.total >= job.sent.total
    }

    prove moves_only_for_orders(@plant, @jobs, old @plant, old @jobs)
    prove every each in turns[..at] {
      @jobs[each].changes_by(@plant, until, until) == @jobs[each].changes_by(before, until, until)
    } by {
      @jobs[each].ignores_the_rest(@plant, before, until, until)
    }
  }

  prove if not (old self).has_event_by(until) {
    every id, job in @jobs { (job.end is none) == (old @jobs[id].end is none) }
  }

  prove if not (old self).has_event_by(until) {
    every id, _ in @jobs { has_turn(@jobs, id) == has_turn(old @jobs, id) }
  }
}

// Runs one order from `since` up to now.
fn Terminal.run_order(edit self, id: Size, since: Ms) {
  proved require id < @jobs.size
    and @queue.ready.has(id)
    and since <= @now
    and @jobs[id].is_steady(@plant, since, @now)
  proved require @jobs[id].is_true_to_history(since)
  proved require every earlier in @jobs[..id] {
    if earlier.plan.shares_with(@jobs[id].plan) { has_ended_by(earlier, since) }
  }

  claim @now == old @now and @layout == old @layout and @plant.can_follow(old @plant, since)
  claim @jobs[id].plan == old @jobs[id].plan and @jobs[id].sent.total >= old @jobs[id].sent.total
  claim all_carry_on(@cargoes, old @cargoes)

  // **Events.**
  claim @jobs[id].has_run(old @jobs[id], old @plant, since, @now)
    and @jobs[id].history_follows(old @jobs[id], since)
  claim if @jobs[id].end is none and not (old @jobs[id]).changes_by(old @plant, since, @now) {
    not @jobs[id].changes_by(@plant, @now, @now)
  }

  // **One at a time.** No other order pumps or loses its turn, and no other pipe or tank changes.
  claim @jobs.size == old @jobs.size and every other, job in old @jobs {
    other == id
      or @jobs[other] == job
      or (@jobs[id].end is not none
        and job.plan.stage_of == @jobs[id].plan.stage_of
        and @jobs[other].has_only_waited(job))
  }

  claim every other in old @queue.ready { other == id or @queue.ready.has(other) }
  claim if @jobs[id].sent.total == old @jobs[id].sent.total { @plant == old @plant }
  claim every equipment: Equipment {
    @jobs[id].plan.uses(equipment) or is_unchanged(equipment, @plant, old @plant)
  }

  // **Settling.**
  claim if (old @jobs[id]).is_too_soon(old @plant, since) { @jobs[id] == old @jobs[id] }
  claim @plant.keeps_unsettled_oil(old @plant, @now)

  proof ready_is_turn(@queue, @jobs, id)
  inflow = @jobs[id].run(edit @plant, since, @now)
  proof other_lines_are_kept(old @jobs, id, old @plant, @plant)

  // The rule on settling rests on this one.
  prove never_overlap(@jobs)
  proof settling_is_kept(old @jobs, @jobs, id, old @plant, @layout, since)
  if @jobs[id].end is not none { @queue.leave(id) }
  if @jobs[id].plan.stage_of is some(cargo_id) {
    spec before = @jobs
    proof only_current_stage_is_ready(@cargoes, old @jobs, old @queue, cargo_id)
    @cargoes[cargo_id].follow_stage(edit @jobs, edit @queue, inflow, @now, proof_only(old @jobs))
    proof standing_still_is_safe(before, @jobs, @plant, @layout, @now)
  }

  proof cargoes_ignore_other_orders(old @cargoes, old @jobs, @jobs, @jobs[id].plan.stage_of)
}
