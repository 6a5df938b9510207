// An order as it's carried out.

import /oil/batch { liters_in, row_of }
import /oil/makeup { Makeup }
import /oil/parcel { Liter, Parcel }
import /oil/units { Liters, Ms, max_ms }
import /plant/plant { Plant, row_along }
import ./plan { Plan, is_unchanged }
import ./pump { Pump, ms_per_hour }
import ./queue { Equipment }
import ./receipt { Inflow, Receipt }

// Why an order that has its route to itself isn't pumping.
pub type Hold = valve_closed | before_start | source_settling

pub type Ending =
  | complete
  | source_at_low_limit
  | destination_at_high_limit
  | canceled
  // It's a stage, and its cargo reached its total without it.
  | not_needed

pub data End { reason: Ending, at_ms: Int }

// What the proofs remember of an order's pumping. None of it is stored.
pub spec data History {
  // When its pump first ran.
  started_at: Int,
  // How long that has run for, without the pauses.
  pumped_ms: Int,
  last_liter_at: Int,
  // What lay along its route when it started, from the far end back.
  line: List<Liter>,
}

pub type Job {
  pub readonly plan: Plan,
  // The liters at which it's complete. Those of a cargo's current stage are cut to fit its total.
  pub readonly goal: Liters,
  pub readonly pump: Pump,
  // What a discharging ship has yet to send. It's empty if the source is a tank.
  aboard: Parcel,
  pub readonly sent: Makeup,
  pub readonly receipt: Receipt,
  pub readonly end: End?,
  pub readonly history: ProofOnly<History>,
}
  claim @pump.rate == @plan.rate
  // As much arrives as is sent, and never more than was ordered.
  claim @receipt.makeup.total == @sent.total <= @goal <= @plan.liters
  claim if @plan.stage_of is none { @goal == @plan.liters }
  claim if @plan.source is :ship(_) { @aboard.liters() + @sent.total == @plan.liters }
  // A ship sends only the grade that its order names.
  claim if @plan.source is :ship(ship) {
    every grade: Int {
      grade == ship.grade or (@aboard.amount(grade) == 0 and @sent.of(grade) == 0)
    }
  }

pub fn Job.new(take plan: Plan) -> Job {
  claim result.is_new(plan) and every grade: Int { result.net_export(grade) == 0 }

  var aboard = Makeup.empty()
  if plan.source is :ship(ship) { aboard.add_grade(ship.grade, plan.liters) }
  Job {
    goal: plan.liters,
    pump: Pump.new(plan.rate),
    plan,
    aboard: Parcel.new(aboard),
    sent: Makeup.empty(),
    receipt: Receipt.new(),
    end: none,
    history: proof_only(History { started_at: 0, pumped_ms: 0, last_liter_at: 0, line: [] }),
  }
}

// It's for all of this plan, and has done nothing yet.
pub spec fn Job.is_new(self, plan: Plan) -> Bool {
  @plan == plan
    and @goal == plan.liters
    and @sent.total == 0
    and @end is none
    and not @has_started()
    and @is_true_to_history(0)
    and @receipt.row().is_empty()
}

// The liters of a grade that this has put on a ship, less those that it has taken off one.
pub spec fn Job.net_export(self, grade: Int) -> Int {
  (if @plan.destination is :ship(_) { @receipt.makeup.of(grade) } else { 0 })
    - (if @plan.source is :ship(_) { @sent.of(grade) } else { 0 })
}

pub spec fn Job.has_started(self) -> Bool { @history.pumped_ms > 0 }

// Ties the history to what was really pumped, at the time `now`.
pub spec fn Job.is_true_to_history(self, now: Int) -> Bool {
  (match @end {
    some(end) => end.at_ms <= now
    none => @history.pumped_ms >= 0
      and @history.started_at + @history.pumped_ms <= now
      and @pump.has_moved(@sent.total, @history.pumped_ms)
  })
    // All that it has sent fits between its start and its last liter, at its ordered rate.
    and if @sent.total > 0 {
      @has_started()
        and @sent.total * ms_per_hour <= @plan.rate * (@history.last_liter_at - @history.started_at)
        and @history.last_liter_at <= (@end?.at_ms else now)
    }
}

// The liters that it has delivered, and then those that lie along its route, from the far end back.
pub spec fn Job.stream(self, plant: Plant) -> [Liter] {
  @receipt.row() + row_along(plant.pipes, @plan.legs)
}

// What it has delivered begins with what was in the line, and the rest of that is next to arrive.
pub spec fn Job.begins_with_line(self, plant: Plant) -> Bool {
  if not @has_started() { return @receipt.row().is_empty() }

  line = @history.line
  (@receipt.row().is_prefix_of(line) or line.is_prefix_of(@receipt.row()))
    and (@end is not none or line.is_prefix_of(@stream(plant)))
}

// The liters that are still at its source, in the order that they'd leave.
spec fn Job.supply(self, plant: Plant) -> [Liter] {
  if @plan.source is :tank(id) and plant.tanks.get(id) is some(tank) {
    tank.oil.row()
  } else {
    @aboard.row()
  }
}

// This would draw from a tank that's still settling at `time`.
pub spec fn Job.is_too_soon(self, plant: Plant, time: Int) -> Bool {
  @plan.source is :tank(id) and plant.tanks.get(id) is some(tank) and time < tank.settled_at
}

pub fn Job.hold(self, plant: Plant, now: Ms) -> Hold? {
  proved require @plan.fits(plant)
  claim (result is none) == @may_pump(plant, now)

  if not @is_route_open(plant) { return :valve_closed }
  if now < @plan.not_before { return :before_start }
  if now < @source_ready_at(plant) { :source_settling } else { none }
}

fn Job.is_route_open(self, plant: Plant) -> Bool {
  proved require @plan.fits(plant)

  @plan.legs.all(leg => plant.pipes[leg.pipe].is_open)
}

fn Job.source_ready_at(self, plant: Plant) -> Size {
  proved require @plan.fits(plant)

  if @plan.source is :tank(id) { plant.tanks[id].settled_at } else { 0 }
}

// Returns how much more can be pumped, and what will stop it there. An order that's filled just as
// a tank meets its limit is complete.
fn Job.next_stop(self, plant: Plant) -> (Liters, Ending) {
  proved require @plan.fits(plant)

  var liters: Liters = @goal - @sent.total, reason = Ending.complete
  if @plan.source is :tank(id) and plant.tanks[id].available() < liters {
    (liters, reason) = (plant.tanks[id].available(), :source_at_low_limit)
  }

  if @plan.destination is :tank(id) and plant.tanks[id].room() < liters {
    (liters, reason) = (plant.tanks[id].room(), :destination_at_high_limit)
  }

  (liters, reason)
}

// It stays held, or else keeps pumping, at every time from `now` to just before `until`.
pub spec fn Job.is_steady(self, plant: Plant, now: Int, until: Int) -> Bool {
  until <= now or not @changes_by(plant, now, until - 1)
}

// Left to itself from `now`, it would have started or ended by `time`.
pub spec fn Job.changes_by(self, plant: Plant, now: Int, time: Int) -> Bool {
  if @may_pump(plant, now) {
    @runs_out(plant, @pump.flow(time - now))
  } else {
    @may_pump(plant, time)
  }
}

// Nothing would hold it at this time.
pub spec fn Job.may_pump(self, plant: Plant, time: Int) -> Bool {
  time >= @plan.not_before
    and not @is_too_soon(plant, time)
    and every leg in @plan.legs { plant.pipes.get(leg.pipe)?.is_open == true }
}

// This many more liters would fill the order, or bring one of its tanks to a limit.
spec fn Job.runs_out(self, plant: Plant, liters: Int) -> Bool {
  @sent.total + liters >= @goal
    or (@plan.source is :tank(id)
      and plant.tanks.get(id) is some(tank)
      and tank.level() - liters <= tank.low_limit)
    or (@plan.destination is :tank(id)
      and plant.tanks.get(id) is some(tank)
      and tank.level() + liters >= tank.high_limit)
}

// Returns when it will next start or end, or none if a valve has to be opened first.
pub fn Job.next_event(self, plant: Plant, now: Ms) -> Int? {
  proved require @plan.fits(plant)
  claim if result is some(event) { event >= now }
  claim every time in now..=max_ms {
    @changes_by(plant, now, time) == (result is some(event) and event <= time)
  }

  hold = @hold(plant, now) else return now + @pump.ms_for(@next_stop(plant).0)
  match hold {
    :valve_closed => none
    :before_start | :source_settling => max(@plan.not_before, @source_ready_at(plant))
  }
}

// Pumps from `now` to `until`, unless it's held at `now`. Returns the oil that arrived.
pub fn Job.run(edit self, edit plant: Plant, now: Ms, until: Ms) -> Inflow {
  proved require @plan.fits(plant) and now <= until and @is_true_to_history(now)
  claim @plan == old @plan and @goal == old @goal and plant.can_follow(old plant, now)
  claim @is_true_to_history(until) and @history_follows(old self, now)

  // **Conservation.**
  claim liters_in(result.parcels) == @sent.total - old @sent.total
  claim every grade: Int {
    plant.amount(grade) + @net_export(grade)
      == (old plant).amount(grade) + (old self).net_export(grade)
  }

  // **One at a time.** It touches only its own pipes and tanks, and those only by pumping.
  claim if @sent.total == old @sent.total { plant == old plant }
  claim every equipment: Equipment {
    @plan.uses(equipment) or is_unchanged(equipment, plant, old plant)
  }

  // **Holds.** Nothing moves past a closed valve, before the start or from a settling tank.
  claim if old @end is not none or (old self).hold(old plant, now) is not none {
    self == old self and plant == old plant
  }

  // **Settling.** A tank that it fills has to rest from the time of the last liter.
  claim plant.keeps_unsettled_oil(old plant, until)
  claim if @plan.destination is :tank(id) and @sent.total > old @sent.total {
    @history.last_liter_at == now + (old @pump).ms_for(@sent.total - old @sent.total)
      and plant.tanks[id].settled_at >= @history.last_liter_at + plant.tanks[id].settling_ms
  }

  // **Order.** New oil joins the stream at the back, so what was in the line is delivered first.
  claim @receipt.row() == (old @receipt).row() + row_of(result.parcels)
  claim @stream(plant)
    == (old self).stream(old plant) + (old self).supply(old plant)[..@sent.total - old @sent.total]
  claim if (old self).begins_with_line(old plant) { @begins_with_line(plant) }
  claim if @has_started() and not (old self).has_started() {
    @history.line == row_along(old plant.pipes, @plan.legs)
  }

  // **Limits.** It pumps at its full rate until it meets a reason to end, and then gives that one.
  claim 0 <= @sent.total - old @sent.total <= (old @pump).flow(until - now)
  claim if old @end is none and (old self).hold(old plant, now) is none {
    match @end {
      some(end) => @has_met(end.reason, plant) and now <= end.at_ms <= until
      none => @sent.total == old @sent.total + (old @pump).flow(until - now)
        and every reason: Ending { not @has_met(reason, plant) }
    }
  }

  // **Events.** It starts and ends just when `next_event` says.
  claim if old @end is none and (old self).is_steady(old plant, now, until) {
    @has_run(old self, old plant, now, until)
  }

  claim if @end is none and not (old self).changes_by(old plant, now, until) {
    not @changes_by(plant, until, until)
  }

  no_oil = Inflow { parcels: [], pump: @pump, start: now }
  if @end is not none or @hold(plant, now) is not none { return no_oil }

  (most, reason) = @next_stop(plant)
  liters = @pump.liters_after(until - now, most)
  last_liter_at = now + @pump.ms_for(liters)
  @history = proof_only(
    History {
      started_at: if @has_started() { @history.started_at } else { now },
      pumped_ms: @history.pumped_ms + until - now,
      last_liter_at: if liters > 0 { last_liter_at } else { @history.last_liter_at },
      line: if @has_started() { @history.line } else { row_along(plant.pipes, @plan.legs) },
    }
  )

  // All that it has sent still fits between its start and its last liter.
  proof @pump.keeps_to_its_rate(
    @sent.total,
    old @history.pumped_ms,
    liters,
    last_liter_at - now,
    last_liter_at - @history.started_at,
  )

  inflow = if liters > 0 { @move(edit plant, liters, now, last_liter_at) } else { no_oil }
  @pump.run(until - now)
  if liters == most { @end = End { reason, at_ms: last_liter_at } }
  inflow
}

// It pumped at its full rate all the way from `now` to `until`, and can only have ended then. Or
// else it was held for all of that time.
pub spec fn Job.has_run(self, earlier: Job, plant: Plant, now: Int, until: Int) -> Bool {
  flow = earlier.pump.flow(until - now)
  if not earlier.may_pump(plant, now) {
    self == earlier and (until == now or not earlier.may_pump(plant, until - 1))
  } else if earlier.runs_out(plant, flow) {
    @end is some(end) and end.at_ms == until
  } else {
    @end is none and @sent.total == earlier.sent.total + flow
  }
}

// Says what the time from `since` on may do to an order's history. The past stays as it was.
pub spec fn Job.history_follows(self, earlier: Job, since: Int) -> Bool {
  (if earlier.has_started() {
    @has_started()
      and @history.started_at == earlier.history.started_at
      and @history.line == earlier.history.line
  } else {
    not @has_started() or @history.started_at >= since
  })
    and if @sent.total > earlier.sent.total {
      @history.last_liter_at > since
    } else {
      @history.last_liter_at == earlier.history.last_liter_at
    }
}

// Ends it now, wherever it has got to.
pub fn Job.call_off(edit self, reason: Ending, now: Ms) {
  claim self == Job { ..old self, end: End { reason, at_ms: now } }

  @end = End { reason, at_ms: now }
}

// Lets a stage move no more than its cargo has left.
pub fn Job.limit_to(edit self, liters_left: Liters) {
  proved require @plan.stage_of is not none and @end is none
  claim @has_stood_still(old self) and @end is none
  claim @goal == min(@plan.liters, @sent.total + liters_left)

  @goal = min(@plan.liters, @sent.total + liters_left)
}

// It's as it was, except that its cargo may have changed its goal, or ended it.
pub spec fn Job.has_stood_still(self, earlier: Job) -> Bool {
  if earlier.plan.stage_of is none or earlier.end is not none { return self == earlier }

  @plan == earlier.plan
    and @pump == earlier.pump
    and @aboard == earlier.aboard
    and @sent == earlier.sent
    and @receipt == earlier.receipt
    and @history == earlier.history
}

// It has stood still, and if it has ended meanwhile, that's because it wasn't needed.
pub spec fn Job.has_only_waited(self, earlier: Job) -> Bool {
  @has_stood_still(earlier) and (@end == earlier.end or @end?.reason == :not_needed)
}

spec fn Job.has_met(self, reason: Ending, plant: Plant) -> Bool {
  match reason {
    :canceled | :not_needed => false
    :complete => @sent.total == @goal
    :source_at_low_limit => @plan.source is :tank(id)
      and plant.tanks.get(id) is some(tank)
      and tank.level() <= tank.low_limit
    :destination_at_high_limit => @plan.destination is :tank(id)
      and plant.tanks.get(id) is some(tank)
      and tank.level() == tank.high_limit
  }
}

fn Job.move(edit self, edit plant: Plant, liters: Liters, now: Ms, last_liter_at: Ms) -> Inflow {
  proved require @plan.fits(plant) and @is_route_open(plant)
  proved require 0 < liters <= @next_stop(plant).0 and now <= last_liter_at
  claim @stream(plant) == (old self).stream(old plant) + (old self).supply(old plant)[..liters]
  claim @receipt.row() == (old @receipt).row() + row_of(result.parcels)
    and liters_in(result.parcels) == liters

  parcel = match @plan.source {
    :tank(id) => plant.draw(id, liters)
    :ship(_) => @aboard.cut(liters)
  }

  @sent.add(parcel.makeup())
  inflow = Inflow { parcels: plant.push(@plan.legs, parcel), pump: @pump, start: now }
  makeup = @receipt.record(inflow)
  if @plan.destination is :tank(id) { plant.fill(id, makeup, last_liter_at) }
  inflow
}

// What becomes of an order depends on no pipes or tanks but its own.
pub proof fn Job.ignores_the_rest(self, plant: Plant, earlier: Plant, now: Int, until: Int) {
  require every equipment: Equipment {
    if @plan.uses(equipment) { is_unchanged(equipment, plant, earlier) }
  }

  claim @changes_by(plant, now, until) == @changes_by(earlier, now, until)
  claim @is_steady(plant, now, until) == @is_steady(earlier, now, until)
  claim every later: Job {
    later.has_run(self, plant, now, until) == later.has_run(self, earlier, now, until)
  }

  prove every leg in @plan.legs { is_unchanged(:pipe(leg.pipe), plant, earlier) }
  prove if @plan.source is :tank(id) { is_unchanged(:tank(id), plant, earlier) }
  prove if @plan.destination is :tank(id) { is_unchanged(:tank(id), plant, earlier) }
}
