// A tank, which blends all that enters it, and then needs time to settle.

import /oil/makeup { Makeup, is_makeup }
import /oil/parcel { Parcel }
import /oil/units { Liters, Ms, max_liters, max_ms }

// A tank as the rehearsal begins.
pub data TankSetup {
  // Pumping out stops at this level, in liters. A tank may begin below it.
  low_limit: Int,
  // Pumping in stops at this level, in liters.
  high_limit: Int,
  // How long the tank has to rest after a filling, before it may supply a ship or a tank.
  settling_ms: Int,
  // How much longer it has to rest after a filling before the rehearsal, or 0 if it has settled.
  settling_left_ms: Int,
  // The liters of each grade that it holds.
  makeup: List<Int>,
}

pub spec fn TankSetup.is_valid(self, grade_count: Int) -> Bool {
  0 <= @low_limit <= @high_limit <= max_liters
    and 0 <= @settling_ms <= max_ms
    and 0 <= @settling_left_ms <= max_ms
    and is_makeup(@makeup, grade_count)
    and @makeup.sum() <= @high_limit
}

pub type TankProblem = limits_out_of_range | settling_out_of_range | bad_makeup | above_high_limit

pub type Tank {
  pub readonly low_limit: Liters,
  pub readonly high_limit: Liters,
  pub readonly settling_ms: Ms,
  pub readonly settled_at: Size,
  pub readonly oil: Parcel,
}
  // **High limit.**
  claim @oil.liters() <= @high_limit

pub fn Tank.new(setup: TankSetup, grade_count: Size) -> Tank fails TankProblem {
  claim succeeds == setup.is_valid(grade_count)
  claim if succeeds {
    result.is_built_from(setup) and result.settled_at == setup.settling_left_ms
  }

  claim if succeeds {
    every grade: Int { result.amount(grade) == (setup.makeup.get(grade) else 0) }
  }

  if not 0 <= setup.low_limit <= setup.high_limit <= max_liters { fail :limits_out_of_range }
  if not 0 <= setup.settling_ms <= max_ms { fail :settling_out_of_range }
  if not 0 <= setup.settling_left_ms <= max_ms { fail :settling_out_of_range }
  if setup.makeup.size != grade_count { fail :bad_makeup }
  makeup = Makeup.from(setup.makeup) else fail :bad_makeup
  if makeup.total > setup.high_limit { fail :above_high_limit }

  Tank {
    low_limit: setup.low_limit,
    high_limit: setup.high_limit,
    settling_ms: setup.settling_ms,
    settled_at: setup.settling_left_ms,
    oil: Parcel.new(makeup),
  }
}

pub spec fn Tank.is_built_from(self, setup: TankSetup) -> Bool {
  @low_limit == setup.low_limit
    and @high_limit == setup.high_limit
    and @settling_ms == setup.settling_ms
    and @settled_at >= setup.settling_left_ms
}

pub spec fn Tank.amount(self, grade: Int) -> Int { @oil.amount(grade) }

// Says what any amount of pumping from the time `since` may do to a tank.
pub spec fn Tank.can_follow(self, earlier: Tank, since: Int) -> Bool {
  @low_limit == earlier.low_limit
    and @high_limit == earlier.high_limit
    and @settling_ms == earlier.settling_ms
    and @settled_at >= earlier.settled_at
    // **Low limit.**
    and @oil.liters() >= min(earlier.oil.liters(), @low_limit)
    // **Settling.** A tank that has risen has to rest again.
    and (if @oil.liters() > earlier.oil.liters() { @settled_at >= since + @settling_ms })
}

pub fn Tank.level(self) -> Liters { @oil.liters() }

// How much can be pumped out before the low limit.
pub fn Tank.available(self) -> Liters { max(@level() - @low_limit, 0) }

// How much can be pumped in before the high limit.
pub fn Tank.room(self) -> Liters { @high_limit - @level() }

pub fn Tank.draw(edit self, liters: Liters) -> Parcel {
  proved require liters <= @available()
  claim result.liters() == liters and @level() == (old self).level() - liters
  claim every grade: Int {
    result.amount(grade) + @amount(grade) == (old self).amount(grade)
  }

  claim @settled_at == old @settled_at and every since: Int { @can_follow(old self, since) }
  claim result.row() + @oil.row() == (old @oil).row()

  @oil.cut(liters)
}

// Blends in some oil, whose last liter arrived at `filled_at`.
pub fn Tank.fill(edit self, incoming: Makeup, filled_at: Ms) {
  proved require 0 < incoming.total <= @room()
  claim @level() == (old self).level() + incoming.total
  claim every grade: Int {
    @amount(grade) == (old self).amount(grade) + incoming.of(grade)
  }

  claim @can_follow(old self, filled_at)
    and @settled_at == max(old @settled_at, filled_at + @settling_ms)

  var blend = @oil.makeup()
  blend.add(incoming)
  @oil = Parcel.new(blend)
  @settled_at = max(@settled_at, filled_at + @settling_ms)
}
