// Turns time into whole liters, at a steady rate.

import /oil/units { Liters, LitersPerHour, Ms, max_liters }

pub const ms_per_hour = 3_600_000

// The part of a liter that's been pumped but not yet counted, in parts of `ms_per_hour`. Keeping
// it is what lets many short ticks move as much as one long one.
type Carry = Int where 0 <= it < ms_per_hour

pub type Pump { pub readonly rate: LitersPerHour, carry: Carry }

pub fn Pump.new(rate: LitersPerHour) -> Pump { Pump { rate, carry: 0 } }

// How many more whole liters it would have moved after this long, if nothing stopped it.
pub spec fn Pump.flow(self, ms: Int) -> Int { (@carry + @rate * ms) / ms_per_hour }

// It has moved exactly these liters in this long, apart from the part of a liter that it carries.
pub spec fn Pump.has_moved(self, liters: Int, ms: Int) -> Bool {
  liters * ms_per_hour + @carry == @rate * ms
}

// How many more whole liters it moves in this long, if it stops at `limit`.
pub fn Pump.liters_after(self, ms: Ms, limit: Liters) -> Liters {
  claim result == min(@flow(ms), limit)

  Int(min((i128(@rate) * ms + @carry) / ms_per_hour, i128(limit)))
}

// The shortest time in which it moves this many more liters.
pub fn Pump.ms_for(self, liters: Liters) -> Int {
  claim 0 <= result <= max_liters * ms_per_hour
  claim every ms: Ms { (@flow(ms) >= liters) == (ms >= result) }

  if liters == 0 { 0 } else { (liters * ms_per_hour - @carry).ceil_div(@rate) }
}

pub fn Pump.run(edit self, ms: Ms) {
  // No fraction of a liter is lost between ticks.
  claim every later: Ms {
    (old self).flow(ms) + @flow(later) == (old self).flow(ms + later)
  }

  claim @rate == old @rate
  claim every moved: Int, ran_ms: Int {
    if (old self).has_moved(moved, ran_ms) { @has_moved(moved + (old self).flow(ms), ran_ms + ms) }
  }

  @carry = Int((i128(@rate) * ms + @carry) % ms_per_hour)
}

// The liters that it has moved by some later time never took less than its rate allows.
pub proof fn Pump.keeps_to_its_rate(
  self,
  moved: Int,
  ran_ms: Int,
  more: Int,
  later_ms: Int,
  elapsed_ms: Int,
) {
  require @has_moved(moved, ran_ms)
    and 0 <= later_ms
    and 0 <= more <= @flow(later_ms)
    and ran_ms + later_ms <= elapsed_ms
  claim (moved + more) * ms_per_hour <= @rate * elapsed_ms
}
