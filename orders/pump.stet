// Turns time into whole liters, at a steady rate.

import /oil/units { Liters, LitersPerHour, Ms, max_liters }

const ms_per_hour = 3_600_000

// The part of a liter that's been pumped but not yet counted, in parts of `ms_per_hour`. Keeping
// it is what lets many short ticks move as much as one long one.
type Carry = Int where 0 <= it < ms_per_hour

pub type Pump { pub readonly rate: LitersPerHour, carry: Carry }

pub fn Pump.new(rate: LitersPerHour) -> Pump { Pump { rate, carry: 0 } }

// How many more whole liters it would have moved after this long, if nothing stopped it.
pub spec fn Pump.flow(self, ms: Int) -> Int { (@carry + @rate * ms) / ms_per_hour }

// How many more whole liters it moves in this long, if it stops at `limit`.
pub fn Pump.liters_after(self, ms: Ms, limit: Liters) -> Liters {
  claim result == min(@flow(ms), limit)

  Int(min((i128(@rate) * ms + @carry) / ms_per_hour, i128(limit)))
}

// The shortest time in which it moves this many more liters.
pub fn Pump.ms_for(self, liters: Liters) -> Int {
  claim 0 <= result <= max_liters * ms_per_hour
  claim every ms: Ms { (@flow(ms) >= liters) == (ms >= result) }

  if liters == 0 { 0 } else { (liters * ms_per_hour - @carry).ceil_div(@rate) }
}

pub fn Pump.run(edit self, ms: Ms) {
  // No fraction of a liter is lost between ticks.
  claim every later: Ms {
    (old self).flow(ms) + @flow(later) == (old self).flow(ms + later)
  }

  @carry = Int((i128(@rate) * ms + @carry) % ms_per_hour)
}
