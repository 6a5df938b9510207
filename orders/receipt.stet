// The record of what an order has brought to its destination, and of when the grade changed.

import /oil/batch { amount_in, liters_in }
import /oil/makeup { Makeup }
import /oil/parcel { Parcel }
import /oil/units { Liters, Ms, max_liters }
import ./pump { Pump }

// Oil that arrived with no change of grade.
pub type Stretch {
  // When its first liter arrived.
  pub readonly at_ms: Int,
  pub readonly makeup: Makeup,
  // Grades are compared by this, since `makeup` is rounded to whole liters.
  blend: Makeup,
}

pub type Receipt { pub readonly makeup: Makeup, pub readonly stretches: List<Stretch> }
  claim @makeup.total == @stretches.sum(stretch => stretch.makeup.total)
  claim every grade: Int {
    @makeup.of(grade) == @stretches.sum(stretch => stretch.makeup.of(grade))
  }

pub fn Receipt.new() -> Receipt {
  claim result.makeup.total == 0

  Receipt { makeup: Makeup.empty(), stretches: [] }
}

// Records the oil that a pump delivers from `start` on, and returns its makeup.
pub fn Receipt.record(edit self, arrived: [Parcel], pump: Pump, start: Ms) -> Makeup {
  proved require @makeup.total + liters_in(arrived) <= max_liters
  claim result.total == liters_in(arrived) and @makeup.total == old @makeup.total + result.total
  claim every grade: Int { result.of(grade) == amount_in(arrived, grade) }
  claim every grade: Int {
    @makeup.of(grade) == (old @makeup).of(grade) + result.of(grade)
  }

  var so_far = Makeup.empty()
  for at, parcel in arrived {
    invariant so_far.total == liters_in(arrived[..at])
      and @makeup.total == old @makeup.total + so_far.total

    if parcel.liters() == 0 { continue }
    makeup = parcel.makeup()
    @add(Stretch { at_ms: start + pump.ms_for(so_far.total + 1), makeup, blend: parcel.blend })
    so_far.add(makeup)
  }

  so_far
}

fn Receipt.add(edit self, take next: Stretch) {
  proved require @makeup.total + next.makeup.total <= max_liters
  claim @makeup.total == old @makeup.total + next.makeup.total
  claim every grade: Int {
    @makeup.of(grade) == (old @makeup).of(grade) + next.makeup.of(grade)
  }

  @makeup.add(next.makeup)
  if edit @stretches.last() is some(last) and last.blend.has_same_proportions(next.blend) {
    last.makeup.add(next.makeup)
  } else {
    @stretches.push(next)
  }
}
