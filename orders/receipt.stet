// The record of what an order or a whole cargo has delivered, and of when the grade changed.

import /oil/batch { amount_in, liters_in, row_of }
import /oil/makeup { Makeup }
import /oil/parcel { Liter, Parcel, amount_in_row }
import /oil/stretch { one_blend_stays_together, stretches_of }
import /oil/units { Liters, Ms, max_liters }
import ./pump { Pump }

// The oil that arrived in one run of a pump. It's timed by the pump as that was at `start`.
pub data Inflow { parcels: List<Parcel>, pump: Pump, start: Ms }

// Oil that arrived with no change of grade.
pub type Stretch {
  // When its first liter arrived.
  pub readonly at_ms: Int,
  pub readonly makeup: Makeup,
  // The blend that it began with. Grades are compared by this, since `makeup` is rounded to whole
  // liters, and would follow a slow drift.
  blend: Makeup,
  // Its liters, in the order that they arrived.
  pub readonly row: ProofOnly<List<Liter>>,
}
  claim @row.size == @makeup.total
  claim @row.first()?.blend == @blend
  claim every grade: Int { @makeup.of(grade) == amount_in_row(@row, grade) }

fn Stretch.new(parcel: Parcel, at_ms: Int) -> Stretch {
  proved require parcel.liters() > 0
  claim result.row == parcel.row() and result.at_ms == at_ms
  claim every grade: Int { result.makeup.of(grade) == parcel.amount(grade) }

  prove every grade: Int { amount_in_row(parcel.row(), grade) == parcel.amount(grade) } by {
    parcel.row_adds_up(grade)
  }

  Stretch { at_ms, makeup: parcel.makeup(), blend: parcel.blend, row: proof_only(parcel.row()) }
}

fn Stretch.extend(edit self, next: Stretch) {
  proved require @makeup.total + next.makeup.total <= max_liters
  claim @row == old @row + next.row and @at_ms == old @at_ms
  claim every grade: Int {
    @makeup.of(grade) == (old @makeup).of(grade) + next.makeup.of(grade)
  }

  @makeup.add(next.makeup)
  @row = proof_only(@row + next.row)
}

// The liters of some stretches, in the order that they arrived.
pub spec fn row_through(stretches: [Stretch]) -> [Liter] {
  last = stretches.last() else return []
  row_through(stretches[..stretches.size - 1]) + last.row
}

pub type Receipt { pub readonly makeup: Makeup, pub readonly stretches: List<Stretch> }
  claim @makeup.total == @stretches.sum(stretch => stretch.makeup.total)
  claim every grade: Int {
    @makeup.of(grade) == @stretches.sum(stretch => stretch.makeup.of(grade))
  }
  // **Changes of grade.**
  claim @stretches.map(stretch => stretch.row) == stretches_of(row_through(@stretches))

pub fn Receipt.new() -> Receipt {
  claim result.makeup.total == 0 and result.row().is_empty()

  Receipt { makeup: Makeup.empty(), stretches: [] }
}

pub spec fn Receipt.row(self) -> [Liter] { row_through(@stretches) }

pub proof fn Receipt.row_adds_up(self, grade: Int) {
  claim @row().size == @makeup.total and amount_in_row(@row(), grade) == @makeup.of(grade)

  stretches_add_up(@stretches, grade)
}

proof fn stretches_add_up(stretches: [Stretch], grade: Int) {
  claim row_through(stretches).size == stretches.sum(stretch => stretch.makeup.total)
  claim amount_in_row(row_through(stretches), grade)
    == stretches.sum(stretch => stretch.makeup.of(grade))

  if not stretches.is_empty() { stretches_add_up(stretches[..stretches.size - 1], grade) }
}

// Records more oil, and returns its makeup.
pub fn Receipt.record(edit self, inflow: Inflow) -> Makeup {
  proved require @makeup.total + liters_in(inflow.parcels) <= max_liters
  claim result.total == liters_in(inflow.parcels)
    and @makeup.total == old @makeup.total + result.total
  claim every grade: Int { result.of(grade) == amount_in(inflow.parcels, grade) }
  claim every grade: Int {
    @makeup.of(grade) == (old @makeup).of(grade) + result.of(grade)
  }

  claim @row() == (old self).row() + row_of(inflow.parcels)

  var so_far = Makeup.empty()
  for at, parcel in inflow.parcels {
    invariant so_far.total == liters_in(inflow.parcels[..at])
      and @makeup.total == old @makeup.total + so_far.total

    if parcel.liters() == 0 { continue }
    next = Stretch.new(parcel, inflow.start + inflow.pump.ms_for(so_far.total + 1))
    so_far.add(next.makeup)
    @add(next)
  }

  so_far
}

fn Receipt.add(edit self, take next: Stretch) {
  proved require next.blend.total > 0 and every liter in next.row { liter.blend == next.blend }
  proved require @makeup.total + next.makeup.total <= max_liters
  claim @makeup.total == old @makeup.total + next.makeup.total
  claim every grade: Int {
    @makeup.of(grade) == (old @makeup).of(grade) + next.makeup.of(grade)
  }

  claim @row() == (old self).row() + next.row

  proof one_blend_stays_together(@row(), next.row)
  @makeup.add(next.makeup)
  if edit @stretches.last() is some(last) and last.blend.is_same_grade(next.blend) {
    last.extend(next)
  } else {
    @stretches.push(next)
  }
}
