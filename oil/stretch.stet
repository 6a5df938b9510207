// Says where the grade changes along a row of liters. Only claims use these. A row doesn't show how
// its oil was cut into parcels or ticks, so neither can matter.

import ./makeup { is_change_of_grade }
import ./parcel { Liter, Parcel }

// A liter begins a new stretch just if it's a change of grade from the first liter of the last one.
pub spec fn stretches_of(row: [Liter]) -> [List<Liter>] {
  claim every stretch in result { not stretch.is_empty() }

  liter = row.last() else return []
  followed_by(stretches_of(row[..row.size - 1]), [liter])
}

// Puts some liters of one blend behind some stretches.
spec fn followed_by(stretches: [List<Liter>], more: [Liter]) -> [List<Liter>] {
  if stretches.last() is some(last)
      and last.first() is some(first)
      and more.first() is some(next)
      and not is_change_of_grade(first.blend, next.blend) {
    stretches[..stretches.size - 1] + [last + more]
  } else {
    stretches + [more]
  }
}

// The grade never changes within one blend, so code can judge a whole parcel at once.
pub proof fn one_blend_stays_together(row: [Liter], more: [Liter]) {
  require not more.is_empty() and more[0].blend.total > 0
  require every liter in more { liter.blend == more[0].blend }
  claim stretches_of(row + more) == followed_by(stretches_of(row), more)

  if more.size > 1 { one_blend_stays_together(row, more[..more.size - 1]) }
}
