// Some evenly mixed oil, which can be cut anywhere into whole liters of each grade.
//
// If each cut were rounded by itself, many small ticks would give another makeup than one long
// tick, and a trace of one grade might never leave its tank. So a blend's liters have one fixed
// sequence, with each grade spread evenly along it, and a parcel is a range of that sequence.
// Filling a tank makes a new blend, so its rounding starts again.

part rounding

import ./makeup { Makeup, is_change_of_grade }
import ./units { Liters }

pub type Parcel {
  pub readonly blend: Makeup,
  from: Liters,
  to: Liters,
  // It's being pumped back, so the end at `to` leads.
  is_reversed: Bool = false,
} where from <= to <= blend.total

// Of a blend's first `count` liters, how many are of `grade` or a later one.
spec fn from_grade_on(blend: [Liters], count: Int, grade: Int) -> Int {
  if grade <= 0 { return count }
  if grade > blend.size { return 0 }
  scaled(from_grade_on(blend, count, grade - 1), blend[grade..].sum(), blend[grade - 1..].sum())
}

spec fn scaled(count: Int, part: Int, whole: Int) -> Int {
  if whole <= 0 { 0 } else { count * part / whole }
}

// Of a blend's first `count` liters, how many are of `grade`.
spec fn among_first(blend: [Liters], count: Int, grade: Int) -> Int {
  if not 0 <= grade < blend.size { return 0 }
  from_grade_on(blend, count, grade) - from_grade_on(blend, count, grade + 1)
}

// How many liters of a grade the parcel holds.
pub spec fn Parcel.amount(self, grade: Int) -> Int {
  among_first(@blend.by_grade, @to, grade) - among_first(@blend.by_grade, @from, grade)
}

// One liter, named by its blend and its place in that blend's sequence, which decide its grade.
pub spec data Liter { blend: Makeup, at: Int }

// This is 1 for the liter's own grade, and 0 for the others.
pub spec fn Liter.amount(self, grade: Int) -> Int {
  among_first(@blend.by_grade, @at + 1, grade) - among_first(@blend.by_grade, @at, grade)
}

pub spec fn amount_in_row(row: [Liter], grade: Int) -> Int { row.sum(liter => liter.amount(grade)) }

// The parcel's liters one by one, in the order that they're cut off.
pub spec fn Parcel.row(self) -> [Liter] {
  claim result.size == @liters()

  row = row_between(@blend, @from, @to)
  if @is_reversed { row.reversed() } else { row }
}

spec fn row_between(blend: Makeup, from: Int, to: Int) -> [Liter] {
  decreases to - from
  claim result.size == max(to - from, 0)
  claim every at, liter in result { liter == Liter { blend, at: from + at } }

  if to <= from {
    []
  } else {
    row_between(blend, from, to - 1) + [Liter { blend, at: to - 1 }]
  }
}

pub fn Parcel.new(take blend: Makeup) -> Parcel {
  claim result.liters() == blend.total
  claim every grade: Int { result.amount(grade) == blend.of(grade) }

  proof ends_of_sequence(blend.by_grade, blend.by_grade.size)
  Parcel { from: 0, to: blend.total, blend }
}

pub fn Parcel.liters(self) -> Liters { @to - @from }

pub fn Parcel.makeup(self) -> Makeup {
  claim result.total == @liters()
  claim every grade: Int { result.of(grade) == @amount(grade) }

  // Each grade takes its share of the sequence, and the later ones divide what it leaves.
  var makeup = Makeup.empty(), from = @from, to = @to, whole = @blend.total
  for grade, liters in @blend.by_grade {
    invariant whole == @blend.by_grade[grade..].sum() and from <= to <= whole
    invariant from == from_grade_on(@blend.by_grade, @from, grade)
    invariant to == from_grade_on(@blend.by_grade, @to, grade)
    invariant every each: Int {
      makeup.of(each) == if each < grade { @amount(each) } else { 0 }
    }

    rest = whole - liters
    (rest_from, rest_to) = scale_range(from, to, rest, whole)
    makeup.add_grade(grade, (to - from) - (rest_to - rest_from))
    (from, to, whole) = (rest_from, rest_to, rest)
  }

  makeup
}

// Shrinks a range of a sequence of `whole` liters, to where it lies in a sequence of `part` liters.
fn scale_range(from: Liters, to: Liters, part: Liters, whole: Liters) -> (Liters, Liters) {
  require from <= to <= whole and part <= whole
  claim result.0 == scaled(from, part, whole) and result.1 == scaled(to, part, whole)
  claim result.0 <= result.1 <= part and result.1 - result.0 <= to - from

  if part == whole { return (from, to) }  // Most blends lack most grades.
  (Int(i128(from) * part / whole), Int(i128(to) * part / whole))
}

// Makes its other end the leading one.
pub fn Parcel.reverse(edit self) {
  claim @row() == (old self).row().reversed() and @liters() == (old self).liters()
  claim every grade: Int { @amount(grade) == (old self).amount(grade) }

  @is_reversed = not @is_reversed
}

// Removes and returns the parcel's leading liters.
pub fn Parcel.cut(edit self, liters: Liters) -> Parcel {
  require liters <= @liters()
  claim result.liters() == liters and @liters() == (old self).liters() - liters
  claim every grade: Int {
    result.amount(grade) + @amount(grade) == (old self).amount(grade)
  }

  claim every grade: Int { result.amount(grade) >= 0 and @amount(grade) >= 0 }
  claim result.row() + @row() == (old self).row()

  var front = self
  if @is_reversed {
    @to -= liters
    front.from = @to
  } else {
    @from += liters
    front.to = @from
  }

  // Neither side has less than none of a grade, since each has a makeup.
  prove every grade: Int { front.amount(grade) == front.makeup().of(grade) }
  prove every grade: Int { @amount(grade) == @makeup().of(grade) }
  front
}

// Undoes a cut, if `next` is the oil that followed this parcel. Returns whether it was.
pub fn Parcel.rejoin(edit self, next: Parcel) -> Bool {
  claim @liters() == (old self).liters() + if result { next.liters() } else { 0 }
  claim every grade: Int {
    @amount(grade) == (old self).amount(grade) + if result { next.amount(grade) } else { 0 }
  }

  claim @row() == if result { (old self).row() + next.row() } else { (old self).row() }

  is_adjacent = if @is_reversed { @from == next.to } else { @to == next.from }
  if not is_adjacent or @is_reversed != next.is_reversed or @blend != next.blend { return false }
  if @is_reversed { @from = next.from } else { @to = next.to }
  true
}

// An empty range holds nothing, and the whole sequence holds the whole blend.
proof fn ends_of_sequence(blend: [Liters], last: Int) {
  require 0 <= last <= blend.size
  claim every grade in 0..=last {
    from_grade_on(blend, 0, grade) == 0
      and from_grade_on(blend, blend.sum(), grade) == blend[grade..].sum()
  }

  if last > 0 { ends_of_sequence(blend, last - 1) }
}

pub proof fn Parcel.row_adds_up(self, grade: Int) {
  claim amount_in_row(@row(), grade) == @amount(grade)

  range_adds_up(@blend, @from, @to, grade)
}

proof fn range_adds_up(blend: Makeup, from: Int, to: Int, grade: Int) {
  require from <= to
  decreases to - from
  claim amount_in_row(row_between(blend, from, to), grade)
    == among_first(blend.by_grade, to, grade) - among_first(blend.by_grade, from, grade)

  if from < to { range_adds_up(blend, from, to - 1, grade) }
}
