// Proves how far cutting a blend into whole liters can move its shares.

part of parcel

// **Rounding.** A cut of 10,000 liters for each grade in its blend is never a change of grade from
// that blend, even when it's all that a tank holds, and so becomes a blend of its own.
pub proof fn Parcel.keeps_its_grade(self, rounded: Makeup) {
  require @liters() > 0 and @liters() >= 10_000 * grades_in(@blend.by_grade)
  require rounded.total == @liters() and every grade: Int { rounded.of(grade) == @amount(grade) }
  claim not is_change_of_grade(rounded, @blend) and not is_change_of_grade(@blend, rounded)

  prove every grade in 0..max(rounded.by_grade.size, @blend.by_grade.size) {
    (rounded.of(grade) * @blend.total - @blend.of(grade) * rounded.total).abs() * 10_000
      < rounded.total * @blend.total
  } by {
    if grade < @blend.by_grade.size { cut_is_close(@blend.by_grade, @from, @to, grade) }
  }
}

spec fn grades_in(blend: [Liters]) -> Int { blend.count(liters => liters > 0) }

// A cut's share of a grade is off by under a liter for each grade in the blend.
proof fn cut_is_close(blend: [Liters], from: Int, to: Int, grade: Int) {
  require 0 <= from < to <= blend.sum() and 0 <= grade < blend.size
  claim (
    (among_first(blend, to, grade) - among_first(blend, from, grade)) * blend.sum()
      - blend[grade] * (to - from)
  ).abs() < grades_in(blend) * blend.sum()

  prove grades_in(blend) >= 1
  prove grades_in(blend[..grade + 1]) <= grades_in(blend)

  shortfall_is_small(blend, from, grade)
  shortfall_is_small(blend, to, grade)
  share_is_close(blend, from, grade)
  share_is_close(blend, to, grade)
}

// How far rounding leaves `from_grade_on` below its true share, in parts of the blend's total.
spec fn shortfall(blend: [Liters], count: Int, grade: Int) -> Int {
  if not 0 <= grade <= blend.size { return 0 }
  count * blend[grade..].sum() - from_grade_on(blend, count, grade) * blend.sum()
}

// Each earlier grade that the blend has adds at most a liter to the shortfall.
proof fn shortfall_is_small(blend: [Liters], count: Int, grade: Int) {
  require 0 <= count <= blend.sum() and blend.sum() > 0 and 0 <= grade <= blend.size
  claim 0 <= from_grade_on(blend, count, grade) <= blend[grade..].sum()
  claim 0 <= shortfall(blend, count, grade) <= grades_in(blend[..grade]) * blend.sum()

  if grade > 0 {
    shortfall_is_small(blend, count, grade - 1)
    scaling_is_close(
      count,
      blend.sum(),
      from_grade_on(blend, count, grade - 1),
      blend[grade..].sum(),
      blend[grade - 1..].sum(),
    )
  }
}

// A grade gets what it adds to the later ones' shortfall, which is under a liter.
proof fn share_is_close(blend: [Liters], count: Int, grade: Int) {
  require 0 <= count <= blend.sum() and blend.sum() > 0 and 0 <= grade < blend.size
  claim among_first(blend, count, grade) * blend.sum() - count * blend[grade]
    == shortfall(blend, count, grade + 1) - shortfall(blend, count, grade)
  claim 0 <= shortfall(blend, count, grade + 1) < shortfall(blend, count, grade) + blend.sum()
  claim if blend[grade] == 0 { among_first(blend, count, grade) == 0 }

  shortfall_is_small(blend, count, grade)
  scaling_is_close(
    count,
    blend.sum(),
    from_grade_on(blend, count, grade),
    blend[grade + 1..].sum(),
    blend[grade..].sum(),
  )
}

// Of the first `count` of `total` liters, `kept` stand for those that belong to `whole`. Scaling
// that down to `part` loses under a liter more.
proof fn scaling_is_close(count: Int, total: Int, kept: Int, part: Int, whole: Int) {
  require 0 <= count
    and 0 < total
    and 0 <= kept <= whole
    and 0 <= part <= whole
    and kept * total <= count * whole
  claim 0 <= scaled(kept, part, whole) <= part
  claim if part == whole { scaled(kept, part, whole) == kept }
  claim 0 <= count * part - scaled(kept, part, whole) * total < count * whole - kept * total + total

  if whole > 0 {
    spec next = scaled(kept, part, whole)
    spec short = count * whole - kept * total
    spec lost = kept * part - next * whole

    // The new shortfall is the old one scaled down, plus what this division drops.
    prove (count * part - next * total) * whole == short * part + lost * total
    prove 0 <= short * part <= short * whole
  }
}
