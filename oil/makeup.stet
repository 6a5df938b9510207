// How many whole liters of each grade some oil holds.

import ./units { Liters, max_liters }

// Grades are numbered from 0. There's none of any grade past the end of the list.
pub type Makeup { pub readonly by_grade: List<Liters>, pub readonly total: Liters }
  claim @total == @by_grade.sum()

pub fn Makeup.empty() -> Makeup {
  claim result.total == 0 and every grade: Int { result.of(grade) == 0 }

  Makeup { by_grade: [], total: 0 }
}

// Returns none if an amount is negative, or the total is too large.
pub fn Makeup.from(amounts: [Int]) -> Makeup? {
  claim (result is not none) == (amounts.all(amount => amount >= 0) and amounts.sum() <= max_liters)
  claim if result is some(makeup) { makeup.by_grade == amounts }

  var by_grade = List<Liters>(), total: Liters = 0
  for amount in amounts {
    if not 0 <= amount <= max_liters - total { return none }
    by_grade.push(amount)
    total += amount
  }

  Makeup { by_grade, total }
}

// A caller's list has an amount for each of the terminal's grades, and for no others.
pub spec fn is_makeup(amounts: [Int], grade_count: Int) -> Bool {
  amounts.size == grade_count and every amount in amounts { amount >= 0 }
}

pub fn Makeup.of(self, grade: Int) -> Liters { @by_grade.get(grade) else 0 }

pub fn Makeup.add_grade(edit self, grade: Size, liters: Liters) {
  require @total + liters <= max_liters
  claim @total == old @total + liters
  claim every other: Int {
    @of(other) == (old self).of(other) + if other == grade { liters } else { 0 }
  }

  @by_grade.grow_to(grade + 1, 0)
  @by_grade[grade] += liters
  @total += liters
}

pub fn Makeup.add(edit self, other: Makeup) {
  require @total + other.total <= max_liters
  claim @total == old @total + other.total
  claim every grade: Int { @of(grade) == (old self).of(grade) + other.of(grade) }

  for grade, liters in other.by_grade {
    invariant @total == old @total + other.by_grade[..grade].sum()

    @add_grade(grade, liters)
  }
}

// Returns the amounts as a caller sees them, with an entry for each of the terminal's grades.
pub fn Makeup.list(self, grade_count: Size) -> List<Int> {
  claim result.size == grade_count and every grade, liters in result { liters == @of(grade) }

  List.filled_by(grade_count, grade => Int(@of(grade)))
}

// Some grade's share of one blend differs from its share of the other by 1 part in 10,000 or more.
pub spec fn is_change_of_grade(a: Makeup, b: Makeup) -> Bool {
  any grade in 0..max(a.by_grade.size, b.by_grade.size) {
    (a.of(grade) * b.total - b.of(grade) * a.total).abs() * 10_000 >= a.total * b.total
  }
}

// Whether two blends are too alike to report a change between them. A blend can be like two others
// that aren't like each other, so compare it with the one that began its stretch.
pub fn Makeup.is_same_grade(self, other: Makeup) -> Bool {
  claim result == not is_change_of_grade(self, other)

  // Both shares are put over this denominator, so that nothing is rounded.
  whole = i128(@total) * other.total
  for grade in 0..max(@by_grade.size, other.by_grade.size) {
    difference = i128(@of(grade)) * other.total - i128(other.of(grade)) * @total
    if difference.abs() * 10_000 >= whole { return false }
  }

  true
}
