// Parcels that lie one behind another, with the leading one first.

import ./makeup { Makeup }
import ./parcel { Liter, Parcel, amount_in_row }
import ./stretch { one_blend_stays_together, stretches_of }
import ./units { Liters, max_liters }

pub spec fn liters_in(batch: [Parcel]) -> Int { batch.sum(parcel => parcel.liters()) }

pub spec fn amount_in(batch: [Parcel], grade: Int) -> Int {
  batch.sum(parcel => parcel.amount(grade))
}

// A batch's liters one by one, with the leading one first.
pub spec fn row_of(batch: [Parcel]) -> [Liter] {
  claim result.size == liters_in(batch)

  last = batch.last() else return []
  row_of(batch[..batch.size - 1]) + last.row()
}

// Puts more oil behind a batch. A parcel that a tick cut in two becomes one again, so the number of
// parcels doesn't grow with the number of ticks.
pub fn append(edit batch: List<Parcel>, take more: List<Parcel>) {
  claim liters_in(batch) == liters_in(old batch) + liters_in(more)
  claim every grade: Int {
    amount_in(batch, grade) == amount_in(old batch, grade) + amount_in(more, grade)
  }

  claim row_of(batch) == row_of(old batch) + row_of(more)

  for parcel in take more { append_one(edit batch, parcel) }
}

fn append_one(edit batch: List<Parcel>, take parcel: Parcel) {
  claim liters_in(batch) == liters_in(old batch) + parcel.liters()
  claim every grade: Int {
    amount_in(batch, grade) == amount_in(old batch, grade) + parcel.amount(grade)
  }

  claim row_of(batch) == row_of(old batch) + parcel.row()

  if parcel.liters() == 0 { return }
  if batch.is_empty() or not batch[batch.size - 1].rejoin(parcel) { batch.push(parcel) }
}

// Removes and returns a batch's leading liters.
pub fn cut(edit batch: List<Parcel>, liters: Liters) -> List<Parcel> {
  proved require liters <= liters_in(batch)
  claim liters_in(result) == liters and liters_in(batch) == liters_in(old batch) - liters
  claim every grade: Int {
    amount_in(result, grade) + amount_in(batch, grade) == amount_in(old batch, grade)
  }

  claim row_of(result) + row_of(batch) == row_of(old batch)

  var whole_parcels: Size = 0, left = liters
  while whole_parcels < batch.size and batch[whole_parcels].liters() <= left {
    invariant whole_parcels <= batch.size and liters_in(batch[..whole_parcels]) + left == liters

    left -= batch[whole_parcels].liters()
    whole_parcels += 1
  }

  var front = remove_leading(edit batch, whole_parcels)
  prove front + batch == old batch
  proof rows_join(front, batch)
  if left > 0 {
    spec uncut = batch
    front.push(batch[0].cut(left))
    proof row_from_front(uncut)
    proof row_from_front(batch)
  }

  front
}

// A list keeps its room when it's shortened, so a pipe would keep room for the most parcels that
// ever passed through it at once. What stays gets a new list if its size falls below a power of
// two. A new one at every cut would slow a crowded pipe's ticks.
fn remove_leading(edit batch: List<Parcel>, count: Size) -> List<Parcel> {
  proved require count <= batch.size
  claim result == (old batch)[..count] and batch == (old batch)[count..]

  if (batch.size - count).bit_width() < batch.size.bit_width() {
    rest = batch.split_off(count)
    return replace(edit batch, rest)
  }

  front = copy batch[..count]
  batch.remove_range(0, count)
  front
}

// Makes a batch's other end the leading one.
pub fn turn_around(edit batch: List<Parcel>) {
  claim row_of(batch) == row_of(old batch).reversed() and liters_in(batch) == liters_in(old batch)
  claim every grade: Int { amount_in(batch, grade) == amount_in(old batch, grade) }

  batch.reverse()
  for edit parcel in batch { parcel.reverse() }
  proof rows_reverse(old batch, batch)
}

// Returns the makeup of each stretch of a batch, from one change of grade to the next.
pub fn stretches(batch: [Parcel]) -> List<Makeup> {
  proved require liters_in(batch) <= max_liters
  claim result.sum(makeup => makeup.total) == liters_in(batch)
  claim every grade: Int {
    result.sum(makeup => makeup.of(grade)) == amount_in(batch, grade)
  }

  claim are_makeups_of(result, stretches_of(row_of(batch)))

  // `first` is the parcel that began the last stretch.
  var found = List<Makeup>(), first: Size = 0
  for at, parcel in batch {
    invariant are_makeups_of(found, stretches_of(row_of(batch[..at])))
    invariant if stretches_of(row_of(batch[..at])).last() is some(last) {
      first < at and last[0].blend == batch[first].blend
    }

    if parcel.liters() == 0 { continue }
    proof one_blend_stays_together(row_of(batch[..at]), parcel.row())
    prove every grade: Int { amount_in_row(parcel.row(), grade) == parcel.amount(grade) } by {
      parcel.row_adds_up(grade)
    }

    if not found.is_empty() and batch[first].blend.is_same_grade(parcel.blend) {
      found[found.size - 1].add(parcel.makeup())
    } else {
      found.push(parcel.makeup())
      first = at
    }
  }

  found
}

spec fn are_makeups_of(makeups: [Makeup], rows: [List<Liter>]) -> Bool {
  makeups.size == rows.size and every at, makeup in makeups {
    every grade: Int { makeup.of(grade) == amount_in_row(rows[at], grade) }
  }
}

proof fn rows_join(front: [Parcel], back: [Parcel]) {
  claim row_of(front + back) == row_of(front) + row_of(back)

  if not back.is_empty() { rows_join(front, back[..back.size - 1]) }
}

proof fn rows_reverse(batch: [Parcel], turned: [Parcel]) {
  require turned.size == batch.size
    and every at, parcel in turned { parcel.row() == batch[batch.size - 1 - at].row().reversed() }
  claim row_of(turned) == row_of(batch).reversed()

  if not batch.is_empty() {
    rows_reverse(batch[..batch.size - 1], turned[1..])
    row_from_front(turned)
  }
}

proof fn row_from_front(batch: [Parcel]) {
  require not batch.is_empty()
  claim row_of(batch) == batch[0].row() + row_of(batch[1..])
}
