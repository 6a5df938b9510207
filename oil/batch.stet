// Parcels that lie one behind another, with the leading one first.

import ./makeup { Makeup }
import ./parcel { Parcel }
import ./units { Liters, max_liters }

pub spec fn liters_in(batch: [Parcel]) -> Int { batch.sum(parcel => parcel.liters()) }

pub spec fn amount_in(batch: [Parcel], grade: Int) -> Int {
  batch.sum(parcel => parcel.amount(grade))
}

// Puts more oil behind a batch. A parcel that a tick cut in two becomes one again, so the number of
// parcels doesn't grow with the number of ticks.
pub fn append(edit batch: List<Parcel>, more: [Parcel]) {
  claim liters_in(batch) == liters_in(old batch) + liters_in(more)
  claim every grade: Int {
    amount_in(batch, grade) == amount_in(old batch, grade) + amount_in(more, grade)
  }

  for parcel in more { append_one(edit batch, parcel) }
}

fn append_one(edit batch: List<Parcel>, parcel: Parcel) {
  claim liters_in(batch) == liters_in(old batch) + parcel.liters()
  claim every grade: Int {
    amount_in(batch, grade) == amount_in(old batch, grade) + parcel.amount(grade)
  }

  if parcel.liters() == 0 { return }
  if batch.is_empty() or not batch[batch.size - 1].rejoin(parcel) { batch.push(parcel) }
}

// Removes and returns a batch's leading liters.
pub fn cut(edit batch: List<Parcel>, liters: Liters) -> List<Parcel> {
  proved require liters <= liters_in(batch)
  claim liters_in(result) == liters and liters_in(batch) == liters_in(old batch) - liters
  claim every grade: Int {
    amount_in(result, grade) + amount_in(batch, grade) == amount_in(old batch, grade)
  }

  var whole_parcels: Size = 0, left = liters
  while whole_parcels < batch.size and batch[whole_parcels].liters() <= left {
    invariant whole_parcels <= batch.size and liters_in(batch[..whole_parcels]) + left == liters

    left -= batch[whole_parcels].liters()
    whole_parcels += 1
  }

  var front = copy batch[..whole_parcels]
  batch.remove_range(0, whole_parcels)
  if left > 0 { front.push(batch[0].cut(left)) }
  front
}

// Returns the makeup of each stretch of a batch, from one change of grade to the next.
pub fn stretches(batch: [Parcel]) -> List<Makeup> {
  proved require liters_in(batch) <= max_liters
  claim result.sum(makeup => makeup.total) == liters_in(batch)
  claim every grade: Int {
    result.sum(makeup => makeup.of(grade)) == amount_in(batch, grade)
  }

  var found = List<Makeup>()
  for at, parcel in batch {
    if at > 0 and batch[at - 1].blend.has_same_proportions(parcel.blend) {
      found[found.size - 1].add(parcel.makeup())
    } else {
      found.push(parcel.makeup())
    }
  }

  found
}
