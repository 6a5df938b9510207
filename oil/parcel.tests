import /helpers { parcel_of }
import ./units { max_liters }

test "a cut has the blend's proportions" {
  var oil = parcel_of([600, 0, 300, 100])
  expect oil.cut(100).makeup().list(4) == [60, 0, 30, 10]
  expect oil.makeup().list(4) == [540, 0, 270, 90]
}

test "a trace of one grade comes out evenly, even a liter at a time" {
  var oil = parcel_of([990, 10]), drawn = Makeup.empty()
  for _ in 0..500 { drawn.add(oil.cut(1).makeup()) }
  expect drawn.list(2) == [495, 5]
}

test "the largest blend can be cut" {
  var oil = parcel_of([max_liters / 4, max_liters / 4 * 3])
  expect oil.cut(max_liters / 5).makeup().list(2) == [max_liters / 20, max_liters / 20 * 3]
}

test "a cut's share of a grade is off by under a liter for each grade in the blend" (
  amounts: List<u32>,
  skipped: u32,
  wanted: u32,
) {
  scale = each(1, 101)
  blend = amounts.map(amount => Int(amount) * scale)
  if blend.sum() > max_liters {
    expect Makeup.from(blend) is none
    return
  }

  var oil = parcel_of(blend)
  whole = oil.liters()
  _ = oil.cut(min(Int(skipped), whole))
  piece = oil.cut(min(Int(wanted), oil.liters())).makeup()
  if whole == 0 { return }

  grade_count = amounts.count(amount => amount > 0)
  for grade, amount in blend {
    error = i128(piece.of(grade)) * whole - i128(amount) * piece.total
    expect error.abs() < i128(grade_count) * whole
    expect piece.of(grade) <= amount
  }
}

test "a reversed parcel is cut and rejoined from its other end" {
  var oil = parcel_of([3, 1]), whole = parcel_of([3, 1])
  oil.reverse()
  var front = oil.cut(1)
  expect front.makeup().list(2) == [0, 1]
  expect not oil.rejoin(front) and not whole.cut(0).rejoin(oil)
  expect front.rejoin(oil)
  front.reverse()
  expect front == whole
}

test "only the two sides of a cut can be rejoined" {
  var oil = parcel_of([7, 3]), first = oil.cut(2)
  second = oil.cut(3)
  expect not first.rejoin(oil)
  expect first.rejoin(second) and first.rejoin(oil)
  expect first == parcel_of([7, 3])

  var other = parcel_of([3, 7])
  var front = other.cut(5)
  expect not front.rejoin(oil)
}
