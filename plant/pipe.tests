import /oil/makeup { Makeup }

type Grade = Int where 0 <= it <= 2
type Few = Int where 0 <= it <= 12

fn pure(grade: Grade, liters: Liters) -> Parcel {
  var makeup = Makeup.empty()
  makeup.add_grade(grade, liters)
  Parcel.new(makeup)
}

// Lists the grade of each liter, for parcels that are each of one grade.
fn liter_by_liter(parcels: [Parcel]) -> List<Int> {
  var grades = List<Int>()
  for parcel in parcels {
    for grade, liters in parcel.makeup().by_grade { grades.grow_by(liters, grade) }
  }

  grades
}

test "the oil that was in the line comes out first" {
  var pipe = Pipe.new(3, [pure(0, 2), pure(1, 1)])
  expect liter_by_liter(pipe.push(:forward, [pure(2, 4)], 4)) == [1, 0, 0, 2]
  expect liter_by_liter(pipe.contents()) == [2, 2, 2]
}

test "pumping backward returns the newest oil first" {
  var pipe = Pipe.new(4, [pure(0, 4)])
  _ = pipe.push(:forward, [pure(1, 1), pure(2, 1)], 2)
  expect liter_by_liter(pipe.push(:backward, [pure(0, 3)], 3)) == [2, 1, 0]
}

test "a parcel that enters a liter at a time stays one parcel" {
  var pipe = Pipe.new(100, [pure(0, 100)]), oil = pure(1, 50)
  for _ in 0..50 { _ = pipe.push(:forward, [oil.cut(1)], 1) }
  expect pipe.contents().map(parcel => parcel.liters()) == [50, 50]
}

test "a pipe agrees with a row of single liters" (pushes: List<(Heading, Grade, Few)>) {
  var pipe = Pipe.new(9, [pure(0, 9)]), row = List.filled(9, 0)
  for (heading, grade, liters) in pushes {
    var pushed_out = List<Int>()
    for _ in 0..liters {
      row.insert(if heading is :forward { 0 } else { 9 }, grade)
      pushed_out.push(row.remove(if heading is :forward { 9 } else { 0 }))
    }

    expect liter_by_liter(pipe.push(heading, [pure(grade, liters)], liters)) == pushed_out
    expect liter_by_liter(pipe.contents()) == row
  }
}
