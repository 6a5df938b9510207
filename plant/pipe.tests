import /helpers { parcel_of }

type Grade = Int where 0 <= it <= 2
type Few = Int where 0 <= it <= 12

fn pure(grade: Grade, liters: Liters) -> Parcel {
  var makeup = Makeup.empty()
  makeup.add_grade(grade, liters)
  Parcel.new(makeup)
}

const setup = PipeSetup {
  first_end: :tank(0),
  second_end: :berth(1),
  volume: 3,
  contents: [[2, 0, 0], [0, 1, 0]],
}

fn full_of_grade_0(volume: Liters) -> Pipe {
  Pipe.new(PipeSetup { ..setup, volume, contents: [[volume, 0, 0]] }, 3, 1)
}

// Lists the grade of each liter, for parcels that are each of one grade.
fn liter_by_liter(parcels: [Parcel]) -> List<Int> {
  var grades = List<Int>()
  for parcel in parcels {
    for grade, liters in parcel.makeup().by_grade { grades.grow_by(liters, grade) }
  }

  grades
}

test "the oil that was in the line comes out first" {
  var pipe = Pipe.new(setup, 3, 1)
  expect liter_by_liter(pipe.push(:forward, [pure(2, 4)], 4)) == [1, 0, 0, 2]
  expect liter_by_liter(pipe.contents()) == [2, 2, 2]
}

test "pumping backward returns the newest oil first" {
  var pipe = full_of_grade_0(4)
  _ = pipe.push(:forward, [pure(1, 1), pure(2, 1)], 2)
  expect liter_by_liter(pipe.push(:backward, [pure(0, 3)], 3)) == [2, 1, 0]
}

test "a parcel that enters a liter at a time stays one parcel" {
  var pipe = full_of_grade_0(100), oil = pure(1, 50)
  for _ in 0..50 { _ = pipe.push(:forward, [oil.cut(1)], 1) }
  expect pipe.contents().map(parcel => parcel.liters()) == [50, 50]
}

test "a blend that's pumped back a liter at a time is one parcel again" {
  var pipe = full_of_grade_0(100), returned = List<Parcel>()
  var blend = parcel_of([5, 15, 30])
  _ = pipe.push(:forward, [blend], 50)
  for _ in 0..50 {
    batch.append(edit returned, pipe.push(:backward, [pure(0, 1)], 1))
  }

  blend.reverse()
  expect returned == [blend]
}

test "a pipe agrees with a row of single liters" (pushes: List<(Heading, Grade, Few)>) {
  var pipe = full_of_grade_0(9), row = List.filled(9, 0)
  for (heading, grade, liters) in pushes {
    var pushed_out = List<Int>()
    for _ in 0..liters {
      row.insert(if heading is :forward { 0 } else { 9 }, grade)
      pushed_out.push(row.remove(if heading is :forward { 9 } else { 0 }))
    }

    expect liter_by_liter(pipe.push(heading, [pure(grade, liters)], liters)) == pushed_out
    expect liter_by_liter(pipe.contents()) == row
  }
}

test "an impossible pipe is refused" {
  expect Pipe.new(PipeSetup { ..setup, volume: each(2, 4) }, 3, 1) fails :not_exactly_full
  expect Pipe.new(PipeSetup { ..setup, volume: -1 }, 3, 1) fails :volume_out_of_range
  expect Pipe.new(PipeSetup { ..setup, contents: [[4, -1, 0]] }, 3, 1) fails :bad_makeup
  expect Pipe.new(setup, 2, 1) fails :bad_makeup
  expect Pipe.new(setup, 3, 0) fails :unknown_tank
  expect Pipe.new(PipeSetup { ..setup, second_end: :tank(0) }, 3, 1) fails :same_place_at_both_ends
}
