// Checks that a change of grade is reported just where two blends meet. The models only check that
// each reported part is of one blend, to within some liters, so they'd allow a change too many.

import /orders/plan { Cargo, Order }
import /parcels { Arrival, Terminal }
import /plant/pipe { PipeSetup }
import /plant/plant { Layout }
import /sample { big_order, big_tank_of, hour, pipe_of }

// A terminal with just one pipe, from berth 0 to berth 1.
fn line_of(grade_count: u16, contents: [List<Int>]) -> Terminal {
  volume = contents.sum(makeup => makeup.sum())
  pipe = PipeSetup { first_end: :berth(0), second_end: :berth(1), volume, contents }
  Terminal.new(Layout { grade_count, tanks: [], pipes: [pipe] })
}

// A ship at one end of that pipe sends grade 0. The nth liter arrives after n ms.
fn flush_from(berth: Int, liters: Int) -> Order {
  order = big_order(:ship(Cargo { berth, grade: 0 }), :ship(1 - berth), [0], liters)
  Order { ..order, liters_per_hour: 3_600_000 }
}

test "a stray liter in a tank isn't a change of grade" {
  var terminal = Terminal.new(Layout {
    grade_count: 2,
    tanks: [big_tank_of([49_999_999, 1])],
    pipes: [pipe_of(:tank(0), :berth(0), [1_000_000, 0])],
  })

  _ = terminal.place_order(big_order(:tank(0), :ship(0), [0], 5_000_000))
  terminal.advance(hour)
  expect terminal.delivery(0)?.arrivals == [Arrival { at_ms: 1, makeup: [5_000_000, 0] }]
}

test "a blend that's divided between two tanks is still one grade" {
  var terminal = Terminal.new(Layout {
    grade_count: 2,
    tanks: [big_tank_of([20_000_000, 10_000_000]), big_tank_of([0, 0])],
    pipes: [
      pipe_of(:tank(0), :junction(0), [0, 0]),
      pipe_of(:tank(1), :junction(0), [0, 0]),
      pipe_of(:junction(0), :berth(0), [2_000_000, 0]),
    ],
  })

  _ = terminal.place_order(big_order(:tank(0), :tank(1), [0, 1], 7_000_000))
  _ = terminal.place_order(big_order(:tank(0), :ship(0), [0, 2], 5_000_000))
  _ = terminal.place_order(big_order(:tank(1), :ship(0), [1, 2], 5_000_000))
  terminal.advance(2 * hour)
  expect terminal.delivery(1)?.arrivals.size == 2
  second = terminal.delivery(2) else panic("it was placed")
  expect second.liters == 5_000_000
  expect second.arrivals == [Arrival { at_ms: 4_320_001, makeup: second.received }]
}

test "a change of grade is 1 part in 10,000, and no less" {
  expect line_of(2, [[10_000, 0], [9999, 1]]).pipe(0)?.contents == [[10_000, 0], [9999, 1]]
  expect line_of(2, [[10_000, 0], [10_000, 1]]).pipe(0)?.contents == [[20_000, 1]]
}

test "a slow drift is reported once it adds up, from whichever end it's read" {
  var terminal = line_of(2, [[100_000, 0], [99_994, 6], [99_988, 12]])
  expect terminal.pipe(0)?.contents == [[199_994, 6], [99_988, 12]]

  _ = terminal.place_order(flush_from(0, 300_000))
  terminal.advance(hour)
  expect terminal.delivery(0)?.arrivals == [
    Arrival { at_ms: 1, makeup: [199_982, 18] },
    Arrival { at_ms: 200_001, makeup: [100_000, 0] },
  ]
}

test "one liter of another grade is reported" {
  contents: List<List<Int>> = [[1_000_000, 0], [0, 1], [1_000_000, 0]]
  expect line_of(2, contents).pipe(0)?.contents == contents
}

// No two have the same proportions, though some are close. The first is what the ship sends.
const blends: List<List<Int>> = [
  [1, 0, 0, 0, 0],
  [40, 0, 0, 0, 1],
  [1, 0, 0, 2, 3],
  [1, 0, 0, 3, 2],
  [10, 0, 0, 31, 19],
]

type Blend = Int where 0 <= it <= 4
type Few = Int where 0 <= it <= 9

// The length of each run of liters of one blend.
fn runs(row: [Int]) -> List<Int> { row.chunks_by(blend => blend).map(run => run.size) }

test "a pipe and a delivery are split just where the blend changes" (
  fill: List<(Blend, Few)>,
  ticks: List<Few>,
  is_forward: Bool,
) {
  // The row has each liter's blend, with the next to arrive first.
  var pipe = pipe_of(:berth(0), :berth(1), []), row = List<Int>()
  pipe.contents = fill.map(((blend, times)) => blends[blend].map(liters => liters * times))
  for (blend, times) in fill { row.grow_by(blends[blend].sum() * times, blend) }
  pipe.volume = row.size
  if is_forward { row.reverse() }

  var terminal = Terminal.new(Layout { grade_count: 5, tanks: [], pipes: [pipe] })
  _ = terminal.place_order(Order {
    source: :ship(Cargo { berth: if is_forward { 0 } else { 1 }, grade: 0 }),
    destination: :ship(if is_forward { 1 } else { 0 }),
    route: [0],
    liters: 1_000_000,
    liters_per_hour: 3_600_000,  // The nth liter arrives after n ms.
    not_before_ms: 0,
  })

  for ms in ticks.map(tick => Int(tick)) + [pipe.volume] {
    terminal.advance(ms)
    row.grow_by(ms, 0)
    moved = terminal.now_ms()

    var contents = terminal.pipe(0)?.contents else panic("it's in the layout")
    if is_forward { contents.reverse() }
    expect contents.map(makeup => makeup.sum()) == runs(row[moved..])

    arrivals = terminal.delivery(0)?.arrivals else panic("it was placed")
    expected = runs(row[..moved])
    expect arrivals.map(arrival => arrival.makeup.sum()) == expected
    for at, arrival in arrivals { expect arrival.at_ms == expected[..at].sum() + 1 }
  }
}
