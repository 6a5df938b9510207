// Checks exactly where and when a change of grade is reported. The models don't round their blends,
// so they can't judge a difference that's close to 1 part in 10,000.

import /helpers { big_order, big_tank_of, hour, one_pipe_terminal, pipe_of }
import /orders/plan { DischargingShip, Order }
import /parcels { Arrival, Terminal }
import /plant/plant { Layout }

// A ship at one end of a `one_pipe_terminal` sends grade 0. The nth liter arrives after n ms.
fn flush_from(berth: Int, liters: Int) -> Order {
  order = big_order(:ship(DischargingShip { berth, grade: 0 }), :ship(1 - berth), [0], liters)
  Order { ..order, liters_per_hour: 3_600_000 }
}

test "a stray liter in a tank isn't a change of grade" {
  var terminal = Terminal.new(Layout {
    grade_count: 2,
    tanks: [big_tank_of([49_999_999, 1])],
    pipes: [pipe_of(:tank(0), :berth(0), [1_000_000, 0])],
  })

  _ = terminal.place_order(big_order(:tank(0), :ship(0), [0], 5_000_000))
  terminal.advance(hour)
  expect terminal.delivery(0)?.arrivals == [Arrival { at_ms: 1, makeup: [5_000_000, 0] }]
}

test "a blend that's divided between two tanks is still one grade" {
  var terminal = Terminal.new(Layout {
    grade_count: 2,
    tanks: [big_tank_of([20_000_000, 10_000_000]), big_tank_of([0, 0])],
    pipes: [
      pipe_of(:tank(0), :junction(0), [0, 0]),
      pipe_of(:tank(1), :junction(0), [0, 0]),
      pipe_of(:junction(0), :berth(0), [2_000_000, 0]),
    ],
  })

  _ = terminal.place_order(big_order(:tank(0), :tank(1), [0, 1], 7_000_000))
  _ = terminal.place_order(big_order(:tank(0), :ship(0), [0, 2], 5_000_000))
  _ = terminal.place_order(big_order(:tank(1), :ship(0), [1, 2], 5_000_000))
  terminal.advance(2 * hour)
  expect terminal.delivery(1)?.arrivals.size == 2
  second = terminal.delivery(2) else panic("it was placed")
  expect second.liters == 5_000_000
  expect second.arrivals == [Arrival { at_ms: 4_320_001, makeup: second.received }]
}

test "a change of grade is 1 part in 10,000, and no less" {
  expect one_pipe_terminal(2, [[10_000, 0], [9999, 1]]).pipe(0)?.contents
    == [[10_000, 0], [9999, 1]]
  expect one_pipe_terminal(2, [[10_000, 0], [10_000, 1]]).pipe(0)?.contents == [[20_000, 1]]
}

test "a slow drift is reported once it adds up, from whichever end it's read" {
  var terminal = one_pipe_terminal(2, [[100_000, 0], [99_994, 6], [99_988, 12]])
  expect terminal.pipe(0)?.contents == [[199_994, 6], [99_988, 12]]

  _ = terminal.place_order(flush_from(0, 300_000))
  terminal.advance(hour)
  expect terminal.delivery(0)?.arrivals == [
    Arrival { at_ms: 1, makeup: [199_982, 18] },
    Arrival { at_ms: 200_001, makeup: [100_000, 0] },
  ]
}

test "a pipe that's built from another's reading can read differently" {
  original = one_pipe_terminal(2, [[100_000, 0], [99_994, 6], [99_988, 12]])
  reading = original.pipe(0)?.contents else panic("it's in the layout")
  expect reading == [[199_994, 6], [99_988, 12]]
  expect one_pipe_terminal(2, reading).pipe(0)?.contents == [[299_982, 18]]
}

test "one liter of another grade is reported" {
  contents: List<List<Int>> = [[1_000_000, 0], [0, 1], [1_000_000, 0]]
  expect one_pipe_terminal(2, contents).pipe(0)?.contents == contents
}

// Each is a change of grade from every other. The first is what the ship sends.
const blends: List<List<Int>> = [
  [1, 0, 0, 0, 0],
  [40, 0, 0, 0, 1],
  [1, 0, 0, 2, 3],
  [1, 0, 0, 3, 2],
  [10, 0, 0, 31, 19],
]

type Blend = Int where 0 <= it <= 4
type Few = Int where 0 <= it <= 9

// The length of each run of liters of one blend.
fn runs(row: [Int]) -> List<Int> { row.chunks_by(blend => blend).map(run => run.size) }

test "a pipe and a delivery are split just where the blend changes" (
  fill: List<(Blend, Few)>,
  ticks: List<Few>,
  is_forward: Bool,
) {
  // The row has each liter's blend, with the next to arrive first.
  var row = List<Int>()
  for (blend, times) in fill { row.grow_by(blends[blend].sum() * times, blend) }
  volume = row.size
  if is_forward { row.reverse() }

  var terminal =
    one_pipe_terminal(5, fill.map(((blend, times)) => blends[blend].map(liters => liters * times)))
  _ = terminal.place_order(flush_from(if is_forward { 0 } else { 1 }, 1_000_000))

  for ms in ticks.map(tick => Int(tick)) + [volume] {
    terminal.advance(ms)
    row.grow_by(ms, 0)
    moved = terminal.now_ms()

    var contents = terminal.pipe(0)?.contents else panic("it's in the layout")
    if is_forward { contents.reverse() }
    expect contents.map(makeup => makeup.sum()) == runs(row[moved..])

    arrivals = terminal.delivery(0)?.arrivals else panic("it was placed")
    expected = runs(row[..moved])
    expect arrivals.map(arrival => arrival.makeup.sum()) == expected
    for at, arrival in arrivals { expect arrival.at_ms == expected[..at].sum() + 1 }
  }
}

// The parts in 20,000 of grades 1 and 2. The rest is grade 0. A difference of two parts is a
// change.
type Traces = (Trace, Trace)
type Trace = Int where 0 <= it <= 3

// Oil is moved in slugs of this many liters, so that parcels are cut at several places.
const slug_liters = 5000

// The liters in each stretch of a row of slugs.
fn stretch_sizes(row: [Traces]) -> List<Int> {
  var sizes = List<Int>(), began_with: Traces = (0, 0)
  for slug in row {
    (one, two) = (slug.0 - began_with.0, slug.1 - began_with.1)
    if sizes.is_empty() or [one, two, one + two].any(parts => parts.abs() >= 2) {
      sizes.push(0)
      began_with = slug
    }

    sizes[sizes.size - 1] += slug_liters
  }

  sizes
}

test "blends that are close are split by the rule, in any ticks and either way" (
  fill: List<(Traces, Few)>,
  flushes: List<(Bool, List<Few>)>,
) {
  // The row goes from the pipe's first end to its second.
  var contents = List<List<Int>>(), row = List<Traces>()
  for ((one, two), times) in fill {
    contents.push([20_000 - one - two, one, two].map(parts => parts * times))
    row.grow_by(20_000 * times / slug_liters, (one, two))
  }

  var terminal = one_pipe_terminal(3, contents)
  expect terminal.pipe(0)?.contents.map(makeup => makeup.sum()) == stretch_sizes(row)

  for (is_forward, ticks) in flushes {
    order = terminal.place_order(flush_from(if is_forward { 0 } else { 1 }, 1_000_000_000))
    start = terminal.now_ms()
    var arrived = List<Traces>()
    for slugs in ticks {
      terminal.advance(slugs * slug_liters)
      for _ in 0..slugs {
        row.insert(if is_forward { 0 } else { row.size }, (0, 0))
        arrived.push(row.remove(if is_forward { row.size - 1 } else { 0 }))
      }

      expect terminal.pipe(0)?.contents.map(makeup => makeup.sum()) == stretch_sizes(row)

      arrivals = terminal.delivery(order)?.arrivals else panic("it was placed")
      expected = stretch_sizes(arrived)
      expect arrivals.map(arrival => arrival.makeup.sum()) == expected
      for at, arrival in arrivals { expect arrival.at_ms == start + expected[..at].sum() + 1 }
    }

    terminal.cancel_order(order)
  }
}
