// Checks exactly where and when a change of grade is reported. The models don't round their blends,
// so they can't judge a difference that's close to 1 part in 10,000.

import /helpers { big_order, big_tank_of, day, hour, pipe_of }
import /orders/cargo_plan { CargoOrder, Stage }
import /orders/plan { Cargo, Order }
import /parcels { Arrival, Terminal }
import /plant/pipe { PipeSetup }
import /plant/plant { Layout }

// A terminal with just one pipe, from berth 0 to berth 1.
fn line_of(grade_count: u16, contents: [List<Int>]) -> Terminal {
  volume = contents.sum(makeup => makeup.sum())
  pipe = PipeSetup { first_end: :berth(0), second_end: :berth(1), volume, contents }
  Terminal.new(Layout { grade_count, tanks: [], pipes: [pipe] })
}

// A ship at one end of that pipe sends grade 0. The nth liter arrives after n ms.
fn flush_from(berth: Int, liters: Int) -> Order {
  order = big_order(:ship(Cargo { berth, grade: 0 }), :ship(1 - berth), [0], liters)
  Order { ..order, liters_per_hour: 3_600_000 }
}

test "a stray liter in a tank isn't a change of grade" {
  var terminal = Terminal.new(Layout {
    grade_count: 2,
    tanks: [big_tank_of([49_999_999, 1])],
    pipes: [pipe_of(:tank(0), :berth(0), [1_000_000, 0])],
  })

  _ = terminal.place_order(big_order(:tank(0), :ship(0), [0], 5_000_000))
  terminal.advance(hour)
  expect terminal.delivery(0)?.arrivals == [Arrival { at_ms: 1, makeup: [5_000_000, 0] }]
}

test "a blend that's divided between two tanks is still one grade" {
  var terminal = Terminal.new(Layout {
    grade_count: 2,
    tanks: [big_tank_of([20_000_000, 10_000_000]), big_tank_of([0, 0])],
    pipes: [
      pipe_of(:tank(0), :junction(0), [0, 0]),
      pipe_of(:tank(1), :junction(0), [0, 0]),
      pipe_of(:junction(0), :berth(0), [2_000_000, 0]),
    ],
  })

  _ = terminal.place_order(big_order(:tank(0), :tank(1), [0, 1], 7_000_000))
  _ = terminal.place_order(big_order(:tank(0), :ship(0), [0, 2], 5_000_000))
  _ = terminal.place_order(big_order(:tank(1), :ship(0), [1, 2], 5_000_000))
  terminal.advance(2 * hour)
  expect terminal.delivery(1)?.arrivals.size == 2
  second = terminal.delivery(2) else panic("it was placed")
  expect second.liters == 5_000_000
  expect second.arrivals == [Arrival { at_ms: 4_320_001, makeup: second.received }]
}

test "a change of grade is 1 part in 10,000, and no less" {
  expect line_of(2, [[10_000, 0], [9999, 1]]).pipe(0)?.contents == [[10_000, 0], [9999, 1]]
  expect line_of(2, [[10_000, 0], [10_000, 1]]).pipe(0)?.contents == [[20_000, 1]]
}

test "a slow drift is reported once it adds up, from whichever end it's read" {
  var terminal = line_of(2, [[100_000, 0], [99_994, 6], [99_988, 12]])
  expect terminal.pipe(0)?.contents == [[199_994, 6], [99_988, 12]]

  _ = terminal.place_order(flush_from(0, 300_000))
  terminal.advance(hour)
  expect terminal.delivery(0)?.arrivals == [
    Arrival { at_ms: 1, makeup: [199_982, 18] },
    Arrival { at_ms: 200_001, makeup: [100_000, 0] },
  ]
}

test "one liter of another grade is reported" {
  contents: List<List<Int>> = [[1_000_000, 0], [0, 1], [1_000_000, 0]]
  expect line_of(2, contents).pipe(0)?.contents == contents
}

// Each is a change of grade from every other. The first is what the ship sends.
const blends: List<List<Int>> = [
  [1, 0, 0, 0, 0],
  [40, 0, 0, 0, 1],
  [1, 0, 0, 2, 3],
  [1, 0, 0, 3, 2],
  [10, 0, 0, 31, 19],
]

type Blend = Int where 0 <= it <= 4
type Few = Int where 0 <= it <= 9

// The length of each run of liters of one blend.
fn runs(row: [Int]) -> List<Int> { row.chunks_by(blend => blend).map(run => run.size) }

test "a pipe and a delivery are split just where the blend changes" (
  fill: List<(Blend, Few)>,
  ticks: List<Few>,
  is_forward: Bool,
) {
  // The row has each liter's blend, with the next to arrive first.
  var row = List<Int>()
  for (blend, times) in fill { row.grow_by(blends[blend].sum() * times, blend) }
  volume = row.size
  if is_forward { row.reverse() }

  var terminal =
    line_of(5, fill.map(((blend, times)) => blends[blend].map(liters => liters * times)))
  _ = terminal.place_order(flush_from(if is_forward { 0 } else { 1 }, 1_000_000))

  for ms in ticks.map(tick => Int(tick)) + [volume] {
    terminal.advance(ms)
    row.grow_by(ms, 0)
    moved = terminal.now_ms()

    var contents = terminal.pipe(0)?.contents else panic("it's in the layout")
    if is_forward { contents.reverse() }
    expect contents.map(makeup => makeup.sum()) == runs(row[moved..])

    arrivals = terminal.delivery(0)?.arrivals else panic("it was placed")
    expected = runs(row[..moved])
    expect arrivals.map(arrival => arrival.makeup.sum()) == expected
    for at, arrival in arrivals { expect arrival.at_ms == expected[..at].sum() + 1 }
  }
}

// The parts in 20,000 of grades 1 and 2. The rest is grade 0. A difference of two parts is a
// change.
type Traces = (Trace, Trace)
type Trace = Int where 0 <= it <= 3

// Oil is moved in slugs of this many liters, so that parcels are cut at several places.
const slug_liters = 5000

// The liters in each stretch of a row of slugs.
fn stretch_sizes(row: [Traces]) -> List<Int> {
  var sizes = List<Int>(), began_with: Traces = (0, 0)
  for slug in row {
    (one, two) = (slug.0 - began_with.0, slug.1 - began_with.1)
    if sizes.is_empty() or [one, two, one + two].any(parts => parts.abs() >= 2) {
      sizes.push(0)
      began_with = slug
    }

    sizes[sizes.size - 1] += slug_liters
  }

  sizes
}

test "blends that are close are split by the rule, in any ticks and either way" (
  fill: List<(Traces, Few)>,
  flushes: List<(Bool, List<Few>)>,
) {
  // The row goes from the pipe's first end to its second.
  var contents = List<List<Int>>(), row = List<Traces>()
  for ((one, two), times) in fill {
    contents.push([20_000 - one - two, one, two].map(parts => parts * times))
    row.grow_by(20_000 * times / slug_liters, (one, two))
  }

  var terminal = line_of(3, contents)
  expect terminal.pipe(0)?.contents.map(makeup => makeup.sum()) == stretch_sizes(row)

  for (is_forward, ticks) in flushes {
    order = terminal.place_order(flush_from(if is_forward { 0 } else { 1 }, 1_000_000_000))
    start = terminal.now_ms()
    var arrived = List<Traces>()
    for slugs in ticks {
      terminal.advance(slugs * slug_liters)
      for _ in 0..slugs {
        row.insert(if is_forward { 0 } else { row.size }, (0, 0))
        arrived.push(row.remove(if is_forward { row.size - 1 } else { 0 }))
      }

      expect terminal.pipe(0)?.contents.map(makeup => makeup.sum()) == stretch_sizes(row)

      arrivals = terminal.delivery(order)?.arrivals else panic("it was placed")
      expected = stretch_sizes(arrived)
      expect arrivals.map(arrival => arrival.makeup.sum()) == expected
      for at, arrival in arrivals { expect arrival.at_ms == start + expected[..at].sum() + 1 }
    }

    terminal.cancel_order(order)
  }
}

// Tank 0 holds the blend, and tank 1 is empty. Each has a pipe of its own number to a junction, and
// pipe 2 goes on to the berth. No pipe has a volume.
fn two_tanks(blend: [Int]) -> Terminal {
  nothing = blend.map(_ => 0)
  Terminal.new(Layout {
    grade_count: u16(blend.size),
    tanks: [big_tank_of(blend), big_tank_of(nothing)],
    pipes: [
      pipe_of(:tank(0), :junction(0), nothing),
      pipe_of(:tank(1), :junction(0), nothing),
      pipe_of(:junction(0), :berth(0), nothing),
    ],
  })
}

// Moves some liters to tank 1, loads 10 million from there and then tank 0, and returns the
// arrivals.
fn Terminal.transfer_and_load(edit self, liters: Int) -> List<Arrival> {
  _ = @place_order(big_order(:tank(0), :tank(1), [0, 1], liters))
  cargo = @place_cargo(CargoOrder {
    berth: 0,
    operation: :loading,
    liters: 10_000_000,
    not_before_ms: 0,
    stages: [1, 0]
      .map(tank => Stage { tank, route: [tank, 2], liters_per_hour: 10_000_000, cap: none })
      .list(),
  })

  @advance(day)
  @cargo(cargo)?.arrivals else panic("it was placed")
}

test "a small transfer into an empty tank can read as another grade" {
  var terminal = two_tanks([20_000_000, 10_000_000])
  expect terminal.transfer_and_load(5000) == [
    Arrival { at_ms: 1801, makeup: [3334, 1666] },
    Arrival { at_ms: 3601, makeup: [6_663_333, 3_331_667] },
  ]
}

test "a transfer of 20,000 liters of two grades doesn't" {
  var terminal = two_tanks([20_000_000, 10_000_000])
  expect terminal.transfer_and_load(20_000)
    == [Arrival { at_ms: 7201, makeup: [6_666_667, 3_333_333] }]
}

test "with 50 grades, a transfer of 240,000 liters can read as another grade, and one of 500,000 doesn't" {
  (liters, arrivals) = each((240_000, 2), (500_000, 1))
  var terminal = two_tanks(List.filled(49, 100) + [50_000_000])
  expect terminal.transfer_and_load(liters).size == arrivals
}

// A grade is missing, a trace, or a large part of the blend.
type Part = missing | trace(u8) | bulk(u16)

test "a transfer of 10,000 liters for each grade in its blend never reads as another grade" (
  parts: List<Part>,
  main_at: u8,
  drawn_before: u16,
  extra: u8,
) {
  var blend = parts.first_items(49).map(part => match part {
    :missing => 0
    :trace(liters) => Int(liters)
    :bulk(liters) => Int(liters) * 13
  })

  blend.insert(Int(main_at) % (blend.size + 1), 20_000_000)
  var terminal = two_tanks(blend)
  _ = terminal.place_order(big_order(:tank(0), :ship(0), [0, 2], Int(drawn_before) * 97))
  least = 10_000 * blend.count(liters => liters > 0)
  expect terminal.transfer_and_load(least + extra).size == 1
}

test "two transfers of that size can still be a change of grade from each other" {
  var terminal = two_tanks(List.filled(49, 99) + [50_000_000])
  _ = terminal.place_order(big_order(:tank(0), :ship(0), [0, 2], 100))

  var blends_made = List<List<Int>>()
  for liters in [500_000, 520_000] {
    _ = terminal.place_order(big_order(:tank(0), :tank(1), [0, 1], liters))
    terminal.advance(hour)
    blends_made.push(terminal.tank(1)?.makeup else panic("it's in the layout"))
    _ = terminal.place_order(big_order(:tank(1), :ship(0), [1, 2], liters))
  }

  expect line_of(50, blends_made).pipe(0)?.contents.size == 2
}
