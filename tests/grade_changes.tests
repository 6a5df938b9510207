// Checks that a change of grade is reported just where two blends meet. The models only check that
// each reported part is of one blend, to within some liters, so they'd allow a change too many.

import /orders/plan { Cargo, Order }
import /parcels { Terminal }
import /plant/plant { Layout }
import /sample { pipe_of }

// No two have the same proportions, though some are close. The first is what the ship sends.
const blends: List<List<Int>> = [
  [1, 0, 0, 0, 0],
  [40, 0, 0, 0, 1],
  [1, 0, 0, 2, 3],
  [1, 0, 0, 3, 2],
  [10, 0, 0, 31, 19],
]

type Blend = Int where 0 <= it <= 4
type Few = Int where 0 <= it <= 9

// The length of each run of liters of one blend.
fn runs(row: [Int]) -> List<Int> { row.chunks_by(blend => blend).map(run => run.size) }

test "a pipe and a delivery are split just where the blend changes" (
  fill: List<(Blend, Few)>,
  ticks: List<Few>,
  is_forward: Bool,
) {
  // The row has each liter's blend, with the next to arrive first.
  var pipe = pipe_of(:berth(0), :berth(1), []), row = List<Int>()
  pipe.contents = fill.map(((blend, times)) => blends[blend].map(liters => liters * times))
  for (blend, times) in fill { row.grow_by(blends[blend].sum() * times, blend) }
  pipe.volume = row.size
  if is_forward { row.reverse() }

  var terminal = Terminal.new(Layout { grade_count: 5, tanks: [], pipes: [pipe] })
  _ = terminal.place_order(Order {
    source: :ship(Cargo { berth: if is_forward { 0 } else { 1 }, grade: 0 }),
    destination: :ship(if is_forward { 1 } else { 0 }),
    route: [0],
    liters: 1_000_000,
    liters_per_hour: 3_600_000,  // The nth liter arrives after n ms.
    not_before_ms: 0,
  })

  for ms in ticks.map(tick => Int(tick)) + [pipe.volume] {
    terminal.advance(ms)
    row.grow_by(ms, 0)
    moved = terminal.now_ms()

    var contents = terminal.pipe(0)?.contents else panic("it's in the layout")
    if is_forward { contents.reverse() }
    expect contents.map(makeup => makeup.sum()) == runs(row[moved..])

    arrivals = terminal.delivery(0)?.arrivals else panic("it was placed")
    expected = runs(row[..moved])
    expect arrivals.map(arrival => arrival.makeup.sum()) == expected
    for at, arrival in arrivals { expect arrival.at_ms == expected[..at].sum() + 1 }
  }
}
