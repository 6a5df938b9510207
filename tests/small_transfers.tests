// Checks when rounding a transfer to whole liters can make it read as another grade. README.md
// gives these as limits.

import /helpers { big_order, big_tank_of, day, hour, one_pipe_terminal, pipe_of }
import /parcels { Arrival, Terminal }
import /plant/plant { Layout }
import ./jetty { load, stage }

// Tank 0 holds the blend, and tank 1 is empty. Each has a pipe of its own number to a junction, and
// pipe 2 goes on to the berth. No pipe has a volume.
fn two_tanks(blend: [Int]) -> Terminal {
  nothing = blend.map(_ => 0)
  Terminal.new(Layout {
    grade_count: u16(blend.size),
    tanks: [big_tank_of(blend), big_tank_of(nothing)],
    pipes: [
      pipe_of(:tank(0), :junction(0), nothing),
      pipe_of(:tank(1), :junction(0), nothing),
      pipe_of(:junction(0), :berth(0), nothing),
    ],
  })
}

// Moves some liters to tank 1, loads 10 million from there and then tank 0, and returns the
// arrivals.
fn Terminal.transfer_and_load(edit self, liters: Int) -> List<Arrival> {
  _ = @place_order(big_order(:tank(0), :tank(1), [0, 1], liters))
  cargo_id = @place_cargo(load(10_000_000, [stage(1, [1, 2]), stage(0, [0, 2])]))
  @advance(day)
  @cargo(cargo_id)?.arrivals else panic("it was placed")
}

test "a small transfer into an empty tank can read as another grade" {
  var terminal = two_tanks([20_000_000, 10_000_000])
  expect terminal.transfer_and_load(5000) == [
    Arrival { at_ms: 1801, makeup: [3334, 1666] },
    Arrival { at_ms: 3601, makeup: [6_663_333, 3_331_667] },
  ]
}

test "with two grades, a transfer of 20,000 liters reads as the blend that it came from" {
  var terminal = two_tanks([20_000_000, 10_000_000])
  expect terminal.transfer_and_load(20_000)
    == [Arrival { at_ms: 7201, makeup: [6_666_667, 3_333_333] }]
}

test "with 50 grades, a transfer of 240,000 liters can read as another grade, and one of 500,000 doesn't" {
  (liters, arrivals) = each((240_000, 2), (500_000, 1))
  var terminal = two_tanks(List.filled(49, 100) + [50_000_000])
  expect terminal.transfer_and_load(liters).size == arrivals
}

// A grade is missing, a trace, or a large part of the blend.
type Part = missing | trace(u8) | bulk(u16)

test "a transfer of 10,000 liters for each grade in its blend never reads as another grade" (
  parts: List<Part>,
  main_at: u8,
  drawn_before: u16,
  extra: u8,
) {
  var blend = parts.first_items(49).map(part => match part {
    :missing => 0
    :trace(liters) => Int(liters)
    :bulk(liters) => Int(liters) * 13
  })

  blend.insert(Int(main_at) % (blend.size + 1), 20_000_000)
  var terminal = two_tanks(blend)
  _ = terminal.place_order(big_order(:tank(0), :ship(0), [0, 2], Int(drawn_before) * 97))
  least = 10_000 * blend.count(liters => liters > 0)
  expect terminal.transfer_and_load(least + extra).size == 1
}

test "two transfers of 10,000 liters or more for each grade can be a change of grade from each other" {
  var terminal = two_tanks(List.filled(49, 99) + [50_000_000])
  _ = terminal.place_order(big_order(:tank(0), :ship(0), [0, 2], 100))

  var blends_made = List<List<Int>>()
  for liters in [500_000, 520_000] {
    _ = terminal.place_order(big_order(:tank(0), :tank(1), [0, 1], liters))
    terminal.advance(hour)
    blends_made.push(terminal.tank(1)?.makeup else panic("it's in the layout"))
    _ = terminal.place_order(big_order(:tank(1), :ship(0), [1, 2], liters))
  }

  expect one_pipe_terminal(50, blends_made).pipe(0)?.contents.size == 2
}
