// Checks what a new total does to a cargo that has been placed. The grades are heavy and sour.

import /helpers { big_order, day, ended, hour, million, minute }
import /orders/cargo_plan { Stage }
import /parcels { Arrival, Terminal }
import /plant/plant { Layout }
import ./jetty {
  at_stage, capped, capped_loading, cargo_ended, cargo_progress, discharge, full_tanks, into, load,
  out_of, progress, separate_lines, with_cargo,
}

// A loading from tanks 0 and 1, with a plain order behind it, which is order 2.
fn with_next_ship(layout: Layout, liters: Int) -> Terminal {
  var terminal = with_cargo(layout, load(liters, [out_of(0), out_of(1)]))
  expect terminal.place_order(big_order(:tank(2), :ship(0), [2, 3], 10 * million)) == 2
  terminal
}

test "a raised total is loaded ahead of the next ship" {
  var terminal = with_next_ship(full_tanks, 40 * million)
  terminal.advance(2 * hour)
  terminal.change_cargo_total(0, 50 * million)
  expect cargo_progress(terminal) == (at_stage(0, :pumping), 20 * million, 30 * million)
  expect terminal.next_event_ms() == 4 * hour + 30 * minute

  terminal.advance(day)
  expect progress(terminal, 0)
    == (ended(:source_at_low_limit, 4 * hour + 30 * minute), 45 * million)
  expect progress(terminal, 1) == (ended(:complete, 5 * hour), 5 * million)
  expect progress(terminal, 2) == (ended(:complete, 6 * hour), 10 * million)
  expect cargo_progress(terminal) == (cargo_ended(:complete, 5 * hour), 50 * million, 0)
  expect terminal.cargo(0)?.arrivals == [
    Arrival { at_ms: 1, makeup: [0, 2 * million] },
    Arrival { at_ms: 720_001, makeup: [48 * million, 0] },
  ]
}

test "a lowered total lets the next ship start sooner" {
  var terminal = with_next_ship(full_tanks, 60 * million)
  terminal.advance(2 * hour)
  terminal.change_cargo_total(0, 30 * million)
  expect terminal.cargo(0)?.liters_left == 10 * million and terminal.next_event_ms() == 3 * hour

  terminal.advance(day)
  expect progress(terminal, 0) == (ended(:complete, 3 * hour), 30 * million)
  expect progress(terminal, 1) == (ended(:not_needed, 3 * hour), 0)
  expect progress(terminal, 2) == (ended(:complete, 4 * hour), 10 * million)
  expect cargo_progress(terminal) == (cargo_ended(:complete, 3 * hour), 30 * million, 0)
}

test "a raised discharge keeps a cap that was above its old total, and may end short" {
  stages = [capped(into(0), 20 * million), into(1)]
  var terminal = with_cargo(full_tanks, discharge(10 * million, stages))
  terminal.advance(30 * minute)
  terminal.change_cargo_total(0, 60 * million)
  terminal.advance(day)
  expect progress(terminal, 0) == (ended(:complete, 2 * hour), 20 * million)
  expect progress(terminal, 1) == (ended(:destination_at_high_limit, 5 * hour), 30 * million)
  expect cargo_progress(terminal) == (cargo_ended(:short, 5 * hour), 50 * million, 10 * million)
}

test "a total of just what has moved completes the cargo, with no tick" {
  var terminal = with_cargo(full_tanks, load(60 * million, [out_of(0), out_of(1)]))
  terminal.advance(2 * hour)
  terminal.change_cargo_total(0, 20 * million)
  expect progress(terminal, 0) == (ended(:complete, 2 * hour), 20 * million)
  expect progress(terminal, 1) == (ended(:not_needed, 2 * hour), 0)
  expect cargo_progress(terminal) == (cargo_ended(:complete, 2 * hour), 20 * million, 0)
  expect terminal.next_event_ms() is none
}

test "a new total can complete a held cargo, and leaves a stage that has ended" {
  var layout = full_tanks
  layout.tanks[1].settling_left_ms = 12 * hour
  var terminal = with_next_ship(layout, 60 * million)
  terminal.advance(6 * hour)
  expect terminal.cargo(0)?.status == at_stage(1, :held(:source_settling))
  terminal.change_cargo_total(0, 45 * million)
  expect cargo_progress(terminal) == (cargo_ended(:complete, 6 * hour), 45 * million, 0)

  terminal.advance(day)
  expect progress(terminal, 0)
    == (ended(:source_at_low_limit, 4 * hour + 30 * minute), 45 * million)
  expect progress(terminal, 1) == (ended(:not_needed, 6 * hour), 0)
  expect progress(terminal, 2) == (ended(:complete, 7 * hour), 10 * million)
}

test "no fraction of a liter is lost when the total changes" {
  var terminal = with_cargo(full_tanks, load(5, [Stage { ..out_of(0), liters_per_hour: 1 }]))
  terminal.advance(90 * minute)
  terminal.change_cargo_total(0, 3)
  terminal.advance(hour)
  terminal.change_cargo_total(0, 7)
  terminal.advance(day)
  expect cargo_progress(terminal) == (cargo_ended(:complete, 7 * hour), 7, 0)
  expect terminal.cargo(0)?.received == [0, 7]
}

test "a new total is refused for its cargo first, and then for its range" {
  var terminal = with_cargo(full_tanks, load(40 * million, [out_of(0), out_of(1)]))
  bad = each(0, million * million + 1)
  expect terminal.change_cargo_total(0, bad) fails :out_of_range
  expect terminal.change_cargo_total(each(-1, 1), each(bad, 50 * million)) fails :unknown_cargo

  terminal.advance(4 * hour)
  expect terminal.change_cargo_total(0, each(bad, 1, 50 * million)) fails :already_ended
  expect cargo_progress(terminal) == (cargo_ended(:complete, 4 * hour), 40 * million, 0)
}

test "a lower total can complete a cargo until the millisecond at which it ends short" {
  dry_at = 4 * hour + 30 * minute
  var in_time = with_cargo(full_tanks, load(50 * million, [out_of(0)])), late = in_time.snapshot()
  in_time.advance(dry_at - 1)
  in_time.change_cargo_total(0, 45 * million)
  in_time.advance(day)
  expect cargo_progress(in_time) == (cargo_ended(:complete, dry_at), 45 * million, 0)

  late.advance(dry_at)
  expect late.change_cargo_total(0, 45 * million) fails :already_ended
  expect cargo_progress(late) == (cargo_ended(:short, dry_at), 45 * million, 5 * million)
}

test "a total below what all the stages have moved is refused, and the cargo carries on" {
  var terminal = with_cargo(full_tanks, load(60 * million, [out_of(0), out_of(1)]))
  terminal.advance(5 * hour)
  expect terminal.change_cargo_total(0, each(1, 50 * million - 1)) fails :below_liters_moved
  expect terminal.change_cargo_total(0, 0) fails :out_of_range
  terminal.advance(day)
  expect cargo_progress(terminal) == (cargo_ended(:complete, 6 * hour), 60 * million, 0)
}

test "a queued cargo keeps its place through the largest total and the smallest" {
  var terminal = with_next_ship(full_tanks, 10 * million)
  expect terminal.place_cargo(discharge(million, [into(0)])) == 1
  terminal.change_cargo_total(1, million * million)
  expect terminal.cargo(1)?.liters_left == million * million
  terminal.change_cargo_total(1, 1)
  expect terminal.cargo(1)?.status == at_stage(0, :queued) and terminal.next_event_ms() == hour
  terminal.advance(day)
  expect progress(terminal, 3) == (ended(:complete, 2 * hour + 1), 1)
}

test "a stage that has pumped only part of a liter is not needed" {
  slow = Stage { ..out_of(1), liters_per_hour: 1 }
  var terminal = with_cargo(full_tanks, load(20 * million, [capped(out_of(0), 10 * million), slow]))
  terminal.advance(90 * minute)
  terminal.change_cargo_total(0, 10 * million)
  expect progress(terminal, 1) == (ended(:not_needed, 90 * minute), 0)
}

test "a paused stage is complete at the change, and its tank settles from the last liter" {
  var layout = full_tanks
  layout.tanks[0].settling_ms = 3 * hour
  var terminal = with_cargo(layout, discharge(20 * million, [into(0)]))
  terminal.advance(hour)
  terminal.set_valve(3, false)
  terminal.advance(hour)
  terminal.change_cargo_total(0, 10 * million)
  expect progress(terminal, 0) == (ended(:complete, 2 * hour), 10 * million)
  expect terminal.tank(0)?.settling_left_ms == 2 * hour
}

test "a raised total doesn't bring back a stage that's complete or canceled" {
  var terminal = with_cargo(separate_lines, capped_loading)
  terminal.cancel_order(2)
  terminal.advance(90 * minute)
  terminal.change_cargo_total(0, 70 * million)
  terminal.advance(day)
  expect progress(terminal, 0) == (ended(:complete, hour), 10 * million)
  expect progress(terminal, 2) == (ended(:canceled, 0), 0)
  expect cargo_progress(terminal)
    == (cargo_ended(:short, 5 * hour + 30 * minute), 55 * million, 15 * million)
}
