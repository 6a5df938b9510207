// A pipe, which is always full. Pushing oil in at one end pushes as much out of the other.

import /oil/batch { amount_in, liters_in, row_of }
import /oil/makeup { Makeup, is_makeup }
import /oil/parcel { Liter, Parcel }
import /oil/units { Liters, max_liters }

// Which way oil moves. Forward is from a pipe's first end to its second.
pub type Heading = forward | backward

// Where a pipe ends. A tank is named by its position in the layout. Berths and junctions need no
// setup, and have whatever numbers the caller gives them.
pub type Place = tank(Int) | berth(Int) | junction(Int)

// A pipe as the rehearsal begins.
pub data PipeSetup {
  first_end: Place,
  second_end: Place,
  // In liters.
  volume: Int,
  // The parcels that fill it, from its first end to its second. Each is the liters of each grade.
  contents: List<List<Int>>,
}

pub spec fn PipeSetup.is_valid(self, grade_count: Int, tank_count: Int) -> Bool {
  @first_end != @second_end
    and (if @first_end is :tank(tank) { 0 <= tank < tank_count })
    and (if @second_end is :tank(tank) { 0 <= tank < tank_count })
    and (every amounts in @contents { is_makeup(amounts, grade_count) })
    and @contents.sum(amounts => amounts.sum()) == @volume
    and @volume <= max_liters
}

pub type PipeProblem =
  | volume_out_of_range
  | bad_makeup
  | not_exactly_full
  | same_place_at_both_ends
  | unknown_tank

pub type Pipe {
  pub readonly first_end: Place,
  pub readonly second_end: Place,
  pub readonly volume: Liters,
  pub readonly is_open: Bool = true,
  // These begin at the end that oil leaves by, when it moves with `heading`.
  parcels: List<Parcel>,
  heading: Heading,
}
  // **Full.**
  claim liters_in(@parcels) == @volume

pub fn Pipe.new(setup: PipeSetup, grade_count: Size, tank_count: Size) -> Pipe fails PipeProblem {
  claim succeeds == setup.is_valid(grade_count, tank_count)
  claim if succeeds { result.is_built_from(setup) and result.is_open }
  claim if succeeds {
    every grade: Int { result.amount(grade) == listed(setup.contents, grade) }
  }

  if setup.first_end == setup.second_end { fail :same_place_at_both_ends }
  for end in [setup.first_end, setup.second_end] {
    if end is :tank(tank) and not 0 <= tank < tank_count { fail :unknown_tank }
  }

  volume = Liters.of(setup.volume) else fail :volume_out_of_range
  var parcels = List<Parcel>(), unfilled = volume
  for amounts in setup.contents {
    invariant liters_in(parcels) + unfilled == volume

    if amounts.size != grade_count { fail :bad_makeup }
    makeup = Makeup.from(amounts) else fail :bad_makeup
    if makeup.total > unfilled { fail :not_exactly_full }
    unfilled -= makeup.total
    batch.append(edit parcels, [Parcel.new(makeup)])
  }

  if unfilled > 0 { fail :not_exactly_full }
  Pipe {
    first_end: setup.first_end,
    second_end: setup.second_end,
    volume,
    parcels,
    heading: :backward,
  }
}

pub spec fn Pipe.is_built_from(self, setup: PipeSetup) -> Bool {
  @first_end == setup.first_end and @second_end == setup.second_end and @volume == setup.volume
}

// The liters of a grade in a list of parcels, in the form that a caller gives and gets.
pub spec fn listed(contents: [List<Int>], grade: Int) -> Int {
  contents.sum(amounts => amounts.get(grade) else 0)
}

pub spec fn Pipe.amount(self, grade: Int) -> Int { amount_in(@parcels, grade) }

// The liters in the order that they'd come out, if oil moved with `heading`.
pub spec fn Pipe.row(self, heading: Heading) -> [Liter] {
  if heading == @heading { row_of(@parcels) } else { row_of(@parcels).reversed() }
}

pub spec fn Pipe.has_same_oil(self, earlier: Pipe) -> Bool {
  @parcels == earlier.parcels and @heading == earlier.heading
}

// Returns the parcels from the pipe's first end to its second.
pub fn Pipe.contents(self) -> List<Parcel> {
  claim liters_in(result) == @volume
    and every grade: Int { amount_in(result, grade) == @amount(grade) }

  claim row_of(result) == @row(:backward)

  var parcels = @parcels
  if @heading is :forward { batch.turn_around(edit parcels) }
  parcels
}

// Says what any amount of pumping may do to a pipe.
pub spec fn Pipe.can_follow(self, earlier: Pipe) -> Bool {
  @first_end == earlier.first_end
    and @second_end == earlier.second_end
    and @volume == earlier.volume
    and @is_open == earlier.is_open
    // **Valves.**
    and (@is_open or self == earlier)
}

pub fn Pipe.set_valve(edit self, is_open: Bool) {
  claim self == Pipe { ..old self, is_open }

  @is_open = is_open
}

// Pushes `liters` of oil in, and returns the oil that it pushes out.
pub fn Pipe.push(
  edit self,
  heading: Heading,
  take incoming: List<Parcel>,
  liters: Liters,
) -> List<Parcel> {
  proved require @is_open and liters_in(incoming) == liters
  claim @can_follow(old self) and liters_in(result) == liters
  claim every grade: Int {
    @amount(grade) + amount_in(result, grade)
      == (old self).amount(grade) + amount_in(incoming, grade)
  }

  // **Order.** What was in the pipe comes out first, and the new oil lies behind what's left.
  claim row_of(result) + @row(heading) == (old self).row(heading) + row_of(incoming)

  if heading != @heading {
    batch.turn_around(edit @parcels)
    @heading = heading
  }

  batch.append(edit @parcels, incoming)
  batch.cut(edit @parcels, liters)
}
