// The units and small builders that tests share.

import ./oil/makeup { Makeup }
import ./oil/parcel { Parcel }
import ./orders/job { End, Ending }
import ./orders/plan { Destination, Order, Source }
import ./parcels { Status, Terminal }
import ./plant/pipe { Place, PipeSetup }
import ./plant/plant { Layout }
import ./plant/tank { TankSetup }

pub const million = 1_000_000
pub const minute = 60_000
pub const hour = 60 * minute
pub const day = 24 * hour

pub fn makeup_of(amounts: [Int]) -> Makeup {
  Makeup.from(amounts) else panic("the amounts are valid")
}

pub fn parcel_of(amounts: [Int]) -> Parcel { Parcel.new(makeup_of(amounts)) }

pub fn pipe_of(first_end: Place, second_end: Place, makeup: [Int]) -> PipeSetup {
  PipeSetup { first_end, second_end, volume: makeup.sum(), contents: [makeup] }
}

// A tank of a real size, with no wait, whose limits won't be met.
pub fn big_tank_of(makeup: [Int]) -> TankSetup {
  TankSetup { low_limit: 0, high_limit: 100_000_000, settling_ms: 0, settling_left_ms: 0, makeup }
}

pub fn big_order(source: Source, destination: Destination, route: [Int], liters: Int) -> Order {
  Order { source, destination, route, liters, liters_per_hour: 10_000_000, not_before_ms: 0 }
}

// A terminal with just one pipe, from berth 0 to berth 1.
pub fn one_pipe_terminal(grade_count: u16, contents: [List<Int>]) -> Terminal {
  volume = contents.sum(makeup => makeup.sum())
  pipe = PipeSetup { first_end: :berth(0), second_end: :berth(1), volume, contents }
  Terminal.new(Layout { grade_count, tanks: [], pipes: [pipe] })
}

pub fn ended(reason: Ending, at_ms: Int) -> Status { :ended(End { reason, at_ms }) }
