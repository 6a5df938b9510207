// Pumping orders, and the checks that turn one into a plan that the terminal can carry out.

import /oil/units { Liters, LitersPerHour, Ms }
import /plant/pipe { Place }
import /plant/plant { Leg, Plant, goes_through, has_no_pipe_twice }
import ./queue { Equipment }

// A ship that discharges one grade at a berth, as the source of a single order. Despite the name,
// it has no stages. The cargo that does is a CargoOrder.
pub data Cargo { berth: Int, grade: Int }

// The header takes its names from the declarations, and C callers rely on `parcels_Cargo`. All the
// Stet code uses this name.
pub type DischargingShip = Cargo

pub type Source = tank(Int) | ship(DischargingShip)

// A ship is named by its berth.
pub type Destination = tank(Int) | ship(Int)

pub data Order {
  source: Source,
  destination: Destination,
  // The pipes from the source to the destination, which meet at junctions. Oil can go through a
  // pipe either way.
  route: List<Int>,
  liters: Int,
  liters_per_hour: Int,
  // The earliest time at which to pump. With 0, or any time that has passed, it needn't wait.
  not_before_ms: Int,
}

// The plant could carry the order out along these legs. This shares no function or limit with the
// code that checks an order, or one slip could refuse good orders and leave the claims true.
pub spec fn Order.is_possible(self, plant: Plant, legs: [Leg]) -> Bool {
  0 <= @liters <= 1_000_000_000_000
    and 1 <= @liters_per_hour <= 1_000_000_000_000
    and 0 <= @not_before_ms <= 1_000_000_000_000_000
    and (if @source is :tank(tank) { 0 <= tank < plant.tanks.size })
    and (if @source is :ship(ship) { 0 <= ship.grade < plant.grade_count })
    and (if @destination is :tank(tank) { 0 <= tank < plant.tanks.size })
    and start_of(@source) != end_of(@destination)
    and is_way(plant, start_of(@source), @route, end_of(@destination), legs)
}

pub type BadOrder =
  | liters_out_of_range
  | rate_out_of_range
  | start_out_of_range
  | unknown_tank
  | unknown_grade
  | source_is_destination
  | unknown_pipe
  | pipe_used_twice
  // The pipes don't lead from the source to the destination, by way of junctions alone.
  | route_not_connected

// An order that has been checked.
pub type Plan {
  pub readonly source: Source,
  pub readonly destination: Destination,
  pub readonly legs: List<Leg>,
  pub readonly liters: Liters,
  pub readonly rate: LitersPerHour,
  pub readonly not_before: Ms,
  // The number of its cargo, if it's a stage.
  pub readonly stage_of: Size?,
}
  // A tank is never filled and drawn from by the same order.
  claim if @source is :tank(from) and @destination is :tank(to) { from != to }
  claim if @source is :ship(ship) { 0 <= ship.grade <= u16.max_value() }
  claim not @legs.is_empty() and has_no_pipe_twice(@legs)

pub fn Plan.new(order: Order, plant: Plant, stage_of: Size? = none) -> Plan fails BadOrder {
  claim if succeeds { result.stage_of == stage_of }
  claim if succeeds {
    result.fits(plant) and result.follows(order) and result.is_connected(plant)
  }

  claim if succeeds {
    order.is_possible(plant, result.legs)
  } else {
    every legs: List<Leg> { not order.is_possible(plant, legs) }
  }

  liters = Liters.of(order.liters) else fail :liters_out_of_range
  rate = LitersPerHour.of(order.liters_per_hour) else fail :rate_out_of_range
  not_before = Ms.of(order.not_before_ms) else fail :start_out_of_range

  (start, end) = (order.source.place(), order.destination.place())
  if start is :tank(tank) and not 0 <= tank < plant.tanks.size { fail :unknown_tank }
  if end is :tank(tank) and not 0 <= tank < plant.tanks.size { fail :unknown_tank }
  if order.source is :ship(ship) and not 0 <= ship.grade < plant.grade_count { fail :unknown_grade }

  if start == end { fail :source_is_destination }

  legs = trace_route(plant, start, order.route, end)
  Plan {
    source: order.source,
    destination: order.destination,
    legs,
    liters,
    rate,
    not_before,
    stage_of,
  }
}

// The plant has every tank and pipe that the plan names.
pub spec fn Plan.fits(self, plant: Plant) -> Bool {
  (if @source is :tank(tank) { 0 <= tank < plant.tanks.size })
    and (if @destination is :tank(tank) { 0 <= tank < plant.tanks.size })
    and every leg in @legs { leg.pipe < plant.pipes.size }
}

pub spec fn Plan.follows(self, order: Order) -> Bool {
  @source == order.source
    and @destination == order.destination
    and @liters == order.liters
    and @rate == order.liters_per_hour
    and @not_before == order.not_before_ms
    and @legs.size == order.route.size
    and every at, leg in @legs { leg.pipe == order.route[at] }
}

pub spec fn Plan.is_connected(self, plant: Plant) -> Bool {
  leads(plant, start_of(@source), @legs, end_of(@destination))
}

spec fn start_of(source: Source) -> Place {
  match source {
    :tank(tank) => :tank(tank)
    :ship(ship) => :berth(ship.berth)
  }
}

spec fn end_of(destination: Destination) -> Place {
  match destination {
    :tank(tank) => :tank(tank)
    :ship(berth) => :berth(berth)
  }
}

// The legs are the route's pipes, and lead from `start` to `end` with none of them twice.
spec fn is_way(plant: Plant, start: Place, route: [Int], end: Place, legs: [Leg]) -> Bool {
  legs.size == route.size
    and (every at, leg in legs { leg.pipe == route[at] and leg.pipe < plant.pipes.size })
    and leads(plant, start, legs, end)
    and has_no_pipe_twice(legs)
}

// Each leg begins where the one before it ends, and that's never a tank or a berth.
spec fn leads(plant: Plant, start: Place, legs: [Leg], end: Place) -> Bool {
  if legs.is_empty() { return start == end }
  plant.inlet(legs[0]) == start
    and plant.outlet(legs[legs.size - 1]) == end
    and every at in 1..legs.size {
      plant.inlet(legs[at]) == plant.outlet(legs[at - 1])
        and plant.inlet(legs[at]) is some(:junction(_))
    }
}

pub spec fn Plan.uses(self, equipment: Equipment) -> Bool {
  match equipment {
    :pipe(pipe) => goes_through(@legs, pipe)
    :tank(tank) =>
      (@source is :tank(from) and from == tank) or (@destination is :tank(to) and to == tank)
    :cargo(id) => @stage_of is some(own) and own == id
  }
}

pub spec fn Plan.shares_with(self, other: Plan) -> Bool {
  any equipment: Equipment { @uses(equipment) and other.uses(equipment) }
}

pub spec fn is_unchanged(equipment: Equipment, plant: Plant, earlier: Plant) -> Bool {
  match equipment {
    :pipe(pipe) => plant.pipes.get(pipe) == earlier.pipes.get(pipe)
    :tank(tank) => plant.tanks.get(tank) == earlier.tanks.get(tank)
    :cargo(_) => true
  }
}

// What it has to have to itself. A berth can serve several lines at once.
pub fn Plan.equipment(self) -> List<Equipment> {
  claim not result.is_empty() and every each: Equipment { result.has(each) == @uses(each) }

  var equipment = @legs.map(leg => Equipment.pipe(leg.pipe))
  if @source is :tank(id) { equipment.push(:tank(id)) }
  if @destination is :tank(id) { equipment.push(:tank(id)) }
  if @stage_of is some(id) { equipment.push(:cargo(id)) }
  equipment
}

fn Source.place(self) -> Place {
  match self {
    :tank(tank) => :tank(tank)
    :ship(ship) => :berth(ship.berth)
  }
}

fn Destination.place(self) -> Place {
  match self {
    :tank(tank) => :tank(tank)
    :ship(berth) => :berth(berth)
  }
}

// Follows a route's pipes from end to end, to find which way the oil goes through each.
fn trace_route(plant: Plant, start: Place, route: [Int], end: Place) -> List<Leg> fails BadOrder {
  claim if succeeds {
    is_way(plant, start, route, end, result)
  } else {
    every way: List<Leg> { not is_way(plant, start, route, end, way) }
  }

  var legs = List<Leg>(), used = Set<Int>(), here = start
  for step, id in route {
    invariant legs.size == step and leads(plant, start, legs, here) and has_no_pipe_twice(legs)
    invariant every pipe: Int { used.has(pipe) == route[..step].has(pipe) }
    invariant every at, leg in legs { leg.pipe == route[at] and leg.pipe < plant.pipes.size }
    invariant every way: List<Leg> {
      if step > 0 and is_way(plant, start, route, end, way) { plant.outlet(way[step - 1]) == here }
    }

    pipe = plant.pipes.get(id) else fail :unknown_pipe
    if used.has(id) { fail :pipe_used_twice }
    used.add(id)

    // Oil that went by way of a tank would escape its limits and its blending.
    if step > 0 and here is not :junction(_) { fail :route_not_connected }
    if here != pipe.first_end and here != pipe.second_end { fail :route_not_connected }

    is_forward = here == pipe.first_end
    legs.push(Leg { pipe: id, heading: if is_forward { :forward } else { :backward } })
    here = if is_forward { pipe.second_end } else { pipe.first_end }
  }

  if here != end { fail :route_not_connected }
  legs
}
