// A terminal's tanks and pipes, and the oil in them.

import /oil/batch { amount_in, liters_in, row_of }
import /oil/makeup { Makeup }
import /oil/parcel { Liter, Parcel }
import /oil/units { Liters, Ms }
import ./pipe { Heading, Pipe, PipeProblem, PipeSetup, Place, listed }
import ./tank { Tank, TankProblem, TankSetup }

// A terminal as the rehearsal begins. Grades, tanks and pipes are each numbered from 0.
pub data Layout { grade_count: u16, tanks: List<TankSetup>, pipes: List<PipeSetup> }

pub spec fn Layout.is_valid(self) -> Bool {
  (every tank in @tanks { tank.is_valid(@grade_count) })
    and every pipe in @pipes { pipe.is_valid(@grade_count, @tanks.size) }
}

pub data BadTank { tank: Int, problem: TankProblem }
pub data BadPipe { pipe: Int, problem: PipeProblem }
pub type BadLayout = tank(BadTank) | pipe(BadPipe)

// One pipe of a route, and the way that oil goes through it.
pub data Leg { pipe: Size, heading: Heading }

pub spec fn has_no_pipe_twice(legs: [Leg]) -> Bool {
  every later in 0..legs.size {
    every earlier in 0..later { legs[earlier].pipe != legs[later].pipe }
  }
}

pub spec fn goes_through(legs: [Leg], pipe: Int) -> Bool {
  any leg in legs { leg.pipe == pipe }
}

// The liters that lie along a route, from its far end back to its start.
pub spec fn row_along(pipes: [Pipe], legs: [Leg]) -> [Liter] {
  last = legs.last() else return []
  pipe = pipes.get(last.pipe) else return []
  pipe.row(last.heading) + row_along(pipes, legs[..legs.size - 1])
}

pub type Plant {
  pub readonly grade_count: u16,
  pub readonly tanks: List<Tank>,
  pub readonly pipes: List<Pipe>,
}

pub fn Plant.new(layout: Layout) -> Plant fails BadLayout {
  claim succeeds == layout.is_valid()
  claim if succeeds { result.is_built_from(layout) }
  claim if succeeds {
    every grade: Int { result.amount(grade) == layout.amount(grade) }
  }

  var tanks = List<Tank>(), pipes = List<Pipe>()
  for at, setup in layout.tanks {
    invariant every grade: Int {
      tanks.sum(tank => tank.amount(grade))
        == layout.tanks[..at].sum(each => each.makeup.get(grade) else 0)
    }

    tanks.push(Tank.new(setup, layout.grade_count) catch problem {
      fail :tank(BadTank { tank: at, problem })
    })
  }

  for at, setup in layout.pipes {
    pipes.push(Pipe.new(setup, layout.grade_count, tanks.size) catch problem {
      fail :pipe(BadPipe { pipe: at, problem })
    })
  }

  Plant { grade_count: layout.grade_count, tanks, pipes }
}

pub spec fn Plant.is_built_from(self, layout: Layout) -> Bool {
  @grade_count == layout.grade_count
    and @tanks.size == layout.tanks.size
    and @pipes.size == layout.pipes.size
    and (every id, tank in @tanks { tank.is_built_from(layout.tanks[id]) })
    and (every id, pipe in @pipes { pipe.is_built_from(layout.pipes[id]) })
}

// Where oil enters a leg, or none if there's no such pipe.
pub spec fn Plant.inlet(self, leg: Leg) -> Place? {
  pipe = try @pipes.get(leg.pipe)
  if leg.heading is :forward { pipe.first_end } else { pipe.second_end }
}

pub spec fn Plant.outlet(self, leg: Leg) -> Place? {
  pipe = try @pipes.get(leg.pipe)
  if leg.heading is :forward { pipe.second_end } else { pipe.first_end }
}

// The liters of a grade in all the tanks and pipes.
pub spec fn Plant.amount(self, grade: Int) -> Int {
  @tanks.sum(tank => tank.amount(grade)) + @pipes.sum(pipe => pipe.amount(grade))
}

pub spec fn Layout.amount(self, grade: Int) -> Int {
  @tanks.sum(tank => tank.makeup.get(grade) else 0)
    + @pipes.sum(pipe => listed(pipe.contents, grade))
}

// Says what any amount of pumping from the time `since` may do to a plant.
pub spec fn Plant.can_follow(self, earlier: Plant, since: Int) -> Bool {
  @grade_count == earlier.grade_count
    and @tanks.size == earlier.tanks.size
    and @pipes.size == earlier.pipes.size
    and (every id, tank in @tanks { tank.can_follow(earlier.tanks[id], since) })
    and (every id, pipe in @pipes { pipe.can_follow(earlier.pipes[id]) })
}

// No tank has lost a liter of any grade, if its wait was to last until `time` or later.
pub spec fn Plant.keeps_unsettled_oil(self, earlier: Plant, time: Int) -> Bool {
  @tanks.size == earlier.tanks.size and every id, tank in earlier.tanks {
    if time <= tank.settled_at {
      every grade: Int { @tanks[id].amount(grade) >= tank.amount(grade) }
    }
  }
}

// Every liter is where it was.
pub spec fn Plant.has_same_oil(self, earlier: Plant) -> Bool {
  @tanks == earlier.tanks
    and @pipes.size == earlier.pipes.size
    and every id, pipe in @pipes { pipe.has_same_oil(earlier.pipes[id]) }
}

pub fn Plant.set_valve(edit self, pipe: Size, is_open: Bool) {
  proved require pipe < @pipes.size
  claim @has_same_oil(old self) and @pipes[pipe].is_open == is_open
  claim every id, other in @pipes { id == pipe or other == old @pipes[id] }

  @pipes[pipe].set_valve(is_open)
}

pub fn Plant.draw(edit self, tank: Size, liters: Liters) -> Parcel {
  proved require tank < @tanks.size and liters <= @tanks[tank].available()
  claim result.liters() == liters and @tanks[tank].level() == old @tanks[tank].level() - liters
  claim every grade: Int {
    @amount(grade) + result.amount(grade) == (old self).amount(grade)
  }

  claim every since: Int { @can_follow(old self, since) }
  claim every id, other in @tanks { id == tank or other == old @tanks[id] }
  claim @pipes == old @pipes and result.row() == (old @tanks[tank].oil).row()[..liters]

  @tanks[tank].draw(liters)
}

pub fn Plant.fill(edit self, tank: Size, incoming: Makeup, filled_at: Ms) {
  proved require tank < @tanks.size and 0 < incoming.total <= @tanks[tank].room()
  claim @tanks[tank].level() == old @tanks[tank].level() + incoming.total
  claim @tanks[tank].settled_at
    == max(old @tanks[tank].settled_at, filled_at + @tanks[tank].settling_ms)
  claim every grade: Int {
    @amount(grade) == (old self).amount(grade) + incoming.of(grade)
  }

  claim @can_follow(old self, filled_at)
  claim every id, other in @tanks { id == tank or other == old @tanks[id] }
  claim @pipes == old @pipes

  @tanks[tank].fill(incoming, filled_at)
}

// Pushes a parcel into a route's first pipe, and returns what that pushes out of its last.
pub fn Plant.push(edit self, legs: [Leg], take parcel: Parcel) -> List<Parcel> {
  proved require every leg in legs { leg.pipe < @pipes.size and @pipes[leg.pipe].is_open }
  proved require has_no_pipe_twice(legs)
  claim liters_in(result) == parcel.liters()
  claim every grade: Int {
    @amount(grade) + amount_in(result, grade) == (old self).amount(grade) + parcel.amount(grade)
  }

  claim @tanks == old @tanks and every since: Int { @can_follow(old self, since) }

  claim every id, pipe in @pipes { goes_through(legs, id) or pipe == old @pipes[id] }

  // **Order.** The route behaves as one long pipe.
  claim row_of(result) + row_along(@pipes, legs) == row_along(old @pipes, legs) + parcel.row()

  liters = parcel.liters()
  spec entering = parcel.row()
  var moving: List<Parcel> = [parcel]
  for at, leg in legs {
    invariant @pipes.size == old @pipes.size
    invariant every id, pipe in @pipes { goes_through(legs[..at], id) or pipe == old @pipes[id] }
    invariant row_of(moving) + row_along(@pipes, legs[..at])
      == row_along(old @pipes, legs[..at]) + entering

    spec before = @pipes
    prove @pipes[leg.pipe] == old @pipes[leg.pipe]
    moving = @pipes[leg.pipe].push(leg.heading, moving, liters)
    proof only_its_pipes_matter(before, @pipes, legs[..at])
    prove legs[..at + 1][..at] == legs[..at]
  }

  moving
}

pub proof fn only_its_pipes_matter(before: [Pipe], after: [Pipe], legs: [Leg]) {
  require every leg in legs {
    leg.pipe < min(before.size, after.size)
      and before[leg.pipe].row(leg.heading) == after[leg.pipe].row(leg.heading)
  }

  claim row_along(before, legs) == row_along(after, legs)

  if not legs.is_empty() { only_its_pipes_matter(before, after, legs[..legs.size - 1]) }
}
