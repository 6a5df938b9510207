// A terminal's tanks and pipes, and the oil in them.

import ./pipe { Pipe, PipeProblem, PipeSetup, listed }
import ./tank { Tank, TankProblem, TankSetup }

// A terminal as the rehearsal begins. Grades, tanks and pipes are each numbered from 0.
pub data Layout { grade_count: u16, tanks: List<TankSetup>, pipes: List<PipeSetup> }

pub data BadTank { tank: Int, problem: TankProblem }
pub data BadPipe { pipe: Int, problem: PipeProblem }
pub type BadLayout = tank(BadTank) | pipe(BadPipe)

pub type Plant {
  pub readonly grade_count: u16,
  pub readonly tanks: List<Tank>,
  pub readonly pipes: List<Pipe>,
}

pub fn Plant.new(layout: Layout) -> Plant fails BadLayout {
  claim if succeeds { result.is_built_from(layout) }
  claim if succeeds {
    every grade: Int { result.amount(grade) == layout.amount(grade) }
  }

  var tanks = List<Tank>(), pipes = List<Pipe>()
  for at, setup in layout.tanks {
    invariant tanks.size == at and every id, tank in tanks { tank.is_built_from(layout.tanks[id]) }
    invariant every grade: Int {
      tanks.sum(tank => tank.amount(grade))
        == layout.tanks[..at].sum(each => each.makeup.get(grade) else 0)
    }

    tanks.push(Tank.new(setup, layout.grade_count) catch problem {
      fail :tank(BadTank { tank: at, problem })
    })
  }

  for at, setup in layout.pipes {
    invariant pipes.size == at
      and every id, pipe in pipes { pipe.volume == layout.pipes[id].volume }
    invariant every grade: Int {
      pipes.sum(pipe => pipe.amount(grade))
        == layout.pipes[..at].sum(each => listed(each.contents, grade))
    }

    pipes.push(Pipe.new(setup, layout.grade_count, tanks.size) catch problem {
      fail :pipe(BadPipe { pipe: at, problem })
    })
  }

  Plant { grade_count: layout.grade_count, tanks, pipes }
}

pub spec fn Plant.is_built_from(self, layout: Layout) -> Bool {
  @grade_count == layout.grade_count
    and @tanks.size == layout.tanks.size
    and @pipes.size == layout.pipes.size
    and (every id, tank in @tanks { tank.is_built_from(layout.tanks[id]) })
    and (every id, pipe in @pipes { pipe.volume == layout.pipes[id].volume })
}

// The liters of a grade in all the tanks and pipes.
pub spec fn Plant.amount(self, grade: Int) -> Int {
  @tanks.sum(tank => tank.amount(grade)) + @pipes.sum(pipe => pipe.amount(grade))
}

pub spec fn Layout.amount(self, grade: Int) -> Int {
  @tanks.sum(tank => tank.makeup.get(grade) else 0)
    + @pipes.sum(pipe => listed(pipe.contents, grade))
}
