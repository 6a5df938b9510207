// Moves batches of crude through a terminal's shared pipes and tanks. A program in C calls it.
//
// The exports take plain numbers and test them, so that a mistyped one is a failure that the
// operator can be shown, and doesn't stop the caller.

must only panic explicitly

import ./oil/units { Ms }
import ./plant/pipe { listed }
import ./plant/plant { BadLayout, Layout, Plant }

// A terminal in the middle of a rehearsal.
pub type Terminal { plant: Plant, now: Ms }

// A tank as it stands.
pub data TankState {
  // In liters.
  level: Int,
  // The liters of each grade.
  makeup: List<Int>,
  // How long it has to rest before it may supply a ship, or 0 if it has settled.
  settling_left_ms: Int,
}

// A pipe as it stands.
pub data PipeState {
  // Its parcels, from its first end to its second. Each is the liters of each grade.
  contents: List<List<Int>>,
}

// Begins a rehearsal, at time 0.
export fn Terminal.new(layout: Layout) -> Terminal fails BadLayout {
  claim if succeeds { result.plant.is_built_from(layout) }
  claim if succeeds {
    every grade: Int { result.plant.amount(grade) == layout.amount(grade) }
  }

  Terminal { plant: Plant.new(layout), now: 0 }
}

// Returns none if there's no such tank.
export fn Terminal.tank(self, id: Int) -> TankState? {
  claim (result is not none) == (0 <= id < @plant.tanks.size)
  claim if result is some(state) {
    state.level == @plant.tanks[id].level()
      and state.level <= @plant.tanks[id].high_limit
      and every grade, liters in state.makeup { liters == @plant.tanks[id].amount(grade) }
  }

  tank = try @plant.tanks.get(id)
  TankState {
    level: tank.level(),
    makeup: tank.oil.makeup().list(@plant.grade_count),
    settling_left_ms: max(tank.settled_at - @now, 0),
  }
}

// Returns none if there's no such pipe.
export fn Terminal.pipe(self, id: Int) -> PipeState? {
  claim (result is not none) == (0 <= id < @plant.pipes.size)
  claim if result is some(state) {
    every grade in 0..@plant.grade_count {
      listed(state.contents, grade) == @plant.pipes[id].amount(grade)
    }
  }

  pipe = try @plant.pipes.get(id)
  PipeState { contents: pipe.contents().map(parcel => parcel.makeup().list(@plant.grade_count)) }
}
