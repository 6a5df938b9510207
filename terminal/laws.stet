// Rules that compare several calls. Nothing runs these, and they're only here to be proved. They
// read a terminal's private fields, so they can't be in a proved.stet.

part of parcels

// **New totals.** Changing a total as soon as it's placed leaves the same orders and cargoes as
// placing it so, and the orders decide whose turn it is.
pub fn first_total_leaves_no_trace(
  terminal: Terminal,
  cargo: CargoOrder,
  liters: Int,
) -> ProofOnly<Bool> {
  claim succeeds == (cargo.is_possible(terminal.plant) and 1 <= liters <= max_liters)
  claim if succeeds { result }

  var placed = terminal, changed = terminal
  _ = placed.place_cargo(CargoOrder { ..cargo, liters })
  id = changed.place_cargo(cargo)
  changed.change_cargo_total(id, liters)
  prove changed.cargoes == placed.cargoes
  prove every at in 0..cargo.stages.size {
    changed.jobs[terminal.jobs.size + at].plan == placed.jobs[terminal.jobs.size + at].plan
  }

  proof_only(
    changed.jobs == placed.jobs
      and changed.cargoes == placed.cargoes
      and changed.plant == placed.plant
      and changed.now == placed.now
  )
}
