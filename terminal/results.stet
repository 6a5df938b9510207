// What a terminal's calls return to C.

part of parcels

// A tank as it stands.
pub data TankState {
  // In liters.
  level: Int,
  // The liters of each grade.
  makeup: List<Int>,
  // How long it has to rest before it may supply a ship or a tank, or 0 if it has settled.
  settling_left_ms: Int,
}

// A pipe as it stands.
pub data PipeState {
  is_open: Bool,
  // Its oil from its first end to its second, split where the grade changes, as an order's arrivals
  // are. Each part is the liters of each grade.
  contents: List<List<Int>>,
}

// An order is `queued` while an earlier one needs one of its pipes or tanks, or is a stage of the
// same cargo.
pub type Status = queued | held(Hold) | pumping | ended(End)

// Oil that reached an order's destination with no change of grade. That is, each grade's share
// stayed less than 1 part in 10,000 from its share in the blend that this began with.
pub data Arrival {
  // When its first liter arrived.
  at_ms: Int,
  // The liters of each grade, so far.
  makeup: List<Int>,
}

spec fn amount_in_arrivals(arrivals: [Arrival], grade: Int) -> Int {
  arrivals.sum(arrival => arrival.makeup.get(grade) else 0)
}

// There's one arrival for each of the row's stretches, with just that stretch's oil.
spec fn are_arrivals_of(arrivals: [Arrival], row: [Liter]) -> Bool {
  stretches = stretches_of(row)
  arrivals.size == stretches.size and every at, arrival in arrivals {
    every grade, liters in arrival.makeup { liters == amount_in_row(stretches[at], grade) }
  }
}

// What an order has done so far.
pub data Delivery {
  status: Status,
  // How much has left the source, which is also how much has arrived.
  liters: Int,
  // The liters of each grade that left the source.
  sent: List<Int>,
  // The liters of each grade that arrived. The difference from `sent` is what the line did.
  received: List<Int>,
  // What arrived, in order. Each after the first is a change of grade.
  arrivals: List<Arrival>,
}

// The first of a cargo's stages that hasn't ended, counting from 0.
pub data CurrentStage { stage: Int, status: Status }

pub type CargoStatus = at_stage(CurrentStage) | ended(CargoEnd)

// What a cargo has done so far.
pub data CargoState {
  status: CargoStatus,
  // Its stages' order numbers, by which each can be read or canceled.
  orders: List<Int>,
  // How much its stages have moved.
  liters: Int,
  // The rest of its total, even if it has ended.
  liters_left: Int,
  // The liters of each grade that left its stages' sources.
  sent: List<Int>,
  // The liters of each grade that arrived.
  received: List<Int>,
  // All that its stages delivered, read as one delivery. A switch of tanks is not in itself a
  // change of grade.
  arrivals: List<Arrival>,
}

pub type BadTick = negative | past_max_ms
pub type BadCommand = unknown_pipe | unknown_order | already_ended | unknown_cargo

pub type BadTotal =
  | unknown_cargo
  | already_ended
  | out_of_range
  // The cargo has already moved more than this, and may never move more than its total.
  | below_liters_moved

fn arrivals_of(receipt: Receipt, grade_count: Size) -> List<Arrival> {
  receipt.stretches.map(stretch => Arrival {
    at_ms: stretch.at_ms,
    makeup: stretch.makeup.list(grade_count),
  })
}

fn Terminal.status(self, order: Size) -> Status {
  proved require order < @jobs.size
  claim (result is :queued) == (@jobs[order].end is none and not has_turn(@jobs, order))
  claim (result is :pumping) == (has_turn(@jobs, order) and @jobs[order].hold(@plant, @now) is none)
  claim if @jobs[order].end is some(end) { result == :ended(end) } else { result is not :ended(_) }

  proof ready_is_turn(@queue, @jobs, order)
  if @jobs[order].end is some(end) { return :ended(end) }
  if not @queue.ready.has(order) { return :queued }
  if @jobs[order].hold(@plant, @now) is some(hold) { :held(hold) } else { :pumping }
}

fn Terminal.cargo_status(self, cargo: CargoJob) -> CargoStatus {
  proved require cargo.stop <= @jobs.size

  if cargo.end is some(end) { return :ended(end) }
  :at_stage(CurrentStage { stage: cargo.current - cargo.first, status: @status(cargo.current) })
}
