// Decides whose turn it is. Each pipe and tank has a line of the orders that need it, and an order
// may pump when it's first in all of its lines. The oldest one always is, so there's no deadlock.

pub type Equipment = pipe(Int) | tank(Int)

pub type Queue {
  // What each order needs, by its number. One that has left needs nothing.
  pub readonly needs: List<List<Equipment>>,
  lines: Map<Equipment, Deque<Size>>,
  // The orders whose turn it is. These are kept, so that a tick doesn't visit those that wait.
  pub readonly ready: List<Size>,
}
  claim every id in @ready { id < @needs.size }

pub fn Queue.new() -> Queue {
  claim result.needs.is_empty()

  Queue { needs: [], lines: Map(), ready: [] }
}

// Adds the next order, behind all the others.
pub fn Queue.join(edit self, take needs: List<Equipment>) {
  claim @needs == old @needs + [needs]

  id = @needs.size
  for equipment in needs { @lines.get_or_insert(equipment, Deque()).push_back(id) }
  @needs.push(needs)
  @admit(id)
}

// Removes an order, whether or not it's had its turn.
pub fn Queue.leave(edit self, id: Size) {
  proved require id < @needs.size
  claim @needs.size == old @needs.size

  @ready.retain(other => other != id)
  for equipment in replace(edit @needs[id], []) {
    edit line = @lines.get(equipment) else panic("join made each of the order's lines")

    // One that left from further back is only dropped once it's first, which saves searching.
    while line.first() is some(first) and @needs.get(first)?.is_empty() == true { line.pop_front() }
    if line.first() is some(next) { @admit(next) }
  }
}

fn Queue.admit(edit self, id: Size) {
  claim @needs == old @needs

  needs = @needs.get(id) else panic("only an order that joined is in a line")
  if needs.all(equipment => @lines.get(equipment)?.first() == id) { @ready.push_unique(id) }
}
