// Decides whose turn it is. Each pipe and tank has a waitlist of the orders that need it, and an
// order may pump when it's first in all of its waitlists. The oldest one always is, so there's no
// deadlock.

// A cargo has a waitlist too, which is what makes its stages run one at a time.
pub type Equipment = pipe(Int) | tank(Int) | cargo(Int)

// What each order needs, by its number. One that has left needs nothing.
type Needs = List<List<Equipment>>
type Waitlists = Map<Equipment, Deque<Size>>

pub type Queue {
  pub readonly needs: Needs,
  waitlists: Waitlists,
  // How many of each order's needs, from the first on, it has been found to be first for.
  // It never loses such a place, so a long route is only looked over once.
  cleared: List<Size>,
  // The orders whose turn it is. These are kept, so that a tick doesn't visit those that wait.
  pub readonly ready: List<Size>,
}
  // **One at a time.** An order only has its turn once no earlier one needs what it does.
  claim every id in @ready { id < @needs.size and is_first(@needs, id) }
  // **None is left out.**
  claim every id, wanted in @needs {
    if not wanted.is_empty() and is_first(@needs, id) { @ready.has(id) }
  }
  claim has_no_repeats(@ready)
  claim are_cleared(@cleared, @needs, @ready)
  claim every equipment: Equipment {
    is_waitlist_for(equipment, waitlist_of(@waitlists, equipment), @needs)
  }
  claim every equipment: Equipment { has_live_front(waitlist_of(@waitlists, equipment), @needs) }

// No earlier order needs anything that this one does.
pub spec fn is_first(needs: [List<Equipment>], id: Int) -> Bool {
  0 <= id < needs.size and every earlier in 0..id {
    every equipment in needs[id] { not needs[earlier].has(equipment) }
  }
}

// No earlier order needs any of the first `count` things that this one does.
spec fn is_first_for(needs: [List<Equipment>], id: Int, count: Int) -> Bool {
  0 <= id < needs.size and 0 <= count <= needs[id].size and every earlier in 0..id {
    every at in 0..count { not needs[earlier].has(needs[id][at]) }
  }
}

// An order is ready just when all of its needs are cleared.
spec fn are_cleared(cleared: [Size], needs: [List<Equipment>], ready: [Size]) -> Bool {
  cleared.size == needs.size and every id, wanted in needs {
    is_first_for(needs, id, cleared[id])
      and (wanted.is_empty() or ready.has(id) == (cleared[id] == wanted.size))
  }
}

pub spec fn has_no_repeats(ids: [Size]) -> Bool {
  every later in 0..ids.size {
    every earlier in 0..later { ids[earlier] != ids[later] }
  }
}

spec fn waitlist_of(waitlists: Waitlists, equipment: Equipment) -> [Size] {
  if waitlists.get(equipment) is some(waitlist) { waitlist.items() } else { [] }
}

// A waitlist has every order that needs its equipment, oldest first. Any others in it have left.
spec fn is_waitlist_for(equipment: Equipment, waitlist: [Size], needs: [List<Equipment>]) -> Bool {
  (every later in 0..waitlist.size {
    every earlier in 0..later { waitlist[earlier] <= waitlist[later] }
  })
    and (every id in waitlist {
      id < needs.size and (needs[id].is_empty() or needs[id].has(equipment))
    })
    and every id, wanted in needs {
      if wanted.has(equipment) { waitlist.has(id) }
    }
}

spec fn has_live_front(waitlist: [Size], needs: [List<Equipment>]) -> Bool {
  waitlist.is_empty() or (waitlist[0] < needs.size and not needs[waitlist[0]].is_empty())
}

pub fn Queue.new() -> Queue {
  claim result.needs.is_empty()

  Queue { needs: [], waitlists: Map(), cleared: [], ready: [] }
}

// Adds the next order, behind all the others.
pub fn Queue.join(edit self, take needs: List<Equipment>) {
  claim @needs == old @needs + [needs]
  claim every id in old @ready { @ready.has(id) }
  claim every id in @ready { id == old @needs.size or (old @ready).has(id) }

  id = @needs.size
  for at, equipment in needs {
    invariant every each: Equipment {
      is_waitlist_for(each, waitlist_of(@waitlists, each), @needs + [needs[..at]])
    }

    invariant every each: Equipment {
      has_live_front(waitlist_of(@waitlists, each), @needs + [needs[..at]])
    }

    invariant at > 0 or identical(@waitlists, old @waitlists)

    spec before = @waitlists
    @waitlists.get_or_insert(equipment, Deque()).push_back(id)
    prove waitlist_of(@waitlists, equipment) == waitlist_of(before, equipment) + [id]
    prove every each: Equipment {
      each == equipment or waitlist_of(@waitlists, each) == waitlist_of(before, each)
    }

    prove needs[..at + 1] == needs[..at] + [equipment]
    prove every each: Equipment {
      is_waitlist_for(each, waitlist_of(@waitlists, each), @needs + [needs[..at + 1]])
        and has_live_front(waitlist_of(@waitlists, each), @needs + [needs[..at + 1]])
    } by {
      needs_one_more(
        each,
        waitlist_of(before, each),
        waitlist_of(@waitlists, each),
        @needs,
        needs[..at],
        equipment,
      )
    }
  }

  @needs.push(needs)
  @cleared.push(count_cleared(@waitlists, @needs, id, 0))
  if @cleared[id] == @needs[id].size { @ready.push(id) }
}

// Removes an order, whether or not it's had its turn.
pub fn Queue.leave(edit self, id: Size) {
  proved require id < @needs.size
  claim @needs == (old @needs).with_item_at(id, [])
  claim not @ready.has(id) and every other in old @ready { other == id or @ready.has(other) }
  claim every other in @ready { (old @ready).has(other) or not @needs[other].is_empty() }

  @ready.retain(other => other != id)
  freed = replace(edit @needs[id], [])
  @cleared[id] = 0
  for at, equipment in freed {
    invariant every each: Equipment { is_waitlist_for(each, waitlist_of(@waitlists, each), @needs) }
    invariant every each: Equipment { @waitlists.has(each) == (old @waitlists).has(each) }
    invariant every each: Equipment {
      freed[at..].has(each) or has_live_front(waitlist_of(@waitlists, each), @needs)
    }

    spec before = @waitlists
    prove waitlist_of(old @waitlists, equipment).has(id)
    drop_those_that_left(edit @waitlists[equipment], @needs, equipment)
    prove every each: Equipment {
      each == equipment or waitlist_of(@waitlists, each) == waitlist_of(before, each)
    }
  }

  // Only an order that's now at the front of one of those waitlists can have come to its turn.
  for at, equipment in freed {
    invariant every each in @ready { each < @needs.size and is_first(@needs, each) }
    invariant has_no_repeats(@ready) and are_cleared(@cleared, @needs, @ready)
    invariant not @ready.has(id) and every other in old @ready { other == id or @ready.has(other) }
    invariant every other, wanted in @needs {
      every done in freed[..at] {
        if wanted.has(done) and is_first(@needs, other) { @ready.has(other) }
      }
    }

    prove is_waitlist_for(equipment, waitlist_of(@waitlists, equipment), @needs)
      and has_live_front(waitlist_of(@waitlists, equipment), @needs)
    next = @waitlists.get(equipment)?.first() else continue
    prove next == waitlist_of(@waitlists, equipment)[0]
    if @cleared[next] == @needs[next].size { continue }
    @cleared[next] = count_cleared(@waitlists, @needs, next, @cleared[next])
    if @cleared[next] == @needs[next].size { @ready.push(next) }
  }
}

// One that left from further back is only dropped once it's first, which saves searching.
fn drop_those_that_left(
  edit waitlist: Deque<Size>,
  needs: [List<Equipment>],
  equipment: Equipment,
) {
  proved require is_waitlist_for(equipment, waitlist.items(), needs)
  claim is_waitlist_for(equipment, waitlist.items(), needs)
    and has_live_front(waitlist.items(), needs)

  while waitlist.first() is some(first) and needs[first].is_empty() { waitlist.pop_front() }
}

// Counts on from the needs that are `known` to be cleared, up to one for which the order has to
// wait.
fn count_cleared(waitlists: Waitlists, needs: [List<Equipment>], id: Size, known: Size) -> Size {
  proved require is_first_for(needs, id, known)
  proved require every equipment: Equipment {
    is_waitlist_for(equipment, waitlist_of(waitlists, equipment), needs)
      and has_live_front(waitlist_of(waitlists, equipment), needs)
  }

  claim is_first_for(needs, id, result) and (result == needs[id].size) == is_first(needs, id)

  for at in known..needs[id].size {
    if waitlists.get(needs[id][at])?.first() != id { return at }
  }

  needs[id].size
}

// The newest order, which has joined the waitlists for `so_far`, joins the one for `added`.
proof fn needs_one_more(
  equipment: Equipment,
  before: [Size],
  after: [Size],
  earlier: [List<Equipment>],
  so_far: [Equipment],
  added: Equipment,
) {
  require is_waitlist_for(equipment, before, earlier + [so_far])
    and has_live_front(before, earlier + [so_far])
  require not so_far.is_empty() or every id in before { id < earlier.size }
  require if equipment == added {
    after.size == before.size + 1
      and before.is_prefix_of(after)
      and after[before.size] == earlier.size
  } else {
    after == before
  }

  claim is_waitlist_for(equipment, after, earlier + [so_far + [added]])
  claim has_live_front(after, earlier + [so_far + [added]])
}
