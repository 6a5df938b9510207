test "an order waits for every earlier one that shares something with it" {
  var queue = Queue.new()
  queue.join([:pipe(0)])
  queue.join([:pipe(0), :tank(1)])
  queue.join([:tank(1)])
  queue.join([:pipe(1)])
  expect queue.ready == [0, 3]
  queue.leave(0)
  expect queue.ready == [3, 1]
  queue.leave(1)
  expect queue.ready == [3, 2]
}

type Pipes = (Bool, Bool, Bool, Bool)
type Step = join(Pipes) | leave(u8)

test "a queue agrees with a search of all earlier orders" (steps: List<Step>) {
  var queue = Queue.new(), all_needs = List<List<Equipment>>(), waiting = List<Size>()
  for step in steps {
    match step {
      :join((a, b, c, d)) => {
        var needs = List<Equipment>()
        for pipe, is_needed in [a, b, c, d] {
          if is_needed { needs.push(:pipe(pipe)) }
        }

        waiting.push(all_needs.size)
        all_needs.push(needs)
        queue.join(needs)
      }
      :leave(pick) => if not waiting.is_empty() {
        queue.leave(waiting.remove(Int(pick) % waiting.size))
      }
    }

    expected = waiting.filter(
      id => not waiting.any(
        earlier => earlier < id and all_needs[earlier].any(need => all_needs[id].has(need))
      )
    )
    expect queue.ready.sorted() == expected
  }
}
