const large = Waiter { node_count: 8, job: 0 }
const small = Waiter { node_count: 3, job: 1 }

test "too few nodes are free only while the smallest waiting job wouldn't fit" {
  var queue = Queue()
  expect queue.idle_cause(2) == :no_demand
  queue.join(large)
  queue.join(small)
  expect queue.idle_cause(2) == :too_few_nodes_free
  expect queue.idle_cause(3) == :unexplained
  queue.leave(small)
  expect queue.idle_cause(7) == :too_few_nodes_free
}

test "held nodes help only the job that they're held for" {
  var queue = Queue()
  queue.join(large)
  queue.join(small)
  queue.add_held(large, 6)
  expect queue.idle_cause(1) == :too_few_nodes_free
  expect queue.idle_cause(2) == :unexplained
  queue.leave(large)
  expect queue.idle_cause(2) == :too_few_nodes_free
  queue.add_held(large, -6)
  expect queue.held.is_empty()
}
