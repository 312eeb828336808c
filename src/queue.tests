const large = Waiter { node_count: 8, job: 0 }
const small = Waiter { node_count: 3, job: 1 }

test "too few nodes are free only while the smallest waiting job wouldn't fit" {
  var queue = Queue()
  expect queue.idle_cause(2) == :no_demand
  queue.join(large, :ready)
  queue.join(small, :ready)
  expect queue.idle_cause(2) == :too_few_nodes_free
  expect queue.idle_cause(3) == :unexplained
  queue.leave(small, :ready)
  expect queue.idle_cause(7) == :too_few_nodes_free
}

test "held nodes help only the job that they're held for" {
  var queue = Queue()
  queue.join(large, :ready)
  queue.join(small, :ready)
  queue.add_held(large, 6)
  expect queue.idle_cause(1) == :too_few_nodes_free
  expect queue.idle_cause(2) == :unexplained
  queue.leave(large, :ready)
  expect queue.idle_cause(2) == :too_few_nodes_free
  queue.add_held(large, -6)
  expect queue.held.is_empty()
}

test "blocks get the blame if no job is ready, or if only a blocked job would fit" {
  var queue = Queue()
  queue.join(small, :blocked)
  expect queue.idle_cause(2) == :jobs_blocked
  queue.join(large, :ready)
  expect queue.idle_cause(2) == :too_few_nodes_free
  expect queue.idle_cause(3) == :jobs_blocked
  expect queue.idle_cause(8) == :unexplained
  queue.add_held(small, 1)
  expect queue.idle_cause(2) == :jobs_blocked
}
