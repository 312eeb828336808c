import ./reasons { Reason }
import ./samples {
  at, blocked, ended, failed, history_of, node_set, released, repaired, reserved, started,
  submitted, unblocked,
}

test "a job's events make the same row in any order, and repeats change nothing" {
  events = [submitted(10, "j", "p", 2), started(20, "j", "3-4"), ended(30, "j")]
  order = each([0, 1, 2], [0, 2, 1], [1, 0, 2], [1, 2, 0], [2, 0, 1], [2, 1, 0])
  var history = history_of(4, [])
  for index in order { expect history.record(events[index]) == :recorded }
  for index in order { expect history.record(events[index]) == :repeated }
  expect history.jobs.get("j") == Job {
    submission: Submission { at: at(10), project: "p", node_count: 2 },
    start: Start { at: at(20), nodes: node_set("3,4") },
    end: at(30),
  }
}

test "an event that contradicts a recorded one is refused" {
  var history = history_of(4, [submitted(10, "j", "p", 2), started(20, "j", "3-4"), ended(30, "j")])
  event = each(
    submitted(11, "j", "p", 2),
    submitted(10, "j", "q", 2),
    submitted(10, "j", "p", 1),
    started(21, "j", "3-4"),
    started(20, "j", "3"),
    ended(31, "j"),
  )

  expect history.record(event) fails Refusal.contradiction
}

test "a job's times can be equal, but can't go backward" {
  _ = history_of(4, [submitted(10, "j", "p", 1), started(10, "j", "1"), ended(10, "j")])
  (first, second) = each(
    (submitted(10, "j", "p", 1), started(9, "j", "1")),
    (submitted(10, "j", "p", 1), ended(9, "j")),
    (ended(9, "j"), started(10, "j", "1")),
  )

  var history = history_of(4, [first])
  expect history.record(second) fails Refusal.out_of_order
}

test "an event has to fit the machine" {
  var history = History()
  expect history.record(ended(0, "j")) fails Refusal.no_machine
  expect history.set_node_count(4)
  expect history.record(submitted(0, "j", "p", 5)) fails Refusal.too_many_nodes
  expect history.record(started(0, "j", "1,5")) fails Refusal.no_such_node
  for event in [failed(0, 5), repaired(0, 5), reserved(0, 9, "r", "4-5")] {
    expect history.record(event) fails Refusal.no_such_node
  }

  expect not history.has_events()
  expect history.record(submitted(0, "j", "p", 4)) == :recorded
}

test "any event fixes the machine's size, and can be repeated" {
  event = each(
    ended(0, "j"),
    failed(0, 4),
    repaired(0, 4),
    reserved(0, 9, "r", "4"),
    released(0, "r"),
    blocked(0, "j", :quota),
    unblocked(0, "j", :user),
  )
  var history = history_of(4, [event])
  expect not history.set_node_count(5)
  expect history.record(event) == :repeated
}

test "a node can fail and be repaired in the same second" {
  history = history_of(4, [repaired(7, 2), failed(7, 2)])
  expect history.node_news.get((2, 7)) == NodeNews { failed: true, repaired: true }
}

test "blocks contradict nothing, whenever they're dated or posted" {
  life = [submitted(10, "j", "p", 2), started(20, "j", "3-4"), ended(30, "j")]
  second = each(0, 10, 25, 40)
  blocks =
    Reason.all.flat_map(reason => [blocked(second, "j", reason), unblocked(second, "j", reason)])
  events = each(life + blocks, blocks + life)
  var history = history_of(4, [])
  for event in events { expect history.record(event) == :recorded }
  for event in events { expect history.record(event) == :repeated }
}

test "a reservation is made once and released once" {
  var history = history_of(4, [released(5, "r"), reserved(0, 9, "r", "1-2")])
  event = each(released(6, "r"), reserved(0, none, "r", "1-2"), reserved(0, 9, "r", "1-2", "j"))
  expect history.record(event) fails Refusal.contradiction
  expect history.record(reserved(9, 8, "s", "1")) fails Refusal.ends_before_it_begins
}
