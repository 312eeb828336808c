import ./events { Event }
import ./nodes { NodeCount, max_nodes }
import ./periods { first_second, last_second }
import ./samples { answered, ended, failed, history_of, repaired, reserved, started, submitted }
import ./timeline { timeline_of }

fn account(node_count: NodeCount, from: Second, to: Second, events: [Event]) -> Account {
  history = history_of(node_count, events)
  account_for(answered(timeline_of(history, Period { from, to })))
}

test "each kind of time has its category" {
  events = [
    submitted(10, "small", "p", 6),  // It would fit, but only starts at 20.
    started(20, "small", "1-6"),
    submitted(30, "large", "q", 9),
    reserved(40, none, "drain", "1-9", "large"),
    ended(50, "small"),
    started(50, "large", "1-9"),
    failed(50, 10),
    repaired(60, 10),
    reserved(60, 70, "upgrade", "10"),
  ]

  expect account(10, 0, 10, events).categories == Categories { no_demand: 100 }
  expect account(10, 10, 20, events).categories == Categories { unexplained: 100 }
  expect account(10, 20, 30, events).categories == Categories { running: 60, no_demand: 40 }
  expect account(10, 30, 40, events).categories
    == Categories { running: 60, too_few_nodes_free: 40 }
  expect account(10, 40, 50, events).categories
    == Categories { running: 60, held_for_large_job: 30, too_few_nodes_free: 10 }
  expect account(10, 50, 60, events).categories == Categories { running: 90, down: 10 }
  expect account(10, 60, 70, events).categories == Categories { running: 90, reserved: 10 }
  expect account(10, 35, 35, events).categories == Categories {}
  expect account(10, 0, 70, events).used == [180, 180]
}

test "a node that two jobs claim is charged to the one that had it first" {
  events = [started(0, "b", "1-2"), started(5, "a", "2-3"), ended(8, "b")]
  expect account(3, 0, 10, events) == Account {
    categories: Categories { running: 23, no_demand: 7 },
    conflicted: 3,
    used: [16, 7],
  }
}

test "a job isn't charged for a node that's down" {
  expect account(2, 0, 10, [started(0, "j", "1-2"), failed(6, 2)])
    == Account { categories: Categories { running: 16, down: 4 }, conflicted: 4, used: [16] }
}

test "the largest machine can be accounted for over all of time" {
  whole = account(max_nodes, first_second, last_second, [started(0, "j", "1-1000000")])
  expect whole.categories
    == Categories { running: 253_402_300_799_000_000, no_demand: 62_167_219_200_000_000 }
}
