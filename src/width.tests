// A report's time mustn't depend on how many neighboring nodes each claim has. A test counts steps
// for its CPU time, so it's the same on any machine.
import random
import tasks
import ./breakdown { Breakdown, breakdown_of }
import ./events { Event }
import ./periods { Period }
import ./samples {
  all_reports, answered, ended, failed, history_of, repaired, reserved, started, submitted,
}
import ./sweep { Categories }

const node_count = 100_000
const claim_count = 1000
const period = Period { from: 0, to: 10 * claim_count }

// The five reports need under 100ms together. Visiting each node of each claim needs over 5s.
fn breakdown_if_all_are_quick(events: [Event]) -> Breakdown {
  history = history_of(node_count, events)
  _ = tasks.isolated(
    limits: tasks.Limits { cpu: :total(200ms) },
    () => all_reports(history, period),
  )
  answered(breakdown_of(history, period))
}

test "a wide hold that keeps moving doesn't hold up the reports" {
  var events: List<Event> = [submitted(0, "j", "climate", 80_000)]
  for move in 0..claim_count {
    nodes = if move % 2 == 0 { "1-80000" } else { "2-80001" }
    events.push(reserved(10 * move, 10 * (move + 1), "{move}", nodes, "j"))
  }

  expect breakdown_if_all_are_quick(events).categories
    == Categories { held_for_large_job: 800_000_000, unexplained: 200_000_000 }
}

test "jobs that each have the whole machine don't hold up the reports" {
  var events = List<Event>()
  for job in 0..claim_count {
    events.extend([started(10 * job, "{job}", "1-{node_count}"), ended(10 * job + 9, "{job}")])
  }

  expect breakdown_if_all_are_quick(events).categories
    == Categories { running: 900_000_000, no_demand: 100_000_000 }
}

// No two claims share an end, and the machine has been cut up before, so it doesn't help to group
// the nodes that are alike for the whole range.
test "no kind of claim takes longer for being wide, wherever its ends are" (seed: u64) {
  var rng = random.new(seed)
  scattered = List.filled_by(10_000, index => "{10 * index + 1}").join(",")
  var events: List<Event> = [
    submitted(0, "large", "climate", node_count),
    started(0, "first", scattered),
    ended(1, "first"),
  ]
  var expected = Categories { running: 10_000 }, conflicted = 0
  for number in 0..claim_count {
    (name, from) = ("{number}", 10 * number + 1)
    (first, last) = (rng.between(1, node_count / 3), rng.between(node_count / 2, node_count))
    (nodes, down) = ("{first}-{last}", rng.below(2))
    node_seconds = 8 * (last - first + 1) - down
    match rng.below(3) {
      0 => {
        events.extend([started(from, name, nodes), ended(from + 8, name)])
        expected.running += node_seconds
      }
      1 => {
        events.push(reserved(from, from + 8, name, nodes))
        expected.reserved += node_seconds
      }
      else => {
        events.push(reserved(from, from + 8, name, nodes, "large"))
        expected.held_for_large_job += node_seconds
      }
    }

    node = rng.between(first, last)
    events.extend([failed(from + 1, node), repaired(from + 1 + down, node)])
    conflicted += down
  }

  report = breakdown_if_all_are_quick(events)
  found = report.categories
  expect (found.running, found.reserved, found.held_for_large_job)
    == (expected.running, expected.reserved, expected.held_for_large_job)
  expect found.down == conflicted and report.conflicted_node_seconds == conflicted
}
