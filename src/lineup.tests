import ./history { Job, Submission }
import ./periods { Second }
import ./samples { at }

fn submitted_at(second: Second, name: Str) -> NamedJob {
  NamedJob {
    name,
    job: Job { submission: Submission { at: at(second), project: "p", node_count: 1 } },
  }
}

test "of the ready jobs that fit, the first submitted is chosen, and then the first by name" {
  var lineup = Lineup([submitted_at(5, "b"), submitted_at(5, "a"), submitted_at(0, "c")])
  expect lineup.first_to_fit(10) is none
  for job, node_count in [2, 3, 8] { lineup.join(Waiter { node_count, job }) }
  expect [1, 2, 3, 8].map(free => lineup.first_to_fit(free)) == [none, 0, 1, 2]
  lineup.leave(Waiter { node_count: 8, job: 2 })
  expect lineup.first_to_fit(8) == 1
}

test "held nodes help a job once it's ready, even if no node is free" {
  var lineup = Lineup([submitted_at(0, "large")])
  lineup.add_held(0, 8)
  expect lineup.first_to_fit(10) is none
  lineup.join(Waiter { node_count: 8, job: 0 })
  expect lineup.first_to_fit(0) == 0
  lineup.add_held(0, -1)
  expect lineup.first_to_fit(0) is none and lineup.first_to_fit(1) == 0
}
