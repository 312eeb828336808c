import ./named_jobs { jobs_during }
import ./periods { Period }
import ./samples { history_of, submitted }

test "of the ready jobs that fit, the first submitted is chosen, and then the first by name" {
  history =
    history_of(8, [submitted(5, "b", "p", 2), submitted(5, "a", "p", 3), submitted(0, "c", "p", 8)])
  jobs = jobs_during(history, Period { from: 0, to: 10 })
  var lineup = Lineup(["b", "a", "c"].flat_map(name => jobs.filter(job => job.name == name)))
  expect lineup.first_to_fit(10) is none
  for job, node_count in [2, 3, 8] { lineup.join(Waiter { node_count, job }) }
  expect [1, 2, 3, 8].map(free => lineup.first_to_fit(free)) == [none, 0, 1, 2]
  lineup.leave(Waiter { node_count: 8, job: 2 })
  expect lineup.first_to_fit(8) == 1
}

test "held nodes help a job once it's ready, even if no node is free" {
  history = history_of(10, [submitted(0, "large", "p", 10)])
  var lineup = Lineup(jobs_during(history, Period { from: 0, to: 10 }))
  lineup.add_held(0, 8)
  expect lineup.first_to_fit(10) is none
  lineup.join(Waiter { node_count: 8, job: 0 })
  expect lineup.first_to_fit(0) == 0
  lineup.add_held(0, -1)
  expect lineup.first_to_fit(0) is none and lineup.first_to_fit(1) == 0
}
