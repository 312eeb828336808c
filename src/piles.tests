// A claim whose end was never posted stays on its nodes, so claims can pile up there. These test
// what the reports cost then. A test counts steps for its CPU time, so it's the same on any
// machine.
import tasks
import ./breakdown { breakdown_of }
import ./periods { Period, Second }
import ./samples { history_of, started }

test "jobs whose ends were lost don't hold up the breakdown" {
  history = history_of(10, List.filled_by(2000, job => started(Second(job), "{job}", "1-10")))
  report = tasks.isolated(limits: tasks.Limits { cpu: :total(50ms) }, () => {
    breakdown_of(history, Period { from: 0, to: 2000 }) else panic("there's a machine")
  })

  expect report.categories.running == 20_000 and report.conflicted_node_seconds == 19_990
}
