// The stored data, and the rules that every change to it follows.
import server/saved_state { Tx }
import server/store
import ./access
import ./history { History }

pub type State { pub history: History = History() }
pub State is store.Tables

pub const database = saved_state.Database<State>.new()

pub State is saved_state.Stored {
  fn rules(before: State, after: State, edit tx: Tx) {
    // A new table won't compile until it's listed here.
    State { history: History { node_count, jobs } } = after
    past = before.history

    is_same_size = node_count == past.node_count
    tx.guard_rule(
      "only an operator describes the machine",
      is_same_size or tx.role >= access.operator_role,
    )

    kept_size =
      tx.keeps_rule("events fix the machine's size", is_same_size or not past.has_events())
    proved require kept_size

    adds_no_events = jobs.all_changes(past.jobs, (_, _, _) => false)
    tx.guard_rule(
      "only the scheduler or an operator adds events",
      adds_no_events or tx.role >= access.scheduler_role,
    )

    keeps_jobs = jobs.all_changes(past.jobs, (_, old_job, new_job) => {
      was = old_job else return true
      new_job is some(job) and was.is_kept_in(job)
    })

    kept_events = tx.keeps_rule("a recorded event is never changed or removed", keeps_jobs)
    proved require kept_events
  }
}
