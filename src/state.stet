// The stored data, and the rules that every change to it follows.
import error
import server/saved_state { Tx }
import server/store
import ./access { Grant }
import ./events { Name }
import ./facts { facts_of }
import ./history { History, blocks_are_kept }

pub data Key { label: Name, grant: Grant, hash: Text }

pub data KeyIndexes { hash: store.Index<Text> }

KeyIndexes is store.Indexes<Text, Key> {
  fn add_keys(edit self, _id: Text, key: Key) { @hash.add_unique(key.hash) }
}

pub type State {
  pub history: History = History(),
  pub keys: store.Table<Text, Key, store.InMemory, KeyIndexes> = store.Table(),  // by id
}

pub State is store.Tables

pub const database = saved_state.Database<State>.new()

pub State is saved_state.Stored {
  // A key may be revoked while a request that used it is waiting to be saved.
  fn check_caller(self, user: saved_state.AppUser, _now: Moment) {
    if user.key_hash is not none and not @keys.has(user.id) {
      fail error.new(401, code: "key_revoked")
    }
  }

  fn rules(before: State, after: State, edit tx: Tx) {
    // A new table won't compile until it's listed here.
    State { history: History { node_count, jobs, node_news, reservations, block_news }, keys } =
      after
    past = before.history

    tx.guard_rule(
      "only an operator issues or revokes keys",
      keys.all_changes(before.keys, (_, _, _) => tx.role >= access.operator_role),
    )

    is_same_size = node_count == past.node_count
    tx.guard_rule(
      "only an operator describes the machine",
      is_same_size or tx.role >= access.operator_role,
    )

    kept_size =
      tx.keeps_rule("events fix the machine's size", is_same_size or not past.has_events())
    proved require kept_size

    adds_no_events = jobs.all_changes(past.jobs, (_, _, _) => false)
      and node_news.all_changes(past.node_news, (_, _, _) => false)
      and reservations.all_changes(past.reservations, (_, _, _) => false)
      and block_news.all_changes(past.block_news, (_, _, _) => false)

    tx.guard_rule(
      "only the scheduler or an operator adds events",
      adds_no_events or tx.role >= access.scheduler_role,
    )

    keeps_jobs = jobs.all_changes(past.jobs, (_, old_job, new_job) => {
      was = old_job else return true
      new_job is some(job) and was.is_kept_in(job)
    })

    keeps_news = node_news.all_changes(past.node_news, (_, old_news, new_news) => {
      was = old_news else return true
      new_news is some(news) and was.is_kept_in(news)
    })

    keeps_reservations = reservations.all_changes(past.reservations, (_, old_row, new_row) => {
      was = old_row else return true
      new_row is some(reservation) and was.is_kept_in(reservation)
    })

    keeps_blocks = block_news.all_changes(past.block_news, (_, old_row, new_row) => {
      was = old_row else return true
      new_row is some(row) and blocks_are_kept(was, row)
    })

    kept_events = tx.keeps_rule(
      "a recorded event is never changed or removed",
      keeps_jobs and keeps_news and keeps_reservations and keeps_blocks,
    )

    proved require kept_events

    // No job's times go backward.
    if not tx.skips_proof {
      proved require if facts_of(past).are_valid() { facts_of(after.history).are_valid() }
    }
  }
}

pub proof fn new_history_is_valid() { claim facts_of(State {}.history).are_valid() }
