// These tests break each rule in `State.rules` on purpose. The routes never do, so nothing else
// would notice if a rule were weakened or removed.
import ./samples {
  blocked, ended, failed, history_of, released, repaired, reserved, started, submitted, unblocked,
}

// Returns the name of the rule that refuses this change, if one does.
fn broken_rule(role: Int, before: State, after: State) -> Text? {
  var tx = saved_state.fake_tx("someone", Moment.epoch(), role: role)
  saved_state.run_rules(before, after, edit tx)
  tx.broken_rule.map(rule => "{rule.text()}")
}

fn history_refusal(role: Int, before: History, after: History) -> Text? {
  broken_rule(role, State { history: copy before }, State { history: copy after })
}

test "only an operator describes the machine, and only until it has events" {
  (small, large) = (history_of(4, []), history_of(5, []))
  expect history_refusal(access.operator_role, small, large) is none
  expect history_refusal(access.scheduler_role, small, large)
    == "only an operator describes the machine"
  expect history_refusal(
    access.operator_role,
    history_of(4, [failed(0, 1)]),
    history_of(5, [failed(0, 1)]),
  ) == "events fix the machine's size"
}

test "only the scheduler or an operator adds events" {
  (before, after) = (
    history_of(4, []),
    history_of(4, [each(ended(0, "j"), failed(0, 1), released(0, "r"), blocked(0, "j", :user))]),
  )
  expect history_refusal(access.scheduler_role, before, after) is none
  expect history_refusal(access.leader_role, before, after)
    == "only the scheduler or an operator adds events"
}

test "a recorded event is never changed or removed" {
  (was, now) = each(
    (submitted(0, "j", "p", 1), submitted(0, "j", "q", 1)),
    (started(0, "j", "1"), started(0, "j", "2")),
    (ended(0, "j"), ended(1, "j")),
    (blocked(0, "j", :dependency), unblocked(0, "j", :dependency)),
    (unblocked(0, "j", :quota), blocked(0, "j", :quota)),
    (blocked(0, "j", :user), blocked(0, "j", :quota)),
    (failed(0, 1), repaired(0, 1)),
    (repaired(0, 1), failed(0, 1)),
    (reserved(0, 9, "r", "1"), reserved(0, 8, "r", "1")),
    (released(0, "r"), released(1, "r")),
  )

  after = each(history_of(4, [now]), history_of(4, []))
  expect history_refusal(access.operator_role, history_of(4, [was]), after)
    == "a recorded event is never changed or removed"
}

test "only an operator issues or revokes keys" {
  var with_key = State {}
  with_key.keys.put("id", Key { label: "slurm", grant: :scheduler, hash: "00" })
  refusal = "only an operator issues or revokes keys"
  expect broken_rule(access.operator_role, State {}, with_key) is none
  expect broken_rule(access.scheduler_role, State {}, with_key) == refusal
  expect broken_rule(access.scheduler_role, with_key, State {}) == refusal
}
