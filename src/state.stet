// The stored data, and the rules that every change to it follows.
import server/saved_state { Tx }
import server/store
import ./access
import ./nodes { NodeCount }

pub type State {
  pub node_count: NodeCount? = none,  // This is none until an operator has described the machine.
}

pub State is store.Tables

pub const database = saved_state.Database<State>.new()

pub State is saved_state.Stored {
  fn rules(before: State, after: State, edit tx: Tx) {
    // A new table won't compile until it's listed here.
    State { node_count } = after

    tx.guard_rule(
      "only an operator describes the machine",
      node_count == before.node_count or tx.role >= access.operator_role,
    )
  }
}
