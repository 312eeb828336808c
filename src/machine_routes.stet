// The route by which an operator says how large the machine is.
import error
import json { Json }
import server/http { Request, Response }
import server/verbs { Verbs }
import ./access { Operator }
import ./nodes { NodeCount }
import ./state { database }

pub fn add_routes(edit router: http.Router<Text>) { router.write("PUT /machine", describe) }

data Machine is Json { node_count: NodeCount }

fn describe(caller: Operator, request: Request, machine: Machine) -> Response {
  database.write(request, caller, (state, _) => {
    if not state.history.set_node_count(machine.node_count) {
      fail error.conflict("the machine's size is fixed once it has events", code: "size_is_fixed")
    }

    http.json_of(200, machine)
  })
}

// What other routes fail with until this one has been called.
pub fn no_machine() -> error.Error {
  error.conflict("the machine hasn't been described yet", code: "no_machine")
}
