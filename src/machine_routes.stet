// The route by which an operator says how large the machine is.
import json { Json }
import server/http { Request, Response }
import server/verbs { Verbs }
import ./access { Operator }
import ./nodes { NodeCount }
import ./state { database }

pub fn add_routes(edit router: http.Router<Text>) { router.write("PUT /machine", describe) }

data Machine is Json { node_count: NodeCount }

fn describe(caller: Operator, request: Request, machine: Machine) -> Response {
  database.write(request, caller, (state, _) => {
    state.node_count = machine.node_count
    http.json_of(200, machine)
  })
}
