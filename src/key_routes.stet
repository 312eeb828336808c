// The routes by which operators issue and revoke keys.
import codec
import error
import json { Json }
import server/auth
import server/http { Request, Response }
import server/verbs { Verbs }
import ./access { Grant, Operator }
import ./events { Name }
import ./state { Key, database }

pub fn add_routes(edit router: http.Router<Text>) {
  router.write("POST /keys", issue)
  router.read("GET /keys", list)
  router.write("DELETE /keys/:id", revoke)
}

type Role = scheduler | leader

data NewKey is Json { label: Name, role: Role, project: Name? = none }
data KeyReply is Json { id: Text, label: Text, role: Role, project: Text? }
data KeysReply is Json { keys: List<KeyReply> }

fn NewKey.grant(self) -> Grant {
  match (@role, @project) {
    (:scheduler, none) => :scheduler
    (:leader, some(project)) => :leader(project)
    else => fail error.with_field(
      error.bad_request("a leader's key, and no other, needs a project", code: "bad_project"),
      "project",
    )
  }
}

fn reply_for(id: Str, key: Key) -> KeyReply {
  match key.grant {
    :scheduler => KeyReply { id, label: key.label, role: :scheduler, project: none }
    :leader(project) => KeyReply { id, label: key.label, role: :leader, project }
  }
}

// Only the token's hash is saved, so this reply is the one time that it's shown.
fn issue(caller: Operator, request: Request, new: NewKey) -> Response {
  token = auth.new_token()
  key = Key { label: new.label, grant: new.grant(), hash: codec.hex(token.hash) }
  database.write(request, caller, (state, tx) => {
    id = tx.new_id()
    state.keys.insert(id, key)
    http.json_of(201, reply_for(id, key)).with_token("token", token)
  })
}

fn list(_: Operator, request: Request) -> KeysReply {
  database.read(request, state => {
    KeysReply { keys: state.keys.all().to_list().map(((id, key)) => reply_for(id, key)) }
  })
}

fn revoke(caller: Operator, request: Request, id: Str) -> Response {
  database.write(request, caller, (state, _) => {
    if not state.keys.has(id) { fail error.not_found() }
    state.keys.remove(id)
    http.empty(204)
  })
}
