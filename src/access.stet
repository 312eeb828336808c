// Who is calling, and what they may do. Operators' tokens are in a setting, and they issue keys to
// everyone else.
import codec
import error
import server/auth
import server/config
import server/http
import server/verbs
import ./events { Name }
import ./state { State, database }

// The library lets a role use any route that asks for a lower one.
pub const leader_role = 0
pub const scheduler_role = 1
pub const operator_role = 2

pub type Scheduler = verbs.HasRole<Text, scheduler_role>
pub type Operator = http.Staff<Text>

// What a key is for. A leader's is for one project.
pub type Grant = scheduler | leader(Name)

pub fn Grant.role(self) -> Int {
  // No key makes its holder an operator, and a leader's can't post events.
  claim result < operator_role
  claim (result >= scheduler_role) == (self is :scheduler)

  match self {
    :scheduler => scheduler_role
    :leader(_) => leader_role
  }
}

// Whoever holds a key is known by its id.
pub fn sign_in(operators: config.Tokens, request: http.SignInRequest) -> auth.SignIn<Text> {
  if auth.verify_token(request.bearer(), operators) is some(proof) {
    return auth.by_proof(proof, operator_role)
  }

  auth.by_hash(request.bearer(), hash => {
    (id, key) = database.state().keys.find(it => it.hash, codec.hex(hash)) else return :unknown
    :found(id, key.grant.role())
  })
}

// Fails in the same way whether or not the project exists.
pub fn permit_project(state: State, caller: http.SignedIn<Text>, project: Str) {
  claim succeeds == (caller.role >= operator_role or leads(state, caller.id, project))

  if caller.role >= operator_role { return }
  if state.keys.get(caller.id)?.grant is some(:leader(own)) and own == project { return }
  fail error.forbidden("this key isn't for that project", code: "not_your_project")
}

spec fn leads(state: State, key_id: Str, project: Str) -> Bool {
  state.keys.row(key_id) is some(key) and key.grant is :leader(own) and own == project
}
