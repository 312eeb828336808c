// Who is calling, and what they may do. Operators' tokens are in a setting, and they issue keys to
// everyone else.
import codec
import server/auth
import server/config
import server/http
import server/verbs
import ./events { Name }
import ./state { database }

// A higher role may do all that a lower one may, apart from seeing a leader's project.
pub const leader_role = 0
pub const scheduler_role = 1
pub const operator_role = 2

pub type Scheduler = verbs.HasRole<Text, scheduler_role>
pub type Operator = http.Staff<Text>

// What a key is for. A leader's is for one project.
pub type Grant = scheduler | leader(Name)

pub fn Grant.role(self) -> Int {
  // No key makes its holder an operator, and a leader's can't post events.
  claim result < operator_role
  claim (result >= scheduler_role) == (self is :scheduler)

  match self {
    :scheduler => scheduler_role
    :leader(_) => leader_role
  }
}

// Whoever holds a key is known by its id.
pub fn sign_in(operators: config.Tokens, request: http.SignInRequest) -> auth.SignIn<Text> {
  if auth.verify_token(request.bearer(), operators) is some(proof) {
    return auth.by_proof(proof, operator_role)
  }

  auth.by_hash(request.bearer(), hash => {
    (id, key) = database.state().keys.find(it => it.hash, codec.hex(hash)) else return :unknown
    :found(id, key.grant.role())
  })
}
