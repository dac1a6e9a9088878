// Who is calling. A handler's first parameter is one of the types here, which says who may call it.
import codec
import error
import server/auth
import server/config
import server/http { SignedIn }
import server/verbs
import ./state { Role, admin_rank, database }

pub type Admin = http.Staff<Text>

pub check Publisher { pub readonly caller: SignedIn<Text> }

pub Publisher is verbs.Caller<Text> {
  checks = ["publisher"]
  fn admit(take by: SignedIn<Text>, _given: (), edit _tx: verbs.NoDatabase) -> Publisher {
    require_role(by, :publisher)
    Publisher { caller: by }
  }
}

pub check Worker { pub readonly caller: SignedIn<Text> }

pub Worker is verbs.Caller<Text> {
  checks = ["worker"]
  fn admit(take by: SignedIn<Text>, _given: (), edit _tx: verbs.NoDatabase) -> Worker {
    require_role(by, :worker)
    Worker { caller: by }
  }
}

// Roles aren't levels, so an administrator can't act as a publisher or a worker.
fn require_role(caller: SignedIn<Text>, role: Role) {
  if caller.role != role.rank {
    fail error.forbidden("Only a {role} may do that.", code: "forbidden")
  }
}

// An administrator's id is their name in `admins`. Anyone else's is their account's id.
pub fn sign_in(admins: config.Tokens, request: http.SignInRequest) -> auth.SignIn<Text> {
  if auth.verify_token(request.bearer(), admins) is some(proof) {
    return auth.by_proof(proof, admin_rank)
  }

  auth.by_hash(request.bearer(), hash => {
    (id, account) = database.state().account_by_token(codec.hex(hash)) else return :unknown
    :found(id, account.role.rank)
  })
}
