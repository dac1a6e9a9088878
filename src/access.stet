// Who is calling. A handler's first parameter is one of the types here, which says who may call it.
import codec
import server/auth
import server/config
import server/http
import ./state { admin_rank, database }

pub type Admin = http.Staff<Text>

// An administrator's id is their name in `admins`. Anyone else's is their account's id.
pub fn sign_in(admins: config.Tokens, request: http.SignInRequest) -> auth.SignIn<Text> {
  if auth.verify_token(request.bearer(), admins) is some(proof) {
    return auth.by_proof(proof, admin_rank)
  }

  auth.by_hash(request.bearer(), hash => {
    (id, account) = database.state().account_by_token(codec.hex(hash)) else return :unknown
    :found(id, account.role.rank)
  })
}
