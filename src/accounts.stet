// The routes by which administrators give publishers and workers their accounts and tokens.
import codec
import error
import json { Json }
import server/auth
import server/http { Request, Response }
import server/verbs { Verbs }
import ./access { Admin }
import ./state { Account, Label, Role, database }

pub fn add_routes(edit router: http.Router<Text>) { router.write("POST /admin/accounts", create) }

data AccountView is Json { id: Text, name: Text, role: Role, has_token: Bool }

fn view(id: Str, account: Account) -> AccountView {
  AccountView {
    id,
    name: account.name,
    role: account.role,
    has_token: account.token_hash is not none,
  }
}

data NewAccount is Json { name: Label, role: Role }

fn create(admin: Admin, request: Request, new: NewAccount) -> Response {
  token = auth.new_token()
  database.write(request, admin, (state, tx) => {
    id = tx.new_id()
    account = Account { name: new.name, role: new.role, token_hash: codec.hex(token.hash) }
    if state.accounts.has_conflict(id, account) {
      fail error.conflict("Another account has that name.", code: "name_taken")
    }

    state.accounts.insert(id, account)
    http.json_of(201, view(id, account)).with_token("token", token)
  })
}
