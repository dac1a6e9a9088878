// The routes by which administrators give publishers and workers their accounts and tokens.
import codec
import error
import json { Json }
import server/auth
import server/http { Request, Response }
import server/verbs { Verbs }
import ./access { Admin }
import ./expiry
import ./ids
import ./paging { Page, Wanted }
import ./state { Account, Label, Role, database }

pub fn add_routes(edit router: http.Router<Text>) {
  router.write("POST /admin/accounts", create)
  router.read("GET /admin/accounts", list)
  router.write("POST /admin/accounts/:id/token", replace_token)
  router.write("DELETE /admin/accounts/:id/token", revoke_token)
}

data AccountView is Json { id: Text, name: Text, role: Role, has_token: Bool }

fn view(id: Str, account: Account) -> AccountView {
  AccountView {
    id,
    name: account.name,
    role: account.role,
    has_token: account.token_hash is not none,
  }
}

data NewAccount is Json { name: Label, role: Role }

fn create(admin: Admin, request: Request, new: NewAccount) -> Response {
  token = auth.new_token()
  database.write(request, admin, (state, tx) => {
    newest = state.accounts.all().reversed().limit(1).keys()
    id = ids.after(newest.first(), tx.now, ids.new_salt())
    account = Account { name: new.name, role: new.role, token_hash: codec.hex(token.hash) }
    if state.accounts.has_conflict(id, account) {
      fail error.conflict("Another account has that name.", code: "name_taken")
    }

    state.accounts.insert(id, account)
    http.json_of(201, view(id, account)).with_token("token", token)
  })
}

fn list(_: Admin, request: Request, wanted: Wanted) -> Page<AccountView> {
  database.read(request, state => {
    page = state.accounts.all().page(wanted.from, wanted.limit, (id, account) => view(id, account))
    Page { items: page.items, next: page.next }
  })
}

// An account has one token at a time, so the old one stops working. That ends no lease.
fn replace_token(admin: Admin, request: Request, id: Str) -> Response {
  token = auth.new_token()
  database.write(request, admin, (state, _) => {
    var account = error.found(state.accounts.get(id))
    account.token_hash = codec.hex(token.hash)
    state.accounts.put(id, account)
    http.json_of(201, view(id, account)).with_token("token", token)
  })
}

fn revoke_token(admin: Admin, request: Request, id: Str) -> Response {
  response = database.write(request, admin, (state, tx) => {
    tx.allow_when_full()
    state.revoke_token(id)
    http.empty(204)
  })

  expiry.expire_first_revoked_leases(id)
  response
}
