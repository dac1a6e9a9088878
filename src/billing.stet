// The routes that add credits and show balances.
import error
import json { Json }
import server/http { Request, Response }
import server/verbs { Verbs }
import ./access { Admin, Publisher }
import ./state { Label, Purchase, State, TopUp, database }

pub fn add_routes(edit router: http.Router<Text>) {
  router.read("GET /balance", own_balance)
  router.read("GET /admin/accounts/:id/balance", any_balance)
  router.write("POST /admin/accounts/:id/top-ups", top_up)
}

pub data BalanceView is Json { available: Int, reserved: Int, spent: Int, purchased: Int }

pub fn view(state: State, publisher: Str) -> BalanceView {
  balance = state.balance_of(publisher)
  BalanceView {
    available: balance.available(),
    reserved: balance.reserved,
    spent: balance.spent,
    purchased: balance.purchased,
  }
}

fn own_balance(publisher: Publisher, request: Request) -> BalanceView {
  database.read(request, state => view(state, publisher.caller.id))
}

fn any_balance(_: Admin, request: Request, id: Str) -> BalanceView {
  database.read(request, state => {
    if not state.has_role(id, :publisher) { fail error.not_found() }
    view(state, id)
  })
}

// `reference` names the payment, as an invoice's number does.
data Payment is Json { reference: Label, credits: Purchase }

fn top_up(admin: Admin, request: Request, id: Str, payment: Payment) -> Response {
  database.write(request, admin, (state, tx) => {
    is_new = state.top_up(payment.reference, TopUp { publisher: id, credits: payment.credits })
    if not is_new { tx.rollback() }  // so that a repeat doesn't use up an idempotency key
    http.json_of(if is_new { 201 } else { 200 }, view(state, id))
  })
}
