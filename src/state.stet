// The stored data, and the rules that every change to it has to follow.
import error
import server/saved_state { Tx }
import server/store

// `rank` is the number that the server library knows a role by.
pub table Role | rank: Int {
  publisher    | 1
  worker       | 2
}

// Administrators have no accounts. Their tokens are in a setting.
pub const admin_rank = 3

// A name or a reference that a client chooses.
pub type Label = Text where not it.is_blank() and it.size <= 200, "must have 1 to 200 bytes"

pub data Account { name: Label, role: Role, token_hash: Text? }

pub data AccountIndexes { name: store.Index<Text>, token_hash: store.Index<Text> }

pub AccountIndexes is store.Indexes<Text, Account> {
  fn add_keys(edit self, _id: Text, account: Account) {
    @name.add_unique(account.name)
    if account.token_hash is some(hash) { @token_hash.add_unique(hash) }
  }
}

pub type State {
  pub accounts: store.Table<Text, Account, store.InMemory, AccountIndexes> = store.Table(),
}

pub State is store.Tables

pub const database = saved_state.Database<State>.new()

// Returns the id and the account that a token with this hash signs in to.
pub fn State.account_by_token(self, hash: Str) -> (Text, Account)? {
  @accounts.find(it => it.token_hash, hash)
}

pub State is saved_state.Stored {
  // A token may be revoked while a request that used it is still running.
  fn check_caller(self, user: saved_state.AppUser, _now: Moment) {
    hash = user.key_hash else return
    if @account_by_token(hash) is none { fail error.new(401, code: "token_revoked") }
  }

  fn rules(before: State, after: State, edit tx: Tx) {
    // A new table won't compile until it's listed here.
    State { accounts } = after
    is_admin = tx.role == admin_rank

    accounts_by_admin = accounts.all_changes(before.accounts, (_, _, _) => is_admin)
    tx.guard_rule("only an administrator changes accounts", accounts_by_admin)
  }
}
