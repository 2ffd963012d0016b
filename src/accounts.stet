// Managers add accounts, and hand out their tokens.
import json { Json }
import sql { Row }
import server/auth
import server/db { Page, Tx }
import server/http
import server/row
import server/verbs { Verbs }
import ./access { Role, User }
import ./fields { Name, Paging }

pub fn add_routes(edit router: http.Router<Text>) {
  router.change("POST /accounts", add_account)
  router.query("GET /accounts", list_accounts)

  // A token is never stored, so a retry can't be sent the same one. It gets a new one.
  router.change("POST /accounts/:id/token", replace_token, key: :ignored)
  router.change("DELETE /accounts/:id/token", revoke_token)
}

data NewAccount is Json { name: Name, role: Role, crew_id: Int? = none }

fn add_account(user: User, edit tx: Tx, new: NewAccount) -> http.Response {
  accounts = access.managed_accounts(user)
  if (new.role is :crew_leader) != (new.crew_id is not none) {
    fail fields.invalid("crew_id", "is for crew leaders, and only for them")
  }

  if new.crew_id is some(crew_id) and tx.find<fields.Added>(access.crews(user), crew_id) is none {
    fail fields.invalid("crew_id", "names no crew")
  }

  token = auth.new_token()
  id = row.required(tx.execute_one<Int>("""
    insert into {accounts} (name, role, crew_id, token_hash)
    values ({new.name}, {new.role}, {new.crew_id}, {token.hash}) returning id
    """))
  http.json(201, json.object().put("id", id).finish()).with_token("token", token)
}

data Account is Json, Row { id: Int, name: Text, role: Role, crew_id: Int? }

fn list_accounts(user: User, edit tx: Tx, paging: Paging) -> Page<Account> {
  tx.page<Account>(access.managed_accounts(user), "id", paging.page())
}

// The account's last token stops working.
fn replace_token(user: User, edit tx: Tx, id: Int) -> http.Response {
  token = auth.new_token()
  tx.must_change("update {access.token_holder(user, id)} set token_hash = {token.hash}")
  http.json_with_token(201, "token", token)
}

// The account stays, since paperwork names it.
fn revoke_token(user: User, edit tx: Tx, id: Int) {
  tx.must_change("update {access.token_holder(user, id)} set token_hash = null")
}
