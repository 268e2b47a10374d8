// Admins list and add accounts, and hand out and revoke their tokens.
import error
import json { Json }
import sql { Row }
import server/auth
import server/db { Page, Tx }
import server/http { Created, Staff }
import server/owned
import server/row
import server/verbs { Verbs }
import ./access { Role }
import ./plan { Name }

pub fn add_routes(edit router: http.Router<Text>) {
  router.read("GET /accounts", list)
  router.change("POST /accounts", add_account)

  // A token is never stored, so a retry can't be sent the same one. It gets a new one.
  router.change("POST /accounts/:id/token", replace_token, key: :ignored)
  router.change("DELETE /accounts/:id/token", revoke_token)
}

data Account is Json, Row { id: Int, name: Name, role: Role, has_token: Bool }

// The first admin's token is a setting, which the server can't start without.
fn list(admin: Staff<Text>, paging: owned.Wanted<100>) -> Page<Account> {
  accounts: sql.Rows<Account> = """
    select id, name, role, id = {access.first_admin} or token_hash is not null as has_token
    from {access.accounts(admin)}
    """

  db.page<Account>(accounts, "id", paging.page())
}

data NewAccount is Json { name: Name, role: Role }
data Added is Json, Row { id: Int }

fn add_account(admin: Staff<Text>, edit tx: Tx, new: NewAccount) -> Created<Added> {
  Created(row.required(tx.execute_one<Added>("""
    insert into {access.accounts(admin)} (name, role) values ({new.name}, {new.role})
    returning id
    """)))
}

// No statement can end the first admin's token, so no reply may say that one has.
fn check_token_is_stored(id: Int) {
  if id == access.first_admin {
    fail error.conflict(
      "this account's token is the ADMIN_TOKEN setting, so change that and restart the server",
      code: "token_is_a_setting",
    )
  }
}

// The account's last token stops working.
fn replace_token(admin: Staff<Text>, edit tx: Tx, id: Int) -> http.Response {
  check_token_is_stored(id)
  token = auth.new_token()
  tx.must_change("update {access.accounts(admin)} set token_hash = {token.hash} where id = {id}")
  http.json_with_token(201, "token", token)
}

fn revoke_token(admin: Staff<Text>, edit tx: Tx, id: Int) {
  check_token_is_stored(id)
  tx.must_change("update {access.accounts(admin)} set token_hash = null where id = {id}")
}
