// The people who use the office. Administrators add them, and hand out their tokens.
import error
import json { Json }
import sql { Row }
import server/auth
import server/db { Page, Tx }
import server/http { Created, SignedIn, Staff }
import server/row
import server/row_ids { Id }
import server/verbs { Verbs }
import ./access { Accounts, Administrator, Role }
import ./inputs { Name, NoFilter, OnlyKnown, Paging }

pub fn add_routes(edit router: http.Router<Text>) {
  router.read("GET /me", show_me)
  router.read("GET /accounts", list_accounts)
  router.change("POST /accounts", add_account)

  // A token is never stored, so a retry can't be sent the same one. It gets a new one.
  router.change("POST /accounts/:id/token", replace_token, key: :ignored)
  router.change("DELETE /accounts/:id/token", revoke_token)
}

data Account is Json, Row { id: Id<Accounts>, name: Text, role: Role }

fn show_me(caller: SignedIn<Text>) -> Account {
  row.required(db.one<Account>("select id, name, role from {access.own_account(caller)}"))
}

fn list_accounts(staff: Staff<Text>, _: OnlyKnown<NoFilter>, paging: Paging) -> Page<Account> {
  db.page<Account>(access.all_accounts(staff), "id", paging.page())
}

data NewAccount is Json { name: Name, role: Role }

fn add_account(admin: Administrator, edit tx: Tx, new: NewAccount) -> Created<Account> {
  Created(row.required(tx.execute_one<Account>("""
    insert into {admin.accounts()} (name, role) values ({new.name}, {new.role})
    returning id, name, role
    """)))
}

// The account's last token stops working.
fn replace_token(admin: Administrator, edit tx: Tx, id: Int) -> http.Response {
  refuse_if_token_is_a_setting(id)
  token = auth.new_token()
  tx.must_change("update {admin.accounts()} set token_hash = {token.hash} where id = {id}")
  http.json_with_token(201, "token", token)
}

fn revoke_token(admin: Administrator, edit tx: Tx, id: Int) {
  refuse_if_token_is_a_setting(id)
  tx.must_change("update {admin.accounts()} set token_hash = null where id = {id}")
}

// A stored token for that account would go on working after ADMIN_TOKEN was changed.
fn refuse_if_token_is_a_setting(id: Int) {
  if id == access.first_administrator_id {
    fail error.conflict(
      "That account's token is the ADMIN_TOKEN setting.",
      code: "token_is_a_setting",
    )
  }
}
