// The people who use the office.
import json { Json }
import sql { Row }
import server/db
import server/http { SignedIn }
import server/row
import server/row_ids { Id }
import server/verbs { Verbs }
import ./access { Accounts, Role }

pub fn add_routes(edit router: http.Router<Text>) { router.read("GET /me", show_me) }

data Account is Json, Row { id: Id<Accounts>, name: Text, role: Role }

fn show_me(caller: SignedIn<Text>) -> Account {
  row.required(db.one<Account>("select id, name, role from {access.own_account(caller)}"))
}
