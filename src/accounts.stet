// The admin adds accounts, and hands out their tokens. Any account may look up the staff.
import error
import json { Json }
import sql { Row }
import server/auth
import server/db { Tx }
import server/http { Created, SignedIn }
import server/row
import server/verbs { Verbs }
import ./access { Admin, Role }

pub fn add_routes(edit router: http.Router<Text>) {
  router.read("GET /accounts/:id", show_account)
  router.change("POST /accounts", add_account)

  // A token is never stored, so a retry can't be sent the same one. It gets a new one.
  router.change("POST /accounts/:id/token", replace_token, key: :ignored)
}

type Name = Text
  where it.char_count() <= 100 and not it.is_blank(),
    "must be 1 to 100 characters, and not only white space"

data NewAccount is Json { name: Name, role: Role }
data Added is Json, Row { id: Int }

fn add_account(admin: Admin, edit tx: Tx, new: NewAccount) -> Created<Added> {
  Created(row.required(tx.execute_one<Added>("""
    insert into {access.accounts(admin)} (name, role) values ({new.name}, {new.role})
    returning *
    """)))
}

// The account's last token stops working. `must_change` fails with 404 if no row matches.
fn replace_token(admin: Admin, edit tx: Tx, id: Int) -> http.Response {
  if id == access.admin_id {
    fail error.conflict("change ADMIN_TOKEN to replace this token", code: "token_is_setting")
  }

  token = auth.new_token()
  tx.must_change("update {access.accounts(admin)} set token_hash = {token.hash} where id = {id}")
  http.json_with_token(201, "token", token)
}

data Account is Json, Row { id: Int, name: Text, role: Role }

// An aerodynamicist's account gets 404, as if it didn't exist.
fn show_account(_: SignedIn<Text>, id: Int) -> Account {
  error.found(
    db.one<Account>("select id, name, role from {access.staff_accounts()} where id = {id}")
  )
}
