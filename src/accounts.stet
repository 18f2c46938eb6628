// Staff add accounts, and hand out their tokens.
import json { Json }
import sql { Row }
import server/auth
import server/db { Tx }
import server/http { Created, SignedIn, Staff }
import server/row
import server/verbs { Verbs }
import ./access { Login, Role }
import ./names { Name }

pub fn add_routes(edit router: http.Router<Login>) {
  router.read("GET /me", show_own_account)
  router.change("POST /accounts", add_account)

  // A token is never stored, so a retry can't be sent the same one. It gets a new one.
  router.change("POST /accounts/:id/token", replace_token, key: :ignored)
}

data Account is Json, Row { id: Int, name: Text, role: Role }

// This gives someone the id that a lawyer needs to put them on a case.
fn show_own_account(caller: SignedIn<Login>) -> Account {
  row.required(db.one<Account>("select id, name, role from {access.own_account(caller)}"))
}

data NewAccount is Json { name: Name, role: Role }
data Added is Json, Row { id: Int }

fn add_account(staff: Staff<Login>, edit tx: Tx, new: NewAccount) -> Created<Added> {
  accounts = access.accounts_for_staff(edit tx, staff)
  Created(row.required(tx.execute_one<Added>("""
    insert into {accounts} (name, role) values ({new.name}, {new.role})
    returning *
    """)))
}

// The account's last token stops working. `must_change` fails with 404 if no row matches.
fn replace_token(staff: Staff<Login>, edit tx: Tx, id: Int) -> http.Response {
  accounts = access.accounts_for_staff(edit tx, staff)
  token = auth.new_token()
  tx.must_change("update {accounts} set token_hash = {token.hash} where id = {id}")
  http.json_with_token(201, "token", token)
}
