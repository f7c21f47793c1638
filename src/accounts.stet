// An admin adds the accounts of buyers and agents, and hands out their tokens.
import json { Json }
import sql { Row }
import server/auth
import server/db { Tx }
import server/http { Created, Staff }
import server/row
import server/verbs { Verbs }
import ./access { Identity, Role }
import ./free_text { Name }

pub fn add_routes(edit router: http.Router<Identity>) {
  router.change("POST /accounts", add_account)

  // A token is never stored, so a retry can't be sent the same one. It gets a new one.
  router.change("POST /accounts/:id/token", replace_token, key: :ignored)
}

data NewAccount is Json { name: Name, role: Role }
data Added is Json, Row { id: Int }

fn add_account(admin: Staff<Identity>, edit tx: Tx, new: NewAccount) -> Created<Added> {
  free_text.validate("name", new.name)
  accounts = access.accounts_to_add(edit tx, admin, new.role)
  Created(row.required(tx.execute_one<Added>("""
    insert into {accounts} (name, role) values ({new.name}, {new.role}) returning *
    """)))
}

// The account's last token stops working.
fn replace_token(admin: Staff<Identity>, edit tx: Tx, id: Int) -> http.Response {
  accounts = access.accounts_to_change(edit tx, admin)
  token = auth.new_token()
  tx.must_change("update {accounts} set token_hash = {token.hash} where id = {id}")
  http.json_with_token(201, "token", token)
}
