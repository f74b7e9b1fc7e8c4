// The operator adds accounts, and hands out their tokens.
import json { Json }
import sql { Row }
import server/auth
import server/db { Page, Tx }
import server/http { Created }
import server/row
import server/verbs { Verbs }
import ./access { Administrator, Operator, Role }
import ./fields { Email }
import ./lists { Paging }
import ./text_rules { Name }

pub fn add_routes(edit router: http.Router<Text>) {
  router.change("POST /accounts", add_account)
  router.read("GET /accounts", list_accounts)
  router.read("GET /officers", list_officers)

  // A token is never stored, so a retry can't be sent the same one. It gets a new one.
  router.change("POST /accounts/:id/token", replace_token, key: :ignored)
}

type AccountRole = Role where it != :operator, "must be administrator or officer"

data NewAccount is Json { name: Name, email: Email, role: AccountRole }
data Added is Json, Row { id: Int }

fn add_account(operator: Operator, edit tx: Tx, new: NewAccount) -> Created<Added> {
  Created(row.required(tx.execute_one<Added>("""
    insert into {access.accounts(operator)} (name, email, role)
    values ({new.name}, {new.email}, {new.role}) returning id
    """)))
}

data Account is Json, Row { id: Int, name: Text, email: Text, role: Role }

fn list_accounts(operator: Operator, paging: Paging) -> Page<Account> {
  db.page<Account>(access.accounts(operator), "id", paging.page())
}

// An administrator picks an award's officer from these.
fn list_officers(_: Administrator, paging: Paging) -> Page<Account> {
  db.page<Account>(access.officers(), "id", paging.page())
}

// The account's last token stops working.
fn replace_token(operator: Operator, edit tx: Tx, id: Int) -> http.Response {
  token = auth.new_token()
  tx.must_change("update {access.accounts(operator)} set token_hash = {token.hash} where id = {id}")
  http.json_with_token(201, "token", token)
}
