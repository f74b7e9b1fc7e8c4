// The operator adds accounts.
import json { Json }
import sql { Row }
import server/db { Tx }
import server/http { Created }
import server/row
import server/verbs { Verbs }
import ./access { Operator, Role }
import ./fields { Email, Name }

pub fn add_routes(edit router: http.Router<Text>) { router.change("POST /accounts", add_account) }

type AccountRole = Role where it != :operator, "must be administrator or officer"

data NewAccount is Json { name: Name, email: Email, role: AccountRole }
data Added is Json, Row { id: Int }

fn add_account(operator: Operator, edit tx: Tx, new: NewAccount) -> Created<Added> {
  Created(row.required(tx.execute_one<Added>("""
    insert into {access.accounts(operator)} (name, email, role)
    values ({new.name}, {new.email}, {new.role}) returning id
    """)))
}
