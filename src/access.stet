// Who is calling, and which rows they may reach. A statement takes each table from one of these
// functions, so a handler can't forget the rule.

import json { Json }
import keys
import sql { Row }
import server/auth
import server/http { Staff }
import server/tables

// ## Callers

// The library knows a role by its position, and takes the last as its staff.
pub type Role = officer | administrator | operator
pub Role is Json
pub Role is Row

// Whoever runs the service. They manage accounts, and have none of their own.
pub type Operator = Staff<Text>

// The operator's token is a setting.
pub fn sign_in(request: http.SignInRequest, operator_token: keys.Key) -> auth.SignIn<Text> {
  proof = auth.verify_key("OPERATOR_TOKEN", request.bearer(), operator_token) catch e {
    return auth.key_unavailable(e)
  }

  auth.by_proof_lookup(proof, _ => :found("operator", Int(Role.operator)))
}

// ## Tables

pub type Accounts {}

Accounts is tables.Shared {
  name = "account"
  fixed = ["role"]
}

pub fn accounts(_: Operator) -> sql.Writable<Accounts, sql.Everyone> { Accounts.rows() }
