// Who is calling, and which rows they may reach. A statement takes each table from one of these
// functions, so a handler can't forget the rule.

import error
import json { Json }
import keys
import sql { Row }
import server/auth
import server/http { SignedIn, Staff }
import server/row_ids
import server/tables
import server/verbs
import ./budget { Actor }

// ## Callers

// The library knows a role by its position, and takes the last as its staff.
pub type Role = officer | administrator | operator
pub Role is Json
pub Role is Row

// Whoever runs the service. They manage accounts, and have none of their own.
pub type Operator = Staff<Text>

// Whether the request was signed in as this account, and it has this role.
spec fn is_account(by: SignedIn<Text>, role: Role, id: Int) -> Bool {
  by.role == Int(role) and by.id.to_int() == some(id)
}

// One of the university's research administrators.
pub type Administrator { pub readonly id: Int, by: SignedIn<Text> }
  claim is_account(@by, :administrator, @id)

pub Administrator is verbs.Caller<Text> {
  checks = ["administrator"]
  fn admit(take by: SignedIn<Text>, _given: (), edit _tx: verbs.NoDatabase) -> Administrator {
    Administrator { id: account_id(by, :administrator), by }
  }
}

// A sponsor's officer.
pub type Officer { pub readonly id: Int, by: SignedIn<Text> }
  claim is_account(@by, :officer, @id)

pub Officer is verbs.Caller<Text> {
  checks = ["officer"]
  fn admit(take by: SignedIn<Text>, _given: (), edit _tx: verbs.NoDatabase) -> Officer {
    Officer { id: account_id(by, :officer), by }
  }
}

// Someone who may look at awards. An administrator sees them all, and has no `officer_id`.
pub type Viewer { officer_id: Int?, by: SignedIn<Text> }
  claim match @officer_id {
    some(id) => is_account(@by, :officer, id)
    none => @by.role == Int(Role.administrator)
  }

pub Viewer is verbs.Caller<Text> {
  checks = ["administrator or officer"]
  fn admit(take by: SignedIn<Text>, _given: (), edit _tx: verbs.NoDatabase) -> Viewer {
    if by.role == Int(Role.administrator) { return Viewer { officer_id: none, by } }
    Viewer { officer_id: account_id(by, :officer), by }
  }
}

pub fn Administrator.viewer(self) -> Viewer { Viewer { officer_id: none, by: @by } }
pub fn Officer.viewer(self) -> Viewer { Viewer { officer_id: @id, by: @by } }

// The caller who is changing an award. The claims in rules.stet say what each actor may change.
pub type Author { pub readonly actor: Actor, by: SignedIn<Text> }
  claim match @actor {
    :officer(id) => is_account(@by, :officer, id)
    :administrator(id) => is_account(@by, :administrator, id)
    :operator => @by.role == Int(Role.operator)
  }

pub fn Administrator.author(self) -> Author { Author { actor: :administrator(@id), by: @by } }
pub fn Officer.author(self) -> Author { Author { actor: :officer(@id), by: @by } }

pub fn operator_as_author(operator: Operator) -> Author {
  by = http.caller_of_staff(operator)
  if by.role != Int(Role.operator) { panic("only the operator is staff") }
  Author { actor: :operator, by }
}

// Roles aren't ranks: nobody can do another role's job.
fn account_id(caller: SignedIn<Text>, role: Role) -> Int {
  if caller.role != Int(role) { fail error.forbidden("your role can't do that") }
  caller.id.to_int() else panic("only the operator has no account")
}

data TokenOwner is Row { id: Int, role: Role }

// The operator's token is a setting. Every other is stored, as its hash.
pub fn sign_in(request: http.SignInRequest, operator_token: keys.Key) -> auth.SignIn<Text> {
  proof = auth.verify_key("OPERATOR_TOKEN", request.bearer(), operator_token) catch e {
    return auth.key_unavailable(e)
  }

  if proof is not none {
    return auth.by_proof_lookup(proof, _ => :found("operator", Int(Role.operator)))
  }

  auth.by_hash(request.bearer(), hash => {
    owner = Accounts.whole().find_by_token<TokenOwner>("token_hash", hash) else return :unknown
    :found("{owner.id}", Int(owner.role))
  })
}

// ## Tables

pub type Accounts {}

Accounts is tables.Shared {
  name = "account"
  fixed = ["role"]
}

pub fn accounts(_: Operator) -> sql.Writable<Accounts, sql.Everyone> { Accounts.rows() }

pub fn officers() -> sql.Rows<Accounts> { Accounts.rows().where("role = 'officer'").read_only() }

pub type Awards {}

// No statement may set a `fixed` column. Only `ledger.update` changes those, under the proof.
Awards is tables.Shared {
  name = "award"
  fixed = ["id", "title", "sponsor", "total", "officer_id"]
}

pub Awards is row_ids.Table {
  Key = Int
  fn column() -> row_ids.Column { Awards.whole().ids_in("id") }
}

pub fn awards(viewer: Viewer) -> sql.Rows<Awards> {
  officer_id = viewer.officer_id else return Awards.rows().read_only()
  Awards.rows().where("officer_id = {officer_id}").read_only()
}

pub fn new_awards(_: Administrator) -> sql.Writable<Awards, sql.Everyone> { Awards.rows() }

pub type Categories {}

Categories is tables.Shared {
  name = "category"
  fixed = ["award_id", "name", "starting", "amended", "balance", "is_restricted"]
}

pub fn categories(viewer: Viewer) -> sql.Rows<Categories> {
  Categories.rows().where("award_id in (select award.id from {awards(viewer)})").read_only()
}

pub fn new_categories(_: Administrator) -> sql.Writable<Categories, sql.Everyone> {
  Categories.rows()
}

pub type Transfers {}

// This leaves the two texts, `asked_at` and `mail_refused_at`.
Transfers is tables.Shared {
  name = "transfer"
  fixed = [
    "id", "award_id", "from_category", "to_category", "amount", "recorded_by", "recorded_at",
    "status", "closed_by", "closed_at",
  ]
}

pub Transfers is row_ids.Table {
  Key = Int
  fn column() -> row_ids.Column { Transfers.whole().ids_in("id") }
}

pub fn transfers(viewer: Viewer) -> sql.Rows<Transfers> {
  Transfers.rows().where("award_id in (select award.id from {awards(viewer)})").read_only()
}

pub type Amendments {}

// This leaves the two texts, the lasting copy of `restrict` and the times of its mail.
Amendments is tables.Shared {
  name = "amendment"
  fixed = [
    "id", "award_id", "reference", "total_before", "total_after", "recorded_by", "recorded_at",
    "status", "closed_by", "closed_at",
  ]
}

pub Amendments is row_ids.Table {
  Key = Int
  fn column() -> row_ids.Column { Amendments.whole().ids_in("id") }
}

pub fn amendments(viewer: Viewer) -> sql.Rows<Amendments> {
  Amendments.rows().where("award_id in (select award.id from {awards(viewer)})").read_only()
}

pub type AmendmentLines {}

AmendmentLines is tables.Shared {
  name = "amendment_line"
  fixed = ["award_id", "amendment_id", "position", "category", "target", "amount"]
}

pub fn amendment_lines(viewer: Viewer) -> sql.Rows<AmendmentLines> {
  AmendmentLines.rows().where("award_id in (select award.id from {awards(viewer)})").read_only()
}

pub type ProposedChanges {}

ProposedChanges is tables.Shared {
  name = "proposed_change"
  fixed = ["award_id", "name", "target", "amount"]
}

pub fn proposed_changes(viewer: Viewer) -> sql.Rows<ProposedChanges> {
  ProposedChanges.rows().where("award_id in (select award.id from {awards(viewer)})").read_only()
}

pub type ProposedRestrictions {}

ProposedRestrictions is tables.Shared {
  name = "proposed_restriction"
  fixed = ["award_id", "name"]
}

pub fn proposed_restrictions(viewer: Viewer) -> sql.Rows<ProposedRestrictions> {
  ProposedRestrictions.rows()
    .where("award_id in (select award.id from {awards(viewer)})")
    .read_only()
}

// These have no caller. package.stet lets only the ledger, or the mail's modules, use each.
pub fn awards_for_ledger() -> sql.Writable<Awards, sql.Everyone> { Awards.rows() }
pub fn transfers_for_ledger() -> sql.Writable<Transfers, sql.Everyone> { Transfers.rows() }
pub fn amendments_for_ledger() -> sql.Writable<Amendments, sql.Everyone> { Amendments.rows() }
pub fn lines_for_ledger() -> sql.Writable<AmendmentLines, sql.Everyone> { AmendmentLines.rows() }
pub fn awards_for_mail() -> sql.Rows<Awards> { Awards.rows().read_only() }
pub fn transfers_for_mail() -> sql.Writable<Transfers, sql.Everyone> { Transfers.rows() }
pub fn amendments_for_mail() -> sql.Writable<Amendments, sql.Everyone> { Amendments.rows() }
pub fn lines_for_mail() -> sql.Rows<AmendmentLines> { AmendmentLines.rows().read_only() }
