// Helpers for the tests that run the real server beside an empty database.
import json { Json }
import keys { FakeKeys }
import sql
import server/db { Schema }
import server/scenarios { Reply, TestClient, as_user, mail_relay_address }
import server/test_db
import ./database
import ./main

const operator_token: Str = "the operator's token for tests"

// The test database accepts any client, so its password is empty.
pub fn test_keys() -> FakeKeys {
  FakeKeys.with_keys([("DATABASE_URL", "".bytes), ("OPERATOR_TOKEN", operator_token.bytes)])
}

pub fn with_server(scene: fn()) { with_relay_at(mail_relay_address("smtp"), scene) }

pub fn with_relay_at(address: Str, scene: fn()) {
  [relay, sender, url] = mail_settings(address)
  test_db.run(main.main, database.Migrations.steps, settings: [relay, sender, url], scene)
}

// The database has had only these steps when it gets the rows. The server then runs the rest.
pub fn with_stored(steps: [db.Step], rows: [Sql], scene: fn()) {
  [relay, sender, url] = mail_settings(mail_relay_address("smtp"))
  test_db.run(main.main, steps, settings: [relay, sender, url], inserts: rows, scene)
}

fn mail_settings(relay: Str) -> [Text; 3] {
  ["SMTP={relay}", "MAIL_FROM=grants@example.edu", "PUBLIC_URL=https://grants.example.edu/"]
}

pub fn refusal(answer: Reply) -> Text { "{answer.status()} {answer.text_at("code")}" }

// ## People

pub fn with_token(name: Str, token: Str) -> TestClient {
  as_user(name).with_header("authorization", "Bearer {token}")
}

pub fn operator() -> TestClient { with_token("operator", operator_token) }

pub fn post_account(client: TestClient, name: Str, email: Str, role: Str) -> Reply {
  body = json.object().put("name", name).put("email", email).put("role", role)
  client.post("/accounts", body.finish())
}

pub data Person { id: Int, client: TestClient }

// Their address is NAME@example.org.
pub fn add_person(name: Str, role: Str) -> Person {
  sign_in(name, post_account(operator(), name, "{name}@example.org", role).int_at("id"))
}

pub fn sign_in(name: Str, id: Int) -> Person {
  token = operator().post("/accounts/{id}/token", "").text_at("token")
  Person { id, client: with_token(name, token) }
}

// ## Awards

// A category of a new award, in whole dollars.
pub data Opening is Json { name: Text, starting: Int, is_restricted: Bool = false }

// Each of these two makes an award of 100,000, so its threshold is 10,000.
pub const usual_categories: List<Opening> = [
  Opening { name: "salaries", starting: 85_000 },
  Opening { name: "travel", starting: 5_000 },
  Opening { name: "participants", starting: 10_000, is_restricted: true },
]

pub const categories_with_equipment: List<Opening> = [
  Opening { name: "salaries", starting: 80_000 },
  Opening { name: "equipment", starting: 5_000 },
  Opening { name: "travel", starting: 5_000 },
  Opening { name: "participants", starting: 10_000, is_restricted: true },
]

pub fn equal_categories(names: [Text], starting: Int) -> List<Opening> {
  names.map(name => Opening { name, starting })
}

// The award's total is the sum of its categories.
pub fn award_json(
  officer_id: Int,
  openings: List<Opening> = usual_categories,
  title: Str = "Coral reefs",
  sponsor: Str = "NSF",
) -> Text {
  json.object()
    .put("title", title)
    .put("sponsor", sponsor)
    .put("total", openings.sum(opening => opening.starting))
    .put("categories", openings)
    .put("officer_id", officer_id)
    .finish()
}

// An administrator, a sponsor's officer, and the path of their award.
pub data Office { ann: Person, oz: Person, award: Text }

// Opens a new award for these two.
pub fn add_award(
  ann: Person,
  oz: Person,
  openings: List<Opening> = usual_categories,
  title: Str = "Coral reefs",
) -> Office {
  id = ann.client.post("/awards", award_json(oz.id, openings, title)).int_at("id")
  Office { ann, oz, award: "/awards/{id}" }
}

pub fn office(openings: List<Opening> = usual_categories) -> Office {
  add_award(add_person("ann", "administrator"), add_person("oz", "officer"), openings)
}

pub fn name_officer(at: Office, officer_id: Int) -> Reply {
  operator().put("{at.award}/officer", json.object().put("officer_id", officer_id).finish())
}

// ## What an award shows

// Each category's name and these of its fields, in the order of their names.
fn category_fields(at: Office, fields: [Str]) -> List<Text> {
  award = at.ann.client.get(at.award)
  List.filled_by(award.int_at("categories.size"), index => {
    values = fields.map(field => award.text_at("categories.{index}.{field}"))
    "{award.text_at("categories.{index}.name")} {values.join(" ")}"
  })
}

// Each category's name, starting budget, amended amount, balance and hold.
pub fn categories(at: Office) -> List<Text> {
  category_fields(at, ["starting", "amended", "balance", "held"])
}

// Every category's name and balance.
pub fn balances(at: Office) -> Text { category_fields(at, ["balance"]).join(", ") }

// One field of the category that has this name.
fn category_field(at: Office, name: Str, field: Str) -> Text {
  award = at.ann.client.get(at.award)
  for index in 0..award.int_at("categories.size") {
    if award.text_at("categories.{index}.name") == name {
      return award.text_at("categories.{index}.{field}")
    }
  }

  panic("the award has no such category")
}

pub fn balance(at: Office, name: Str) -> Text { category_field(at, name, "balance") }
pub fn held(at: Office, name: Str) -> Text { category_field(at, name, "held") }

// The names of the restricted categories.
pub fn restricted(at: Office) -> List<Text> {
  award = at.ann.client.get(at.award)
  List
    .filled_by(award.int_at("categories.size"), index => "categories.{index}")
    .filter(category => award.json_at("{category}.is_restricted") == "true")
    .map(category => award.text_at("{category}.name"))
}

// The award's total, original total, threshold and movement.
pub fn totals(at: Office) -> Text {
  award = at.ann.client.get(at.award)
  ["total", "original_total", "threshold", "moved"].map(name => award.json_at(name)).join(" ")
}

// ## Transfers and amendments

// `amount` is JSON, so that a test can send one that's wrong.
pub fn transfer_json(
  from_category: Str,
  to_category: Str,
  amount: Str,
  justification: Str = "Fieldwork moved to Palau.",
) -> Text {
  "\{\"from_category\":\"{from_category}\",\"to_category\":\"{to_category}\","
    + "\"amount\":{amount},\"justification\":{json.quote(justification)}}"
}

pub fn Office.send(self, from_category: Str, to_category: Str, amount: Str) -> Reply {
  @ann.client.post("{@award}/transfers", transfer_json(from_category, to_category, amount))
}

// These two make an amendment's lines. As in a transfer, `amount` is JSON.
pub fn change(category: Str, amount: Str) -> Text {
  "\{\"category\":{json.quote(category)},\"amount\":{amount}}"
}

pub fn new_category(name: Str, amount: Str, is_restricted: Bool = false) -> Text {
  "\{\"name\":{json.quote(name)},\"amount\":{amount},\"is_restricted\":{is_restricted}}"
}

// A list that's none is left out.
pub fn amendment_json(
  reference: Str,
  changes: List<Text>? = none,
  new_categories: List<Text>? = none,
  restrict: List<Text>? = none,
  justification: Str = "The sponsor's notice.",
) -> Text {
  var members: List<Text> = [
    "\"reference\":{json.quote(reference)}",
    "\"justification\":{json.quote(justification)}",
  ]

  if changes is some(lines) { members.push("\"changes\":[{lines.join(",")}]") }
  if new_categories is some(lines) { members.push("\"new_categories\":[{lines.join(",")}]") }
  if restrict is some(names) { members.push("\"restrict\":{json.encode(names)}") }
  "\{{members.join(",")}}"
}

pub fn Office.amend(
  self,
  reference: Str,
  changes: List<Text>? = none,
  new_categories: List<Text>? = none,
  restrict: List<Text>? = none,
) -> Reply {
  body = amendment_json(reference, changes, new_categories, restrict)
  @ann.client.post("{@award}/amendments", body)
}

// A transfer or an amendment, with its id.
pub type Item = transfer(Int) | amendment(Int)

pub fn Item.path(self) -> Text {
  match self {
    :transfer(id) => "/transfers/{id}"
    :amendment(id) => "/amendments/{id}"
  }
}

pub fn Office.show(self, item: Item) -> Reply { @ann.client.get(item.path()) }

pub fn reply(client: TestClient, item: Item, decision: Str, note: Str? = none) -> Reply {
  var body = json.object().put("decision", decision)
  if note is some(text) { body = body.put("note", text) }
  client.post("{item.path()}/reply", body.finish())
}

pub fn withdraw(client: TestClient, item: Item, body: Str = "") -> Reply {
  client.post("{item.path()}/withdraw", body)
}

// Has Oz answer the amendment that this reply shows.
pub fn Office.answer(self, amendment: Reply, decision: Str) {
  answered = reply(@oz.client, :amendment(amendment.int_at("id")), decision)
  expect answered.status() == 200
  expect answered.text_at("status") == if decision == "approve" { "approved" } else { "denied" }
}

// Records an amendment, and has Oz approve it.
pub fn Office.enact(
  self,
  reference: Str,
  changes: List<Text>? = none,
  new_categories: List<Text>? = none,
  restrict: List<Text>? = none,
) {
  @answer(@amend(reference, changes, new_categories, restrict), "approve")
}

pub fn expect_no_amendment_stored() {
  expect test_db.rows("select id from amendment").is_empty()
  expect test_db.rows("select name from proposed_change").is_empty()
  expect test_db.rows("select name from proposed_restriction").is_empty()
}

// Each award gets a withdrawn transfer and amendment, and then pending ones. So in either list, 1
// and 2 are the first award's, and 2 and 4 are pending.
pub fn office_with_two_awards() -> Office {
  first = office()
  for at in [first, add_award(first.ann, first.oz)] {
    for is_withdrawn in [true, false] {
      id = at.send("salaries", "travel", "20000").int_at("id")
      _ = at.amend("Mod 1", [change("travel", "1")])
      if not is_withdrawn { continue }
      for item in [Item.transfer(id), :amendment(id)] { _ = withdraw(at.ann.client, item) }
    }
  }

  first
}

// All that the routes show of the two awards.
pub fn all_shown(at: Office) -> List<Text> {
  ["/awards", "/awards/1", "/awards/2", "/transfers", "/amendments"].map(
    path => at.ann.client.get(path).body
  )
}

// ## Mail

// Which time a transfer or an amendment shows of the mail that asks its officer.
pub type Shows = neither | asked | refused

pub fn shows(at: Office, item: Item) -> Shows {
  shown = json.parse(at.show(item).body)
  (asked_at, refused_at) = (shown.at("asked_at").opt_text(), shown.at("mail_refused_at").opt_text())
  expect asked_at is none or refused_at is none
  if asked_at is not none { :asked } else if refused_at is not none { :refused } else { :neither }
}
