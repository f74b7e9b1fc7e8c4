// Helpers for the tests that run the real server beside an empty database.
import json
import keys { FakeKeys }
import sql
import server/db { Schema }
import server/scenarios { Reply, TestClient, as_user, mail_relay_address }
import server/test_db
import ./database
import ./main

const operator_token: Str = "the operator's token for tests"

// The test database accepts any client, so its password is empty.
pub fn test_keys() -> FakeKeys {
  FakeKeys.with_keys([("DATABASE_URL", "".bytes), ("OPERATOR_TOKEN", operator_token.bytes)])
}

pub fn with_server(scene: fn()) { with_relay_at(mail_relay_address("smtp"), scene) }

pub fn with_relay_at(address: Str, scene: fn()) {
  [relay, sender, url] = mail_settings(address)
  test_db.run(main.main, database.Migrations.steps, settings: [relay, sender, url], scene)
}

// The database has had only these steps when it gets the rows. The server then runs the rest.
pub fn with_stored(steps: [db.Step], rows: Sql, scene: fn()) {
  [relay, sender, url] = mail_settings(mail_relay_address("smtp"))
  test_db.run(main.main, steps, settings: [relay, sender, url], inserts: [rows], scene)
}

fn mail_settings(relay: Str) -> [Text; 3] {
  ["SMTP={relay}", "MAIL_FROM=grants@example.edu", "PUBLIC_URL=https://grants.example.edu/"]
}

pub fn with_token(name: Str, token: Str) -> TestClient {
  as_user(name).with_header("authorization", "Bearer {token}")
}

pub fn operator() -> TestClient { with_token("operator", operator_token) }

pub fn post_account(client: TestClient, name: Str, email: Str, role: Str) -> Reply {
  body = json.object().put("name", name).put("email", email).put("role", role)
  client.post("/accounts", body.finish())
}

pub data Person { id: Int, client: TestClient }

// Their address is NAME@example.org.
pub fn add_person(name: Str, role: Str) -> Person {
  sign_in(name, post_account(operator(), name, "{name}@example.org", role).int_at("id"))
}

pub fn sign_in(name: Str, id: Int) -> Person {
  token = operator().post("/accounts/{id}/token", "").text_at("token")
  Person { id, client: with_token(name, token) }
}

// An award of 100,000, so its threshold is 10,000.
pub fn award_json(officer_id: Int) -> Text {
  `{"title":"Coral reefs","sponsor":"NSF","total":100000,"categories":[`
    + `{"name":"salaries","starting":85000,"is_restricted":false},`
    + `{"name":"travel","starting":5000,"is_restricted":false},`
    + `{"name":"participants","starting":10000,"is_restricted":true}],`
    + `"officer_id":`
    + "{officer_id}}"
}

// Returns the award's path.
pub fn add_award(administrator: Person, officer: Person) -> Text {
  "/awards/{administrator.client.post("/awards", award_json(officer.id)).int_at("id")}"
}

// An administrator, a sponsor's officer, and the path of their award.
pub data Office { ann: Person, oz: Person, award: Text }

pub fn office() -> Office {
  (ann, oz) = (add_person("ann", "administrator"), add_person("oz", "officer"))
  Office { award: add_award(ann, oz), ann, oz }
}

// `amount` is JSON, so that a test can send one that's wrong.
pub fn transfer_json(
  from_category: Str,
  to_category: Str,
  amount: Str,
  justification: Str = "Fieldwork moved to Palau.",
) -> Text {
  "\{\"from_category\":\"{from_category}\",\"to_category\":\"{to_category}\","
    + "\"amount\":{amount},\"justification\":{json.quote(justification)}}"
}

pub fn Office.send(self, from_category: Str, to_category: Str, amount: Str) -> Reply {
  @ann.client.post("{@award}/transfers", transfer_json(from_category, to_category, amount))
}

// Those of participants, salaries and travel.
pub fn balances(at: Office) -> List<Text> {
  award = at.ann.client.get(at.award)
  [0, 1, 2].map(index => award.json_at("categories.{index}.balance"))
}

pub fn reply(client: TestClient, id: Int, decision: Str) -> Reply {
  client.post("/transfers/{id}/reply", json.object().put("decision", decision).finish())
}

pub fn name_officer(at: Office, officer_id: Int) -> Reply {
  operator().put("{at.award}/officer", json.object().put("officer_id", officer_id).finish())
}

// These two make an amendment's lines. As in a transfer, `amount` is JSON.
pub fn change(category: Str, amount: Str) -> Text {
  "\{\"category\":{json.quote(category)},\"amount\":{amount}}"
}

pub fn new_category(name: Str, amount: Str, is_restricted: Bool = false) -> Text {
  "\{\"name\":{json.quote(name)},\"amount\":{amount},\"is_restricted\":{is_restricted}}"
}

pub fn amendment_json(
  reference: Str,
  changes: [Text],
  new_categories: [Text],
  justification: Str = "The sponsor's notice.",
) -> Text {
  "\{\"reference\":{json.quote(reference)},\"justification\":{json.quote(justification)},"
    + "\"changes\":[{changes.join(",")}],\"new_categories\":[{new_categories.join(",")}]}"
}

pub fn Office.amend(self, reference: Str, changes: [Text], new_categories: [Text] = []) -> Reply {
  @ann.client.post("{@award}/amendments", amendment_json(reference, changes, new_categories))
}

// Records an amendment that restricts these categories.
pub fn Office.restrict(
  self,
  reference: Str,
  names: List<Text>,
  changes: [Text] = [],
  new_categories: [Text] = [],
) -> Reply {
  others = amendment_json(reference, changes, new_categories)
  @ann.client.post("{@award}/amendments", "\{\"restrict\":{json.encode(names)},{others[1..]}")
}

pub fn reply_to_amendment(client: TestClient, id: Int, decision: Str) -> Reply {
  client.post("/amendments/{id}/reply", json.object().put("decision", decision).finish())
}

// Records an amendment, and has Oz approve it.
pub fn Office.enact(self, reference: Str, changes: [Text], new_categories: [Text] = []) {
  id = @amend(reference, changes, new_categories).int_at("id")
  expect reply_to_amendment(@oz.client, id, "approve").text_at("status") == "approved"
}
