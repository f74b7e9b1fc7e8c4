// Accounts and their tokens.
import keys
import server/scenarios { anonymous }
import ./scene { add_person, operator, post_account, with_server, with_token }

with scenarios
with Keys, keys.KeyChecks = scene.test_keys()

test "the operator adds accounts, and a stranger can't" {
  with_server(() => {
    expect post_account(operator(), "Ann", "ann@example.edu", "administrator").int_at("id") == 1
    expect post_account(operator(), "Oz", "oz@example.org", "officer").int_at("id") == 2
    for stranger in [anonymous(), with_token("eve", "a guess at the operator's token")] {
      expect post_account(stranger, "Eve", "eve@example.com", "officer").status() == 401
    }
  })
}

test "an account needs a name, an address and a role other than operator" {
  with_server(() => {
    expect post_account(operator(), " ", "a@example.edu", "officer").text_at("field") == "name"
    expect post_account(operator(), "Ann", "ann", "officer").text_at("field") == "email"
    expect post_account(operator(), "Ann", "a@example.edu", "operator").text_at("field") == "role"
  })
}

test "only the operator manages accounts" {
  with_server(() => {
    for role in ["administrator", "officer"] {
      person = add_person(role, role)
      expect post_account(person.client, "Eve", "eve@example.com", "officer").status() == 403
      expect person.client.post("/accounts/{person.id}/token", "").status() == 403
      expect person.client.get("/accounts").status() == 403
    }

    expect operator().get("/accounts").int_at("items.size") == 2
  })
}

test "a new token ends the last one" {
  with_server(() => {
    ann = add_person("ann", "administrator")
    expect ann.client.get("/officers").status() == 200
    expect operator().post("/accounts/{ann.id}/token", "").status() == 201
    expect ann.client.get("/officers").status() == 401
    expect operator().post("/accounts/99/token", "").status() == 404
  })
}

test "each request for a token makes a new one, whatever its key and its body" {
  with_server(() => {
    (at, keyed) = (scene.office(), operator().with_header("idempotency-key", "lost"))
    (path, body) = ("/accounts/{at.oz.id}/token", `{"note":"Lost."}`)
    (first, second) = (keyed.post(path, body), keyed.post(path, body))
    expect first.status() == 201 and second.status() == 201
    expect at.oz.client.get(at.award).status() == 401
    expect with_token("oz", first.text_at("token")).get(at.award).status() == 401
    expect with_token("oz", second.text_at("token")).get(at.award).status() == 200
  })
}

test "only administrators list the officers" {
  with_server(() => {
    (ann, oz) = (add_person("ann", "administrator"), add_person("oz", "officer"))
    expect ann.client.get("/officers").json_at("items")
      == `[{"id":2,"name":"oz","email":"oz@example.org","role":"officer"}]`
    expect oz.client.get("/officers").status() == 403
  })
}
