import keys
import server/scenarios { anonymous }
import ./scene { operator, post_account, with_server, with_token }

with scenarios
with Keys, keys.KeyChecks = scene.test_keys()

test "the operator adds accounts, and a stranger can't" {
  with_server(() => {
    expect post_account(operator(), "Ann", "ann@example.edu", "administrator").int_at("id") == 1
    expect post_account(operator(), "Oz", "oz@example.org", "officer").int_at("id") == 2
    for stranger in [anonymous(), with_token("eve", "a guess at the operator's token")] {
      expect post_account(stranger, "Eve", "eve@example.com", "officer").status() == 401
    }
  })
}

test "an account needs a name, an address and a role other than operator" {
  with_server(() => {
    expect post_account(operator(), " ", "a@example.edu", "officer").text_at("field") == "name"
    expect post_account(operator(), "Ann", "ann", "officer").text_at("field") == "email"
    expect post_account(operator(), "Ann", "a@example.edu", "operator").text_at("field") == "role"
  })
}
