// Who may see what, tried on all the routes together.
import keys
import server/access_test { Customer }
import server/scenarios { anonymous, checkpoint, wait }
import server/two_worlds
import ./scene { add_person, office, reply, with_server }

with scenarios
with Keys, keys.KeyChecks = scene.test_keys()

// A sponsor's officer is the customer, and the university's administrators are the staff.
fn set_up_sponsor(name: Str) -> Customer {
  (ann, officer) = (add_person("clerk", "administrator"), add_person(name, "officer"))
  at = scene.add_award(ann, officer, title: "{name} reefs")
  body = scene.transfer_json("salaries", "travel", "11000", "A boat for {name}.")
  ids = [0, 1, 2, 3].map(_ => ann.client.post("{at.award}/transfers", body).int_at("id"))

  _ = reply(officer.client, :transfer(ids[0]), "approve")
  at.enact("Mod for {name}", [scene.change("travel", "1")], [scene.new_category(name, "1")])
  _ = at.amend("Cut for {name}", [scene.change("travel", "-1")], restrict: [name, "salaries"])
  Customer {
    people: [officer.client],
    staff: [ann.client],
    staff_only: [
      "GET /officers",
      "POST /awards",
      "POST /awards/:award_id/transfers",
      "POST /transfers/:id/withdraw",
      "POST /awards/:award_id/amendments",
      "POST /amendments/:id/withdraw",
    ],
  }
}

// This finds each route by itself, including any that's added later.
test "each route keeps sponsors apart" {
  set_time_limit(5m)
  access_test.run(with_server, set_up_sponsor, [
    // Only the operator can call these, which accounts.tests and awards.tests try.
    :untested("/accounts/*"),
    :untested("PUT /awards/:id/officer"),
  ])
}

// Ids count up, so the secret comes last. NOTES.md says what their gaps give away.
test "an officer can't tell that another sponsor's award, transfer or amendment exists" {
  set_time_limit(5m)
  two_worlds.run(with_server, worlds => {
    (at, pat) = (office(), add_person("pat", "officer"))
    _ = at.send("salaries", "travel", "20000")
    _ = at.amend("Mod 1", [scene.change("travel", "1")])
    wait(10s)
    _ = worlds.secretly(owner: pat.client, outsiders: [at.oz.client, anonymous()], () => {
      secret = scene.add_award(at.ann, pat)
      _ = secret.amend("Mod 2", [scene.change("travel", "2")])
      secret.send("salaries", "travel", "30000")
    })

    _ = reply(at.oz.client, :transfer(2), "approve")
    worlds.also_get(["/awards/2", "/awards?limit=1", "/transfers?limit=1", "/transfers?award_id=2"])
    _ = reply(at.oz.client, :amendment(2), "approve")
    worlds.also_get(["/amendments/2", "/amendments?limit=1", "/amendments?award_id=2"])
  })
}

test "an officer who has been replaced can't tell how the next one replied" {
  set_time_limit(5m)
  two_worlds.run(with_server, worlds => {
    (at, pat) = (office(), add_person("pat", "officer"))
    answered = at.send("salaries", "travel", "20000").int_at("id")
    pending = at.send("salaries", "travel", "30000").int_at("id")
    _ = reply(at.oz.client, :transfer(answered), "deny")
    expect scene.name_officer(at, pat.id).status() == 204
    _ = worlds.secretly_either(
      owner: pat.client,
      outsiders: [at.oz.client],
      () => reply(pat.client, :transfer(pending), "approve"),
      () => reply(pat.client, :transfer(pending), "deny"),
    )

    expect reply(at.oz.client, :transfer(pending), "approve").status() == 404
    expect at.oz.client.get("/transfers").int_at("items.size") == 0
    worlds.also_get(["/transfers?status=approved", "/transfers?award_id=1"])
  })
}

test "tokens are never stored or logged, and a justification goes only to its officer" {
  with_server(() => {
    (since, at) = (checkpoint(), office())
    token = scene.operator().post("/accounts/{at.oz.id}/token", "").text_at("token")
    id = at.send("salaries", "travel", "20000").int_at("id")
    expect at.send("salaries", "participants", "1").status() == 422
    amendment =
      scene.amendment_json("Mod 1", [scene.change("travel", "1")], justification: "A second year.")
    expect at.ann.client.post("{at.award}/amendments", amendment).status() == 201
    wait(10s)
    expect reply(scene.with_token("oz", token), :transfer(id), "deny").status() == 200
    since.check_places_reached(
      [
        ("a token", token),
        ("a justification", "Fieldwork moved"),
        ("an amendment's", "A second year"),
      ],
      """
        a token: nowhere
        a justification: mail to oz@example.org
        a justification: peer sql
        an amendment's: mail to oz@example.org
        an amendment's: peer sql
        """,
    )
  })
}
