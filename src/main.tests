// Tests of all the routes together.
import json
import keys
import server/scenarios { wait }
import ./scene { all_shown, office_with_two_awards, with_server }

with scenarios

test "no change to an award goes through with a field that it would drop"
    with Keys, keys.KeyChecks = scene.test_keys() {
  with_server(() => {
    (at, denial) = (office_with_two_awards(), `{"decision":"deny"}`)
    (ann, oz, empty) = (at.ann.client, at.oz.client, Text(`{}`))
    transfer = scene.transfer_json("salaries", "travel", "1")
    amendment = scene.amendment_json("Mod 2", [scene.change("travel", "1")], [])
    officer = json.object().put("officer_id", at.oz.id).finish()
    for (client, method, path, body) in [
      (ann, "POST", "/awards", scene.award_json(at.oz.id)),
      (ann, "POST", "/awards/1/transfers", transfer),
      (oz, "POST", "/transfers/2/reply", Text(denial)),
      (oz, "POST", "/amendments/2/reply", Text(denial)),
      (ann, "POST", "/transfers/4/withdraw", empty),
      (ann, "POST", "/amendments/4/withdraw", empty),
      (ann, "POST", "/awards/1/amendments", amendment),
      (scene.operator(), "PUT", "/awards/1/officer", officer),
    ] {
      wait(10s)  // for the mail, which changes what's shown
      before = all_shown(at)
      with_reason = `{"reason":"Why."` + if body == empty { "}" } else { ",{body[1..]}" }
      expect client.call(method, path, with_reason).status() == 400 and all_shown(at) == before
      expect client.call(method, path, body).status() < 300
    }
  })
}

// Nothing listens where DATABASE_URL points.
test "the server doesn't start if a setting is missing or wrong, and names it before the database" {
  (token, sender, url) =
    ("OPERATOR_TOKEN=sixteen bytes ok", "MAIL_FROM=grants@example.edu", "PUBLIC_URL=https://a.edu")
  (name, given): (Str, List<Str>) = each(
    ("OPERATOR_TOKEN", [sender, url]),
    ("OPERATOR_TOKEN", ["OPERATOR_TOKEN=fifteen bytes..", sender, url]),
    ("MAIL_FROM", [token, url]),
    ("PUBLIC_URL", [token, sender]),
  )

  others: List<Str> = ["SMTP=log", "DATABASE_URL=postgres://app@127.0.0.1:1/app?sslmode=disable"]
  scenarios.run(main, autostart: false, settings: given + others, () => {
    ended = scenarios.run_command("")
    expect ended.exit_code == 2 and ended.stderr.contains(name)
  })
}
