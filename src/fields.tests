// withdrawals.tests has the rest on a withdrawal's body.
import keys
import server/scenarios { wait }
import ./scene { all_shown, office_with_two_awards, with_server }

with scenarios
with Keys, keys.KeyChecks = scene.test_keys()

test "no change to an award goes through with a field that it would drop" {
  with_server(() => {
    (at, denial) = (office_with_two_awards(), `{"decision":"deny"}`)
    (ann, oz, empty) = (at.ann.client, at.oz.client, Text(`{}`))
    transfer = scene.transfer_json("salaries", "travel", "1")
    amendment = scene.amendment_json("Mod 2", [scene.change("travel", "1")], [])
    officer = json.object().put("officer_id", at.oz.id).finish()
    for (client, method, path, body) in [
      (ann, "POST", "/awards", scene.award_json(at.oz.id)),
      (ann, "POST", "/awards/1/transfers", transfer),
      (oz, "POST", "/transfers/2/reply", Text(denial)),
      (oz, "POST", "/amendments/2/reply", Text(denial)),
      (ann, "POST", "/transfers/4/withdraw", empty),
      (ann, "POST", "/amendments/4/withdraw", empty),
      (ann, "POST", "/awards/1/amendments", amendment),
      (scene.operator(), "PUT", "/awards/1/officer", officer),
    ] {
      wait(10s)  // for the mail, which changes what's shown
      before = all_shown(at)
      with_reason = `{"reason":"Why."` + if body == empty { "}" } else { ",{body[1..]}" }
      expect client.call(method, path, with_reason).status() == 400 and all_shown(at) == before
      expect client.call(method, path, body).status() < 300
    }
  })
}
