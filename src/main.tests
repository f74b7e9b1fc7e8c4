import server/scenarios

with scenarios

// Nothing listens where DATABASE_URL points.
test "the server doesn't start if a setting is missing or wrong, and names it before the database" {
  (token, sender, url) =
    ("OPERATOR_TOKEN=sixteen bytes ok", "MAIL_FROM=grants@example.edu", "PUBLIC_URL=https://a.edu")
  (name, given): (Str, List<Str>) = each(
    ("OPERATOR_TOKEN", [sender, url]),
    ("OPERATOR_TOKEN", ["OPERATOR_TOKEN=fifteen bytes..", sender, url]),
    ("MAIL_FROM", [token, url]),
    ("PUBLIC_URL", [token, sender]),
  )

  others: List<Str> = ["SMTP=log", "DATABASE_URL=postgres://app@127.0.0.1:1/app?sslmode=disable"]
  scenarios.run(main, autostart: false, settings: given + others, () => {
    ended = scenarios.run_command("")
    expect ended.exit_code == 2 and ended.stderr.contains(name)
  })
}
