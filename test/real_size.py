#!/usr/bin/env python3
"""Runs two copies of the built server on one database: a race, and then the largest awards."""
import json
import os
import subprocess
import time
import urllib.error
import urllib.request
from concurrent.futures import ThreadPoolExecutor
from datetime import datetime
from decimal import Decimal
from urllib.parse import quote

OPERATOR = "the-operator-token-for-this-script"
PORTS = [int(os.environ["PORT"]), int(os.environ["PORT"]) + 1]
MAX_CATEGORIES, MAX_TRANSFERS = 200, 2000
WIDE = "\U0001F41F"  # Four bytes in UTF-8, and twelve as a JSON escape.


def call(token, method, path, body=None, copy=0):
    request = urllib.request.Request(
        f"http://127.0.0.1:{PORTS[copy]}{path}",
        method=method,
        data=None if body is None else json.dumps(body).encode(),
        headers={"authorization": f"Bearer {token}", "content-type": "application/json"},
    )
    try:
        response = urllib.request.urlopen(request, timeout=60)
    except urllib.error.HTTPError as refusal:
        response = refusal
    text = response.read()
    return response.status, json.loads(text, parse_float=Decimal) if text else None


def expect(status, *request):
    began = time.monotonic()
    got, body = call(*request)
    assert got == status, (request[1:3], got, body)
    print(f"{time.monotonic() - began:6.3f} s  {request[1]} {request[2]}")
    return body


def wait_until_up(port):
    for _ in range(300):
        try:
            return urllib.request.urlopen(f"http://127.0.0.1:{port}/healthz", timeout=5)
        except OSError:
            time.sleep(0.1)
    raise SystemExit("the server didn't start")


def add_person(name, role):
    account = {"name": name, "email": f"{name}@example.org", "role": role}
    number = expect(201, OPERATOR, "POST", "/accounts", account)["id"]
    return number, expect(201, OPERATOR, "POST", f"/accounts/{number}/token")["token"]


def open_award(title, total, starting):
    categories = [{"name": n, "starting": s, "is_restricted": False} for n, s in starting.items()]
    award = dict(title=title, sponsor=title, total=total, officer_id=oz_id, categories=categories)
    return expect(201, ann, "POST", "/awards", award)["id"]


def transfer(source, target, amount, justification):
    return dict(from_category=source, to_category=target, amount=amount, justification=justification)


def race():
    award = open_award("Race", 1000, {"salaries": 300, "travel": 700})
    body = transfer("salaries", "travel", 10, "A boat.")
    with ThreadPoolExecutor(20) as pool:
        path = f"/awards/{award}/transfers"
        sent = list(pool.map(lambda n: call(ann, "POST", path, body, n % 2), range(40)))
        outcomes = sorted(reply.get("status") or reply["code"] for _, reply in sent)
        assert outcomes == ["applied"] * 10 + ["insufficient_funds"] * 10 + ["pending"] * 20, sent

        # Their times tell the same story: the threshold was reached, and then they waited.
        recorded = sorted((r for status, r in sent if status == 201), key=lambda r: r["id"])
        times = [datetime.fromisoformat(r["recorded_at"].replace("Z", "+00:00")) for r in recorded]
        assert times == sorted(times), [(r["status"], r["recorded_at"]) for r in recorded]

        # Each pending transfer is approved on both copies at once.
        approvals = [
            (oz, "POST", f"/transfers/{reply['id']}/reply", {"decision": "approve"}, copy)
            for _, reply in sent if reply.get("status") == "pending" for copy in (0, 1)
        ]
        statuses = sorted(pool.map(lambda request: call(*request)[0], approvals))
        assert statuses == [200] * 20 + [409] * 20, statuses

    shown = expect(200, ann, "GET", f"/awards/{award}")
    assert [category["balance"] for category in shown["categories"]] == [0, 1000], shown


def run_sql(statements):
    psql = ["psql", "-qX1", "-f", "-", "-v", "ON_ERROR_STOP=1", os.environ["DATABASE_URL"]]
    subprocess.run(psql, input=f"set client_encoding = 'UTF8'; {statements}".encode(), check=True)


def largest():
    names = [f"{WIDE * 197}{n:03}" for n in range(MAX_CATEGORIES)]
    most, prose = 999_999_999_999.99, WIDE * 2000
    award = open_award(WIDE * 200, most, {name: most if name == names[0] else 0 for name in names})

    # Sending these one at a time would take a minute. They move the whole total back and forth.
    fill = f"""
        insert into transfer (award_id, from_category, to_category, amount, justification,
          recorded_by, recorded_at, status)
        select {award}, pair[1 + n % 2], pair[2 - n % 2], {most}, '{prose}',
          {ann_id}, now(), 'pending'
        from generate_series(0, {MAX_TRANSFERS - 3}) n,
          (values (array['{names[0]}', '{names[1]}'])) names (pair);
        update transfer
        set status = 'approved', closed_by = {oz_id}, closed_at = now(), closed_note = '{prose}'
        where award_id = {award}"""
    run_sql(fill)

    path, body = f"/awards/{award}/transfers", transfer(names[0], names[-1], most, prose)
    first = expect(201, ann, "POST", path, body)["id"]
    expect(200, ann, "POST", f"/transfers/{first}/withdraw")
    last = expect(201, ann, "POST", path, body)["id"]
    expect(204, OPERATOR, "PUT", f"/awards/{award}/officer", {"officer_id": oz_id})
    for _ in range(300):
        if "asked_at" in call(oz, "GET", f"/transfers/{last}")[1]:
            break
        time.sleep(0.1)
    else:
        raise SystemExit("the officer wasn't mailed")

    expect(200, oz, "POST", f"/transfers/{last}/reply", {"decision": "approve", "note": prose})
    one_more = transfer(names[-1], names[0], 1, "One too many.")
    assert expect(409, ann, "POST", path, one_more)["code"] == "too_many_transfers"
    assert len(expect(200, oz, "GET", f"/transfers?award_id={award}")["items"]) == 100
    shown = expect(200, oz, "GET", f"/awards/{award}")
    assert shown["categories"][-1]["balance"] == Decimal(str(most))
    assert shown["moved"] == Decimal(str(most)) * (MAX_TRANSFERS - 1)


def most_pending():
    # To be compared, each of these Greek letters is taken apart into four characters.
    names = [f"{chr(0x1F82) * 197}{n:03}" for n in range(MAX_CATEGORIES)]
    award = open_award("Waiting", MAX_TRANSFERS, {name: 10 for name in names})
    run_sql(f"""
        insert into transfer (award_id, from_category, to_category, amount, justification,
          recorded_by, recorded_at, status, mail_refused_at)
        select {award}, name, case name when '{names[0]}' then '{names[1]}' else '{names[0]}' end,
          1, 'A boat.', {ann_id}, now(), 'pending', now()
        from category, generate_series(1, 10) where award_id = {award}""")

    # The second time, both copies are saving the first one's mails.
    for _ in range(2):
        expect(204, OPERATOR, "PUT", f"/awards/{award}/officer", {"officer_id": oz_id})
        shown, after = [], ""
        while after is not None:
            page = call(ann, "GET", f"/transfers?award_id={award}&after={quote(after)}")[1]
            shown, after = shown + page["items"], page.get("next")
        assert len(shown) == MAX_TRANSFERS and not any("mail_refused_at" in item for item in shown)


settings = {
    "OPERATOR_TOKEN": OPERATOR,
    "SMTP": "log",
    "MAIL_FROM": "grants@example.edu",
    "PUBLIC_URL": "https://grants.example.edu",
}
servers = [
    subprocess.Popen([os.environ["PROGRAM"]], env={**os.environ, **settings, "PORT": str(port)})
    for port in PORTS
]
try:
    for port in PORTS:
        wait_until_up(port)
    ann_id, ann = add_person("ann", "administrator")
    oz_id, oz = add_person("oz", "officer")
    race()
    largest()
    most_pending()
finally:
    for server in servers:
        server.terminate()
        server.wait()
