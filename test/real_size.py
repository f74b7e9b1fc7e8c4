#!/usr/bin/env python3
"""Runs two copies of the built server on one database: some races, and then the largest awards."""
import json
import os
import subprocess
import time
import urllib.error
import urllib.request
from concurrent.futures import ThreadPoolExecutor
from datetime import datetime
from decimal import Decimal
from urllib.parse import quote

OPERATOR = "the-operator-token-for-this-script"
PORTS = [int(os.environ["PORT"]), int(os.environ["PORT"]) + 1]
MAX_CATEGORIES, MAX_TRANSFERS, MAX_AMENDMENTS = 200, 2000, 100
WIDE = "\U0001F41F"  # Four bytes in UTF-8, and twelve as a JSON escape.


def call(token, method, path, body=None, copy=0):
    request = urllib.request.Request(
        f"http://127.0.0.1:{PORTS[copy]}{path}",
        method=method,
        data=None if body is None else json.dumps(body).encode(),
        headers={"authorization": f"Bearer {token}", "content-type": "application/json"},
    )
    try:
        response = urllib.request.urlopen(request, timeout=60)
    except urllib.error.HTTPError as refusal:
        response = refusal
    text = response.read()
    return response.status, json.loads(text, parse_float=Decimal) if text else None


def expect(status, *request):
    began = time.monotonic()
    got, body = call(*request)
    assert got == status, (request[1:3], got, body)
    print(f"{time.monotonic() - began:6.3f} s  {request[1]} {request[2]}")
    return body


def wait_until_up(port):
    for _ in range(300):
        try:
            return urllib.request.urlopen(f"http://127.0.0.1:{port}/healthz", timeout=5)
        except OSError:
            time.sleep(0.1)
    raise SystemExit("the server didn't start")


def wait_until_asked(path):
    for _ in range(300):
        if "asked_at" in call(oz, "GET", path)[1]:
            return
        time.sleep(0.1)
    raise SystemExit("the officer wasn't mailed")


def add_person(name, role):
    account = {"name": name, "email": f"{name}@example.org", "role": role}
    number = expect(201, OPERATOR, "POST", "/accounts", account)["id"]
    return number, expect(201, OPERATOR, "POST", f"/accounts/{number}/token")["token"]


def open_award(title, total, starting):
    categories = [{"name": n, "starting": s, "is_restricted": False} for n, s in starting.items()]
    award = dict(title=title, sponsor=title, total=total, officer_id=oz_id, categories=categories)
    return expect(201, ann, "POST", "/awards", award)["id"]


def transfer(source, target, amount, justification):
    return dict(from_category=source, to_category=target, amount=amount, justification=justification)


def race():
    award = open_award("Race", 1000, {"salaries": 300, "travel": 700})
    body = transfer("salaries", "travel", 10, "A boat.")
    with ThreadPoolExecutor(20) as pool:
        path = f"/awards/{award}/transfers"
        sent = list(pool.map(lambda n: call(ann, "POST", path, body, n % 2), range(40)))
        outcomes = sorted(reply.get("status") or reply["code"] for _, reply in sent)
        assert outcomes == ["applied"] * 10 + ["insufficient_funds"] * 10 + ["pending"] * 20, sent

        # Their times tell the same story: the threshold was reached, and then they waited.
        recorded = sorted((r for status, r in sent if status == 201), key=lambda r: r["id"])
        times = [datetime.fromisoformat(r["recorded_at"].replace("Z", "+00:00")) for r in recorded]
        assert times == sorted(times), [(r["status"], r["recorded_at"]) for r in recorded]

        # Each pending transfer is approved on both copies at once.
        approvals = [
            (oz, "POST", f"/transfers/{reply['id']}/reply", {"decision": "approve"}, copy)
            for _, reply in sent if reply.get("status") == "pending" for copy in (0, 1)
        ]
        statuses = sorted(pool.map(lambda request: call(*request)[0], approvals))
        assert statuses == [200] * 20 + [409] * 20, statuses

    shown = expect(200, ann, "GET", f"/awards/{award}")
    assert [category["balance"] for category in shown["categories"]] == [0, 1000], shown


def amendment(reference, justification, changes, new_categories=(), restrict=()):
    return dict(
        reference=reference,
        justification=justification,
        changes=[dict(category=name, amount=amount) for name, amount in changes.items()],
        new_categories=[dict(name=name, amount=0, is_restricted=False) for name in new_categories],
        restrict=list(restrict),
    )


def race_a_cut():
    award = open_award("Cut", 1000, {"salaries": 300, "travel": 700})
    cut = (f"/awards/{award}/amendments", amendment("Mod 1", "A cut.", {"salaries": -200}))
    move = (f"/awards/{award}/transfers", transfer("salaries", "travel", 50, "A boat."))
    with ThreadPoolExecutor(12) as pool:
        sent = list(pool.map(lambda n: call(ann, "POST", *[cut, move, move][n % 3], n % 2), range(12)))
        recorded = [reply for status, reply in sent if status == 201]
        assert all(status in (201, 409) for status, _ in sent), sent

        # Whichever came first, salaries is used up exactly, and all that waits can be approved.
        cuts = [reply for reply in recorded if "reference" in reply]
        assert (len(cuts), len(recorded)) in [(1, 3), (0, 6)], sent
        approvals = [
            (oz, "POST", f"/{'amendments' if reply in cuts else 'transfers'}/{reply['id']}/reply",
             {"decision": "approve"}, copy)
            for reply in recorded if reply["status"] == "pending" for copy in (0, 1)
        ]
        statuses = list(pool.map(lambda request: call(*request)[0], approvals))
        assert statuses.count(200) == statuses.count(409) == len(approvals) / 2, statuses

    shown = expect(200, ann, "GET", f"/awards/{award}")
    assert shown["total"] == 1000 - 200 * len(cuts) and shown["categories"][0]["balance"] == 0, shown


def run_sql(statements):
    psql = ["psql", "-qX1", "-f", "-", "-v", "ON_ERROR_STOP=1", os.environ["DATABASE_URL"]]
    subprocess.run(psql, input=f"set client_encoding = 'UTF8'; {statements}".encode(), check=True)


def largest():
    names = [f"{WIDE * 197}{n:03}" for n in range(MAX_CATEGORIES)]
    most, prose = 999_999_999_999.99, WIDE * 2000
    award = open_award(WIDE * 200, most, {name: most if name == names[0] else 0 for name in names})

    # Sending these one at a time would take a minute. They move the whole total back and forth.
    fill = f"""
        insert into transfer (award_id, from_category, to_category, amount, justification,
          recorded_by, recorded_at, status)
        select {award}, pair[1 + n % 2], pair[2 - n % 2], {most}, '{prose}',
          {ann_id}, now(), 'pending'
        from generate_series(0, {MAX_TRANSFERS - 3}) n,
          (values (array['{names[0]}', '{names[1]}'])) names (pair);
        update transfer
        set status = 'approved', closed_by = {oz_id}, closed_at = now(), closed_note = '{prose}'
        where award_id = {award}"""
    run_sql(fill)

    path, body = f"/awards/{award}/transfers", transfer(names[0], names[-1], most, prose)
    first = expect(201, ann, "POST", path, body)["id"]
    expect(200, ann, "POST", f"/transfers/{first}/withdraw")
    last = expect(201, ann, "POST", path, body)["id"]
    expect(204, OPERATOR, "PUT", f"/awards/{award}/officer", {"officer_id": oz_id})
    wait_until_asked(f"/transfers/{last}")
    expect(200, oz, "POST", f"/transfers/{last}/reply", {"decision": "approve", "note": prose})
    one_more = transfer(names[-1], names[0], 1, "One too many.")
    assert expect(409, ann, "POST", path, one_more)["code"] == "too_many_transfers"
    assert len(expect(200, oz, "GET", f"/transfers?award_id={award}")["items"]) == 100
    shown = expect(200, oz, "GET", f"/awards/{award}")
    assert shown["categories"][-1]["balance"] == Decimal(str(most))
    assert shown["moved"] == Decimal(str(most)) * (MAX_TRANSFERS - 1)


def most_pending():
    # To be compared, each of these Greek letters is taken apart into four characters.
    names = [f"{chr(0x1F82) * 197}{n:03}" for n in range(MAX_CATEGORIES)]
    award = open_award("Waiting", MAX_TRANSFERS, {name: 10 for name in names})
    run_sql(f"""
        insert into transfer (award_id, from_category, to_category, amount, justification,
          recorded_by, recorded_at, status, mail_refused_at)
        select {award}, name, case name when '{names[0]}' then '{names[1]}' else '{names[0]}' end,
          1, 'A boat.', {ann_id}, now(), 'pending', now()
        from category, generate_series(1, 10) where award_id = {award}""")

    # The second time, both copies are saving the first one's mails.
    for _ in range(2):
        expect(204, OPERATOR, "PUT", f"/awards/{award}/officer", {"officer_id": oz_id})
        shown, after = [], ""
        while after is not None:
            page = call(ann, "GET", f"/transfers?award_id={award}&after={quote(after)}")[1]
            shown, after = shown + page["items"], page.get("next")
        assert len(shown) == MAX_TRANSFERS and not any("mail_refused_at" in item for item in shown)


def every_limit():
    # The names only differ at their ends. Half are added by the first amendment.
    names, prose = [f"{WIDE * 197}{n:03}" for n in range(MAX_CATEGORIES)], WIDE * 2000
    award = open_award(WIDE * 200, 100, {name: 1 for name in names[:100]})
    path, approval = f"/awards/{award}/amendments", {"decision": "approve", "note": prose}

    def to_all(number, amount):
        return amendment(f"{WIDE * 197}{number:03}", prose, {name: amount for name in names})

    first = amendment("Mod 0", prose, {name: 1 for name in names[:100]}, names[100:])
    number = expect(201, ann, "POST", path, first)["id"]
    expect(200, oz, "POST", f"/amendments/{number}/reply", approval)

    # Sending 96 more would take most of a minute. Postgres has to be told to take them as already
    # approved, but it still checks them against the total and the balances.
    # The transfers go round in a ring, so approving the first thousand changes no balance.
    run_sql(f"""
        alter table amendment disable trigger user;
        alter table amendment_line disable trigger user;
        insert into amendment (award_id, reference, justification, total_before, total_after,
          recorded_by, recorded_at, status, closed_by, closed_at, closed_note)
        select {award}, '{WIDE * 197}' || n, '{prose}', 200 * n, 200 * (n + 1),
          {ann_id}, now(), 'approved', {oz_id}, now(), '{prose}'
        from generate_series(1, {MAX_AMENDMENTS - 4}) n;
        insert into amendment_line
        select {award}, id, right(name, 3)::int, name, 'existing', 1
        from amendment join category using (award_id) where award_id = {award} and id > {number};
        alter table amendment enable trigger user;
        alter table amendment_line enable trigger user;
        update category set amended = amended + 96, balance = balance + 96 where award_id = {award};
        update award set total = 200 * 97 where id = {award};

        insert into transfer (award_id, from_category, to_category, amount, justification,
          recorded_by, recorded_at, status)
        select {award}, '{WIDE * 197}' || to_char(n % 200, 'FM000'),
          '{WIDE * 197}' || to_char((n + 1) % 200, 'FM000'), 1, '{prose}', {ann_id}, now(), 'pending'
        from generate_series(1, {MAX_TRANSFERS - 1}) n;
        update transfer set status = 'approved', closed_by = {oz_id}, closed_at = now()
        where id in (select id from transfer where award_id = {award} order by id limit 1000)""")

    # The longest body is read, though no award has room for it.
    longest = amendment(WIDE * 200, prose, {name: -999_999_999_999.99 for name in names},
                        [f"{WIDE * 196}{n:04}" for n in range(MAX_CATEGORIES)], names)
    assert expect(409, ann, "POST", path, longest)["code"] == "too_many_categories"

    # This reference is compared with 97 others, and looks like the last.
    again = {**to_all(97, 1), "reference": f"{WIDE * 197}9 6"}
    assert expect(409, ann, "POST", path, again)["code"] == "duplicate_reference"

    number = expect(201, ann, "POST", path, to_all(97, -1))["id"]
    expect(400, ann, "POST", f"/amendments/{number}/withdraw", {"note": "a" * 2_000_000})
    expect(200, ann, "POST", f"/amendments/{number}/withdraw")
    number = expect(201, ann, "POST", path, to_all(98, 1))["id"]
    expect(200, oz, "POST", f"/amendments/{number}/reply", approval)
    number = expect(201, ann, "POST", path, to_all(99, -1))["id"]
    last = expect(201, ann, "POST", f"/awards/{award}/transfers", transfer(*names[:2], 1, prose))["id"]
    expect(200, oz, "POST", f"/transfers/{last - 1}/reply", approval)
    expect(204, OPERATOR, "PUT", f"/awards/{award}/officer", {"officer_id": oz_id})
    wait_until_asked(f"/amendments/{number}")
    expect(200, oz, "POST", f"/amendments/{number}/reply", approval)
    assert expect(409, ann, "POST", path, to_all(100, 1))["code"] == "too_many_amendments"

    expect(200, oz, "GET", f"/amendments/{number}")
    listed = expect(200, oz, "GET", f"/amendments?award_id={award}")["items"]
    assert sum(len(item["changes"] + item["new_categories"]) for item in listed) == 20_000
    shown = expect(200, oz, "GET", f"/awards/{award}")
    assert (shown["original_total"], shown["total"]) == (100, 200 * 97)


def most_restrictions():
    names, prose = [f"{WIDE * 197}{n:03}" for n in range(MAX_CATEGORIES)], WIDE * 2000
    award = open_award(WIDE * 200, 400_000, {name: 2000 for name in names})
    path, approval = f"/awards/{award}/amendments", {"decision": "approve", "note": prose}

    def restricting(restrict):
        return amendment(WIDE * 200, prose, {name: -1 for name in names}, restrict=restrict)

    # Each amendment cuts and restricts every category. The first is withdrawn, and 98 are copies of it.
    # Half of the transfers have gone round in a ring, and the rest wait to go to the first category.
    number = expect(201, ann, "POST", path, restricting(names))["id"]
    expect(200, ann, "POST", f"/amendments/{number}/withdraw")
    run_sql(f"""
        alter table amendment disable trigger user;
        alter table amendment_line disable trigger user;
        insert into amendment (award_id, reference, justification, total_before, total_after,
          recorded_by, recorded_at, status, closed_by, closed_at, restrict)
        select award_id, reference, justification, total_before, total_after,
          recorded_by, recorded_at, status, closed_by, closed_at, restrict
        from amendment, generate_series(1, {MAX_AMENDMENTS - 2}) where id = {number};
        insert into amendment_line
        select {award}, id, position, category, target, amount
        from amendment join amendment_line using (award_id) where award_id = {award} and id > {number};
        alter table amendment enable trigger user;
        alter table amendment_line enable trigger user;

        insert into transfer (award_id, from_category, to_category, amount, justification,
          recorded_by, recorded_at, status)
        select {award}, '{WIDE * 197}' || to_char(case when n < 1000 then n % 200 else 1 + n % 199 end, 'FM000'),
          '{WIDE * 197}' || to_char(case when n < 1000 then (n + 1) % 200 else 0 end, 'FM000'),
          1, '{prose}', {ann_id}, now(), 'pending'
        from generate_series(0, {MAX_TRANSFERS - 2}) n;
        update transfer set status = 'approved', closed_by = {oz_id}, closed_at = now()
        where id in (select id from transfer where award_id = {award} order by id limit 1000)""")

    assert expect(409, ann, "POST", path, restricting(names))["code"] == "transfer_pending"
    number = expect(201, ann, "POST", path, restricting(names[1:]))["id"]
    transfers = f"/awards/{award}/transfers"
    assert expect(409, ann, "POST", transfers, transfer(*names[:2], 1, prose))["code"] == "restriction_pending"
    last = expect(201, ann, "POST", transfers, transfer(names[1], names[0], 1, prose))["id"]
    wait_until_asked(f"/amendments/{number}")
    expect(200, oz, "POST", f"/amendments/{number}/reply", approval)
    expect(200, oz, "POST", f"/transfers/{last - 1}/reply", approval)

    listed = expect(200, oz, "GET", f"/amendments?award_id={award}")["items"]
    assert sum(len(item["changes"] + item["restrict"]) for item in listed) == 39_999
    shown = expect(200, oz, "GET", f"/awards/{award}")
    assert [category["is_restricted"] for category in shown["categories"]] == [False] + [True] * 199


settings = {
    "OPERATOR_TOKEN": OPERATOR,
    "SMTP": "log",
    "MAIL_FROM": "grants@example.edu",
    "PUBLIC_URL": "https://grants.example.edu",
}
servers = [
    subprocess.Popen([os.environ["PROGRAM"]], env={**os.environ, **settings, "PORT": str(port)})
    for port in PORTS
]
try:
    for port in PORTS:
        wait_until_up(port)
    ann_id, ann = add_person("ann", "administrator")
    oz_id, oz = add_person("oz", "officer")
    race()
    race_a_cut()
    largest()
    every_limit()
    most_restrictions()
    most_pending()
finally:
    for server in servers:
        server.terminate()
        server.wait()
