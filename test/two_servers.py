#!/usr/bin/env python3
"""Runs two copies of the built server on one database. Races them, and sends the largest inputs."""
import json
import os
import secrets
import subprocess
import time
import urllib.error
import urllib.request
from concurrent.futures import ThreadPoolExecutor
from datetime import datetime, timedelta, timezone

ADMIN = secrets.token_hex(16)
PORTS = [int(os.environ["PORT"]) + copy for copy in range(2)]
YESTERDAY = str(datetime.now(timezone.utc).date() - timedelta(days=1))
CATEGORIES = [f"{number:040}" for number in range(100)]
http = urllib.request.build_opener(urllib.request.ProxyHandler({}))


def call(token, method, path, body=None, copy=0):
    request = urllib.request.Request(
        f"http://127.0.0.1:{PORTS[copy % 2]}{path}",
        method=method,
        data=None if body is None else json.dumps(body).encode(),
        headers={"authorization": f"Bearer {token}", "content-type": "application/json"},
    )
    try:
        reply = http.open(request, timeout=60)
    except urllib.error.HTTPError as refusal:
        reply = refusal
    with reply:
        return reply.status, json.load(reply)


def ok(*args, **options):
    status, reply = call(*args, **options)
    assert status in (200, 201), (status, reply)
    return reply


def wait_until_up(copy):
    for _ in range(600):
        try:
            return ok(ADMIN, "GET", "/me", copy=copy)
        except OSError:
            time.sleep(0.1)
    raise SystemExit("the server didn't start")


def add_person(name, role):
    account = ok(ADMIN, "POST", "/accounts", {"name": name, "role": role})["id"]
    return account, ok(ADMIN, "POST", f"/accounts/{account}/token")["token"]


def race(token, path, body=None):
    """Sends one request eight times at once, and returns the sorted statuses."""
    with ThreadPoolExecutor(8) as pool:
        return sorted(pool.map(lambda copy: call(token, "POST", path, body, copy)[0], range(8)))


def course(number):
    # This character grows the most when it's normalized.
    return {
        "provider": "\ufdfa" * 200,
        "course_code": str(number).rjust(200, "\ufdfa"),
        "category": CATEGORIES[number % 100],
        "hours": 10_000,
        "completed_on": YESTERDAY,
    }


def check():
    holder, ann = add_person("\U0001f600" * 200, "professional")
    _, rex = add_person("Rex", "reviewer")
    rules = {
        "required_hours": 10_000,
        "carryover_limit": 10_000,
        "category_caps": {category: 100.25 for category in CATEGORIES},
    }
    program = ok(ADMIN, "POST", "/programs", {"name": "P", "cycle_months": 1200, "rules": rules})
    certificate = {
        "number": "N-1",
        "holder_id": holder,
        "program_id": program["id"],
        "starts_on": YESTERDAY,
    }
    cycle = f"/cycles/{ok(ADMIN, 'POST', '/certificates', certificate)['cycle_id']}"

    assert race(ann, f"{cycle}/submissions", course(0)) == [201] + [409] * 7
    first = ok(rex, "GET", "/submissions?status=pending")["items"][0]["id"]
    assert race(rex, f"/submissions/{first}/credit", {}) == [200] + [409] * 7
    assert ok(rex, "GET", "/shortfalls?within_days=36600")["items"][0]["short_by"] == 9899.75

    for number in range(1, 1000):
        submission = ok(ann, "POST", f"{cycle}/submissions", course(number), copy=number)["id"]
        ok(rex, "POST", f"/submissions/{submission}/credit", {"note": "\U0001f600" * 2000})
    _, refusal = call(ann, "POST", f"{cycle}/submissions", course(1000))
    assert refusal["code"] == "too_many_submissions"

    assert len(ok(ann, "GET", "/submissions")["items"]) == 100
    standing = ok(ann, "GET", f"{cycle}/standing")
    assert (standing["approved"], standing["counted"]) == (10_000_000, 10_025)
    assert ok(rex, "GET", "/shortfalls?within_days=36600")["items"] == []

    assert race(ann, f"{cycle}/renew") == [201] + [409] * 7
    assert [each["carried_in"] for each in ok(ann, "GET", "/cycles")["items"]] == [0, 25]


servers = [
    subprocess.Popen(
        [os.environ["PROGRAM"]], env={**os.environ, "PORT": str(port), "ADMIN_TOKEN": ADMIN}
    )
    for port in PORTS
]
try:
    for copy in range(2):
        wait_until_up(copy)
    check()
finally:
    for server in servers:
        server.terminate()
        server.wait()
