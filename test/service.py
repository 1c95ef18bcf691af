"""Helpers for the scripts here, which run two copies of the built server on one database."""
import itertools
import json
import os
import secrets
import subprocess
import time
import urllib.error
import urllib.request
from concurrent.futures import ThreadPoolExecutor
from datetime import datetime, timedelta, timezone

ADMIN = secrets.token_hex(16)
PORTS = [int(os.environ["PORT"]) + copy for copy in range(2)]
YESTERDAY = str(datetime.now(timezone.utc).date() - timedelta(days=1))
CATEGORIES = [f"{number:040}" for number in range(100)]

# This is the longest note in JSON, which takes six bytes for each character.
LONGEST_NOTE = "\x01" * 2000

http = urllib.request.build_opener(urllib.request.ProxyHandler({}))
numbers = itertools.count()
turns = itertools.cycle([0, 1])


# The servers and their database


def call(token, method, path, body=None, copy=0):
    request = urllib.request.Request(
        f"http://127.0.0.1:{PORTS[copy % 2]}{path}",
        method=method,
        data=None if body is None else json.dumps(body).encode(),
        headers={"authorization": f"Bearer {token}", "content-type": "application/json"},
    )
    try:
        reply = http.open(request, timeout=330)
    except urllib.error.HTTPError as refusal:
        reply = refusal
    with reply:
        return reply.status, None if reply.status == 204 else json.load(reply)


def ok(*args, **options):
    status, reply = call(*args, **options)
    assert status in (200, 201), (status, reply)
    return reply


def wait_until_up(copy):
    for _ in range(600):
        try:
            return ok(ADMIN, "GET", "/me", copy=copy)
        except OSError:
            time.sleep(0.1)
    raise SystemExit("the server didn't start")


def with_two_servers(check):
    servers = [
        subprocess.Popen(
            [os.environ["PROGRAM"]], env={**os.environ, "PORT": str(port), "ADMIN_TOKEN": ADMIN}
        )
        for port in PORTS
    ]
    try:
        for copy in range(2):
            wait_until_up(copy)
        check()
    finally:
        for server in servers:
            server.terminate()
            server.wait()


def run_sql(statement):
    subprocess.run(["psql", "-qc", statement, os.environ["DATABASE_URL"]], check=True)


# Records


def add_person(name, role):
    account = ok(ADMIN, "POST", "/accounts", {"name": name, "role": role})["id"]
    return account, ok(ADMIN, "POST", f"/accounts/{account}/token")["token"]


def terms(required=30, caps=None, limit=10, months=12):
    caps = caps or {"live": None}
    rules = {"required_hours": required, "carryover_limit": limit, "category_caps": caps}
    return {"cycle_months": months, "rules": rules}


def add_program(**options):
    return ok(ADMIN, "POST", "/programs", {"name": "P", **terms(**options)})["id"]


def issue(holder, program, starts_on=YESTERDAY):
    """Issues a new certificate, on each server in turn, and returns its cycle's id."""
    certificate = {
        "number": f"N-{next(numbers)}",
        "holder_id": holder,
        "program_id": program,
        "starts_on": starts_on,
    }
    return ok(ADMIN, "POST", "/certificates", certificate, copy=next(turns))["cycle_id"]


def course(**fields):
    """Returns a new course of one live hour, apart from any fields that are given."""
    return {
        "provider": "Acme",
        "course_code": str(next(numbers)),
        "category": "live",
        "hours": 1,
        "completed_on": YESTERDAY,
        **fields,
    }


def submit(token, cycle, **fields):
    """Submits a course, on each server in turn, and returns the submission's id."""
    path = f"/cycles/{cycle}/submissions"
    return ok(token, "POST", path, course(**fields), copy=next(turns))["id"]


def earn(token, reviewer, cycle, **fields):
    """Submits a course, has it credited in full, and returns the submission's id."""
    submission = submit(token, cycle, **fields)
    ok(reviewer, "POST", f"/submissions/{submission}/credit", {}, copy=1)
    return submission


# Races


def race(*requests, delays=None):
    """Sends the requests at once, or after their delays, to alternate servers. Returns each one's
    status and error code."""

    def send(copy):
        if delays:
            time.sleep(delays[copy])
        status, reply = call(*requests[copy], copy=copy)
        return status, (reply or {}).get("code")

    with ThreadPoolExecutor(len(requests)) as pool:
        return tuple(pool.map(send, range(len(requests))))


def race_a_renewal(token, cycle, change, field, unchanged, changed):
    """Races a change of a cycle's hours against its renewal. Each of `unchanged` and `changed` has
    the standing's `field`, and then the hours carried out, or None if the cycle is short."""
    replies = race(change, (token, "POST", f"/cycles/{cycle}/renew"))
    hours = (
        ok(token, "GET", f"/cycles/{cycle}/standing")[field],
        ok(token, "GET", f"/cycles/{cycle}")["carried_out"],
    )

    late_renewal = (409, "hours_short") if changed[1] is None else (201, None)
    assert (replies, hours) in [
        (((409, "already_renewed"), (201, None)), unchanged),
        (((200, None), late_renewal), changed),
    ], (replies, hours)
