"""Helpers for the scripts here, which run two copies of the built server on one database."""
import json
import os
import secrets
import subprocess
import time
import urllib.error
import urllib.request
from datetime import datetime, timedelta, timezone

ADMIN = secrets.token_hex(16)
PORTS = [int(os.environ["PORT"]) + copy for copy in range(2)]
YESTERDAY = str(datetime.now(timezone.utc).date() - timedelta(days=1))
CATEGORIES = [f"{number:040}" for number in range(100)]
http = urllib.request.build_opener(urllib.request.ProxyHandler({}))


def call(token, method, path, body=None, copy=0):
    request = urllib.request.Request(
        f"http://127.0.0.1:{PORTS[copy % 2]}{path}",
        method=method,
        data=None if body is None else json.dumps(body).encode(),
        headers={"authorization": f"Bearer {token}", "content-type": "application/json"},
    )
    try:
        reply = http.open(request, timeout=330)
    except urllib.error.HTTPError as refusal:
        reply = refusal
    with reply:
        return reply.status, None if reply.status == 204 else json.load(reply)


def ok(*args, **options):
    status, reply = call(*args, **options)
    assert status in (200, 201), (status, reply)
    return reply


def wait_until_up(copy):
    for _ in range(600):
        try:
            return ok(ADMIN, "GET", "/me", copy=copy)
        except OSError:
            time.sleep(0.1)
    raise SystemExit("the server didn't start")


def add_person(name, role):
    account = ok(ADMIN, "POST", "/accounts", {"name": name, "role": role})["id"]
    return account, ok(ADMIN, "POST", f"/accounts/{account}/token")["token"]


def with_two_servers(check):
    servers = [
        subprocess.Popen(
            [os.environ["PROGRAM"]], env={**os.environ, "PORT": str(port), "ADMIN_TOKEN": ADMIN}
        )
        for port in PORTS
    ]
    try:
        for copy in range(2):
            wait_until_up(copy)
        check()
    finally:
        for server in servers:
            server.terminate()
            server.wait()
