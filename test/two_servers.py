#!/usr/bin/env python3
"""Runs two copies of the built server on one database. Races them, and sends the largest inputs."""
from concurrent.futures import ThreadPoolExecutor

from service import ADMIN, CATEGORIES, YESTERDAY, add_person, call, ok, with_two_servers


def race(token, path, body=None):
    """Sends one request eight times at once, and returns the sorted statuses."""
    with ThreadPoolExecutor(8) as pool:
        return sorted(pool.map(lambda copy: call(token, "POST", path, body, copy)[0], range(8)))


def course(number):
    # This character grows the most when it's normalized.
    return {
        "provider": "\ufdfa" * 200,
        "course_code": str(number).rjust(200, "\ufdfa"),
        "category": CATEGORIES[number % 100],
        "hours": 10_000,
        "completed_on": YESTERDAY,
    }


def check():
    holder, ann = add_person("\U0001f600" * 200, "professional")
    _, rex = add_person("Rex", "reviewer")
    rules = {
        "required_hours": 10_000,
        "carryover_limit": 10_000,
        "category_caps": {category: 100.25 for category in CATEGORIES},
    }
    program = ok(ADMIN, "POST", "/programs", {"name": "P", "cycle_months": 1200, "rules": rules})
    certificate = {
        "number": "N-1",
        "holder_id": holder,
        "program_id": program["id"],
        "starts_on": YESTERDAY,
    }
    cycle = f"/cycles/{ok(ADMIN, 'POST', '/certificates', certificate)['cycle_id']}"

    assert race(ann, f"{cycle}/submissions", course(0)) == [201] + [409] * 7
    first = ok(rex, "GET", "/submissions?status=pending")["items"][0]["id"]
    assert race(rex, f"/submissions/{first}/credit", {}) == [200] + [409] * 7
    assert ok(rex, "GET", "/shortfalls?within_days=36600")["items"][0]["short_by"] == 9899.75

    for number in range(1, 1000):
        submission = ok(ann, "POST", f"{cycle}/submissions", course(number), copy=number)["id"]
        ok(rex, "POST", f"/submissions/{submission}/credit", {"note": "\U0001f600" * 2000})
    _, refusal = call(ann, "POST", f"{cycle}/submissions", course(1000))
    assert refusal["code"] == "too_many_submissions"

    assert len(ok(ann, "GET", "/submissions")["items"]) == 100
    standing = ok(ann, "GET", f"{cycle}/standing")
    assert (standing["approved"], standing["counted"]) == (10_000_000, 10_025)
    assert ok(rex, "GET", "/shortfalls?within_days=36600")["items"] == []
    assert len(ok(rex, "GET", "/unrenewed?within_days=36600")["items"]) == 1

    assert race(ann, f"{cycle}/renew") == [201] + [409] * 7
    assert [each["carried_in"] for each in ok(ann, "GET", "/cycles")["items"]] == [0, 25]


with_two_servers(check)
