#!/usr/bin/env python3
"""Takes the largest cycle from issue to renewal, and races each kind of step against itself."""
from service import (
    CATEGORIES, add_person, add_program, call, course, issue, ok, race, submit, with_two_servers,
)


def eight_at_once(token, path, body=None):
    return sorted(status for status, _ in race(*[(token, "POST", path, body)] * 8))


def largest(number):
    # This character grows the most when it's normalized.
    return {
        "provider": "\ufdfa" * 200,
        "course_code": str(number).rjust(200, "\ufdfa"),
        "category": CATEGORIES[number % 100],
        "hours": 10_000,
    }


def check():
    holder, ann = add_person("\U0001f600" * 200, "professional")
    _, rex = add_person("Rex", "reviewer")
    caps = dict.fromkeys(CATEGORIES, 100.25)
    cycle_id = issue(holder, add_program(required=10_000, caps=caps, limit=10_000, months=1200))
    cycle = f"/cycles/{cycle_id}"

    assert eight_at_once(ann, f"{cycle}/submissions", course(**largest(0))) == [201] + [409] * 7
    first = ok(rex, "GET", "/submissions?status=pending")["items"][0]["id"]
    assert eight_at_once(rex, f"/submissions/{first}/credit", {}) == [200] + [409] * 7
    assert ok(rex, "GET", "/shortfalls?within_days=36600")["items"][0]["short_by"] == 9899.75

    for number in range(1, 1000):
        submission = submit(ann, cycle_id, **largest(number))
        ok(rex, "POST", f"/submissions/{submission}/credit", {"note": "\U0001f600" * 2000})
    _, refusal = call(ann, "POST", f"{cycle}/submissions", course(**largest(1000)))
    assert refusal["code"] == "too_many_submissions"

    assert len(ok(ann, "GET", "/submissions")["items"]) == 100
    standing = ok(ann, "GET", f"{cycle}/standing")
    assert (standing["approved"], standing["counted"]) == (10_000_000, 10_025)
    assert ok(rex, "GET", "/shortfalls?within_days=36600")["items"] == []
    assert len(ok(rex, "GET", "/unrenewed?within_days=36600")["items"]) == 1

    assert eight_at_once(ann, f"{cycle}/renew") == [201] + [409] * 7
    assert [each["carried_in"] for each in ok(ann, "GET", "/cycles")["items"]] == [0, 25]


with_two_servers(check)
