#!/usr/bin/env python3
"""Races extensions against renewals on two servers, and reads the largest pages of extensions."""
from concurrent.futures import ThreadPoolExecutor
from datetime import date, timedelta

from service import ADMIN, CATEGORIES, YESTERDAY, add_person, call, ok, with_two_servers

# A cycle that starts then has ended, and can be extended until yesterday.
STARTS_ON = str(date.fromisoformat(YESTERDAY) - timedelta(days=400))

# This is the longest note in JSON, which takes six bytes for each character.
NOTE = "\x01" * 2000


def issue(number, holder, program):
    certificate = {
        "number": f"N-{number}",
        "holder_id": holder,
        "program_id": program,
        "starts_on": STARTS_ON,
    }
    return f"/cycles/{ok(ADMIN, 'POST', '/certificates', certificate)['cycle_id']}"


def earn(token, reviewer, cycle, number, hours, completed_on):
    course = {
        "provider": cycle,
        "course_code": str(number),
        "category": CATEGORIES[number % 100],
        "hours": hours,
        "completed_on": completed_on,
    }
    submission = ok(token, "POST", f"{cycle}/submissions", course)["id"]
    ok(reviewer, "POST", f"/submissions/{submission}/credit", {}, copy=1)


def race_a_renewal(token, cycle, extra_hours):
    with ThreadPoolExecutor(2) as pool:
        body = {"until": YESTERDAY, "extra_hours": extra_hours, "note": "Late."}
        extension = pool.submit(call, ADMIN, "POST", f"{cycle}/extend", body, copy=0)
        renewal = pool.submit(call, token, "POST", f"{cycle}/renew", copy=1)

    outcome = (
        (extension.result()[0], extension.result()[1].get("code")),
        (renewal.result()[0], renewal.result()[1].get("code")),
        ok(token, "GET", f"{cycle}/standing")["required"],
        ok(token, "GET", cycle)["carried_out"],
    )
    renewed_first = ((409, "already_renewed"), (201, None), 30, 5)
    if extra_hours == 2:
        assert outcome in [renewed_first, ((200, None), (201, None), 32, 3)], outcome
    else:
        assert outcome in [renewed_first, ((200, None), (409, "hours_short"), 36, None)], outcome


def check():
    holder, ann = add_person("Ann", "professional")
    _, rex = add_person("Rex", "reviewer")
    caps = {category: 10_000 for category in CATEGORIES}
    rules = {"required_hours": 30, "carryover_limit": 10, "category_caps": caps}
    program = ok(ADMIN, "POST", "/programs", {"name": "P", "cycle_months": 12, "rules": rules})
    cycles = [issue(number, holder, program["id"]) for number in range(160)]

    for cycle in cycles[:100]:
        for count in range(1, 21):
            body = {"until": YESTERDAY, "extra_hours": 5 * count, "note": NOTE}
            ok(ADMIN, "POST", f"{cycle}/extend", body, copy=count)

    page = ok(ann, "GET", "/cycles")["items"]
    assert [[each["note"] for each in item["extensions"]] for item in page] == [[NOTE] * 20] * 100
    first = ok(rex, "GET", "/shortfalls?include_overdue=true&limit=60")["next"]
    page = ok(rex, "GET", f"/shortfalls?include_overdue=true&after={first}")["items"]
    assert [item["short_by"] for item in page] == [130] * 100

    # The cycle is short until the last make-up that it has room for.
    for number in range(1000):
        earn(ann, rex, cycles[0], number, 0.13, YESTERDAY)
    assert ok(ann, "GET", f"{cycles[0]}/standing")["make_up"] == 130
    assert len(ok(rex, "GET", "/unrenewed")["items"]) == 1
    assert ok(ann, "POST", f"{cycles[0]}/renew")["next"]["carried_in"] == 0

    for index, cycle in enumerate(cycles[100:]):
        earn(ann, rex, cycle, 0, 35, STARTS_ON)
        race_a_renewal(ann, cycle, extra_hours=[2, 6][index % 2])


with_two_servers(check)
