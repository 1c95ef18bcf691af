#!/usr/bin/env python3
"""Races extensions against renewals on two servers, and reads the largest pages of extensions."""
from datetime import date, timedelta

from service import (
    ADMIN, CATEGORIES, LONGEST_NOTE, YESTERDAY, add_person, add_program, earn, issue, ok,
    race_a_renewal, with_two_servers,
)

# A cycle that starts then has ended, and can be extended until yesterday.
STARTS_ON = str(date.fromisoformat(YESTERDAY) - timedelta(days=400))


def check():
    holder, ann = add_person("Ann", "professional")
    _, rex = add_person("Rex", "reviewer")
    program = add_program(caps=dict.fromkeys(CATEGORIES, 10_000))
    cycles = [issue(holder, program, STARTS_ON) for _ in range(160)]

    for cycle in cycles[:100]:
        for count in range(1, 21):
            body = {"until": YESTERDAY, "extra_hours": 5 * count, "note": LONGEST_NOTE}
            ok(ADMIN, "POST", f"/cycles/{cycle}/extend", body, copy=count)

    page = ok(ann, "GET", "/cycles")["items"]
    notes = [[each["note"] for each in item["extensions"]] for item in page]
    assert notes == [[LONGEST_NOTE] * 20] * 100
    first = ok(rex, "GET", "/shortfalls?include_overdue=true&limit=60")["next"]
    page = ok(rex, "GET", f"/shortfalls?include_overdue=true&after={first}")["items"]
    assert [item["short_by"] for item in page] == [130] * 100

    # The cycle is short until the last make-up that it has room for.
    for number in range(1000):
        earn(ann, rex, cycles[0], category=CATEGORIES[number % 100], hours=0.13)
    assert ok(ann, "GET", f"/cycles/{cycles[0]}/standing")["make_up"] == 130
    assert len(ok(rex, "GET", "/unrenewed")["items"]) == 1
    assert ok(ann, "POST", f"/cycles/{cycles[0]}/renew")["next"]["carried_in"] == 0

    for index, cycle in enumerate(cycles[100:]):
        earn(ann, rex, cycle, category=CATEGORIES[0], hours=35, completed_on=STARTS_ON)
        extra_hours, changed = [(2, (32, 3)), (6, (36, None))][index % 2]
        body = {"until": YESTERDAY, "extra_hours": extra_hours, "note": "Late."}
        change = (ADMIN, "POST", f"/cycles/{cycle}/extend", body)
        race_a_renewal(ann, cycle, change, "required", unchanged=(30, 5), changed=changed)


with_two_servers(check)
