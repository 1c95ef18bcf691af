#!/usr/bin/env python3
"""Races corrections against renewals on two servers, and reads the largest page of corrections."""
from service import (
    LONGEST_NOTE, add_person, add_program, earn, issue, ok, race_a_renewal, with_two_servers,
)


def check():
    holder, ann = add_person("Ann", "professional")
    _, rex = add_person("Rex", "reviewer")
    program = add_program()
    cycles = [issue(holder, program) for _ in range(160)]
    corrections = [f"/submissions/{earn(ann, rex, cycle, hours=40)}/correct" for cycle in cycles]

    for path in corrections[:100]:
        for hours in range(1, 21):
            ok(rex, "POST", path, {"hours": hours, "note": LONGEST_NOTE}, copy=hours)

    page = ok(ann, "GET", "/submissions")["items"]
    notes = [[each["note"] for each in item["corrections"]] for item in page]
    assert notes == [[LONGEST_NOTE] * 20] * 100

    for index, (cycle, path) in enumerate(zip(cycles[100:], corrections[100:])):
        hours, carried = [(0, None), (4, None), (35, 5)][index % 3]
        change = (rex, "POST", path, {"hours": hours, "note": "Recounted."})
        race_a_renewal(ann, cycle, change, "approved", unchanged=(40, 10), changed=(hours, carried))


with_two_servers(check)
