#!/usr/bin/env python3
"""Races corrections against renewals on two servers, and reads the largest page of corrections."""
from concurrent.futures import ThreadPoolExecutor

from service import ADMIN, YESTERDAY, add_person, call, ok, with_two_servers


def earn_forty_hours(number, holder, token, reviewer, program):
    """Issues a certificate and credits a course, and returns the cycle's and the course's paths."""
    certificate = {
        "number": f"N-{number}",
        "holder_id": holder,
        "program_id": program,
        "starts_on": YESTERDAY,
    }
    cycle = f"/cycles/{ok(ADMIN, 'POST', '/certificates', certificate)['cycle_id']}"
    course = {
        "provider": "Acme",
        "course_code": str(number),
        "category": "live",
        "hours": 40,
        "completed_on": YESTERDAY,
    }
    submission = f"/submissions/{ok(token, 'POST', f'{cycle}/submissions', course)['id']}"
    ok(reviewer, "POST", f"{submission}/credit", {})
    return cycle, submission


def race_a_renewal(token, reviewer, cycle, submission, hours):
    with ThreadPoolExecutor(2) as pool:
        body = {"hours": hours, "note": "Recounted."}
        correction = pool.submit(call, reviewer, "POST", f"{submission}/correct", body, copy=0)
        renewal = pool.submit(call, token, "POST", f"{cycle}/renew", copy=1)

    outcome = (
        (correction.result()[0], correction.result()[1].get("code")),
        (renewal.result()[0], renewal.result()[1].get("code")),
        ok(token, "GET", f"{cycle}/standing")["approved"],
        ok(token, "GET", cycle)["carried_out"],
    )
    renewed_first = ((409, "already_renewed"), (201, None), 40, 10)
    if hours == 35:
        assert outcome in [renewed_first, ((200, None), (201, None), 35, 5)], outcome
    else:
        assert outcome in [renewed_first, ((200, None), (409, "hours_short"), hours, None)], outcome


def check():
    holder, ann = add_person("Ann", "professional")
    _, rex = add_person("Rex", "reviewer")
    rules = {"required_hours": 30, "carryover_limit": 10, "category_caps": {"live": None}}
    program = ok(ADMIN, "POST", "/programs", {"name": "P", "cycle_months": 12, "rules": rules})
    earned = [earn_forty_hours(number, holder, ann, rex, program["id"]) for number in range(160)]

    # This is the longest note in JSON, which takes six bytes for each character.
    note = "\x01" * 2000
    for _, submission in earned[:100]:
        for hours in range(1, 21):
            ok(rex, "POST", f"{submission}/correct", {"hours": hours, "note": note}, copy=hours)

    page = ok(ann, "GET", "/submissions")["items"]
    assert [[each["note"] for each in item["corrections"]] for item in page] == [[note] * 20] * 100

    for index, (cycle, submission) in enumerate(earned[100:]):
        race_a_renewal(ann, rex, cycle, submission, hours=[0, 4, 35][index % 3])


with_two_servers(check)
