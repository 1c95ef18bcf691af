#!/usr/bin/env python3
"""Races deletions against other writes on two servers, and deletes the largest certificate."""
import itertools
from datetime import date, timedelta

from service import (
    ADMIN, LONGEST_NOTE, YESTERDAY, add_person, add_program, call, course, issue, ok, race, submit,
    with_two_servers,
)

UNTIL = str(date.fromisoformat(YESTERDAY) + timedelta(days=400))
REJECTION = {"note": LONGEST_NOTE}
EXTENSION = {"until": UNTIL, "note": LONGEST_NOTE}


def check():
    holder, ann = add_person("Ann", "professional")
    _, rex = add_person("Rex", "reviewer")
    program = add_program(required=0)

    def new_certificate():
        cycle = issue(holder, program)
        return f"/certificates/{ok(rex, 'GET', f'/cycles/{cycle}')['certificate_id']}", cycle

    def what_is_left(certificate, cycle):
        return (
            call(rex, "GET", certificate)[0],
            call(rex, "GET", f"/cycles/{cycle}")[0],
            len(ok(rex, "GET", f"/submissions?cycle_id={cycle}")["items"]),
        )

    kinds = ["submit", "withdraw", "extend", "credit", "renew"]
    for kind, step in itertools.product(kinds, range(-20, 20)):
        certificate, cycle = new_certificate()
        submission = f"/submissions/{submit(ann, cycle)}"
        if kind == "renew":
            ok(rex, "POST", f"{submission}/reject", REJECTION)

        rival, if_it_is_first = {
            "submit": ((ann, "POST", f"/cycles/{cycle}/submissions", course()), (201, 204)),
            "withdraw": ((ann, "DELETE", submission), (204, 204)),
            "extend": ((ADMIN, "POST", f"/cycles/{cycle}/extend", EXTENSION), (200, 204)),
            "credit": ((rex, "POST", f"{submission}/credit", {}), (200, 409)),
            "renew": ((ann, "POST", f"/cycles/{cycle}/renew"), (201, 409)),
        }[kind]

        # The deletion starts this many seconds ahead.
        lead = step / 4000
        replies = race(rival, (ADMIN, "DELETE", certificate), delays=[max(lead, 0), max(-lead, 0)])
        statuses = tuple(status for status, _ in replies)
        assert statuses in [(404, 204), if_it_is_first], (kind, statuses)
        left = what_is_left(certificate, cycle)
        assert left == ((404, 404, 0) if statuses[1] == 204 else (200, 200, 1)), (kind, left)

    certificate, cycle = new_certificate()
    for _ in range(20):
        ok(ADMIN, "POST", f"/cycles/{cycle}/extend", EXTENSION)
    for _ in range(1000):
        ok(rex, "POST", f"/submissions/{submit(ann, cycle)}/reject", REJECTION, copy=1)
    assert call(ADMIN, "DELETE", certificate)[0] == 204
    assert what_is_left(certificate, cycle) == (404, 404, 0)


with_two_servers(check)
