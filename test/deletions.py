#!/usr/bin/env python3
"""Races deletions against other writes on two servers, and deletes the largest certificate."""
import itertools
import time
from concurrent.futures import ThreadPoolExecutor
from datetime import date, timedelta

from service import ADMIN, YESTERDAY, add_person, call, ok, with_two_servers

NOTE = "x" * 2000
EXTENSION = {"until": str(date.fromisoformat(YESTERDAY) + timedelta(days=400)), "note": NOTE}
numbers = itertools.count()


def new_course():
    return {
        "provider": "Acme",
        "course_code": str(next(numbers)),
        "category": "live",
        "hours": 1,
        "completed_on": YESTERDAY,
    }


def race(certificate, rival, lead):
    """Returns the statuses of the rival and of the deletion, which starts `lead` seconds ahead."""

    def send(delay, request, copy):
        time.sleep(max(delay, 0))
        return call(*request, copy=copy)[0]

    with ThreadPoolExecutor(2) as pool:
        return tuple(pool.map(send, [lead, -lead], [rival, (ADMIN, "DELETE", certificate)], [0, 1]))


def check():
    holder, ann = add_person("Ann", "professional")
    _, rex = add_person("Rex", "reviewer")
    rules = {"required_hours": 0, "carryover_limit": 10, "category_caps": {"live": None}}
    program = ok(ADMIN, "POST", "/programs", {"name": "P", "cycle_months": 12, "rules": rules})

    def issue():
        body = {"holder_id": holder, "program_id": program["id"], "starts_on": YESTERDAY}
        issued = ok(ADMIN, "POST", "/certificates", {"number": f"N-{next(numbers)}", **body})
        return f"/certificates/{issued['id']}", issued["cycle_id"]

    def submit(cycle):
        return f"/submissions/{ok(ann, 'POST', f'/cycles/{cycle}/submissions', new_course())['id']}"

    def what_is_left(certificate, cycle):
        return (
            call(rex, "GET", certificate)[0],
            call(rex, "GET", f"/cycles/{cycle}")[0],
            len(ok(rex, "GET", f"/submissions?cycle_id={cycle}")["items"]),
        )

    kinds = ["submit", "withdraw", "extend", "credit", "renew"]
    for kind, step in itertools.product(kinds, range(-20, 20)):
        certificate, cycle = issue()
        submission = submit(cycle)
        if kind == "renew":
            ok(rex, "POST", f"{submission}/reject", {"note": NOTE})

        rival, if_it_is_first = {
            "submit": ((ann, "POST", f"/cycles/{cycle}/submissions", new_course()), (201, 204)),
            "withdraw": ((ann, "DELETE", submission), (204, 204)),
            "extend": ((ADMIN, "POST", f"/cycles/{cycle}/extend", EXTENSION), (200, 204)),
            "credit": ((rex, "POST", f"{submission}/credit", {}), (200, 409)),
            "renew": ((ann, "POST", f"/cycles/{cycle}/renew"), (201, 409)),
        }[kind]
        statuses = race(certificate, rival, lead=step / 4000)
        assert statuses in [(404, 204), if_it_is_first], (kind, statuses)
        left = what_is_left(certificate, cycle)
        assert left == ((404, 404, 0) if statuses[1] == 204 else (200, 200, 1)), (kind, left)

    certificate, cycle = issue()
    for _ in range(20):
        ok(ADMIN, "POST", f"/cycles/{cycle}/extend", EXTENSION)
    for _ in range(1000):
        ok(rex, "POST", f"{submit(cycle)}/reject", {"note": NOTE}, copy=1)
    assert call(ADMIN, "DELETE", certificate)[0] == 204
    assert what_is_left(certificate, cycle) == (404, 404, 0)


with_two_servers(check)
