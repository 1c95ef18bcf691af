#!/usr/bin/env python3
"""Applies new rules to a large program's current cycles while the office is at work."""
import itertools
import time
from concurrent.futures import ThreadPoolExecutor

from service import ADMIN, CATEGORIES, YESTERDAY, add_person, ok, with_two_servers

# With the most categories, this many take seconds to change, as 30,000 with a few would.
CERTIFICATES = 6000
numbers = itertools.count()


def terms(cap):
    caps = {category: cap for category in CATEGORIES}
    rules = {"required_hours": 0, "carryover_limit": 10, "category_caps": caps}
    return {"cycle_months": 12, "rules": rules}


def issue(holder, program):
    number = next(numbers)
    certificate = {
        "number": f"N-{number}",
        "holder_id": holder,
        "program_id": program,
        "starts_on": YESTERDAY,
    }
    return ok(ADMIN, "POST", "/certificates", certificate, copy=number)["cycle_id"]


def submit(token, cycle):
    number = next(numbers)
    course = {
        "provider": "Acme",
        "course_code": str(number),
        "category": CATEGORIES[0],
        "hours": 1,
        "completed_on": YESTERDAY,
    }
    return ok(token, "POST", f"/cycles/{cycle}/submissions", course, copy=number)["id"]


def check():
    holder, ann = add_person("Ann", "professional")
    program = ok(ADMIN, "POST", "/programs", {"name": "P", **terms(8)})["id"]
    cycles = [issue(holder, program) for _ in range(CERTIFICATES)]

    with ThreadPoolExecutor(1) as pool:
        body = {**terms(9), "apply_to_current_cycles": True}
        change = pool.submit(ok, ADMIN, "PUT", f"/programs/{program}", body)
        while not change.done():
            submit(ann, cycles.pop())
            time.sleep(0.1)

    assert ok(ann, "GET", f"/cycles/{cycles[0]}")["rules"] == change.result()["rules"]


with_two_servers(check)
