#!/usr/bin/env python3
"""Applies new rules to a large program's current cycles while the office is at work."""
import time
from concurrent.futures import ThreadPoolExecutor
from datetime import date, timedelta

from service import (
    ADMIN, CATEGORIES, add_person, add_program, call, earn, issue, ok, run_sql, submit, terms,
    with_two_servers,
)

# With the most categories, this many take seconds to change, as 30,000 with a few would.
CERTIFICATES = 6000


def copy_first_certificate():
    """Fills the program by SQL, since issuing each certificate would take most of a minute."""
    run_sql(f"""
        with added as (
          insert into certificate (number, holder_id, program_id)
          select 'Copy ' || n, holder_id, program_id
          from certificate, generate_series(2, {CERTIFICATES}) as n returning id)
        insert into cycle (certificate_id, holder_id, number, starts_on, ends_on, carried_in,
          required_hours, carryover_limit, category_caps)
        select added.id, holder_id, 1, starts_on, ends_on, 0, required_hours, carryover_limit,
          category_caps
        from added, cycle;
        analyze certificate, cycle""")


def open_cycles():
    after = ""
    while after is not None:
        page = ok(ADMIN, "GET", f"/cycles?after={after}")
        yield from (cycle for cycle in page["items"] if not cycle["renewed_on"])
        after = page.get("next")


def check():
    holder, ann = add_person("Ann", "professional")
    _, rex = add_person("Rex", "reviewer")
    program = add_program(required=0, caps=dict.fromkeys(CATEGORIES, 8))
    issue(holder, program)
    copy_first_certificate()
    unused = [cycle["id"] for cycle in open_cycles()]

    def new_submission():
        return f"/submissions/{submit(ann, unused.pop(), category=CATEGORIES[0])}"

    def decide(decision):
        ok(rex, "POST", f"{new_submission()}/{decision}", {"note": "Seen."})

    def correct():
        path = f"/submissions/{earn(ann, rex, unused.pop(), category=CATEGORIES[0])}"
        ok(rex, "POST", f"{path}/correct", {"hours": 0, "note": "Recounted."}, copy=1)

    def withdraw():
        assert call(ann, "DELETE", new_submission(), copy=1)[0] == 204

    def extend():
        path = f"/cycles/{unused.pop()}"
        until = date.fromisoformat(ok(ann, "GET", path)["ends_on"]) + timedelta(days=1)
        ok(ADMIN, "POST", f"{path}/extend", {"until": str(until), "note": "Was ill."}, copy=1)

    def delete():
        certificate = ok(ann, "GET", f"/cycles/{unused.pop()}")["certificate_id"]
        assert call(ADMIN, "DELETE", f"/certificates/{certificate}", copy=1)[0] == 204
        issue(holder, program)

    # Each kind has its own thread, so one that waits for the change doesn't stop the others.
    writes = [
        lambda: decide("credit"),
        lambda: decide("reject"),
        correct,
        withdraw,
        lambda: ok(ann, "POST", f"/cycles/{unused.pop()}/renew", copy=1),
        lambda: issue(holder, program),
        extend,
        delete,
    ]

    def repeat(write):
        while not change.done():
            write()
            time.sleep(0.5)

    with ThreadPoolExecutor(1 + len(writes)) as pool:
        body = terms(required=0, caps=dict.fromkeys(CATEGORIES, 9))
        body["apply_to_current_cycles"] = True
        change = pool.submit(ok, ADMIN, "PUT", f"/programs/{program}", body)
        list(pool.map(repeat, writes))

    # No cycle is missed, even one that opened during the change.
    new_rules = change.result()["rules"]
    is_changed = [cycle["rules"] == new_rules for cycle in open_cycles()]
    assert len(is_changed) >= CERTIFICATES and all(is_changed)


with_two_servers(check)
