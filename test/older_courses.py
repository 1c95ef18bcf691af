#!/usr/bin/env python3
"""Renews beside three full cycles of the longest courses, whose keys an older release made.

Run it with --thorough, as the gate does. A development build is several times slower at making
keys, and can go over a request's CPU limit here.
"""
from service import YESTERDAY, add_person, add_program, call, issue, ok, run_sql, with_two_servers

CYCLES = 3
CREDITS = 1000 * CYCLES


def store_credits(holder, reviewer):
    """The last is the same course as the first. U+FDFA grows the most when it's normalized."""
    run_sql(f"""
        insert into submission (cycle_id, holder_id, provider, course_code, course_key, key_version,
          category, hours, completed_on)
        select n / 1000 + 1, {holder}, repeat(U&'\\FDFA', 200),
          lpad((n % {CREDITS - 1})::text, 200, U&'\\FDFA'), int8send(n), 3, 'live', 1, '{YESTERDAY}'
        from generate_series(0, {CREDITS - 1}) as n order by n;
        update submission
        set status = 'credited', credited_hours = hours, reviewer_id = {reviewer},
          decided_at = now()""")


def check():
    holder, ann = add_person("Ann", "professional")
    reviewer, rex = add_person("Rex", "reviewer")
    program = add_program()
    for _ in range(CYCLES):
        issue(holder, program)
    store_credits(holder, reviewer)

    for copy, cycle in enumerate([1, CYCLES]):
        status, refusal = call(ann, "POST", f"/cycles/{cycle}/renew", copy=copy)
        assert (status, refusal.get("code")) == (409, "duplicate_course"), refusal
        named = sorted(int(word) for word in refusal["error"].split() if word.isdigit())
        assert named == [1, CREDITS], refusal

    ok(ann, "POST", "/cycles/2/renew")
    ok(rex, "POST", f"/submissions/{CREDITS}/correct", {"hours": 0, "note": "A repeat."})
    ok(ann, "POST", "/cycles/1/renew")


with_two_servers(check)
