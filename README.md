# Continuing Education Renewal Office

Licensed professionals have to complete a number of course hours in each renewal cycle to keep their
certificates. This HTTP service keeps those records in Postgres, for three kinds of people:

- **Professionals** submit their courses, see where they stand, and renew. They see only their own
  records.
- **Reviewers** credit or reject each submission, and can correct a credit until its cycle is renewed.
- **Administrators** add people, issue certificates, and set each program's required hours, category
  caps and carryover limit. They can also extend a deadline, or delete a certificate that was issued
  by mistake.

Reviewers and administrators are *staff*. They see everyone's records, and can list who is near a
deadline and still short, and who has the hours but hasn't renewed.

## From issue to renewal
You need Stet, Postgres 14 or later, bash, openssl, and curl 7.82 or later. Paste these blocks into
one shell, in this folder. They expect a new database, as a fresh checkout has.

First build the server, start it with a development database, and wait until it answers. ADMIN_TOKEN
is the first administrator's token.

    stet build
    export ADMIN_TOKEN=$(openssl rand -hex 16)
    kit/bin/with-database tmp/main 2> tmp/server.log &
    curl -s -w '\n' --retry 60 --retry-delay 1 --retry-connrefused 127.0.0.1:8080/healthz

    send() { curl -s -w '\n' -H "Authorization: Bearer $1" "127.0.0.1:8080$2" "${@:3}"; }
    today=$(date -u +%F)

The administrator adds Ann and Rex, who get the ids 2 and 3, and makes a token for each.

    send $ADMIN_TOKEN /accounts --json '{"name": "Ann", "role": "professional"}'
    send $ADMIN_TOKEN /accounts --json '{"name": "Rex", "role": "reviewer"}'
    ann=$(send $ADMIN_TOKEN /accounts/2/token -X POST | cut -d'"' -f4)
    rex=$(send $ADMIN_TOKEN /accounts/3/token -X POST | cut -d'"' -f4)

The administrator then sets up a program that requires 30 hours every two years, and issues Ann a
certificate in it. That opens her first cycle, whose id is 1.

    send $ADMIN_TOKEN /programs --json '{"name": "Nursing", "cycle_months": 24, "rules":
      {"required_hours": 30, "carryover_limit": 10, "category_caps": {"live": null, "self_study": 8}}}'
    send $ADMIN_TOKEN /certificates --json '{"number": "RN-1", "holder_id": 2, "program_id": 1,
      "starts_on": "'$today'"}'

Ann submits a course of 34.5 hours. Pending hours don't count yet, so Rex's list shows her with a
`short_by` of 30. He credits the course.

    send $ann /cycles/1/submissions --json '{"provider": "Acme", "course_code": "ETH-101",
      "category": "live", "hours": 34.5, "completed_on": "'$today'"}'
    send $rex '/shortfalls?within_days=750'
    send $rex /submissions/1/credit --json '{}'

Her standing now has a `short_by` of 0, so she renews. That closes the cycle, and opens the next with
a `carried_in` of 4.5. The last line stops the server.

    send $ann /cycles/1/standing
    send $ann /cycles/1/renew -X POST
    kill $!

Nothing renews by itself. A cycle can be renewed once it has begun, has nothing pending, and has
enough hours. The next one begins the day after its `ends_on`, whenever the renewal is made.

## How hours are counted
1. **Caps come first.** Credited hours above a category's cap count toward nothing.
2. **Carried hours are spent before new ones,** since they're about to expire. Any that the cycle
   doesn't need are lost when it's renewed.
3. **New hours that are left over carry into the next cycle,** up to the limit.

Say that 30 hours are required, self-study is capped at 8, and 10 may carry over. You carry 5 in,
and are credited 20 live hours and 12 of self-study. 28 of those count. The 5 carried hours and 25
new ones meet the requirement, and the other 3 carry over.

**An extension** moves a cycle's `deadline` past its `ends_on`, and may add extra hours to its
requirement. A course that's completed in the added days is a *make-up*, and is only accepted while
the cycle is short and its category is below its cap. It shares the cycle's caps and counts toward
the renewal, but the carryover is what it would be without it.

## Routes
Send `Authorization: Bearer TOKEN`. A professional gets 404 for anyone else's records. A field with
`?` is optional.

| Route | Who | Input |
|-|-|-|
| `GET /me` | Everyone | |
| `GET /accounts` | Staff | |
| `POST /accounts` | Administrator | `name`, `role`: `professional`, `reviewer` or `administrator` |
| `POST` or `DELETE /accounts/:id/token` | Administrator | Replaces or revokes the token, which is shown once |
| `GET /programs`, `/programs/:id` | Everyone | |
| `POST /programs` | Administrator | `name`, `cycle_months`, `rules` |
| `PUT /programs/:id` | Administrator | `cycle_months`, `rules`, `apply_to_current_cycles?` |
| `POST /certificates` | Administrator | `number`, `holder_id`, `program_id`, `starts_on` |
| `GET /certificates`, `/certificates/:id` | Holder, staff | `holder_id?` |
| `DELETE /certificates/:id` | Administrator | Deletes one that was issued by mistake, with its cycle and submissions |
| `GET /cycles`, `/cycles/:id` | Holder, staff | `certificate_id?` |
| `GET /cycles/:id/standing` | Holder, staff | |
| `POST /cycles/:id/extend` | Administrator | `until`, `note`, `extra_hours?`: 0 to 100, in place of any earlier ones |
| `POST /cycles/:id/submissions` | Holder | `provider`, `course_code`, `category`, `hours`, `completed_on` |
| `GET /submissions`, `/submissions/:id` | Holder, staff | `cycle_id?`, `status?`: `pending`, `credited` or `rejected` |
| `DELETE /submissions/:id` | Holder | Withdraws one that's pending |
| `POST /submissions/:id/credit` | Reviewer | `hours?`, if fewer than were submitted, and `note?` |
| `POST /submissions/:id/reject` | Reviewer | `note` |
| `POST /submissions/:id/correct` | Reviewer | `hours`, from 0 up to those submitted, and `note` |
| `POST /cycles/:id/renew` | Holder, administrator | |
| `GET /shortfalls` | Staff | `within_days?` (90), `include_overdue?` (false) |
| `GET /unrenewed` | Staff | `within_days?` (90). Overdue cycles are always included |
| `GET /healthz` | No token needed | |

`rules.category_caps` lists every category that's accepted, with null for one that has no cap. A
list's reply has up to `limit` (100) `items`, and a `next` to pass as `after` if there are more. An
error has an `error` message, and often a `code` or a `field`. A JSON field or a list's query parameter
that isn't known gets 400 `unknown_name`, with the first such name as `field`. A write that's repeated
with the same `Idempotency-Key` header is done once, except that each request for a token makes a new one.

Hours have two decimal places, and each amount is at most 10,000. A cycle lasts up to 1,200 months,
and has up to 1,000 submissions, counting rejected ones. A program has up to 100 categories, each
named with up to 40 lower-case letters, digits and underscores. Other names have up to 200 characters,
and notes 2,000.

Every submission shows its `corrections`, oldest first, each with `from`, `to`, `reviewer_id`,
`corrected_at` and `note`, and whether it `is_make_up`. Every cycle shows its `deadline`, and its
`extensions`, oldest first, each with `until`, `extra_hours`, `administrator_id`, `granted_at` and
`note`. NOTES.md has the smaller rules.

## Limits
### For professionals and reviewers
- **A course counts once for you,** across all of your certificates. One that you retake in a later
  cycle needs another code, such as `CPR 2027`.
- **Courses are told apart by spelling,** without separators, so `Level I-II` repeats `Level III`. If
  yours really is different, add a word to its code.
- **A deadline has no grace period.** You can still submit courses that were completed by then, but a
  later one needs an extension. If you're short and over a year late, you can't catch up with new courses.
- **Renewing early closes the cycle,** so a course taken in the rest of its dates counts for nothing.
- **A course that an earlier release credited twice** stops either credit's cycle from renewing, until
  a reviewer cancels one. Standings and the staff lists still count both.
- **A credit with 20 corrections can't be corrected or canceled,** even if that keeps its cycle from
  renewing.

### For administrators
- **You can make a token for anyone** but the first administrator, and not only for a reviewer. What's
  done with it bears that person's name.
- **A slip in `cycle_months` stays with the cycles that opened under it.**
- **A cycle can be extended 20 times, to at most 365 days past its `ends_on`.** A date that's too late
  can't be taken back, and after the twentieth, nor can extra hours.
- **An extension may run past the next cycle's end.** Renewing then gives the certificate an earlier
  deadline, which may already have passed.
- **A certificate can't be edited.** Delete it, which can't be undone, and issue the right one. A
  reviewer first has to cancel any credits. Once renewed, it can't be deleted or revoked.

### For those who write clients
- **An `Idempotency-Key` lasts a day.** For that day, repeating an extension that a release without
  deletion made can still show a deleted cycle.
- **Ids come from shared counters,** so the gaps between yours show how many records others have added.

### For operators
- **An older build starts on an upgraded database, and can give wrong answers.** Leave none running.
- **Restoring a backup brings revoked tokens back,** so revoke them again.
- **Nothing else may write to the database.** If plain SQL drops a category that's in use, that cycle's
  standing, its renewal and any page of a staff list that has it get 500.
- **A program can have about 150,000 certificates,** or a fifth as many if it has many categories.
  Applying new rules to them can take minutes, and holds other writes up for at most 30 seconds. If
  that isn't enough, it gets 503.

## Running it in production
`stet release` writes the program to out/. Set DATABASE_URL and an ADMIN_TOKEN of at least 16 bytes,
and run it. HOST and PORT say where it listens, and HOSTS lists its public names. Several copies can
share a database. The program makes and upgrades its own tables, and doesn't start if a row that was
changed by hand breaks one of an upgrade's new rules.

## What's proved, and what's only tested
### Proved
The proofs take today's date and what's read from the database as given, including each category's
total hours.
- **Hours.** The counted hours, the shortfall and the carryover are as "How hours are counted" says,
  by the cycle's own rules, carried hours and extra hours. The carryover never exceeds the limit or
  the cycle's own capped hours without make-ups, and no hour both meets the requirement and carries.
- **Renewals.** A cycle is closed only if it's open, has begun, has nothing pending and has enough
  hours, and none of its credits shares a course key with another that was read. The next cycle
  begins the day after its `ends_on`, with the carryover that was worked out.
- **New cycles.** A first cycle starts on the date that was asked for, with nothing carried in. Each
  cycle opens under the program's rules. It ends the day before its anniversary, or at the end of a
  month that's too short to have one.
- **Changes.** An extension is saved only in an open cycle, never moves its deadline earlier, and has
  the extra hours that were given or else the last ones. A correction is saved only after a check that
  the cycle is open and the hours are no more than were submitted. A certificate is deleted only after
  a check that its open cycle is its first and has no credits.
- **Checks.** These pass exactly when they should: the checks of a course's dates and category, of
  whether a make-up would add hours, of the conditions for a renewal, of the limits on a correction, an
  extension or a deletion, and of a caller's role. A request that passes one may still fail another.
- **Writers.** Apart from its migrations, the service writes to its tables only through the functions
  that src/main.stet lists.

### Checked by the database at every commit
The database works out each renewal's hours and carryover again. It keeps a certificate's cycles in an
unbroken chain, a renewed cycle as it was, and a submission's course and hours as they were sent. It
changes a credit or a deadline only along with a record that names a reviewer or an administrator.
Unique indexes keep a number taken, and stop a holder from having one course key pending or credited
twice.

These checks aren't proofs, and can't tell who is writing. Plain SQL can still act in a real reviewer's
or administrator's name, change an open cycle's rules, or get around those two indexes.

### Only tested
- **Everything around the proved parts.** That includes whether each route makes the right checks,
  whether the right rows are read, added up and saved, what requests and replies carry, whose account
  a token opens, and that reviewers count as staff.
- **Privacy.** Scenes are played twice, with one person's records changed, and another has to get the
  same bytes from every route. That doesn't cover timing, or the gaps between ids.
- **Spellings.** Which spellings are one course, and which characters a number may have, are tried on
  whole classes of Unicode. So finding a repeated course, under an older key or today's, isn't proved.
- **The remaining rules.** These include who is on the staff lists, which courses are make-ups, when
  a certificate shows as expired, how a standing splits carried hours into spent and expiring, changes
  of rules, and what a deletion frees. Generated histories compare most of them with a plain model.
- **Races, crashes, retries, upgrades and the largest inputs.** These are tried in simulations, or by
  scripts that run two real servers.

Nothing checks that a course was really taken, is in the category that's claimed, or isn't an earlier
one under another name, such as `ETH-1O1` for `ETH-101`, or `1 1/2` for `1½`. Reviewers judge that.

## Working on it
`stet test` runs the quick tests. Before you land a change, run `stet prove --thorough` and
`stet test --thorough --scripts`, which also needs Python 3 and psql.

| To find | Read |
|-|-|
| The routes of each subject | The modules that src/main.stet adds |
| Who may reach which rows | src/access.stet |
| The arithmetic of hours | src/hours.stet |
| How a course counts once, and when a number is taken | src/courses.stet and src/numbers.stet |
| Today's tables and database rules | src/tables.sql and src/database.stet |
| The steps that each release added to the database | src/migrations.stet |
| The tests' helpers | src/office.tests, src/plain_sql.tests and test/service.py |
| The plain model, and the histories that are played on it | src/model.tests and src/histories.tests |
