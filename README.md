# Continuing Education Renewal Office

An HTTP service on Postgres. Professionals submit course hours, reviewers credit or reject them, and
a certificate renews when its cycle has enough. Until then, a reviewer can correct a credit.
Administrators set each program's required hours, category caps and carryover limit, and can extend
a cycle's deadline or delete a certificate that was issued by mistake. Staff can list who is near a
deadline and still short, and who has the hours but hasn't renewed.

## How hours are counted
1. **Caps come first.** Credited hours above a category's cap count toward nothing.
2. **Carried hours are spent before new ones,** since they're about to expire. Any that the cycle
   doesn't need are lost when it's renewed.
3. **New hours that are left over carry into the next cycle,** up to the limit.

Say that 30 hours are required, self-study is capped at 8, and 10 may carry over. You carry 5 in,
and are credited 20 live hours and 12 of self-study. 28 of those count. The 5 carried hours and 25
new ones meet the requirement, and the other 3 carry over.

**An extension** moves a cycle's `deadline` past its `ends_on`, and may add extra hours to its
requirement. A course that's completed in the added days is a *make-up*, and is only accepted while
the cycle is short and its category is below its cap. It shares the cycle's caps and counts toward the
renewal, but the carryover is what it would be without it. The next cycle still begins the day after
`ends_on`.

## Running it
It needs Postgres 14 or later. `stet build` writes tmp/main to try, and `stet release` writes a
release to out/.

    export ADMIN_TOKEN=$(openssl rand -hex 16)    # the first administrator's token
    kit/bin/with-database tmp/main &              # serves 127.0.0.1:8080

That starts a development database. In production, set DATABASE_URL and run the program itself,
which makes its own tables. HOST and PORT say where it listens, and HOSTS lists its public names.
Several copies can share a database. An upgrade checks the stored rows against its new rules, and
doesn't start if one was broken by hand, as by a renewal in plain SQL that opened no next cycle.

On a new database, this takes a certificate from issue to renewal:

    as() { token=$1 path=$2; shift 2; curl -s "127.0.0.1:8080$path" -H "Authorization: Bearer $token" "$@"; echo; }
    today=$(date -u +%F)

    as $ADMIN_TOKEN /accounts --json '{"name": "Ann", "role": "professional"}'
    as $ADMIN_TOKEN /accounts --json '{"name": "Rex", "role": "reviewer"}'
    ann=$(as $ADMIN_TOKEN /accounts/2/token -X POST | cut -d'"' -f4)
    rex=$(as $ADMIN_TOKEN /accounts/3/token -X POST | cut -d'"' -f4)
    as $ADMIN_TOKEN /programs --json '{"name": "Nursing", "cycle_months": 24, "rules":
      {"required_hours": 30, "carryover_limit": 10, "category_caps": {"live": null, "self_study": 8}}}'
    as $ADMIN_TOKEN /certificates --json '{"number": "RN-1", "holder_id": 2, "program_id": 1, "starts_on": "'$today'"}'

    as $ann /cycles/1/submissions --json '{"provider": "Acme", "course_code": "ETH-101",
      "category": "live", "hours": 34.5, "completed_on": "'$today'"}'
    as $rex '/shortfalls?within_days=750'       # Ann is short by 30, with 34.5 pending
    as $rex /submissions/1/credit --json '{}'
    as $ann /cycles/1/standing
    as $ann /cycles/1/renew -X POST             # the next cycle has 4.5 carried in

## Routes
Send `Authorization: Bearer TOKEN`. Staff are reviewers and administrators. They see everyone's
records, while a professional gets 404 for anyone else's. A field with `?` is optional.

| Route | Who | Input |
|-|-|-|
| `GET /me` | Everyone | |
| `GET /accounts` | Staff | |
| `POST /accounts` | Administrator | `name`, `role`: `professional`, `reviewer` or `administrator` |
| `POST` or `DELETE /accounts/:id/token` | Administrator | Replaces or revokes the token, which is shown once |
| `GET /programs`, `/programs/:id` | Everyone | |
| `POST /programs` | Administrator | `name`, `cycle_months`, `rules` |
| `PUT /programs/:id` | Administrator | `cycle_months`, `rules`, `apply_to_current_cycles?` |
| `POST /certificates` | Administrator | `number`, `holder_id`, `program_id`, `starts_on` |
| `GET /certificates`, `/certificates/:id` | Holder, staff | `holder_id?` |
| `DELETE /certificates/:id` | Administrator | Deletes one that was issued by mistake, with its cycle and submissions |
| `GET /cycles`, `/cycles/:id` | Holder, staff | `certificate_id?` |
| `GET /cycles/:id/standing` | Holder, staff | |
| `POST /cycles/:id/extend` | Administrator | `until`, `note`, `extra_hours?`: 0 to 100, in place of any earlier ones |
| `POST /cycles/:id/submissions` | Holder | `provider`, `course_code`, `category`, `hours`, `completed_on` |
| `GET /submissions`, `/submissions/:id` | Holder, staff | `cycle_id?`, `status?`: `pending`, `credited` or `rejected` |
| `DELETE /submissions/:id` | Holder | Withdraws one that's pending |
| `POST /submissions/:id/credit` | Reviewer | `hours?`, if fewer than were submitted, and `note?` |
| `POST /submissions/:id/reject` | Reviewer | `note` |
| `POST /submissions/:id/correct` | Reviewer | `hours`, from 0 up to those submitted, and `note` |
| `POST /cycles/:id/renew` | Holder, administrator | |
| `GET /shortfalls` | Staff | `within_days?` (90), `include_overdue?` (false) |
| `GET /unrenewed` | Staff | `within_days?` (90). Overdue cycles are always included |
| `GET /healthz` | No token needed | |

`rules.category_caps` lists every category that's accepted, with null for one that has no cap. A
list's reply has up to `limit` (100) `items`, and a `next` to pass as `after` if there are more. An
error has an `error` message, and often a `code` or a `field`. A JSON field or a list's query parameter
that isn't known gets 400 `unknown_name`, with the first such name as `field`. A write that's repeated
with the same `Idempotency-Key` header is done once, except that each request for a token makes a new one.

Every submission shows its `corrections`, oldest first, each with `from`, `to`, `reviewer_id`,
`corrected_at` and `note`, and whether it `is_make_up`. Every cycle shows its `deadline`, and its
`extensions`, oldest first, each with `until`, `extra_hours`, `administrator_id`, `granted_at` and
`note`. NOTES.md has the smaller rules, and src/tables.sql has the tables.

## Limits
- **A course counts once for each professional,** across all of their certificates. If an earlier
  release credited one twice, a cycle that has either credit can't be renewed until a reviewer cancels
  one. Only the renewal's refusal says so, since standings and the staff lists count both.
- **There's no catalog of courses.** Separators are ignored, so "Level I-II" is refused as a repeat of
  "Level III". If your course really is different, add a word to its code, and the reviewer judges it.
- **A missed deadline has no grace period of its own.** You can still submit courses that were completed
  by then, and renew if they're enough, but a later course only counts under an extension.
- **A cycle can be extended 20 times, to at most 365 days past its `ends_on`.** A date that's too late
  can't be taken back, and after the twentieth, nor can extra hours.
- **An extension may run past the end of the next cycle,** which keeps its own dates. Renewing then
  gives the certificate an earlier deadline, which may have passed, so the next cycle may need an
  extension too.
- **Renewing early closes the cycle,** so a course taken in the rest of its dates counts for nothing.
- **A credit can be corrected 20 times, and only until its cycle is renewed.** After the twentieth it
  can't even be canceled, even if that keeps its cycle from renewing. A rejection can't be corrected,
  but the course can be submitted again.
- **A new number may have only visible letters, their accents and digits,** in any script, and the
  characters U+0020 to U+007E. One that was stored with a stray character, such as a tab, keeps working,
  but doesn't reserve its clean spelling.
- **A certificate's holder, start date and number can't be changed.** Delete it, which can't be undone,
  and issue the right one.
- **A certificate that has been renewed can't be deleted or revoked.** One with credited hours can only
  be deleted once a reviewer has corrected each credit to 0.
- **Ids come from counters that everyone shares.** The gaps between your own show how many records
  were added meanwhile, though not whose they are or what's in them.
- **Administrators are trusted with reviewers' tokens.** One can make a token for any reviewer, and
  what's done with it bears that reviewer's name.
- **Nothing else may write to the database.** If plain SQL drops a category that's in use, that cycle's
  standing and renewal get 500 until it's put back, and so does a page of a list that has it.
- **A program can have about 150,000 certificates,** or a fifth as many if it has many categories.
  Applying new rules to that many current cycles held other writes up for 25 seconds on our machine.
  Past 30 seconds it's refused with 503, unless the office is idle.
- Hours have two decimal places, and each amount is at most 10,000. A cycle lasts up to 1,200 months
  and has up to 1,000 submissions. A program has up to 100 categories, each named with up to 40
  lower-case letters, digits and underscores. Other names have up to 200 characters, and notes 2,000.

## What's proved, checked and tested
**Proved,** given today's date and what's read from the database, including each category's total hours:
- A category counts for its credited hours or its cap, whichever is less. The shortfall and the
  carryover are worked out from those capped hours, as described above. How a standing splits carried
  hours into `carried_spent` and `carried_expiring` is only tested.
- The carryover is never more than the limit, or than the cycle's own capped hours, so carried hours
  can't roll on. No hour both meets the requirement and carries over.
- The carryover is what it would be without make-up hours, so someone who needed them carries nothing.
  A standing's `make_up` is what they add to `counted`.
- A renewal and a standing both use that cycle's own requirement, caps, limit and carried hours, and
  its latest extension's extra hours.
- A cycle is closed only after both of a renewal's checks in the table below have passed. Finding the
  holder's credits, and telling which are the same course, are only tested. The certificate's next
  cycle begins the day after its `ends_on`, with the carryover that was worked out.
- A first cycle starts on the date that was asked for, with nothing carried in. Each cycle opens
  under the program's rules. It ends the day before its anniversary, or at the end of a month that's
  too short to have one.
- No extension is saved in a renewed cycle, or moves a deadline earlier. It has the extra hours that
  were given, or else the last ones.
- A correction is saved only after a check that the cycle is open, and that the hours are no more than
  were submitted. That it's saved to the submission that was checked is only tested.
- A certificate is deleted only after a check that its open cycle is its first, and has no credited
  submissions. Finding that cycle and counting its credits are only tested.
- Apart from setting up and upgrading its tables, the service only writes to them through the
  functions that src/main.stet lists.

These checks are also proved to give the right answer. A request that passes one may still be refused
for another reason, as a repeated course is.

| The check of | Passes exactly when |
|-|-|
| A submission | The cycle is open and accepts its category. The course was completed between the cycle's start and its deadline, and no later than today. |
| A make-up | The cycle is short, and the category has no cap or its credited hours are below it. |
| A renewal's hours | The cycle has begun, is still open, has nothing pending, and has enough capped and carried hours for its requirement and extra hours. |
| A renewal's courses | None of the cycle's credits has the same course key as another of the credits that were found. |
| A correction | The submission is credited and has fewer than 20 corrections, and its cycle is open. The new hours are different, and no more than were submitted. |
| An extension | The cycle is open and has fewer than 20 extensions. The date is 1 to 365 days after `ends_on`, and not before the deadline. |
| A deletion | The certificate's open cycle is its first, and has no credited submissions. |
| An administrator or a reviewer | The caller has that role. |
| Who may renew | The caller is an administrator, or isn't staff. |

**The proofs stop there.** These are only tested: that each route makes the right checks, that the
right rows are read, added up and saved, that requests and replies carry the right values, which
courses are make-ups, whose account a token opens, and that reviewers count as staff.

**Checked by the database at every commit,** whichever program writes, unless it removes the checks:
- A renewal has enough hours, for its extra hours too, and the right carryover, with no make-ups in
  it. Both are worked out again from the submissions. It isn't dated before its cycle begins, and
  leaves nothing pending.
- A certificate is a professional's, and has exactly one open cycle. Each later cycle begins the day
  after the last one's `ends_on`, with the hours that it carried out.
- No cycle has its start, `ends_on` or carried hours changed. A renewed one can't be changed or
  deleted at all, and takes no more submissions.
- A cycle is only deleted along with its certificate, and a certificate along with all of its cycles
  and submissions.
- A cycle begins with no extension. Its deadline and extra hours change only along with one more
  extension that has them and names an administrator, and the earlier ones stay as they were. Its
  deadline never moves earlier, or more than 365 days past `ends_on`.
- A course was completed by its cycle's deadline, and is marked as a make-up exactly if that was after
  `ends_on`.
- A submission begins as pending, and its cycle, course, category, hours and date never change. Its
  decision names an account that's a reviewer, and roles don't change. Once it's decided, only a
  correction changes it. A credited one can't be deleted, and a rejected one only with its cycle.
- Credited hours change only in an open cycle, and along with one more correction that has the old and
  new hours and names a reviewer. The first decision and the earlier corrections stay as they were.
- No two certificates have spellings of one number, such as RN-1 and rn-1, apart from those that were
  stored before this rule, which are marked as twins. That their number stays taken until the last
  of them is deleted is only tested.
- A professional has at most one pending or credited submission for each course key, which the server
  makes from the provider and the code.

The database can't tell who is writing, so plain SQL can still decide or correct in a real
reviewer's name, extend in a real administrator's, change an open cycle's rules, make up a course key,
or mark a twin.

**Only tested:**
- That one professional learns nothing of another's records. Scenes are played twice, with one
  person's records changed, and the other has to get the same bytes from every route. That doesn't
  cover timing, or the gaps between ids (see Limits). A generated test tries each route as each
  role, and a scene does that for credit, reject and deleting a certificate, which only work once.
- That two spellings of a course get one key. That's tried on all of Unicode's symbols, punctuation,
  blanks, invisible characters and changes of case, on five alphabets' accents, and on lists of
  look-alike letters, and of letters and numbers in circles and squares. The server compares courses
  that were stored under an older key, also before it raises a credit or renews a cycle, and the
  database doesn't.
- Which characters a new number may have, which is tried on all of Unicode, that a blank note is
  refused, and that each list refuses the parameters that it doesn't take.
- Who is on the shortfall and unrenewed lists and the hours that they show, that those and the
  standing follow a correction or an extension, when a certificate shows as expired, when a make-up
  gets `not_short` or `category_full`, and changes of rules. Generated histories of three
  certificates, in which deadlines pass and an older release has credited courses twice, are compared
  with a plain model.
- That a deletion frees the certificate's number and courses, and changes nothing that's shown of
  any other.
- Races, crashes and retries, in simulations and in scripts that race two real servers. Both race a
  renewal against a correction, and against an extension, and a deletion against a submission, a
  credit, an extension and a renewal. One script changes a large program's rules while the office is
  at work. It needs psql, as does the one that renews beside thousands of older courses.

**Left to reviewers:** that a course was really taken, is in the category that's claimed, and isn't
an earlier one under another name. That includes a look-alike that isn't on the list, such as the
letter O for a zero, and other ways of writing a course, such as `1 1/2` for `1½`.
