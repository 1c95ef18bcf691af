# Reviews

## 2027-01-06, at 39de5e5
I found one small bug, in how courses are compared. I found none in hours, renewals, privacy or
stored data.

### What I tried
All of this was on the built program, with two copies sharing one Postgres.
- 12,215 random submissions, decisions, corrections, extensions, renewals and changes of rules, many
  on a boundary date. Every refusal and standing, and both staff lists, matched a model of my own.
- Odd dates, amounts, text, JSON and query strings, another time zone, a stranger, a revoked token,
  and deleting a certificate between two pages of a list.
- Repeats with an `Idempotency-Key`, and 150 races of up to nine writes on one certificate.
- Killing a server during submissions, which were each saved once, and during a change of rules,
  which was undone whole.
- The longest notes, 100 categories, 1,000 submissions in a cycle, and 150,000 certificates with 1.5
  million credits. There `/shortfalls` took 1.3 s. New rules took 15 s, and no other write failed.

I didn't try upgrading an older build's database, or restarting Postgres.

### Bugs
1. **A few symbols for letters and numbers let a course be credited twice (minor).** With one
   provider, submit and credit the code `Part A`, and then `Part 🅐` (U+1F150) or `Part 🅰` (U+1F170).
   - **Right answer:** 409 `duplicate_course`, as `Part Ⓐ` gets. NOTES.md says that "a symbol that
     stands for letters, such as № or Ⓐ, counts as those", and rule 4 that no course is credited twice.
   - **What it did:** the second got 201, and crediting it got 200. So did `🅴🆃🅷-101` after `ETH-101`.
     It goes wrong the other way too: `Part 🅱` after `Part 🅰` is refused as a repeat.
   - NOTES.md is less clear on numbers, but `Part ❶` is credited after `Part 1`, though `Part ①` is
     refused, and `Unit 1 1/2` is credited after `Unit 1½`.

### For the owner to decide
README.md or NOTES.md names each of these gaps. I tried each, and it could hurt someone.
1. **An administrator can act as anyone.** With tokens made by the administrator, I withdrew a
   professional's submission, submitted 40 hours in her name, and credited them in a reviewer's.
   README.md only mentions reviewers' tokens.
2. **A mistaken certificate can't always be deleted,** though the ticket makes no exception. Once its
   holder renews it, deleting gets 409, and its number is taken for good. With credited hours, it gets
   409 until a reviewer cancels each credit. This is the open question in NOTES.md.
3. **Deleting a certificate erases its corrections.** After a credit is canceled and the certificate
   is deleted, the holder gets 404, and can't see who took the hours away, or why.
4. **Renewing early loses courses, with no warning.** After a renewal 100 days into a two-year cycle,
   a course taken that day gets `already_renewed` in the old cycle and `outside_cycle` in the new one.
   That lasts until the old one ends. A wrong credit in it can no longer be corrected, either.
5. **A make-up can be used up for nothing.** With self-study already at its cap, a 6-hour self-study
   make-up was accepted and credited. It added no hours, and the next cycle refused it as a repeat.
6. **Someone who's short and over a year late can't catch up.** A new course gets `outside_cycle`, and
   an extension to today gets `too_long`. If the certificate was ever renewed, it can't be deleted
   and issued again, so it stays on the overdue list for good.
7. **One course can't count toward two certificates,** even in different programs.
8. **Courses are told apart by spelling alone.** `ETH-1O1` (with the letter O) and `ETH-101 (online)`
   were each credited after `ETH-101`. `Level III` is refused after `Level I-II`, and so is `ビール`
   (beer) after `ビル` (building).
9. **A number can be issued twice if it's pasted with a stray character.** `RN-1` followed by a tab, a
   no-break space or a zero-width space got 201 while `RN-1` was held, and so did `RN–1` with an en dash.
10. **Some slips can't be put right.** An extension that's ten months too long can't be shortened. A
    credit with 20 corrections can't be canceled, so its certificate can never be deleted.
11. **Renewing can make a certificate expire.** A three-month cycle was extended to 2027-03-01.
    Renewing it on 2027-01-06 gave the deadline 2026-06-30. The owner has already chosen to keep this.

## 2027-01-06, at 115c770: upgrades, outages and load
The code is the same as above, so I looked where that review didn't. I found one very small bug,
which needs an upgrade to show. No data was lost, and this build got no hours wrong.

### What I tried
- Upgrading a database from each of the five earlier releases, with three copies starting at once.
  Every record read the same afterward, and twin numbers and older course keys worked as NOTES.md says.
- Upgrading while the old build took writes, once with 50,000 certificates and 500,000 submissions
  (13 s). Some of those writes deadlocked and waited up to 4 s, and nine got 503.
- About 1,400 cut database connections, 760 of them at a commit, and two restarts of Postgres, while
  895 certificates were issued, credited, corrected, extended and renewed, and as many were deleted.
  Retried with its `Idempotency-Key`, each write was saved once.
- `pg_dump` and `pg_restore`, a database with another date style and time zone, a new ADMIN_TOKEN, and
  README.md's example as it's written.
- Up to 200 callers at once, each taking a certificate to renewal. Two of 13,600 writes got 503, and
  worked when sent again.
- New rules for 30,000 certificates with 100 categories. That took 15 s when idle and 62 s beside 60
  writers, and two changes at once took 115 s. Other writes waited up to 14 s, and no request failed.
- Misspelled and repeated JSON fields, categories named `null` and `0`, two people with one
  `Idempotency-Key`, 1,200 damaged `after` values, and 36 more pairs of course spellings.

I didn't try a crash of Postgres, a failover, a pooler, or a request that runs across midnight.

### Bugs
1. **After an upgrade, a repeated extension shows a deleted cycle (very minor).** On the last release
   (1dd2069), send `POST /cycles/1/extend` with an `Idempotency-Key`. Upgrade to this build, delete the
   certificate, and send the same extension and key again, all within a day.
   - **Right answer:** 409, as it gets if this build made the extension. NOTES.md says that a repeat
     "gets 409 if its reply showed a certificate, cycle or submission that has since been deleted".
   - **What it did:** 200, with the deleted cycle and its extension's note, while `GET /cycles/1` got
     404. Nothing was saved again.

### For the owner to decide
These add to the list above. README.md and NOTES.md don't mention the first four.
1. **An older build starts on an upgraded database, and gives wrong answers with no warning.** That
   would happen after going back, or if one copy were left behind. A cycle that ended on 2026-12-21
   was extended to 2027-02-05, and was short by its 5 extra hours. df810aa and each release before it
   showed it as expired, left it off `/shortfalls`, and answered its renewal with 500. The first
   release (587f801) also credited a course from `Łódź` that this build had already credited.
2. **Restoring a backup brings revoked tokens back.** A reviewer's token that was revoked after the
   backup worked again.
3. **An `Idempotency-Key` lasts a day,** though README.md gives no limit. With the stored key aged 25
   hours by SQL, a repeated `POST /accounts` made a second account, and no route deletes one.
4. **A query parameter that a route doesn't know is ignored,** though such a JSON field gets 400.
   `/shortfalls?overdue=true` leaves out everyone who's overdue. `/submissions?holder_id=3` and
   `/cycles?holder_id=3` give staff everyone's, though that filter works on `/certificates`.
5. **A course that an older build credited twice still counts twice, and nothing points it out.** On
   73dade2, a 15-hour course was credited under both `Acme` and `Acme™`. This build renewed the
   30-hour cycle on those alone, which can't be taken back.
6. **New rules can take hours away on a cycle's last day.** With `apply_to_current_cycles` and a lower
   cap, someone who had all 30 hours was short on her deadline. The cycle keeps no record of the change.
7. **A slip in `cycle_months` stays with anyone who renews before it's noticed.** With 120 typed for
   12, a renewal opened a cycle that ends in 2036. Putting the program right didn't shorten it.
8. **A course that has to be retaken each cycle counts only once.** `CPR` was refused in the second
   cycle, 13 months after it was first taken. The holder has to change its code, as to `CPR 2026`.
9. **One cycle that's broken by hand blocks the shortfall list.** After plain SQL dropped a category
   that it used, the first page got 500, with no `next` to get past it.
10. **More on spellings (item 8 above).** `Age ≤65` is refused after `Age ≥65`, and so is `Del Å` after
    `Del A`. `ETH-0101` is credited after `ETH-101`, and so is `1000 Cases` after `1,000 Cases`.
