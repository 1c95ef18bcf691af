# Reviews

## 2027-01-06, at 39de5e5
I found one small bug, in how courses are compared. I found none in hours, renewals, privacy or
stored data.

### What I tried
All of this was on the built program, with two copies sharing one Postgres.
- 12,215 random submissions, decisions, corrections, extensions, renewals and changes of rules, many
  on a boundary date. Every refusal and standing, and both staff lists, matched a model of my own.
- Odd dates, amounts, text, JSON and query strings, another time zone, a stranger, a revoked token,
  and deleting a certificate between two pages of a list.
- Repeats with an `Idempotency-Key`, and 150 races of up to nine writes on one certificate.
- Killing a server during submissions, which were each saved once, and during a change of rules,
  which was undone whole.
- The longest notes, 100 categories, 1,000 submissions in a cycle, and 150,000 certificates with 1.5
  million credits. There `/shortfalls` took 1.3 s. New rules took 15 s, and no other write failed.

I didn't try upgrading an older build's database, or restarting Postgres.

### Bugs
1. **A few symbols for letters and numbers let a course be credited twice (minor).** With one
   provider, submit and credit the code `Part A`, and then `Part 🅐` (U+1F150) or `Part 🅰` (U+1F170).
   - **Right answer:** 409 `duplicate_course`, as `Part Ⓐ` gets. NOTES.md says that "a symbol that
     stands for letters, such as № or Ⓐ, counts as those", and rule 4 that no course is credited twice.
   - **What it did:** the second got 201, and crediting it got 200. So did `🅴🆃🅷-101` after `ETH-101`.
     It goes wrong the other way too: `Part 🅱` after `Part 🅰` is refused as a repeat.
   - NOTES.md is less clear on numbers, but `Part ❶` is credited after `Part 1`, though `Part ①` is
     refused, and `Unit 1 1/2` is credited after `Unit 1½`.

### For the owner to decide
README.md or NOTES.md names each of these gaps. I tried each, and it could hurt someone.
1. **An administrator can act as anyone.** With tokens made by the administrator, I withdrew a
   professional's submission, submitted 40 hours in her name, and credited them in a reviewer's.
   README.md only mentions reviewers' tokens.
2. **A mistaken certificate can't always be deleted,** though the ticket makes no exception. Once its
   holder renews it, deleting gets 409, and its number is taken for good. With credited hours, it gets
   409 until a reviewer cancels each credit. This is the open question in NOTES.md.
3. **Deleting a certificate erases its corrections.** After a credit is canceled and the certificate
   is deleted, the holder gets 404, and can't see who took the hours away, or why.
4. **Renewing early loses courses, with no warning.** After a renewal 100 days into a two-year cycle,
   a course taken that day gets `already_renewed` in the old cycle and `outside_cycle` in the new one.
   That lasts until the old one ends. A wrong credit in it can no longer be corrected, either.
5. **A make-up can be used up for nothing.** With self-study already at its cap, a 6-hour self-study
   make-up was accepted and credited. It added no hours, and the next cycle refused it as a repeat.
6. **Someone who's short and over a year late can't catch up.** A new course gets `outside_cycle`, and
   an extension to today gets `too_long`. If the certificate was ever renewed, it can't be deleted
   and issued again, so it stays on the overdue list for good.
7. **One course can't count toward two certificates,** even in different programs.
8. **Courses are told apart by spelling alone.** `ETH-1O1` (with the letter O) and `ETH-101 (online)`
   were each credited after `ETH-101`. `Level III` is refused after `Level I-II`, and so is `ビール`
   (beer) after `ビル` (building).
9. **A number can be issued twice if it's pasted with a stray character.** `RN-1` followed by a tab, a
   no-break space or a zero-width space got 201 while `RN-1` was held, and so did `RN–1` with an en dash.
10. **Some slips can't be put right.** An extension that's ten months too long can't be shortened. A
    credit with 20 corrections can't be canceled, so its certificate can never be deleted.
11. **Renewing can make a certificate expire.** A three-month cycle was extended to 2027-03-01.
    Renewing it on 2027-01-06 gave the deadline 2026-06-30. The owner has already chosen to keep this.
