# Notes

## Rules that must always hold
1. My certificate renews only when my approved and carried hours meet the requirement. That goes by
   my hours as corrected and includes my extra hours, even when the correction or the extension
   arrives together with the renewal.
2. Hours above a category's cap count toward neither my renewal nor my carryover.
3. The hours I carry never exceed the limit, are good for the next cycle only, and never roll on.
4. No course is credited to me twice. If an earlier release did that, my certificate never renews
   while one of that cycle's courses is credited twice.
5. No other professional sees or changes my records. Only a reviewer decides a submission or
   corrects a credit, and only an administrator sets the rules or deletes a certificate.
6. My credited hours change only by a reviewer's correction that I can see, and never once the cycle
   is renewed. A renewal is never taken back.
7. If my deadline is near or past and I haven't renewed, staff see me on exactly one of `/unrenewed`
   and `/shortfalls` with `include_overdue`. If I'm short, it's the second, with the right hours.
8. Make-up hours only fill my shortfall. A make-up is never accepted or credited when it would add
   nothing to my hours, never adds to the hours that I carry, and never counts in both cycles.
9. My deadline moves only by an administrator's extension that I can see. A cycle's deadline never
   moves earlier, and my later cycles keep their dates.
10. A certificate is deleted whole or not at all, and that changes nothing in any other, whoever holds
    it. A submission that arrives at the same moment is either refused or goes with it.
11. If I send a list a filter that it doesn't know, I'm told so.

## Other rules
- Days are in UTC. A cycle includes its first and last days, and a certificate shows as expired from
  the day after its open cycle's deadline.
- The next cycle begins the day after the last one's `ends_on`, whenever the renewal is made, and has
  no extension.
- A cycle whose anniversary doesn't exist, such as February 29, runs to the end of that month.
- Nothing renews by itself. The next cycle takes no submissions until the last one is renewed.
- A course is its provider and code, ignoring case, accents and invisible characters. Spaces,
  punctuation and symbols are ignored too, apart from `# $ % & * + < = > @`, though they keep two
  digits apart. A symbol that stands for letters, such as № or Ⓐ, counts as those, unless it's a
  trademark sign. Ł is L, and Œ is OE. A common Greek or Cyrillic letter whose capital looks Latin
  counts as that Latin letter, and digits are the same in every script. A rejected or withdrawn
  course may be submitted again.
- A letter from A to Z or a whole number in a circle or a square, filled or not, counts as that letter
  or number, in stored courses too. That includes a keycap, such as 🔟. Signs that are only drawn that
  way, such as ©, ®, ℗, 🆭 and 🆊, are ignored, and so are words such as 🆕.
- If two spellings of a course were submitted before they counted as one, only one can be credited.
  If both were already credited, both stay until a reviewer cancels one, and neither can be raised.
  Both count in standings and on the staff lists.
- If no other refusal applies, a renewal gets `duplicate_course` while one of the cycle's credits is
  the same course as another of the holder's, in any cycle or certificate, even if its hours aren't
  needed. The message has the ids of one such pair. A pair that's wholly in other cycles blocks nothing.
- A course that's partly credited, or is over a cap, is used up. Its other hours can't be resubmitted.
- A reviewer can correct a credit in any open cycle, even past its deadline, to anything from 0 up to
  the hours submitted. 0 cancels it: the submission becomes rejected, and frees its course. The first
  decision's reviewer, time and note stay, and no correction is ever changed, or removed from its
  submission.
- A correction is refused with the first of these that applies: `not_credited`, `already_renewed`,
  `more_than_submitted`, `unchanged`, and `too_many_corrections` once the submission has 20.
- An administrator can extend any open cycle, short or not, even to a date that has passed. Its
  deadline is its latest extension's `until`, or else `ends_on`. No extension is changed, or removed
  from its cycle.
- An extension is refused with the first of these that applies: `already_renewed`, `not_later` if
  `until` isn't after `ends_on` or is before the deadline, `too_long` if it's more than 365 days after
  `ends_on`, and `too_many_extensions` once the cycle has 20.
- The latest extension's extra hours replace any earlier ones, and stay as they were if they're left
  out or null. They add to that cycle's requirement alone, and carried hours can meet them. The
  standing's `required` includes them, and the cycle's `rules` don't.
- A make-up course is one completed after `ends_on`, up to and including the deadline. It's reviewed
  and corrected like any other, and shares the cycle's caps. The standing's `make_up` is `counted`
  less what would count without such courses, and the carryover is what it would be without them.
- If no other refusal applies, submitting or crediting a make-up gets `not_short` while the cycle isn't
  short, or else `category_full` while the credited hours in its category are at or above the cap, even
  a cap of 0. One that partly fits is accepted. Withdrawing, rejecting and correcting one don't depend
  on either.
- A make-up that's still credited at the renewal is used up, even if it turned out not to be needed.
  Any other course from those dates can then be submitted in the next cycle.
- Carried hours have no category, so they use up none of the next cycle's caps.
- A cycle keeps the rules that it opened under, including the limit on what it carries out. With
  `apply_to_current_cycles`, new rules also reach the open cycles whose `ends_on` hasn't passed,
  whatever their deadline, and may change how many of their credited hours count. Their dates,
  carried hours and extra hours stay the same.
  It's refused if it would drop a category that one of them has pending or credited hours in.
  For a large program it can take minutes, and other writes may wait for up to 30 seconds.
- The shortfall list has each certificate's open cycle, nearest deadline first. Pending hours don't
  reduce a shortfall. An open cycle that isn't short is on the unrenewed list instead, in the same
  order, whatever it has pending and however long ago its deadline passed.
- In a new number, an accent has to follow a letter, or that letter's other accents. Digits are decimal
  ones and 〇, so ², ½ and Ⅳ are refused. A refused number gets 400 even if it's also taken.
- A new certificate's number is taken if it differs from a stored one only in the case of A to Z, or
  in spaces (U+0020) at its ends. Numbers are shown as typed, and such pairs that were stored before
  this rule keep working. Their number stays taken until the last of them is deleted.
- Deleting a certificate is refused with the first of these that applies: `already_renewed` if it has
  ever been renewed, and `has_credited_hours` if a submission is credited, even one that counts for
  nothing under a cap. Otherwise its cycle, extensions and submissions go with it, including canceled
  credits and their corrections. That frees its number and its courses. Their ids are never used again.
- A new name or note can't be only whitespace. Notes are shown as typed, even blank ones that were
  stored before this rule.
- A list's `unknown_name` comes after 401 and 403, and before any refusal of a parameter's value.
  Routes that aren't lists ignore their query strings.
- A write that's repeated with its `Idempotency-Key` gets 409 if its reply showed a certificate, cycle
  or submission that has since been deleted, and isn't done again.
- An account has one role, which doesn't change. Only a professional can hold a certificate.
- The first administrator signs in only by ADMIN_TOKEN, which has at least 16 bytes.
