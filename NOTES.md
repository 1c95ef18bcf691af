# Notes

## Rules that must always hold
1. My certificate renews only when my approved and carried hours meet the requirement. That goes by
   my hours as corrected and includes my extra hours, even when the correction or the extension
   arrives together with the renewal.
2. Hours above a category's cap count toward neither my renewal nor my carryover.
3. The hours I carry never exceed the limit, are good for the next cycle only, and never roll on.
4. No course is credited to me twice. If an earlier release did that, my certificate never renews
   while one of that cycle's courses is credited twice.
5. No other professional sees or changes my records. Only a reviewer decides a submission or
   corrects a credit, and only an administrator sets the rules or deletes a certificate.
6. My credited hours change only by a reviewer's correction that I can see, and never once the cycle
   is renewed. A renewal is never taken back.
7. If my deadline is near or past and I haven't renewed, staff see me on exactly one of `/unrenewed`
   and `/shortfalls` with `include_overdue`. If I'm short, it's the second, with the right hours.
8. Make-up hours only fill my shortfall. A make-up is never accepted or credited when it would add
   nothing to my hours, never adds to the hours that I carry, and never counts in both cycles.
9. My deadline moves only by an administrator's extension that I can see. A cycle's deadline never
   moves earlier, and my later cycles keep their dates.
10. A certificate is deleted whole or not at all, and that changes nothing in any other, whoever holds
    it. A submission that arrives at the same moment is either refused or goes with it.
11. If I send a list a filter that it doesn't know, I'm told so.

## Other rules
### Cycles
- Days are in UTC. A cycle includes its first and last days, and a certificate shows as expired from
  the day after its open cycle's deadline.
- The next cycle takes no submissions until the last one is renewed, and begins with no extension.
- Carried hours have no category, so they use up none of the next cycle's caps.
- A cycle keeps the rules that it opened under, including the limit on what it carries out. With
  `apply_to_current_cycles`, new required hours, caps and limit also reach the open cycles whose
  `ends_on` hasn't passed, whatever their deadline, and may change how many of their hours count.
  That's refused if it would drop a category that one of them has pending or credited hours in.
- The staff lists have only open cycles, nearest deadline first. One that isn't short is on
  `/unrenewed`, whatever it has pending.

### Courses
- A course is its provider and code, ignoring case, accents and invisible characters. Spaces,
  punctuation and symbols are ignored too, apart from `# $ % & * + < = > @`, though they keep two
  digits apart. Ł is L, and Œ is OE. A common Greek or Cyrillic letter whose capital looks Latin counts
  as that Latin letter, and digits are the same in every script. Stored courses are compared that way too.
- A symbol that stands for letters, such as №, counts as those. So does a letter from A to Z or a whole
  number in a circle, a square or a keycap, filled or not, such as Ⓐ, 🅰 or 🔟. Trademark signs are
  ignored, as are signs that are only drawn that way, such as ©, ®, ℗, 🆭 and 🆊, and words such as 🆕.
- A credited course is used up, even if it's only partly credited, is over a cap, or is a make-up that
  turned out not to be needed. A rejected or withdrawn one may be submitted again, and a make-up that
  wasn't used may go in the next cycle.
- Of two spellings that were submitted before they counted as one course, only one can be credited. If
  both already were, neither can be raised. If no other refusal applies, renewing the cycle of either
  gets `duplicate_course`, with the ids of one such pair, even if its hours aren't needed. A pair
  that's wholly in other cycles blocks nothing.

### Corrections
- A credit can be corrected even past its cycle's deadline. A correction to 0 cancels it, and the
  submission becomes rejected. The first decision's reviewer, time and note stay, and no correction is
  ever changed, or removed from its submission.
- A correction is refused with the first of these that applies: `not_credited` if it's pending or
  rejected, `already_renewed`, `more_than_submitted`, `unchanged`, and `too_many_corrections`.

### Extensions and make-ups
- Any open cycle can be extended, short or not, even to a date that has passed. Its deadline is its
  latest extension's `until`. No extension is changed, or removed from its cycle.
- An extension is refused with the first of these that applies: `already_renewed`, `not_later` if
  `until` isn't after `ends_on` or is before the deadline, `too_long`, and `too_many_extensions`.
- Extra hours that are left out or null are the last extension's. They add to that cycle's requirement
  alone, and carried hours can meet them. The standing's `required` includes them, and the cycle's
  `rules` don't.
- A make-up is reviewed and corrected like any other course. The standing's `make_up` is `counted` less
  what would count without make-ups.
- If no other refusal applies, submitting or crediting a make-up gets `not_short` while the cycle isn't
  short, or else `category_full` while the credited hours in its category are at or above the cap, even
  a cap of 0. One that partly fits is accepted.

### Certificates
- A new number may have only visible letters and digits, in any script, and U+0020 to U+007E. An accent
  may follow a letter, or that letter's other accents. Digits are decimal ones and 〇, so ², ½ and Ⅳ
  are refused. A refused number gets 400 even if it's also taken.
- A number is shown as typed. It's taken if it differs from a stored one only in the case of A to Z, or
  in spaces (U+0020) at its ends. So one that an earlier release stored with a stray character, such as
  a tab, doesn't reserve its clean spelling, and one that it stored in several spellings stays taken
  until the last is deleted.
- Deleting a certificate is refused with the first of these that applies: `already_renewed` if it has
  ever been renewed, and `has_credited_hours` if a submission is credited, even one that counts for
  nothing under a cap. Otherwise its extensions, canceled credits and their corrections go with it too.
  That frees its number and its courses. Their ids are never used again.

### Accounts and requests
- An account has one role, which doesn't change. Only a professional can hold a certificate.
- The first administrator signs in only by ADMIN_TOKEN.
- A new name or note can't be only whitespace. Notes are shown as typed.
- A list's `unknown_name` comes after 401 and 403, and before any refusal of a parameter's value.
- A write that's repeated with its `Idempotency-Key` gets 409 if its reply showed a certificate, cycle
  or submission that has since been deleted, and isn't done again. README.md gives one exception.
