# Notes

## Open questions for the owner
- **May one course count toward two certificates of the same person?** The spec says "no course
  credited twice". We took the strict reading: once for each professional, ever.
- **Is there a way back after a missed deadline?** The spec gives no grace period or extension. Late
  paperwork is accepted, but a course taken after the deadline can't make up a shortfall. An
  administrator can issue a new certificate.
- **Should a certificate renew before its deadline?** We allow it, so that it needn't expire first.
  That closes the cycle, so a course taken in the rest of its dates counts for nothing. Counting it
  in the next cycle would get around the carryover limit.

## Rules that must always hold
1. My certificate renews only when my approved and carried hours meet the requirement.
2. Hours above a category's cap count toward neither my renewal nor my carryover.
3. The hours I carry never exceed the limit, are good for the next cycle only, and never roll on.
4. No course is credited to me twice.
5. No other professional sees or changes my records. Only a reviewer decides a submission, and only
   an administrator sets the rules.
6. Once my hours are credited or my certificate is renewed, that isn't taken back.
7. If I'm near a deadline and short, staff see me on their list, with the right number of hours.
