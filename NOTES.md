# Notes

## Open questions for the owner
- **May one course count toward two certificates of the same person?** The spec says "no course
  credited twice". We took the strict reading: once for each professional, ever.
- **Is there a way back after a missed deadline?** The spec gives no grace period or extension. Late
  paperwork is accepted, but a course taken after the deadline can't make up a shortfall. An
  administrator can issue a new certificate.
- **Should a certificate renew before its deadline?** We allow it, so that it needn't expire first.
  That closes the cycle, so a course taken in the rest of its dates counts for nothing. Counting it
  in the next cycle would get around the carryover limit.
- **May a professional tell how busy the office is?** Ids come from counters that everyone shares, so
  the gaps between their own show how many records were added meanwhile, though not whose they are
  or what's in them. We left that, since hiding it would change every id and each list's order.
- **Should staff be warned about someone who has enough hours but never renewed?** They aren't on the
  shortfall list, even when the next cycle's deadline is days away and they have no hours for it.
  They appear once the old cycle is renewed. Until then, only their expired certificate shows it.
- **Should a mistake be correctable?** A credit of too many hours is final. So is a certificate's
  holder, start date or number, and none can be revoked. RN-1 and rn-1 are different numbers.
- **May an administrator act as a reviewer?** They can't credit hours themselves, but they can make
  a token for any reviewer and use it. The decision then bears that reviewer's name.
- **Should courses come from a catalog?** They're typed freely, so ETH-0101 or ETH-1O1 can be
  credited beside ETH-101, and only a reviewer would notice. And since separators are ignored,
  "Level I-II" is refused as a repeat of "Level III".
- **Will anything else write to the database?** We assume not. Plain SQL can decide in a reviewer's
  name, or change an open cycle's rules. If it drops a category that's in use, that cycle's standing
  and renewal get 500 until it's put back, and so does a page of the shortfall list that has it.
- **Will a program have more than about 150,000 certificates?** Applying new rules to that many
  current cycles held other writes up for 25 seconds on our machine, and with many categories a
  fifth as many would. Past 30 seconds it's refused with 503 unless the office is idle. To go
  further, cycles would have to share their rules instead of each having a copy.

## Rules that must always hold
1. My certificate renews only when my approved and carried hours meet the requirement.
2. Hours above a category's cap count toward neither my renewal nor my carryover.
3. The hours I carry never exceed the limit, are good for the next cycle only, and never roll on.
4. No course is credited to me twice.
5. No other professional sees or changes my records. Only a reviewer decides a submission, and only
   an administrator sets the rules.
6. Once my hours are credited or my certificate is renewed, that isn't taken back.
7. If I'm near a deadline and short, staff see me on their list, with the right number of hours.

## Other rules
- Days are in UTC. A cycle includes its first and last days, and a certificate shows as expired from
  the day after its open cycle's deadline.
- The next cycle begins the day after the last one's deadline, whenever the renewal is made.
- A cycle whose anniversary doesn't exist, such as February 29, runs to the end of that month.
- Nothing renews by itself. After a deadline, the holder can still submit courses that were completed
  in the cycle, and renew if they're enough. The next cycle takes no submissions until then.
- A course is its provider and code, ignoring case, accents and invisible characters. Spaces,
  punctuation and symbols are ignored too, apart from `# $ % & * + < = > @`, though they keep two
  digits apart. A symbol that stands for letters, such as № or Ⓐ, counts as those, unless it's a
  trademark sign. Ł is L, and Œ is OE. A common Greek or Cyrillic letter whose capital looks Latin
  counts as that Latin letter, and digits are the same in every script. A rejected or withdrawn
  course may be submitted again.
- If two spellings of a course were submitted before they counted as one, only one can be credited.
  If both were already credited, both stay.
- A course that's partly credited, or is over a cap, is used up. Its other hours can't be resubmitted.
- Carried hours have no category, so they use up none of the next cycle's caps.
- A cycle keeps the rules that it opened under, including the limit on what it carries out. With
  `apply_to_current_cycles`, new rules also reach the open cycles whose deadline hasn't passed, and
  may change how many of their credited hours count. Their dates and carried hours stay the same.
  It's refused if it would drop a category that one of them has pending or credited hours in.
  For a large program it can take minutes, and other writes may wait for up to 30 seconds.
- The shortfall list has each certificate's open cycle, nearest deadline first. Pending hours don't
  reduce a shortfall. Someone who has enough hours but hasn't renewed isn't listed.
- An account has one role, which doesn't change. Only a professional can hold a certificate.
- The first administrator signs in only by ADMIN_TOKEN, which has at least 16 bytes.
- Hours have two decimal places, and each amount is at most 10,000. A cycle lasts up to 1,200 months
  and has up to 1,000 submissions. A program has up to 100 categories, each named with up to 40
  lower-case letters, digits and underscores. Other names have up to 200 characters, and notes 2,000.
