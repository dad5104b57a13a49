# Reviews

## 2027-01-06, of commit 16ff7e7
**No bug was found.**

### What was tried
- 20,000 random plans against a new model of the documented rules, comparing every word of the report.
  They had promises, links of up to three people, repeated requests, many ties, part-timers, starters,
  leavers, short days, odd working weeks, New Year and a leap day. All agreed, as did the 22 given cases.
- The builds from before promises and from before part-timers, on about 2,000 plans each. The reports
  were identical to today's.
- Odd input: JSON that's cut short or given twice, repeated keys, nulls, fractions, the largest numbers,
  bad dates, a period of 10,000 years, an empty team, and names with control or wide characters. Also a
  plan behind a link or a pipe, the report piped back in, and a full disk. Nothing panicked, and each
  was settled rightly or stopped with a message.
- The library from another project, with refused promises and a part-timer's shorter break.
- Large plans. With 1,000 people and 5,000 requests it took 0.5 s, or 8 s if everyone has the same 20
  skills. With 25,000 requests for single days it took 4 s.

### For the owner to decide
These follow the rules as they're written, but could hurt someone. Each was run. Unless it says
otherwise, Ann and Bo are the only nurses, one has to be at work, and the dates are in August 2027.

1. **A promise can be refused, and its days given to a colleague, with exit 0.** Ann is promised 2 to 6,
   and Bo is `away` on the 4th and asks for 2 to 6. Ann loses all five days, and Bo gets the week in round
   1. The same happens if her balance is 4. The ticket says that promises are granted, but SPEC.md forbids
   breaking the cover or a balance. Should such a plan be rejected? NOTES.md asks this too.
2. **Two promises that share a day lose the whole of the second.** Ann is promised 2 to 9 and 9 to 13.
   The second is refused, and Bo is granted 10 to 13, though cover and balance allow her all of 2 to 13.
   Should they be joined? NOTES.md asks this too.
3. **A promised day blocks its own person's request.** Ann is promised the 4th, and asks for 2 to 6.
   She's refused as "already on leave", even with a `shortest` of 3, though nobody else wants the week.
   The rule on overlaps was agreed before there were promises. Should a request skip promised days?
4. **Leaving out `joined` puts someone first.** Ann joined in 2010 and has never had a peak week. Bo is
   new, and has no `joined`. Both ask for the peak week, and Bo gets it. Only "Waiting since" shows why.
5. **A mistyped year is ignored without a word,** in `away` and in `holidays`. If Bo's course on 2 to 6
   is entered under 2026, Ann is granted that week, and no nurse is really in. A holiday entered under
   2026 is charged as leave. Should dates that are wholly outside the period get a warning?

The owner has already chosen these rules, but may not have seen where they lead:

6. **Asking for more can cost someone a better request.** Here Ann (last peak week 2020) and Cy (2026)
   are the nurses. Bo (2021) has a rank 1 request that's beyond his balance. Ann and Bo ask for the peak
   week at rank 2, and get it ahead of Cy. If Ann adds a rank 3 request for 16 to 20, she goes on to that,
   and Cy gets the peak week again.
7. **One promised day in a peak week wipes out a long wait.** The peak weeks are 2 to 13. Ann (2015) is
   promised the 2nd, and then loses 9 to 13 to Bo (2026), who has had a peak week two years running.
8. **One person can be the only cover for two skills at once,** and a minimum whose `dates` run over a
   weekend is accepted but doesn't guard it, unless `workdays` has those days.
9. **A second plan in a year can't know of the first one's peak weeks.** One that starts in September
   2027 rejects a `peak_years` of 2027, so that August's winners can come first again.
