# Reviews
The owner has since decided points 1 to 16. Points 2, 3, 10, 11 and 14 have been fixed, and the others
stay as built.

## 2027-01-06, of commit 16ff7e7
**No bug was found.**

### What was tried
- 20,000 random plans against a new model of the documented rules, comparing every word of the report.
  They had promises, links of up to three people, repeated requests, many ties, part-timers, starters,
  leavers, short days, odd working weeks, New Year and a leap day. All agreed, as did the 22 given cases.
- The builds from before promises and from before part-timers, on about 2,000 plans each. The reports
  were identical to today's.
- Odd input: JSON that's cut short or given twice, repeated keys, nulls, fractions, the largest numbers,
  bad dates, a period of 10,000 years, an empty team, and names with control or wide characters. Also a
  plan behind a link or a pipe, the report piped back in, and a full disk. Nothing panicked, and each
  was settled rightly or stopped with a message.
- The library from another project, with refused promises and a part-timer's shorter break.
- Large plans. With 1,000 people and 5,000 requests it took 0.5 s, or 8 s if everyone has the same 20
  skills. With 25,000 requests for single days it took 4 s.

### For the owner to decide
These follow the rules as they're written, but could hurt someone. Each was run. Unless it says
otherwise, Ann and Bo are the only nurses, one has to be at work, and the dates are in August 2027.

1. **A promise can be refused, and its days given to a colleague, with exit 0.** Ann is promised 2 to 6,
   and Bo is `away` on the 4th and asks for 2 to 6. Ann loses all five days, and Bo gets the week in round
   1. The same happens if her balance is 4. The ticket says that promises are granted, but SPEC.md forbids
   breaking the cover or a balance. Should such a plan be rejected? NOTES.md asks this too.
2. **Two promises that share a day lose the whole of the second.** Ann is promised 2 to 9 and 9 to 13.
   The second is refused, and Bo is granted 10 to 13, though cover and balance allow her all of 2 to 13.
   Should they be joined? NOTES.md asks this too.
3. **A promised day blocks its own person's request.** Ann is promised the 4th, and asks for 2 to 6.
   She's refused as "already on leave", even with a `shortest` of 3, though nobody else wants the week.
   The rule on overlaps was agreed before there were promises. Should a request skip promised days?
4. **Leaving out `joined` puts someone first.** Ann joined in 2010 and has never had a peak week. Bo is
   new, and has no `joined`. Both ask for the peak week, and Bo gets it. Only "Waiting since" shows why.
5. **A mistyped year is ignored without a word,** in `away` and in `holidays`. If Bo's course on 2 to 6
   is entered under 2026, Ann is granted that week, and no nurse is really in. A holiday entered under
   2026 is charged as leave. Should dates that are wholly outside the period get a warning?

The owner has already chosen these rules, but may not have seen where they lead:

6. **Asking for more can cost someone a better request.** Here Ann (last peak week 2020) and Cy (2026)
   are the nurses. Bo (2021) has a rank 1 request that's beyond his balance. Ann and Bo ask for the peak
   week at rank 2, and get it ahead of Cy. If Ann adds a rank 3 request for 16 to 20, she goes on to that,
   and Cy gets the peak week again.
7. **One promised day in a peak week wipes out a long wait.** The peak weeks are 2 to 13. Ann (2015) is
   promised the 2nd, and then loses 9 to 13 to Bo (2026), who has had a peak week two years running.
8. **One person can be the only cover for two skills at once,** and a minimum whose `dates` run over a
   weekend is accepted but doesn't guard it, unless `workdays` has those days.
9. **A second plan in a year can't know of the first one's peak weeks.** One that starts in September
   2027 rejects a `peak_years` of 2027, so that August's winners can come first again.

## 2027-01-06, a second review, of commit 99a3109
**No bug was found.** The code is the same as above, so this review looked where the first didn't.

### What was tried
- Which plans are rejected: 20,000 random plans against a separate list of the documented mistakes.
  The 12,118 with a mistake all had exit 1 and no report, and the other 7,882 were settled.
- Each of those 7,882 written another way: `works` as `away`, days off as holidays, minimums and peak
  weeks a day at a time, and skills and years given twice. The reports were identical. Entering every
  grant again as a promise, shuffled, gave the same calendar and summary.
- The rotation over 24 years, feeding each year's winners into the next plan, on 11 teams of 3 to 8.
  Those who asked alone ended within one peak week of each other, and a couple up to four behind them.
- Names and skills in several scripts, with composed accents, odd spaces and direction marks. Files with
  a byte-order mark, CRLF, UTF-16, Latin-1 or deep nesting, wrong options, and the years 0 and 9999.
- The library from another project, on 300 plans written to JSON and read back. Its costs, days off and
  peak winners agreed with each other, and its reports with the command's.
- Large plans of other shapes. One request linking 1,000 people, a chain of 999 couples, 50 fallbacks
  for each request, and a minimum for each day and skill each took under 2 s. With 1,000 people each
  asking three times for any break in the whole year, it took 11 s.

### For the owner to decide
Each was run. As above, Ann and Bo are the only nurses unless it says otherwise, one has to be at work,
and the dates are in August 2027.

10. **A request that's entered twice is granted its fallback as well.** Ann has 10 days, and asks for 2
    to 6, or else 16 to 20. The manager adds 2 to 6 as a promise, and leaves her request in. She gets and
    pays for both weeks, so her rank 2 request is refused, and so is Bo's for 16 to 20. A couple who each
    hand in their linked request get both weeks too. Should a request count as met if its people already
    have its dates?
11. **A couple's shorter break can have no day together.** Here Ann and Cy are the nurses. Ann is `away`
    on a course on 2 to 6, and Cy is promised 9 to 13. Ann and Bo ask for 2 to 13, with a `shortest` of 5.
    They're granted "2 Aug to 6 Aug (5 days: Ann 0, Bo 5)", so Bo pays for a week alone. Should a day
    `away` count toward a linked break, as a part-timer's day off does?
12. **An `away` that's left under a promise makes those days free.** The ticket says that promises have
    been entered as `away`. Ann is promised 2 to 13, and is still `away` on the peak week, 2 to 6. She pays
    for 5 days, and has "no" for a peak week. The plan is only rejected if `away` covers the whole promise.
13. **A skill that's spelled differently is silently no cover.** If Bo's skill is `nurses`, Ann is refused
    for too little nurse cover, with exit 0. The same happens with `ilk yardım` and `İlk Yardım`. NOTES.md
    says that case doesn't matter, but that goes by Unicode's default rules, which don't pair Turkish i
    with İ, or ı with I. Should the report name skills that no minimum uses?
14. **A year in two digits puts someone ahead.** Ann's `peak_years` is `[26]`, and Bo's is `[2015]`. She
    gets the peak week again. Only "Waiting since" shows why. Should such a year be rejected?
15. **Someone who comes back loses their wait.** Ann last had a peak week in 2015, and her return from a
    long absence is entered as a `first_day` in March 2027. She counts as a newcomer, and loses the peak
    week to Bo (2025). Should `peak_years` from before joining be rejected, or keep their wait?
16. **A plan for 2027 that starts on Monday 28 December 2026 is 2026's plan.** It rejects last summer's
    `peak_years` of 2026, and reports August 2027's winners under "Peak week in 2026".
