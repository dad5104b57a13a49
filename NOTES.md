# Notes

## Open questions
- **Should a `first_day` before the year 1000 be rejected, as such a `joined` is?** Here it's accepted.
  `26-03-01` isn't a date, but `0026-03-01` is, and puts someone with no `peak_years` ahead of the rest.

## Rules that must always hold
1. Leave never takes a day below its minimum of people really at work, and never makes a short day
   shorter. Only those who are due in and not on leave are at work.
2. Nobody pays for a day on which they weren't due in, goes beyond their balance, or is charged for the
   same day twice.
3. People who asked for leave together get the same dates, or are all refused.
4. Nobody is granted two requests in one round. Promises come before the rounds, and use no turn.
5. Within a round, whoever has waited longest for a peak week chooses first. Someone with an unlinked
   request left gives up their place only for a linked request that's due, or that going on could spoil.
6. Every request gets one answer, and is refused only if none of the dates that it accepts fit.
7. A refusal names the days that blocked it.
8. A request that's decided ahead of a better one never takes a day, or any balance, that the better
   one could need. Only the days on which its person is due in count, apart from those that they've been
   granted as a promise. A promise is better than any ordinary request, whatever their ranks.
9. Nothing decided in the rounds takes promised leave away.
10. Nobody is refused the days around their promise for overlapping it.
11. A shorter break has at least `shortest` days on which none of its people is `away`.

## Other rules
- Someone with no `peak_years` and no `joined` has waited longest of all. A newcomer waits as if they'd
  had a peak week in the year before joining, so they can tie with last year's winners.
- One day of leave in a peak week counts as getting it. A day on which they aren't due in isn't leave.
- Equal waits go by the peak week before that, and so on back, and then by the order of `people`.
- A plan's year is the one in which its period starts. `peak_years` can't have that year or a later one,
  even in a second plan for the year. Someone who joins after that year waits as if they'd joined in it.
- Someone with `joined` is on the team from 1 January of that year. The year of a `first_day` counts as
  `joined` for their wait.
- A `first_day` in a year after the period's last is rejected. So a plan for August 2027 can list someone
  who starts in December, but not in January.
- A minimum's `dates` guard only working days. One from a Friday to a Saturday is accepted, and only
  guards the Friday, unless `workdays` has Saturday.
- Someone at work counts toward every skill that they have.
- A couple uses the later partner's turn, with one rank and one list of dates.
- A linked grant in a round uses up that round even for a partner who pays no days. It gives that partner
  no peak week.
- A promise's people, `dates` and `rank` are checked like any request's. An empty `fallbacks` is no
  fallback, so a promise may have it.
- A promise that would break the cover or a balance is refused whole under "Promised", and the rest of
  the plan is settled, with exit 0. Of two that clash, the one that's listed first is kept.
- A request that overlaps one's own leave from the rounds can't be granted in full. A day on which they
  aren't due in is no overlap, and nor is a promised day that such leave runs over.
- A full fallback beats a shorter break.
- Requests of equal rank are taken as they're listed.
- Going on past a linked request is the only way for someone's request to be decided before a better
  one. Whether it could spoil one goes by the dates as they were asked for, even those that can't fit.
- Going on may delay a better request. If Ann goes on and Bo's own request is then refused, their week
  waits for round 2, and a colleague can take it meanwhile. A peak week that she gets by going on also
  moves their turn back.
- Someone whose place has passed goes next once they can choose, as when a linked request that they
  were waiting for is refused. Several such people go in the round's order.
- Among shorter breaks of equal length, the better choice wins, and then the earlier days. A break may
  be cut short to fit a balance. `shortest` doesn't apply to dates that fit in full. A day on which
  none of a request's people works doesn't count toward it.
- If the balance is too small, the days named are the last ones, which it doesn't reach. Days that
  someone already has off don't count against it again.
- A request's dates are shown from the first of its days to the last, going by the promises before it.
  Dates with no days left are shown by their promised days. Days that are named as blocked or short join
  into runs over the team's working days, so a part-timer's day off ends a run, as a promised day does.
- The calendar has only working days, and leaves out months with no leave. Someone has a row if they
  have leave in the month, or if they have a `-` and are on the team on one of its columns. The legend
  explains `-` only if a row has one. Short days are listed even in months that aren't shown.
- Names and skills match whatever their case, and whatever spaces are around them.
- A plan is rejected whole if it has an unknown field or person, two people of one name, a request that
  names someone twice, someone who joins in a year after the period, a peak week with no working day,
  or a minimum that applies to no working day or is above the number who have the skill. That number
  includes those who have left or are yet to join. Holidays outside the period are ignored.
- It's also rejected, with the person's name, for `works` that's empty or has a day outside `workdays`,
  for both `joined` and `first_day`, and for a `last_day` before joining. So is a request whose dates or
  fallback have a working day on which one of its people isn't on the team, even one that they wouldn't
  work, or have no day on which any of them is due in, as with just a weekend.
- Whether a request is entered twice goes by the days on which its people are due in, promised or not.
  So with the 2nd promised, requests for 2 to 6 and for 3 to 6 are separate.
- A minimum whose `weekdays` has a day that isn't in `workdays` is reported before any other mistake in
  a plan that could be read, even if it's 0. The message has the first such minimum and day, as they're
  listed. A holiday isn't such a day.
