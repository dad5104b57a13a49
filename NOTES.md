# Notes

## Open questions
- **May going on delay a better request?** Here it may. It never takes that request's days itself. But
  if Ann goes on and Bo's own request is then refused, their week waits for round 2 where it would have
  been decided in round 1, and a colleague can take it meanwhile. A peak week that she gets by going on
  also moves their turn back.
- **Should a minimum's `dates` be checked as its `weekdays` are?** Here they aren't. A minimum from a
  Friday to a Saturday only guards the Friday, unless `workdays` has Saturday. Rejecting it would also
  reject every minimum that runs over a weekend.

## Rules that must always hold
1. No leave takes a working day below the cover that it needs for any skill.
2. Nobody is granted more days than their balance, or is charged for the same day twice.
3. People who asked for leave together get the same days, or are all refused.
4. Nobody is granted two requests in one round.
5. Within a round, whoever has waited longest for a peak week chooses first. Someone with an unlinked
   request left gives up their place only for a linked request that's due, or that going on could spoil.
6. Every request gets one answer, and is refused only if none of the dates that it accepts fit.
7. A refusal names the days that blocked it.
8. A request that's decided ahead of a better one never takes a day, or any balance, that the better
   one could need.

## Other rules
- Someone with no `peak_years` and no `joined` has waited longest of all. A newcomer waits as if they'd
  had a peak week in the year before joining, so they can tie with last year's winners.
- One working day of a peak week counts as getting it.
- Equal waits go by the peak week before that, and so on back, and then by the order of `people`.
- A plan's year is the one in which its period starts. `peak_years` can't have that year or a later one,
  even in a second plan for the year. Someone who joins after that year waits as if they'd joined in it.
- `joined` is only a year, and there's no leaving date. Someone counts as cover from 1 January of that
  year, and not before.
- Someone at work counts toward every skill that they have.
- A couple uses the later partner's turn, with one rank and one list of dates.
- A request that overlaps one's own leave can't be granted in full.
- A full fallback beats a shorter break.
- Requests of equal rank are taken as they're listed.
- Going on past a linked request is the only way for someone's request to be decided before a better
  one. Whether it could spoil one goes by the dates as they were asked for, even those that can't fit.
- Someone whose place has passed goes next once they can choose, as when a linked request that they
  were waiting for is refused. Several such people go in the round's order.
- Among shorter breaks of equal length, the better choice wins, and then the earlier days. A break may
  be cut short to fit a balance. `shortest` doesn't apply to dates that fit in full.
- If the balance is too small, the days named are the last ones, which it doesn't reach. Days that
  someone already has off don't count against it again.
- Leave is shown from its first working day to its last. The calendar leaves out other days, months
  with no leave, and people with none in that month.
- Names and skills match whatever their case, and whatever spaces are around them.
- A plan is rejected whole if it has an unknown field or person, two people of one name, a request that
  names someone twice, someone who joins after the period or asks for leave before joining, dates with
  no working day, or a minimum that applies to no working day or that those who have joined couldn't
  meet. Holidays outside the period are ignored.
- A minimum whose `weekdays` has a day that isn't in `workdays` is reported before any other mistake in
  a plan that could be read, even if it's 0. The message has the first such minimum and day, as they're
  listed. A holiday isn't such a day.
