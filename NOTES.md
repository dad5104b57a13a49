# Notes

## Rules that must always hold
1. Leave never takes a day below its minimum of people really at work, and never makes a short day
   shorter. Only those who are due in and not on leave are at work.
2. Nobody pays for a day on which they weren't due in, goes beyond their balance, or is charged for the
   same day twice.
3. People who asked for leave together get the same dates, or are all refused.
4. Nobody is granted two requests in one round.
5. Within a round, whoever has waited longest for a peak week chooses first. Someone with an unlinked
   request left gives up their place only for a linked request that's due, or that going on could spoil.
6. Every request gets one answer, and is refused only if none of the dates that it accepts fit. A refusal
   names the days that blocked it.
7. Going on past a linked request is the only way for someone's request to be decided before a better
   one. It never takes a day, or any balance, that the better one could need. Only the days on which
   that person is due in count, apart from those that they've been granted as a promise.
8. Promises come before the rounds, whatever their ranks, and use no turn. Nothing decided in the rounds
   takes promised leave away, and nobody is refused the days around their promise for overlapping it.
9. A shorter break has at least `shortest` days on which none of its people is absent (`away`).

## Other rules
These are the ones that neither SPEC.md nor README.md gives.

### Waiting for a peak week
- A plan's year is the one in which its period starts.
- A newcomer waits as if they'd had a peak week in the year before that of their `joined` or `first_day`,
  so they can tie with last year's winners. Someone who joins after the plan's year waits as if they'd
  joined in it.
- One day of leave in a peak week counts as getting it.
- Equal waits go by the peak week before that, and so on back, and then by the order of `people`.

### Turns
- Requests of equal rank are taken as they're listed.
- A linked grant uses up the round even for a partner who pays no days.
- Whether going on could spoil a better request goes by the dates as they were asked for, even those that
  can't fit. It may still delay one. If Ann goes on and Bo's own request is then refused, their week waits
  for round 2, and a peak week that she got by going on moves their turn back.
- Someone whose place has passed goes next once they can choose, as when a linked request that they
  were waiting for is refused. Several such people go in the round's order.

### What fits
- Someone at work counts toward every skill that they have.
- Dates overlap someone's leave from the rounds only on days that they're due in and weren't promised.
- Among shorter breaks of equal length, the better choice wins, and then the earlier days. A break may
  be cut short to fit a balance. `shortest` doesn't apply to dates that fit in full.

### The report
- When the days beyond a balance are named, those that someone already has off don't count against it again.
- A request's dates are shown from the first of its days to the last, going by the promises before it.
  Dates with no days left are shown by their promised days. Days that are named as blocked or short join
  into runs over the team's working days, so a part-timer's day off ends a run, as a promised day does.
- The calendar has only working days, and leaves out months with no leave. Someone has a row if they
  have leave in the month, or if they have a `-` and are on the team on one of its columns. The legend
  explains `-` only if a row has one. Short days are listed even in months that aren't shown.

### Reading a plan
- Names and skills match whatever spaces are around them, and whatever their case. Case matches by
  Unicode's default rules, which don't pair Turkish İ with i.
- Whether a request is entered twice goes by the days on which its people are due in, promised or not.
  So with the 2nd promised, requests for 2 to 6 and for 3 to 6 are separate.
- Besides the mistakes that README.md gives, a plan is rejected whole if it has:
  - an unknown field, two people of one name, or a peak week with no working day.
  - a minimum that applies to no working day, or is above the number who have the skill. That number
    includes those who have left or are yet to join.
  - someone with an empty `works`, with both `joined` and `first_day`, or with the plan's year or a later
    one in `peak_years`, even in a second plan for the year.
  - a request or a promise that names an unknown person, or someone twice. An empty `fallbacks` is no
    fallback, so a promise may have it.
- If a plan can be read, the mistake that's reported before any other is the first minimum whose
  `weekdays` has a day outside `workdays`, with the first such day. That's so even if the minimum is 0,
  and a holiday isn't such a day. A message names the person if it's about their `works`, years, joining
  or leaving, or about dates on which they aren't on the team or due in.
