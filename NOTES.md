# Notes

## Open questions
- **Should people have start and end dates?** Here `joined` is only a year. Someone who starts in
  September counts as cover in August, and so does someone who left in July, so a day can be short
  with no warning. To allow for that, raise the minimum on the dates when they aren't there.
- **May a request overlap someone's own leave?** Here it can't be granted in full. Someone who has one
  week, and then asks for the fortnight around it, is refused unless they gave a `shortest`. They could
  instead get the other week, and pay for just that.
- **Where does a newcomer go?** Someone who joins this year ties with last year's winners, and beats
  any of them who has an earlier year on record. They could instead go last.
- **Can a year have two plans?** Here `peak_years` can't have the plan's own year, so a peak week from
  a summer plan can't be held against anyone in that year's Christmas plan.
- **Whose turn does a couple use?** They can't go at both partners' places in the order. They go at
  the later one, so that nobody gets ahead of a colleague by linking to someone who has waited
  longer. The partner who has waited longer gives up their place for that request.
- **Can partners rank a linked request differently, or want different dates?** Here they can't: it's
  one request, with one rank and one list of dates. So two linked requests can't wait for each other.
- **Can one person cover two skills at once?** Here they can: someone at work counts toward every
  skill that they have.
- **Is a fallback better than a shorter break?** Here it is: every choice of dates is tried in full
  before any is cut short.
- **How much leave counts as getting a peak week?** Here one working day does, or else four days
  out of five could be had every year without losing a place in the order.

## Rules that must always hold
1. No leave takes a working day below the cover that it needs for any skill.
2. Nobody is granted more days than their balance, or is charged for the same day twice.
3. People who asked for leave together get the same days, or are all refused.
4. Nobody is granted two requests in one round.
5. Within a round, whoever has waited longest for a peak week chooses first. Someone with an unlinked
   request left gives up their place only for a linked request that's due, or that going on could spoil.
6. Every request gets one answer, and is refused only if none of the dates that it accepts fit.
7. A refusal names the days that blocked it.
8. A request that's decided ahead of a better one never takes a day, or any balance, that the better
   one could need.

## Other rules
- Someone with no `peak_years` and no `joined` has waited longest of all. Someone who joined in 2025
  has waited as if they'd had a peak week in 2024.
- Equal waits go by the peak week before that, and so on back, and then by the order of `people`.
- A plan's year is the one in which its period starts. `peak_years` have to be earlier, and someone
  who joins after that year waits as if they'd joined in it.
- Someone counts as cover from 1 January of the year that they `joined`, and not before.
- Requests of equal rank are taken as they're listed.
- Going on past a linked request is the only way for someone's request to be decided before a better
  one. Whether it could spoil one goes by the dates as they were asked for, even those that can't fit.
- Someone whose place has passed goes next once they can choose, as when a linked request that they
  were waiting for is refused. Several such people go in the round's order.
- Among shorter breaks of equal length, the better choice wins, and then the earlier days. A break may
  be cut short to fit a balance. `shortest` doesn't apply to dates that fit in full.
- If the balance is too small, the days named are the last ones, which it doesn't reach. Days that
  someone already has off don't count against it again.
- Leave is shown from its first working day to its last. The calendar leaves out other days, months
  with no leave, and people with none in that month.
- Names and skills match whatever their case, and whatever spaces are around them.
- A plan is rejected whole if it has an unknown field or person, two people of one name, a request that
  names someone twice, someone who joins after the period or asks for leave before joining, dates with
  no working day, or a minimum that applies to no working day or that those who have joined couldn't
  meet. Holidays outside the period are ignored.
- A minimum whose `weekdays` has a day that isn't in `workdays` is reported before any other mistake in
  a plan that could be read, even if it's 0. The message has the first such minimum and day, as they're
  listed. A holiday isn't such a day.
