# Notes

## Open questions
- **Whose turn does a couple use?** They can't go at both partners' places in the order. They go at
  the later one, so that nobody gets ahead of a colleague by linking to someone who has waited
  longer. The partner who has waited longer gives up their place for that request.
- **Can one person cover two skills at once?** Here they can: someone at work counts toward every
  skill that they have.
- **Is a fallback better than a shorter break?** Here it is: every choice of dates is tried in full
  before any is cut short.
- **How much leave counts as getting a peak week?** Here one working day does, or else four days
  out of five could be had every year without losing a place in the order.

## Rules that must always hold
1. No leave takes a working day below the cover that it needs for any skill.
2. Nobody is granted more days than their balance, or is charged for the same day twice.
3. People who asked for leave together get the same days, or are all refused.
4. Nobody is granted two requests in one round.
5. Within a round, whoever has waited longest for a peak week chooses first.
6. Every request gets one answer, and is refused only if none of the dates that it accepts fit.
7. A refusal names the days that blocked it.
