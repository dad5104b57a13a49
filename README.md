# Vacation Request Rounds

A library that settles a team's competing vacation requests, and a small command that drives it. It
grants each person one request in a round, keeps every skill covered, and lets whoever has waited
longest for a peak week choose first. It prints the calendar, and the days that blocked each refusal.

    stet build
    tmp/main examples/clinic.json

That prints [examples/clinic.txt](examples/clinic.txt), which has lines like these:

      Ed, rank 1: refused
        2 Aug to 13 Aug was blocked:
          too little reception cover on 9 Aug to 13 Aug

With no file, it reads standard input. It exits with 0 once the plan is settled, even with refusals,
1 for a mistake in the plan, 2 for a wrong option or a file that can't be read, and 3 if output is lost.
If a pipe's reader goes away, as `head` does, it ends with 141.

## The plan
A plan is JSON, as in [examples/clinic.json](examples/clinic.json). A run of dates is written
`{"from": "2027-08-02", "to": "2027-08-13"}`, and includes both ends. Fields with a `?` can be left out.

| Field | Meaning |
|-|-|
| `period` | The dates that are being planned. Requests and peak weeks have to be within it. |
| `workdays?`, `holidays?` | The team works `["mon", "tue", "wed", "thu", "fri"]` unless you list other days, and not on the dates in `holidays`. Only working days need cover or cost leave. |
| `peak_weeks?` | The popular runs of dates. |
| `cover?` | Each has a `skill`, and the `minimum` who have to be at work. `dates?` and `weekdays?` narrow it to some days, and a plan is rejected unless each of the `weekdays` is in `workdays`. Where several apply, the highest counts. |
| `people` | Each has a `name`, a `balance` in whole days, `skills?`, and the earlier `peak_years?` in which they got a peak week. A plan is rejected if one of those, or `joined`, is below 1000. The table below has the fields that say when they're at work. |
| `requests?` | Each has `who` it's for, its `dates`, a `rank?` (1 is best, and the default), `fallbacks?` in order, and the `shortest?` break that would do, in the request's days. Several names in `who` make it a linked request. `promised?` is `true` for leave that's already promised, and a plan is rejected if such a request has a fallback or a `shortest`. |

| A person's field | Meaning |
|-|-|
| `works?` | The weekdays that they work, which have to be in `workdays`. By default it's all of those. |
| `first_day?`, `last_day?` | They're on the team from one to the other, both included. Either may be outside the period, but they can't join in a year after it. A `first_day` is taken as written, even before the year 1000. |
| `joined?` | Just the year that they joined, in place of `first_day`. They count from 1 January. |
| `away?` | Runs of dates for known absences, which cost no balance. They may overlap, or go outside the period. |

Someone is *due in* on a working day that's one of their `works`, while they're on the team, and not
`away`. Only then do they count as cover, and only such a day is leave: it alone costs balance or counts
as a peak week. A request's days are those on which at least one of its people is due in, and it skips
other days as it does weekends. Linked people get the same dates, and each pays for their own days.

A plan that has the same leave twice is rejected, with the names of the request's people. That's when:
- two requests, promised or not, have the same people, in any order, and their `dates` have the same
  days, whatever their ranks and fallbacks; or
- an ordinary request's `dates` are already promised in full, so that each of its people's days due in
  is in some promise of theirs, even one that would be refused.

**Other repeats count as separate requests,** and each can be granted and paid for. So if two differ by a
day, or by a person, the second may still get its fallback.

## How it's settled
Promises are booked first, as they're listed, whatever their ranks and their people's waits. They use
nobody's turn, and the report lists them under "Promised". **A promise can still be refused there,** with
the days that blocked it, if it would break the cover or go beyond a balance. It then holds no days.

Once a promise is granted, later promises and requests treat its days, for its people, like days on which
they aren't due in. So those days don't block or split a request, or cost that person again, and they're
only among its days if a partner needs them. If Ann is promised the 4th and asks for 2 to 6, she's
"granted 2 Aug to 6 Aug (4 days)". They're still leave in the calendar, the summary and the wait for a
peak week. A promise or a fallback that has no days left is blocked as "already on leave".

The other requests then go in rounds:

1. Each round puts people in order, by how long ago their last peak week was. One that was granted
   as a promise, or in an earlier round, counts.
2. At their turn, a person gets their best remaining request's dates, or else its first fallback that
   fits. Failing those, if it has a `shortest`, they get the longest unbroken part of any of them.
   At least `shortest` of its days must have none of its people `away`, whether or not they work that
   weekday. A part-timer's ordinary day off still counts, if a partner needs it.
3. If it's refused, they go on to their next request. Once one is granted, their round is over.
4. A linked request is *due* while it's the best remaining request of all its people, and none of them
   has had a grant in the round. They then wait for it. It goes at the turn of the last of them, and is
   that round's grant for each.
5. Someone whose best request is linked and isn't due keeps their place, and goes on to their best
   unlinked one, unless that could spoil a better linked request of theirs that's undecided. It could if
   any of their choices share a day, or if the balance can't pay for its longest choice plus the longest
   of each of those, counting only that person's days due in that aren't promised. Then they wait, and
   don't skip to a later request.

The report begins with any days that are short before any leave. Such a day blocks just the requests
that would take off someone who has the skill and is due in. In the calendar, `-` means not due in, and
spare can be negative. If any of a grant's people pays for fewer than all its days, each is listed, as in
"(8 days: Ann 4, Bo 8)".

The report ends by saying who got a peak week. Add the year to their `peak_years` in next year's plan.
[NOTES.md](NOTES.md) has the finer points.

## The library
The library does no input or output, and [vacation_rounds.stet](vacation_rounds.stet) lists what it
offers. Add it to another project with `stet add THIS_FOLDER team/vacation_rounds`, and then write:

```stet
import team/vacation_rounds { Plan, Team }

pub fn settle_json(text: Str) -> Text {
  team = Team(Plan.parse(text))  // A Plan can also be built as a record. Team checks it.
  settlement = vacation_rounds.settle(team)  // This has the `decisions`, and the leave in `roster`.
  vacation_rounds.report(settlement)
}
```

To make a promise, set `promised: true` in a `Request`. Promises come first in `decisions`, where
`decision.request.promised` tells them from a round's, and their `round` is 0. As with any decision,
`answer.leave` is none if it was refused.

The spans in a settlement are dates, and can have days that a request skips, even at their ends.
`answer.days` lists the days of a grant, `answer.costs` has what each of its people pays, and
`roster.is_away(member, day)` says whether someone is on leave. `team.days_of(party, span)` and
`team.cost(member, span)` take no account of promises, so they count too much if a span runs over one.

## What's proved, and what's tested
Proved of every plan that's accepted (src/team.stet, src/team_specs.stet and src/team_repeats.stet):
- The rounds work from the plan's own working days, peak weeks, balances, skills, daily minimums,
  absences and requests. Each person's wait comes from their `peak_years` and the year that they joined.
  Neither `peak_years` nor `joined` has a year below 1000.
- Each person is due in on just the days that their `works`, joining, `last_day` and `away` give.
  Nobody works outside `workdays`, or leaves before joining.
- A request's people are on the team on every working day of its *choices*, which are its dates and
  its fallbacks. Each choice has a day on which one of them is due in.
- A promise has no fallback and no `shortest`.
- No leave is entered twice, in either of the two ways above.
- No minimum is dropped because its `weekdays` names a day that the team doesn't work. Holidays are
  never guarded, nor are days off that fall within a minimum's `dates`.

Proved of the leave in every settlement (src/roster.stet and src/rounds.stet):
- Leave never takes a working day below its minimum for any skill, counting only those who are due in
  and not on leave. If a day was short before any leave, nobody with that skill has leave on it.
- Each person pays once for each granted day on which they're due in, and for no other day. That's
  never more than their balance. Two of their grants only share such a day if it was promised.
- Everyone has exactly the dates that their requests were granted, so linked people get the same dates
  or none.
- Every request is decided exactly once, and gets its first choice that *fits*: one that keeps the
  cover, is within its people's balances, doesn't overlap their leave from the rounds, and has a day left
  after their promises. Failing that, it gets the longest break that it accepts and that fits. It's refused
  only if there's neither, and then none of its choices fits the finished calendar either.
- A shorter break has at least `shortest` days on which none of its people is `away`.
- If a choice has a day left, a day that someone was granted as a promise never blocks it on their
  account. That day can still be blocked for a partner who needs it.
- For each choice that's passed over, just the blocked days are named, with every cause. If a balance
  is too small, those are the last days, which it doesn't reach.
- Promises are decided before round 1, as they're listed. One that fits beside the promises before it
  is granted, and its people have all of its days off in the end, whatever the rounds decide. One that
  doesn't fit is refused whole, and the rounds may give its days to someone else.

Proved of the order in the rounds (src/rounds.stet and src/fairness.stet):
- Nobody is granted two requests in one round, and a promise uses no turn.
- Each person's requests are decided in order of rank, except by going on, as in step 5 above.
- Going on never takes a day that the person's better requests ask for, or the balance that they need.
  Promised days don't count, since those requests skip them. It can put one off to a later round, though,
  and a colleague may take its days meanwhile.
- Of those who can choose, whoever has waited the most years for a peak week goes first. Linked people
  go by the shortest of their waits. A peak week from a promise or an earlier round counts as this year's.
- So someone with an unlinked request left never has their turn after a colleague who has waited fewer
  years, unless they're waiting for a better linked request of their own, as in steps 4 and 5.
- No round ends while someone can still choose, and the rounds can't go on forever.

The proofs begin at the `Plan` record and end at the `Settlement`, so they don't cover reading the JSON
or printing the report. They trust Stet's libraries for dates and for matching names, and they don't
rule out a panic: indexes and sums are checked as the program runs.

Only tested, against a separate, plain model on random plans, half of which run over New Year, with
and without part-timers, starters, leavers, absences and promises:
- That a valid plan is accepted, and settled without a panic.
- That a near repeat is accepted, and that the right people are named for a real one.
- The `days` of a blocked choice, from which its dates are printed.
- How ties are broken: between equal waits, between equal ranks, and between breaks of equal length.
- The printed report. Its short days, answers, costs and blocked days, every cell of its calendar and
  its summary are read back and compared with the model.

Only tested on examples: reading the JSON, rejecting a plan that has any other mistake, the report's
layout, the exit codes, and using the library from another project.

A year for 1,000 people with 5,000 requests takes about half a second if each has two of 20 skills, and
about 8 seconds if each has all 20. The time grows with the square of the team's size.
