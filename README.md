# Vacation Request Rounds

This program settles a team's competing vacation requests. It keeps enough people with each skill at
work, and lets whoever has waited longest for a popular week choose first. It prints the calendar, and
names the days that blocked each refusal. You can run it as a command, or use it as a library.

## A first plan
Ann and Bo both want the first week of August, and one of them has to be at work. Ann had a popular
week, or *peak week*, last year, and Bo hasn't had one since 2024. This is their whole plan, which is
in [examples/first.json](examples/first.json):

```json
{
  "period": {"from": "2027-08-02", "to": "2027-08-13"},
  "peak_weeks": [{"from": "2027-08-02", "to": "2027-08-06"}],
  "cover": [{"skill": "nurse", "minimum": 1}],
  "people": [
    {"name": "Ann", "skills": ["nurse"], "balance": 20, "peak_years": [2026]},
    {"name": "Bo", "skills": ["nurse"], "balance": 20, "peak_years": [2024]}
  ],
  "requests": [
    {"who": ["Ann"], "dates": {"from": "2027-08-02", "to": "2027-08-06"},
     "fallbacks": [{"from": "2027-08-09", "to": "2027-08-13"}]},
    {"who": ["Bo"], "dates": {"from": "2027-08-02", "to": "2027-08-06"}}
  ]
}
```

Build the command in this folder, and give it the plan:

```sh
stet build
tmp/main examples/first.json
```

Bo has waited longer, so he gets the week, and Ann gets her fallback:

```text
August 2027
             mo tu we th fr  mo tu we th fr
              2  3  4  5  6   9 10 11 12 13
              *  *  *  *  *
Ann           .  .  .  .  .   #  #  #  #  #
Bo            #  #  #  #  #   .  .  .  .  .
spare nurse   0  0  0  0  0   0  0  0  0  0

# on leave   . at work   * peak week   spare: how many more could be away

Round 1
  Bo, rank 1: granted 2 Aug to 6 Aug (5 days)
  Ann, rank 1: granted a fallback, 9 Aug to 13 Aug (5 days)
    2 Aug to 6 Aug was blocked:
      too little nurse cover on 2 Aug to 6 Aug

Name  Waiting since  Days granted  Days left  Peak week in 2027
Ann   2026                      5         15  no
Bo    2024                      5         15  yes
```

The report ends by saying who got a peak week. Add the year to their `peak_years` in next year's plan.
[examples/clinic.json](examples/clinic.json) is a larger plan, with a couple, a shorter break and
refusals, and [examples/clinic.txt](examples/clinic.txt) is its report.

## How a round works
The program goes round the team, granting each person at most one request, until every request is decided.

1. Each round puts people in order, by how long ago their last peak week was. One that this plan has
   already granted counts too.
2. At their turn, a person's best remaining request is decided. They get the first of its *choices* that
   fits, and those are its dates and then its fallbacks. A choice doesn't fit if it would leave too few
   people at work, cost more than their balance, or overlap leave that they got in the rounds.
3. If no choice fits and the request has a `shortest`, they get the longest unbroken part of any choice
   that does fit, so long as it's that long.
4. If the request is refused, their next one is tried. Once one is granted, their round is over.

Couples and promised leave add to these rules, and have their own sections below.

## Advice for your own plan
- Give everyone `joined`, `first_day` or `peak_years`. Someone with none of them chooses first.
- Enter a long absence as `away`. Giving someone a new `first_day` restarts their wait.
- When leave becomes a promise, remove any `away` that stood for it, or those days are free.
- Read the report's "Promised" section, since a plan with a refused promise still exits with 0.
- Check the years in your dates. A holiday or an `away` outside the period is ignored.

## Writing a plan
A plan is a JSON file. A run of dates is written `{"from": "2027-08-02", "to": "2027-08-13"}`, and
includes both ends. You can leave out the fields that are marked with a `?`.

| The plan's field | Meaning |
|-|-|
| `period` | These are the dates that are being planned. Requests and peak weeks have to be within them. |
| `workdays?`, `holidays?` | The team works `["mon", "tue", "wed", "thu", "fri"]` unless you list other days, and not on the dates in `holidays`. Only working days need cover or cost leave. |
| `peak_weeks?` | These are the popular runs of dates. |
| `cover?` | Each entry has a `skill`, and the `minimum` who have to be at work. `dates?` and `weekdays?` narrow it to some working days, and each of the `weekdays` has to be in `workdays`. Where several apply, the highest counts. |
| `people`, `requests?` | The next two tables describe these lists. |

| A person's field | Meaning |
|-|-|
| `name`, `skills?` | Requests and `cover` refer to these. |
| `balance` | This is how many whole days of leave they can take. |
| `peak_years?` | These are the earlier years in which they got a peak week. None can be below 1000. |
| `works?` | These are the weekdays that they work, which have to be in `workdays`. By default they work all of those. |
| `first_day?`, `last_day?` | They're on the team from one to the other, both included. Either may be outside the period, but they can't join in a year after it, or leave before joining. A `first_day` is taken as written, even before the year 1000, so a slip such as `0026-03-01` can put someone first. |
| `joined?` | This gives just the year that they joined, in place of `first_day`, and can't be below 1000. They're on the team from 1 January. |
| `away?` | These runs of dates are known *absences*, which aren't leave and cost no balance. They may overlap, or go outside the period. |

| A request's field | Meaning |
|-|-|
| `who` | This lists the people that it's for. Several names make it a linked request. |
| `dates`, `fallbacks?` | These are the dates that they want, and then others that would do, best first. |
| `rank?` | Each person's lowest number is decided first. The default is 1, which is the best. |
| `shortest?` | They'd accept a shorter break of at least this many of the request's days. |
| `promised?` | This is `true` for leave that's already promised. Such a request can't have a fallback or a `shortest`. |

Someone is *due in* on a working day that's one of their `works`, while they're on the team and aren't
absent. Only then do they count as cover, and only such a day is leave: it alone costs balance or counts
as a peak week. A request's days are those on which at least one of its people is due in, and it skips
other days as it does weekends. Each choice needs at least one such day. All of its people have to be on
the team on each of its working days, even one that they wouldn't work.

A plan that breaks any of these rules is rejected whole, with a message.

### Linked requests
Linked people get the same dates or are all refused, and each pays for their own days.

A linked request is *due* while it's the best remaining request of all its people, and none of them has
had a grant in the round. They then wait for it. It's decided at the turn of the last of them, and is
that round's grant for each.

Someone whose best request is linked and isn't due keeps their place, and *goes on* to their best
unlinked one, unless that could spoil a better linked request of theirs that's undecided. It could if
any of their choices share a day, or if the balance can't pay for its longest choice plus the longest
of each of those, counting only that person's days due in that aren't promised. Then they wait, and
don't skip to a later request.

A shorter break needs at least `shortest` days on which none of its people is absent, whether or not
they work that weekday. A part-timer's ordinary day off still counts, if a partner needs it.

### Promises
Promises are booked before round 1, as they're listed, whatever their ranks and their people's waits.
They use nobody's turn, and the report lists them under "Promised". **A promise can still be refused
there,** with the days that blocked it, if it would break the cover or go beyond a balance. It then holds
no days, and the rest of the plan is settled. So of two that clash, the first is kept.

Once a promise is granted, later promises and requests treat its days, for its people, like days on which
they aren't due in. So those days don't block or split a request, or cost that person again, and they're
only among its days if a partner needs them. If Ann is promised the 4th and asks for 2 to 6, she's
"granted 2 Aug to 6 Aug (4 days)". They're still leave in the calendar, the summary and the wait for a
peak week. A promise or a fallback that has no days left is blocked as "already on leave".

### Leave that's entered twice
A plan that has the same leave twice is rejected, with the names of the request's people. That's when:
- two requests, promised or not, have the same people, in any order, and their `dates` have the same
  days, whatever their ranks and fallbacks; or
- an ordinary request's `dates` are already promised in full, so that each of its people's days due in
  is in some promise of theirs, even one that would be refused.

**Other repeats count as separate requests,** and each can be granted and paid for. So if two differ by a
day, or by a person, the second may still get its fallback.

## Reading the report
The report begins with any days that are short of cover before any leave. Such a day blocks just the
requests that would take off someone who has the skill and is due in. In the calendar, `-` means not due
in, and spare can be negative. If any of a grant's people pays for fewer than all its days, each is
listed, as in "(8 days: Ann 4, Bo 8)".

With no file, the command reads the plan from standard input. It exits with 0 once the plan is settled,
even with refusals. It exits with 1 for a mistake in the plan, 2 for a wrong option or a file that can't
be read, and 3 if output is lost. If a pipe's reader goes away, as `head` does, it ends with 141.

[NOTES.md](NOTES.md) has the finer points of the rules and the report.

## The library
The library does no input or output, and [vacation_rounds.stet](vacation_rounds.stet) lists what it
offers. Add it to another project with `stet add THIS_FOLDER team/vacation_rounds`, and then write:

```stet
import team/vacation_rounds { Plan, Team }

pub fn settle_json(text: Str) -> Text {
  team = Team(Plan.parse(text))  // A Plan can also be built as a record. Team checks it.
  settlement = vacation_rounds.settle(team)  // This has the `decisions`, and the leave in `roster`.
  vacation_rounds.report(settlement)
}
```

To make a promise, set `promised: true` in a `Request`. Promises come first in `decisions`, where
`decision.request.promised` tells them from a round's, and their `round` is 0. As with any decision,
`answer.leave` is none if it was refused.

The spans in a settlement are dates, and can have days that a request skips, even at their ends.
`answer.days` lists the days of a grant, and `answer.costs` has what each of its people pays.
`team.days_of(party, span)` and `team.cost(member, span)` take no account of promises, so they count too
much if a span runs over one.

`roster.is_away(member, day)` says whether someone is on leave, and the cause `already_away` means that
they already are. Neither is about the plan's `away`, whose absences are in `member.absent`.

## What's proved, and what's tested
Stet's compiler checks a proved rule for every possible plan, while a test tries only some plans. To run
the proofs, use `stet prove --thorough`, and to run the tests, use `stet test --thorough --scripts`.

These rules are proved of every plan that's accepted. The claims are in src/team.stet and src/team/.
- The rounds work from the plan's own working days, peak weeks, balances, skills, daily minimums,
  absences and requests. Each person's wait comes from their `peak_years` and the year that they joined.
  Neither `peak_years` nor `joined` has a year below 1000.
- Each person is due in on just the days that their `works`, joining, `last_day` and `away` give.
  Nobody works outside `workdays`, or leaves before joining.
- A request's people are on the team on every working day of its choices. Each choice has a day on
  which one of them is due in.
- A promise has no fallback and no `shortest`.
- No leave is entered twice, in either of the two ways above.
- No minimum is dropped because its `weekdays` names a day that the team doesn't work. Holidays are
  never guarded, nor are days off that fall within a minimum's `dates`.

These are proved of the leave in every settlement, in src/roster.stet, src/rounds.stet and src/proofs/.
- Leave never takes a working day below its minimum for any skill, counting only those who are due in
  and not on leave. If a day was short before any leave, nobody with that skill has leave on it.
- Each person pays once for each granted day on which they're due in, and for no other day. That's
  never more than their balance. Two of their grants only share such a day if it was promised.
- Everyone has exactly the dates that their requests were granted, so linked people get the same dates
  or none.
- Every request is decided exactly once, and gets its first choice that *fits*: one that keeps the
  cover, is within its people's balances, doesn't overlap their leave from the rounds, and has a day left
  after their promises. Failing that, it gets the longest break that it accepts and that fits. It's refused
  only if there's neither, and then none of its choices fits the finished calendar either.
- A shorter break has at least `shortest` days on which none of its people is absent.
- If a choice has a day left, a day that someone was granted as a promise never blocks it on their
  account. That day can still be blocked for a partner who needs it.
- For each choice that's passed over, just the blocked days are named, with every cause. If a balance
  is too small, those are the last days, which it doesn't reach.
- Promises are decided before round 1, as they're listed. One that fits beside the promises before it
  is granted, and its people have all of its days off in the end, whatever the rounds decide. One that
  doesn't fit is refused whole, and the rounds may give its days to someone else.

These are proved of the order in the rounds, in src/rounds.stet, src/fairness.stet and src/proofs/.
- Nobody is granted two requests in one round, and a promise uses no turn.
- Each person's requests are decided in order of rank, except by going on past a linked request.
- Going on never takes a day that the person's better requests ask for, or the balance that they need.
  Promised days don't count, since those requests skip them. It can put one off to a later round, though,
  and a colleague may take its days meanwhile.
- Of those who can choose, whoever has waited the most years for a peak week goes first. Linked people
  go by the shortest of their waits. A peak week from a promise or an earlier round counts as this year's.
- So someone with an unlinked request left never has their turn after a colleague who has waited fewer
  years, unless they're waiting for a better linked request of their own.
- No round ends while someone can still choose, and the rounds can't go on forever.

The proofs begin at the `Plan` record and end at the `Settlement`, so they don't cover reading the JSON
or printing the report. They trust Stet's libraries for dates and for matching names, and they don't
rule out a panic: indexes and sums are checked as the program runs.

The following are only tested, against a separate, plain model on random plans. Half of those plans run
over New Year, and they come with and without part-timers, starters, leavers, absences and promises.
- A valid plan is accepted, and settled without a panic.
- A near repeat is accepted, and the right people are named for a real one.
- A blocked choice has the right `days`, from which its dates are printed.
- Ties are broken as NOTES.md says, between equal waits, equal ranks, and breaks of equal length.
- The printed report is right. Its short days, answers, costs and blocked days, every cell of its calendar
  and its summary are read back and compared with the model.

The rest is only tested on examples. That includes reading the JSON, rejecting a plan that has any other
mistake, which mistake is reported first, the report's layout, the exit codes, and using the library from
another project.

## Speed
A year for 1,000 people with 5,000 requests takes about half a second if each has two of 20 skills, and
8 to 15 seconds if each has all 20. The time grows with the square of the team's size.
