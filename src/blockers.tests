import ./plan { Person, Plan, Request }
import ./random_plans { each_kind_of_plan }
import ./rounds
import ./samples { ann, ask, bo, cover, dates, days, nurse, part_timer, promise, report_on, ward }
import ./team { Team }

test "each cause is listed with just the days that it blocks" {
  var roster = Roster(Team(ward([nurse("Ann", balance: 5), nurse("Bo")], 1)))
  roster.book([ann], days(0, 1), is_promise: false)
  roster.book([bo], days(2, 4), is_promise: false)

  expect find(roster, [ann], days(0, 6)) == [
    Blocker { cause: :short_of(0), days: [2, 3] },
    Blocker { cause: :already_away(ann), days: [0] },
    Blocker { cause: :over_balance(ann), days: [5] },
  ]
  expect find(roster, [ann], days(4, 8)).is_empty()
}

test "a couple is blocked by either partner's balance" {
  roster = Roster(Team(ward([nurse("Ann"), nurse("Bo", balance: 0)], 0)))
  expect find(roster, [ann, bo], days(3, 5)) == [Blocker { cause: :over_balance(bo), days: [3, 4] }]
}

test "nobody is blocked on a day when they aren't due in" {
  var roster = Roster(Team(ward([part_timer("Ann", balance: 3), nurse("Bo")], 1)))
  roster.book([ann], days(2, 5), is_promise: false)
  expect find(roster, [ann], days(1, 10)) == [
    Blocker { cause: :already_away(ann), days: [2] },
    Blocker { cause: :over_balance(ann), days: [6, 7] },
  ]
}

test "a balance is blamed for just as many days as it would be overdrawn by" (seed: u64) {
  team = Team(each_kind_of_plan(seed))
  roster = rounds.settle(team).roster
  all_days = List<Day>.filled_by(team.days.size, day => day)
  for id, member in team.members {
    for span in team.requests.flat_map(request => request.choices) {
      days_off =
        all_days.count(day => (span.has(day) and member.due_in[day]) or roster.has_leave(id, day))
      blamed = find(roster, [id], span).filter(blocker => blocker.cause is :over_balance(_))
      expect blamed.sum(blocker => blocker.days.size) == max(days_off - member.balance, 0)
    }
  }
}

test "three linked people are blocked by each skill's cover, and by any one balance" {
  plan = Plan {
    period: dates(2, 13),
    peak_weeks: [dates(2, 6)],
    cover: [cover("nurse", 1), cover("desk", 1)],
    people: [
      Person { name: "Ann", skills: ["nurse", "desk"], balance: 20, peak_years: [2020] },
      Person { ..nurse("Bo", balance: 4), peak_years: [2021] },
      Person { name: "Cy", skills: ["desk"], balance: 20, peak_years: [2022] },
      Person { name: "Di", skills: ["nurse", "desk"], balance: 20, peak_years: [2019] },
    ],
    requests: [
      ask(["Di"], 2, 3),
      Request { ..ask(["Cy", "Ann", "Bo"], 2, 5), fallbacks: [dates(9, 13), dates(10, 13)] },
    ],
  }

  expect report_on(plan) == """
    August 2027
                 mo tu we th fr  mo tu we th fr
                  2  3  4  5  6   9 10 11 12 13
                  *  *  *  *  *
    Ann           .  .  .  .  .   .  #  #  #  #
    Bo            .  .  .  .  .   .  #  #  #  #
    Cy            .  .  .  .  .   .  #  #  #  #
    Di            #  #  .  .  .   .  .  .  .  .
    spare nurse   1  1  2  2  2   2  0  0  0  0
    spare desk    1  1  2  2  2   2  0  0  0  0

    # on leave   . at work   * peak week   spare: how many more could be away

    Round 1
      Di, rank 1: granted 2 Aug to 3 Aug (2 days)
      Cy and Ann and Bo, rank 1: granted a fallback, 10 Aug to 13 Aug (4 days)
        2 Aug to 5 Aug was blocked:
          too little nurse cover on 2 Aug to 3 Aug
          too little desk cover on 2 Aug to 3 Aug
        9 Aug to 13 Aug was blocked:
          Bo has too little balance for 13 Aug

    Name  Waiting since  Days granted  Days left  Peak week in 2027
    Ann   2020                      4         16  no
    Bo    2021                      4          0  no
    Cy    2022                      4         16  no
    Di    2019                      2         18  yes

    """
}

test "a promise skips the days of earlier ones, and is blocked if none is left" {
  plan = Plan {
    period: dates(2, 13),
    peak_weeks: [dates(2, 6)],
    cover: [cover("nurse", 1)],
    people: [
      Person { ..nurse("Ann", balance: 10), peak_years: [2020] },
      Person { ..nurse("Bo"), peak_years: [2026] },
    ],
    requests: [
      promise(["Ann"], 2, 9),
      promise(["Ann"], 9, 13),
      promise(["Ann"], 3, 4),
      ask(["Bo"], 10, 13),
    ],
  }

  expect report_on(plan) == """
    August 2027
                 mo tu we th fr  mo tu we th fr
                  2  3  4  5  6   9 10 11 12 13
                  *  *  *  *  *
    Ann           #  #  #  #  #   #  #  #  #  #
    spare nurse   0  0  0  0  0   0  0  0  0  0

    # on leave   . at work   * peak week   spare: how many more could be away

    Promised
      Ann: granted 2 Aug to 9 Aug (6 days)
      Ann: granted 10 Aug to 13 Aug (4 days)
      Ann: refused
        3 Aug to 4 Aug was blocked:
          Ann is already on leave on 3 Aug to 4 Aug

    Round 1
      Bo, rank 1: refused
        10 Aug to 13 Aug was blocked:
          too little nurse cover on 10 Aug to 13 Aug

    Name  Waiting since  Days granted  Days left  Peak week in 2027
    Ann   2020                     10          0  yes
    Bo    2026                      0         20  no

    """
}

test "a request skips a promised day, but leave from the rounds still blocks it" {
  plan = Plan {
    period: dates(2, 13),
    peak_weeks: [dates(2, 6)],
    cover: [cover("nurse", 1)],
    people: [
      Person { ..nurse("Ann", balance: 10), peak_years: [2020] },
      Person { ..nurse("Bo"), peak_years: [2026] },
    ],
    requests: [
      promise(["Ann"], 4, 4),
      Request { ..ask(["Ann"], 2, 6), shortest: 3 },
      ask(["Ann"], 4, 10, rank: 2),
    ],
  }

  expect report_on(plan) == """
    August 2027
                 mo tu we th fr  mo tu we th fr
                  2  3  4  5  6   9 10 11 12 13
                  *  *  *  *  *
    Ann           #  #  #  #  #   .  .  .  .  .
    spare nurse   0  0  0  0  0   1  1  1  1  1

    # on leave   . at work   * peak week   spare: how many more could be away

    Promised
      Ann: granted 4 Aug (1 day)

    Round 1
      Ann, rank 1: granted 2 Aug to 6 Aug (4 days)

    Round 2
      Ann, rank 2: refused
        5 Aug to 10 Aug was blocked:
          Ann is already on leave on 5 Aug to 6 Aug

    Name  Waiting since  Days granted  Days left  Peak week in 2027
    Ann   2020                      5          5  yes
    Bo    2026                      0         20  no

    """
}

test "the days that a round granted beside a promise block a later request" {
  plan = Plan {
    period: dates(2, 13),
    peak_weeks: [dates(2, 6)],
    cover: [cover("nurse", 1)],
    people: [
      Person { ..nurse("Ann"), peak_years: [2020] },
      Person { ..nurse("Bo"), peak_years: [2026] },
    ],
    requests: [
      promise(["Ann"], 2, 2),
      ask(["Ann"], 2, 6),
      Request { ..ask(["Ann"], 3, 6, rank: 2), fallbacks: [dates(10, 13)] },
    ],
  }

  expect report_on(plan) == """
    August 2027
                 mo tu we th fr  mo tu we th fr
                  2  3  4  5  6   9 10 11 12 13
                  *  *  *  *  *
    Ann           #  #  #  #  #   .  #  #  #  #
    spare nurse   0  0  0  0  0   1  0  0  0  0

    # on leave   . at work   * peak week   spare: how many more could be away

    Promised
      Ann: granted 2 Aug (1 day)

    Round 1
      Ann, rank 1: granted 3 Aug to 6 Aug (4 days)

    Round 2
      Ann, rank 2: granted a fallback, 10 Aug to 13 Aug (4 days)
        3 Aug to 6 Aug was blocked:
          Ann is already on leave on 3 Aug to 6 Aug

    Name  Waiting since  Days granted  Days left  Peak week in 2027
    Ann   2020                      9         11  yes
    Bo    2026                      0         20  no

    """
}
