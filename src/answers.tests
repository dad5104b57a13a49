import ./plan { Person, Plan, Request }
import ./samples {
  ann, ask, bo, cover, dates, days, fits, nurse, part_timer, promise, report_on, ward,
}
import ./team { Team }

// Ann and Bo can't both be on leave, and Bo already has these days.
fn with_bo_on_leave(spans: List<Span>) -> Roster {
  var roster = Roster(Team(ward([nurse("Ann", balance: 8), nurse("Bo")], 1)))
  for span in spans {
    // Tests don't check the `proved require` of `book`, so they could build a roster that can't be.
    if not fits(roster, [bo], span) { panic("Bo's leave has to fit") }
    roster.book([bo], span, is_promise: false)
  }

  roster
}

fn ann_asks(choices: List<Span>) -> TeamRequest { TeamRequest { party: [ann], rank: 1, choices } }

test "the first choice that fits is granted" {
  request = ann_asks([days(0, 5), days(5, 10), days(10, 15)])
  expect answer(with_bo_on_leave([]), request)
    == Answer { leave: days(0, 5), days: [0, 1, 2, 3, 4], costs: [5], blocked: [] }

  second = answer(with_bo_on_leave([days(4, 5)]), request)
  expect second.leave == days(5, 10)
  expect second.blocked.map(blocked => blocked.span) == [days(0, 5)]
}

test "a refusal says what blocked each choice" {
  refusal = answer(with_bo_on_leave([days(3, 5)]), ann_asks([days(0, 5), days(5, 15)]))
  expect refusal.leave is none
  expect refusal.blocked == [
    BlockedChoice {
      span: days(0, 5),
      days: [0, 1, 2, 3, 4],
      blockers: [Blocker { cause: :short_of(0), days: [3, 4] }],
    },
    BlockedChoice {
      span: days(5, 15),
      days: [5, 6, 7, 8, 9, 10, 11, 12, 13, 14],
      blockers: [Blocker { cause: :over_balance(ann), days: [13, 14] }],
    },
  ]
}

fn ann_gets(bos_leave: List<Span>, choices: List<Span>, shortest: Positive) -> Span? {
  answer(with_bo_on_leave(bos_leave), TeamRequest { ..ann_asks(choices), shortest }).leave
}

test "a fallback in full is better than a shorter break" {
  expect ann_gets([days(4, 5)], [days(0, 5), days(5, 8)], 2) == days(5, 8)
}

test "a shorter break is the longest that fits in any choice" {
  expect ann_gets([days(1, 2)], [days(0, 5)], 1) == days(2, 5)
  expect ann_gets([days(3, 6)], [days(0, 5), days(5, 10)], 1) == days(6, 10)
}

test "among equal breaks, the better choice wins, and then the earlier days" {
  expect ann_gets([days(4, 6)], [days(5, 10), days(0, 5)], 1) == days(6, 10)
  expect ann_gets([days(2, 3)], [days(0, 5)], 1) == days(0, 2)
}

test "a break is never shorter than was accepted" {
  expect ann_gets([days(3, 5)], [days(0, 5)], 3) == days(0, 3)
  expect ann_gets([days(3, 5)], [days(0, 5)], 4) is none
}

test "a break is cut to fit the balance" {
  expect ann_gets([], [days(0, 15)], 5) == days(0, 8)
  expect ann_gets([], [days(0, 15)], 9) is none
}

test "days that a request skips don't break it, or count toward its length" {
  roster = Roster(Team(ward([part_timer("Ann", balance: 4), nurse("Bo")], 1)))
  request = ann_asks([days(1, 15)])
  expect answer(roster, TeamRequest { ..request, shortest: 4 }).leave == days(1, 7)
  expect answer(roster, TeamRequest { ..request, shortest: 5 }).leave is none
}

test "a shorter break skips the days on which its person isn't due in" {
  plan = Plan {
    period: dates(2, 20),
    cover: [cover("nurse", 1)],
    people: [
      Person { ..nurse("Bo", balance: 10), peak_years: [2020] },
      Person { ..part_timer("Ann", balance: 10), peak_years: [2025] },
    ],
    requests: [
      ask(["Bo"], 9, 10),
      Request { ..ask(["Ann"], 5, 13), shortest: 2 },
      Request { ..ask(["Ann"], 5, 20, rank: 2), shortest: 4 },
    ],
  }

  expect report_on(plan) == """
    August 2027
                 mo tu we th fr  mo tu we th fr  mo tu we th fr
                  2  3  4  5  6   9 10 11 12 13  16 17 18 19 20
    Bo            .  .  .  .  .   #  #  .  .  .   .  .  .  .  .
    Ann           .  .  .  -  -   .  .  #  -  -   #  #  #  -  -
    spare nurse   1  1  1  0  0   0  0  0  0  0   0  0  0  0  0

    # on leave   . at work   - not due in   * peak week   spare: how many more could be away

    Round 1
      Bo, rank 1: granted 9 Aug to 10 Aug (2 days)
      Ann, rank 1: refused, and no break of 2 days fits either
        9 Aug to 11 Aug was blocked:
          too little nurse cover on 9 Aug to 10 Aug
      Ann, rank 2: granted a shorter break, 11 Aug to 18 Aug (4 days)
        9 Aug to 18 Aug was blocked:
          too little nurse cover on 9 Aug to 10 Aug

    Name  Waiting since  Days granted  Days left  Peak week in 2027
    Bo    2020                      2          8  no
    Ann   2025                      4          6  no

    """
}

test "a couple's break is the longest that each can pay for, wherever it starts" {
  roster = Roster(Team(ward([part_timer("Ann", balance: each(0, 1)), nurse("Bo")], 0)))
  request = TeamRequest { party: [ann, bo], rank: 1, choices: [days(0, 10)], shortest: 1 }
  expect answer(roster, request).leave == days(3 - roster.days_left(ann), 5)
}

test "linked people get the same dates, and each pays for their own days" {
  plan = Plan {
    period: dates(2, 20),
    people: [part_timer("Ann", balance: 4), nurse("Bo", balance: 15)],
    requests: [
      Request { ..ask(["Ann", "Bo"], 2, 13), shortest: 5 },
      ask(["Ann", "Bo"], 19, 20, rank: 2),
    ],
  }

  expect report_on(plan) == """
    August 2027
         mo tu we th fr  mo tu we th fr  mo tu we th fr
          2  3  4  5  6   9 10 11 12 13  16 17 18 19 20
    Ann   .  .  #  -  -   #  #  #  -  -   .  .  .  -  -
    Bo    .  .  #  #  #   #  #  #  #  #   .  .  .  #  #

    # on leave   . at work   - not due in   * peak week   spare: how many more could be away

    Round 1
      Ann and Bo, rank 1: granted a shorter break, 4 Aug to 13 Aug (8 days: Ann 4, Bo 8)
        2 Aug to 13 Aug was blocked:
          Ann has too little balance for 10 Aug to 11 Aug

    Round 2
      Ann and Bo, rank 2: granted 19 Aug to 20 Aug (2 days: Ann 0, Bo 2)

    Name  Waiting since  Days granted  Days left  Peak week in 2027
    Ann   the start                 4          0  no
    Bo    the start                10          5  no

    """
}

// They ask for two weeks, and Bo can only pay for one.
fn couple_gets(partner: Person, shortest: Positive) -> Span? {
  roster = Roster(Team(ward([partner, nurse("Bo", balance: 5)], 0)))
  answer(roster, TeamRequest { party: [ann, bo], rank: 1, choices: [days(0, 10)], shortest }).leave
}

test "a part-timer's day off is a day together, unless they're absent on it" {
  expect couple_gets(part_timer("Ann"), 5) == days(0, 5)

  absent_on_fridays = Person { ..part_timer("Ann"), away: [dates(6, 6), dates(13, 13)] }
  expect couple_gets(absent_on_fridays, 5) is none
  expect couple_gets(absent_on_fridays, 4) == days(0, 5)
}

test "of equal breaks with enough days together, the earliest wins, not the one with the most" {
  shortest = each(1, 2, 3, 4, 5)
  expect couple_gets(Person { ..nurse("Ann"), away: [dates(2, 6)] }, shortest)
    == days(shortest, shortest + 5)
}

test "a couple is refused a shorter break that falls in one partner's absence" {
  plan = Plan {
    period: dates(2, 13),
    peak_weeks: [dates(2, 6)],
    cover: [cover("nurse", 1)],
    people: [
      Person { ..nurse("Ann"), peak_years: [2020], away: [dates(2, 6)] },
      Person { name: "Bo", balance: 20, peak_years: [2021] },
      Person { ..nurse("Cy"), peak_years: [2026] },
    ],
    requests: [promise(["Cy"], 9, 13), Request { ..ask(["Ann", "Bo"], 2, 13), shortest: 5 }],
  }

  expect report_on(plan) == """
    August 2027
                 mo tu we th fr  mo tu we th fr
                  2  3  4  5  6   9 10 11 12 13
                  *  *  *  *  *
    Ann           -  -  -  -  -   .  .  .  .  .
    Cy            .  .  .  .  .   #  #  #  #  #
    spare nurse   0  0  0  0  0   0  0  0  0  0

    # on leave   . at work   - not due in   * peak week   spare: how many more could be away

    Promised
      Cy: granted 9 Aug to 13 Aug (5 days)

    Round 1
      Ann and Bo, rank 1: refused, and no break of 5 days fits either
        2 Aug to 13 Aug was blocked:
          too little nurse cover on 9 Aug to 13 Aug

    Name  Waiting since  Days granted  Days left  Peak week in 2027
    Ann   2020                      0         20  no
    Bo    2021                      0         20  no
    Cy    2026                      5         15  no

    """
}

test "a couple's shorter break is the longest with enough days on which neither is absent" {
  plan = Plan {
    period: dates(2, 20),
    peak_weeks: [dates(2, 6)],
    cover: [cover("nurse", 1)],
    people: [
      Person { ..nurse("Ann"), peak_years: [2020], away: [dates(2, 6), dates(18, 18)] },
      Person { name: "Bo", balance: 20, peak_years: [2021] },
      Person { ..nurse("Cy"), peak_years: [2026] },
    ],
    requests: [promise(["Cy"], 11, 13), Request { ..ask(["Ann", "Bo"], 2, 20), shortest: 4 }],
  }

  expect report_on(plan) == """
    August 2027
                 mo tu we th fr  mo tu we th fr  mo tu we th fr
                  2  3  4  5  6   9 10 11 12 13  16 17 18 19 20
                  *  *  *  *  *
    Ann           -  -  -  -  -   .  .  .  .  .   #  #  -  #  #
    Bo            .  .  .  .  .   .  .  .  .  .   #  #  #  #  #
    Cy            .  .  .  .  .   .  .  #  #  #   .  .  .  .  .
    spare nurse   0  0  0  0  0   1  1  0  0  0   0  0  0  0  0

    # on leave   . at work   - not due in   * peak week   spare: how many more could be away

    Promised
      Cy: granted 11 Aug to 13 Aug (3 days)

    Round 1
      Ann and Bo, rank 1: granted a shorter break, 16 Aug to 20 Aug (5 days: Ann 4, Bo 5)
        2 Aug to 20 Aug was blocked:
          too little nurse cover on 11 Aug to 13 Aug

    Name  Waiting since  Days granted  Days left  Peak week in 2027
    Ann   2020                      4         16  no
    Bo    2021                      5         15  no
    Cy    2026                      3         17  no

    """
}

test "dates that fit in full are granted, even with no day together" {
  roster = Roster(Team(ward([Person { ..nurse("Ann"), away: [dates(2, 6)] }, nurse("Bo")], 0)))
  request = TeamRequest { party: [ann, bo], rank: 1, choices: [days(0, 5)], shortest: 5 }
  expect answer(roster, request).leave == days(0, 5)
}

test "a promised day is one of a request's days if a partner needs it" {
  plan = Plan {
    period: dates(2, 13),
    peak_weeks: [dates(2, 6)],
    cover: [cover("nurse", 1)],
    people: [
      Person { ..nurse("Ann", balance: 5), peak_years: [2020] },
      Person { name: "Bo", balance: 10, peak_years: [2021] },
      Person { ..nurse("Cy"), peak_years: [2026] },
    ],
    requests: [
      promise(["Ann"], 3, 4),
      promise(["Cy"], 9, 13),
      Request { ..ask(["Ann", "Bo"], 2, 13), shortest: 5 },
    ],
  }

  expect report_on(plan) == """
    August 2027
                 mo tu we th fr  mo tu we th fr
                  2  3  4  5  6   9 10 11 12 13
                  *  *  *  *  *
    Ann           #  #  #  #  #   .  .  .  .  .
    Bo            #  #  #  #  #   .  .  .  .  .
    Cy            .  .  .  .  .   #  #  #  #  #
    spare nurse   0  0  0  0  0   0  0  0  0  0

    # on leave   . at work   * peak week   spare: how many more could be away

    Promised
      Ann: granted 3 Aug to 4 Aug (2 days)
      Cy: granted 9 Aug to 13 Aug (5 days)

    Round 1
      Ann and Bo, rank 1: granted a shorter break, 2 Aug to 6 Aug (5 days: Ann 3, Bo 5)
        2 Aug to 13 Aug was blocked:
          too little nurse cover on 9 Aug to 13 Aug
          Ann has too little balance for 9 Aug to 13 Aug

    Name  Waiting since  Days granted  Days left  Peak week in 2027
    Ann   2020                      5          0  yes
    Bo    2021                      5          5  yes
    Cy    2026                      5         15  no

    """
}
