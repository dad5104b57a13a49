import ./plan { Dates, Person, Plan, Request }
import ./samples {
  ann, ask, august, bo, cover, cy, date, dates, days, fits, nurse, part_timer, report_on, ward,
}

fn three_nurses(minimum: Size) -> Roster {
  Roster(Team(ward([nurse("Ann", balance: 5), nurse("Bo"), nurse("Cy")], minimum)))
}

test "leave may bring a day down to its minimum, but not below" {
  var roster = three_nurses(2)
  expect fits(roster, [ann], days(0, 5))
  roster.book([ann], days(0, 5), is_promise: false)
  expect not fits(roster, [bo], days(4, 9))
  expect fits(roster, [bo], days(5, 9))
}

test "a day may spare either of two people, but not both" {
  expect not fits(three_nurses(2), [ann, bo], days(0, 1))
  expect fits(three_nurses(1), [ann, bo], days(0, 1))
}

test "a balance can be spent to the last day, and no further" {
  var roster = three_nurses(0)
  roster.book([ann, cy], days(0, 3), is_promise: false)
  expect roster.days_left(ann) == 2 and roster.days_left(bo) == 20 and roster.days_left(cy) == 17
  expect fits(roster, [ann], days(5, 7))
  expect not fits(roster, [ann], days(5, 8))
  expect not fits(roster, [bo, ann], days(5, 8))
}

test "nobody can book a day that they already have off" {
  var roster = three_nurses(0)
  roster.book([bo], days(2, 4), is_promise: false)
  expect not fits(roster, [bo], days(0, 3))
  expect fits(roster, [bo], days(0, 2))
}

test "someone with two skills needs cover for both" {
  people: List<Person> = [Person { ..nurse("Ann"), skills: ["nurse", "driver"] }, nurse("Bo")]
  roster = Roster(Team(Plan { ..ward(people, 1), cover: [cover("nurse", 1), cover("driver", 1)] }))
  expect not fits(roster, [ann], days(0, 1))
  expect fits(roster, [bo], days(0, 1))
}

test "only those who are due in count as cover" {
  colleague = each(
    part_timer("Bo"),
    Person { ..nurse("Bo"), last_day: august(4) },
    Person { ..nurse("Bo"), away: [dates(5, 6)] },
  )
  roster = Roster(Team(ward([nurse("Ann"), colleague], 1)))
  expect fits(roster, [ann], days(0, 3))
  expect not fits(roster, [ann], days(0, 4))
}

test "a part-timer is no cover on their days off, and doesn't pay for them" {
  plan = Plan {
    period: dates(2, 13),
    cover: [cover("nurse", 1)],
    people: [part_timer("Ann", balance: 3), nurse("Bo", balance: 10)],
    requests: [ask(["Ann"], 9, 13), Request { ..ask(["Bo"], 2, 6), shortest: 3 }],
  }

  expect report_on(plan) == """
    August 2027
                 mo tu we th fr  mo tu we th fr
                  2  3  4  5  6   9 10 11 12 13
    Ann           .  .  .  -  -   #  #  #  -  -
    Bo            #  #  #  .  .   .  .  .  .  .
    spare nurse   0  0  0  0  0   0  0  0  0  0

    # on leave   . at work   - not due in   * peak week   spare: how many more could be away

    Round 1
      Ann, rank 1: granted 9 Aug to 11 Aug (3 days)
      Bo, rank 1: granted a shorter break, 2 Aug to 4 Aug (3 days)
        2 Aug to 6 Aug was blocked:
          too little nurse cover on 5 Aug to 6 Aug

    Name  Waiting since  Days granted  Days left  Peak week in 2027
    Ann   the start                 3          0  no
    Bo    the start                 3          7  no

    """
}

test "starters and leavers are cover only while they're on the team" {
  plan = Plan {
    period: dates(2, 13),
    peak_weeks: [dates(2, 13)],
    cover: [cover("nurse", 1)],
    people: [
      Person { ..nurse("Di", balance: 10), first_day: august(11) },
      Person { ..nurse("Ann", balance: 10), peak_years: [2025], last_day: august(6) },
      Person { ..nurse("Bo", balance: 10), peak_years: [2024] },
      Person { ..nurse("Cy", balance: 10), last_day: date(2027, 7, 30) },
    ],
    requests: [
      ask(["Di"], 12, 13),
      ask(["Ann"], 5, 6),
      Request { ..ask(["Bo"], 9, 13), shortest: 2 },
    ],
  }

  expect report_on(plan) == """
    August 2027
                 mo tu we th fr  mo tu we th fr
                  2  3  4  5  6   9 10 11 12 13
                  *  *  *  *  *   *  *  *  *  *
    Di            -  -  -  -  -   -  -  .  .  .
    Ann           .  .  .  #  #   -  -  -  -  -
    Bo            .  .  .  .  .   .  .  #  #  #
    spare nurse   1  1  1  0  0   0  0  0  0  0

    # on leave   . at work   - not due in   * peak week   spare: how many more could be away

    Round 1
      Bo, rank 1: granted a shorter break, 11 Aug to 13 Aug (3 days)
        9 Aug to 13 Aug was blocked:
          too little nurse cover on 9 Aug to 10 Aug
      Ann, rank 1: granted 5 Aug to 6 Aug (2 days)
      Di, rank 1: refused
        12 Aug to 13 Aug was blocked:
          too little nurse cover on 12 Aug to 13 Aug

    Name  Waiting since  Days granted  Days left  Peak week in 2027
    Di    2026                      0         10  no
    Ann   2025                      2          8  yes
    Bo    2024                      3          7  yes
    Cy    the start                 0         10  no

    """
}

test "a short day only blocks those who have the skill and are due in" {
  people: List<Person> = [part_timer("Ann"), nurse("Bo"), Person { name: "Cy", balance: 5 }]
  roster = Roster(Team(ward(people, 2)))
  thursday = days(3, 4)
  expect not fits(roster, [bo], thursday) and not fits(roster, [cy, bo], thursday)
  expect fits(roster, [cy], thursday) and fits(roster, [ann, cy], thursday)
}

test "a plan with short days is settled, and they block only those who'd make them shorter" {
  plan = Plan {
    period: dates(2, 13),
    cover: [cover("nurse", 2), cover("desk", 1)],
    people: [
      Person { ..nurse("Ann", balance: 10), works: [:mon, :tue, :thu, :fri] },
      nurse("Bo", balance: 10),
      Person {
        ..nurse("Cy", balance: 10),
        away: [
          Dates { from: date(2027, 7, 19), to: date(2027, 7, 23) },
          dates(4, 4),
          dates(11, 11),
        ],
      },
      Person { name: "Di", skills: ["desk"], balance: 10 },
      Person { name: "Ed", skills: ["desk"], balance: 10 },
    ],
    requests: [ask(["Ann"], 2, 6), ask(["Bo"], 9, 13), ask(["Di"], 2, 6)],
  }

  expect report_on(plan) == """
    Short before any leave
      too little nurse cover on 4 Aug, 11 Aug

    August 2027
                 mo tu we th fr  mo tu we th fr
                  2  3  4  5  6   9 10 11 12 13
    Ann           #  #  -  #  #   .  .  -  .  .
    Cy            .  .  -  .  .   .  .  -  .  .
    Di            #  #  #  #  #   .  .  .  .  .
    spare nurse   0  0 -1  0  0   1  1 -1  1  1
    spare desk    0  0  0  0  0   1  1  1  1  1

    # on leave   . at work   - not due in   * peak week   spare: how many more could be away

    Round 1
      Ann, rank 1: granted 2 Aug to 6 Aug (4 days)
      Bo, rank 1: refused
        9 Aug to 13 Aug was blocked:
          too little nurse cover on 11 Aug
      Di, rank 1: granted 2 Aug to 6 Aug (5 days)

    Name  Waiting since  Days granted  Days left  Peak week in 2027
    Ann   the start                 4          6  no
    Bo    the start                 0         10  no
    Cy    the start                 0         10  no
    Di    the start                 5          5  no
    Ed    the start                 0         10  no

    """
}

test "only a day on which someone is due in costs them balance, or is already leave" {
  var roster = Roster(Team(ward([part_timer("Ann", balance: 4), nurse("Bo")], 0)))
  roster.book([ann], days(0, 5), is_promise: false)
  expect roster.days_left(ann) == 1
  expect roster.has_leave(ann, 2) and not roster.has_leave(ann, 3)
  expect fits(roster, [ann, bo], days(3, 6))
  expect not fits(roster, [ann, bo], days(3, 7)) and not fits(roster, [ann, bo], days(2, 5))

  roster.book([ann, bo], days(3, 6), is_promise: false)
  expect roster.days_left(ann) == 0 and roster.days_left(bo) == 17
}
