import ./model { Model }
import ./plan { Dates, Name, Person, Plan, Request }
import ./printed
import ./random_plans { each_kind_of_plan }
import ./samples {
  ask, august, cover, date, dates, nurse, part_timer, promise, report_on, ward, winter,
}

test "each kind of answer is reported, with the days that blocked it" {
  people: List<Person> = [nurse("Ann"), Person { ..nurse("Bo", balance: 9), peak_years: [2026] }]
  requests: List<Request> = [
    ask(["Ann"], 4, 4),
    Request { ..ask(["Bo"], 2, 6), fallbacks: [dates(23, 27)] },
    ask(["Ann"], 6, 9, rank: 2),
    Request { ..ask(["Bo"], 2, 13, rank: 2), shortest: 3 },
    ask(["Ann", "Bo"], 27, 27, rank: 3),
  ]

  expected = """
    Round 1
      Ann, rank 1: granted 4 Aug (1 day)
      Bo, rank 1: granted a fallback, 23 Aug to 27 Aug (5 days)
        2 Aug to 6 Aug was blocked:
          too little nurse cover on 4 Aug

    Round 2
      Ann, rank 2: granted 6 Aug to 9 Aug (2 days)
      Bo, rank 2: granted a shorter break, 10 Aug to 13 Aug (4 days)
        2 Aug to 13 Aug was blocked:
          too little nurse cover on 4 Aug, 6 Aug to 9 Aug
          Bo has too little balance for 6 Aug to 13 Aug

    Round 3
      Ann and Bo, rank 3: refused
        27 Aug was blocked:
          too little nurse cover on 27 Aug
          Bo is already on leave on 27 Aug

    Name  Waiting since  Days granted  Days left  Peak week in 2027
    Ann   the start                 3         17  yes
    Bo    2026                      9          0  no

    """
  month = Plan { ..ward(people, 1, requests), peak_weeks: [dates(9, 9)] }
  expect report_on(month).ends_with(expected)
}

test "a promise that can't be kept is refused among the promises, with the days that blocked it" {
  requests = [promise(["Ann"], 2, 6), promise(["Ann", "Bo"], 6, 10), ask(["Bo"], 10, 11)]
  expect report_on(ward([nurse("Ann"), nurse("Bo", balance: 2)], 1, requests)).contains("""
    Promised
      Ann: granted 2 Aug to 6 Aug (5 days)
      Ann and Bo: refused
        6 Aug to 10 Aug was blocked:
          too little nurse cover on 6 Aug to 10 Aug
          Bo has too little balance for 10 Aug

    Round 1
      Bo, rank 1: granted 10 Aug to 11 Aug (2 days)

    """)
}

test "a fallback with no days left is blocked, and the next one is tried" {
  request = Request { ..ask(["Ann"], 2, 13), fallbacks: [dates(16, 17), dates(16, 20)] }
  expect report_on(ward([nurse("Ann", balance: 5)], 0, [promise(["Ann"], 16, 18), request]))
    .contains("""
        Ann, rank 1: granted a fallback, 19 Aug to 20 Aug (2 days)
          2 Aug to 13 Aug was blocked:
            Ann has too little balance for 4 Aug to 13 Aug
          16 Aug to 17 Aug was blocked:
            Ann is already on leave on 16 Aug to 17 Aug

      """)
}

test "a promised day doesn't split a shorter break, or count toward its length" {
  var requests = [promise(["Ann"], 4, 4), Request { ..ask(["Ann"], 2, 13), shortest: 4 }]
  expect report_on(ward([nurse("Ann", balance: 5)], 0, requests))
    .contains("granted a shorter break, 2 Aug to 6 Aug (4 days)\n")

  requests[1].shortest = 5
  expect report_on(ward([nurse("Ann", balance: 5)], 0, requests))
    .contains("no break of 5 days fits")
}

test "a refused promise holds no days, and a later promise doesn't change how it's shown" {
  requests = [promise(["Ann"], 2, 6), promise(["Ann"], 2, 3)]
  expect report_on(ward([nurse("Ann", balance: 4)], 0, requests)).contains("""
    Promised
      Ann: refused
        2 Aug to 6 Aug was blocked:
          Ann has too little balance for 6 Aug
      Ann: granted 2 Aug to 3 Aug (2 days)

    """)
}

test "a refusal says if a shorter break was tried" {
  request = Request { ..ask(["Ann"], 2, 6), shortest: 3 }
  expect report_on(ward([nurse("Ann", balance: 2)], 0, [request]))
    .contains("Ann, rank 1: refused, and no break of 3 days fits either\n")
}

test "a refusal doesn't blame a balance that could pay for the new days" {
  requests = [ask(["Ann"], 2, 6), ask(["Ann"], 2, 13, rank: 2)]
  expect report_on(ward([nurse("Ann", balance: 10)], 0, requests)).contains("""
      Ann, rank 2: refused
        2 Aug to 13 Aug was blocked:
          Ann is already on leave on 2 Aug to 6 Aug


    """)
}

test "a second fallback is called one, and each choice before it is explained" {
  request = Request { ..ask(["Ann"], 2, 6), fallbacks: [dates(9, 12), dates(16, 18)] }
  expect report_on(ward([nurse("Ann", balance: 3)], 0, [request])).contains("""
      Ann, rank 1: granted a fallback, 16 Aug to 18 Aug (3 days)
        2 Aug to 6 Aug was blocked:
          Ann has too little balance for 5 Aug to 6 Aug
        9 Aug to 12 Aug was blocked:
          Ann has too little balance for 12 Aug

    """)
}

test "the printed rounds give the model's answers, and name all of its blocked days" (seed: u64) {
  plan = each_kind_of_plan(seed)
  expect printed.read_rounds(report_on(plan), plan) == model.settle(plan).outcomes
}

test "the days that are listed as short are the model's" (seed: u64) {
  blank = Model { plan: each_kind_of_plan(seed) }
  var expected = List<Text>()
  for rule in blank.plan.cover {
    for day in blank.working_days(blank.plan.period) {
      if blank.spare(rule.skill, day) < 0 { expected.push_unique("{day} cover {rule.skill}") }
    }
  }

  expect printed.read_short_days(report_on(blank.plan), blank) == expected
}

test "the summary has the model's waits, balances and peak weeks" (seed: u64) {
  plan = each_kind_of_plan(seed)
  settled = model.settle(plan)
  expected = plan.people.map(person => {
    since = Model { plan }.history(person).first().map(year => "{year}") else "the start"
    leave = settled.leave_of(person.name)
    peak = if leave.any(day => settled.is_peak(day)) { "yes" } else { "no" }
    "{person.name} {since} {leave.size} {person.balance - leave.size} {peak}"
  })

  text = report_on(plan)
  rows = text.cut_text("Peak week in {plan.period.from.year}\n").1 else panic("it has a summary")
  expect rows.lines().map(row => row.words().list().join(" ")) == expected
}

test "a day in a later year is shown with its year" {
  new_year = date(2028, 1, 3)
  period = Dates { from: august(31), to: new_year }
  request = Request { who: ["Ann"], dates: period }
  expect report_on(Plan { ..ward([nurse("Ann", balance: 99)], 0, [request]), period })
    .contains("granted 31 Aug to 3 Jan 2028 (90 days)")
}

test "someone who joins after New Year is no cover in December" {
  request = Request {
    who: ["Ann"],
    dates: Dates { from: date(2027, 12, 30), to: date(2028, 1, 4) },
    shortest: 1,
  }

  text = report_on(Plan {
    period: winter(),
    cover: [cover("nurse", 1)],
    people: [nurse("Ann"), Person { ..nurse("Bo"), joined: 2028 }],
    requests: [request],
  })

  expect text.contains("""
      Ann, rank 1: granted a shorter break, 3 Jan 2028 to 4 Jan 2028 (2 days)
        30 Dec to 4 Jan 2028 was blocked:
          too little nurse cover on 30 Dec to 31 Dec

    """)
}

test "short days come first, by skill, and join into runs over the team's working days" {
  ann = Person { ..part_timer("Ann"), skills: ["nurse", "desk", "driver"], away: [dates(9, 9)] }
  rules = [
    cover("nurse", 1),
    cover("driver", 0),
    plan.Cover { ..cover("desk", 1), weekdays: [:fri] },
  ]
  expect report_on(Plan { period: dates(2, 13), cover: rules, people: [ann] }).starts_with("""
    Short before any leave
      too little nurse cover on 5 Aug to 9 Aug, 12 Aug to 13 Aug
      too little desk cover on 6 Aug, 13 Aug

    No leave was granted.

    """)
}

test "dates are shown from the first of a request's days to the last" {
  request = Request { ..ask(["Ann"], 5, 20), fallbacks: [dates(19, 27)] }
  expect report_on(ward([part_timer("Ann", balance: 3)], 0, [request])).contains("""
      Ann, rank 1: granted a fallback, 23 Aug to 25 Aug (3 days)
        9 Aug to 18 Aug was blocked:
          Ann has too little balance for 16 Aug to 18 Aug

    """)
}

test "a grant lists what each of its people pays, if any pays for fewer than all of its days" {
  requests = [ask(["Cy", "Ann", "Bo"], 2, 6), ask(["Ann", "Bo"], 9, 11), ask(["Ann", "Bo"], 12, 12)]
  text = report_on(ward([part_timer("Ann"), nurse("Bo"), nurse("Cy")], 0, requests))
  expect text.contains("granted 2 Aug to 6 Aug (5 days: Cy 5, Ann 3, Bo 5)\n")
  expect text.contains("granted 9 Aug to 11 Aug (3 days)\n")
  expect text.contains("granted 12 Aug (1 day: Ann 0, Bo 1)\n")
}

test "a skill that's short can't forge a line or control the terminal" {
  skill: Name = "desk\n\u{1b}[2J"
  ann = Person { ..part_timer("Ann"), skills: [skill] }
  text = report_on(Plan { period: dates(2, 6), cover: [cover(skill, 1)], people: [ann] })
  expect text.starts_with("Short") and not text.contains("\u{1b}") and not text.contains("desk\n")
}

test "a name can't forge a line or control the terminal" {
  name: Name = "Ann\n\u{1b}[2J"
  text = report_on(ward([nurse(name)], 0, [ask([name], 2, 2)]))
  expect not text.contains("\u{1b}") and not text.contains("Ann\n")
}

test "a plan over New Year is reported under the year in which it starts" {
  plan = Plan {
    period: Dates { from: date(2027, 12, 27), to: date(2028, 1, 7) },
    holidays: [date(2027, 12, 27), date(2028, 1, 3)],
    peak_weeks: [Dates { from: date(2027, 12, 27), to: date(2027, 12, 31) }],
    cover: [cover("nurse", 1)],
    people: [Person { ..nurse("Ann"), peak_years: [2024] }, Person { ..nurse("Bo"), joined: 2028 }],
    requests: [
      Request {
        who: ["Ann"],
        dates: Dates { from: date(2027, 12, 30), to: date(2028, 1, 5) },
        shortest: 2,
      },
      Request {
        who: ["Bo"],
        dates: Dates { from: date(2028, 1, 5), to: date(2028, 1, 7) },
        fallbacks: [Dates { from: date(2028, 1, 6), to: date(2028, 1, 7) }],
      },
    ],
  }

  expect report_on(plan) == """
    January 2028
                 tu we th fr
                  4  5  6  7
    Ann           #  #  .  .
    Bo            .  .  #  #
    spare nurse   0  0  0  0

    # on leave   . at work   * peak week   spare: how many more could be away

    Round 1
      Ann, rank 1: granted a shorter break, 4 Jan 2028 to 5 Jan 2028 (2 days)
        30 Dec to 5 Jan 2028 was blocked:
          too little nurse cover on 30 Dec to 31 Dec
      Bo, rank 1: granted a fallback, 6 Jan 2028 to 7 Jan 2028 (2 days)
        5 Jan 2028 to 7 Jan 2028 was blocked:
          too little nurse cover on 5 Jan 2028

    Name  Waiting since  Days granted  Days left  Peak week in 2027
    Ann   2024                      2         18  no
    Bo    2026                      2         18  no

    """
}
