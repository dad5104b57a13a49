import ./model { Model }
import ./plan { Cover, Dates, Name, Person }
import ./random_plans { each_kind_of_plan, unchecked_echoed_plan, unchecked_patchy_plan }
import ./samples { ask, august, cover, date, dates, nurse, part_timer, promise, ward, winter }

fn problem_with(plan: Plan) -> Text {
  _ = Team(plan) catch e { return e.message() }
  "none"
}

// Bo works from Monday to Wednesday. By default, Ann can't pay for a promise of more than a day.
fn ann_and_bo(requests: List<Request>, ann: Person = nurse("Ann", balance: 1)) -> Plan {
  ward([ann, part_timer("Bo")], 0, requests)
}

test "weekends and holidays aren't working days" {
  plan = Plan { ..ward([nurse("Ann")], 0), period: dates(5, 10), holidays: [august(9)] }
  expect Team(plan).days == [august(5), august(6), august(10)]
  expect Team(Plan { ..plan, workdays: [:sat, :sun, :mon] }).days == [august(7), august(8)]
}

test "where minimums overlap, the highest applies" {
  rules: List<Cover> = [
    Cover { ..cover("nurse", 3), dates: dates(3, 4) },
    cover("nurse", 1),
    Cover { ..cover("Nurse", 2), weekdays: [:wed, :fri] },
  ]
  people: List<Person> = [nurse("Ann"), nurse("Bo"), nurse("Cy")]
  expect Team(Plan { period: dates(2, 6), cover: rules, people }).skills
    == [Skill { name: "nurse", holders: [0, 1, 2], minimums: [1, 3, 3, 1, 2] }]
}

test "someone who lists a skill twice counts once" {
  ann = Person { ..nurse("Ann"), skills: ["Nurse", "nurse "] }
  expect Team(ward([Person { name: "Bo", balance: 0 }, ann], 1)).skills[0].holders == [1]
}

test "two people can't share a name" {
  expect Team(ward([nurse("Zoë"), nurse("ZOË")], 1)) fails :repeated_name("ZOË")
}

test "a minimum that can't be met, or that guards nothing, is rejected" {
  plan = ward([nurse("Ann")], 1)
  expect Team(ward([nurse("Ann")], 2)) fails :too_few_holders("nurse", 2, 1)
  expect Team(Plan { ..plan, cover: [cover("nruse", 1)] }) fails :too_few_holders("nruse", 1, 0)
  expect Team(Plan {
    ..plan,
    cover: [Cover { ..cover("nurse", 1), dates: dates(7, 8) }],
  }) fails :cover_never_applies("nurse")
}

test "a minimum can only name workdays, and the first that isn't one is reported" {
  rules: List<Cover> = [
    Cover { ..cover("nurse", 1), weekdays: [:wed] },
    Cover { ..cover("driver", 0), weekdays: [:wed, :sun, :sat] },
    Cover { ..cover("nurse", 1), weekdays: [:mon] },
  ]
  plan = Plan { ..ward([nurse("Ann")], 0), cover: rules }
  expect Team(plan) fails :cover_on_day_off("driver", :sun)
  expect Team(Plan { ..plan, workdays: [:wed, :sun] }) fails :cover_on_day_off("driver", :sat)
  expect Team(Plan { ..plan, workdays: [:wed, :sat, :sun] }) fails :cover_on_day_off("nurse", :mon)
  expect Team(Plan { ..plan, workdays: [:mon, :wed, :sat, :sun] }).skills.size == 2
}

fn requests_of(requests: List<Request>) -> List<TeamRequest> {
  Team(ward([nurse("Ann"), nurse("Bo")], 1, requests)).requests
}

test "a request covers the working days between its dates" {
  request = Request { ..ask(["bo", "Ann"], 7, 15), fallbacks: [dates(6, 9)] }
  choices: List<Span> = [Span { start: 5, end: 10 }, Span { start: 4, end: 6 }]
  expect requests_of([request]) == [TeamRequest { party: [1, 0], rank: 1, choices }]
}

test "requests are put in order of rank, and equal ranks stay as they were listed" {
  requests = requests_of([ask(["Ann"], 2, 2, rank: 7), ask(["Ann"], 4, 4), ask(["Ann"], 3, 3)])
  expect requests.map(request => request.choices[0].start) == [2, 1, 0]
}

test "a request has to name real people and working days of the period" {
  expect requests_of([ask(["Di"], 2, 6)]) fails :unknown_person("Di")
  expect requests_of([ask(["Ann", "ann"], 2, 6)]) fails :linked_to_self("ann")
  expect requests_of([ask(["Ann"], 7, 8)]) fails :nobody_due_in(["Ann"], _)
  short = Plan { ..ward([nurse("Ann")], 0), period: dates(9, 13) }
  expect Team(Plan { ..short, requests: [ask(["Ann"], 6, 13)] }) fails :outside_period(_)
  expect Team(Plan { ..short, requests: [ask(["Ann"], 9, 16)] }) fails :outside_period(_)
}

test "a promise can't have a fallback or a shortest, and all of its people are named" {
  both = promise(["bo", "Ann"], 2, 6)
  request = each(
    Request { ..both, fallbacks: [dates(9, 13)] },
    Request { ..both, fallbacks: [winter()] },
    Request { ..both, shortest: 5 },
  )
  expect problem_with(ann_and_bo([request], nurse("Ann")))
    == "a promise to Bo and Ann can't have a fallback or a shortest"
}

test "a promise with a fallback is rejected" {
  plan = Plan {
    period: dates(2, 13),
    cover: [cover("nurse", 1)],
    people: [nurse("Ann", balance: 10), nurse("Bo", balance: 10)],
    requests: [Request { ..promise(["Bo"], 2, 6), fallbacks: [dates(9, 13)] }],
  }

  expect problem_with(plan) == "a promise to Bo can't have a fallback or a shortest"
}

test "a promise with a shortest is rejected" {
  plan = Plan {
    period: dates(2, 13),
    cover: [cover("nurse", 1)],
    people: [nurse("Ann", balance: 10), nurse("Bo", balance: 10)],
    requests: [Request { ..promise(["Ann"], 2, 6), shortest: 3 }],
  }

  expect problem_with(plan) == "a promise to Ann can't have a fallback or a shortest"
}

test "a promise's people and dates are checked like any request's" {
  expect requests_of([promise(["Di"], 2, 6)]) fails :unknown_person("Di")
  expect requests_of([promise(["Ann"], 7, 8)]) fails :nobody_due_in(["Ann"], _)
  leaver = Person { ..nurse("Ann"), last_day: august(5) }
  expect problem_with(ann_and_bo([promise(["Ann"], 2, 6)], leaver))
    == "Ann asks for leave on 2027-08-06, after their last day"
}

test "a history is put latest first, and has to be in the past" {
  ann = Person { ..nurse("Ann"), peak_years: [2022, 2025, 2022], joined: 2020 }
  expect Team(ward([ann], 0)).members[0].wait_starts == [2025, 2022, 2019]
  expect Team(ward([Person { ..ann, peak_years: [2027] }], 0)) fails :peak_year_not_past(
    "Ann",
    2027,
  )
  expect Team(ward([Person { ..ann, joined: 2028 }], 0)) fails :joins_after_period("Ann")
}

test "a peak year in two digits is rejected" {
  plan = Plan {
    period: dates(2, 27),
    peak_weeks: [dates(2, 6)],
    cover: [cover("nurse", 1)],
    people: [
      Person { ..nurse("Ann"), peak_years: [26] },
      Person { ..nurse("Bo"), peak_years: [2015] },
    ],
    requests: [ask(["Ann"], 2, 6), ask(["Bo"], 2, 6)],
  }

  expect problem_with(plan) == "Ann's peak_years has 26, which isn't a four-digit year"
}

test "a past year is rejected just if it's below 1000, whether of a peak week or of joining" {
  year = each(-26, 0, 1, 26, 99, 202, 999, 1000, 1926, 2026)
  (field, ann) = each(
    ("peak_years", Person { ..nurse("Ann"), peak_years: [2020, year, 2010] }),
    ("joined", Person { ..nurse("Ann"), peak_years: [2020], joined: year }),
  )
  expected = if year < 1000 {
    "Ann's {field} has {year}, which isn't a four-digit year"
  } else {
    "none"
  }

  expect problem_with(ward([nurse("Bo"), ann], 0)) == expected
}

test "everyone's terms are checked before anyone's short years, and those before late ones" {
  people: List<Person> = [
    Person { ..nurse("Ann"), peak_years: [2027] },
    Person { ..nurse("Bo"), peak_years: [26] },
    Person { ..nurse("Cy"), works: [] },
  ]
  expect Team(ward(people, 0)) fails :never_works("Cy")
  expect Team(ward(copy people[..2], 0)) fails :short_peak_year("Bo", 26)
  expect Team(ward(copy people[..1], 0)) fails :peak_year_not_past("Ann", 2027)
}

fn in_winter(person: Person) -> Team { Team(Plan { period: winter(), people: [person] }) }

test "a period that runs over New Year belongs to the year in which it starts" {
  ann = nurse("Ann")
  expect in_winter(ann).year == 2027
  expect in_winter(Person { ..ann, peak_years: [2026] }).members[0].wait_starts == [2026]

  year = each(2027, 2028)
  expect in_winter(Person { ..ann, peak_years: [year] }) fails :peak_year_not_past("Ann", _)
  expect in_winter(Person { ..ann, joined: year }).members[0].wait_starts == [2026]
  expect in_winter(Person { ..ann, joined: 2029 }) fails :joins_after_period("Ann")
}

test "before someone joins, a day can be short without them, and they can't ask for leave" {
  december = Dates { from: date(2027, 12, 31), to: date(2027, 12, 31) }
  january = Dates { from: date(2028, 1, 1), to: date(2028, 1, 3) }
  base = Plan { period: winter(), people: [nurse("Ann"), Person { ..nurse("Bo"), joined: 2028 }] }
  request = Request { who: ["Ann", "Bo"], dates: january }
  rule = Cover { ..cover("nurse", 2), dates: january }
  expect Team(Plan { ..base, cover: [rule], requests: [request] }).requests.size == 1

  team = Team(Plan { ..base, cover: [cover("nurse", 2)] })
  expect team.short_days(team.skills[0]).map(day => team.days[day])
    == team.days.filter(day => day.year == 2027)
  expect Team(Plan {
    ..base,
    requests: [Request { ..request, dates: december }],
  }) fails :leave_before_joining("Bo", _)

  expect Team(Plan {
    ..base,
    requests: [Request { ..request, fallbacks: [december] }],
  }) fails :leave_before_joining("Bo", _)
}

fn days_due_in(person: Person) -> List<Int> {
  team = Team(Plan { period: dates(2, 13), holidays: [august(10)], people: [person] })
  var due = List<Int>()
  for day, date in team.days {
    if team.members[0].due_in[day] { due.push(date.day) }
  }

  due
}

test "someone is due in on the days that they work, while on the team and not absent" {
  ann = nurse("Ann")
  expect days_due_in(ann) == [2, 3, 4, 5, 6, 9, 11, 12, 13]
  expect days_due_in(part_timer("Ann")) == [2, 3, 4, 9, 11]
  expect days_due_in(Person { ..ann, first_day: august(5), last_day: august(9) }) == [5, 6, 9]
  expect days_due_in(Person { ..ann, first_day: august(5), last_day: august(5) }) == [5]

  absences = [dates(12, 31), dates(4, 6), dates(1, 2), dates(5, 5)]
  expect days_due_in(Person { ..ann, away: absences }) == [3, 9, 11]
}

test "a first or a last day may be outside the period" {
  ann = nurse("Ann")
  expect days_due_in(Person { ..ann, first_day: date(2001, 1, 1), last_day: date(2099, 1, 1) })
    == days_due_in(ann)
  expect days_due_in(Person { ..ann, first_day: date(2027, 12, 31) }).is_empty()
  expect days_due_in(Person { ..ann, last_day: august(1) }).is_empty()
}

test "the year of a first day counts as joined" {
  ann = nurse("Ann")
  expect in_winter(Person { ..ann, first_day: date(2020, 6, 1) }).members[0].wait_starts == [2019]
  expect in_winter(Person { ..ann, first_day: date(2028, 6, 1) }).members[0].wait_starts == [2026]
  expect in_winter(Person { ..ann, first_day: date(2029, 1, 1) }) fails :joins_after_period("Ann")
}

test "someone has to work on workdays, join once, and not leave before that" {
  ann = nurse("Ann")
  expect in_winter(Person { ..ann, works: [] }) fails :never_works("Ann")
  expect in_winter(Person { ..ann, works: [:mon, :sun] }) fails :works_on_day_off("Ann", :sun)
  expect in_winter(Person { ..ann, joined: 2027, first_day: august(2) }) fails :joins_twice("Ann")

  leaver = Person { ..ann, last_day: august(2) }
  expect in_winter(Person { ..leaver, first_day: august(3) }) fails :leaves_before_joining("Ann")
  expect in_winter(Person { ..leaver, joined: 2028 }) fails :leaves_before_joining("Ann")
  expect in_winter(Person { ..leaver, joined: 2027 }).members.size == 1
}

test "a request's people have to be on the team on each of its working days" {
  ann = Person { ..part_timer("Ann"), first_day: august(6), last_day: august(18) }
  expect problem_with(ann_and_bo([ask(["Ann"], 6, 18)], ann)) == "none"
  expect problem_with(ann_and_bo([ask(["Ann"], 5, 18)], ann))
    == "Ann asks for leave on 2027-08-05, before joining"
  expect problem_with(ann_and_bo([ask(["Bo", "Ann"], 6, 20)], ann))
    == "Ann asks for leave on 2027-08-19, after their last day"

  late_fallback = Request { ..ask(["Ann"], 6, 18), fallbacks: [dates(23, 24)] }
  expect problem_with(ann_and_bo([late_fallback], ann))
    == "Ann asks for leave on 2027-08-23, after their last day"

  // Only the weekends are outside her time on the team.
  one_week = Person { ..ann, first_day: august(9), last_day: august(13) }
  expect problem_with(ann_and_bo([ask(["Ann"], 7, 15)], one_week)) == "none"
}

test "a request that runs past someone's last day is rejected" {
  plan = Plan {
    period: dates(2, 13),
    people: [
      nurse("Ann", balance: 10),
      Person { ..nurse("Bo", balance: 10), last_day: august(11) },
    ],
    requests: [ask(["Ann", "Bo"], 9, 13)],
  }

  expect problem_with(plan) == "Bo asks for leave on 2027-08-12, after their last day"
}

test "each of a request's choices needs a day on which one of its people is due in" {
  ann = Person { ..nurse("Ann"), away: [dates(9, 13)] }
  expect problem_with(ann_and_bo([ask(["Ann", "Bo"], 5, 6)], ann)) == "none"
  expect problem_with(ann_and_bo([ask(["Ann", "Bo"], 12, 13)], ann))
    == "2027-08-12 to 2027-08-13 has no working day on which Ann or Bo is due in"
  expect problem_with(ann_and_bo([Request { ..ask(["Bo"], 2, 4), fallbacks: [dates(5, 6)] }], ann))
    == "2027-08-05 to 2027-08-06 has no working day on which Bo is due in"
}

test "a fallback with no day due in is rejected" {
  plan = Plan {
    period: dates(2, 13),
    people: [nurse("Bo", balance: 10), part_timer("Ann", balance: 10)],
    requests: [Request { ..ask(["Ann"], 2, 4), fallbacks: [dates(5, 6)] }],
  }

  expect problem_with(plan) == "2027-08-05 to 2027-08-06 has no working day on which Ann is due in"
}

test "a request is accepted just if the model says that its dates may be asked for" (seed: u64) {
  blank = Model { plan: unchecked_patchy_plan(seed) }
  for request in blank.plan.requests {
    who = request.who.map(name => Text(name))
    problem = problem_with(Plan { ..blank.plan, requests: [request] })
    if ([request.dates] + request.fallbacks).all(dates => blank.may_ask(who, dates)) {
      expect problem == "none"
    } else {
      expect who.any(name => problem.contains(name))
    }
  }
}

test "two requests are the same if their people and their days are, whatever else differs" {
  first = each(ask(["Bo"], 2, 4), promise(["Bo"], 2, 4))
  second = each(
    Request { ..ask(["bo"], 1, 4, rank: 2), fallbacks: [dates(9, 13)], shortest: 1 },
    promise(["Bo"], 2, 8),
  )
  expect problem_with(ann_and_bo([first, second])).ends_with("is entered twice for Bo")
}

test "a request may be promised in full by several promises, even ones that would be refused" {
  promises = [promise(["Ann"], 2, 3), promise(["Bo", "Ann"], 4, 6), promise(["Bo"], 2, 3)]
  expect problem_with(ann_and_bo([ask(["Ann", "Bo"], 2, 6)] + promises))
    == "2027-08-02 to 2027-08-06 is asked for, but is already promised to Ann and Bo"
  expect problem_with(ann_and_bo([ask(["Bo"], 2, 6), promise(["Bo", "Ann"], 2, 4)]))
    == "2027-08-02 to 2027-08-06 is asked for, but is already promised to Bo"
}

test "a request that's left in beside its promise is rejected" {
  plan = Plan {
    period: dates(2, 27),
    peak_weeks: [dates(2, 6)],
    cover: [cover("nurse", 1)],
    people: [
      Person { ..nurse("Ann", balance: 10), peak_years: [2020] },
      Person { ..nurse("Bo"), peak_years: [2026] },
    ],
    requests: [
      Request { ..ask(["Ann"], 2, 6), fallbacks: [dates(16, 20)] },
      promise(["Ann"], 2, 10),
    ],
  }

  expect problem_with(plan)
    == "2027-08-02 to 2027-08-06 is asked for, but is already promised to Ann"
}

test "a linked request that both partners hand in is rejected" {
  plan = Plan {
    period: dates(2, 27),
    peak_weeks: [dates(2, 6)],
    cover: [cover("nurse", 1)],
    people: [
      Person { ..nurse("Ann"), peak_years: [2020] },
      Person { name: "Bo", balance: 20, peak_years: [2021] },
      Person { ..nurse("Cy"), peak_years: [2026] },
    ],
    requests: [
      Request { ..ask(["Ann", "Bo"], 2, 6), fallbacks: [dates(16, 20)] },
      Request { ..ask(["Bo", "Ann"], 2, 8, rank: 2), fallbacks: [dates(16, 20)] },
    ],
  }

  expect problem_with(plan) == "2027-08-02 to 2027-08-06 is entered twice for Bo and Ann"
}

test "other repeats are separate requests" {
  second = each(ask(["Ann"], 2, 9), ask(["Ann", "Bo"], 2, 6), promise(["Ann"], 3, 4), Request {
    ..ask(["Ann"], 9, 13),
    fallbacks: [dates(2, 6)],
  })

  expect problem_with(ann_and_bo([each(ask(["Ann"], 2, 6), promise(["Ann"], 2, 6)), second]))
    == "none"
}

test "a plan is rejected just if it has a repeat, whose people are then named" (seed: u64) {
  blank = Model { plan: unchecked_echoed_plan(seed) }
  var repeats = List<Request>()
  for at, request in blank.plan.requests {
    if blank.is_repeat(at) { repeats.push(request) }
  }

  problem = problem_with(blank.plan)
  if repeats.is_empty() {
    expect problem == "none"
  } else {
    expect repeats.any(request => {
      blank.plan.people.all(person => problem.contains(person.name) == request.who.has(person.name))
    })
  }
}

test "a peak week needs a working day" {
  expect Team(Plan { ..ward([], 0), peak_weeks: [dates(7, 8)] }) fails :no_working_day(_)
}

fn respelled(name: Name, at: Int) -> Name {
  [name, name.upper_ascii(), " {name.lower_ascii()}\u{a0}"][at % 3]
}

test "the case of a name or a skill, and the spaces around it, change nothing" (seed: u64) {
  plan = each_kind_of_plan(seed)
  var other = copy plan
  for at, edit rule in other.cover { rule.skill = respelled(rule.skill, at) }
  for at, edit person in other.people {
    person.name = respelled(person.name, at)
    person.skills = person.skills.map(skill => respelled(skill, at + 1))
  }

  for at, edit request in other.requests {
    request.who = request.who.map(name => respelled(name, at))
  }

  (plain, mixed) = (Team(plan), Team(other))
  expect mixed.requests == plain.requests
  expect mixed.skills.map(skill => (skill.holders, skill.minimums))
    == plain.skills.map(skill => (skill.holders, skill.minimums))
}
