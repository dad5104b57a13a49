import ./samples { august, dates }

fn with_period(fields: Str) -> Text {
  `{"period": {"from": "2027-08-01", "to": "2027-08-31"}, ` + fields + "}"
}

fn problem_in(fields: Str) -> Text {
  _ = Plan.parse(with_period(fields)) catch e { return "{e}" }
  "none"
}

test "a plan needs few fields, and works Monday to Friday" {
  plan = Plan.parse(with_period(`"people": [{"name": "Ann", "balance": 5}]`))
  expect plan == Plan { period: dates(1, 31), people: [Person { name: "Ann", balance: 5 }] }
  expect plan.workdays == [:mon, :tue, :wed, :thu, :fri]
}

test "each field of a person and of a request is read" {
  plan = Plan.parse(with_period("""
    "people": [
      \{"name": "Ann", "skills": ["nurse"], "balance": 5, "peak_years": [26], "joined": 2020},
      \{"name": "Bo", "skills": [], "balance": 0, "works": ["mon", "tue"],
       "first_day": "2027-08-03", "last_day": "2027-08-20",
       "away": [\{"from": "2027-08-04", "to": "2027-08-05"}]}],
    "requests": [
      \{"who": ["Ann", "Bo"], "dates": \{"from": "2027-08-09", "to": "2027-08-13"}, "rank": 2,
       "fallbacks": [\{"from": "2027-08-16", "to": "2027-08-20"}], "shortest": 3},
      \{"who": ["Ann"], "dates": \{"from": "2027-08-02", "to": "2027-08-02"}, "promised": true},
      \{"who": ["Ann"], "dates": \{"from": "2027-08-03", "to": "2027-08-03"}, "promised": false}]
    """))

  expect plan.people == [
    Person { name: "Ann", skills: ["nurse"], balance: 5, peak_years: [26], joined: 2020 },
    Person {
      name: "Bo",
      balance: 0,
      works: [:mon, :tue],
      first_day: august(3),
      last_day: august(20),
      away: [dates(4, 5)],
    },
  ]
  expect plan.requests == [
    Request {
      who: ["Ann", "Bo"],
      dates: dates(9, 13),
      rank: 2,
      fallbacks: [dates(16, 20)],
      shortest: 3,
    },
    Request { who: ["Ann"], dates: dates(2, 2), promised: true },
    Request { who: ["Ann"], dates: dates(3, 3), promised: false },
  ]
}

test "a bad value is rejected, with its place" {
  expect problem_in(`"people": [{"name": "Ann", "balance": -1}]`)
    == `"people[0].balance": can't be negative`
  expect problem_in(`"people": [{"name": "Ann", "balance": 2.5}]`)
    == `"people[0].balance": must be a whole number`
  expect problem_in(`"people": [{"name": " ", "balance": 1}]`) == `"people[0].name": can't be blank`
  expect problem_in(`"people": [], "holidays": ["2027-02-30"]`)
    == `"holidays[0]": must be a date, such as 2026-01-02`
  expect problem_in(`"people": [], "covers": []`)
    == "line 1: covers isn't allowed here. Did you mean cover?"
}
