import ./samples { dates }

fn with_period(fields: Str) -> Text {
  `{"period": {"from": "2027-08-01", "to": "2027-08-31"}, ` + fields + "}"
}

fn problem_in(fields: Str) -> Text {
  _ = Plan.parse(with_period(fields)) catch e { return "{e}" }
  "none"
}

test "a plan needs few fields, and works Monday to Friday" {
  plan = Plan.parse(with_period(`"people": [{"name": "Ann", "balance": 5}]`))
  expect plan == Plan { period: dates(1, 31), people: [Person { name: "Ann", balance: 5 }] }
  expect plan.workdays == [:mon, :tue, :wed, :thu, :fri]
}

test "a bad value is rejected, with its place" {
  expect problem_in(`"people": [{"name": "Ann", "balance": -1}]`)
    == `"people[0].balance": can't be negative`
  expect problem_in(`"people": [{"name": "Ann", "balance": 2.5}]`)
    == `"people[0].balance": must be a whole number`
  expect problem_in(`"people": [{"name": " ", "balance": 1}]`) == `"people[0].name": can't be blank`
  expect problem_in(`"people": [], "holidays": ["2027-02-30"]`)
    == `"holidays[0]": must be a date, such as 2026-01-02`
  expect problem_in(`"people": [], "covers": []`)
    == "line 1: covers isn't allowed here. Did you mean cover?"
}
