// Makes small, valid plans in which requests often compete.
import random { Rng }
import time { Date, Year }
import ./model { Model }
import ./plan { Cover, Dates, Name, Person, Plan, Request, Weekday }
import ./samples { august, cover, date }

const skills: List<Name> = ["nurse", "driver"]
const period_length = 31

// Runs the test that calls it once with each kind of valid plan. A test that takes just one kind
// says why. The `unchecked` plans aren't here, since they may be rejected.
pub fn each_kind_of_plan(seed: u64) -> Plan {
  each(random_plan(seed), roomy_plan(seed), patchy_plan(seed), promised_plan(seed))
}

fn random_plan(seed: u64) -> Plan {
  var rng = random.new(seed)
  start = random_start(edit rng)
  period = Dates { from: start, to: later(start, period_length - 1) }
  people = List.filled_by(1 + rng.below(6), at => random_person(edit rng, "P{at}", period))
  workdays = Weekday.all.first_items(if rng.below(4) == 0 { 7 } else { 5 })
  without_repeats(Plan {
    period,
    workdays,
    holidays: [later(start, rng.below(period_length + 2) - 1)],
    peak_weeks: List.filled_by(rng.below(3), _ => random_dates(edit rng, start)),
    cover: List.filled_by(rng.below(5), _ => random_cover(edit rng, people, workdays, start)),
    requests: List
      .filled_by(rng.below(14), _ => random_request(edit rng, people, start))
      .filter_map(request => request),
    people,
  })
}

// A `random_plan` with more requests, fewer fallbacks and larger balances. People then often go on
// past a linked request, which they do in only one random plan in a hundred.
fn roomy_plan(seed: u64) -> Plan {
  var plan = random_plan(seed), rng = random.new(~seed)
  for edit person in plan.people { person.balance += rng.below(25) }
  for _ in 0..12 {
    request = random_request(edit rng, plan.people, plan.period.from) else continue
    plan.requests.push(request)
  }

  for edit request in plan.requests {
    if rng.below(4) > 0 { request.fallbacks.clear() }
  }

  without_repeats(plan)
}

// A plan with part-timers, starters, leavers and absences. Its requests may not suit them.
pub fn unchecked_patchy_plan(seed: u64) -> Plan {
  var rng = random.new(seed +% 1)
  var plan = if rng.below(2) == 0 { roomy_plan(seed) } else { random_plan(seed) }
  start = plan.period.from
  for edit person in plan.people {
    works = plan.workdays.filter(_ => rng.below(3) > 0)
    if rng.below(2) == 0 and not works.is_empty() { person.works = works }
    person.away = List.filled_by(rng.below(3), _ => {
      from = later(start, rng.below(period_length + 6) - 6)
      Dates { from, to: later(from, rng.below(7)) }
    })

    if person.joined is not none { continue }
    first_day = later(start, rng.below(period_length) - 10)
    if rng.below(4) == 0 { person.first_day = first_day }
    if rng.below(4) == 0 {
      person.last_day = later(first_day, rng.below(period_length + 10))
    }
  }

  plan
}

// The same, without the dates that can't be asked for.
fn patchy_plan(seed: u64) -> Plan {
  blank = Model { plan: unchecked_patchy_plan(seed) }
  requests = blank.plan.requests.filter_map(request => {
    who = request.who.map(name => Text(name))
    choices = ([request.dates] + request.fallbacks).filter(dates => blank.may_ask(who, dates))
    Request { ..request, dates: try choices.first(), fallbacks: copy choices[1..] }
  })

  without_repeats(Plan { ..blank.plan, requests })
}

// A plan in which about a quarter of the requests are promises. Not all of them can be kept.
pub fn promised_plan(seed: u64) -> Plan {
  var rng = random.new(seed +% 2)
  var plan = if rng.below(2) == 0 { roomy_plan(seed) } else { patchy_plan(seed) }
  for edit request in plan.requests {
    if rng.below(4) == 0 {
      request = Request { ..request, fallbacks: [], shortest: none, promised: true }
    }
  }

  without_repeats(plan)
}

// A plan that has one of its requests again, or nearly: for the same people in another order or for
// each alone, whole or in two parts, promised or not, and give or take a day at each end.
pub fn unchecked_echoed_plan(seed: u64) -> Plan {
  var rng = random.new(seed +% 3), plan = promised_plan(seed)
  blank = Model { plan }
  original = rng.choice(blank.plan.requests) else return plan
  var names: List<Name> = copy original.who
  rng.shuffle(edit names)
  parties: List<List<Name>> = if rng.below(2) == 0 { [names] } else { names.map(name => [name]) }
  for who in parties {
    for dates in echoes_of(edit rng, original.dates, blank.plan.period) {
      if not blank.may_ask(who.map(name => Text(name)), dates) { continue }
      echo = Request { who, rank: 1 + rng.below(3), dates, promised: rng.below(4) > 0 }
      plan.requests.insert(rng.below(plan.requests.size + 1), echo)
    }
  }

  plan
}

fn echoes_of(edit rng: Rng, dates: Dates, period: Dates) -> List<Dates> {
  middle = later(dates.from, 1 + rng.below(3))
  parts: List<Dates> = if rng.below(2) == 0 {
    [dates]
  } else {
    [Dates { ..dates, to: middle }, Dates { ..dates, from: middle }]
  }

  parts.filter_map(part => {
    from = later(part.from, rng.below(3) - 1)
    to = later(part.to, rng.below(3) - 1)
    if period.from <= from <= to <= period.to { Dates { from, to } } else { none }
  })
}

fn without_repeats(plan: Plan) -> Plan {
  blank = Model { plan }
  var requests = List<Request>()
  for at, request in plan.requests {
    if not blank.is_repeat(at) { requests.push(request) }
  }

  Plan { ..plan, requests }
}

// Half of the periods run over New Year, and a quarter have a leap day.
fn random_start(edit rng: Rng) -> Date {
  match rng.below(4) {
    0 => august(1)
    1 => date(2028, 2, 1 + rng.below(29))
    else => date(2025 + rng.below(4), 12, 2 + rng.below(30))
  }
}

fn later(start: Date, days: Int) -> Date { start.plus_days(days) else panic("it's before 9999") }

fn random_person(edit rng: Rng, name: Name, period: Dates) -> Person {
  year = period.from.year
  Person {
    name,
    skills: skills.filter(_ => rng.below(3) > 0),
    balance: rng.below(18),
    peak_years: List<Year>.filled_by(rng.below(3), _ => year - 1 - rng.below(3)),
    joined: if rng.below(3) == 0 { period.to.year - rng.below(4) } else { none },
  }
}

// Any four dates in a row have a working day, even with a weekend and the holiday among them.
fn random_dates(edit rng: Rng, start: Date) -> Dates {
  length = 4 + rng.below(8)
  from = later(start, rng.below(period_length - length + 1))
  Dates { from, to: later(from, length - 1) }
}

fn random_cover(edit rng: Rng, people: [Person], workdays: [Weekday], start: Date) -> Cover {
  skill = skills[rng.below(2)]
  var rule = cover(skill, 0)
  match rng.below(3) {
    0 => rule.dates = random_dates(edit rng, start)
    1 => rule.weekdays = List.filled_by(2, _ => workdays[rng.below(workdays.size)])
    else => {}
  }

  holders = joined_by(rule.dates?.from else start, people).count(person => person.skills.has(skill))
  Cover { ..rule, minimum: rng.below(holders + 1) }
}

fn joined_by(day: Date, people: [Person]) -> List<Person> {
  people.filter(person => (person.joined else 0) <= day.year)
}

// Returns none if it draws dates before anyone has joined.
fn random_request(edit rng: Rng, people: [Person], start: Date) -> Request? {
  choices = List.filled_by(1 + rng.below(3), _ => random_dates(edit rng, start))
  earliest = choices.map(dates => dates.from).min() else panic("it has a choice")
  var names = joined_by(earliest, people).map(person => person.name)
  if names.is_empty() { return none }
  rng.shuffle(edit names)
  names.truncate([1, 1, 1, 2, 2, 3][rng.below(6)])
  Request {
    who: names,
    rank: 1 + rng.below(3),
    dates: choices[0],
    fallbacks: copy choices[1..],
    shortest: if rng.below(2) == 0 { 1 + rng.below(4) } else { none },
  }
}
