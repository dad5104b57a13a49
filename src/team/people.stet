// Checks the plan's people, and makes a Member of each.
part of team

const earliest_year = 1000

// Returns each member's id, by the `name_key` of their name.
fn member_ids(plan: Plan) -> Map<Text, MemberId> {
  claim if succeeds { are_ids_of(result, plan) }

  var ids = Map<Text, MemberId>()
  for id, person in plan.people {
    key = unicode.name_key(person.name)
    if ids.has(key) { fail PlanError.repeated_name(person.name) }
    ids[key] = id
  }

  ids
}

// These are all the checks of a person's own fields. Each goes over everyone before the next
// begins. A single loop would change which of two people's mistakes is reported.
fn check_people(plan: Plan) {
  claim succeeds == every person in plan.people {
    has_sound_terms(person, plan.workdays)
      and has_four_digit_years(person)
      and has_no_late_years(person, plan.period)
  }

  for person in plan.people { check_terms(person, plan.workdays) }
  for person in plan.people { check_no_year_is_short(person) }
  for person in plan.people { check_no_year_is_late(person, plan.period) }
}

// Someone's terms are the weekdays that they work, and when they join and leave.
fn check_terms(person: Person, workdays: [Weekday]) {
  claim succeeds == has_sound_terms(person, workdays)

  if person.works is some(weekdays) {
    if weekdays.is_empty() { fail PlanError.never_works(person.name) }
    for weekday in weekdays {
      if not workdays.has(weekday) { fail PlanError.works_on_day_off(person.name, weekday) }
    }
  }

  if person.joined is not none and person.first_day is not none {
    fail PlanError.joins_twice(person.name)
  }

  if person.last_day is some(last) and person.joins_after(last) {
    fail PlanError.leaves_before_joining(person.name)
  }
}

// A year such as 26 would be a wait of two thousand years, which puts someone ahead of everyone.
// A `first_day` is taken as written.
fn check_no_year_is_short(person: Person) {
  claim succeeds == has_four_digit_years(person)

  for year in person.peak_years {
    if year < earliest_year { fail PlanError.short_peak_year(person.name, year) }
  }

  if person.joined is some(year) and year < earliest_year {
    fail PlanError.short_joining_year(person.name, year)
  }
}

fn check_no_year_is_late(person: Person, period: Dates) {
  claim succeeds == has_no_late_years(person, period)

  for year in person.peak_years {
    if year >= period.from.year { fail PlanError.peak_year_not_past(person.name, year) }
  }

  if person.year_joined() is some(joined) and joined > period.to.year {
    fail PlanError.joins_after_period(person.name)
  }
}

fn member_of(person: Person, period: Dates, days: [Date]) -> Member {
  proved require are_in_order(days), has_four_digit_years(person), has_no_late_years(person, period)
  claim result.stands_for(person, period.from.year, days)
  claim result.has_history_before(period.from.year)

  var years = copy person.peak_years

  // A newcomer has missed as many years as someone who had a peak week in the year before.
  if person.year_joined() is some(joined) { years.push(min(joined, period.from.year) - 1) }

  years.sort_by(year => -year)
  prove every year: Int {
    years.has(year) == began_waiting_after(person, year, period.from.year)
  }

  years.dedup()
  Member {
    name: person.name,
    balance: person.balance,
    first_day: first_day_of(person, days),
    end_day: end_day_of(person, days),
    due_in: due_in_of(person, days),
    absent: absences_of(person, days),
    wait_starts: years,
  }
}

fn first_day_of(person: Person, days: [Date]) -> Day {
  proved require are_in_order(days)
  claim is_first_day(result, person, days)

  days.partition_point(date => person.joins_after(date))
}

fn end_day_of(person: Person, days: [Date]) -> Day {
  proved require are_in_order(days)
  claim is_end_day(result, person, days)

  days.partition_point(date => not person.leaves_before(date))
}

fn due_in_of(person: Person, days: [Date]) -> List<Bool> {
  claim are_days_due(result, person, days)

  days.map(date => person.is_due_on(date))
}

fn absences_of(person: Person, days: [Date]) -> List<Bool> {
  claim are_days_absent(result, person, days)

  days.map(date => person.is_absent_on(date))
}
