// Says what it means for a Team to match its plan. The other modules' claims are about a Team, and
// these carry them back to the manager's own names and dates.
part of team

spec fn Team.has_people_of(self, plan: Plan) -> Bool {
  @members.size == plan.people.size and every id, person in plan.people {
    @members[id].stands_for(person, plan.period.from.year, @days)
  }
}

spec fn Member.stands_for(self, person: Person, plan_year: Int, days: [Date]) -> Bool {
  @name == person.name
    and @balance == person.balance
    and is_first_day(@first_day, person, days)
    and is_end_day(@end_day, person, days)
    and are_days_due(@due_in, person, days)
    and are_days_absent(@absent, person, days)
    and every year: Int {
      @wait_starts.has(year) == began_waiting_after(person, year, plan_year)
    }
}

spec fn is_first_day(first: Int, person: Person, days: [Date]) -> Bool {
  opaque
  every day, date in days { (first <= day) == has_started(person, date) }
}

spec fn is_end_day(end: Int, person: Person, days: [Date]) -> Bool {
  opaque
  every day, date in days { (day < end) == has_not_left(person, date) }
}

// Someone is due in on a working day that's one of their `works`, while they're on the team, and
// not absent.
spec fn are_days_due(due_in: [Bool], person: Person, days: [Date]) -> Bool {
  opaque
  due_in.size == days.size and every day, date in days {
    due_in[day]
      == ((if person.works is some(weekdays) { falls_on(date, weekdays) })
        and has_started(person, date)
        and has_not_left(person, date)
        and every dates in person.away { not is_within(date, dates) })
  }
}

spec fn are_days_absent(absent: [Bool], person: Person, days: [Date]) -> Bool {
  opaque
  absent.size == days.size and every day, date in days {
    absent[day] == any dates in person.away { is_within(date, dates) }
  }
}

spec fn has_started(person: Person, date: Date) -> Bool {
  (if person.joined is some(year) { year <= date.year })
    and (if person.first_day is some(first) { first <= date })
}

spec fn has_not_left(person: Person, date: Date) -> Bool {
  if person.last_day is some(last) { date <= last }
}

spec fn has_sound_terms(person: Person, workdays: [Weekday]) -> Bool {
  (if person.works is some(weekdays) {
    weekdays.size > 0 and every weekday in weekdays { workdays.has(weekday) }
  })
    and (person.joined is none or person.first_day is none)
    and (if person.last_day is some(last) { has_started(person, last) })
}

spec fn has_four_digit_years(person: Person) -> Bool {
  (every year in person.peak_years { year >= 1000 })
    and (if person.joined is some(year) { year >= 1000 })
}

// Their peak weeks were before the plan's year, and they don't join in a year after the period.
spec fn has_no_late_years(person: Person, period: Dates) -> Bool {
  (every year in person.peak_years { year < period.from.year })
    and (if joining_year(person) is some(joined) { joined <= period.to.year })
}

spec fn joining_year(person: Person) -> Int? {
  if person.first_day is some(first) { first.year } else { person.joined }
}

// A wait begins with a peak week, or in the year before joining. Whoever joins after the plan's
// year counts as joining in it.
spec fn began_waiting_after(person: Person, year: Int, plan_year: Int) -> Bool {
  (any had in person.peak_years { had == year })
    or (joining_year(person) is some(joined)
      and year + 1 == if joined > plan_year { plan_year } else { joined })
}

spec fn are_working_days(days: [Date], plan: Plan) -> Bool {
  are_in_order(days) and every date: Date {
    days.has(date)
      == (is_within(date, plan.period)
        and falls_on(date, plan.workdays)
        and not plan.holidays.has(date))
  }
}

spec fn are_in_order(days: [Date]) -> Bool {
  every i in 0..days.size {
    every j in 0..i { days[j] < days[i] }
  }
}

spec fn are_spans_of(spans: [Span], runs: [Dates], days: [Date]) -> Bool {
  spans.size == runs.size and every at, dates in runs { spans[at].stands_for(dates, days) }
}

spec fn Span.stands_for(self, dates: Dates, days: [Date]) -> Bool {
  @end <= days.size and every day, date in days { (@start <= day < @end) == is_within(date, dates) }
}

// The requests are the plan's, in some order that has the promises as they're listed.
spec fn are_requests_of(requests: [TeamRequest], plan: Plan, days: [Date]) -> Bool {
  any listed: List<TeamRequest> {
    are_listed_in(listed, plan, days)
      and is_permutation(requests, listed)
      and requests.filter(request => request.promised) == listed.filter(request => request.promised)
  }
}

spec fn are_listed_in(requests: [TeamRequest], plan: Plan, days: [Date]) -> Bool {
  requests.size == plan.requests.size
    and every at, asked in plan.requests { requests[at].stands_for(asked, plan, days) }
}

spec fn TeamRequest.stands_for(self, asked: Request, plan: Plan, days: [Date]) -> Bool {
  opaque
  @rank == asked.rank
    and @shortest == asked.shortest
    and @promised == asked.promised
    and are_spans_of(@choices, [asked.dates] + asked.fallbacks, days)
    and @party.size == asked.who.size
    and every at, member in @party {
      member < plan.people.size and is_same_name(plan.people[member].name, asked.who[at])
    }
}

// Promises come first, and the rest go by rank.
spec fn are_ranked(requests: [TeamRequest]) -> Bool {
  every i in 0..requests.size {
    every j in 0..i {
      requests[j].promised or (not requests[i].promised and requests[j].rank <= requests[i].rank)
    }
  }
}

spec fn are_ids_of(ids: Map<Text, MemberId>, plan: Plan) -> Bool {
  every key, id in ids {
    id < plan.people.size and key == unicode.name_key(plan.people[id].name)
  }
}

// Every minimum in the plan is kept, and no day needs more than one of them asks for.
spec fn are_cover_of(skills: [Skill], plan: Plan, days: [Date]) -> Bool {
  (every rule in plan.cover {
    any skill in skills { skill.enforces(rule, days) }
  }) and every skill in skills { skill.comes_from(plan, days) }
}

// Only working days are guarded. So each date of the period that a minimum asks for by its weekday
// has to be one, unless it's a holiday.
spec fn have_every_named_day(days: [Date], plan: Plan) -> Bool {
  every rule in plan.cover {
    every date: Date {
      if rule.weekdays is not none and applies(rule, date) and is_within(date, plan.period) {
        days.has(date) or plan.holidays.has(date)
      }
    }
  }
}

spec fn Skill.enforces(self, rule: Cover, days: [Date]) -> Bool {
  is_same_name(@name, rule.skill) and reach(@minimums, rule, days)
}

spec fn reach(minimums: [Count], rule: Cover, days: [Date]) -> Bool {
  minimums.size == days.size and every day, date in days {
    if applies(rule, date) { minimums[day] >= rule.minimum }
  }
}

spec fn Skill.comes_from(self, plan: Plan, days: [Date]) -> Bool {
  are_holders(@holders, @name, plan) and are_asked_for(@minimums, @name, plan.cover, days)
}

spec fn are_asked_for(minimums: [Count], skill: Str, rules: [Cover], days: [Date]) -> Bool {
  minimums.size == days.size and every day, minimum in minimums {
    minimum == 0 or any rule in rules {
      is_same_name(rule.skill, skill) and applies(rule, days[day]) and rule.minimum == minimum
    }
  }
}

// Everyone who has the skill is listed once, and nobody else is.
spec fn are_holders(holders: [MemberId], skill: Str, plan: Plan) -> Bool {
  (every i, id in holders {
    id < plan.people.size and every j in 0..i { holders[j] < id }
  }) and every id, person in plan.people { holders.has(id) == has_skill(person, skill) }
}

spec fn has_skill(person: Person, skill: Str) -> Bool {
  any name in person.skills { is_same_name(name, skill) }
}

spec fn applies(rule: Cover, date: Date) -> Bool {
  (if rule.dates is some(dates) { is_within(date, dates) })
    and (if rule.weekdays is some(weekdays) { falls_on(date, weekdays) })
}

spec fn is_within(date: Date, dates: Dates) -> Bool { dates.from <= date and date <= dates.to }

spec fn falls_on(date: Date, weekdays: [Weekday]) -> Bool {
  any weekday in weekdays { Int(weekday) + 1 == date.weekday() }
}

spec fn is_same_name(a: Str, b: Str) -> Bool { unicode.name_key(a) == unicode.name_key(b) }
