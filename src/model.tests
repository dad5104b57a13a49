// A slow and obvious version of the rules, which works on the plan's own names and dates and calls
// none of the library's code.
import time { Date }
import ./plan { Dates, Person, Plan, Request }

pub type Verdict = first_choice | fallback | shorter_break | refused(shortest: Int?)

pub data Outcome {
  round: Int,  // 0 for a promise
  who: List<Text>,
  rank: Int?,  // none for a promise
  verdict: Verdict,
  leave: List<Date> = [],              // the request's days that were granted
  paid: List<Int> = [],                // how many of them each of `who` pays for
  passed_over: List<List<Date>> = [],  // the days of each choice that didn't fit
  blocked: List<Text> = [],            // a line for each cause on each of those days, sorted
}

pub data Model { plan: Plan, outcomes: List<Outcome> = [] }

pub fn settle(plan: Plan) -> Model {
  var model = Model { plan }
  for request in plan.requests {
    if request.promised {
      model.outcomes.push(Outcome { ..model.decide(request, 0), rank: none })
    }
  }

  ordinary = plan.requests.filter(request => not request.promised)
  var open = ordinary.sorted_by(request => request.rank), round = 1
  while not open.is_empty() {
    if model.next_request(open, round) is some(at) {
      outcome = model.decide(open.remove(at), round)
      model.outcomes.push(outcome)
    } else {
      round += 1
    }
  }

  model
}

// Calls people in order, until everyone named in some request that can be decided has been called,
// or until someone can go on past their linked requests.
fn Model.next_request(self, open: [Request], round: Int) -> Int? {
  var called = List<Text>()
  for person in @plan.people.sorted_by(person => @history(person)) {
    has_grant = @has_grant(person.name, round)
    if not has_grant { called.push(person.name) }

    for at, request in open {
      is_next = request.who.all(name => {
        called.has(name) and open.find_where(other => other.who.has(name)) == at
      })

      if is_next { return at }
    }

    // If their best request is due, they wait for it. If it's their own, it was returned above.
    theirs = open.filter(request => request.who.has(person.name))
    if has_grant or theirs.is_empty() or @is_due(theirs[0], open, round) { continue }
    own = theirs.find_where(request => request.who.size == 1) else continue
    if not @could_spoil(person, theirs[own], theirs[..own]) { return open.find(theirs[own]) }
  }

  none
}

fn Model.has_grant(self, name: Str, round: Int) -> Bool {
  @outcomes.any(outcome => {
    outcome.round == round
      and outcome.who.any(named => named == name)
      and not outcome.leave.is_empty()
  })
}

fn Model.is_due(self, request: Request, open: [Request], round: Int) -> Bool {
  request.who.all(name => {
    not @has_grant(name, round)
      and open.find_where(other => other.who.has(name)) == open.find(request)
  })
}

fn Model.could_spoil(self, person: Person, own: Request, better: [Request]) -> Bool {
  // `own` is unlinked, so all of its days are ones that this person needs.
  wanted = better.flat_map(request => @choices(request).flat_map(days => days))
  if @choices(own).any(days => days.any(date => wanted.has(date))) { return true }

  cost = ([own] + better).sum(request => {
    @choices(request).map(days => @own_days(person.name, days).size).max() else 0
  })

  @leave_of(person.name).size + cost > person.balance
}

fn Model.choices(self, request: Request) -> List<List<Date>> {
  ([request.dates] + request.fallbacks).map(
    dates => @days_after_promises(request.who.map(name => name), dates)
  )
}

pub fn Model.days_before_promises(self, who: List<Text>, dates: Dates) -> List<Date> {
  @working_days(dates).filter(date => who.any(name => is_due_in(@person(name), date)))
}

fn Model.days_after_promises(self, who: List<Text>, dates: Dates) -> List<Date> {
  @working_days(dates).filter(date => who.any(name => @needs(name, date)))
}

// Dates that have no days left are shown with the days that were promised.
pub fn Model.days_shown(self, who: List<Text>, dates: Dates) -> List<Date> {
  left = @days_after_promises(who, dates)
  if left.is_empty() { @days_before_promises(who, dates) } else { left }
}

fn Model.own_days(self, name: Str, days: [Date]) -> List<Date> {
  days.filter(date => @needs(name, date))
}

fn Model.needs(self, name: Str, date: Date) -> Bool {
  is_due_in(@person(name), date) and not @outcomes.any(outcome => {
    outcome.round == 0 and outcome.who.any(named => named == name) and outcome.leave.has(date)
  })
}

fn Model.person(self, name: Str) -> read Person {
  @plan.people.first_where(person => person.name == name) else panic("{name} is on the team")
}

pub fn is_on_team(person: Person, date: Date) -> Bool {
  (person.joined else 0) <= date.year
    and (person.first_day else date) <= date
    and date <= (person.last_day else date)
}

// `date` is a working day.
pub fn is_due_in(person: Person, date: Date) -> Bool {
  works = person.works.map(days => days.any(day => Int(day) + 1 == date.weekday())) else true
  works and is_on_team(person, date) and not is_absent(person, date)
}

fn is_absent(person: Person, date: Date) -> Bool { person.away.any(dates => within(dates, date)) }

// Says whether these people may ask for these dates.
pub fn Model.may_ask(self, who: List<Text>, dates: Dates) -> Bool {
  not @days_before_promises(who, dates).is_empty()
    and @working_days(dates).all(date => who.all(name => is_on_team(@person(name), date)))
}

// Says whether the plan's request `at` this position is an earlier one over again, or asks only for
// what's promised.
pub fn Model.is_repeat(self, at: Int) -> Bool {
  request = @plan.requests[at]
  who = request.who.map(name => Text(name))
  is_double = @plan.requests[..at].any(other => {
    Set.of(other.who) == Set.of(request.who)
      and @days_before_promises(who, other.dates) == @days_before_promises(who, request.dates)
  })

  is_double
    or (not request.promised and request.who.all(name => {
      promises = @plan.requests.filter(other => other.promised and other.who.has(name))
      @days_before_promises([name], request.dates)
        .all(date => promises.any(other => within(other.dates, date)))
    }))
}

pub fn Model.history(self, person: Person) -> List<Int> {
  this_year = @plan.period.from.year
  has_peak = @leave_of(person.name).any(date => @is_peak(date))
  joined_in = person.joined else person.first_day?.year
  joined = joined_in.map(year => if year > this_year { this_year } else { year })
  var years = List<Int>()
  for year in reverse 2000..=this_year {
    is_start = person.peak_years.any(had => had == year) or joined == year + 1
    if is_start or (year == this_year and has_peak) { years.push(year) }
  }

  years
}

fn Model.decide(self, request: Request, round: Int) -> Outcome {
  var outcome = Outcome {
    round,
    who: request.who.map(name => name),
    rank: request.rank,
    verdict: :refused(request.shortest),
  }

  choices = @choices(request)
  for at, dates in [request.dates] + request.fallbacks {
    days = @days_shown(outcome.who, dates)
    problems = if choices[at].is_empty() {
      request.who.flat_map(
        name => @days_before_promises([name], dates).map(date => "{date} leave {name}")
      )
    } else {
      @problems(request, days)
    }

    if problems.is_empty() {
      return Outcome {
        ..outcome,
        verdict: if at == 0 { :first_choice } else { :fallback },
        leave: days,
        paid: request.who.map(name => @own_days(name, days).size),
      }
    }

    outcome.passed_over.push(days)
    outcome.blocked = (outcome.blocked + problems.map(problem => "{at} {problem}")).sorted()
  }

  shortest = request.shortest else return outcome
  for length in reverse shortest..99 {
    for days in choices {
      for start in 0..days.size - length + 1 {
        part = copy days[start..start + length]
        together = part.count(date => request.who.all(name => not is_absent(@person(name), date)))
        if together >= shortest and @problems(request, part).is_empty() {
          paid = request.who.map(name => @own_days(name, part).size)
          return Outcome { ..outcome, verdict: :shorter_break, leave: part, paid }
        }
      }
    }
  }

  outcome
}

fn Model.problems(self, request: Request, days: [Date]) -> List<Text> {
  var problems = List<Text>()
  for at, date in days {
    taken_off =
      @plan.people.filter(person => request.who.has(person.name) and @needs(person.name, date))
    for person in taken_off {
      leave = @leave_of(person.name)
      asked = @own_days(person.name, days[..at + 1])
      if leave.has(date) { problems.push("{date} leave {person.name}") }
      if not leave.has(date) and Set.of(leave + asked).size > person.balance {
        problems.push("{date} balance {person.name}")
      }
    }

    for rule in @plan.cover {
      if not taken_off.any(person => person.skills.has(rule.skill)) { continue }
      if @spare(rule.skill, date, request.who.map(name => name)) < 0 {
        problems.push_unique("{date} cover {rule.skill}")
      }
    }
  }

  problems
}

// How many more with this skill could take leave on a date, once those in `leaving` have gone.
pub fn Model.spare(self, skill: Str, date: Date, leaving: List<Text> = []) -> Int {
  var needed = 0
  for rule in @plan.cover {
    if rule.dates is some(dates) and not within(dates, date) { continue }
    if rule.weekdays is some(weekdays) and not weekdays.any(day => Int(day) + 1 == date.weekday()) {
      continue
    }

    if rule.skill == skill and rule.minimum > needed { needed = rule.minimum }
  }

  present = @plan.people.count(person => {
    person.skills.any(name => name == skill)
      and is_due_in(person, date)
      and not leaving.has(person.name)
      and not @leave_of(person.name).has(date)
  })

  present - needed
}

pub fn Model.is_peak(self, date: Date) -> Bool { @plan.peak_weeks.any(week => within(week, date)) }

pub fn Model.leave_of(self, name: Str) -> List<Date> {
  granted = @outcomes
    .filter(outcome => outcome.who.any(named => named == name))
    .flat_map(outcome => outcome.leave)
  Set.of(granted).keys().filter(date => is_due_in(@person(name), date))
}

pub fn Model.working_days(self, dates: Dates) -> List<Date> {
  dates.from.through(dates.to).filter(date => {
    @plan.workdays.any(day => Int(day) + 1 == date.weekday()) and not @plan.holidays.has(date)
  })
}

fn within(dates: Dates, date: Date) -> Bool { dates.from <= date and date <= dates.to }
