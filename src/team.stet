// A plan that has been checked, with its names and dates turned into positions in lists. Only
// working days are numbered, so the rules never have to think about weekends or holidays.
part team_specs, team_repeats

import time { Date, Year }
import unicode
import ./plan { Count, Cover, Dates, Person, Plan, Positive, Request, Weekday }
import ./plan_error { PlanError }

const earliest_year = 1000

pub type Day = Size       // a position in Team.days
pub type MemberId = Size  // a position in Team.members

// The working days from `start` up to `end`, which isn't included.
pub data Span { start: Day, end: Day } where start < end

pub fn Span.length(self) -> Int { @end - @start }
pub fn Span.has(self, day: Int) -> Bool { @start <= day < @end }
pub fn Span.overlaps(self, other: Span) -> Bool { @start < other.end and other.start < @end }

internal fn Span.days(self) -> List<Day> {
  claim result == range_list(@start, @end)

  List<Day>.filled_by(@length(), at => @start + at)
}

fn Span.dates(self, days: [Date]) -> Dates { Dates { from: days[@start], to: days[@end - 1] } }

pub data Member {
  name: Text,
  balance: Count,
  first_day: Day,          // the first on which they're on the team
  end_day: Day,            // the one after their last
  due_in: List<Bool>,      // for each Day, whether they'd be at work if they had no leave
  absent: List<Bool>,      // for each Day, whether it's in their `away`, even if they never work it
  wait_starts: List<Int>,  // each earlier year after which they began to wait, latest first
}

// `minimums` says how many of the holders have to be at work, for each Day.
pub data Skill { name: Text, holders: List<MemberId>, minimums: List<Count> }

// A plan's Request, once it's checked. `choices` has the dates that were asked for, and then the
// fallbacks.
pub data TeamRequest {
  party: List<MemberId>,
  rank: Int,
  choices: List<Span>,
  shortest: Positive? = none,
  promised: Bool = false,
}

pub type Team {
  pub readonly year: Year,  // the year in which the period starts
  pub readonly days: List<Date>,
  pub readonly peak_weeks: List<Span>,
  pub readonly members: List<Member>,
  pub readonly skills: List<Skill>,          // only those that have a minimum
  pub readonly requests: List<TeamRequest>,  // promises, then the rest by rank. Ties are as listed
}
  claim every skill in @skills { skill.has_enough_holders(@days.size) }
  claim every member in @members { member.has_history_before(@year) }
  claim every member in @members { member.due_in.size == @days.size }
  claim every request in @requests { request.names_only(@members.size) }
  claim every request in @requests { request.is_for_days_at_work(@members) }
  claim every request in @requests { request.is_fixed_if_promised() }
  claim are_ranked(@requests)

  // Nothing is entered twice, as two requests or as a request and its promises.
  claim has_no_doubles(@requests, @members)
  claim every request in @requests { not request.is_met_by_promises(@requests, @members) }

pub spec fn is_due_in(members: [Member], member: Int, day: Int) -> Bool {
  0 <= member < members.size
    and 0 <= day < members[member].due_in.size
    and members[member].due_in[day]
}

pub spec fn is_absent(members: [Member], member: Int, day: Int) -> Bool {
  0 <= member < members.size
    and 0 <= day < members[member].absent.size
    and members[member].absent[day]
}

// Before any promise, a request's days are those on which at least one of its people is due in.
pub spec fn is_day_before_promises(members: [Member], party: [MemberId], day: Int) -> Bool {
  any member in party { is_due_in(members, member, day) }
}

pub fn Team.days_of(self, party: [MemberId], span: Span) -> List<Day> {
  claim result
    == range_list(span.start, span.end).filter(day => is_day_before_promises(@members, party, day))

  days_before_promises(@members, party, span)
}

internal fn days_before_promises(members: [Member], party: [MemberId], span: Span) -> List<Day> {
  claim result
    == range_list(span.start, span.end).filter(day => is_day_before_promises(members, party, day))

  span.days().filter(day => has_day_before_promises(members, party, day))
}

fn has_day_before_promises(members: [Member], party: [MemberId], day: Day) -> Bool {
  claim result == is_day_before_promises(members, party, day)

  party.any(member => members[member].due_in[day])
}

// Counts the days from `start` up to `end` on which someone is due in.
spec fn days_due(members: [Member], member: Int, start: Int, end: Int) -> Int {
  range_list(start, end).count(day => is_due_in(members, member, day))
}

// Returns how much of their balance someone would pay for `span`, if none of it were promised.
pub fn Team.cost(self, member: MemberId, span: Span) -> Size {
  claim result == days_due(@members, member, span.start, span.end)

  @members[member].due_in[span.start..span.end].count(is_due => is_due)
}

// Says that two spans have no day in common on which this member is due in.
pub spec fn are_apart(members: [Member], member: Int, a: Span, b: Span) -> Bool {
  every day in a.start..a.end {
    if b.start <= day < b.end { not is_due_in(members, member, day) }
  }
}

// Says whether two spans share a day on which someone is due in. That's before promises, so a day
// counts even if it's promised to them.
pub fn Team.is_due_in_both(self, member: MemberId, a: Span, b: Span) -> Bool {
  claim result == not are_apart(@members, member, a, b)

  any day in max(a.start, b.start)..min(a.end, b.end) { @members[member].due_in[day] }
}

// Lists the days on which a skill is below its minimum before any leave.
pub fn Team.short_days(self, skill: Skill) -> List<Day> {
  claim every day: Day {
    result.has(day)
      == (day < skill.minimums.size
        and skill.holders.count(holder => is_due_in(@members, holder, day)) < skill.minimums[day])
  }

  var short = List<Day>()
  for day, minimum in skill.minimums {
    if skill.holders.count(holder => @members[holder].due_in[day]) < minimum { short.push(day) }
  }

  short
}

// Says that its people are on the team throughout each choice, and that each has a day to take off.
spec fn TeamRequest.is_for_days_at_work(self, members: [Member]) -> Bool {
  every choice in @choices {
    (every member in @party { is_on_team(members, member, choice) })
      and any day in choice.start..choice.end { is_day_before_promises(members, @party, day) }
  }
}

spec fn is_on_team(members: [Member], member: MemberId, span: Span) -> Bool {
  member < members.size
    and members[member].first_day <= span.start
    and span.end <= members[member].end_day
}

// Says that it names at least one member, nobody else, and nobody twice.
pub spec fn TeamRequest.names_only(self, member_count: Int) -> Bool {
  not @party.is_empty()
    and are_distinct(@party)
    and every member in @party { member < member_count }
}

spec fn TeamRequest.is_fixed_if_promised(self) -> Bool {
  if @promised { @choices.size == 1 and @shortest is none }
}

spec fn are_distinct(party: [MemberId]) -> Bool {
  every i in 0..party.size {
    every j in 0..i { party[j] != party[i] }
  }
}

// Says that `wait_starts` has only earlier years, latest first. The first Year is 0.
spec fn Member.has_history_before(self, year: Int) -> Bool {
  every i, start in @wait_starts {
    -1 <= start < year and every j in 0..i { start < @wait_starts[j] }
  }
}

// Says that each day has a minimum, which the holders could meet if they were all due in.
spec fn Skill.has_enough_holders(self, day_count: Int) -> Bool {
  @minimums.size == day_count and every minimum in @minimums { minimum <= @holders.size }
}

pub fn Team.new(plan: Plan) -> Team fails PlanError {
  claim if succeeds { result.year == plan.period.from.year }
  claim if succeeds { result.has_people_of(plan) }
  claim if succeeds {
    every person in plan.people { has_sound_terms(person, plan.workdays) }
  }

  claim if succeeds {
    every person in plan.people { has_four_digit_years(person) }
  }

  claim if succeeds { are_working_days(result.days, plan) }
  claim if succeeds {
    are_spans_of(result.peak_weeks, plan.peak_weeks, result.days)
  }

  claim if succeeds { are_cover_of(result.skills, plan, result.days) }
  claim if succeeds { have_every_named_day(result.days, plan) }
  claim if succeeds { are_requests_of(result.requests, plan, result.days) }

  check_cover_is_on_workdays(plan)
  ids = member_ids(plan)
  days = working_days(plan)
  peak_weeks = spans_of(plan.peak_weeks, plan.period, days)
  for person in plan.people { check_terms(person, plan.workdays) }
  for person in plan.people { check_years(person) }
  members = plan.people.map(person => member_of(person, plan.period, days))
  skills = covered_skills(plan, days)
  requests = ranked_requests(plan, ids, days)
  for request in requests { check_choices(request, members, days) }
  check_none_is_doubled(requests, members, days)
  check_none_is_promised_in_full(requests, members, days)
  Team { year: plan.period.from.year, days, peak_weeks, members, skills, requests }
}

// Only working days are guarded, so a minimum for any other day would be dropped.
fn check_cover_is_on_workdays(plan: Plan) {
  claim succeeds == every rule in plan.cover {
    if rule.weekdays is some(weekdays) {
      every weekday in weekdays { plan.workdays.has(weekday) }
    }
  }

  for rule in plan.cover {
    weekdays = rule.weekdays else continue
    for weekday in weekdays {
      if not plan.workdays.has(weekday) { fail PlanError.cover_on_day_off(rule.skill, weekday) }
    }
  }
}

fn working_days(plan: Plan) -> List<Date> {
  claim are_working_days(result, plan)

  holidays = Set.of(plan.holidays)
  plan.period.from.through(plan.period.to)
    .filter(date => plan.workdays.has(Weekday.of(date)) and not holidays.has(date))
}

// Returns each member's id, by the `name_key` of their name.
fn member_ids(plan: Plan) -> Map<Text, MemberId> {
  claim if succeeds { are_ids_of(result, plan) }

  var ids = Map<Text, MemberId>()
  for id, person in plan.people {
    key = unicode.name_key(person.name)
    if ids.has(key) { fail PlanError.repeated_name(person.name) }
    ids[key] = id
  }

  ids
}

fn check_terms(person: Person, workdays: [Weekday]) {
  claim succeeds == has_sound_terms(person, workdays)

  if person.works is some(weekdays) {
    if weekdays.is_empty() { fail PlanError.never_works(person.name) }
    for weekday in weekdays {
      if not workdays.has(weekday) { fail PlanError.works_on_day_off(person.name, weekday) }
    }
  }

  if person.joined is not none and person.first_day is not none {
    fail PlanError.joins_twice(person.name)
  }

  if person.last_day is some(last) and person.joins_after(last) {
    fail PlanError.leaves_before_joining(person.name)
  }
}

// A year such as 26 would be a wait of two thousand years, which puts someone ahead of everyone.
fn check_years(person: Person) {
  claim succeeds == has_four_digit_years(person)

  for year in person.peak_years {
    if year < earliest_year { fail PlanError.short_peak_year(person.name, year) }
  }

  if person.joined is some(year) and year < earliest_year {
    fail PlanError.short_joining_year(person.name, year)
  }
}

fn member_of(person: Person, period: Dates, days: [Date]) -> Member {
  proved require are_in_order(days), has_four_digit_years(person)
  claim fails
    == (person.peak_years.any(year => year >= period.from.year)
      or (joining_year(person) is some(joined) and joined > period.to.year))
  claim if succeeds {
    result.stands_for(person, period.from.year, days)
      and result.has_history_before(period.from.year)
  }

  var years = List<Int>()
  for at, year in person.peak_years {
    invariant years.size == at and every i in 0..at { years[i] == person.peak_years[i] }

    if year >= period.from.year { fail PlanError.peak_year_not_past(person.name, year) }
    years.push(year)
  }

  // A newcomer has missed as many years as someone who had a peak week in the year before.
  if person.year_joined() is some(joined) {
    if joined > period.to.year { fail PlanError.joins_after_period(person.name) }
    years.push(min(joined, period.from.year) - 1)
  }

  years.sort_by(year => -year)
  prove every year: Int {
    years.has(year) == began_waiting_after(person, year, period.from.year)
  }

  years.dedup()
  Member {
    name: person.name,
    balance: person.balance,
    first_day: first_day_of(person, days),
    end_day: end_day_of(person, days),
    due_in: due_in_of(person, days),
    absent: absences_of(person, days),
    wait_starts: years,
  }
}

fn first_day_of(person: Person, days: [Date]) -> Day {
  proved require are_in_order(days)
  claim is_first_day(result, person, days)

  days.partition_point(date => person.joins_after(date))
}

fn end_day_of(person: Person, days: [Date]) -> Day {
  proved require are_in_order(days)
  claim is_end_day(result, person, days)

  days.partition_point(date => not person.leaves_before(date))
}

fn due_in_of(person: Person, days: [Date]) -> List<Bool> {
  claim are_days_due(result, person, days)

  days.map(date => person.is_due_on(date))
}

fn absences_of(person: Person, days: [Date]) -> List<Bool> {
  claim are_days_absent(result, person, days)

  days.map(date => person.is_absent_on(date))
}

fn covered_skills(plan: Plan, days: [Date]) -> List<Skill> {
  claim if succeeds {
    every skill in result {
      skill.minimums.size == days.size
        and every minimum in skill.minimums { minimum <= skill.holders.size }
    }
  }

  claim if succeeds { are_cover_of(result, plan, days) }

  var skills = List<Skill>()
  for _, rules in plan.cover.group_by(rule => unicode.name_key(rule.skill)) {
    name = rules[0].skill
    holders = holders_of(plan, name)
    skills.push(Skill { name, holders, minimums: minimums_of(name, rules, holders.size, days) })
  }

  skills
}

// Returns the highest of one skill's minimums, for each day.
fn minimums_of(name: Str, rules: [Cover], holder_count: Size, days: [Date]) -> List<Count> {
  claim if succeeds {
    result.size == days.size and every minimum in result { minimum <= holder_count }
  }

  claim if succeeds {
    every rule in rules { reach(result, rule, days) }
  }

  claim if succeeds {
    every day, minimum in result {
      minimum == 0 or any rule in rules { applies(rule, days[day]) and rule.minimum == minimum }
    }
  }

  var minimums = List<Count>.filled(days.size, 0)
  for rule in rules {
    // Each of these is probably a typing mistake, which would leave a skill unguarded.
    if rule.minimum > holder_count {
      fail PlanError.too_few_holders(name, rule.minimum, holder_count)
    }

    if not days.any(date => rule.applies_on(date)) { fail PlanError.cover_never_applies(name) }

    for day, date in days {
      if rule.applies_on(date) { minimums[day] = max(minimums[day], rule.minimum) }
    }
  }

  minimums
}

fn holders_of(plan: Plan, skill: Str) -> List<MemberId> {
  claim are_holders(result, skill, plan)

  key = unicode.name_key(skill)
  var holders = List<MemberId>()
  for id, person in plan.people {
    if person.skills.any(name => unicode.name_key(name) == key) { holders.push(id) }
  }

  holders
}

fn ranked_requests(plan: Plan, ids: Map<Text, MemberId>, days: [Date]) -> List<TeamRequest> {
  proved require are_in_order(days)
  claim if succeeds and are_ids_of(ids, plan) {
    are_requests_of(result, plan, days) and are_ranked(result)
  }

  claim if succeeds and are_ids_of(ids, plan) {
    every request in result {
      request.names_only(plan.people.size) and request.is_fixed_if_promised()
    }
  }

  listed = plan.requests.map(asked => request_of(asked, plan, ids, days))
  var ordinary = listed.filter(request => not request.promised)
  ordinary.sort_by(request => request.rank)
  listed.filter(request => request.promised) + ordinary
}

fn request_of(asked: Request, plan: Plan, ids: Map<Text, MemberId>, days: [Date]) -> TeamRequest {
  proved require are_in_order(days)
  claim if succeeds and are_ids_of(ids, plan) {
    result.stands_for(asked, plan, days)
      and result.names_only(plan.people.size)
      and result.is_fixed_if_promised()
  }

  party = party_of(asked.who, ids)
  if asked.promised and (not asked.fallbacks.is_empty() or asked.shortest is not none) {
    fail PlanError.flexible_promise(party.map(member => plan.people[member].name))
  }

  choices = spans_of(
    [asked.dates] + asked.fallbacks,
    plan.period,
    days,
  ) catch :no_working_day(dates) {
    fail PlanError.nobody_due_in(party.map(member => plan.people[member].name), dates)
  }

  TeamRequest {
    party,
    rank: asked.rank,
    choices,
    shortest: asked.shortest,
    promised: asked.promised,
  }
}

fn check_choices(request: TeamRequest, members: [Member], days: [Date]) {
  claim succeeds == request.is_for_days_at_work(members)

  for at, member in request.party {
    invariant every earlier in request.party[..at] {
      every choice in request.choices { is_on_team(members, earlier, choice) }
    }

    for choice in request.choices { check_is_on_team(members[member], choice, days) }
  }

  for choice in request.choices {
    if not any day in choice.start..choice.end {
      has_day_before_promises(members, request.party, day)
    } {
      fail PlanError.nobody_due_in(request.names(members), choice.dates(days))
    }
  }
}

fn TeamRequest.names(self, members: [Member]) -> List<Text> {
  @party.map(member => members[member].name)
}

fn check_is_on_team(member: Member, span: Span, days: [Date]) {
  claim succeeds == (member.first_day <= span.start and span.end <= member.end_day)

  if span.start < member.first_day {
    fail PlanError.leave_before_joining(member.name, days[span.start])
  }

  if span.end > member.end_day {
    fail PlanError.leave_after_last_day(member.name, days[max(span.start, member.end_day)])
  }
}

fn party_of(names: [Text], ids: Map<Text, MemberId>) -> List<MemberId> {
  claim if succeeds {
    result.size == names.size
      and every at, name in names { ids.get(unicode.name_key(name)) == result[at] }
  }

  claim if succeeds { are_distinct(result) }

  var party = List<MemberId>()
  for name in names {
    id = ids.get(unicode.name_key(name)) else fail PlanError.unknown_person(name)
    if party.has(id) { fail PlanError.linked_to_self(name) }
    party.push(id)
  }

  party
}

fn spans_of(runs: [Dates], period: Dates, days: [Date]) -> List<Span> {
  proved require are_in_order(days)
  claim if succeeds { are_spans_of(result, runs, days) }

  runs.map(dates => span_of(dates, period, days))
}

fn span_of(dates: Dates, period: Dates, days: [Date]) -> Span {
  proved require are_in_order(days)
  claim if succeeds { result.stands_for(dates, days) }

  // The plan says nothing about the cover that's needed outside its period.
  if not (period.has(dates.from) and period.has(dates.to)) { fail PlanError.outside_period(dates) }

  start = days.partition_point(date => date < dates.from)
  end = days.partition_point(date => date <= dates.to)
  if start >= end { fail PlanError.no_working_day(dates) }
  Span { start, end }
}
