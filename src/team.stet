// A plan that has been checked, with its names and dates turned into positions in lists. Only
// working days are numbered, so the rules never have to think about weekends or holidays.
//
// This file has the types and their queries. To see how a Team is made, read team/from_plan.stet.
part team/from_plan, team/days, team/people, team/cover, team/requests, team/repeats, team/specs

import time { Date, Year }
import unicode
import ./plan { Count, Cover, Dates, Person, Plan, Positive, Request, Weekday }
import ./plan_error { PlanError }

pub type Day = Size       // a position in Team.days
pub type MemberId = Size  // a position in Team.members

// The working days from `start` up to `end`, which isn't included.
pub data Span { start: Day, end: Day } where start < end

pub fn Span.length(self) -> Int { @end - @start }
pub fn Span.has(self, day: Int) -> Bool { @start <= day < @end }
pub fn Span.overlaps(self, other: Span) -> Bool { @start < other.end and other.start < @end }

internal fn Span.days(self) -> List<Day> {
  claim result == range_list(@start, @end)

  List<Day>.filled_by(@length(), at => @start + at)
}

pub data Member {
  name: Text,
  balance: Count,
  first_day: Day,          // the first on which they're on the team
  end_day: Day,            // the one after their last
  due_in: List<Bool>,      // for each Day, whether they'd be at work if they had no leave
  absent: List<Bool>,      // for each Day, whether it's in their `away`, even if they never work it
  wait_starts: List<Int>,  // each earlier year after which they began to wait, latest first
}

// `minimums` says how many of the holders have to be at work, for each Day.
pub data Skill { name: Text, holders: List<MemberId>, minimums: List<Count> }

// A plan's Request, once it's checked. `choices` has the dates that were asked for, and then the
// fallbacks.
pub data TeamRequest {
  party: List<MemberId>,
  rank: Int,
  choices: List<Span>,
  shortest: Positive? = none,
  promised: Bool = false,
}

pub type Team {
  pub readonly year: Year,  // the year in which the period starts
  pub readonly days: List<Date>,
  pub readonly peak_weeks: List<Span>,
  pub readonly members: List<Member>,
  pub readonly skills: List<Skill>,          // only those that have a minimum
  pub readonly requests: List<TeamRequest>,  // promises, then the rest by rank. Ties are as listed
}
  claim every skill in @skills { skill.has_enough_holders(@days.size) }
  claim every member in @members { member.has_history_before(@year) }
  claim every member in @members { member.due_in.size == @days.size }
  claim every request in @requests { request.names_only(@members.size) }
  claim every request in @requests { request.is_for_days_at_work(@members) }
  claim every request in @requests { request.is_fixed_if_promised() }
  claim are_ranked(@requests)

  // Nothing is entered twice, as two requests or as a request and its promises.
  claim has_no_doubles(@requests, @members)
  claim every request in @requests { not request.is_met_by_promises(@requests, @members) }

pub spec fn is_due_in(members: [Member], member: Int, day: Int) -> Bool {
  0 <= member < members.size
    and 0 <= day < members[member].due_in.size
    and members[member].due_in[day]
}

pub spec fn is_absent(members: [Member], member: Int, day: Int) -> Bool {
  0 <= member < members.size
    and 0 <= day < members[member].absent.size
    and members[member].absent[day]
}

// Before any promise, a request's days are those on which at least one of its people is due in.
pub spec fn is_day_before_promises(members: [Member], party: [MemberId], day: Int) -> Bool {
  any member in party { is_due_in(members, member, day) }
}

internal fn days_before_promises(members: [Member], party: [MemberId], span: Span) -> List<Day> {
  claim result
    == range_list(span.start, span.end).filter(day => is_day_before_promises(members, party, day))

  span.days().filter(day => has_day_before_promises(members, party, day))
}

fn has_day_before_promises(members: [Member], party: [MemberId], day: Day) -> Bool {
  claim result == is_day_before_promises(members, party, day)

  party.any(member => members[member].due_in[day])
}

// Lists the days in `span` on which any of `party` is due in. This is for other projects, and it
// ignores promises, so it may have days that a request skips. `Answer.days` has those of a grant.
pub fn Team.days_of(self, party: [MemberId], span: Span) -> List<Day> {
  claim result
    == range_list(span.start, span.end).filter(day => is_day_before_promises(@members, party, day))

  days_before_promises(@members, party, span)
}

// Counts the days in `span` on which someone is due in. This is for other projects, and it ignores
// promises, so it's more than they'd pay if `span` runs over one. `Answer.costs` has what they pay.
pub fn Team.cost(self, member: MemberId, span: Span) -> Size {
  claim result == days_due(@members, member, span.start, span.end)

  @members[member].due_in[span.start..span.end].count(is_due => is_due)
}

// Counts the days from `start` up to `end` on which someone is due in.
spec fn days_due(members: [Member], member: Int, start: Int, end: Int) -> Int {
  range_list(start, end).count(day => is_due_in(members, member, day))
}

// Says that two spans have no day in common on which this member is due in.
pub spec fn are_apart(members: [Member], member: Int, a: Span, b: Span) -> Bool {
  every day in a.start..a.end {
    if b.start <= day < b.end { not is_due_in(members, member, day) }
  }
}

// Says whether two spans share a day on which someone is due in. That's before promises, so a day
// counts even if it's promised to them.
pub fn Team.is_due_in_both(self, member: MemberId, a: Span, b: Span) -> Bool {
  claim result == not are_apart(@members, member, a, b)

  any day in max(a.start, b.start)..min(a.end, b.end) { @members[member].due_in[day] }
}

// Lists the days on which a skill is below its minimum before any leave.
pub fn Team.short_days(self, skill: Skill) -> List<Day> {
  claim every day: Day {
    result.has(day)
      == (day < skill.minimums.size
        and skill.holders.count(holder => is_due_in(@members, holder, day)) < skill.minimums[day])
  }

  var short = List<Day>()
  for day, minimum in skill.minimums {
    if skill.holders.count(holder => @members[holder].due_in[day]) < minimum { short.push(day) }
  }

  short
}

// Says that its people are on the team throughout each choice, and that each has a day to take off.
spec fn TeamRequest.is_for_days_at_work(self, members: [Member]) -> Bool {
  every choice in @choices {
    (every member in @party { is_on_team(members, member, choice) })
      and any day in choice.start..choice.end { is_day_before_promises(members, @party, day) }
  }
}

spec fn is_on_team(members: [Member], member: MemberId, span: Span) -> Bool {
  member < members.size
    and members[member].first_day <= span.start
    and span.end <= members[member].end_day
}

// Says that it names at least one member, nobody else, and nobody twice.
pub spec fn TeamRequest.names_only(self, member_count: Int) -> Bool {
  not @party.is_empty()
    and are_distinct(@party)
    and every member in @party { member < member_count }
}

spec fn TeamRequest.is_fixed_if_promised(self) -> Bool {
  if @promised { @choices.size == 1 and @shortest is none }
}

spec fn are_distinct(party: [MemberId]) -> Bool {
  every i in 0..party.size {
    every j in 0..i { party[j] != party[i] }
  }
}

// Says that `wait_starts` has only earlier years, latest first. The first Year is 0.
spec fn Member.has_history_before(self, year: Int) -> Bool {
  every i, start in @wait_starts {
    -1 <= start < year and every j in 0..i { start < @wait_starts[j] }
  }
}

// Says that each day has a minimum, which the holders could meet if they were all due in.
spec fn Skill.has_enough_holders(self, day_count: Int) -> Bool {
  @minimums.size == day_count and every minimum in @minimums { minimum <= @holders.size }
}
