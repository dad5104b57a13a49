// Short ways to write plans in tests. They're set in August 2027, whose Mondays are the 2nd, 9th,
// 16th, 23rd and 30th.
import time { Date }
import ../vacation_rounds { Team, report, settle }
import ./plan { Count, Cover, Dates, Name, Names, Person, Plan, Positive, Request }
import ./roster { Roster }
import ./team { Day, MemberId, Span }

// Their MemberIds, in a plan that lists them first, and in this order.
pub const ann = 0
pub const bo = 1
pub const cy = 2

pub fn date(year: Int, month: Int, day: Int) -> Date {
  Date.of(year, month, day) else panic("that isn't a date")
}

pub fn august(day: Int) -> Date { date(2027, 8, day) }

pub fn dates(from: Int, to: Int) -> Dates { Dates { from: august(from), to: august(to) } }

// Unlike `dates`, this counts a team's working days from 0, and leaves out `end`.
pub fn days(start: Day, end: Day) -> Span { Span { start, end } }

pub fn nurse(name: Name, balance: Count = 20) -> Person {
  Person { name, skills: ["nurse"], balance }
}

// A nurse who works from Monday to Wednesday.
pub fn part_timer(name: Name, balance: Count = 20) -> Person {
  Person { ..nurse(name, balance), works: [:mon, :tue, :wed] }
}

pub fn cover(skill: Name, minimum: Count) -> Cover {
  Cover { skill, minimum, dates: none, weekdays: none }
}

pub fn ask(who: Names, from: Int, to: Int, rank: Positive = 1) -> Request {
  Request { who, rank, dates: dates(from, to) }
}

pub fn promise(who: Names, from: Int, to: Int, rank: Positive = 1) -> Request {
  Request { ..ask(who, from, to, rank), promised: true }
}

// From a Monday to a Friday, with two weeks on each side of New Year.
pub fn winter() -> Dates { Dates { from: date(2027, 12, 20), to: date(2028, 1, 14) } }

// A plan for the whole month, which needs `minimum` nurses at work each day.
pub fn ward(people: List<Person>, minimum: Count, requests: List<Request> = []) -> Plan {
  Plan { period: dates(1, 31), cover: [cover("nurse", minimum)], people, requests }
}

pub fn report_on(plan: Plan) -> Text { report(settle(Team(plan))) }

// Says whether the roster's balances and days have room for `party` to take all of `span`.
pub fn fits(roster: Roster, party: [MemberId], span: Span) -> Bool {
  party.all(member => roster.cost_after_promises(member, span) <= roster.days_left(member))
    and span.days().all(day => roster.is_open(party, day))
}
