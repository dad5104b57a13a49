// What a manager supplies, in the manager's terms: names and dates. The team module checks that a
// plan's parts agree with each other.
import json { Json }
import time { Date }
import unicode

pub type Name = Text where not unicode.trim(it).is_empty(), "can't be blank"
pub type Count = Int where it >= 0, "can't be negative"
pub type Positive = Int where it >= 1, "must be at least 1"
pub type Weekday = mon | tue | wed | thu | fri | sat | sun

// A run of dates that includes both of its ends.
pub data Dates { from: Date, to: Date } where from <= to, "ends before it starts"

pub data Plan {
  period: Dates,
  workdays: List<Weekday> = [:mon, :tue, :wed, :thu, :fri],
  holidays: List<Date> = [],
  peak_weeks: List<Dates> = [],
  cover: List<Cover> = [],
  people: List<Person>,
  requests: List<Request> = [],
}

// How many people with a skill have to be at work. It applies to every working day, unless `dates`
// or `weekdays` narrows it.
pub data Cover { skill: Name, minimum: Count, dates: Dates?, weekdays: List<Weekday>? }

// The team module checks a person's years, since it can name them in its message.
pub data Person {
  name: Name,
  skills: List<Name> = [],
  balance: Count,              // in working days
  peak_years: List<Int> = [],  // the earlier years in which they got a peak week
  joined: Int? = none,
  first_day: Date? = none,  // in place of `joined`
  last_day: Date? = none,
  works: List<Weekday>? = none,  // none means all of the plan's workdays
  away: List<Dates> = [],        // when they're absent, which isn't leave and costs no balance
}

// A request that names several people is linked: they get the same days, or none of them does.
pub data Request {
  who: Names,
  rank: Positive = 1,  // each person's lowest number is decided first
  dates: Dates,
  fallbacks: List<Dates> = [],  // best first
  shortest: Positive? = none,   // the fewest days together they'd accept, if no choice fits in full
  promised: Bool = false,       // booked before round 1, whatever its rank
}

pub type Names = List<Name> where it.size > 0, "needs at least one name"

pub Plan is Json

// Rejects unknown fields, since a misspelled "cover" would otherwise leave every skill unguarded.
pub fn Plan.parse(text: [u8]) -> Plan fails json.Error { json.decode_strict<Plan>(text) }

pub fn Weekday.of(date: Date) -> Weekday {
  claim Int(result) + 1 == date.weekday()

  Weekday.all[date.weekday() - 1]
}

pub fn Dates.has(self, date: Date) -> Bool { @from <= date <= @to }

pub fn Person.year_joined(self) -> Int? {
  if @first_day is some(first) { first.year } else { @joined }
}

// Someone with only the year that they `joined` is on the team from the start of it.
pub fn Person.joins_after(self, date: Date) -> Bool {
  (@first_day is some(first) and date < first) or (@joined is some(year) and date.year < year)
}

pub fn Person.leaves_before(self, date: Date) -> Bool { @last_day is some(last) and last < date }

// `date` has to be one of the team's working days.
pub fn Person.is_due_on(self, date: Date) -> Bool {
  if @joins_after(date) or @leaves_before(date) { return false }
  if @works is some(weekdays) and not weekdays.has(Weekday.of(date)) { return false }
  not @is_absent_on(date)
}

pub fn Person.is_absent_on(self, date: Date) -> Bool { @away.any(dates => dates.has(date)) }

pub fn Cover.applies_on(self, date: Date) -> Bool {
  if @dates is some(dates) and not dates.has(date) { return false }
  if @weekdays is some(weekdays) and not weekdays.has(Weekday.of(date)) { return false }
  true
}
