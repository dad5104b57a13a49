// The mistakes for which a plan that could be read is still rejected, and their messages.
import time { Date }
import ./plan { Dates, Weekday }

pub type PlanError =
  | repeated_name(name: Text)
  | short_peak_year(name: Text, year: Int)
  | short_joining_year(name: Text, year: Int)
  | peak_year_not_past(name: Text, year: Int)
  | joins_after_period(name: Text)
  | joins_twice(name: Text)
  | leaves_before_joining(name: Text)
  | never_works(name: Text)
  | works_on_day_off(name: Text, weekday: Weekday)
  | too_few_holders(skill: Text, minimum: Int, holders: Int)
  | cover_never_applies(skill: Text)
  | cover_on_day_off(skill: Text, weekday: Weekday)
  | unknown_person(name: Text)
  | linked_to_self(name: Text)
  | flexible_promise(names: List<Text>)
  | entered_twice(names: List<Text>, Dates)
  | already_promised(names: List<Text>, Dates)
  | leave_before_joining(name: Text, date: Date)
  | leave_after_last_day(name: Text, date: Date)
  | nobody_due_in(names: List<Text>, Dates)
  | outside_period(Dates)
  | no_working_day(Dates)

pub fn PlanError.message(self) -> Text {
  match self {
    :repeated_name(name) => "two people are named {name}"
    :short_peak_year(name, year) => "{name}'s peak_years has {year}, which isn't a four-digit year"
    :short_joining_year(name, year) => "{name}'s joined has {year}, which isn't a four-digit year"
    :peak_year_not_past(name, year) => "{name}'s peak_years has {year}, which isn't an earlier year"
    :joins_after_period(name) => "{name} joins after the period has ended"
    :joins_twice(name) => "{name} has both joined and first_day"
    :leaves_before_joining(name) => "{name}'s last_day is before joining"
    :never_works(name) => "{name}'s works has no days"
    :works_on_day_off(name, weekday) =>
      "{name}'s works has {weekday.name}, which isn't one of the workdays"
    :too_few_holders(skill, minimum, holders) =>
      "{skill} has a minimum of {minimum}, but the team has {holders} with that skill"
    :cover_never_applies(skill) => "a minimum for {skill} applies to no working day of the period"
    :cover_on_day_off(skill, weekday) =>
      "a minimum for {skill} names {weekday.name}, which isn't one of the workdays"
    :unknown_person(name) => "a request names {name}, who isn't on the team"
    :linked_to_self(name) => "a request names {name} twice"
    :flexible_promise(names) =>
      "a promise to {names.join(" and ")} can't have a fallback or a shortest"
    :entered_twice(names, dates) =>
      "{dates.from} to {dates.to} is entered twice for {names.join(" and ")}"
    :already_promised(names, dates) =>
      "{dates.from} to {dates.to} is asked for, but is already promised to {names.join(" and ")}"
    :leave_before_joining(name, date) => "{name} asks for leave on {date}, before joining"
    :leave_after_last_day(name, date) => "{name} asks for leave on {date}, after their last day"
    :nobody_due_in(names, dates) =>
      "{dates.from} to {dates.to} has no working day on which {names.join(" or ")} is due in"
    :outside_period(dates) => "{dates.from} to {dates.to} isn't within the period"
    :no_working_day(dates) => "{dates.from} to {dates.to} has no working day"
  }
}
