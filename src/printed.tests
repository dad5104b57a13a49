// Reads a printed report back, as a manager would, so that it can be compared with the model.
// A line that it doesn't expect is a panic.
import time { Date }
import ./model { Model, Outcome, Verdict }
import ./plan { Dates, Plan }
import ./samples { date }

const months: List<Text> = [
  "Jan", "Feb", "Mar", "Apr", "May", "Jun", "Jul", "Aug", "Sep", "Oct", "Nov", "Dec",
]

// The model has just the answers that were read so far, and says which days a run of dates has.
pub fn read_rounds(report: Str, plan: Plan) -> List<Outcome> {
  var model = Model { plan }
  for section in report.split_text("\n\n") {
    lines = section.lines()
    round = round_of(lines[0]) else continue
    for line in lines[1..] {
      if not line.starts_with("    ") {
        model.outcomes.push(read_answer(line.trim(), round, model))
        continue
      }

      var outcome = model.outcomes.pop() else panic("an answer comes first")
      if line.strip_suffix(" was blocked:") is some(choice) {
        outcome.passed_over.push(read_request_days(choice.trim(), outcome.who, model))
      } else {
        causes = read_blocker(line.trim(), model)
        outcome.blocked += causes.map(cause => "{outcome.passed_over.size - 1} {cause}")
        outcome.blocked.sort()
      }

      model.outcomes.push(outcome)
    }
  }

  model.outcomes
}

fn round_of(heading: Str) -> Int? {
  if heading == "Promised" { return 0 }
  number(try heading.strip_prefix("Round "))
}

// Reads a line such as "Ann and Bo, rank 1: granted 2 Aug to 3 Aug (2 days)", which may lack a
// rank.
fn read_answer(line: Str, round: Int, model: Model) -> Outcome {
  (subject, answer) = around(line, ": ")
  (names, digits) = subject.cut_text(", rank ")
  rank = digits.map(text => number(text))
  who = names.split_text(" and ").map(name => Text(name))
  outcome = Outcome { round, who, rank, verdict: :refused(none) }
  if answer == "refused" { return outcome }
  if answer.strip_prefix("refused, and no break of ") is some(tried) {
    return Outcome { ..outcome, verdict: :refused(number(around(tried, " day").0)) }
  }

  (verdict, granted) = read_grant(answer)
  (run, length) = around(granted, " (")
  leave = read_request_days(run, who, model)
  if number(around(length, " day").0) != leave.size { panic("the length is wrong in {line}") }
  Outcome { ..outcome, verdict, leave, paid: read_paid(length, who, leave.size) }
}

// Reads "8 days)" or "8 days: Ann 4, Bo 8)".
fn read_paid(text: Str, who: [Text], length: Int) -> List<Int> {
  listed = text.trim_suffix(")").cut_text(": ").1 else return who.map(_ => length)
  parts = listed.split_text(", ").map(part => around(part, " "))
  if parts.map(part => Text(part.0)) != who { panic("the wrong people are in {text}") }
  paid = parts.map(part => number(part.1))
  if paid.all(days => days == length) { panic("nobody needs to be listed in {text}") }
  paid
}

fn read_request_days(text: Str, who: List<Text>, model: Model) -> List<Date> {
  run = read_run(text, model)
  days = model.days_shown(who, Dates { from: run[0], to: run[run.size - 1] })
  if days.first() != run.first() or days.last() != run.last() {
    panic("{text} ends on a skipped day")
  }

  days
}

// Returns a line for each short day, in the model's words.
pub fn read_short_days(report: Str, model: Model) -> List<Text> {
  section = around(report, "\n\n").0.strip_prefix("Short before any leave\n") else return []
  section.lines().flat_map(line => read_blocker(line.trim(), model))
}

fn read_grant(answer: Str) -> (Verdict, Str) {
  if answer.strip_prefix("granted a fallback, ") is some(rest) { return (:fallback, rest) }
  if answer.strip_prefix("granted a shorter break, ") is some(rest) {
    return (:shorter_break, rest)
  }

  (:first_choice, around(answer, "granted ").1)
}

// Returns a line for each day that's named, in the model's words.
fn read_blocker(line: Str, model: Model) -> List<Text> {
  for (phrase, cause) in [
    (" cover on ", "cover"),
    (" is already on leave on ", "leave"),
    (" has too little balance for ", "balance"),
  ] {
    (subject, rest) = line.cut_text(phrase)
    runs = rest else continue
    days = runs.split_text(", ").list().flat_map(run => read_run(run, model))
    return days.map(day => "{day} {cause} {subject.trim_prefix("too little ")}")
  }

  panic("no cause is given in {line}")
}

// Reads "2 Aug" or "2 Aug to 13 Aug", and returns its working days.
fn read_run(text: Str, model: Model) -> List<Date> {
  (first, last) = text.cut_text(" to ")
  year = model.plan.period.from.year
  dates = Dates { from: read_date(first, year), to: read_date(last else first, year) }
  days = model.working_days(dates)
  if days.first() != dates.from or days.last() != dates.to { panic("{text} ends on a day off") }
  days
}

fn read_date(text: Str, plan_year: Int) -> Date {
  words = text.words().list()
  date(words.get(2).map(year => number(year)) else plan_year, month_of(words[1]), number(words[0]))
}

fn month_of(name: Str) -> Int {
  1 + (months.find_where(month => name.starts_with(month)) else panic("{name} isn't a month"))
}

fn number(text: Str) -> Int { text.to_int() else panic("{text} isn't a number") }

fn around(text: Str, separator: Str) -> (Str, Str) {
  (before, after) = text.cut_text(separator)
  (before, after else panic("{text} lacks {separator}"))
}
