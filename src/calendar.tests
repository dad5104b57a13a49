import time { Date }
import ./model { Model, is_due_in, is_on_team }
import ./plan { Dates, Person, Plan, Request }
import ./random_plans { each_kind_of_plan }
import ./rounds
import ./samples { ask, august, date, dates, nurse, part_timer, ward, winter }

const plain_legend = "# on leave   . at work   * peak week   spare: how many more could be away\n"

const dash_legend =
  "# on leave   . at work   - not due in   * peak week   spare: how many more could be away\n"

fn calendar_of(plan: Plan) -> Text { calendar(rounds.settle(Team(plan)).roster) }

test "the calendar shows who is on leave, and the cover that's left" {
  people = [nurse("Ann"), nurse("Bo"), nurse("陽子")]
  plan = Plan {
    ..ward(people, 1, [ask(["Ann"], 5, 10), ask(["陽子"], 10, 11)]),
    period: dates(4, 12),
    holidays: [august(9)],
    peak_weeks: [dates(9, 11)],
  }

  expect calendar_of(plan) == """
    August 2027
                 we th fr  tu we th
                  4  5  6  10 11 12
                            *  *
    Ann           .  #  #   #  .  .
    陽子          .  .  .   #  #  .
    spare nurse   2  1  1   0  1  2

    {plain_legend}
    """
}

test "only months with leave are drawn" {
  day = date(2028, 8, 1)
  requests = [ask(["Ann"], 2, 2), Request { who: ["Ann"], dates: Dates { from: day, to: day } }]
  plan = Plan { ..ward([nurse("Ann")], 0, requests), period: Dates { from: august(1), to: day } }
  titles = calendar_of(plan).lines().filter(line => line.contains(" 202"))
  expect titles == ["August 2027", "August 2028"]
  expect calendar_of(Plan { ..plan, requests: [] }) == "No leave was granted.\n"
}

test "each side of New Year has its own title, and its weeks set apart" {
  period = Dates { from: date(2025, 12, 26), to: date(2026, 1, 5) }
  plan = Plan {
    period,
    people: [nurse("Ann")],
    requests: [Request { who: ["Ann"], dates: period }],
  }

  expect calendar_of(plan) == """
    December 2025
         fr  mo tu we
         26  29 30 31
    Ann   #   #  #  #

    January 2026
         th fr  mo
          1  2   5
    Ann   #  #   #

    {plain_legend}
    """
}

test "whoever isn't due in has a row, unless they're on the team on none of its columns" {
  people: List<Person> = [
    nurse("Ann"),
    part_timer("Bo"),
    Person { ..nurse("Cy"), away: [dates(1, 31)] },
    Person { ..nurse("Di"), last_day: august(1) },
    Person { ..nurse("Ed"), first_day: august(7) },
    nurse("Flo"),
    Person { name: "Gus", balance: 1 },
  ]

  expect calendar_of(Plan { ..ward(people, 3, [ask(["Gus"], 5, 5)]), period: dates(1, 8) }) == """
    August 2027
                 mo tu we th fr
                  2  3  4  5  6
    Bo            .  .  .  -  -
    Cy            -  -  -  -  -
    Gus           .  .  .  #  .
    spare nurse   0  0  0 -1 -1

    {dash_legend}
    """
}

test "a dash neither shows a month, nor is explained unless it's shown" {
  september = Dates { from: date(2027, 9, 1), to: date(2027, 9, 30) }
  period = Dates { from: august(31), to: date(2027, 10, 1) }
  ann = Person { ..nurse("Ann"), away: [september] }
  expect calendar_of(Plan {
    period,
    people: [ann],
    requests: [Request { who: ["Ann"], dates: period }],
  }) == """
    August 2027
         tu
         31
    Ann   #

    October 2027
         fr
          1
    Ann   #

    {plain_legend}
    """
}

test "someone who joined in January has no row in December" {
  people: List<Person> = [nurse("Ann"), Person { ..nurse("Bo"), joined: 2028 }]
  text = calendar_of(Plan {
    period: winter(),
    people,
    requests: [Request { who: ["Ann"], dates: winter() }],
  })

  expect not text.contains("Bo") and text.ends_with(plain_legend)
}

// The words of each row that a month should have.
fn expected_month(model: Model, days: [Date]) -> List<Text> {
  var rows = List<Text>()
  for person in model.plan.people {
    leave = model.leave_of(person.name)
    cells =
      days.map(day => if leave.has(day) { "#" } else if is_due_in(person, day) { "." } else { "-" })
    if cells.has("#") or (cells.has("-") and days.any(day => is_on_team(person, day))) {
      rows.push("{person.name} {cells.join(" ")}")
    }
  }

  if not rows.any(row => row.contains("#")) { return [] }
  for rule in model.plan.cover {
    cells = days.map(day => "{model.spare(rule.skill, day)}")
    rows.push_unique("spare {rule.skill} {cells.join(" ")}")
  }

  weekdays = ["mo", "tu", "we", "th", "fr", "sa", "su"]
  var headings: List<Text> = [
    "{time.month_names[days[0].month - 1]} {days[0].year}",
    days.map(day => weekdays[day.weekday() - 1]).join(" "),
    days.map(day => "{day.day}").join(" "),
  ]

  peak_days = days.filter(day => model.is_peak(day))
  if not peak_days.is_empty() { headings.push(peak_days.map(day => "*{day.day}").join(" ")) }
  headings + rows
}

// Drops the layout. The row of stars has blanks, so each star is given the number that's above it.
fn words_of_rows(drawn: Str) -> List<Text> {
  lines = drawn.lines().filter(line => not line.is_empty())
  List.filled_by(lines.size, row => {
    if not lines[row].contains("*") { return lines[row].words().list().join(" ") }
    var stars = List<Text>()
    for column, byte in lines[row].bytes {
      if byte == '*' {
        stars.push("*{lines[row - 1][column - 1..column + 1].trim()}")
      }
    }

    stars.join(" ")
  })
}

test "every cell of the calendar matches the model's" (seed: u64) {
  plan = each_kind_of_plan(seed)
  settled = model.settle(plan)
  months = settled.working_days(plan.period).chunks_by(day => day.month)
  expected = months.flat_map(days => expected_month(settled, days))
  if expected.is_empty() {
    expect calendar_of(plan) == "No leave was granted.\n"
  } else {
    has_dash = expected.any(row => row.words().has("-"))
    drawn = calendar_of(plan)
    grids = drawn.strip_suffix(if has_dash { dash_legend } else { plain_legend })
    expect grids.map(text => words_of_rows(text)) == expected
  }
}
