// Draws the leave that was granted, with a column for each working day.
import printf
import time
import unicode
import ./plan { Weekday }
import ./roster { Roster }
import ./team { Day, Team }

type Row { label: Text, cells: List<Text> }

// Months in which nobody is on leave are left out.
pub fn calendar(roster: Roster) -> Text {
  team = roster.team
  all_days = List<Day>.filled_by(team.days.size, day => day)
  var months = List<Text>(), has_dash = false
  for days in all_days.chunks_by(day => team.days[day].year_month()) {
    people = people_rows(roster, days)
    if not people.any(row => row.cells.has("#")) { continue }
    if people.any(row => row.cells.has("-")) { has_dash = true }
    months.push(month(roster, days, people))
  }

  if months.is_empty() {
    "No leave was granted.\n"
  } else {
    (months + [legend(has_dash)]).join("\n")
  }
}

// In the legend, "away" means on leave.
fn legend(has_dash: Bool) -> Text {
  dash = mark(has_dash, "   - not due in", "")
  "# on leave   . at work{dash}   * peak week   spare: how many more could be away\n"
}

fn month(roster: Roster, days: [Day], people: [Row]) -> Text {
  team = roster.team
  first = team.days[days[0]]
  title = "{time.month_names[first.month - 1]} {first.year}\n"
  title + grid(team, days, heading_rows(team, days) + people + spare_rows(roster, days))
}

fn heading_rows(team: Team, days: [Day]) -> List<Row> {
  var rows: List<Row> = [
    Row { label: "", cells: days.map(day => Text(Weekday.of(team.days[day]).name.first_bytes(2))) },
    Row { label: "", cells: days.map(day => "{team.days[day].day}") },
  ]

  peak = days.map(day => mark(team.peak_weeks.any(week => week.has(day)), "*", ""))
  if peak.has("*") { rows.push(Row { label: "", cells: peak }) }
  rows
}

// Someone has a row if they're on the team on one of these days, and aren't at work on all of them.
fn people_rows(roster: Roster, days: [Day]) -> List<Row> {
  var rows = List<Row>()
  for id, member in roster.team.members {
    if not days.any(day => member.first_day <= day < member.end_day) { continue }
    cells = days.map(day => if member.due_in[day] {
      mark(roster.has_leave(id, day), "#", ".")
    } else {
      "-"
    })

    if cells.any(cell => cell != ".") { rows.push(Row { label: member.name, cells }) }
  }

  rows
}

fn spare_rows(roster: Roster, days: [Day]) -> List<Row> {
  roster.team.skills.map(skill => Row {
    label: "spare {skill.name}",
    cells: days.map(day => "{roster.at_work(skill, day) - skill.minimums[day]}"),
  })
}

fn mark(is_set: Bool, set: Str, unset: Str) -> Text {
  if is_set { set } else { unset }
}

// Lines the rows up, with a wider gap before each week.
fn grid(team: Team, days: [Day], rows: [Row]) -> Text {
  labels = rows.map(row => printf.replace_control_chars(row.label))
  var label_width = 0, cell_width = 0
  for label in labels { label_width = max(label_width, unicode.display_width(label)) }
  for row in rows {
    for cell in row.cells { cell_width = max(cell_width, cell.size) }
  }

  gaps = days.map(day => if day == days[0] or starts_week(team, day) { 2 } else { 1 })
  var text = ""
  for at, row in rows {
    var line = unicode.pad_end(labels[at], label_width)
    for column, cell in row.cells { line.add(cell.pad_start(gaps[column] + cell_width)) }
    text.add("{line.trim_end()}\n")
  }

  text
}

fn starts_week(team: Team, day: Day) -> Bool {
  team.days[day].iso_week() != team.days[day - 1].iso_week()
}
