// Draws the leave that was granted, with a column for each working day.
import printf
import time
import unicode
import ./plan { Weekday }
import ./roster { Roster }
import ./team { Day, Team }

const legend = "# on leave   . at work   * peak week   spare: how many more could be away\n"

type Row { label: Text, cells: List<Text> }

// Months in which nobody is away are left out.
pub fn calendar(roster: Roster) -> Text {
  team = roster.team
  all_days = List<Day>.filled_by(team.days.size, day => day)
  months =
    all_days.chunks_by(day => team.days[day].year_month()).filter_map(days => month(roster, days))
  if months.is_empty() { "No leave was granted.\n" } else { (months + [legend]).join("\n") }
}

fn month(roster: Roster, days: [Day]) -> Text? {
  people = people_rows(roster, days)
  if people.is_empty() { return none }

  team = roster.team
  first = team.days[days[0]]
  title = "{time.month_names[first.month - 1]} {first.year}\n"
  title + grid(team, days, heading_rows(team, days) + people + spare_rows(roster, days))
}

fn heading_rows(team: Team, days: [Day]) -> List<Row> {
  var rows: List<Row> = [
    Row { label: "", cells: days.map(day => Text(Weekday.of(team.days[day]).name.first_bytes(2))) },
    Row { label: "", cells: days.map(day => "{team.days[day].day}") },
  ]

  peak = days.map(day => mark(team.peak_weeks.any(week => week.has(day)), "*", ""))
  if peak.has("*") { rows.push(Row { label: "", cells: peak }) }
  rows
}

// Only those who are away on one of these days have a row.
fn people_rows(roster: Roster, days: [Day]) -> List<Row> {
  var rows = List<Row>()
  for id, member in roster.team.members {
    cells = days.map(day => mark(roster.is_away(id, day), "#", "."))
    if cells.has("#") { rows.push(Row { label: member.name, cells }) }
  }

  rows
}

fn spare_rows(roster: Roster, days: [Day]) -> List<Row> {
  roster.team.skills.map(skill => Row {
    label: "spare {skill.name}",
    cells: days.map(day => "{roster.at_work(skill, day) - skill.minimums[day]}"),
  })
}

fn mark(is_set: Bool, set: Str, unset: Str) -> Text {
  if is_set { set } else { unset }
}

// Lines the rows up, with a wider gap before each week.
fn grid(team: Team, days: [Day], rows: [Row]) -> Text {
  labels = rows.map(row => printf.replace_control_chars(row.label))
  var label_width = 0, cell_width = 0
  for label in labels { label_width = max(label_width, unicode.display_width(label)) }
  for row in rows {
    for cell in row.cells { cell_width = max(cell_width, cell.size) }
  }

  gaps = days.map(day => if day == days[0] or starts_week(team, day) { 2 } else { 1 })
  var text = ""
  for at, row in rows {
    var line = unicode.pad_end(labels[at], label_width)
    for column, cell in row.cells { line.add(cell.pad_start(gaps[column] + cell_width)) }
    text.add("{line.trim_end()}\n")
  }

  text
}

fn starts_week(team: Team, day: Day) -> Bool {
  team.days[day].iso_week() != team.days[day - 1].iso_week()
}
