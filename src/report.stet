// Writes a settlement out for people to read.
import printf
import time
import unicode
import ./blockers { Blocker }
import ./calendar
import ./roster { Roster }
import ./rotation
import ./rounds { Decision, Settlement }
import ./team { Day, Span, Team, TeamRequest }

pub fn report(settlement: Settlement) -> Text {
  sections = short_section(settlement.roster.team)
    + [calendar.calendar(settlement.roster)]
    + round_sections(settlement)
    + [summary(settlement.roster)]
  sections.join("\n")
}

// There's no such section unless some day is short.
fn short_section(team: Team) -> List<Text> {
  var lines = List<Text>()
  for at, skill in team.skills {
    days = team.short_days(skill)
    if not days.is_empty() {
      lines.push(blocker_text(team, Blocker { cause: :short_of(at), days }))
    }
  }

  if lines.is_empty() { [] } else { [section("Short before any leave", lines)] }
}

fn round_sections(settlement: Settlement) -> List<Text> {
  settlement.decisions.chunks_by(decision => decision.round).map(decisions => {
    lines = decisions.flat_map(decision => decision_lines(settlement.roster.team, decision))
    first = decisions[0]
    section(if first.request.promised { "Promised" } else { "Round {first.round}" }, lines)
  })
}

fn section(title: Str, lines: [Text]) -> Text {
  // Names come from the plan, and mustn't be able to forge a line or control the terminal.
  indented = lines.map(line => "  {printf.replace_control_chars(line)}\n")
  "{title}\n" + indented.join("")
}

fn decision_lines(team: Team, decision: Decision) -> List<Text> {
  party = decision.request.party
  who = party.map(member => team.members[member].name).join(" and ")
  rank = if decision.request.promised { "" } else { ", rank {decision.request.rank}" }
  var lines: List<Text> = ["{who}{rank}: {outcome(team, decision)}"]
  for blocked in decision.answer.blocked {
    lines.push("  {dates_text(team, blocked.days)} was blocked:")
    for blocker in blocked.blockers { lines.push("    {blocker_text(team, blocker)}") }
  }

  lines
}

fn outcome(team: Team, decision: Decision) -> Text {
  span = decision.answer.leave else return refusal(decision.request)
  kind = match decision.request.choices.find(span) {
    some(0) => "granted"
    some(_) => "granted a fallback,"
    none => "granted a shorter break,"
  }

  "{kind} {dates_text(team, decision.answer.days)} ({length_text(team, decision)})"
}

// A request's dates are shown from the first of its days to the last.
fn dates_text(team: Team, days: [Day]) -> Text {
  span_text(team, Span { start: days[0], end: days[days.size - 1] + 1 })
}

// Says what each person pays, unless they all pay for every day.
fn length_text(team: Team, decision: Decision) -> Text {
  answer = decision.answer
  text = answer.days.size.with_noun("day", "days")
  if answer.costs.all(cost => cost == answer.days.size) { return text }

  party = decision.request.party
  costs = List.filled_by(party.size, at => "{team.members[party[at]].name} {answer.costs[at]}")
  "{text}: {costs.join(", ")}"
}

fn refusal(request: TeamRequest) -> Text {
  shortest = request.shortest else return "refused"
  "refused, and no break of {shortest.with_noun("day", "days")} fits either"
}

fn blocker_text(team: Team, blocker: Blocker) -> Text {
  reason = match blocker.cause {
    :short_of(skill) => "too little {team.skills[skill].name} cover on"
    :already_away(member) => "{team.members[member].name} is already on leave on"
    :over_balance(member) => "{team.members[member].name} has too little balance for"
  }

  "{reason} {runs_of(blocker.days).map(span => span_text(team, span)).join(", ")}"
}

// Joins days that follow each other. They have to be in order.
fn runs_of(days: [Day]) -> List<Span> {
  var runs = List<Span>()
  for day in days {
    if edit runs.last() is some(run) and run.end == day {
      run.end += 1
    } else {
      runs.push(Span { start: day, end: day + 1 })
    }
  }

  runs
}

fn span_text(team: Team, span: Span) -> Text {
  first = day_text(team, span.start)
  if span.length() == 1 { first } else { "{first} to {day_text(team, span.end - 1)}" }
}

fn day_text(team: Team, day: Day) -> Text {
  date = team.days[day]
  text = "{date.day} {time.month_names[date.month - 1].first_bytes(3)}"
  if date.year == team.year { text } else { "{text} {date.year}" }
}

fn summary(roster: Roster) -> Text {
  winners = rotation.peak_winners(roster)
  var rows: List<List<Text>> = [
    ["Name", "Waiting since", "Days granted", "Days left", "Peak week in {roster.team.year}"],
  ]

  for id, member in roster.team.members {
    left = roster.days_left(id)
    since = member.wait_starts.first().map(year => "{year}") else "the start"
    peak = if winners.has(id) { "yes" } else { "no" }
    rows.push([member.name, since, "{member.balance - left}", "{left}", peak])
  }

  unicode.format_table(rows, [:left, :left, :right, :right])
}
